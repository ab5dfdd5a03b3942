// Tells a corner from a straight edge.
//
// A score can't do that alone. A slanted edge is a staircase of pixels, and with enough contrast
// its steps outscore a faint corner. But however a straight edge is stepped, blurred or rounded,
// its Sobel gradients all point into one eighth of the circle. The weaker direction of a window
// then has at most tan(22.5°)^2, or 17%, of the stronger one's energy. So a corner has to have
// more.

part edge_proof

import ./frame { Frame }
import ./score { reach }
import ./slopes { Axis }

// The 7 by 7 pixels around (x, y) show just a straight edge, which gets brighter in some direction:
// no pixel is darker than one that's less far along. That takes in any angle, contrast and blur,
// and also a ramp, a flight of parallel steps and a flat area.
pub spec fn is_straight_edge(frame: Frame, x: Int, y: Int, toward: Direction) -> Bool {
  reach <= x < frame.width - reach
    and reach <= y < frame.height - reach
    and every u in x - reach..=x + reach {
      every v in y - reach..=y + reach {
        every u2 in x - reach..=x + reach {
          every v2 in y - reach..=y + reach {
            if along(toward, u2, v2) >= along(toward, u, v) {
              frame.pixel(u2, v2) >= frame.pixel(u, v)
            }
          }
        }
      }
    }
}

pub data Direction { x: Int, y: Int }

pub spec fn along(toward: Direction, x: Int, y: Int) -> Int { x * toward.x + y * toward.y }

// Whether the brightness changes enough in a second direction around (x, y) to rule out an edge.
pub fn has_two_directions(frame: Frame, x: Int, y: Int) -> Bool {
  require reach <= x < frame.width - reach, reach <= y < frame.height - reach
  claim result == slopes.is_two_way(frame, x, y)
  claim every toward: Direction {
    if is_straight_edge(frame, x, y, toward) { not result }
  }

  var xx = 0, xy = 0, yy = 0
  for v in y - 2..y + 3 {
    invariant every toward: Direction {
      if is_straight_edge(frame, x, y, toward) { are_sums_of_one_eighth(xx, xy, yy, toward) }
    }

    invariant are_sums_before(xx, xy, yy, frame, x, y, x - 2, v)

    for u in x - 2..x + 3 {
      invariant are_sums_before(xx, xy, yy, frame, x, y, u, v)

      (across, down) = gradient(frame, u, v)
      prove every toward: Direction {
        if is_straight_edge(frame, x, y, toward) {
          are_sums_of_one_eighth(across * across, across * down, down * down, toward)
        }
      } by {
        gradient_is_in_eighth(frame, x, y, u, v, toward)
      }

      xx += across * across
      xy += across * down
      yy += down * down
    }
  }

  prove every toward: Direction {
    if is_straight_edge(frame, x, y, toward) { 8 * (xx * yy - xy * xy) <= (xx + yy) * (xx + yy) }
  } by {
    one_eighth_is_one_direction(xx, xy, yy, toward)
  }

  // The three sums are those that a score is made of.
  proof {
    rows_add_up(frame, :across, :across, x, y)
    rows_add_up(frame, :across, :down, x, y)
    rows_add_up(frame, :down, :down, x, y)
  }

  // This is the 17%, in terms of the determinant and the trace, where it needs no rounding.
  8 * (xx * yy - xy * xy) > (xx + yy) * (xx + yy)
}

fn gradient(frame: Frame, x: Int, y: Int) -> (Int, Int) {
  require 1 <= x < frame.width - 1, 1 <= y < frame.height - 1
  claim result.0 == slopes.gradient(frame, :across, x, y)
    and result.1 == slopes.gradient(frame, :down, x, y)

  falling = Int(frame.pixel(x + 1, y + 1)) - frame.pixel(x - 1, y - 1)
  rising = Int(frame.pixel(x + 1, y - 1)) - frame.pixel(x - 1, y + 1)
  across = Int(frame.pixel(x + 1, y)) - frame.pixel(x - 1, y)
  down = Int(frame.pixel(x, y + 1)) - frame.pixel(x, y - 1)
  (falling + rising + 2 * across, falling - rising + 2 * down)
}

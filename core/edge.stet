// Tells a corner from a straight edge.
//
// A score can't do that alone. A slanted edge is a staircase of pixels, and with enough contrast
// its steps outscore a faint corner. But however a straight edge is stepped, blurred or rounded,
// its Sobel gradients all point into one eighth of the circle. The weaker direction of a window
// then has at most tan(22.5°)^2, or 17%, of the stronger one's energy. So a corner has to have
// more.

import ./frame { Frame }
import ./score { reach }

// Whether the brightness changes enough in a second direction around (x, y) to rule out an edge.
pub fn has_two_directions(frame: Frame, x: Int, y: Int) -> Bool {
  require reach <= x < frame.width - reach, reach <= y < frame.height - reach

  var xx = 0, xy = 0, yy = 0
  for v in y - 2..y + 3 {
    for u in x - 2..x + 3 {
      (across, down) = gradient(frame, u, v)
      xx += across * across
      xy += across * down
      yy += down * down
    }
  }

  // This is the 17%, in terms of the determinant and the trace, where it needs no rounding.
  8 * (xx * yy - xy * xy) > (xx + yy) * (xx + yy)
}

fn gradient(frame: Frame, x: Int, y: Int) -> (Int, Int) {
  require 1 <= x < frame.width - 1, 1 <= y < frame.height - 1

  falling = Int(frame.pixel(x + 1, y + 1)) - frame.pixel(x - 1, y - 1)
  rising = Int(frame.pixel(x + 1, y - 1)) - frame.pixel(x - 1, y + 1)
  across = Int(frame.pixel(x + 1, y)) - frame.pixel(x - 1, y)
  down = Int(frame.pixel(x, y + 1)) - frame.pixel(x, y - 1)
  (falling + rising + 2 * across, falling - rising + 2 * down)
}

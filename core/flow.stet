// Finds where a point of one frame is in another, from the coarsest copies down to the finest.

import ./frame { Point }
import ./pyramid { Level, Pyramid }
import ./window { Window, prefetch, radius }

// With less, just rounding the pixels to whole numbers would move a match by 0.1 pixels.
const min_texture = 16.0

// A level is done once a step is this short, in its own pixels. A coarse one only has to bring the
// next one close.
const fine_enough = 0.01
const coarse_enough = 0.1

// A search that hasn't settled by then is left for the backward check to judge.
const max_steps = 20

pub type Search = found(Point) | left_frame | featureless

// Both frames have the same size and number of levels, and `start` is in them. The search knows
// nothing else about where to look, so one in the other direction is a fair check of it.
pub fn search(from: Pyramid, to: Pyramid, start: Point) -> Search {
  var window = Window.new(), shift_x = 0.0, shift_y = 0.0
  for at in reverse 1..from.levels.size {
    scale = 1.0 / F64(1 << at)
    (x, y) = (start.x * scale, start.y * scale)
    window.load(from.levels[at], x, y)

    // The next level's pixels arrive while this one is searched.
    prefetch(from.levels[at - 1], 2.0 * x, 2.0 * y)
    prefetch(to.levels[at - 1], 2.0 * (x + shift_x), 2.0 * (y + shift_y))

    // Small things vanish from a coarse copy, and then it has nothing to add.
    if window.texture() >= min_texture
        and settle(window, to.levels[at], x + shift_x, y + shift_y, coarse_enough) is some(end) {
      (shift_x, shift_y) = (end.0 - x, end.1 - y)
    }

    (shift_x, shift_y) = (2.0 * shift_x, 2.0 * shift_y)
  }

  window.load(from.levels[0], start.x, start.y)
  if window.texture() < min_texture { return :featureless }

  finest = to.levels[0]
  (x, y) = settle(window, finest, start.x + shift_x, start.y + shift_y, fine_enough)
    else return :left_frame

  if is_inside(finest, x, y, radius) { :found(Point { x, y }) } else { :left_frame }
}

// Steps from a guess to the best match nearby. Returns none if that leads off the level.
fn settle(window: Window, level: Level, guess_x: F64, guess_y: F64, enough: F64) -> (F64, F64)? {
  var x = guess_x, y = guess_y
  for _ in 0..max_steps {
    if not is_inside(level, x, y, -radius) { return none }
    (step_x, step_y) = window.step(level, x, y)
    (x, y) = (x + step_x, y + step_y)
    if step_x * step_x + step_y * step_y < enough * enough { break }
  }

  (x, y)
}

fn is_inside(level: Level, x: F64, y: F64, margin: F64) -> Bool {
  margin <= x <= F64(level.width - 1) - margin and margin <= y <= F64(level.height - 1) - margin
}

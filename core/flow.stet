// Finds where a point of one frame is in another, from the coarsest copies down to the finest.

import ./frame { Point }
import ./pyramid { Level, Pyramid }
import ./window { Window, prefetch, radius }

// With less, just rounding the pixels to whole numbers would move a match by 0.1 pixels.
const min_texture = 16.0

// A level is done once a step is `short_enough`, in its own pixels. A coarse one only has to bring
// the next one close. On detail that's a pixel wide, a step can be twice as long as it should be,
// so a search would swing to and fro for good. A step that swings back is scaled by `damping`.
table Pass | short_enough: F64 | damping: F64 {
  coarse   | 0.1               | 1.0
  fine     | 0.01              | 0.5
}

// A search that hasn't settled by then is left for the backward check to judge.
const max_steps = 20

pub type Search = found(Point) | left_frame | featureless

// A position or a shift in one level's pixels. Unlike a Point, it can be outside the frame.
data Pair { x: F64, y: F64 }

fn Pair.plus(self, other: Pair) -> Pair { Pair { x: @x + other.x, y: @y + other.y } }

fn Pair.times(self, factor: F64) -> Pair { Pair { x: @x * factor, y: @y * factor } }

fn Pair.dot(self, other: Pair) -> F64 { @x * other.x + @y * other.y }

fn Pair.is_shorter_than(self, length: F64) -> Bool { @dot(self) < length * length }

// Whether this step takes back over half of the one before.
fn Pair.swings_back(self, before: Pair) -> Bool { @dot(before) < -0.5 * before.dot(before) }

const no_shift = Pair { x: 0.0, y: 0.0 }

// Both frames have the same size and number of levels, and `start` is in them. The search knows
// nothing else about where to look, so one in the other direction is a fair check of it.
pub fn search(from: Pyramid, to: Pyramid, start: Point) -> Search {
  origin = Pair { x: start.x, y: start.y }
  var window = Window.new(), shift = no_shift
  for at in reverse 1..from.levels.size {
    here = origin.times(1.0 / F64(1 << at))
    window.load(from.levels[at], here.x, here.y)

    // The next level's pixels arrive while this one is searched.
    prefetch(from.levels[at - 1], 2.0 * here.x, 2.0 * here.y)
    prefetch(to.levels[at - 1], 2.0 * (here.x + shift.x), 2.0 * (here.y + shift.y))

    // Small things vanish from a coarse copy, and then it has nothing to add.
    if window.texture() >= min_texture {
      shift = refine(window, to.levels[at], here, shift, :coarse) else shift
    }

    shift = shift.times(2.0)
  }

  window.load(from.levels[0], origin.x, origin.y)
  if window.texture() < min_texture { return :featureless }

  shift = refine(window, to.levels[0], origin, shift, :fine) else return :left_frame
  end = origin.plus(shift)
  if is_inside(to.levels[0], end, radius) {
    :found(Point { x: end.x, y: end.y })
  } else {
    :left_frame
  }
}

// Improves on the coarser levels' guess at how far the window at `here` has shifted. Returns none
// if that leads off the level.
fn refine(window: Window, level: Level, here: Pair, guess: Pair, pass: Pass) -> Pair? {
  if not is_inside(level, here.plus(guess), -radius) { return none }

  var shift = if is_misleading(window, level, here, guess) { no_shift } else { guess }
  var step = no_shift
  for _ in 0..max_steps {
    (x, y) = window.step(level, here.x + shift.x, here.y + shift.y)
    estimate = Pair { x, y }
    step = if estimate.swings_back(step) { estimate.times(pass.damping) } else { estimate }
    shift = shift.plus(step)
    if not is_inside(level, here.plus(shift), -radius) { return none }
    if step.is_shorter_than(pass.short_enough) { break }
  }

  shift
}

// In a coarse copy, a repeating pattern such as a brick wall can turn into one that moves another
// way. So a guess has to match at least as well as staying put, unless the two are much the same.
fn is_misleading(window: Window, level: Level, here: Pair, guess: Pair) -> Bool {
  there = here.plus(guess)
  not guess.is_shorter_than(0.5)
    and window.mismatch(level, here.x, here.y) < window.mismatch(level, there.x, there.y)
}

fn is_inside(level: Level, place: Pair, margin: F64) -> Bool {
  margin <= place.x <= F64(level.width - 1) - margin
    and margin <= place.y <= F64(level.height - 1) - margin
}

// Finds where a point of one frame is in another, in two ways. Going from the coarsest copies down
// to the finest reaches far, but a repeating pattern can lead it anywhere. Trying every place
// nearby can't be misled, but only finds a small move. If both find a match, the near one wins
// unless the far one is clearly better.

import ./frame { Point }
import ./nearby { reach }
import ./pyramid { Level, Pyramid }
import ./window { Window, area, prefetch, radius, similarity }

// With less, just rounding the pixels to whole numbers would move a match by 0.1 pixels.
const min_texture = 16.0

// A level is done once a step is `short_enough`, in its own pixels. A coarse one only has to bring
// the next one close. On detail that's a pixel wide, a step can be twice as long as it should be,
// so a search would swing to and fro for good. A step that swings back is scaled by `damping`.
table Pass | short_enough: F64 | damping: F64 {
  coarse   | 0.1               | 1.0
  fine     | 0.01              | 0.5
}

// A search that hasn't settled by then is left for the backward check to judge.
const max_steps = 20

// A place nearby isn't a match if its correlation is lower, or its mismatch is more times the
// window's steepness. Noise alone can cause that much mismatch.
const min_near_similarity = 0.6
const max_near_mismatch = 2.0

// A match is clearly better than one that has this many times its mismatch.
const clear_lead = 8.0

pub type Search = found(Point) | left_frame | featureless

// A position or a shift in one level's pixels. Unlike a Point, it can be outside the frame.
data Pair { x: F64, y: F64 }

fn Pair.plus(self, other: Pair) -> Pair { Pair { x: @x + other.x, y: @y + other.y } }

fn Pair.times(self, factor: F64) -> Pair { Pair { x: @x * factor, y: @y * factor } }

fn Pair.dot(self, other: Pair) -> F64 { @x * other.x + @y * other.y }

fn Pair.is_shorter_than(self, length: F64) -> Bool { @dot(self) < length * length }

fn Pair.is_within_reach(self) -> Bool { max(@x.abs(), @y.abs()) <= F64(reach) + 0.5 }

// Whether this step takes back over half of the one before.
fn Pair.swings_back(self, before: Pair) -> Bool { @dot(before) < -0.5 * before.dot(before) }

const no_shift = Pair { x: 0.0, y: 0.0 }

// Both frames have the same size and number of levels, and `start` is in them. The search knows
// nothing else about where to look, so one in the other direction is a fair check of it.
pub fn search(from: Pyramid, to: Pyramid, start: Point) -> Search {
  origin = Pair { x: start.x, y: start.y }
  finest = to.levels[0]
  var window = Window.new()
  var shift = descend(from, to, origin, edit window)
  if window.texture() < min_texture { return :featureless }

  is_settled = shift is some(far) and is_short_and_exact(window, finest, origin, far)
  if not is_settled
      and look_nearby(window, from.levels[0], finest, origin) is some(near)
      and not is_overruled(from, to, origin, near, shift) {
    shift = near
  }

  end = origin.plus(shift else return :left_frame)
  if is_inside(finest, end, radius) { :found(Point { x: end.x, y: end.y }) } else { :left_frame }
}

// Searches from the coarsest copies down, and returns the shift unless it leads out of view or
// there's nothing to search for. It leaves `window` around `origin` in the finest level.
fn descend(from: Pyramid, to: Pyramid, origin: Pair, edit window: Window) -> Pair? {
  var shift = no_shift
  for at in reverse 1..from.levels.size {
    here = origin.times(1.0 / F64(1 << at))
    window.load(from.levels[at], here.x, here.y)

    // The next level's pixels arrive while this one is searched.
    prefetch(from.levels[at - 1], 2.0 * here.x, 2.0 * here.y)
    prefetch(to.levels[at - 1], 2.0 * (here.x + shift.x), 2.0 * (here.y + shift.y))

    // Small things vanish from a coarse copy, and then it has nothing to add.
    if window.texture() >= min_texture {
      shift = refine(window, to.levels[at], here, shift, :coarse) else shift
    }

    shift = shift.times(2.0)
  }

  window.load(from.levels[0], origin.x, origin.y)
  if window.texture() < min_texture { return none }

  shift = try refine(window, to.levels[0], origin, shift, :fine)
  if is_inside(to.levels[0], origin.plus(shift), radius) { shift } else { none }
}

// Looking nearby couldn't improve on such a shift, so a steady shot is spared the time. Its
// mismatch is that of being a third of a pixel out of place in the window's weakest direction.
fn is_short_and_exact(window: Window, level: Level, here: Pair, shift: Pair) -> Bool {
  there = here.plus(shift)
  shift.is_within_reach()
    and window.mismatch(level, there.x, there.y) <= 0.1 * window.texture() / area
}

// Returns the best shift that's within reach for the window at `here`, if it's a match at all.
fn look_nearby(window: Window, from: Level, to: Level, here: Pair) -> Pair? {
  // A fine weave has look-alikes even within reach. This breaks their tie for the nearest.
  toll = 0.01 * window.texture() / area
  limit = max_near_mismatch * window.steepness()
  (across, down) = try nearby.cheapest_shift(from, to, here.x, here.y, toll, limit)
  best = Pair { x: F64(across), y: F64(down) }
  shift = try refine(window, to, here, best, :fine)
  there = here.plus(shift)
  is_match = shift.is_within_reach()
    and similarity(from, here.x, here.y, to, there.x, there.y) >= min_near_similarity

  if is_match { shift } else { none }
}

// Whether a near match is just a look-alike that a long move has brought there. `descent` is what
// `descend` returned.
fn is_overruled(from: Pyramid, to: Pyramid, origin: Pair, near: Pair, descent: Pair?) -> Bool {
  if descent is some(far) {
    return not far.is_within_reach() and is_far_better(from.levels, to.levels, origin, far, near)
  }

  // What's out of view can't be compared, so this asks where the near match came from instead. Only
  // the finest level has a say, or something that goes by could make a still point seem to leave.
  there = origin.plus(near)
  var window = Window.new()
  descend(to, from, there, edit window) is some(back)
    and is_far_better(to.levels[..1], from.levels[..1], there, back, near.times(-1.0))
}

// Compares two shifts over ever wider surroundings, until one is clearly better. Returns false if
// neither ever is, as between the copies of a repeating pattern.
fn is_far_better(from: [Level], to: [Level], origin: Pair, far: Pair, near: Pair) -> Bool {
  var window = Window.new(), finer_steepness = 0.0
  for at, level in to {
    scale = 1.0 / F64(1 << at)
    (here, long, short) = (origin.times(scale), far.times(scale), near.times(scale))

    // A level's border doesn't move with the picture, and it's blurred into a coarse copy's rim.
    margin = if at == 0 { radius } else { radius + 2.0 }
    x = keep_inside(here.x, long.x, short.x, level.width, margin) else break
    y = keep_inside(here.y, long.y, short.y, level.height, margin) else break
    window.load(from[at], x, y)
    far_mismatch = window.mismatch(level, x + long.x, y + long.y)
    near_mismatch = window.mismatch(level, x + short.x, y + short.y)

    // A look-alike can happen to match exactly, while the true match is off by this much. That
    // comes of sampling between pixels, most of all in the frame itself, which may be sharp, of the
    // false patterns that a finer level's detail leaves in this one, and of rounding.
    sampling = if at == 0 { window.steepness() } else { 0.5 * window.steepness() }
    slack = sampling + 0.25 * finer_steepness + 0.5
    if near_mismatch > clear_lead * far_mismatch + slack { return true }
    if far_mismatch > clear_lead * near_mismatch + slack { return false }
    finer_steepness = window.steepness()
  }

  false
}

// Along an axis of `size` pixels, the nearest to `place` that's `margin` inside both ends, before
// and after either shift. Returns none if there isn't room.
fn keep_inside(place: F64, shift: F64, other_shift: F64, size: Int, margin: F64) -> F64? {
  low = margin - min(0.0, min(shift, other_shift))
  high = F64(size - 1) - margin - max(0.0, max(shift, other_shift))
  if low <= high { place.clamp(low, high) } else { none }
}

// Improves on a guess at how far the window at `here` has shifted. Returns none if that leads off
// the level.
fn refine(window: Window, level: Level, here: Pair, guess: Pair, pass: Pass) -> Pair? {
  if not is_inside(level, here.plus(guess), -radius) { return none }

  var shift = if is_misleading(window, level, here, guess) { no_shift } else { guess }
  var step = no_shift
  for _ in 0..max_steps {
    (x, y) = window.step(level, here.x + shift.x, here.y + shift.y)
    estimate = Pair { x, y }
    step = if estimate.swings_back(step) { estimate.times(pass.damping) } else { estimate }
    shift = shift.plus(step)
    if not is_inside(level, here.plus(shift), -radius) { return none }
    if step.is_shorter_than(pass.short_enough) { break }
  }

  shift
}

// In a coarse copy, a repeating pattern such as a brick wall can turn into one that moves another
// way. So a guess has to match at least as well as staying put, unless the two are much the same.
fn is_misleading(window: Window, level: Level, here: Pair, guess: Pair) -> Bool {
  there = here.plus(guess)
  not guess.is_shorter_than(0.5)
    and window.mismatch(level, here.x, here.y) < window.mismatch(level, there.x, there.y)
}

fn is_inside(level: Level, place: Pair, margin: F64) -> Bool {
  margin <= place.x <= F64(level.width - 1) - margin
    and margin <= place.y <= F64(level.height - 1) - margin
}

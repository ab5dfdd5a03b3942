// The plain version of a search, for one point. core/flow.stet gives the reasons for its rules.

import corners { Point }
import ../kit/pictures { Picture }
import ./window { Window, area, radius }

const reach = 3
const min_texture = 16.0

table Pass | short_enough: F64 | damping: F64 {
  coarse   | 0.1               | 1.0
  fine     | 0.01              | 0.5
}

const max_steps = 20

const min_near_similarity = 0.6
const max_near_mismatch = 2.0

const clear_lead = 8.0

pub type Search = found(Point) | left_frame | featureless

pub data Pair { x: F64, y: F64 }

fn Pair.plus(self, other: Pair) -> Pair { Pair { x: @x + other.x, y: @y + other.y } }

fn Pair.minus(self, other: Pair) -> Pair { Pair { x: @x - other.x, y: @y - other.y } }

pub fn Pair.times(self, factor: F64) -> Pair { Pair { x: @x * factor, y: @y * factor } }

fn Pair.dot(self, other: Pair) -> F64 { @x * other.x + @y * other.y }

fn Pair.is_shorter_than(self, length: F64) -> Bool { @dot(self) < length * length }

fn Pair.is_within_reach(self) -> Bool { max(@x.abs(), @y.abs()) <= F64(reach) + 0.5 }

fn Pair.swings_back(self, before: Pair) -> Bool { @dot(before) < -0.5 * before.dot(before) }

pub const no_shift = Pair { x: 0.0, y: 0.0 }

// The hint is how far the point is expected to have moved.
pub fn search(from: [Picture], to: [Picture], start: Point, hint: Pair = no_shift) -> Search {
  origin = Pair { x: start.x, y: start.y }
  (finest, aim) = (to[0], origin.plus(hint))
  if not is_inside(finest, aim, -radius) { return :left_frame }

  window = Window.new(from[0], origin.x, origin.y)
  if window.texture() < min_texture { return :featureless }

  var shift = descend(from, to, origin, aim)
  is_settled = shift is some(far) and is_short_and_exact(window, finest, aim, far)
  if not is_settled
      and look_nearby(window, from[0], finest, origin, aim) is some(near)
      and not is_overruled(from, to, origin, aim, near, shift) {
    shift = near
  }

  end = aim.plus(shift else return :left_frame)
  if is_inside(finest, end, radius) { :found(Point { x: end.x, y: end.y }) } else { :left_frame }
}

// The second look at a point that a search has led out of view.
pub fn is_still_in_view(from: [Picture], to: [Picture], start: Point) -> Bool {
  origin = Pair { x: start.x, y: start.y }
  window = Window.new(from[0], origin.x, origin.y)
  var best = no_shift, highest = 0.0
  for down in -reach..=reach {
    for across in -reach..=reach {
      whole = Pair { x: F64(across), y: F64(down) }
      similarity = window.similarity(to[0], origin.x + whole.x, origin.y + whole.y)
      if is_inside(to[0], origin.plus(whole), 9.5) and similarity > highest {
        (best, highest) = (whole, similarity)
      }
    }
  }

  for _ in 0..3 {
    for y in [-0.5, 0.0, 0.5] {
      for x in [-0.5, 0.0, 0.5] {
        next = best.plus(Pair { x, y })
        similarity = window.similarity(to[0], origin.x + next.x, origin.y + next.y)
        if is_inside(to[0], origin.plus(next), 0.0) and similarity > highest {
          (best, highest) = (next, similarity)
        }
      }
    }
  }

  highest >= 0.7
    and max(best.x.abs(), best.y.abs()) <= 4.0
    and is_inside(to[0], origin.plus(best), radius + 1.0)
    and not is_overruled(from, to, origin, origin, best, none)
}

fn descend(from: [Picture], to: [Picture], origin: Pair, aim: Pair) -> Pair? {
  var shift = no_shift
  for at in reverse 1..from.size {
    here = origin.times(1.0 / F64(1 << at))
    window = Window.new(from[at], here.x, here.y)
    if window.texture() >= min_texture {
      shift = refine(window, to[at], aim.times(1.0 / F64(1 << at)), shift, :coarse) else shift
    }

    shift = shift.times(2.0)
  }

  window = Window.new(from[0], origin.x, origin.y)
  if window.texture() < min_texture { return none }

  shift = try refine(window, to[0], aim, shift, :fine)
  if is_inside(to[0], aim.plus(shift), radius) { shift } else { none }
}

fn is_short_and_exact(window: Window, level: Picture, here: Pair, shift: Pair) -> Bool {
  there = here.plus(shift)
  shift.is_within_reach()
    and window.mismatch(level, there.x, there.y) <= 0.1 * window.texture() / area
}

fn look_nearby(window: Window, from: Picture, to: Picture, here: Pair, aim: Pair) -> Pair? {
  toll = 0.01 * window.texture() / area
  var best = no_shift, least = F64.infinity()
  (x, y) = (aim.x.round(), aim.y.round())
  rounded = Window.new(from, here.x.round(), here.y.round())
  for down in -reach..=reach {
    for across in -reach..=reach {
      whole = Pair { x: F64(across), y: F64(down) }
      cost = rounded.mismatch(to, x + whole.x, y + whole.y) + toll * whole.dot(whole)
      if cost < least { (best, least) = (whole, cost) }
    }
  }

  if least > max_near_mismatch * window.steepness() { return none }

  shift = try refine(window, to, aim, best, :fine)
  there = aim.plus(shift)
  is_match =
    shift.is_within_reach() and window.similarity(to, there.x, there.y) >= min_near_similarity

  if is_match { shift } else { none }
}

fn is_overruled(
  from: [Picture],
  to: [Picture],
  origin: Pair,
  aim: Pair,
  near: Pair,
  descent: Pair?,
) -> Bool {
  hint = aim.minus(origin)
  if descent is some(far) {
    return not far.is_within_reach()
      and is_far_better(from, to, origin, hint.plus(far), hint.plus(near))
  }

  (there, home) = (aim.plus(near), origin.plus(near))
  is_inside(from[0], home, -radius)
    and descend(to, from, there, home) is some(back)
    and is_far_better(to[..1], from[..1], there, back.minus(hint), hint.plus(near).times(-1.0))
}

fn is_far_better(from: [Picture], to: [Picture], origin: Pair, far: Pair, near: Pair) -> Bool {
  var finer_steepness = 0.0
  for at, level in to {
    scale = 1.0 / F64(1 << at)
    (here, long, short) = (origin.times(scale), far.times(scale), near.times(scale))

    margin = if at == 0 { radius } else { radius + 2.0 }
    x = keep_inside(here.x, long.x, short.x, level.width, margin) else break
    y = keep_inside(here.y, long.y, short.y, level.height, margin) else break
    window = Window.new(from[at], x, y)
    far_mismatch = window.mismatch(level, x + long.x, y + long.y)
    near_mismatch = window.mismatch(level, x + short.x, y + short.y)

    sampling = if at == 0 { window.steepness() } else { 0.5 * window.steepness() }
    slack = sampling + 0.25 * finer_steepness + 0.5
    if near_mismatch > clear_lead * far_mismatch + slack { return true }
    if far_mismatch > clear_lead * near_mismatch + slack { return false }
    finer_steepness = window.steepness()
  }

  false
}

fn keep_inside(place: F64, shift: F64, other_shift: F64, size: Int, margin: F64) -> F64? {
  low = margin - min(0.0, min(shift, other_shift))
  high = F64(size - 1) - margin - max(0.0, max(shift, other_shift))
  if low <= high { place.clamp(low, high) } else { none }
}

fn refine(window: Window, level: Picture, here: Pair, guess: Pair, pass: Pass) -> Pair? {
  if not is_inside(level, here.plus(guess), -radius) { return none }

  var shift = if is_misleading(window, level, here, guess) { no_shift } else { guess }
  var step = no_shift
  for number in 0..max_steps {
    there = here.plus(shift)
    (x, y) = if pass == :fine and number > 0 {
      window.step_in_own_light(level, there.x, there.y)
    } else {
      window.step(level, there.x, there.y)
    }

    estimate = Pair { x, y }
    step = if estimate.swings_back(step) { estimate.times(pass.damping) } else { estimate }
    shift = shift.plus(step)
    if not is_inside(level, here.plus(shift), -radius) { return none }
    if step.is_shorter_than(pass.short_enough) { break }
  }

  shift
}

fn is_misleading(window: Window, level: Picture, here: Pair, guess: Pair) -> Bool {
  there = here.plus(guess)
  not guess.is_shorter_than(0.5)
    and window.mismatch(level, here.x, here.y) < window.mismatch(level, there.x, there.y)
}

fn is_inside(level: Picture, place: Pair, margin: F64) -> Bool {
  margin <= place.x <= F64(level.width - 1) - margin
    and margin <= place.y <= F64(level.height - 1) - margin
}

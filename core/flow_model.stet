// What a search finds for one point, with no lanes and no vectors. Only claims use this, and
// flow.stet gives the reasons for its rules.

part of flow

pub spec fn search_alone(from: [Level], to: [Level], origin: Pair, aim: Pair) -> Search {
  opaque

  claim if result is :found(end) { is_inside(finest_of(to), Pair { x: end.x, y: end.y }, 7.5) }

  if not is_inside(finest_of(to), aim, -7.5) { return :left_frame }
  if not has_texture(around(finest_of(from), origin)) { return :featureless }
  shift = best_shift(from, to, origin, aim) else return :left_frame
  end = aim.plus(shift)
  if is_inside(finest_of(to), end, 7.5) {
    :found(Point { x: end.x, y: end.y })
  } else {
    :left_frame
  }
}

// What the second look says of a point that a search has led out of view.
pub spec fn is_still_in_view(from: [Level], to: [Level], origin: Pair) -> Bool {
  opaque

  staying_shift(around(finest_of(from), origin), finest_of(to), origin) is some(shift)
    and not is_overruled(from, to, origin, origin, shift, none)
}

spec fn staying_shift(own: Square, level: Level, here: Pair) -> Pair? {
  (shift, similarity) = likest(own, level, here, tried_count)
  is_match = similarity >= min_staying_similarity and shift.x.abs() <= 4.0 and shift.y.abs() <= 4.0
  if is_match and is_inside(level, here.plus(shift), staying_margin) { shift } else { none }
}

// The best of the first `count` shifts that are tried, and its correlation.
spec fn likest(own: Square, level: Level, here: Pair, count: Int) -> (Pair, F64) {
  decreases count

  if not (0 < count <= tried_count) { return (no_shift(), 0.0) }
  best = likest(own, level, here, count - 1)
  shift = tried_shift(count - 1, best.0)
  if not is_inside(level, here.plus(shift), margin_of(count - 1)) { return best }
  similarity = own.similarity(around(level, here.plus(shift)))
  if similarity > best.1 { (shift, similarity) } else { best }
}

spec fn best_shift(from: [Level], to: [Level], origin: Pair, aim: Pair) -> Pair? {
  far = descent(from, to, origin, aim)
  if far is some(shift)
      and is_short_and_exact(around(finest_of(from), origin), finest_of(to), aim, shift) {
    return far
  }

  near = match_nearby(finest_of(from), finest_of(to), origin, aim) else return far
  if not (far is some(shift) and is_short(shift))
      and is_overruled(from, to, origin, aim, near, far) {
    far
  } else {
    near
  }
}

spec fn descent(from: [Level], to: [Level], origin: Pair, aim: Pair) -> Pair? {
  opaque

  claim if result is some(shift) { is_inside(finest_of(to), aim.plus(shift), 7.5) }

  own = around(finest_of(from), origin)
  if not has_texture(own) { return none }
  shift = try refined(own, finest_of(to), aim, guess_from(from, to, origin, aim, 1), :fine)
  if is_inside(finest_of(to), aim.plus(shift), 7.5) { shift } else { none }
}

// The shift that the levels from `at` up suggest, in the pixels of the level below them.
spec fn guess_from(from: [Level], to: [Level], origin: Pair, aim: Pair, at: Int) -> Pair {
  decreases from.size - at

  if at >= from.size { return no_shift() }
  guess = guess_from(from, to, origin, aim, at + 1)
  own = around(level_at(from, at), origin.times(scale_at(at)))
  better = if has_texture(own) {
    refined(own, level_at(to, at), aim.times(scale_at(at)), guess, :coarse)
  } else {
    none
  }

  (better else guess).times(2.0)
}

spec fn is_short_and_exact(own: Square, level: Level, here: Pair, shift: Pair) -> Bool {
  is_short(shift) and own.mismatch(around(level, here.plus(shift))) <= 0.1 * own.texture() / area
}

spec fn match_nearby(from: Level, to: Level, here: Pair, aim: Pair) -> Pair? {
  opaque

  claim if result is some(shift) { is_inside(to, aim.plus(shift), -7.5) }

  own = around(from, here)
  shift = try refined(own, to, aim, try guess_nearby(from, to, here, aim), :fine)
  is_match = is_short(shift) and own.similarity(around(to, aim.plus(shift))) >= min_near_similarity
  if is_match { shift } else { none }
}

spec fn guess_nearby(from: Level, to: Level, here: Pair, aim: Pair) -> Pair? {
  opaque

  if not (is_near(from, here) and is_near(to, aim)) { return none }
  own = around(from, here)
  (toll, limit) = (0.01 * own.texture() / area, max_near_mismatch * own.steepness())
  (across, down) = try nearby.cheapest_shift(from, to, here, aim, toll, limit)
  Pair { x: F64(across), y: F64(down) }
}

spec fn is_overruled(
  from: [Level],
  to: [Level],
  origin: Pair,
  aim: Pair,
  near: Pair,
  far: Pair?,
) -> Bool {
  opaque

  hint = aim.minus(origin)
  short = hint.plus(near)
  if far is some(shift) {
    return is_far_better(from, to, origin, hint.plus(shift), short, 0, 0.0)
  }

  (there, home) = (aim.plus(near), origin.plus(near))
  is_inside(finest_of(from), home, -7.5)
    and descent(to, from, there, home) is some(back)
    and is_far_better(
      to.first_items(1),
      from.first_items(1),
      there,
      back.minus(hint),
      short.times(-1.0),
      0,
      0.0,
    )
}

// What the levels from `at` up say, given the steepness in the one below them.
spec fn is_far_better(
  from: [Level],
  to: [Level],
  origin: Pair,
  far: Pair,
  near: Pair,
  at: Int,
  finer_steepness: F64,
) -> Bool {
  decreases to.size - at

  if at >= to.size { return false }
  (level, long, short) = (level_at(to, at), far.times(scale_at(at)), near.times(scale_at(at)))
  here = place_with_room(level, origin.times(scale_at(at)), long, short, at) else return false
  own = around(level_at(from, at), here)
  far_mismatch = own.mismatch(around(level, here.plus(long)))
  near_mismatch = own.mismatch(around(level, here.plus(short)))
  slack = slack_at(at, own.steepness(), finer_steepness)
  near_mismatch > clear_lead * far_mismatch + slack
    or far_mismatch <= clear_lead * near_mismatch + slack
      and is_far_better(from, to, origin, far, near, at + 1, own.steepness())
}

spec fn slack_at(at: Int, steepness: F64, finer_steepness: F64) -> F64 {
  (if at == 0 { steepness } else { 0.5 * steepness }) + 0.25 * finer_steepness + 0.5
}

spec fn place_with_room(level: Level, place: Pair, long: Pair, short: Pair, at: Int) -> Pair? {
  opaque

  margin = if at == 0 { 7.5 } else { 9.5 }
  x = try keep_inside(place.x, long.x, short.x, level.width, margin)
  y = try keep_inside(place.y, long.y, short.y, level.height, margin)
  Pair { x, y }
}

spec fn refined(own: Square, level: Level, here: Pair, guess: Pair, pass: Pass) -> Pair? {
  opaque

  claim if result is some(shift) { is_inside(level, here.plus(shift), -7.5) }

  there = here.plus(guess)
  if not is_inside(level, there, -7.5) { return none }

  is_misled = not guess.is_shorter_than(0.5)
    and own.mismatch(around(level, here)) < own.mismatch(around(level, there))
  (shift, start) = if is_misled { (no_shift(), here) } else { (guess, there) }
  settled(own, level, here, shift, own.step(around(level, start)), no_shift(), pass, max_steps)
}

// Takes the step that's estimated from `shift`, and then as many more as it needs or has left.
spec fn settled(
  own: Square,
  level: Level,
  here: Pair,
  shift: Pair,
  estimate: Pair,
  last_step: Pair,
  pass: Pass,
  steps_left: Int,
) -> Pair? {
  decreases steps_left
  claim if result is some(last) { is_inside(level, here.plus(last), -7.5) }

  step = damped(estimate, last_step, pass)
  next = shift.plus(step)
  there = here.plus(next)
  if not is_inside(level, there, -7.5) { return none }
  if step.is_shorter_than(pass.short_enough) or steps_left <= 1 { return next }
  seen = around(level, there)
  further = if pass is :fine { own.step_in_own_light(seen) } else { own.step(seen) }
  settled(own, level, here, next, further, step, pass, steps_left - 1)
}

spec fn damped(step: Pair, before: Pair, pass: Pass) -> Pair {
  step.times(if step.dot(before) < -0.5 * before.dot(before) { pass.damping } else { 1.0 })
}

spec fn has_texture(square: Square) -> Bool { square.texture() >= min_texture }

spec fn is_short(shift: Pair) -> Bool { shift.x.abs() <= 3.5 and shift.y.abs() <= 3.5 }

spec fn no_shift() -> Pair { Pair { x: 0.0, y: 0.0 } }

spec fn scale_at(at: Int) -> F64 {
  if 0 <= at < 63 { 1.0 / F64(1 << at) } else { 0.0 }
}

spec fn level_at(levels: [Level], at: Int) -> Level { levels.get(at) else pyramid.empty }

pub spec fn finest_of(levels: [Level]) -> Level { level_at(levels, 0) }

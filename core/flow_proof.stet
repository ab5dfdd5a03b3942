// The steps that show that a lane weighs two shifts as a search by itself would, and that no window
// is taken far outside its level.

part of flow

// A lane's comparison is either decided rightly, or rests on the levels from `at` up.
spec fn stands(
  from: [Level],
  to: [Level],
  origins: Pairs,
  far: Matches,
  near: Pairs,
  k: Lane,
  at: Int,
  undecided: Lanes,
  better: Lanes,
  finer_steepness: Numbers,
) -> Bool {
  (origin, long, short) = (origins.at(k), far.shifts.at(k), near.at(k))
  verdict = is_far_better(from, to, origin, long, short, 0, 0.0)
  if has(undecided, k) {
    not has(better, k)
      and verdict == is_far_better(from, to, origin, long, short, at, finer_steepness[k])
  } else {
    verdict == has(better, k)
  }
}

proof fn weighs_level(
  from: [Level],
  to: [Level],
  origin: Pair,
  far: Pair,
  near: Pair,
  at: Int,
  finer_steepness: F64,
  here: Pair,
  far_mismatch: F64,
  near_mismatch: F64,
  slack: F64,
) {
  spec level = level_at(to, at)
  spec long = far.times(scale_at(at))
  spec short = near.times(scale_at(at))
  spec own = around(level_at(from, at), here)

  require at < to.size
  require identical(place_with_room(level, origin.times(scale_at(at)), long, short, at), some(here))
  require identical(far_mismatch, own.mismatch(around(level, here.plus(long))))
  require identical(near_mismatch, own.mismatch(around(level, here.plus(short))))
  require identical(slack, slack_at(at, own.steepness(), finer_steepness))

  claim is_far_better(from, to, origin, far, near, at, finer_steepness)
    == (near_mismatch > clear_lead * far_mismatch + slack
      or far_mismatch <= clear_lead * near_mismatch + slack
        and is_far_better(from, to, origin, far, near, at + 1, own.steepness()))
}

spec fn Matches.lead_into(self, level: Level, here: Pairs) -> Bool {
  every k in 0..lanes.count {
    if @at(k) is some(shift) { is_inside(level, here.at(k).plus(shift), -7.5) }
  }
}

spec fn is_on_axis(place: F64, size: Extent) -> Bool { -9.0 <= place <= F64(size - 1) - -9.0 }

proof fn has_room(level: Level, place: Pair, long: Pair, short: Pair, at: Int, here: Pair) {
  require is_near(level, place),
    identical(place_with_room(level, place, long, short, at), some(here))
  claim is_near(level, here)
    and is_near(level, here.plus(long))
    and is_near(level, here.plus(short))

  unfold place_with_room(level, place, long, short, at)
}

proof fn halves_cover(side: Int, at: Int) {
  require side >= 1, 0 <= at <= 20
  decreases at
  claim halved(side, at) << at >= side

  if at > 0 { halves_cover(side, at - 1) }
}

proof fn scales_onto_axis(place: F64, side: Extent, coarse: Extent, at: Int) {
  require 0 <= at <= 20, -7.5 <= place <= F64(side - 1) - -7.5, coarse << at >= side
  claim is_on_axis(place * scale_at(at), coarse)
}

proof fn scales_down(levels: [Level], origin: Pair, at: Int) {
  require are_halvings(levels), 0 <= at < levels.size, is_inside(finest_of(levels), origin, -7.5)
  claim is_near(levels[at], origin.times(scale_at(at)))

  // Halving rounds up, so a coarse copy covers the frame along both axes.
  halves_cover(levels[0].width, at)
  halves_cover(levels[0].height, at)
  scales_onto_axis(origin.x, levels[0].width, levels[at].width, at)
  scales_onto_axis(origin.y, levels[0].height, levels[at].height, at)
}

proof fn scales_into_level(levels: [Level], origins: Pairs, here: Pairs, chosen: Lanes, at: Int) {
  require are_halvings(levels), 0 <= at < levels.size, are_in_view(levels, origins, chosen)
  require every k in 0..lanes.count { identical(here.at(k), origins.at(k).times(scale_at(at))) }
  claim are_near(levels[at], here, chosen)

  prove every k in 0..lanes.count {
    if has(chosen, k) { is_near(levels[at], here.at(k)) }
  } by {
    scales_down(levels, origins.at(k), at)
  }
}

proof fn leads_near(matches: Matches, level: Level, here: Pairs, there: Pairs) {
  require level.width > 0 or matches.found == 0, matches.lead_into(level, here)
  require every k in 0..lanes.count {
    identical(there.at(k), here.at(k).plus(matches.shifts.at(k)))
  }

  claim are_near(level, there, matches.found)

  prove every k in 0..lanes.count {
    if has(matches.found, k) { is_near(level, there.at(k)) }
  } by {
    widens(level, there.at(k))
  }
}

proof fn widens(level: Level, place: Pair) {
  require is_inside(level, place, -7.5)
  claim is_inside(level, place, -9.0)
}

spec fn is_point(place: Pair) -> Bool {
  0.0 <= place.x <= F64(max_side) and 0.0 <= place.y <= F64(max_side)
}

proof fn are_points(level: Level, places: Pairs, chosen: Lanes) {
  require every k in 0..lanes.count {
    if has(chosen, k) { is_inside(level, places.at(k), 7.5) }
  }

  claim every k in 0..lanes.count {
    if has(chosen, k) { is_point(places.at(k)) }
  } by {
    is_point_inside(level, places.at(k))
  }
}

proof fn is_point_inside(level: Level, place: Pair) {
  require is_inside(level, place, 7.5)
  claim is_point(place)
}

proof fn matches_nearby(
  from: Level,
  to: Level,
  here: Pair,
  aim: Pair,
  guess: Pair,
  settled: Pair?,
  similarity: F64,
) {
  require identical(guess_nearby(from, to, here, aim), some(guess))
  require identical(settled, refined(around(from, here), to, aim, guess, :fine))
  require if settled is some(shift) and is_short(shift) {
    identical(similarity, around(from, here).similarity(around(to, aim.plus(shift))))
  }

  claim identical(
    match_nearby(from, to, here, aim),
    if settled is some(shift) and is_short(shift) and similarity >= min_near_similarity {
      settled
    } else {
      none
    },
  )
}

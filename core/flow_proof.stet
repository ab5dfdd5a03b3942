// The steps that show that a lane weighs two shifts as a search by itself would.

part of flow

// A lane's comparison is either decided rightly, or rests on the levels from `at` up.
spec fn stands(
  from: [Level],
  to: [Level],
  origins: Pairs,
  far: Matches,
  near: Pairs,
  k: Lane,
  at: Int,
  undecided: Lanes,
  better: Lanes,
  finer_steepness: Numbers,
) -> Bool {
  (origin, long, short) = (origins.at(k), far.shifts.at(k), near.at(k))
  verdict = is_far_better(from, to, origin, long, short, 0, 0.0)
  if has(undecided, k) {
    not has(better, k)
      and verdict == is_far_better(from, to, origin, long, short, at, finer_steepness[k])
  } else {
    verdict == has(better, k)
  }
}

proof fn weighs_level(
  from: [Level],
  to: [Level],
  origin: Pair,
  far: Pair,
  near: Pair,
  at: Int,
  finer_steepness: F64,
  here: Pair,
  far_mismatch: F64,
  near_mismatch: F64,
  slack: F64,
) {
  spec level = level_at(to, at)
  spec long = far.times(scale_at(at))
  spec short = near.times(scale_at(at))
  spec own = around(level_at(from, at), here)

  require at < to.size
  require identical(place_with_room(level, origin.times(scale_at(at)), long, short, at), some(here))
  require identical(far_mismatch, own.mismatch(around(level, here.plus(long))))
  require identical(near_mismatch, own.mismatch(around(level, here.plus(short))))
  require identical(slack, slack_at(at, own.steepness(), finer_steepness))

  claim is_far_better(from, to, origin, far, near, at, finer_steepness)
    == (near_mismatch > clear_lead * far_mismatch + slack
      or far_mismatch <= clear_lead * near_mismatch + slack
        and is_far_better(from, to, origin, far, near, at + 1, own.steepness()))
}

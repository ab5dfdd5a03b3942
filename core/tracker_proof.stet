// The steps that show that a tracker's claims still hold once tracks are added or taken away.

part of tracker

proof fn new_ones_are_outside(before: [Track], after: [Track], corners: [Corner], mask: [Area]) {
  require are_outside(before, mask),
    every corner in corners { not is_in_any(mask, corner.position) }
  require after.size == before.size + corners.size, identical(after[..before.size], before)
  require every k, corner in corners { identical(after[before.size + k].position, corner.position) }
  claim are_outside(after, mask)
}

proof fn some_are_judged(all: [Track], part: [Track], motion: Motion?, count: Int, distance: F64) {
  require are_judged(all, motion, count, distance)
  require every kept in part {
    any track in all { identical(kept, track) }
  }

  claim are_judged_by(part, motion, distance)
}

proof fn new_ones_are_judged(
  before: [Track],
  after: [Track],
  motion: Motion?,
  count: Int,
  distance: F64,
) {
  require are_judged(before, motion, count, distance)
  require after.size >= before.size, identical(after[..before.size], before)
  require every at in before.size..after.size {
    after[at].previous is none and after[at].agreement == :unjudged
  }

  claim are_judged(after, motion, count, distance)
}

// Decides whether enough tracks stand behind a motion, and which ones do.

import ./fit { Move }
import ./motion { Motion }
import ./options { Distance }
import ./track { Agreement, Track }

// The motion of the largest group of the live tracks, if at least 8 agree with it, and they're at
// least a quarter of those that were live in the frame before.
pub fn scene_motion(live: [Track], count_before: Size, distance: Distance) -> Motion? {
  claim never panics
  claim terminates
  claim if result is some(motion) { is_backed(motion, live, count_before, distance) }

  moves = live.filter_map(track => track.previous.map(from => Move { from, to: track.position }))
  motion = try fit.largest_group(moves, distance)
  count = live.count(track => of(track, motion, distance) == :agrees)
  if is_enough(count, count_before) { motion } else { none }
}

// Whether that many tracks can stand behind a motion.
pub fn is_enough(count: Size, count_before: Size) -> Bool {
  count >= 8 and 4 * count >= count_before
}

pub inline fn of(track: Track, motion: Motion?, distance: Distance) -> Agreement {
  claim result == by_formula(track, motion, distance)

  was = track.previous else return :unjudged
  expected = (motion else return :unjudged).place_of(was.x, was.y)
  (across, down) = (expected.x - track.position.x, expected.y - track.position.y)
  if (across * across + down * down).sqrt() <= distance { :agrees } else { :disagrees }
}

// What follows are the terms that the claims use.

// What a caller would work out from a track's two positions and a motion's four numbers.
pub spec fn by_formula(track: Track, motion: Motion?, distance: F64) -> Agreement {
  opaque

  claim (result == :unjudged) == (track.previous is none or motion is none)

  if track.previous is some(was) and motion is some(given) {
    expected = given.by_formula(was.x, was.y)
    (across, down) = (expected.x - track.position.x, expected.y - track.position.y)
    if (across * across + down * down).sqrt() <= distance { :agrees } else { :disagrees }
  } else {
    :unjudged
  }
}

pub spec fn is_backed(motion: Motion, tracks: [Track], count_before: Int, distance: F64) -> Bool {
  count = tracks.count(track => by_formula(track, motion, distance) == :agrees)
  count >= 8 and 4 * count >= count_before
}

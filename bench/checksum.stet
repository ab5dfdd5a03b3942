// Boils a tracker's answers down to a number, so that two runs can be compared.

import corners { Ending, Motion, Track }

// What the plain tracker gives for frames 49 to 51 of the 1080p shot. tests/same_answers.tests
// checks that, and test/cores.sh checks that the built package gives the same.
pub const of_plain_1080p: u64 = 11994008489759129661

// Adds what a call of `advance` gave.
pub fn after_frame(before: u64, endings: [Ending], tracks: [Track], motion: Motion?) -> u64 {
  var checksum = before
  for ending in endings {
    checksum = with_track(checksum, ending.track) +% u64(Int(ending.reason))
  }

  for track in tracks { checksum = with_track(checksum, track) }
  if motion is some(given) {
    for number in [given.scale, given.turn, given.shift_x, given.shift_y] {
      checksum = mix(checksum, number.bits())
    }
  }

  checksum
}

fn with_track(checksum: u64, track: Track) -> u64 {
  place = track.position.x.bits() ^ track.position.y.bits().rotate_left(32)
  mix(checksum, place ^ u64(track.number + (track.age << 32))) +% u64(Int(track.agreement))
}

pub fn mix(checksum: u64, bits: u64) -> u64 {
  (checksum.rotate_left(5) ^ bits) *% 0x9e37_79b9_7f4a_7c15
}

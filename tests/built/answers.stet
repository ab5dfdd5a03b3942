// Prints checksums of the answers for some large frames. test/cores.sh runs it on several numbers
// of cores.

import corners { Frame, Options, Tracker }
import random
import ../../bench/checksum { after_frame, mix }
import ../../bench/shot { Shot }

fn main() {
  is_plain = of_shot(1920, 1080, 49, 3) == checksum.of_plain_1080p
  Console.print("the same as the plain version: {is_plain}")
  Console.print("1080p: {of_shot(1920, 1080, 0, 70)}")
  Console.print("4K: {of_shot(3840, 2160, 47, 6)}")
  Console.print("odd sides: {of_shot(1283, 719, 17, 10)}")

  var rng = random.new(1)
  Console.print("noise: {of_pictures(List.filled_by(3, _ => rng.bytes(1920 * 1080)))}")
  Console.print("ties: {of_pictures(List.filled_by(3, shift => checks(shift)))}")
}

fn of_shot(width: Int, height: Int, first: Int, count: Int) -> u64 {
  video = Shot.new(width, height)
  var pixels = List.filled(width * height, u8(0)), tracker = Tracker.new(), sum: u64 = 0
  for number in first..first + count {
    video.draw(number, edit pixels)
    endings = tracker.advance(Frame.new(pixels, width, height))
    sum = after_frame(sum, endings, tracker.tracks, tracker.motion)
  }

  sum
}

// This takes in `find` and `scores` too.
fn of_pictures(video: [List<u8>]) -> u64 {
  var tracker = Tracker.new(Options { min_spacing: 13 }), sum: u64 = 0
  for pixels in video {
    frame = Frame.new(pixels, 1920, 1080)
    endings = tracker.advance(frame)
    sum = after_frame(sum, endings, tracker.tracks, tracker.motion)
    for score in corners.scores(frame) { sum = mix(sum, score.bits()) }
    for corner in corners.find(frame) {
      sum = mix(
        mix(mix(sum, corner.position.x.bits()), corner.position.y.bits()),
        corner.score.bits(),
      )
    }
  }

  sum
}

// Corners that tie are the likeliest to come out in the order in which the threads finished.
fn checks(shift: Int) -> List<u8> {
  List.filled_by(1920 * 1080, i => if ((i % 1920 + shift) / 6 + i / 1920 / 6) % 2 == 0 {
    40
  } else {
    210
  })
}

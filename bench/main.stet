// Times the package on video of the usual sizes, and on the pictures that cost it the most.

import corners { Frame, Options, Tracker }
import random
import ../demo/film { Film }

fn main() {
  for (width, height) in [(640, 480), (1920, 1080), (3840, 2160)] {
    video = Film.new(width, height)
    time("shaky video", width, height, List.filled_by(20, number => video.shoot(number)))
  }

  // Nothing can be followed, so every search runs long, and every frame is filled from scratch.
  var rng = random.new(1)
  time("pure noise", 1920, 1080, List.filled_by(5, _ => rng.bytes(1920 * 1080)))

  // Every pixel ties for a peak.
  weave = List.filled_by(1920 * 1080, i => u8(25 * (i % 5) + 25 * (i / 1920 % 5)))
  time("a fine weave", 1920, 1080, List.filled(5, weave))
}

fn time(title: Str, width: Int, height: Int, frames: [List<u8>]) {
  var tracker = Tracker.new(), finding = List<Duration>(), tracking = List<Duration>()
  for pixels in frames {
    frame = Frame.new(pixels, width, height)
    start = Clock.monotonic()
    _ = tracker.advance(frame)
    tracking.push(Clock.monotonic() - start)
  }

  var found = 0
  for pixels in frames {
    start = Clock.monotonic()
    found = corners.find(Frame.new(pixels, width, height)).size
    finding.push(Clock.monotonic() - start)
  }

  Console.print("{title}, {width} by {height}")
  Console.print("  find     {median(finding)} for {found} corners")
  Console.print("  advance  {median(tracking)} for {tracker.tracks.size} tracks")
}

fn median(times: [Duration]) -> Duration { times.sorted()[times.size / 2] }

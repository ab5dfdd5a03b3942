// The first half of a stabilizer: it works out how a shaky camera moved, and what would undo that.

import corners { Ending, Frame, Motion, Reason, Tracker }
import ./film { Film }

const width = 480
const height = 270

fn main() {
  video = Film.new(width, height)
  var tracker = Tracker.new(), so_far = Motion.new(1.0, 0.0, 0.0, 0.0)
  for number in 0..10 {
    pixels = video.shoot(number)
    endings = tracker.advance(Frame.new(pixels, width, height))
    new = tracker.tracks.count(track => track.age == 0)
    Console.print("frame {number}: {tracker.tracks.size} tracks, {new} new{tally(endings)}")

    motion = tracker.motion else continue
    so_far = so_far.then(motion)
    (start, was, now) = (film.camera(0), film.camera(number - 1), film.camera(number))
    agreeing = tracker.tracks.count(track => track.agreement == :agrees)
    Console.print("  the camera moved {pair(camera_move(motion))}, truly {pair(between(was, now))}")
    Console.print("  {agreeing} tracks agree")

    // A stabilizer would warp the frame by this, to line it up with the first one.
    steadying = so_far.inverse()
    (needed, truly) = (shift_of_middle(steadying), between(start, now))
    Console.print("  to steady the frame, shift it by {pair(needed)}, truly {pair(truly)}")
  }
}

// The camera moves the other way from the scene.
fn camera_move(scene: Motion) -> (F64, F64) { shift_of_middle(scene.inverse()) }

fn shift_of_middle(motion: Motion) -> (F64, F64) {
  middle = (F64(width) / 2.0, F64(height) / 2.0)
  between(middle, motion.apply(middle.0, middle.1))
}

fn between(from: (F64, F64), to: (F64, F64)) -> (F64, F64) { (to.0 - from.0, to.1 - from.1) }

fn tally(endings: [Ending]) -> Text {
  var text = ""
  for reason in Reason.all {
    count = endings.count(ending => ending.reason == reason)
    if count > 0 { text.add(", {count} {reason.name}") }
  }

  text
}

fn pair(move: (F64, F64)) -> Text { "({move.0.to_fixed(2)}, {move.1.to_fixed(2)})" }

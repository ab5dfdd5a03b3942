// The first half of a stabilizer: it works out from the tracks how a shaky camera moved.

import corners { Ending, Frame, Reason, Track, Tracker }
import ./film { Film }

const width = 480
const height = 270

fn main() {
  video = Film.new(width, height)
  var tracker = Tracker.new()
  for number in 0..10 {
    pixels = video.shoot(number)
    endings = tracker.advance(Frame.new(pixels, width, height))
    new = tracker.tracks.count(track => track.age == 0)
    Console.print("frame {number}: {tracker.tracks.size} tracks, {new} new{tally(endings)}")

    if camera_move(tracker.tracks) is some(measured) {
      (was, now) = (film.camera(number - 1), film.camera(number))
      Console.print(
        "  the camera moved {pair(measured)}, truly {pair((now.0 - was.0, now.1 - was.1))}"
      )
    }
  }
}

// The camera moves the other way from the scene. Medians ignore the few things that move by
// themselves.
fn camera_move(tracks: [Track]) -> (F64, F64)? {
  across = tracks.filter_map(track => track.previous.map(was => was.x - track.position.x))
  down = tracks.filter_map(track => track.previous.map(was => was.y - track.position.y))
  (try median(across), try median(down))
}

fn median(numbers: [F64]) -> F64? { numbers.sorted().get(numbers.size / 2) }

fn tally(endings: [Ending]) -> Text {
  var text = ""
  for reason in Reason.all {
    count = endings.count(ending => ending.reason == reason)
    if count > 0 { text.add(", {count} {reason.name}") }
  }

  text
}

fn pair(move: (F64, F64)) -> Text { "({move.0.to_fixed(2)}, {move.1.to_fixed(2)})" }

// Checks that a point which has barely moved is followed, whatever the picture shows.

import corners { Ending, Options, Point, Track, Tracker }
import ../core/pictures { Picture, draw_moved, gravel }

// What became of the tracks that started in one picture, after a second one.
data Fates { live: List<Track>, endings: List<Ending> }

fn fates_of(first: Picture, second: Picture, options: Options = Options {}) -> Fates {
  var tracker = Tracker.new(options)
  _ = tracker.advance(first.frame())
  endings = tracker.advance(second.frame())
  Fates { live: tracker.tracks.filter(track => track.age == 1), endings }
}

fn follows(track: Track, move: (F64, F64)) -> Bool {
  track.previous is some(was)
    and (track.position.x - was.x - move.0).hypot(track.position.y - was.y - move.1) <= 0.25
}

test "no track is lost on detail that's a pixel wide" {
  move = (1.0, 1.0)
  fates = fates_of(draw_moved(160, 128, (0.0, 0.0), gravel), draw_moved(160, 128, move, gravel))
  expect fates.endings.is_empty()
  expect fates.live.size >= 15 and fates.live.all(track => follows(track, move))
}

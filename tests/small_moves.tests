// Checks that a point which has barely moved is followed, whatever the picture shows.

import corners { Ending, Options, Point, Track, Tracker }
import ../core/pictures { Picture, draw_moved, gravel }

// What became of the tracks that started in one picture, after a second one.
data Fates { live: List<Track>, endings: List<Ending> }

fn fates_of(first: Picture, second: Picture, options: Options = Options {}) -> Fates {
  var tracker = Tracker.new(options)
  _ = tracker.advance(first.frame())
  endings = tracker.advance(second.frame())
  Fates { live: tracker.tracks.filter(track => track.age == 1), endings }
}

fn follows(track: Track, move: (F64, F64)) -> Bool {
  track.previous is some(was)
    and (track.position.x - was.x - move.0).hypot(track.position.y - was.y - move.1) <= 0.25
}

test "no track is lost on detail that's a pixel wide" {
  move = (1.0, 1.0)
  fates = fates_of(draw_moved(160, 128, (0.0, 0.0), gravel), draw_moved(160, 128, move, gravel))
  expect fates.endings.is_empty()
  expect fates.live.size >= 15 and fates.live.all(track => follows(track, move))
}

type Grain = Int where 1 <= it <= 4
type Eighths = Int where -4 <= it <= 4

// With one level and so short a move, a search starts beside the match, and only has to settle.
test "a search settles on detail of any size" (grain: Grain, seed: u16, by: (Eighths, Eighths)) {
  move = (F64(by.0) / 8.0, F64(by.1) / 8.0)
  first = draw_moved(64, 64, (0.0, 0.0), (x, y) => stones(x + seed, y, grain))
  second = draw_moved(64, 64, move, (x, y) => stones(x + seed, y, grain))
  fates = fates_of(first, second, Options { levels: 1, min_spacing: 8 })
  expect fates.endings.is_empty()
  expect fates.live.size >= 10 and fates.live.all(track => follows(track, move))
}

fn stones(x: Int, y: Int, grain: Grain) -> Int { gravel(x.floor_div(grain), y.floor_div(grain)) }

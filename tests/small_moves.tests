// Checks that a point which has barely moved is followed, whatever the picture shows.

import corners { Ending, Options, Point, Reason, Track, Tracker }
import ../core/pictures { Picture, draw_moved, gravel }

// What became of the tracks that started in one picture, after a second one.
data Fates { live: List<Track>, endings: List<Ending> }

fn fates_of(first: Picture, second: Picture, options: Options = Options {}) -> Fates {
  var tracker = Tracker.new(options)
  _ = tracker.advance(first.frame())
  endings = tracker.advance(second.frame())
  Fates { live: tracker.tracks.filter(track => track.age == 1), endings }
}

fn follows(track: Track, move: (F64, F64)) -> Bool {
  track.previous is some(was)
    and (track.position.x - was.x - move.0).hypot(track.position.y - was.y - move.1) <= 0.25
}

test "no track is lost on detail that's a pixel wide" {
  move = (1.0, 1.0)
  fates = fates_of(draw_moved(160, 128, (0.0, 0.0), gravel), draw_moved(160, 128, move, gravel))
  expect fates.endings.is_empty()
  expect fates.live.size >= 15 and fates.live.all(track => follows(track, move))
}

type Grain = Int where 1 <= it <= 4
type Eighths = Int where -4 <= it <= 4

// With one level and so short a move, a search starts beside the match, and only has to settle.
test "a search settles on detail of any size" (grain: Grain, seed: u16, by: (Eighths, Eighths)) {
  move = (F64(by.0) / 8.0, F64(by.1) / 8.0)
  first = draw_moved(64, 64, (0.0, 0.0), (x, y) => stones(x + seed, y, grain))
  second = draw_moved(64, 64, move, (x, y) => stones(x + seed, y, grain))
  fates = fates_of(first, second, Options { levels: 1, min_spacing: 8 })
  expect fates.endings.is_empty()
  expect fates.live.size >= 10 and fates.live.all(track => follows(track, move))
}

fn stones(x: Int, y: Int, grain: Grain) -> Int { gravel(x.floor_div(grain), y.floor_div(grain)) }

fn tiles(x: Int, y: Int) -> Int {
  if x.floor_mod(20) < 2 or y.floor_mod(20) < 2 { 190 } else { 80 }
}

fn bricks(x: Int, y: Int) -> Int {
  is_mortar = y.floor_mod(16) < 3 or (x + 16 * y.floor_div(16).floor_mod(2)).floor_mod(32) < 3
  if is_mortar { 190 } else { 80 }
}

fn checks(x: Int, y: Int) -> Int {
  if (x.floor_div(12) + y.floor_div(12)).floor_mod(2) == 1 { 200 } else { 60 }
}

fn square(x: Int, y: Int, left: Int) -> Int {
  if left <= x < left + 100 and 150 <= y < 250 { 200 } else { 30 }
}

fn fates_in_vga(move: (F64, F64), pattern: fn(Int, Int) -> Int) -> Fates {
  fates_of(draw_moved(640, 480, (0.0, 0.0), pattern), draw_moved(640, 480, move, pattern))
}

fn Fates.expect_followed(self, count: Int, move: (F64, F64)) {
  expect @live.count(track => follows(track, move)) == count and @live.size == count
}

fn Fates.start_of(self, number: Int) -> Point? {
  (try @live.first_where(track => track.number == number)).previous
}

test "every track follows tiles" {
  move = each((2.0, 2.0), (3.0, 0.0))
  fates = fates_in_vga(move, tiles)
  fates.expect_followed(357, move)
  expect fates.endings.is_empty() and fates.start_of(81) == Point { x: 120.0, y: 120.0 }
}

test "every track follows bricks" {
  fates = fates_in_vga((0.0, 1.0), bricks)
  fates.expect_followed(285, (0.0, 1.0))
  expect fates.endings.is_empty() and fates.start_of(58) == Point { x: 33.0, y: 112.0 }
}

test "every track follows checks" {
  fates = fates_in_vga((2.0, 2.0), checks)
  fates.expect_followed(520, (2.0, 2.0))
  expect fates.endings.is_empty() and fates.start_of(110) == Point { x: 130.0, y: 106.0 }
}

test "on checks, just the points that reach the border have left" {
  fates = fates_in_vga((-3.0, -3.0), checks)
  fates.expect_followed(475, (-3.0, -3.0))
  expect fates.endings.size == 45
  for ending in fates.endings {
    start = ending.track.position
    expect ending.reason == :left_frame and (start.x == 10.0 or start.y == 10.0)
  }
}

test "a square is followed through a long move" {
  fates = fates_in_vga((40.0, 0.0), (x, y) => square(x, y, 200))
  fates.expect_followed(4, (40.0, 0.0))
  expect fates.endings.is_empty()
}

test "the side of a square that reaches the border has left" {
  fates = fates_in_vga((-16.0, 0.0), (x, y) => square(x, y, 20))
  fates.expect_followed(2, (-16.0, 0.0))
  expect fates.live.map(track => track.number) == [2, 4]
  expect fates.endings.map(ending => (ending.track.number, ending.track.position.x, ending.reason))
    == [(1, 21.0, Reason.left_frame), (3, 21.0, Reason.left_frame)]
}

// Checks that a point which has barely moved is followed, whatever the picture shows.

import corners { Ending, Options, Point, Reason, Track, Tracker }
import random
import ./kit/patterns { bricks, checks, fine_speckle, speckle, terrain, tiles }
import ./kit/pictures { Picture, draw, in_light, moved, picture_of, shift, with_noise }

// What became of the tracks that started in one picture, after a second one.
data Fates { live: List<Track>, endings: List<Ending> }

fn fates_of(first: Picture, second: Picture, options: Options = Options {}) -> Fates {
  var tracker = Tracker.new(options)
  _ = tracker.advance(first.frame())
  endings = tracker.advance(second.frame())
  Fates { live: tracker.tracks.filter(track => track.age == 1), endings }
}

fn follows(track: Track, move: (F64, F64)) -> Bool {
  track.previous is some(was)
    and (track.position.x - was.x - move.0).hypot(track.position.y - was.y - move.1) <= 0.25
}

test "no track is lost on detail that's a pixel wide" {
  move = (1.0, 1.0)
  fates = fates_of(
    picture_of(fine_speckle, (160, 128)),
    moved(fine_speckle, shift(move.0, move.1), (160, 128)),
  )
  expect fates.endings.is_empty()
  expect fates.live.size >= 15 and fates.live.all(track => follows(track, move))
}

type Grain = Int where 1 <= it <= 4
type Eighths = Int where -4 <= it <= 4

// With one level and so short a move, a search starts beside the match, and only has to settle.
test "a search settles on detail of any size" (grain: Grain, seed: u16, by: (Eighths, Eighths)) {
  move = (F64(by.0) / 8.0, F64(by.1) / 8.0)
  first = picture_of((x, y) => speckle(x + seed, y, grain), (64, 64))
  second = moved((x, y) => speckle(x + seed, y, grain), shift(move.0, move.1), (64, 64))
  fates = fates_of(first, second, Options { levels: 1, min_spacing: 8 })
  expect fates.endings.is_empty()
  expect fates.live.size >= 10 and fates.live.all(track => follows(track, move))
}

fn square(x: Int, y: Int, left: Int) -> Int {
  if left <= x < left + 100 and 150 <= y < 250 { 200 } else { 30 }
}

fn fates_in_vga(move: (F64, F64), pattern: fn(Int, Int) -> Int) -> Fates {
  fates_of(picture_of(pattern), moved(pattern, shift(move.0, move.1)))
}

fn Fates.expect_followed(self, count: Int, move: (F64, F64)) {
  expect @live.count(track => follows(track, move)) == count and @live.size == count
}

fn Fates.start_of(self, number: Int) -> Point? {
  (try @live.first_where(track => track.number == number)).previous
}

test "every track follows tiles" {
  move = each((2.0, 2.0), (3.0, 0.0))
  fates = fates_in_vga(move, tiles)
  fates.expect_followed(357, move)
  expect fates.endings.is_empty() and fates.start_of(81) == Point { x: 120.0, y: 120.0 }
}

test "every track follows bricks" {
  fates = fates_in_vga((0.0, 1.0), bricks)
  fates.expect_followed(285, (0.0, 1.0))
  expect fates.endings.is_empty() and fates.start_of(58) == Point { x: 33.0, y: 112.0 }
}

test "every track follows checks" {
  fates = fates_in_vga((2.0, 2.0), checks)
  fates.expect_followed(520, (2.0, 2.0))
  expect fates.endings.is_empty() and fates.start_of(110) == Point { x: 130.0, y: 106.0 }
}

test "on checks, just the points that reach the border have left" {
  fates = fates_in_vga((-3.0, -3.0), checks)
  fates.expect_followed(475, (-3.0, -3.0))
  expect fates.endings.size == 45
  for ending in fates.endings {
    start = ending.track.position
    expect ending.reason == :left_frame and (start.x == 10.0 or start.y == 10.0)
  }
}

test "a square is followed through a long move" {
  fates = fates_in_vga((40.0, 0.0), (x, y) => square(x, y, 200))
  fates.expect_followed(4, (40.0, 0.0))
  expect fates.endings.is_empty()
}

test "the side of a square that reaches the border has left" {
  fates = fates_in_vga((-16.0, 0.0), (x, y) => square(x, y, 20))
  fates.expect_followed(2, (-16.0, 0.0))
  expect fates.live.map(track => track.number) == [2, 4]
  expect fates.endings.map(ending => (ending.track.number, ending.track.position.x, ending.reason))
    == [(1, 21.0, Reason.left_frame), (3, 21.0, Reason.left_frame)]
}

// How far a point is from the nearest border once it has moved.
fn depth_after(start: Point, move: (F64, F64), picture: Picture) -> F64 {
  (x, y) = (start.x + move.0, start.y + move.1)
  min(min(x, F64(picture.width - 1) - x), min(y, F64(picture.height - 1) - y))
}

// When the whole picture has moved, every track follows it, unless it has reached the border. The
// limit is at 7.5 pixels, and a point that's right on it can go either way.
fn Fates.expect_true_to(self, move: (F64, F64), picture: Picture) {
  for track in @live {
    expect follows(track, move)
    expect track.previous is some(was) and depth_after(was, move, picture) >= 7.25
  }

  for ending in @endings {
    expect depth_after(ending.track.position, move, picture) <= 7.75
    expect ending.reason == :left_frame
  }
}

type Motif = tiles | bricks | checks | studs | weave
type Period = Int where 16 <= it <= 40
type Thickness = Int where 1 <= it <= 4

// Its look-alikes are at least 16 pixels apart.
data Pattern { motif: Motif, across: Period, down: Period, line: Thickness, offset: (u8, u8) }

fn Pattern.gray(self, column: Int, row: Int) -> Int {
  (x, y) = (column + @offset.0, row + @offset.1)
  (u, v) = (x.floor_mod(@across), y.floor_mod(@down))
  is_light = match @motif {
    :tiles => u < @line or v < @line
    :bricks => v < @line or (x + @across * y.floor_div(@down)).floor_mod(2 * @across) < @line
    :checks => (x.floor_div(@across - 4) + y.floor_div(@down - 4)).floor_mod(2) == 1
    :studs => u <= @line and v <= @line
    :weave => return speckle(u, v, @line)
  }

  if is_light { 190 } else { 80 }
}

type Quarters = Int where -12 <= it <= 12
type LevelCount = Int where 1 <= it <= 7
type NoiseLevel = Int where 0 <= it <= 3

test "every point in plain view follows a small move of any repeating pattern" (
  pattern: Pattern,
  by: (Quarters, Quarters),
  levels: LevelCount,
  noise: NoiseLevel,
) {
  set_time_limit(300s)
  move = (F64(by.0) / 4.0, F64(by.1) / 4.0)
  var rng = random.new(1)
  first = with_noise(picture_of((x, y) => pattern.gray(x, y), (320, 256)), noise, edit rng)
  second = with_noise(
    moved((x, y) => pattern.gray(x, y), shift(move.0, move.1), (320, 256)),
    noise,
    edit rng,
  )
  fates = fates_of(first, second, Options { levels })
  fates.expect_true_to(move, first)
  expect fates.live.size >= 20
}

test "in a hand-held shot of a brick wall, a track ends only at the border" {
  var tracker = Tracker.new(), rng = random.new(1), camera = (0.0, 0.0)
  for _ in 0..40 {
    move = (6.0 * rng.float() - 3.0, 6.0 * rng.float() - 3.0)
    camera = (camera.0 + move.0, camera.1 + move.1)
    picture = with_noise(moved(bricks, shift(camera.0, camera.1), (320, 256)), 3, edit rng)
    endings = tracker.advance(picture.frame())
    Fates { live: tracker.tracks.filter(track => track.age > 0), endings }.expect_true_to(
      move, picture,
    )
  }

  expect tracker.tracks.count(track => track.age == 39) >= 40
}

type Speed = Int where -45 <= it <= 45

test "a still point hasn't left the frame, whatever goes by" (pattern: Pattern, speed: Speed) {
  set_time_limit(300s)
  drive_past(pattern, speed, (0.0, 0.0))
}

test "a point that has barely moved hasn't left the frame, though a van moves by whole tiles" {
  pattern = Pattern { motif: each(Motif.all), across: 20, down: 20, line: 2, offset: (5, 0) }
  drive_past(pattern, each(-40, -20, 20, 40), (2.0, 2.0))
}

// The coarse copies show the van's move, and not the wall's.
fn drive_past(pattern: Pattern, speed: Speed, move: (F64, F64)) {
  first = picture_of((x, y) => behind_van(pattern, x, y, 0), (320, 256))
  second = moved((x, y) => behind_van(pattern, x, y, speed), shift(move.0, move.1), (320, 256))
  for ending in fates_of(first, second).endings {
    expect ending.reason != :left_frame or 88.0 <= ending.track.position.y < 172.0
  }
}

fn behind_van(wall: Pattern, x: Int, y: Int, van_at: Int) -> Int {
  if 100 <= y < 160 { fine_speckle((x - van_at).floor_div(50), y / 20) } else { wall.gray(x, y) }
}

// The tests from here on check that a look-alike nearby doesn't pass for a small move.

test "a patch of tiles is followed by its outline through a move of about a tile" {
  move = (-19.0, 22.0)
  fates = fates_in_vga(move, (x, y) => {
    if 200 <= x < 302 and 160 <= y < 262 { tiles(x, y) } else { 80 }
  })

  expect fates.endings.is_empty()
  expect fates.live.size >= 10 and fates.live.all(track => follows(track, move))
}

test "a square has left, though a dimmer one has taken its place" {
  fates = fates_in_vga((-30.0, 0.0), (x, y) => {
    if not (200 <= y < 240) {
      30
    } else if 32 <= x < 52 {
      200
    } else if 62 <= x < 82 {
      130
    } else {
      30
    }
  })

  gone = fates.endings.filter(ending => ending.track.position.x < 37.5)
  expect gone.size >= 1 and gone.all(ending => ending.reason == :left_frame)
  expect fates.live.all(track => follows(track, (-30.0, 0.0)))
}

test "on a fine weave, a track takes the nearest of its look-alikes" {
  var rng = random.new(1)
  first = with_noise(picture_of(fine_weave, (160, 128)), 20, edit rng)
  second = with_noise(moved(fine_weave, shift(1.0, 1.0), (160, 128)), 20, edit rng)
  fates = fates_of(first, second, Options { levels: 1 })
  expect fates.endings.is_empty()
  expect fates.live.size >= 10 and fates.live.all(track => follows(track, (1.0, 1.0)))
}

fn fine_weave(x: Int, y: Int) -> Int { 30 + 30 * x.floor_mod(4) + 30 * y.floor_mod(4) }

// The tests from here on change the light, which leaves a point as plain to see as it was.

// The tracks that are said to have left the frame, though they're in plain view.
fn Fates.falsely_gone(self, move: (F64, F64), picture: Picture) -> List<Ending> {
  @endings.filter(ending => {
    ending.reason == :left_frame and depth_after(ending.track.position, move, picture) >= 10.0
  })
}

test "a still floor hasn't left the frame when the light on it is tripled" {
  bright = picture_of(tiles)
  expect fates_of(in_light(bright, 33), bright).falsely_gone((0.0, 0.0), bright).size == 0
}

test "a still landscape hasn't left the frame when the light on it falls to a quarter" {
  bright = draw(640, 480, terrain)
  expect fates_of(bright, in_light(bright, 25)).falsely_gone((0.0, 0.0), bright).size == 0
}

type Percent = Int where 20 <= it <= 100
type Sight = repeating(Pattern) | terrain(u16) | speckle(Grain)

fn Sight.gray(self, x: Int, y: Int) -> Int {
  match self {
    :repeating(pattern) => pattern.gray(x, y)
    :terrain(offset) => terrain(F64(x + offset), F64(y)).to_int_clamped()
    :speckle(grain) => speckle(x, y, grain)
  }
}

test "a point that has barely moved hasn't left the frame, however the light changes" (
  sight: Sight,
  by: (Quarters, Quarters),
  levels: LevelCount,
  light: (Percent, Percent),
) {
  set_time_limit(300s)
  move = (F64(by.0) / 4.0, F64(by.1) / 4.0)
  first = in_light(picture_of((x, y) => sight.gray(x, y), (256, 192)), light.0)
  second = in_light(moved((x, y) => sight.gray(x, y), shift(move.0, move.1), (256, 192)), light.1)
  fates = fates_of(first, second, Options { levels, min_spacing: 12 })
  expect fates.falsely_gone(move, first).is_empty()
}

// The tests from here on are of weaves so fine that a look-alike is within a small move.

test "a point on a fine weave hasn't left the frame, though one of its look-alikes has" {
  (size, period, line, move, starts): ((Int, Int), (Int, Int), Int, (F64, F64), List<Point>) = each(
    ((104, 81), (5, 4), 1, (2.5, -2.7), [Point { x: 10.0, y: 36.0 }, Point { x: 10.0, y: 60.0 }]),
    ((135, 102), (5, 8), 2, (2.5, -1.5), [Point { x: 10.0, y: 16.0 }]),
  )

  video = [(0.0, 0.0), move].map(
    by => moved((x, y) => {
      if x.floor_mod(period.0) < line or y.floor_mod(period.1) < line { 200 } else { 60 }
    }, shift(by.0, by.1), size)
  )

  found = corners.find(video[0].frame())
  expect starts.all(start => found.any(corner => corner.position == start))
  expect fates_of(video[0], video[1]).falsely_gone(move, video[0]).is_empty()
}

type Thread = Int where 2 <= it <= 15
type Tenths = Int where -30 <= it <= 30
type Cloth = mesh | dots | gingham | random

data Weave { cloth: Cloth, across: Thread, down: Thread, line: Thickness, offset: (u8, u8) }

fn Weave.gray(self, x: Int, y: Int) -> Int {
  (u, v) = ((x + @offset.0).floor_mod(@across), (y + @offset.1).floor_mod(@down))
  is_light = match @cloth {
    :mesh => u < @line or v < @line
    :dots => u < @line and v < @line
    :gingham => (u < @line) == (v < @line)
    :random => return fine_speckle(u + @offset.0, v)
  }

  if is_light { 200 } else { 60 }
}

// In so small a frame, most tracks are near a border. After the first move, they're between pixels.
test "a point that has barely moved hasn't left the frame, however fine the weave" (
  weave: Weave,
  moves: [(Tenths, Tenths, Percent); 3],
  levels: LevelCount,
) {
  set_time_limit(120s)
  var tracker = Tracker.new(Options { levels, min_spacing: 6 }), camera = (0.0, 0.0)
  for (across, down, light) in moves {
    move = (F64(across) / 10.0, F64(down) / 10.0)
    camera = (camera.0 + move.0, camera.1 + move.1)
    picture =
      in_light(moved((x, y) => weave.gray(x, y), shift(camera.0, camera.1), (56, 48)), light)
    endings = tracker.advance(picture.frame())
    in_view =
      endings.filter(ending => depth_after(ending.track.position, (0.0, 0.0), picture) >= 10.0)
    expect Fates { live: [], endings: in_view }.falsely_gone(move, picture).is_empty()
  }
}

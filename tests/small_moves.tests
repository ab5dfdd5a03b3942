// Checks that a point which has barely moved is followed, whatever the picture shows.

import corners { Motion, Options, Point, Reason, Tracker }
import random
import ./kit/patterns { bricks, checks, fine_speckle, speckle, terrain, tiles }
import ./kit/pictures { draw, in_light, moved, picture_of, shift, with_noise }
import ./kit/runs { Step, step, step_between }

// These tests hold each track to within this many pixels of its point.
const close = 0.25

test "no track is lost on detail that's a pixel wide" {
  truth = shift(1.0, 1.0)
  next = step_between(picture_of(fine_speckle, (160, 128)), moved(fine_speckle, truth, (160, 128)))
  expect next.endings.is_empty()
  expect next.followed().size >= 15 and next.strays(truth, close).is_empty()
}

type Grain = Int where 1 <= it <= 4
type Eighths = Int where -4 <= it <= 4

// With one level and so short a move, a search starts beside the match, and only has to settle.
test "a search settles on detail of any size" (grain: Grain, seed: u16, by: (Eighths, Eighths)) {
  truth = shift(F64(by.0) / 8.0, F64(by.1) / 8.0)
  first = picture_of((x, y) => speckle(x + seed, y, grain), (64, 64))
  second = moved((x, y) => speckle(x + seed, y, grain), truth, (64, 64))
  next = step_between(first, second, Options { levels: 1, min_spacing: 8 })
  expect next.endings.is_empty()
  expect next.followed().size >= 10 and next.strays(truth, close).is_empty()
}

fn big_square(x: Int, y: Int, left: Int) -> Int {
  if left <= x < left + 100 and 150 <= y < 250 { 200 } else { 30 }
}

fn step_over(truth: Motion, pattern: fn(Int, Int) -> Int) -> Step {
  step_between(picture_of(pattern), moved(pattern, truth))
}

fn Step.expect_followed(self, count: Int, truth: Motion) {
  expect @followed().size == count and @strays(truth, close).is_empty()
}

fn Step.start_of(self, number: Int) -> Point? {
  (try @followed().first_where(track => track.number == number)).previous
}

test "every track follows tiles" {
  truth = each(shift(2.0, 2.0), shift(3.0, 0.0))
  next = step_over(truth, tiles)
  next.expect_followed(357, truth)
  expect next.endings.is_empty() and next.start_of(81) == Point { x: 120.0, y: 120.0 }
}

test "every track follows bricks" {
  next = step_over(shift(0.0, 1.0), bricks)
  next.expect_followed(285, shift(0.0, 1.0))
  expect next.endings.is_empty() and next.start_of(58) == Point { x: 33.0, y: 112.0 }
}

test "every track follows checks" {
  next = step_over(shift(2.0, 2.0), checks)
  next.expect_followed(520, shift(2.0, 2.0))
  expect next.endings.is_empty() and next.start_of(110) == Point { x: 130.0, y: 106.0 }
}

test "on checks, just the points that reach the border have left" {
  next = step_over(shift(-3.0, -3.0), checks)
  next.expect_followed(475, shift(-3.0, -3.0))
  expect next.endings.size == 45
  for ending in next.endings {
    start = ending.track.position
    expect ending.reason == :left_frame and (start.x == 10.0 or start.y == 10.0)
  }
}

test "a square is followed through a long move" {
  next = step_over(shift(40.0, 0.0), (x, y) => big_square(x, y, 200))
  next.expect_followed(4, shift(40.0, 0.0))
  expect next.endings.is_empty()
}

test "the side of a square that reaches the border has left" {
  next = step_over(shift(-16.0, 0.0), (x, y) => big_square(x, y, 20))
  next.expect_followed(2, shift(-16.0, 0.0))
  expect next.followed().map(track => track.number) == [2, 4]
  expect next.endings.map(ending => (ending.track.number, ending.track.position.x, ending.reason))
    == [(1, 21.0, Reason.left_frame), (3, 21.0, Reason.left_frame)]
}

// When the whole picture has moved, every track follows it, unless it has reached the border. The
// limit is at 7.5 pixels, and a point that's right on it can go either way.
fn Step.expect_true_to(self, truth: Motion) {
  expect @strays(truth, close).is_empty()
  for track in @followed() {
    expect track.previous is some(was) and @depth(truth, was) >= 7.25
  }

  for ending in @endings {
    expect @depth(truth, ending.track.position) <= 7.75
    expect ending.reason == :left_frame
  }
}

type Motif = tiles | bricks | checks | studs | weave
type Period = Int where 16 <= it <= 40
type Thickness = Int where 1 <= it <= 4

// Its look-alikes are at least 16 pixels apart.
data Pattern { motif: Motif, across: Period, down: Period, line: Thickness, offset: (u8, u8) }

fn Pattern.gray(self, column: Int, row: Int) -> Int {
  (x, y) = (column + @offset.0, row + @offset.1)
  (u, v) = (x.floor_mod(@across), y.floor_mod(@down))
  is_light = match @motif {
    :tiles => u < @line or v < @line
    :bricks => v < @line or (x + @across * y.floor_div(@down)).floor_mod(2 * @across) < @line
    :checks => (x.floor_div(@across - 4) + y.floor_div(@down - 4)).floor_mod(2) == 1
    :studs => u <= @line and v <= @line
    :weave => return speckle(u, v, @line)
  }

  if is_light { 190 } else { 80 }
}

type Quarters = Int where -12 <= it <= 12
type LevelCount = Int where 1 <= it <= 7
type NoiseLevel = Int where 0 <= it <= 3

test "every point in plain view follows a small move of any repeating pattern" (
  pattern: Pattern,
  by: (Quarters, Quarters),
  levels: LevelCount,
  noise: NoiseLevel,
) {
  set_time_limit(300s)
  truth = shift(F64(by.0) / 4.0, F64(by.1) / 4.0)
  var rng = random.new(1)
  first = with_noise(picture_of((x, y) => pattern.gray(x, y), (320, 256)), noise, edit rng)
  second = with_noise(moved((x, y) => pattern.gray(x, y), truth, (320, 256)), noise, edit rng)
  next = step_between(first, second, Options { levels })
  next.expect_true_to(truth)
  expect next.followed().size >= 20
}

test "in a hand-held shot of a brick wall, a track ends only at the border" {
  var tracker = Tracker.new(), rng = random.new(1), camera = shift(0.0, 0.0)
  for _ in 0..40 {
    truth = shift(6.0 * rng.float() - 3.0, 6.0 * rng.float() - 3.0)
    camera = camera.then(truth)
    picture = with_noise(moved(bricks, camera, (320, 256)), 3, edit rng)
    step(edit tracker, picture).expect_true_to(truth)
  }

  expect tracker.tracks.count(track => track.age == 39) >= 40
}

type Speed = Int where -45 <= it <= 45

test "a still point hasn't left the frame, whatever goes by" (pattern: Pattern, speed: Speed) {
  set_time_limit(300s)
  drive_past(pattern, speed, shift(0.0, 0.0))
}

test "a point that has barely moved hasn't left the frame, though a van moves by whole tiles" {
  pattern = Pattern { motif: each(Motif.all), across: 20, down: 20, line: 2, offset: (5, 0) }
  drive_past(pattern, each(-40, -20, 20, 40), shift(2.0, 2.0))
}

// The coarse copies show the van's move, and not the wall's.
fn drive_past(pattern: Pattern, speed: Speed, truth: Motion) {
  first = picture_of((x, y) => behind_van(pattern, x, y, 0), (320, 256))
  second = moved((x, y) => behind_van(pattern, x, y, speed), truth, (320, 256))
  for ending in step_between(first, second).endings {
    expect ending.reason != :left_frame or 88.0 <= ending.track.position.y < 172.0
  }
}

fn behind_van(wall: Pattern, x: Int, y: Int, van_at: Int) -> Int {
  if 100 <= y < 160 { fine_speckle((x - van_at).floor_div(50), y / 20) } else { wall.gray(x, y) }
}

// The tests from here on check that a look-alike nearby doesn't pass for a small move.

test "a patch of tiles is followed by its outline through a move of about a tile" {
  truth = shift(-19.0, 22.0)
  next = step_over(truth, (x, y) => {
    if 200 <= x < 302 and 160 <= y < 262 { tiles(x, y) } else { 80 }
  })

  expect next.endings.is_empty()
  expect next.followed().size >= 10 and next.strays(truth, close).is_empty()
}

test "a square has left, though a dimmer one has taken its place" {
  next = step_over(shift(-30.0, 0.0), (x, y) => {
    if not (200 <= y < 240) {
      30
    } else if 32 <= x < 52 {
      200
    } else if 62 <= x < 82 {
      130
    } else {
      30
    }
  })

  gone = next.endings.filter(ending => ending.track.position.x < 37.5)
  expect gone.size >= 1 and gone.all(ending => ending.reason == :left_frame)
  expect next.strays(shift(-30.0, 0.0), close).is_empty()
}

test "on a fine weave, a track takes the nearest of its look-alikes" {
  var rng = random.new(1)
  first = with_noise(picture_of(fine_weave, (160, 128)), 20, edit rng)
  second = with_noise(moved(fine_weave, shift(1.0, 1.0), (160, 128)), 20, edit rng)
  next = step_between(first, second, Options { levels: 1 })
  expect next.endings.is_empty()
  expect next.followed().size >= 10 and next.strays(shift(1.0, 1.0), close).is_empty()
}

fn fine_weave(x: Int, y: Int) -> Int { 30 + 30 * x.floor_mod(4) + 30 * y.floor_mod(4) }

// The tests from here on change the light, which leaves a point as plain to see as it was.

test "a still floor hasn't left the frame when the light on it is tripled" {
  bright = picture_of(tiles)
  expect step_between(in_light(bright, 33), bright).falsely_gone(shift(0.0, 0.0)).size == 0
}

test "a still landscape hasn't left the frame when the light on it falls to a quarter" {
  bright = draw(640, 480, terrain)
  expect step_between(bright, in_light(bright, 25)).falsely_gone(shift(0.0, 0.0)).size == 0
}

type Percent = Int where 20 <= it <= 100
type Sight = repeating(Pattern) | terrain(u16) | speckle(Grain)

fn Sight.gray(self, x: Int, y: Int) -> Int {
  match self {
    :repeating(pattern) => pattern.gray(x, y)
    :terrain(offset) => terrain(F64(x + offset), F64(y)).to_int_clamped()
    :speckle(grain) => speckle(x, y, grain)
  }
}

test "a point that has barely moved hasn't left the frame, however the light changes" (
  sight: Sight,
  by: (Quarters, Quarters),
  levels: LevelCount,
  light: (Percent, Percent),
) {
  set_time_limit(300s)
  truth = shift(F64(by.0) / 4.0, F64(by.1) / 4.0)
  first = in_light(picture_of((x, y) => sight.gray(x, y), (256, 192)), light.0)
  second = in_light(moved((x, y) => sight.gray(x, y), truth, (256, 192)), light.1)
  next = step_between(first, second, Options { levels, min_spacing: 12 })
  expect next.falsely_gone(truth).is_empty()
}

// The tests from here on are of weaves so fine that a look-alike is within a small move.

test "a point on a fine weave hasn't left the frame, though one of its look-alikes has" {
  (size, period, line, truth, starts): ((Int, Int), (Int, Int), Int, Motion, List<Point>) = each(
    (
      (104, 81),
      (5, 4),
      1,
      shift(2.5, -2.7),
      [Point { x: 10.0, y: 36.0 }, Point { x: 10.0, y: 60.0 }],
    ),
    ((135, 102), (5, 8), 2, shift(2.5, -1.5), [Point { x: 10.0, y: 16.0 }]),
  )

  video = [shift(0.0, 0.0), truth].map(
    by => moved((x, y) => {
      if x.floor_mod(period.0) < line or y.floor_mod(period.1) < line { 200 } else { 60 }
    }, by, size)
  )

  found = corners.find(video[0].frame())
  expect starts.all(start => found.any(corner => corner.position == start))
  expect step_between(video[0], video[1]).falsely_gone(truth).is_empty()
}

type Thread = Int where 2 <= it <= 15
type Tenths = Int where -30 <= it <= 30
type Cloth = mesh | dots | gingham | random

data Weave { cloth: Cloth, across: Thread, down: Thread, line: Thickness, offset: (u8, u8) }

fn Weave.gray(self, x: Int, y: Int) -> Int {
  (u, v) = ((x + @offset.0).floor_mod(@across), (y + @offset.1).floor_mod(@down))
  is_light = match @cloth {
    :mesh => u < @line or v < @line
    :dots => u < @line and v < @line
    :gingham => (u < @line) == (v < @line)
    :random => return fine_speckle(u + @offset.0, v)
  }

  if is_light { 200 } else { 60 }
}

// In so small a frame, most tracks are near a border. After the first move, they're between pixels.
test "a point that has barely moved hasn't left the frame, however fine the weave" (
  weave: Weave,
  moves: [(Tenths, Tenths, Percent); 3],
  levels: LevelCount,
) {
  set_time_limit(120s)
  var tracker = Tracker.new(Options { levels, min_spacing: 6 }), camera = shift(0.0, 0.0)
  for (across, down, light) in moves {
    truth = shift(F64(across) / 10.0, F64(down) / 10.0)
    camera = camera.then(truth)
    picture = in_light(moved((x, y) => weave.gray(x, y), camera, (56, 48)), light)
    expect step(edit tracker, picture).falsely_gone(truth).is_empty()
  }
}

// Endless patterns, frames that show them after a known motion, and how a tracker fares on those.

import corners { Ending, Motion, Options, Point, Track, Tracker }
import ../core/pictures { Picture }

// No pixel says anything about the next.
pub fn grit(x: Int, y: Int) -> Int {
  n = (1009 * x + 9176 * y).floor_mod(65_521)
  n * n * n % 65_521 % 256
}

// Its stones are 3 pixels wide.
pub fn gravel(x: Int, y: Int) -> Int { grit(x.floor_div(3), y.floor_div(3)) }

pub fn cover(x: Int, y: Int) -> Int { gravel(x + 3 * 500, y) }

pub fn bricks(x: Int, y: Int) -> Int {
  is_mortar = y.floor_mod(16) < 3 or (x + 16 * y.floor_div(16).floor_mod(2)).floor_mod(32) < 3
  if is_mortar { 190 } else { 80 }
}

pub fn shift(x: F64, y: F64) -> Motion { Motion.new(1.0, 0.0, x, y) }

pub fn picture_of(pattern: fn(Int, Int) -> Int, size: (Int, Int) = (640, 480)) -> Picture {
  (width, height) = size
  pixels = List.filled_by(width * height, i => u8(pattern(i % width, i / width)))
  Picture { width, height, pixels }
}

// Each pixel has the pattern's value at the place that the motion takes to it.
pub fn moved(
  pattern: fn(Int, Int) -> Int,
  motion: Motion,
  size: (Int, Int) = (640, 480),
) -> Picture {
  (cos, sin) = (motion.turn.cos() / motion.scale, motion.turn.sin() / motion.scale)
  picture_of((column, row) => {
    (u, v) = (F64(column) - motion.shift_x, F64(row) - motion.shift_y)
    blended(pattern, u * cos + v * sin, v * cos - u * sin)
  }, size)
}

// A pattern's value between whole places, to the nearest.
pub fn blended(pattern: fn(Int, Int) -> Int, x: F64, y: F64) -> Int {
  (left, top) = (x.floor().to_int_clamped(), y.floor().to_int_clamped())
  upper = blend(F64(pattern(left, top)), F64(pattern(left + 1, top)), x - x.floor())
  lower = blend(F64(pattern(left, top + 1)), F64(pattern(left + 1, top + 1)), x - x.floor())
  (blend(upper, lower, y - y.floor()) + 0.5).to_int_clamped()
}

fn blend(from: F64, to: F64, share: F64) -> F64 { from + (to - from) * share }

// Has the pixels of `front` wherever the test passes.
pub fn overlaid(back: Picture, front: Picture, is_in_front: fn(Int, Int) -> Bool) -> Picture {
  pixels = List.filled_by(back.pixels.size, i => {
    if is_in_front(i % back.width, i / back.width) { front.pixels[i] } else { back.pixels[i] }
  })

  Picture { ..back, pixels }
}

// Whether two motions take each corner pixel of a frame to about the same place.
pub fn is_within(found: Motion?, limit: F64, truth: Motion, size: (Int, Int) = (640, 480)) -> Bool {
  motion = found else return false
  (right, bottom) = (F64(size.0 - 1), F64(size.1 - 1))
  [(0.0, 0.0), (right, 0.0), (0.0, bottom), (right, bottom)].all(((x, y)) => {
    (a, b) = (motion.apply(x, y), truth.apply(x, y))
    (a.0 - b.0).hypot(a.1 - b.1) <= limit
  })
}

// What a call of `advance` did.
pub data Step {
  size: (Int, Int),
  before: List<Track>,
  after: List<Track>,
  endings: List<Ending>,
  motion: Motion?,
}

pub fn step(edit tracker: Tracker, picture: Picture) -> Step {
  before = copy tracker.tracks
  endings = tracker.advance(picture.frame())
  size = (picture.width, picture.height)
  Step { size, before, after: tracker.tracks, endings, motion: tracker.motion }
}

pub fn step_between(first: Picture, second: Picture, options: Options = Options {}) -> Step {
  var tracker = Tracker.new(options)
  _ = tracker.advance(first.frame())
  step(edit tracker, second)
}

// The tracks, as they were, that start where the test passes and land at least 10 pixels from every
// border.
pub fn Step.due(self, truth: Motion, is_wanted: fn(Point) -> Bool) -> List<Track> {
  @before.filter(track => {
    (x, y) = truth.apply(track.position.x, track.position.y)
    is_wanted(track.position) and 10.0 <= x <= F64(@size.0 - 11) and 10.0 <= y <= F64(@size.1 - 11)
  })
}

// Those of some tracks that carry on to within half a pixel of their points, as they are now.
pub fn Step.kept(self, truth: Motion, tracks: [Track]) -> List<Track> {
  tracks.filter_map(was => {
    (x, y) = truth.apply(was.position.x, was.position.y)
    now = try @after.first_where(track => track.number == was.number)
    if (now.position.x - x).hypot(now.position.y - y) <= 0.5 { now } else { none }
  })
}

// The 16 by 16 pixels around a point, and the vector loops that compare them with another frame.

import ./pyramid { Level }

const side = 16
const area: F64 = 256.0

// From a window's center to the centers of its outermost pixels.
pub const radius = 7.5

type Row = [F32; side]

pub type Window {
  brightness: [Row; side],

  // The slopes of the brightness, in gray levels per pixel.
  across: [Row; side],
  down: [Row; side],

  // The slopes' means, and the sums of their products once the means are taken away. That makes a
  // match blind to a change in the overall brightness.
  mean_across: F64,
  mean_down: F64,
  xx: F64,
  xy: F64,
  yy: F64,
}

pub fn Window.new() -> Window {
  blank = [[F32(0); side]; side]
  Window {
    brightness: blank,
    across: blank,
    down: blank,
    mean_across: 0.0,
    mean_down: 0.0,
    xx: 0.0,
    xy: 0.0,
    yy: 0.0,
  }
}

// Takes the pixels around (x, y), which may be up to 8 pixels outside the level.
pub simd fn Window.load(edit self, level: Level, x: F64, y: F64) {
  // The slopes need one more pixel on each side. The rest only fills out the last vector.
  var patch = [[F32(0); 24]; side + 2]
  spot = spot_at(level, x - radius - 1.0, y - radius - 1.0)
  var upper = blend_across<24>(level.pixels, spot, 0)
  for v in 0..side + 2 {
    lower = blend_across<24>(level.pixels, spot, v + 1)
    for k in 0..24 { patch[v][k] = blend(upper[k], lower[k], spot.down) }
    upper = lower
  }

  var sum_x = [F32(0); side], sum_y = [F32(0); side]
  var xx = [F32(0); side], xy = [F32(0); side], yy = [F32(0); side]
  for v in 0..side {
    for k in 0..side {
      across = 0.5 * (patch[v + 1][k + 2] - patch[v + 1][k])
      down = 0.5 * (patch[v + 2][k + 1] - patch[v][k + 1])
      @brightness[v][k] = patch[v + 1][k + 1]
      @across[v][k] = across
      @down[v][k] = down
      sum_x[k] += across
      sum_y[k] += down
      xx[k] += across * across
      xy[k] += across * down
      yy[k] += down * down
    }
  }

  @mean_across = total(sum_x) / area
  @mean_down = total(sum_y) / area
  @xx = total(xx) - area * @mean_across * @mean_across
  @xy = total(xy) - area * @mean_across * @mean_down
  @yy = total(yy) - area * @mean_down * @mean_down
}

// The sum of the squared slopes in the direction where that's least.
pub fn Window.texture(self) -> F64 {
  (@xx + @yy - ((@xx - @yy) * (@xx - @yy) + 4.0 * @xy * @xy).sqrt()) / 2.0
}

// Estimates the way from (x, y) to where a level best matches this window (Lucas and Kanade). The
// window has to have some texture.
pub simd fn Window.step(self, level: Level, x: F64, y: F64) -> (F64, F64) {
  var sum = [F32(0); side], sum_x = [F32(0); side], sum_y = [F32(0); side]
  spot = spot_at(level, x - radius, y - radius)
  var upper = blend_across<side>(level.pixels, spot, 0)
  for v in 0..side {
    lower = blend_across<side>(level.pixels, spot, v + 1)
    for k in 0..side {
      error = @brightness[v][k] - blend(upper[k], lower[k], spot.down)
      sum[k] += error
      sum_x[k] += error * @across[v][k]
      sum_y[k] += error * @down[v][k]
    }

    upper = lower
  }

  pull_x = total(sum_x) - total(sum) * @mean_across
  pull_y = total(sum_y) - total(sum) * @mean_down
  scale = 1.0 / (@xx * @yy - @xy * @xy)
  ((@yy * pull_x - @xy * pull_y) * scale, (@xx * pull_y - @xy * pull_x) * scale)
}

// The correlation of two windows: 1 if they differ only in brightness and contrast, and 0 if they
// have nothing in common or one is flat.
pub simd fn Window.similarity(self, other: Window) -> F64 {
  mine = mean(@brightness)
  theirs = mean(other.brightness)
  var aa = [F32(0); side], ab = [F32(0); side], bb = [F32(0); side]
  for v in 0..side {
    for k in 0..side {
      a = @brightness[v][k] - mine
      b = other.brightness[v][k] - theirs
      aa[k] += a * a
      ab[k] += a * b
      bb[k] += b * b
    }
  }

  spread = (total(aa) * total(bb)).sqrt()
  if spread > 0.0 { total(ab) / spread } else { 0.0 }
}

inline fn mean(rows: [Row; side]) -> F32 {
  var sum = [F32(0); side]
  for v in 0..side {
    for k in 0..side { sum[k] += rows[v][k] }
  }

  F32(total(sum) / area)
}

// A position between pixels: the index of the one above and left of it, and how far it is past
// that.
type Spot { index: Int, stride: Int, across: F32, down: F32 }

inline fn spot_at(level: Level, x: F64, y: F64) -> Spot {
  column = x.floor().to_int() else panic("a window is far outside its frame")
  row = y.floor().to_int() else panic("a window is far outside its frame")
  Spot {
    index: level.index(column, row),
    stride: level.stride(),
    across: F32(x - x.floor()),
    down: F32(y - y.floor()),
  }
}

// The brightness at n places that are a pixel apart, on the row of pixels that's v below the
// spot's.
inline fn blend_across<n>(pixels: [u8], spot: Spot, v: Int) -> [F32; n] {
  start = spot.index + v * spot.stride
  row = pixels[start..start + n + 1]
  var blended = [F32(0); n]
  for k in 0..n {
    blended[k] = blend(F32(row[k]), F32(row[k + 1]), spot.across)
  }

  blended
}

inline fn blend(from: F32, to: F32, share: F32) -> F32 { from + (to - from) * share }

// Adds halves together, which takes four steps where a running sum would take fifteen.
inline fn total(row: Row) -> F64 {
  var eight = [F32(0); 8], four = [F32(0); 4]
  for k in 0..8 { eight[k] = row[k] + row[k + 8] }
  for k in 0..4 { four[k] = eight[k] + eight[k + 4] }
  F64((four[0] + four[2]) + (four[1] + four[3]))
}

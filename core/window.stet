// The 16 by 16 pixels around a point, and the vector loops that compare them with another frame.
//
// A row of a window is one vector of 16-bit numbers. A brightness is kept in 32nds of a gray level,
// so it and any difference of two are at most 8,160. Products are added up in eight 32-bit lanes,
// which each get 32 of them, and 32 * 8160^2 is just under 2^31. So nothing here can wrap, and the
// wrapping operators only spare the vector code its guards.

import ./pyramid { Level }

const side = 16
pub const area: F64 = 256.0

// From a window's center to the centers of its outermost pixels.
pub const radius = 7.5

// A slope is kept as the difference between the samples on either side, which is 64 times as much.
const slope_scale: F64 = 64.0

type Row = [i16; side]
type Sums = [i32; 8]

const ones: Row = [1; side]

pub type Window {
  brightness: [Row; side],

  // The slopes of the brightness.
  across: [Row; side],
  down: [Row; side],

  // The slopes' means, and the sums of their products once the means are taken away. That makes a
  // match blind to a change in the overall brightness.
  mean_across: F64,
  mean_down: F64,
  xx: F64,
  xy: F64,
  yy: F64,
}

pub fn Window.new() -> Window {
  blank = [[i16(0); side]; side]
  Window {
    brightness: blank,
    across: blank,
    down: blank,
    mean_across: 0.0,
    mean_down: 0.0,
    xx: 0.0,
    xy: 0.0,
    yy: 0.0,
  }
}

// Takes the pixels around (x, y), which may be up to 8 pixels outside the level.
pub simd fn Window.load(edit self, level: Level, x: F64, y: F64) {
  spot = spot_at(level, x, y)
  var left = Reader.new(level.pixels, spot, -1, 0), right = Reader.new(level.pixels, spot, 1, 0)
  for v in 0..side { @across[v] = minus(right.next(), left.next()) }

  var middle = Reader.new(level.pixels, spot, 0, -1)
  var above = middle.next(), row = middle.next()
  for v in 0..side {
    below = middle.next()
    @brightness[v] = row
    @down[v] = minus(below, above)
    (above, row) = (row, below)
  }

  var sum_x: Sums = [0; 8], sum_y: Sums = [0; 8]
  var xx: Sums = [0; 8], xy: Sums = [0; 8], yy: Sums = [0; 8]
  for v in 0..side {
    add_products(edit sum_x, @across[v], ones)
    add_products(edit sum_y, @down[v], ones)
    add_products(edit xx, @across[v], @across[v])
    add_products(edit xy, @across[v], @down[v])
    add_products(edit yy, @down[v], @down[v])
  }

  @mean_across = total(sum_x) / area
  @mean_down = total(sum_y) / area
  @xx = total(xx) - area * @mean_across * @mean_across
  @xy = total(xy) - area * @mean_across * @mean_down
  @yy = total(yy) - area * @mean_down * @mean_down
}

// The sum of the squared slopes, in gray levels per pixel, in the direction where that's least.
pub fn Window.texture(self) -> F64 {
  gap = ((@xx - @yy) * (@xx - @yy) + 4.0 * @xy * @xy).sqrt()
  (@xx + @yy - gap) / (2.0 * slope_scale * slope_scale)
}

// The mean squared slope, in gray levels per pixel. It's about the mismatch of being a pixel out of
// place along each axis.
pub fn Window.steepness(self) -> F64 { (@xx + @yy) / (area * slope_scale * slope_scale) }

// Estimates the way from (x, y) to where a level best matches this window (Lucas and Kanade). The
// window has to have some texture.
pub simd fn Window.step(self, level: Level, x: F64, y: F64) -> (F64, F64) {
  var sum: Sums = [0; 8], sum_x: Sums = [0; 8], sum_y: Sums = [0; 8]
  var other = Reader.new(level.pixels, spot_at(level, x, y), 0, 0)
  for v in 0..side {
    error = minus(@brightness[v], other.next())
    add_products(edit sum, error, ones)
    add_products(edit sum_x, error, @across[v])
    add_products(edit sum_y, error, @down[v])
  }

  pull_x = total(sum_x) - total(sum) * @mean_across
  pull_y = total(sum_y) - total(sum) * @mean_down

  // The 2 is because the slopes are on twice the scale of the errors.
  scale = 2.0 / (@xx * @yy - @xy * @xy)
  ((@yy * pull_x - @xy * pull_y) * scale, (@xx * pull_y - @xy * pull_x) * scale)
}

// How badly this window matches a level at (x, y): the variance of their difference, in gray levels
// squared.
pub simd fn Window.mismatch(self, level: Level, x: F64, y: F64) -> F64 {
  var sum: Sums = [0; 8], squares: Sums = [0; 8]
  var other = Reader.new(level.pixels, spot_at(level, x, y), 0, 0)
  for v in 0..side {
    error = minus(@brightness[v], other.next())
    add_products(edit sum, error, ones)
    add_products(edit squares, error, error)
  }

  (total(squares) - total(sum) * total(sum) / area) / (area * 32.0 * 32.0)
}

// The correlation of the windows around two points: 1 if they differ only in brightness and
// contrast, and 0 if they have nothing in common or one is flat.
pub simd fn similarity(first: Level, x: F64, y: F64, second: Level, x2: F64, y2: F64) -> F64 {
  var rows_a = Reader.new(first.pixels, spot_at(first, x, y), 0, 0)
  var rows_b = Reader.new(second.pixels, spot_at(second, x2, y2), 0, 0)
  var sum_a: Sums = [0; 8], sum_b: Sums = [0; 8]
  var aa: Sums = [0; 8], ab: Sums = [0; 8], bb: Sums = [0; 8]
  for _ in 0..side {
    (a, b) = (rows_a.next(), rows_b.next())
    add_products(edit sum_a, a, ones)
    add_products(edit sum_b, b, ones)
    add_products(edit aa, a, a)
    add_products(edit ab, a, b)
    add_products(edit bb, b, b)
  }

  spread_a = total(aa) - total(sum_a) * total(sum_a) / area
  spread_b = total(bb) - total(sum_b) * total(sum_b) / area
  if spread_a == 0.0 or spread_b == 0.0 { return 0.0 }
  (total(ab) - total(sum_a) * total(sum_b) / area) / (spread_a * spread_b).sqrt()
}

// How far `mismatches_nearby` looks along each axis, in pixels.
pub const reach = 3
const span = 2 * reach + 1

// The mismatch of the window at the pixel nearest (x, y) with another level of the same size, for
// every shift by whole pixels that's within reach. It's at `[down + reach][across + reach]`.
pub simd fn mismatches_nearby(first: Level, second: Level, x: F64, y: F64) -> [[F64; span]; span] {
  spot = spot_at(first, x.round(), y.round())
  var wanted = [[i16(0); side]; side], strip = [[i16(0); side]; side + 2 * reach]
  read_quarters(first.pixels[spot.index..], spot.stride, edit wanted)

  var mismatches = [[0.0; span]; span]
  for left in 0..span {
    corner = spot.index - reach * spot.stride - reach + left
    read_quarters(second.pixels[corner..], spot.stride, edit strip)
    for top in 0..span {
      var errors: Row = [0; side], sum: Sums = [0; 8], squares: Sums = [0; 8]
      for v in 0..side {
        error = minus(wanted[v], strip[top + v])
        errors = plus(errors, error)
        add_products(edit squares, error, error)
      }

      add_products(edit sum, errors, ones)
      (whole_sum, whole_squares) = (F64(small_total(sum)), F64(small_total(squares)))
      mismatches[top][left] = (whole_squares - whole_sum * whole_sum / area) / (area * 4.0 * 4.0)
    }
  }

  mismatches
}

// Reads rows of samples that lie midway between four pixels, in quarters of a gray level. Those are
// at most 1,020, so a column of 16 fits in 16 bits, and the squares of a whole window fit in 32.
inline fn read_quarters<n>(pixels: [u8], stride: Stride, edit rows: [Row; n]) {
  require pixels.size > n * stride + side

  var upper = add_neighbors(pixels)
  for v in 0..n {
    lower = add_neighbors(pixels[(v + 1) * stride..])
    rows[v] = plus(upper, lower)
    upper = lower
  }
}

inline fn add_neighbors(pixels: [u8]) -> Row {
  var row: Row = [0; side]
  for k in 0..side { row[k] = i16(pixels[k]) + i16(pixels[k + 1]) }
  row
}

// Asks for the pixels around (x, y) to be brought into the cache. It's harmless anywhere.
pub fn prefetch(level: Level, x: F64, y: F64) {
  left = (x - radius).to_int_clamped(0, level.width)
  top = (y - radius).to_int_clamped(0, level.height)
  for v in -1..side + 2 {
    start = level.index(left, top + v)
    level.pixels.prefetch(start - 1)
    level.pixels.prefetch(start + side + 1)
  }
}

type Stride = Int where 0 <= it < 1 << 25

// Where a window's top left sample is: the index of the pixel above and left of it, and how many
// 256ths of a pixel it is past that.
type Spot { index: Size, stride: Stride, across: u8, down: u8 }

inline fn spot_at(level: Level, x: F64, y: F64) -> Spot {
  (left, top) = (in_256ths(x - radius), in_256ths(y - radius))
  Spot {
    index: level.index(left >> 8, top >> 8),
    stride: level.stride(),
    across: u8(left & 255),
    down: u8(top & 255),
  }
}

inline fn in_256ths(pixels: F64) -> Int {
  (256.0 * pixels).round_half_even().to_int(-1 << 40, 1 << 40)
    else panic("a window is far outside its frame")
}

// Reads rows of samples from the top down. Each sample is a blend of the four pixels around it.
type Reader { pixels: [u8], spot: Spot, row: Int, upper: [u16; side] }

// Starts at an offset in whole pixels from a spot. One check here covers every row that it can
// read.
inline fn Reader.new(pixels: [u8], spot: Spot, right: Int, down: Int) -> Reader {
  block = pixels[spot.index + down * spot.stride + right..][..(side + 2) * spot.stride + side + 1]
  Reader { pixels: block, spot, row: 0, upper: blend_across(block, spot.across) }
}

inline fn Reader.next(edit self) -> Row {
  @row += 1
  lower = blend_across(@pixels[@row * @spot.stride..], @spot.across)
  lower_share = 32 * u16(@spot.down)
  upper_share = 32 * 256 - lower_share
  var row: Row = [0; side]
  for k in 0..side {
    row[k] = i16.wrap(high_product(@upper[k], upper_share) +% high_product(lower[k], lower_share))
  }

  @upper = lower
  row
}

// In 256ths of a gray level.
inline fn blend_across(pixels: [u8], share: u8) -> [u16; side] {
  var blended = [u16(0); side]
  for k in 0..side {
    blended[k] = u16(pixels[k]) * (256 - u16(share)) +% u16(pixels[k + 1]) * u16(share)
  }

  blended
}

inline fn high_product(a: u16, b: u16) -> u16 { u16((u32(a) * u32(b)) >> 16) }

inline fn plus(a: Row, b: Row) -> Row {
  var sum: Row = [0; side]
  for k in 0..side { sum[k] = a[k] +% b[k] }
  sum
}

inline fn minus(a: Row, b: Row) -> Row {
  var difference: Row = [0; side]
  for k in 0..side { difference[k] = a[k] -% b[k] }
  difference
}

inline fn add_products(edit sums: Sums, a: Row, b: Row) {
  for k in 0..8 {
    sums[k] = sums[k] +% (i32(a[2 * k]) * i32(b[2 * k]) +% i32(a[2 * k + 1]) * i32(b[2 * k + 1]))
  }
}

// This is exact, since an F64 holds 53 bits.
inline fn total(sums: Sums) -> F64 {
  var halves = [0.0; 4]
  for k in 0..4 { halves[k] = F64(sums[k]) + F64(sums[k + 4]) }
  (halves[0] + halves[2]) + (halves[1] + halves[3])
}

// This is quicker, for a total that fits in 32 bits.
inline fn small_total(sums: Sums) -> i32 {
  var sum: i32 = 0
  for k in 0..8 { sum = sum +% sums[k] }
  sum
}

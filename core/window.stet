// The 16 by 16 pixels around a point, and the vector loops that compare them with another frame.

import ./patch { Patch, Spot }
import ./pyramid { Level }

const side = 16
pub const area: F64 = 256.0

// From a window's center to the centers of its outermost pixels.
pub const radius = 7.5

// A slope is kept as the difference between the samples on either side, which is 64 times as much.
const slope_scale: F64 = 64.0

pub type Window {
  patch: Patch,

  // The slopes' means, and the sums of their products once the means are taken away. That makes a
  // match blind to a change in the overall brightness.
  mean_across: F64,
  mean_down: F64,
  xx: F64,
  xy: F64,
  yy: F64,
}

pub fn Window.new() -> Window {
  Window { patch: patch.blank, mean_across: 0.0, mean_down: 0.0, xx: 0.0, xy: 0.0, yy: 0.0 }
}

// Takes the pixels around (x, y), which may be up to 8 pixels outside the level.
pub simd fn Window.load(edit self, level: Level, x: F64, y: F64) {
  slopes = @patch.load(level, spot_at(x, y))
  (@mean_across, @mean_down) = (slopes.x / area, slopes.y / area)
  @xx = slopes.xx - area * @mean_across * @mean_across
  @xy = slopes.xy - area * @mean_across * @mean_down
  @yy = slopes.yy - area * @mean_down * @mean_down
}

// The sum of the squared slopes, in gray levels per pixel, in the direction where that's least.
pub fn Window.texture(self) -> F64 {
  gap = ((@xx - @yy) * (@xx - @yy) + 4.0 * @xy * @xy).sqrt()
  (@xx + @yy - gap) / (2.0 * slope_scale * slope_scale)
}

// The mean squared slope, in gray levels per pixel. It's about the mismatch of being a pixel out of
// place along each axis.
pub fn Window.steepness(self) -> F64 { (@xx + @yy) / (area * slope_scale * slope_scale) }

// Estimates the way from (x, y) to where a level best matches this window (Lucas and Kanade). The
// window has to have some texture.
pub simd fn Window.step(self, level: Level, x: F64, y: F64) -> (F64, F64) {
  [by_across, by_down, sum, _] = @patch.errors(level, spot_at(x, y), true, false)
  (pull_x, pull_y) = (by_across - sum * @mean_across, by_down - sum * @mean_down)

  // The 2 is because the slopes are on twice the scale of the errors.
  scale = 2.0 / (@xx * @yy - @xy * @xy)
  ((@yy * pull_x - @xy * pull_y) * scale, (@xx * pull_y - @xy * pull_x) * scale)
}

// How badly this window matches a level at (x, y): the variance of their difference, in gray levels
// squared.
pub simd fn Window.mismatch(self, level: Level, x: F64, y: F64) -> F64 {
  [_, _, sum, squares] = @patch.errors(level, spot_at(x, y), false, true)
  (squares - sum * sum / area) / (area * 32.0 * 32.0)
}

// The correlation of the windows around two points: 1 if they differ only in brightness and
// contrast, and 0 if they have nothing in common or one is flat.
pub simd fn similarity(first: Level, x: F64, y: F64, second: Level, x2: F64, y2: F64) -> F64 {
  var around = patch.blank
  _ = around.load(first, spot_at(x, y))
  around.similarity(second, spot_at(x2, y2))
}

// Asks for the pixels around (x, y) to be brought into the cache. It's harmless anywhere.
pub fn prefetch(level: Level, x: F64, y: F64) {
  left = (x - radius).to_int_clamped(0, level.width)
  top = (y - radius).to_int_clamped(0, level.height)
  for v in -1..side + 2 {
    start = level.index(left, top + v)
    level.pixels.prefetch(start - 1)
    level.pixels.prefetch(start + side + 1)
  }
}

inline fn spot_at(x: F64, y: F64) -> Spot {
  Spot { left: in_256ths(x - radius), top: in_256ths(y - radius) }
}

inline fn in_256ths(pixels: F64) -> Int {
  (256.0 * pixels).round_half_even().to_int(-1 << 36, 1 << 36)
    else panic("a window is far outside its frame")
}

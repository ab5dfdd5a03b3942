// What the vector code works out about a window, said a sample at a time and in exact arithmetic.
// Only claims use this.

import ./lanes { Pair }
import ./pyramid { Level }

// The 16 by 16 samples of a level from (left, top) on, which is in 256ths of a pixel.
pub spec data Square { level: Level, left: Int, top: Int }

// The brightness at a column and row, in 32nds of a gray level from mid gray. It's blended from the
// four pixels around it, and each row's share is rounded down.
pub spec fn Square.sample(self, u: Int, v: Int) -> Int {
  opaque

  claim -4096 <= result <= 4064

  (x, y) = ((@left >> 8) + u, (@top >> 8) + v)
  share_of(blend(@level, x, y, @left & 255), 256 - (@top & 255))
    + share_of(blend(@level, x, y + 1, @left & 255), @top & 255)
}

// The brightness some 256ths of the way to the next pixel, in 256ths of a gray level.
pub spec fn blend(level: Level, x: Int, y: Int, share: Int) -> Int {
  require 0 <= share <= 256
  claim -128 * 256 <= result <= 127 * 256

  (256 - share) * level.pixel(x, y) + share * level.pixel(x + 1, y)
}

pub spec fn share_of(blended: Int, share: Int) -> Int {
  require -128 * 256 <= blended <= 127 * 256, 0 <= share <= 256
  claim -16 * share <= result and 8 * result <= 127 * share

  (blended * share) >> 11
}

// The 16 by 16 samples that each lie midway between four pixels, from the pixel at (left, top) on.
pub spec data Tile { level: Level, left: Int, top: Int }

// The brightness between a pixel and those to its right and below, in quarters of a gray level.
pub spec fn midway(level: Level, x: Int, y: Int) -> Int {
  opaque

  claim -512 <= result <= 508

  level.pixel(x, y) + level.pixel(x + 1, y) + level.pixel(x, y + 1) + level.pixel(x + 1, y + 1)
}

pub spec fn Tile.sample(self, u: Int, v: Int) -> Int { midway(@level, @left + u, @top + v) }

// A number for each column and row of a window.
pub spec type Plane =
  | one
  | brightness(Square)
  | across(Square)
  | down(Square)
  | error(Square, Square)
  | tile(Tile)
  | tile_error(Tile, Tile)

pub spec fn Plane.at(self, u: Int, v: Int) -> Int {
  claim -8160 <= result <= 8160

  match self {
    :one => 1
    :brightness(square) => square.sample(u, v)
    :across(square) => square.sample(u + 1, v) - square.sample(u - 1, v)
    :down(square) => square.sample(u, v + 1) - square.sample(u, v - 1)
    :error(square, other) => square.sample(u, v) - other.sample(u, v)
    :tile(tile) => tile.sample(u, v)
    :tile_error(tile, other) => tile.sample(u, v) - other.sample(u, v)
  }
}

// The sum of two planes' 256 products.
pub spec fn dot(a: Plane, b: Plane) -> Int {
  opaque

  claim -256 * 8160 * 8160 <= result <= 256 * 8160 * 8160

  range_list(0, 16).sum(u => column(a, b, u, 8))
}

pub spec fn is_dot(total: F64, a: Plane, b: Plane) -> Bool { identical(total, F64(dot(a, b))) }

// The sum of one column's products, in the first `count` rows of each half of the window.
pub spec fn column(a: Plane, b: Plane, u: Int, count: Int) -> Int {
  require count >= 0
  claim -2 * count * 8160 * 8160 <= result <= 2 * count * 8160 * 8160
  claim if b is :one { -2 * count * 8160 <= result <= 2 * count * 8160 }
  claim if a is :tile(_) and b is :tile(_) { -count << 19 <= result <= count << 19 }

  if count == 0 { return 0 }
  v = count - 1
  column(a, b, u, v) + a.at(u, v) * b.at(u, v) + a.at(u, v + 8) * b.at(u, v + 8)
}

// It's 1 for planes that differ only in brightness and contrast, and 0 if they have nothing in
// common or one is flat.
pub spec fn correlation(a: Plane, b: Plane) -> F64 {
  spread = covariance(a, a) * covariance(b, b)
  if spread == 0.0 { 0.0 } else { covariance(a, b) / spread.sqrt() }
}

// The sum of the products, once the means are taken away.
pub spec fn covariance(a: Plane, b: Plane) -> F64 {
  F64(dot(a, b)) - F64(dot(a, :one)) * F64(dot(b, :one)) / 256.0
}

// The window that's centered on a place, to the nearest 256th of a pixel.
pub spec fn around(level: Level, place: Pair) -> Square {
  opaque

  Square { level, left: in_256ths(place.x - 7.5), top: in_256ths(place.y - 7.5) }
}

spec fn in_256ths(pixels: F64) -> Int { (256.0 * pixels).round_half_even().to_int_clamped() }

spec fn mean(plane: Plane) -> F64 { F64(dot(plane, :one)) / 256.0 }

// The sum of two slopes' products, once their means are taken away.
spec fn moment(a: Plane, b: Plane) -> F64 { F64(dot(a, b)) - 256.0 * mean(a) * mean(b) }

pub spec fn Square.mean_across(self) -> F64 { mean(:across(self)) }
pub spec fn Square.mean_down(self) -> F64 { mean(:down(self)) }
pub spec fn Square.xx(self) -> F64 { moment(:across(self), :across(self)) }
pub spec fn Square.xy(self) -> F64 { moment(:across(self), :down(self)) }
pub spec fn Square.yy(self) -> F64 { moment(:down(self), :down(self)) }

// The sum of the squared slopes, in gray levels per pixel, in the direction where that's least.
pub spec fn Square.texture(self) -> F64 {
  opaque

  (xx, xy, yy) = (@xx(), @xy(), @yy())
  (xx + yy - ((xx - yy) * (xx - yy) + 4.0 * xy * xy).sqrt()) / (2.0 * 64.0 * 64.0)
}

// The mean squared slope, in gray levels per pixel.
pub spec fn Square.steepness(self) -> F64 {
  opaque

  (@xx() + @yy()) / (256.0 * 64.0 * 64.0)
}

// The least-squares estimate of the way from another window to where this one matches best.
pub spec fn Square.step(self, other: Square) -> Pair {
  opaque

  errors = Plane.error(self, other)
  error_x = F64(dot(errors, :across(self))) - F64(dot(errors, :one)) * @mean_across()
  error_y = F64(dot(errors, :down(self))) - F64(dot(errors, :one)) * @mean_down()
  scale = 2.0 / (@xx() * @yy() - @xy() * @xy())
  Pair {
    x: (@yy() * error_x - @xy() * error_y) * scale,
    y: (@xx() * error_y - @xy() * error_x) * scale,
  }
}

// The same, once the other window is scaled to this one's light.
pub spec fn Square.step_in_own_light(self, other: Square) -> Pair {
  opaque

  total = @scaled_error(other, :one)
  error_x = @scaled_error(other, :across(self)) - total * @mean_across()
  error_y = @scaled_error(other, :down(self)) - total * @mean_down()
  scale = 2.0 / (@xx() * @yy() - @xy() * @xy())
  Pair {
    x: (@yy() * error_x - @xy() * error_y) * scale,
    y: (@xx() * error_y - @xy() * error_x) * scale,
  }
}

// The sum of a plane's products with the difference between this window and the other, scaled.
pub spec fn Square.scaled_error(self, other: Square, by: Plane) -> F64 {
  (own, seen) = (Plane.brightness(self), Plane.brightness(other))
  contrast = (covariance(own, own) / covariance(seen, seen)).sqrt()
  light = (F64(dot(own, :one)) - -1_048_576.0) / (F64(dot(seen, :one)) - -1_048_576.0)
  allowed = min(max(contrast, min(light * light, 1.0)), max(light * light, 1.0))
  gain = if light / 1.4 < contrast < light * 1.4 { allowed } else { 1.0 }
  F64(dot(own, by)) - gain * F64(dot(seen, by))
}

// The variance of the difference, in gray levels squared.
pub spec fn Square.mismatch(self, other: Square) -> F64 {
  opaque

  covariance(:error(self, other), :error(self, other)) / (256.0 * 32.0 * 32.0)
}

pub spec fn Square.similarity(self, other: Square) -> F64 {
  opaque

  correlation(:brightness(self), :brightness(other))
}

// A place is at least `margin` inside a level, or if that's negative, at most so far outside it.
pub spec fn is_inside(level: Level, place: Pair, margin: F64) -> Bool {
  margin <= place.x <= F64(level.width - 1) - margin
    and margin <= place.y <= F64(level.height - 1) - margin
}

// A window can be taken there.
pub spec fn is_near(level: Level, place: Pair) -> Bool {
  level.width > 0 and is_inside(level, place, -9.0)
}

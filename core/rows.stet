// The vectors that windows are made of, and how they're read from a level and added up.
//
// A vector holds two rows of a window, which are 8 apart, a column at a time. So the rows below
// those are in the next vector, and neither blending down nor taking a slope has to move a lane.
//
// A brightness is kept in 32nds of a gray level from mid gray, so it's from -4,096 to 4,064, and a
// difference of two is at most 8,160. A 32-bit lane gets at most 32 products, and 32 * 8160^2 is
// just under 2^31. So nothing can wrap, and the wrapping operators only spare the vector code its
// guards.

part rows_proof

import ./planes { Plane }
import ./pyramid { Level, Stride, border }

pub const side = 16
pub const area: F64 = 256.0

// How many vectors a window takes.
pub const depth = 8

pub type Rows = [i16; 32]

// A whole window.
pub type Samples = [Rows; depth]

// A sum for each column.
pub type Sums = [i32; side]

pub const ones: Rows = [1; 32]
pub const no_sums: Sums = [0; side]

// A level's pixels from some corner on, which are enough for `n` vectors.
pub type Block<n> { upper: [i8], lower: [i8], stride: Stride }
  claim @upper.size == (n - 1) * @stride + 32 and @lower.size == @upper.size

pub inline fn Block.new(level: Level, left: Int, top: Int) -> Block<n> {
  proved require level.width > 0, -border <= left <= level.width + 8
  proved require -border <= top, top + depth + n < level.height + border
  claim never panics
  claim result.shows(level, left, top)

  size = (n - 1) * level.stride + 32
  pixels = level.pixels[level.index(left, top)..][..depth * level.stride + size]
  Block { upper: pixels[..size], lower: pixels[depth * level.stride..], stride: level.stride }
}

// The first 32 pixels of one row, and then of the row that shares its vector.
pub type Pixels = [i8; 64]

pub inline fn Block.pixels(self, v: Int) -> Pixels {
  proved require 0 <= v < n
  claim never panics
  claim every k in 0..32 {
    @upper.get(v * @stride + k) == result[k] and @lower.get(v * @stride + k) == result[32 + k]
  }

  var pixels: Pixels = [0; 64]
  for k in 0..32 { pixels[k] = @upper[v * @stride + k] }
  for k in 0..32 { pixels[32 + k] = @lower[v * @stride + k] }
  pixels
}

// The weights of a pixel and of its neighbor, over and over. They add up to at most 256.
pub type Weights = [u8; 64]

pub inline fn weights(own: u8, neighbor: u8) -> Weights {
  claim are_weights(result, own, neighbor)

  both = [u16(own) | (u16(neighbor) << 8); 32]
  var bytes: Weights = [0; 64]
  for k in 0..32 {
    (bytes[2 * k], bytes[2 * k + 1]) = (u8.wrap(both[k]), u8(both[k] >> 8))
  }

  bytes
}

// Blends each of 16 columns from `first` on with the one that's `apart` to its right. The clamp
// never acts, but with it this is one instruction.
pub inline fn blend_across(pixels: Pixels, first: Int, apart: Int, by: Weights) -> Rows {
  proved require 0 <= first <= 8, 0 <= apart <= 1
  proved require are_weights(by, by[0], by[1]), by[0] + by[1] <= 256
  claim every k in 0..32 {
    at = k % 2 * 32 + first + k / 2
    result[k] == by[0] * pixels[at] + by[1] * pixels[at + apart]
  }

  var pairs: Pixels = [0; 64], blended = ones
  for k in 0..64 {
    pairs[k] = pixels[k / 2 % 2 * 32 + first + k / 4 + k % 2 * apart]
  }

  for k in 0..32 {
    sum = i32(by[2 * k]) * i32(pairs[2 * k]) + i32(by[2 * k + 1]) * i32(pairs[2 * k + 1])
    blended[k] = i16(sum.clamp(-32_768, 32_767))
  }

  blended
}

pub inline fn plus(a: Rows, b: Rows) -> Rows {
  claim every k in 0..32 {
    if -32_768 <= a[k] + b[k] <= 32_767 { result[k] == a[k] + b[k] }
  }

  var sum = a
  for k in 0..32 { sum[k] = a[k] +% b[k] }
  sum
}

pub inline fn minus(a: Rows, b: Rows) -> Rows {
  claim every k in 0..32 {
    if -32_768 <= a[k] - b[k] <= 32_767 { result[k] == a[k] - b[k] }
  }

  var difference = a
  for k in 0..32 { difference[k] = a[k] -% b[k] }
  difference
}

pub inline fn add_products(edit sums: Sums, a: Rows, b: Rows) {
  claim are_added(old sums, a, b, sums)

  for k in 0..side {
    sums[k] = sums[k] +% (i32(a[2 * k]) * i32(b[2 * k]) +% i32(a[2 * k + 1]) * i32(b[2 * k + 1]))
  }
}

// Packs two vectors into one, by adding up lanes that are `run` apart. The result has `run` lanes
// from `a`, then as many from `b`, and so on.
pub inline fn fold(a: Sums, b: Sums, run: Int) -> Sums {
  proved require run == 1 or run == 2 or run == 4
  claim every k in 0..side {
    result[k] == if k / run % 2 == 0 { a[k] +% a[k ^ run] } else { b[k] +% b[k ^ run] }
  }

  var kept = no_sums, moved = no_sums
  for k in 0..side {
    kept[k] = if k / run % 2 == 0 { a[k] } else { b[k] }
  }

  for k in 0..side {
    moved[k] = if k / run % 2 == 0 { a[k ^ run] } else { b[k ^ run] }
  }

  for k in 0..side { kept[k] = kept[k] +% moved[k] }
  kept
}

// The totals of four vectors. They're exact, since an F64 holds 53 bits.
pub inline fn totals(a: Sums, b: Sums, c: Sums, d: Sums) -> [F64; 4] {
  proved require can_pair(a), can_pair(b), can_pair(c), can_pair(d)
  claim identical(result[0], F64(a.sum())) and identical(result[1], F64(b.sum()))
  claim identical(result[2], F64(c.sum())) and identical(result[3], F64(d.sum()))

  (first, second) = (widen(fold(a, b, 1)), widen(fold(c, d, 1)))
  prove every k in 0..8 {
    identical(first[k], F64(quarter(if k % 2 == 0 { a } else { b }, k / 2)))
  }

  prove every k in 0..8 {
    identical(second[k], F64(quarter(if k % 2 == 0 { c } else { d }, k / 2)))
  }

  var kept = [0.0; 8], moved = [0.0; 8], all = [0.0; 4]
  for k in 0..8 {
    invariant every j in 0..k {
      identical(kept[j], if j / 2 % 2 == 0 { first[j] } else { second[j] })
    }

    kept[k] = if k / 2 % 2 == 0 { first[k] } else { second[k] }
  }

  for k in 0..8 {
    invariant every j in 0..k {
      identical(moved[j], if j / 2 % 2 == 0 { first[j ^ 2] } else { second[j ^ 2] })
    }

    moved[k] = if k / 2 % 2 == 0 { first[k ^ 2] } else { second[k ^ 2] }
  }

  spec unmoved = kept
  for k in 0..8 {
    invariant every j in 0..8 {
      identical(kept[j], if j < k { unmoved[j] + moved[j] } else { unmoved[j] })
    }

    kept[k] += moved[k]
  }

  for k in 0..4 {
    invariant every j in 0..k { identical(all[j], kept[j] + kept[j + 4]) }

    all[k] = kept[k] + kept[k + 4]
  }

  prove identical(all[0], (first[0] + first[2]) + (first[4] + first[6]))
  prove identical(all[1], (first[1] + first[3]) + (first[5] + first[7]))
  prove identical(all[2], (second[2] + second[0]) + (second[6] + second[4]))
  prove identical(all[3], (second[3] + second[1]) + (second[7] + second[5]))
  proof {
    quarters_add_up(a)
    quarters_add_up(b)
    quarters_add_up(c)
    quarters_add_up(d)
  }

  all
}

inline fn widen(sums: Sums) -> [F64; 8] {
  claim every k in 0..8 { identical(result[k], F64(sums[k] + sums[k + 8])) }

  var halves = [0.0; 8]
  for k in 0..8 { halves[k] = F64(sums[k]) + F64(sums[k + 8]) }
  halves
}

// This is for a total that fits in 32 bits.
pub inline fn small_total(sums: Sums) -> i32 {
  claim if every k in 0..side { -1 << 26 <= sums[k] <= 1 << 26 } { result == sums.sum() }

  var sum: i32 = 0
  for k in 0..side { sum = sum +% sums[k] }
  sum
}

// It's 1 if they differ only in brightness and contrast, and 0 if they have nothing in common or
// one is flat.
pub inline fn correlation(a: Samples, b: Samples) -> F64 {
  spread = covariance(a, a) * covariance(b, b)
  if spread == 0.0 { 0.0 } else { covariance(a, b) / spread.sqrt() }
}

// The sum of the products, once the means are taken away.
pub inline fn covariance(a: Samples, b: Samples) -> F64 {
  dot(a, b) - dot(a, [ones; depth]) * dot(b, [ones; depth]) / area
}

pub inline fn dot(a: Samples, b: Samples) -> F64 {
  var columns = no_sums
  for v in 0..depth { add_products(edit columns, a[v], b[v]) }
  F64(columns.sum(column => Int(column)))
}

// The 16 by 16 samples around a point, and the sums that compare them with another frame's.

import ./pyramid { Level }
import ./rows {
  Block, Pixels, Rows, Weights, add_products, blend_across, depth, minus, no_sums, ones,
  small_total, totals, weights,
}

// Where a patch's top left sample is, in 256ths of a pixel.
pub data Spot { left: Subpixels, top: Subpixels }

pub type Subpixels = Int where -1 << 36 <= it <= 1 << 36

// A slope is kept as the difference between the samples on either side.
pub type Patch { brightness: [Rows; depth], across: [Rows; depth], down: [Rows; depth] }

pub const blank = Patch {
  brightness: [[0; 32]; depth],
  across: [[0; 32]; depth],
  down: [[0; 32]; depth],
}

pub inline fn Patch.load(edit self, level: Level, spot: Spot) -> ([F64; 4], F64) {
  block = Block<depth + 3>.new(level, (spot.left >> 8) - 1, (spot.top >> 8) - 1)
  var xx = no_sums, xy = no_sums, yy = no_sums, sum_x = no_sums, sum_y = no_sums
  blend_at(spot, blend => {
    var upper_left = blend.across(block.pixels(0), 0)
    var upper_right = blend.across(block.pixels(0), 2)
    var middles = [ones; depth + 2], rises = [ones; depth + 2]
    for v in 0..depth + 2 {
      pixels = block.pixels(v + 1)
      (lower_left, lower_right) = (blend.across(pixels, 0), blend.across(pixels, 2))
      (left, right) = (blend.down(upper_left, lower_left), blend.down(upper_right, lower_right))
      (upper_left, upper_right) = (lower_left, lower_right)
      (middles[v], rises[v]) = (between(left, right), minus(right, left))
    }

    for v in 0..depth {
      (across, down) = (rises[v + 1], minus(middles[v + 2], middles[v]))
      (@brightness[v], @across[v], @down[v]) = (middles[v + 1], across, down)
      add_products(edit xx, across, across)
      add_products(edit xy, across, down)
      add_products(edit yy, down, down)
      add_products(edit sum_x, across, ones)
    }

    // The rows in between cancel out.
    for v in 0..2 {
      add_products(edit sum_y, minus(middles[v + depth], middles[v]), ones)
    }
  })

  (totals(xx, xy, yy, sum_x), F64(small_total(sum_y)))
}

// The columns that are one after those of `left`, and one before those of `right`.
inline fn between(left: Rows, right: Rows) -> Rows {
  var middle = left
  for k in 0..32 {
    middle[k] = if k < 30 { left[(k + 2) % 32] } else { right[(k + 30) % 32] }
  }

  middle
}

// The sums of a patch's errors against a level: times each slope, by themselves and squared.
pub type Errors = [F64; 4]

// The sums that aren't wanted are left at 0.
pub inline fn Patch.errors(
  self,
  level: Level,
  spot: Spot,
  wants_slopes: Bool,
  wants_squares: Bool,
) -> Errors {
  var by_across = no_sums, by_down = no_sums, sum = no_sums, squares = no_sums
  other = samples(level, spot)
  var few_errors = ones
  for v in 0..depth {
    error = minus(@brightness[v], other[v])
    if wants_squares { add_products(edit squares, error, error) }
    if wants_slopes {
      add_products(edit by_across, error, @across[v])
      add_products(edit by_down, error, @down[v])
    }

    // Four errors fit in 16 bits.
    few_errors = if v % 4 == 0 { error } else { rows.plus(few_errors, error) }
    if v % 4 == 3 { add_products(edit sum, few_errors, ones) }
  }

  totals(by_across, by_down, sum, squares)
}

// The correlation with a level's samples: 1 if they differ only in brightness and contrast, and 0
// if they have nothing in common or one is flat.
pub inline fn Patch.similarity(self, level: Level, spot: Spot) -> F64 {
  var sums_a = no_sums
  var sums_b = no_sums
  var squares_a = no_sums
  var squares_b = no_sums
  var products = no_sums
  other = samples(level, spot)
  for v in 0..depth {
    (a, b) = (@brightness[v], other[v])
    add_products(edit sums_a, a, ones)
    add_products(edit sums_b, b, ones)
    add_products(edit squares_a, a, a)
    add_products(edit products, a, b)
    add_products(edit squares_b, b, b)
  }

  [aa, ab, bb, sum_a] = totals(squares_a, products, squares_b, sums_a)
  sum_b = F64(small_total(sums_b))
  spread = (aa - sum_a * sum_a / rows.area) * (bb - sum_b * sum_b / rows.area)
  if spread == 0.0 { 0.0 } else { (ab - sum_a * sum_b / rows.area) / spread.sqrt() }
}

inline fn samples(level: Level, spot: Spot) -> [Rows; depth] {
  block = Block<depth + 1>.new(level, spot.left >> 8, spot.top >> 8)
  var found = [ones; depth]
  blend_at(spot, blend => {
    var upper = blend.across(block.pixels(0), 0)
    for v in 0..depth {
      lower = blend.across(block.pixels(v + 1), 0)
      found[v] = blend.down(upper, lower)
      upper = lower
    }
  })

  found
}

// How each sample is blended from the four pixels around it.
type Blend { apart: Int, weights: Weights, lower_shares: Rows }

// A weight of 256 doesn't fit in a byte, so a whole column is blended half and half with itself.
// Each branch gets its own copy of `read`, in which `apart` is a constant.
inline fn blend_at(spot: Spot, read_by: fn(Blend)) {
  (share, lower_shares) = (spot.left & 255, [i16(32 * (spot.top & 255)); 32])
  if share == 0 {
    read_by(Blend { apart: 0, weights: weights(128, 128), lower_shares })
  } else {
    read_by(Blend { apart: 1, weights: weights(u8(256 - share), u8(share)), lower_shares })
  }
}

// In 256ths of a gray level.
inline fn Blend.across(self, pixels: Pixels, first: Int) -> Rows {
  blend_across(pixels, first, @apart, @weights)
}

inline fn Blend.down(self, upper: Rows, lower: Rows) -> Rows {
  upper_shares = minus([32 * 256; 32], @lower_shares)
  var blended = upper
  for k in 0..32 {
    blended[k] = high_product(upper[k], upper_shares[k]) +% high_product(lower[k], @lower_shares[k])
  }

  blended
}

inline fn high_product(a: i16, b: i16) -> i16 { i16((i32(a) * i32(b)) >> 16) }

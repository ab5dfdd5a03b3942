// The 16 by 16 samples around a point, and the sums that compare them with another frame's.

part patch_light, patch_proof

import ./planes { Plane, Square, is_dot }
import ./pyramid { Level }
import ./rows {
  Block, Pixels, Rows, Weights, add_products, are_sums, blend_across, depth, holds, minus, no_sums,
  ones, small_total, totals, weights,
}

// Where a patch's top left sample is, in 256ths of a pixel.
pub data Spot { left: Subpixels, top: Subpixels }

pub type Subpixels = Int where -1 << 36 <= it <= 1 << 36

pub spec fn Spot.in_level(self, level: Level) -> Square { Square { level, left: @left, top: @top } }

// A patch there, and the pixels around it, are well within a level's border.
pub inline fn Spot.is_near(self, level: Level) -> Bool {
  level.width > 0 and -18 <= @left >> 8 <= level.width + 2 and -18 <= @top >> 8 <= level.height + 2
}

// A patch there lies within the level itself.
pub spec fn Spot.is_within(self, level: Level) -> Bool {
  level.width > 0
    and 0 <= @left <= 256 * (level.width - rows.side)
    and 0 <= @top <= 256 * (level.height - rows.side)
}

// A slope is kept as the difference between the samples on either side.
pub type Patch {
  pub readonly brightness: [Rows; depth],
  pub readonly across: [Rows; depth],
  pub readonly down: [Rows; depth],

  // Where it was loaded from.
  pub readonly square: ProofOnly<Square> =
    proof_only(Square { level: pyramid.empty, left: 0, top: 0 }),
}
  claim every v in 0..depth {
    holds(@brightness[v], :brightness(@square), v)
      and holds(@across[v], :across(@square), v)
      and holds(@down[v], :down(@square), v)
  }

pub const blank = Patch {
  brightness: [[0; 32]; depth],
  across: [[0; 32]; depth],
  down: [[0; 32]; depth],
}

// The sums of a patch's slopes across (x) and down (y), and of their products.
pub data SlopeSums { xx: F64 = 0.0, xy: F64 = 0.0, yy: F64 = 0.0, x: F64 = 0.0, y: F64 = 0.0 }

pub spec fn SlopeSums.are_of(self, square: Square) -> Bool {
  (x, y) = (Plane.across(square), Plane.down(square))
  is_dot(@xx, x, x)
    and is_dot(@xy, x, y)
    and is_dot(@yy, y, y)
    and is_dot(@x, x, :one)
    and is_dot(@y, y, :one)
}

// The sums xx, xy and yy, once the slopes' means are taken away.
pub inline fn SlopeSums.centered(self) -> (F64, F64, F64) {
  (x, y) = (@x / rows.area, @y / rows.area)
  (@xx - rows.area * x * x, @xy - rows.area * x * y, @yy - rows.area * y * y)
}

// Takes the samples at a spot.
pub inline fn Patch.load(edit self, level: Level, spot: Spot) -> SlopeSums {
  spec square = spot.in_level(level)
  spec x = Plane.across(square)
  spec y = Plane.down(square)
  require spot.is_near(level)
  claim never panics
  claim identical(@square, square)
  claim result.are_of(square)

  block = Block<depth + 3>.new(level, (spot.left >> 8) - 1, (spot.top >> 8) - 1)
  var xx = no_sums, xy = no_sums, yy = no_sums, sum_x = no_sums, sum_y = no_sums
  blend_at(spot, blend => {
    prove blend.suits(square)
    var upper_left = blend.across(block.pixels(0), 0)
    var upper_right = blend.across(block.pixels(0), 2)
    proof {
      blends_across(blend, block, square, 1, 0, 0)
      blends_across(blend, block, square, 1, 0, 2)
    }

    var middles = [ones; depth + 2], rises = [ones; depth + 2]
    for v in 0..depth + 2 {
      invariant are_blends(upper_left, square, -1, v - 1)
        and are_blends(upper_right, square, 1, v - 1)
      invariant every done in 0..v {
        holds(middles[done], :brightness(square), done - 1) and holds(rises[done], x, done - 1)
      }

      pixels = block.pixels(v + 1)
      (lower_left, lower_right) = (blend.across(pixels, 0), blend.across(pixels, 2))
      (left, right) = (blend.down(upper_left, lower_left), blend.down(upper_right, lower_right))
      proof {
        blends_across(blend, block, square, 1, v + 1, 0)
        blends_across(blend, block, square, 1, v + 1, 2)
        blends_down(blend, upper_left, lower_left, square, -1, v - 1)
        blends_down(blend, upper_right, lower_right, square, 1, v - 1)
        takes_slope_across(left, right, square, v - 1)
      }

      (upper_left, upper_right) = (lower_left, lower_right)
      (middles[v], rises[v]) = (between(left, right), minus(right, left))
    }

    for v in 0..depth {
      invariant are_sums(xx, x, x, v) and are_sums(xy, x, y, v) and are_sums(yy, y, y, v)
      invariant are_sums(sum_x, x, :one, v)
      invariant every done in 0..v {
        holds(@brightness[done], :brightness(square), done)
          and holds(@across[done], x, done)
          and holds(@down[done], y, done)
      }

      (across, down) = (rises[v + 1], minus(middles[v + 2], middles[v]))
      proof takes_slope_down(middles[v], middles[v + 2], square, v)
      (@brightness[v], @across[v], @down[v]) = (middles[v + 1], across, down)
      add_products(edit xx, across, across)
      add_products(edit xy, across, down)
      add_products(edit yy, down, down)
      add_products(edit sum_x, across, ones)
    }

    // The rows in between cancel out.
    for v in 0..2 {
      invariant every u in 0..rows.side { sum_y[u] == rims(square, u, v) }

      add_products(edit sum_y, minus(middles[v + depth], middles[v]), ones)
    }

    proof rims_add_up(square)
    prove are_sums(sum_y, y, :one, depth)
  })

  @square = proof_only(square)
  [total_xx, total_xy, total_yy, total_x] = totals(xx, xy, yy, sum_x)
  SlopeSums { xx: total_xx, xy: total_xy, yy: total_yy, x: total_x, y: F64(small_total(sum_y)) }
}

// The columns that are one after those of `left`, and one before those of `right`.
inline fn between(left: Rows, right: Rows) -> Rows {
  claim every k in 0..32 {
    result[k] == if k < 30 { left[k + 2] } else { right[k - 2] }
  }

  var middle = left
  for k in 0..32 {
    middle[k] = if k < 30 { left[(k + 2) % 32] } else { right[(k + 30) % 32] }
  }

  middle
}

// The sums of a window's samples, or of its errors: times each of a patch's slopes, by themselves
// and squared. They stay in one vector, since storing them as four fields slows a search down.
pub type Totals { vector: [F64; 4] }

pub const no_totals = Totals { vector: [0.0; 4] }

pub inline fn Totals.by_across(self) -> F64 { @vector[0] }
pub inline fn Totals.by_down(self) -> F64 { @vector[1] }
pub inline fn Totals.sum(self) -> F64 { @vector[2] }
pub inline fn Totals.squares(self) -> F64 { @vector[3] }

// The sum of the squares, once the mean is taken away.
pub inline fn Totals.spread(self) -> F64 { @squares() - @sum() * @sum() / rows.area }

// What a comparison is for. Only the totals that it needs are worked out, and the rest are 0.
pub type Purpose =
  | step      // An estimate of the way to a better match.
  | mismatch  // A measure of how bad this match is.
  | both
  | step_in_own_light  // A step that a change of light doesn't lead astray.

// These are the totals that the purpose needs, of the errors between two windows.
pub spec fn Totals.serve(self, purpose: Purpose, own: Square, seen: Square) -> Bool {
  errors = Plane.error(own, seen)
  if purpose is :step_in_own_light {
    identical(@by_across(), own.scaled_error(seen, :across(own)))
      and identical(@by_down(), own.scaled_error(seen, :down(own)))
      and identical(@sum(), own.scaled_error(seen, :one))
  } else {
    is_dot(@sum(), errors, :one)
      and (purpose is :step or is_dot(@squares(), errors, errors))
      and (purpose is :mismatch
        or is_dot(@by_across(), errors, :across(own)) and is_dot(@by_down(), errors, :down(own)))
  }
}

// Adds up the patch's errors against a level's samples.
pub inline fn Patch.errors(self, level: Level, spot: Spot, purpose: Purpose) -> Totals {
  spec errors = Plane.error(@square, spot.in_level(level))
  require spot.is_near(level)
  claim never panics
  claim result.serve(purpose, @square, spot.in_level(level))

  if purpose is :step_in_own_light { return @errors_in_own_light(level, spot) }

  var by_across = no_sums, by_down = no_sums, sum = no_sums, squares = no_sums
  other = samples(level, spot)
  var few_errors = ones
  for v in 0..depth {
    invariant are_sums(
      by_across,
      errors,
      :across(@square),
      if purpose is :mismatch { 0 } else { v },
    )
    invariant are_sums(by_down, errors, :down(@square), if purpose is :mismatch { 0 } else { v })
    invariant are_sums(squares, errors, errors, if purpose is :step { 0 } else { v })
    invariant are_sums(sum, errors, :one, v - v % 4)
    invariant if v % 4 != 0 {
      (every k in 0..32 { -8160 * (v % 4) <= few_errors[k] <= 8160 * (v % 4) })
        and every u in 0..rows.side {
          sum[u] + few_errors[2 * u] + few_errors[2 * u + 1] == planes.column(errors, :one, u, v)
        }
    }

    error = minus(@brightness[v], other[v])
    prove holds(error, errors, v)
    if purpose is not :step { add_products(edit squares, error, error) }
    if purpose is not :mismatch {
      add_products(edit by_across, error, @across[v])
      add_products(edit by_down, error, @down[v])
    }

    // Four errors fit in 16 bits.
    few_errors = if v % 4 == 0 { error } else { rows.plus(few_errors, error) }
    if v % 4 == 3 { add_products(edit sum, few_errors, ones) }
  }

  Totals { vector: totals(by_across, by_down, sum, squares) }
}

// The correlation with a level's samples: 1 if they differ only in brightness and contrast, and 0
// if they have nothing in common or one is flat.
pub inline fn Patch.similarity(self, level: Level, spot: Spot) -> F64 {
  spec own = Plane.brightness(@square)
  spec seen = Plane.brightness(spot.in_level(level))
  require spot.is_near(level)
  claim never panics
  claim identical(result, planes.correlation(own, seen))

  var sums_a = no_sums
  var sums_b = no_sums
  var squares_a = no_sums
  var squares_b = no_sums
  var products = no_sums
  other = samples(level, spot)
  for v in 0..depth {
    invariant are_sums(sums_a, own, :one, v) and are_sums(sums_b, seen, :one, v)
    invariant are_sums(squares_a, own, own, v) and are_sums(squares_b, seen, seen, v)
    invariant are_sums(products, own, seen, v)

    (a, b) = (@brightness[v], other[v])
    add_products(edit sums_a, a, ones)
    add_products(edit sums_b, b, ones)
    add_products(edit squares_a, a, a)
    add_products(edit products, a, b)
    add_products(edit squares_b, b, b)
  }

  [aa, ab, bb, sum_a] = totals(squares_a, products, squares_b, sums_a)
  sum_b = F64(small_total(sums_b))
  spread = (aa - sum_a * sum_a / rows.area) * (bb - sum_b * sum_b / rows.area)
  if spread == 0.0 { 0.0 } else { (ab - sum_a * sum_b / rows.area) / spread.sqrt() }
}

// A window's brightness, without its slopes.
pub inline fn samples(level: Level, spot: Spot) -> [Rows; depth] {
  spec square = spot.in_level(level)
  proved require spot.is_near(level)
  claim never panics
  claim every v in 0..depth { are_samples(result[v], square, 0, v) }

  block = Block<depth + 1>.new(level, spot.left >> 8, spot.top >> 8)
  var found = [ones; depth]
  blend_at(spot, blend => {
    var upper = blend.across(block.pixels(0), 0)
    proof blends_across(blend, block, square, 0, 0, 0)
    for v in 0..depth {
      lower = blend.across(block.pixels(v + 1), 0)
      proof blends_across(blend, block, square, 0, v + 1, 0)
      proof blends_down(blend, upper, lower, square, 0, v)
      found[v] = blend.down(upper, lower)
      upper = lower
    }
  })

  found
}

// How each sample is blended from the four pixels around it.
type Blend { apart: Int, weights: Weights, lower_shares: Rows }

// A weight of 256 doesn't fit in a byte, so a whole column is blended half and half with itself.
// Each branch gets its own copy of `read`, in which `apart` is a constant.
inline fn blend_at(spot: Spot, read_by: fn(Blend)) {
  (share, lower_shares) = (spot.left & 255, [i16(32 * (spot.top & 255)); 32])
  if share == 0 {
    read_by(Blend { apart: 0, weights: weights(128, 128), lower_shares })
  } else {
    read_by(Blend { apart: 1, weights: weights(u8(256 - share), u8(share)), lower_shares })
  }
}

// In 256ths of a gray level.
inline fn Blend.across(self, pixels: Pixels, first: Int) -> Rows {
  blend_across(pixels, first, @apart, @weights)
}

inline fn Blend.down(self, upper: Rows, lower: Rows) -> Rows {
  claim every k in 0..32 {
    result[k]
      == high_product(upper[k], 8192 -% @lower_shares[k])
        +% high_product(lower[k], @lower_shares[k])
  }

  upper_shares = minus([32 * 256; 32], @lower_shares)
  var blended = upper
  for k in 0..32 {
    blended[k] = high_product(upper[k], upper_shares[k]) +% high_product(lower[k], @lower_shares[k])
  }

  blended
}

inline fn high_product(a: i16, b: i16) -> i16 { i16((i32(a) * i32(b)) >> 16) }

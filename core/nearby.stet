// Tries a window at every shift by a few whole pixels.
//
// The samples lie midway between four pixels, in quarters of a gray level from mid gray. None is
// over 512, so any sum over a whole window fits in 32 bits. A sum of (a - b)^2 is worked out as one
// of a^2 - 2ab + b^2, since only the middle term is new for each shift.

import ./pyramid { Level }
import ./rows {
  Block, Rows, Sums, add_products, area, blend_across, depth, fold, minus, no_sums, ones, plus,
  side, small_total, weights,
}

// How far it looks along each axis, in pixels.
pub const reach = 3
const span = 2 * reach + 1

// Returns the shift across and down that costs least, unless that's more than `limit`. Its cost is
// its mismatch, plus `toll` times its squared length. In a tie, the upper and then the left one
// wins.
pub simd fn cheapest_shift(
  first: Level,
  second: Level,
  x: F64,
  y: F64,
  toll: F64,
  limit: F64,
) -> (Int, Int)? {
  var costs = mismatches(first, second, x, y), lowest = [F64.infinity(); 8]
  for top in 0..span {
    for left in 0..8 {
      costs[top][left] += toll * (squared_shifts[left] + squared_shifts[top])
      lowest[left] = lower(lowest[left], costs[top][left])
    }
  }

  var least = lowest[0]
  for left in 1..span { least = lower(least, lowest[left]) }
  if least > limit { return none }

  var ties: u64 = 0
  for top in 0..span {
    var in_row: u8 = 0
    for left in 0..8 {
      in_row |= if costs[top][left] == least { u8(1) << left } else { 0 }
    }

    ties |= u64(in_row % (1 << span)) << (8 * top)
  }

  (ties.trailing_zeros() % 8 - reach, ties.trailing_zeros() / 8 - reach)
}

const squared_shifts = [9.0, 4.0, 1.0, 0.0, 1.0, 4.0, 9.0, 0.0]

// This is one instruction, where `min` would also have to look for NaN.
inline fn lower(a: F64, b: F64) -> F64 {
  if a < b { a } else { b }
}

// The mismatch of the window at the pixel nearest (x, y) with another level of the same size, for
// each shift. It's at `[down + reach][across + reach]`, and the last lane of each row means
// nothing.
pub inline fn mismatches(first: Level, second: Level, x: F64, y: F64) -> [[F64; 8]; span] {
  (column, row) = (x.round().to_int_clamped() - side / 2, y.round().to_int_clamped() - side / 2)
  wanted = Wanted.new(first, column, row)
  field = Field.new(second, column - reach, row - reach)
  (near, far) = (column_sums(field.near), column_sums(field.far))

  var squares = [[no_sums; span]; span]
  for left in 0..span {
    var strip = [ones; field_depth]
    for v in 0..field_depth {
      for k in 0..32 {
        strip[v][k] = if k / 2 + left < side {
          field.near[v][(k + 2 * left) % 32]
        } else {
          field.far[v][(k + 2 * left + 32 - 4 * reach) % 32]
        }
      }
    }

    for top in 0..span {
      var sums = no_sums
      for k in 0..side {
        sums[k] = if k + left < side {
          near.squares[top][(k + left) % side]
        } else {
          far.squares[top][(k + left + side - 2 * reach) % side]
        }
      }

      for v in 0..depth {
        add_products(edit sums, strip[top + v], wanted.times_minus_two[v])
      }

      squares[top][left] = sums
    }
  }

  var found = [[0.0; 8]; span]
  for top in 0..span {
    (square_totals, totals) =
      (total_each(squares[top]), total_across(near.samples[top], far.samples[top]))
    for k in 0..8 {
      error = F64(totals[k] -% wanted.total)
      found[top][k] =
        (F64(square_totals[k] +% wanted.square_total) - error * error / area) / (area * 4.0 * 4.0)
    }
  }

  found
}

// The window that's looked for.
type Wanted { times_minus_two: [Rows; depth], total: i32, square_total: i32 }

inline fn Wanted.new(level: Level, left: Int, top: Int) -> Wanted {
  block = Block<depth + 1>.new(level, left, top)
  var times_minus_two = [ones; depth], columns: Rows = [0; 32], squares = no_sums
  var upper = add_neighbors(block.pixels(0), 0)
  for v in 0..depth {
    below = add_neighbors(block.pixels(v + 1), 0)
    samples = plus(upper, below)
    upper = below
    columns = plus(columns, samples)
    add_products(edit squares, samples, samples)
    for k in 0..32 { times_minus_two[v][k] = -2 *% samples[k] }
  }

  var sums = no_sums
  add_products(edit sums, columns, ones)
  Wanted { times_minus_two, total: small_total(sums), square_total: small_total(squares) }
}

const field_depth = depth + 2 * reach

// The 22 by 22 samples that the window can cover, as the first 16 columns and the last 16.
type Field { near: [Rows; field_depth], far: [Rows; field_depth] }

inline fn Field.new(level: Level, left: Int, top: Int) -> Field {
  block = Block<field_depth + 1>.new(level, left, top)
  var field = Field { near: [ones; field_depth], far: [ones; field_depth] }
  var upper_near = add_neighbors(block.pixels(0), 0)
  var upper_far = add_neighbors(block.pixels(0), 2 * reach)
  for v in 0..field_depth {
    pixels = block.pixels(v + 1)
    (near, far) = (add_neighbors(pixels, 0), add_neighbors(pixels, 2 * reach))
    (field.near[v], field.far[v]) = (plus(upper_near, near), plus(upper_far, far))
    (upper_near, upper_far) = (near, far)
  }

  field
}

inline fn add_neighbors(pixels: rows.Pixels, first: Int) -> Rows {
  blend_across(pixels, first, 1, weights(1, 1))
}

// For each shift down, each column's sums over the rows that the window covers.
type ColumnSums { samples: [Sums; span], squares: [Sums; span] }

inline fn column_sums(strip: [Rows; field_depth]) -> ColumnSums {
  var samples = no_sums, squares = no_sums
  for v in 0..depth {
    add_products(edit samples, strip[v], ones)
    add_products(edit squares, strip[v], strip[v])
  }

  var sums = ColumnSums { samples: [samples; span], squares: [squares; span] }
  for top in 1..span {
    (new, gone) = (strip[top - 1 + depth], strip[top - 1])
    add_products(edit samples, minus(new, gone), ones)
    add_products(edit squares, minus(new, gone), plus(new, gone))
    (sums.samples[top], sums.squares[top]) = (samples, squares)
  }

  sums
}

// The total of each vector.
inline fn total_each(sums: [Sums; span]) -> [i32; 8] {
  first_four = fold(fold(sums[0], sums[1], 1), fold(sums[2], sums[3], 1), 2)
  last_three = fold(fold(sums[4], sums[5], 1), fold(sums[6], sums[6], 1), 2)
  halves = fold(first_four, last_three, 4)
  var totals = [i32(0); 8]
  for k in 0..8 { totals[k] = halves[k] +% halves[k + 8] }
  totals
}

// The totals of each 16 of a field's columns, in the first 7 lanes.
inline fn total_across(near: Sums, far: Sums) -> Sums {
  of_2 = add_turned(near, far, 8 - 2 * reach)
  of_4 = add_turned(of_2, of_2, 4)
  of_8 = add_turned(of_4, of_4, 2)
  add_turned(of_8, of_8, 1)
}

inline fn add_turned(a: Sums, b: Sums, by: Int) -> Sums {
  var sums = a
  for k in 0..side { sums[k] = a[k] +% b[(k + by) % side] }
  sums
}

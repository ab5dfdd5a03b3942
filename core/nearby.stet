// Tries a window at every shift by a few whole pixels.
//
// The samples lie midway between four pixels, in quarters of a gray level from mid gray. None is
// over 512, so any sum over a whole window fits in 32 bits. A sum of (a - b)^2 is worked out as one
// of a^2 - 2ab + b^2, since only the middle term is new for each shift.

part nearby_proof

import ./lanes { Pair }
import ./planes { Plane, Tile, covariance, dot, is_near, midway }
import ./pyramid { Extent, Level }
import ./rows {
  Block, Rows, Sums, add_products, are_pixels, are_sums, area, blend_across, depth, fold, holds,
  minus, no_sums, ones, plus, side, small_total, weights,
}

// How far it looks along each axis, in pixels.
pub const reach = 3
const span = 2 * reach + 1

// One for each shift, at `[down + reach][across + reach]`. The last lane of each row means nothing.
type Costs = [[F64; 8]; span]

// Returns the shift across and down from `there` that costs the window at `here` least, unless
// that's more than `limit`. Its cost is its mismatch, plus `toll` times its squared length. In a
// tie, the upper and then the left one wins.
pub simd fn cheapest_shift(
  first: Level,
  second: Level,
  here: Pair,
  there: Pair,
  toll: F64,
  limit: F64,
) -> (Int, Int)? {
  require can_try(first, here), can_try(second, there)
  claim never panics
  claim terminates
  claim if toll.abs() <= 1e100 {
    every down in -reach..=reach {
      every across in -reach..=reach {
        other = cost(first, second, here, there, toll, across, down)
        if result is some((u, v)) {
          least = cost(first, second, here, there, toll, u, v)
          -reach <= u <= reach
            and -reach <= v <= reach
            and not (least > limit)
            and if down < v or (down == v and across < u) { least < other } else { least <= other }
        } else {
          other > limit
        }
      }
    }
  }

  var costs = mismatches(first, second, here, there)
  spec untolled = costs
  for top in 0..span {
    invariant every t in 0..span {
      every l in 0..8 {
        identical(
          costs[t][l],
          if t < top {
            untolled[t][l] + toll * (squared_shifts[l] + squared_shifts[t])
          } else {
            untolled[t][l]
          },
        )
      }
    }

    for left in 0..8 {
      costs[top][left] += toll * (squared_shifts[left] + squared_shifts[top])
    }
  }

  prove every top in 0..span {
    every left in 0..span {
      identical(costs[top][left], cost(first, second, here, there, toll, left - reach, top - reach))
    }
  } by {
    unfold cost(first, second, here, there, toll, left - reach, top - reach)
    is_squared(left)
    is_squared(top)
  }

  prove every down in -reach..=reach {
    every across in -reach..=reach {
      identical(
        costs[down + reach][across + reach],
        cost(first, second, here, there, toll, across, down),
      )
    }
  }

  prove if toll.abs() <= 1e100 { are_numbers(costs) }
  least = least_of(costs)
  if least > limit { return none }

  shift = first_tie(costs, least)
  prove if are_numbers(costs) {
    is_first_tie(shift, costs, least)
      and cost(first, second, here, there, toll, shift.0, shift.1) == least
  }

  prove if are_numbers(costs) {
    every down in -reach..=reach {
      every across in -reach..=reach {
        other = costs[down + reach][across + reach]
        least <= other
          and if down < shift.1 or (down == shift.1 and across < shift.0) { least != other }
      }
    }
  }

  shift
}

inline fn least_of(costs: Costs) -> F64 {
  claim if are_numbers(costs) { is_least(result, costs) }

  var lowest = [F64.infinity(); 8]
  for top in 0..span {
    invariant if are_numbers(costs) {
      every l in 0..span { is_lowest(lowest[l], costs, l, top) }
    }

    for left in 0..8 {
      invariant if are_numbers(costs) {
        every l in 0..span {
          is_lowest(lowest[l], costs, l, if l < left { top + 1 } else { top })
        }
      }

      lowest[left] = lower(lowest[left], costs[top][left])
    }
  }

  var least = lowest[0]
  for left in 1..span {
    invariant if are_numbers(costs) {
      (every l in 0..left { least <= lowest[l] }) and any l in 0..left { least == lowest[l] }
    }

    least = lower(least, lowest[left])
  }

  least
}

inline fn first_tie(costs: Costs, least: F64) -> (Int, Int) {
  claim if any top in 0..span {
    any left in 0..span { costs[top][left] == least }
  } {
    is_first_tie(result, costs, least)
  }

  var ties: u64 = 0
  for top in 0..span {
    invariant every bit in 0..64 {
      has_bit(ties, bit) == (bit / 8 < top and bit % 8 < span and costs[bit / 8][bit % 8] == least)
    }

    var in_row: u8 = 0
    for left in 0..8 {
      invariant every bit in 0..8 {
        has_bit(u64(in_row), bit) == (bit < left and costs[top][bit] == least)
      }

      in_row |= if costs[top][left] == least { u8(1) << left } else { 0 }
    }

    ties |= u64(in_row % (1 << span)) << (8 * top)
  }

  prove every top in 0..span {
    every left in 0..span { has_bit(ties, 8 * top + left) == (costs[top][left] == least) }
  }

  proof is_lowest_bit(ties)
  (ties.trailing_zeros() % 8 - reach, ties.trailing_zeros() / 8 - reach)
}

// The windows around the place are well within the level's border.
inline fn can_try(level: Level, place: Pair) -> Bool {
  claim result == is_near(level, place)

  level.width > 0
    and -9.0 <= place.x <= F64(level.width - 1) - -9.0
    and -9.0 <= place.y <= F64(level.height - 1) - -9.0
}

const squared_shifts = [9.0, 4.0, 1.0, 0.0, 1.0, 4.0, 9.0, 0.0]

// This is one instruction, where `min` would also have to look for NaN.
inline fn lower(a: F64, b: F64) -> F64 {
  if a < b { a } else { b }
}

// The mismatch of the window at the pixel nearest `here` with another level, for each shift from
// the pixel nearest `there`. It's at `[down + reach][across + reach]`, and the last lane of each
// row means nothing.
pub inline fn mismatches(first: Level, second: Level, here: Pair, there: Pair) -> [[F64; 8]; span] {
  proved require is_near(first, here), is_near(second, there)
  claim never panics
  claim every top in 0..span {
    every left in 0..span {
      identical(result[top][left], mismatch(first, second, here, there, left - reach, top - reach))
    }
  }

  (own_column, own_row) =
    (first_pixel(here.x, proof_only(first.width)), first_pixel(here.y, proof_only(first.height)))
  (column, row) = (
    first_pixel(there.x, proof_only(second.width)),
    first_pixel(there.y, proof_only(second.height)),
  )
  spec own = Tile { level: first, left: own_column, top: own_row }
  spec whole = Tile { level: second, left: column - reach, top: row - reach }
  wanted = Wanted.new(first, own_column, own_row)
  field = Field.new(second, column - reach, row - reach)
  near = column_sums(field.near, proof_only(whole))
  far = column_sums(field.far, proof_only(moved(whole, 2 * reach, 0)))

  var squares = [[no_sums; span]; span]
  for left in 0..span {
    invariant every top in 0..span {
      every done in 0..left {
        are_new_terms(squares[top][done], moved(whole, done, top), own, depth)
      }
    }

    strip = field.strip(left)
    prove every v in 0..field_depth { holds(strip[v], :tile(moved(whole, left, 0)), v) }
    for top in 0..span {
      invariant every t in 0..span {
        every l in 0..span {
          if l < left or (l == left and t < top) {
            are_new_terms(squares[t][l], moved(whole, l, t), own, depth)
          }
        }
      }

      spec seen = moved(whole, left, top)
      var sums = columns_from(near.squares[top], far.squares[top], left)
      for v in 0..depth {
        invariant are_new_terms(sums, seen, own, v)

        prove holds(strip[top + v], :tile(seen), v)
        spec before = sums
        add_products(edit sums, strip[top + v], wanted.times_minus_two[v])
        proof one_more_term(before, strip[top + v], wanted.times_minus_two[v], sums, seen, own, v)
      }

      squares[top][left] = sums
    }
  }

  var found = [[0.0; 8]; span]
  for top in 0..span {
    invariant every t in 0..top {
      every l in 0..span {
        identical(found[t][l], tile_mismatch(moved(whole, l, t), own))
      }
    }

    (square_totals, totals) =
      (total_each(squares[top]), total_across(near.samples[top], far.samples[top]))
    for k in 0..8 {
      invariant every t in 0..span {
        every l in 0..span {
          if t < top or (t == top and l < k) {
            identical(found[t][l], tile_mismatch(moved(whole, l, t), own))
          }
        }
      }

      proof if k < span {
        squares_add_up(squares[top][k], moved(whole, k, top), own)
        samples_add_up(near.samples[top], far.samples[top], moved(whole, 0, top), k, own)
        prove totals[k] -% wanted.total == dot(:tile_error(moved(whole, k, top), own), :one)
        prove square_totals[k] +% wanted.square_total
          == dot(:tile_error(moved(whole, k, top), own), :tile_error(moved(whole, k, top), own))
      }

      error = F64(totals[k] -% wanted.total)
      found[top][k] =
        (F64(square_totals[k] +% wanted.square_total) - error * error / area) / (area * 4.0 * 4.0)
    }
  }

  found
}

inline fn first_pixel(middle: F64, size: ProofOnly<Extent>) -> Int {
  proved require -9.0 <= middle <= F64(size - 1) - -9.0
  claim result == middle.round().to_int_clamped() - 8 and -17 <= result <= size

  middle.round().to_int_clamped() - side / 2
}

// The variance of the difference between the window at the pixel nearest `here` and the one that's
// shifted from `there` in another level, in gray levels squared.
pub spec fn mismatch(
  first: Level,
  second: Level,
  here: Pair,
  there: Pair,
  across: Int,
  down: Int,
) -> F64 {
  (left, top) = (here.x.round().to_int_clamped() - 8, here.y.round().to_int_clamped() - 8)
  (column, row) = (there.x.round().to_int_clamped() - 8, there.y.round().to_int_clamped() - 8)
  tile_mismatch(
    Tile { level: second, left: column + across, top: row + down },
    Tile { level: first, left, top },
  )
}

spec fn cost(
  first: Level,
  second: Level,
  here: Pair,
  there: Pair,
  toll: F64,
  across: Int,
  down: Int,
) -> F64 {
  opaque

  claim if toll.abs() <= 1e100 { not result.is_nan() }

  with_toll(
    mismatch(first, second, here, there, across, down),
    toll,
    squared(across),
    squared(down),
  )
}

spec fn with_toll(price: F64, toll: F64, across: F64, down: F64) -> F64 {
  claim if price.abs() <= 1e20
      and toll.abs() <= 1e100
      and 0.0 <= across <= 9.0
      and 0.0 <= down <= 9.0 {
    not result.is_nan()
  }

  price + toll * (across + down)
}

spec fn squared(shift: Int) -> F64 {
  claim 0.0 <= result <= 9.0

  if -3 <= shift <= 3 { F64(shift * shift) } else { 0.0 }
}

spec fn tile_mismatch(seen: Tile, own: Tile) -> F64 {
  claim result.abs() <= 1e20

  covariance(:tile_error(seen, own), :tile_error(seen, own)) / (256.0 * 4.0 * 4.0)
}

// The window that's looked for.
type Wanted { times_minus_two: [Rows; depth], total: i32, square_total: i32 }

inline fn Wanted.new(level: Level, left: Int, top: Int) -> Wanted {
  spec own = Tile { level, left, top }
  proved require level.width > 0, -21 <= left <= level.width + 1, -21 <= top <= level.height + 1
  claim never panics
  claim every v in 0..depth { is_times_minus_two(result.times_minus_two[v], own, v) }
  claim result.total == dot(:tile(own), :one) and result.square_total == dot(:tile(own), :tile(own))

  block = Block<depth + 1>.new(level, left, top)
  var times_minus_two = [ones; depth], columns: Rows = [0; 32], squares = no_sums
  var upper = add_neighbors(block.pixels(0), 0)
  proof adds_neighbors(block, own, 0, 0)
  for v in 0..depth {
    invariant are_pairs(upper, own, v) and are_sums(squares, :tile(own), :tile(own), v)
    invariant every done in 0..v { is_times_minus_two(times_minus_two[done], own, done) }
    invariant every k in 0..32 { -512 * v <= columns[k] <= 512 * v }
    invariant every u in 0..side {
      columns[2 * u] + columns[2 * u + 1] == planes.column(:tile(own), :one, u, v)
    }

    below = add_neighbors(block.pixels(v + 1), 0)
    proof {
      adds_neighbors(block, own, v + 1, 0)
      adds_rows(upper, below, own, v)
    }

    samples = plus(upper, below)
    upper = below
    columns = plus(columns, samples)
    add_products(edit squares, samples, samples)
    times_minus_two[v] = minus_twice(samples)
  }

  var sums = no_sums
  add_products(edit sums, columns, ones)
  prove are_sums(sums, :tile(own), :one, depth)
  Wanted { times_minus_two, total: small_total(sums), square_total: small_total(squares) }
}

inline fn minus_twice(samples: Rows) -> Rows {
  claim every k in 0..32 {
    if -512 <= samples[k] <= 512 { result[k] == -2 * samples[k] }
  }

  var products = samples
  for k in 0..32 { products[k] = -2 *% samples[k] }
  products
}

const field_depth = depth + 2 * reach

// The 22 by 22 samples that the window can cover, as the first 16 columns and the last 16.
type Field { near: [Rows; field_depth], far: [Rows; field_depth] }

inline fn Field.new(level: Level, left: Int, top: Int) -> Field {
  spec whole = Tile { level, left, top }
  spec last = moved(whole, 2 * reach, 0)
  proved require level.width > 0, -21 <= left <= level.width + 1, -21 <= top <= level.height + 1
  claim never panics
  claim every v in 0..field_depth {
    holds(result.near[v], :tile(whole), v) and holds(result.far[v], :tile(last), v)
  }

  block = Block<field_depth + 1>.new(level, left, top)
  var field = Field { near: [ones; field_depth], far: [ones; field_depth] }
  var upper_near = add_neighbors(block.pixels(0), 0)
  var upper_far = add_neighbors(block.pixels(0), 2 * reach)

  // The first 16 columns and the last 16 go through the same steps.
  proof {
    adds_neighbors(block, whole, 0, 0)
    adds_neighbors(block, whole, 0, 2 * reach)
  }

  for v in 0..field_depth {
    invariant are_pairs(upper_near, whole, v) and are_pairs(upper_far, last, v)
    invariant every done in 0..v {
      holds(field.near[done], :tile(whole), done) and holds(field.far[done], :tile(last), done)
    }

    pixels = block.pixels(v + 1)
    (near, far) = (add_neighbors(pixels, 0), add_neighbors(pixels, 2 * reach))
    proof {
      adds_neighbors(block, whole, v + 1, 0)
      adds_neighbors(block, whole, v + 1, 2 * reach)
      adds_rows(upper_near, near, whole, v)
      adds_rows(upper_far, far, last, v)
    }

    (field.near[v], field.far[v]) = (plus(upper_near, near), plus(upper_far, far))
    (upper_near, upper_far) = (near, far)
  }

  field
}

// The 16 columns from `left` on.
inline fn Field.strip(self, left: Int) -> [Rows; field_depth] {
  proved require 0 <= left < span
  claim every v in 0..field_depth {
    every k in 0..32 {
      result[v][k]
        == if k / 2 + left < side {
          @near[v][k + 2 * left]
        } else {
          @far[v][k + 2 * left - 4 * reach]
        }
    }
  }

  var strip = [ones; field_depth]
  for v in 0..field_depth {
    for k in 0..32 {
      strip[v][k] = if k / 2 + left < side {
        @near[v][(k + 2 * left) % 32]
      } else {
        @far[v][(k + 2 * left + 32 - 4 * reach) % 32]
      }
    }
  }

  strip
}

// The same for a sum of each column.
inline fn columns_from(near: Sums, far: Sums, left: Int) -> Sums {
  proved require 0 <= left < span
  claim every k in 0..side { result[k] == of_column(near, far, k + left) }

  var sums = no_sums
  for k in 0..side {
    sums[k] = if k + left < side {
      near[(k + left) % side]
    } else {
      far[(k + left + side - 2 * reach) % side]
    }
  }

  sums
}

inline fn add_neighbors(pixels: rows.Pixels, first: Int) -> Rows {
  blend_across(pixels, first, 1, weights(1, 1))
}

// For each shift down, each column's sums over the rows that the window covers.
type ColumnSums { samples: [Sums; span], squares: [Sums; span] }

inline fn column_sums(strip: [Rows; field_depth], tile: ProofOnly<Tile>) -> ColumnSums {
  proved require every v in 0..field_depth { holds(strip[v], :tile(tile), v) }
  claim every top in 0..span {
    are_column_sums(result.samples[top], result.squares[top], moved(tile, 0, top), depth)
  }

  var samples = no_sums, squares = no_sums
  for v in 0..depth {
    invariant are_column_sums(samples, squares, tile, v)

    add_products(edit samples, strip[v], ones)
    add_products(edit squares, strip[v], strip[v])
  }

  var sums = ColumnSums { samples: [samples; span], squares: [squares; span] }
  for top in 1..span {
    invariant are_column_sums(samples, squares, moved(tile, 0, top - 1), depth)
    invariant every done in 0..top {
      are_column_sums(sums.samples[done], sums.squares[done], moved(tile, 0, done), depth)
    }

    (new, gone) = (strip[top - 1 + depth], strip[top - 1])
    spec (last_samples, last_squares) = (samples, squares)
    add_products(edit samples, minus(new, gone), ones)
    add_products(edit squares, minus(new, gone), plus(new, gone))
    proof slides_down(
      last_samples,
      last_squares,
      new,
      gone,
      samples,
      squares,
      moved(tile, 0, top - 1),
    )
    (sums.samples[top], sums.squares[top]) = (samples, squares)
  }

  sums
}

// The total of each vector.
inline fn total_each(sums: [Sums; span]) -> [i32; 8] {
  claim every at in 0..span {
    if are_small(sums[at]) { result[at] == sums[at].sum() }
  }

  first_four = fold(fold(sums[0], sums[1], 1), fold(sums[2], sums[3], 1), 2)
  last_three = fold(fold(sums[4], sums[5], 1), fold(sums[6], sums[6], 1), 2)
  proof {
    folds_four(sums[0], sums[1], sums[2], sums[3])
    folds_four(sums[4], sums[5], sums[6], sums[6])
  }

  halves = fold(first_four, last_three, 4)
  var totals = [i32(0); 8]
  for k in 0..8 { totals[k] = halves[k] +% halves[k + 8] }
  prove every at in 0..span {
    if are_small(sums[at]) { totals[at] == sums[at].sum() }
  } by {
    cases at
    in_fours(sums[at])
  }

  totals
}

// The totals of each 16 of a field's columns, in the first 7 lanes.
inline fn total_across(near: Sums, far: Sums) -> Sums {
  claim if are_small(near) and are_small(far) and are_overlapping(near, far) {
    every left in 0..span {
      result[left] == range_list(0, side).sum(u => of_column(near, far, left + u))
    }
  }

  of_2 = add_turned(near, far, 8 - 2 * reach)
  of_4 = add_turned(of_2, of_2, 4)
  of_8 = add_turned(of_4, of_4, 2)
  all = add_turned(of_8, of_8, 1)
  proof if are_small(near) and are_small(far) and are_overlapping(near, far) {
    prove every k in 0..14 {
      of_2[k] == of_column(near, far, k) + of_column(near, far, k + 8)
    }

    prove every k in 0..14 { -1 << 25 <= of_2[k] <= 1 << 25 }
    prove every k in 0..10 { of_4[k] == of_2[k] + of_2[k + 4] }
    prove every k in 0..8 { of_8[k] == of_4[k] + of_4[k + 2] }
    prove every k in 0..7 { all[k] == of_8[k] + of_8[k + 1] }
  }

  all
}

inline fn add_turned(a: Sums, b: Sums, by: Int) -> Sums {
  proved require by >= 0
  claim every k in 0..side { result[k] == a[k] +% b[(k + by) % side] }

  var sums = a
  for k in 0..side { sums[k] = a[k] +% b[(k + by) % side] }
  sums
}

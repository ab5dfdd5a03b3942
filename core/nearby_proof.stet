// The steps that show that the sliding and shared sums add up to each shift's mismatch.

part of nearby

spec fn moved(tile: Tile, across: Int, down: Int) -> Tile {
  Tile { level: tile.level, left: tile.left + across, top: tile.top + down }
}

// A vector has each pixel of rows v and v + 8, plus the one to its right.
spec fn are_pairs(vector: Rows, tile: Tile, v: Int) -> Bool {
  every k in 0..32 {
    (x, y) = (tile.left + k / 2, tile.top + v + 8 * (k % 2))
    vector[k] == tile.level.pixel(x, y) + tile.level.pixel(x + 1, y)
  }
}

proof fn adds_neighbors<n>(block: Block<n>, tile: Tile, v: Int, first: Int) {
  require block.shows(tile.level, tile.left, tile.top), 0 <= v < n, 0 <= first <= 2 * reach
  claim are_pairs(add_neighbors(block.pixels(v), first), moved(tile, first, 0), v)

  rows.reads_pixels(block, tile.level, tile.left, tile.top, v)
}

proof fn adds_rows(upper: Rows, lower: Rows, tile: Tile, v: Int) {
  require are_pairs(upper, tile, v), are_pairs(lower, tile, v + 1)
  claim holds(plus(upper, lower), :tile(tile), v)
}

spec fn is_times_minus_two(vector: Rows, tile: Tile, v: Int) -> Bool {
  every k in 0..32 { vector[k] == -2 * tile.sample(k / 2, v + 8 * (k % 2)) }
}

// The sum of the samples down from (x, y), in the first `count` rows of each half of a window.
spec fn samples_below(level: Level, x: Int, y: Int, count: Int) -> Int {
  require count >= 0
  claim -1024 * count <= result <= 1024 * count

  if count == 0 { return 0 }
  samples_below(level, x, y, count - 1)
    + midway(level, x, y + count - 1)
    + midway(level, x, y + count + 7)
}

spec fn squares_below(level: Level, x: Int, y: Int, count: Int) -> Int {
  require count >= 0
  claim 0 <= result <= count << 19

  if count == 0 { return 0 }
  (upper, lower) = (midway(level, x, y + count - 1), midway(level, x, y + count + 7))
  squares_below(level, x, y, count - 1) + upper * upper + lower * lower
}

spec fn are_column_sums(samples: Sums, squares: Sums, tile: Tile, count: Int) -> Bool {
  count >= 0 and every u in 0..side {
    samples[u] == samples_below(tile.level, tile.left + u, tile.top, count)
      and squares[u] == squares_below(tile.level, tile.left + u, tile.top, count)
  }
}

proof fn column_slides(level: Level, x: Int, y: Int, count: Int) {
  require count >= 0

  spec a = midway(level, x, y + count)
  spec b = midway(level, x, y + count + 8)
  spec c = midway(level, x, y)
  spec d = midway(level, x, y + 8)
  claim samples_below(level, x, y + 1, count) == samples_below(level, x, y, count) + a + b - c - d
  claim squares_below(level, x, y + 1, count)
    == squares_below(level, x, y, count) + a * a + b * b - c * c - d * d

  if count > 0 { column_slides(level, x, y, count - 1) }
}

proof fn slides_down(
  last_samples: Sums,
  last_squares: Sums,
  new: Rows,
  gone: Rows,
  samples: Sums,
  squares: Sums,
  tile: Tile,
) {
  require are_column_sums(last_samples, last_squares, tile, depth)
  require holds(new, :tile(tile), depth), holds(gone, :tile(tile), 0)
  require rows.are_added(last_samples, minus(new, gone), ones, samples)
  require rows.are_added(last_squares, minus(new, gone), plus(new, gone), squares)
  claim are_column_sums(samples, squares, moved(tile, 0, 1), depth)

  prove every k in 0..32 {
    minus(new, gone)[k] == new[k] - gone[k] and plus(new, gone)[k] == new[k] + gone[k]
  }

  prove every u in 0..side {
    samples[u] == samples_below(tile.level, tile.left + u, tile.top + 1, depth)
      and squares[u] == squares_below(tile.level, tile.left + u, tile.top + 1, depth)
  } by {
    column_slides(tile.level, tile.left + u, tile.top, depth)
    prove new[2 * u] == tile.sample(u, 8) and new[2 * u + 1] == tile.sample(u, 16)
    prove gone[2 * u] == tile.sample(u, 0) and gone[2 * u + 1] == tile.sample(u, 8)
  }
}

// Each column has a^2 - 2ab, with just the first `count` vectors in the second term.
spec fn are_new_terms(sums: Sums, seen: Tile, own: Tile, count: Int) -> Bool {
  count >= 0 and every u in 0..side {
    sums[u]
      == squares_below(seen.level, seen.left + u, seen.top, depth)
        - 2 * planes.column(:tile(seen), :tile(own), u, count)
  }
}

proof fn one_more_term(before: Sums, a: Rows, b: Rows, after: Sums, seen: Tile, own: Tile, v: Int) {
  require 0 <= v < depth, are_new_terms(before, seen, own, v), rows.are_added(before, a, b, after)
  require holds(a, :tile(seen), v), is_times_minus_two(b, own, v)
  claim are_new_terms(after, seen, own, v + 1)
}

// A sum of (a - b)^2 is one of a^2 - 2ab + b^2.
proof fn column_expands(seen: Tile, own: Tile, u: Int, count: Int) {
  require count >= 0

  spec errors = Plane.tile_error(seen, own)
  claim planes.column(errors, :one, u, count)
    == samples_below(seen.level, seen.left + u, seen.top, count)
      - planes.column(:tile(own), :one, u, count)
  claim planes.column(errors, errors, u, count)
    == squares_below(seen.level, seen.left + u, seen.top, count)
      - 2 * planes.column(:tile(seen), :tile(own), u, count)
      + planes.column(:tile(own), :tile(own), u, count)

  if count > 0 { column_expands(seen, own, u, count - 1) }
}

spec fn are_small(sums: Sums) -> Bool {
  every u in 0..side { -1 << 24 <= sums[u] <= 1 << 24 }
}

proof fn squares_add_up(sums: Sums, seen: Tile, own: Tile) {
  require are_new_terms(sums, seen, own, depth)

  spec errors = Plane.tile_error(seen, own)
  claim are_small(sums) and -1 << 29 <= dot(errors, errors) <= 1 << 29
  claim sums.sum() + dot(:tile(own), :tile(own)) == dot(errors, errors)

  prove every u in 0..side {
    planes.column(errors, errors, u, depth)
      == sums[u] + planes.column(:tile(own), :tile(own), u, depth)
  } by {
    column_expands(seen, own, u, depth)
  }

  unfold dot(errors, errors)
  unfold dot(:tile(own), :tile(own))
}

// Of a field's 22 columns, `near` has the first 16 and `far` has the last 16.
spec fn of_column(near: Sums, far: Sums, u: Int) -> Int {
  if 0 <= u < side {
    near[u]
  } else if side <= u < side + 2 * reach {
    far[u - 2 * reach]
  } else {
    0
  }
}

spec fn are_overlapping(near: Sums, far: Sums) -> Bool {
  every u in 2 * reach..side { near[u] == far[u - 2 * reach] }
}

proof fn samples_add_up(near: Sums, far: Sums, tile: Tile, left: Int, own: Tile) {
  require 0 <= left < span
  require every u in 0..side {
    near[u] == samples_below(tile.level, tile.left + u, tile.top, depth)
  }

  require every u in 0..side {
    far[u] == samples_below(tile.level, tile.left + 2 * reach + u, tile.top, depth)
  }

  spec errors = Plane.tile_error(moved(tile, left, 0), own)
  claim are_small(near) and are_small(far) and are_overlapping(near, far)
  claim -1 << 29 <= dot(errors, :one) <= 1 << 29
  claim range_list(0, side).sum(u => of_column(near, far, left + u)) - dot(:tile(own), :one)
    == dot(errors, :one)

  prove every u in 0..side {
    planes.column(errors, :one, u, depth)
      == of_column(near, far, left + u) - planes.column(:tile(own), :one, u, depth)
  } by {
    column_expands(moved(tile, left, 0), own, u, depth)
  }

  unfold dot(errors, :one)
  unfold dot(:tile(own), :one)
}

spec fn four_from(sums: Sums, group: Int) -> Int {
  require 0 <= group < 4

  sums[4 * group] + sums[4 * group + 1] + sums[4 * group + 2] + sums[4 * group + 3]
}

proof fn in_fours(sums: Sums) {
  claim sums.sum()
    == four_from(sums, 0) + four_from(sums, 1) + four_from(sums, 2) + four_from(sums, 3)
  claim if are_small(sums) {
    every group in 0..4 { -1 << 26 <= four_from(sums, group) <= 1 << 26 }
  }
}

proof fn folds_four(a: Sums, b: Sums, c: Sums, d: Sums) {
  spec folded = fold(fold(a, b, 1), fold(c, d, 1), 2)
  claim every group in 0..4 {
    if are_small(a) { folded[4 * group] == four_from(a, group) }
  }

  claim every group in 0..4 {
    if are_small(b) { folded[4 * group + 1] == four_from(b, group) }
  }

  claim every group in 0..4 {
    if are_small(c) { folded[4 * group + 2] == four_from(c, group) }
  }

  claim every group in 0..4 {
    if are_small(d) { folded[4 * group + 3] == four_from(d, group) }
  }
}

spec fn are_numbers(costs: Costs) -> Bool {
  every top in 0..span {
    every left in 0..span { not costs[top][left].is_nan() }
  }
}

spec fn is_least(least: F64, costs: Costs) -> Bool {
  (every top in 0..span {
    every left in 0..span { least <= costs[top][left] }
  })
    and any top in 0..span {
      any left in 0..span { least == costs[top][left] }
    }
}

spec fn is_first_tie(shift: (Int, Int), costs: Costs, least: F64) -> Bool {
  (column, row) = (shift.0 + reach, shift.1 + reach)
  0 <= column < span and 0 <= row < span and costs[row][column] == least and every top in 0..span {
    every left in 0..span {
      if top < row or (top == row and left < column) { costs[top][left] != least }
    }
  }
}

// It's the least in the first `rows` of a column.
spec fn is_lowest(lowest: F64, costs: Costs, left: Int, rows: Int) -> Bool {
  0 <= left < span
    and rows <= span
    and (every top in 0..rows { lowest <= costs[top][left] })
    and if rows == 0 {
      lowest == F64.infinity()
    } else {
      any top in 0..rows { lowest == costs[top][left] }
    }
}

spec fn has_bit(bits: u64, at: Int) -> Bool { 0 <= at < 64 and bits & (u64(1) << at) != 0 }

proof fn is_lowest_bit(bits: u64) {
  claim bits == 0 or has_bit(bits, bits.trailing_zeros())
  claim every at in 0..bits.trailing_zeros() { not has_bit(bits, at) }
}

proof fn is_squared(at: Int) {
  require 0 <= at < span
  claim identical(squared_shifts[at], squared(at - reach)) by { cases at }
}

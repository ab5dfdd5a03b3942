// The steps that show that a patch holds its samples and their slopes.

part of patch

spec fn Blend.suits(self, square: Square) -> Bool {
  share = square.left & 255
  (every k in 0..32 { @lower_shares[k] == 32 * (square.top & 255) })
    and if share == 0 {
      @apart == 0 and rows.are_weights(@weights, 128, 128)
    } else {
      @apart == 1 and rows.are_weights(@weights, 256 - share, share)
    }
}

// A vector has the blends across from column u on, in rows v and v + 8.
spec fn are_blends(vector: Rows, square: Square, u: Int, v: Int) -> Bool {
  (x, y) = ((square.left >> 8) + u, (square.top >> 8) + v)
  every k in 0..32 {
    vector[k] == planes.blend(square.level, x + k / 2, y + 8 * (k % 2), square.left & 255)
  }
}

spec fn are_samples(vector: Rows, square: Square, u: Int, v: Int) -> Bool {
  every k in 0..32 { vector[k] == square.sample(u + k / 2, v + 8 * (k % 2)) }
}

proof fn blends_across<n>(
  blend: Blend,
  block: Block<n>,
  square: Square,
  rim: Int,
  v: Int,
  first: Int,
) {
  require blend.suits(square), 0 <= v < n, 0 <= first <= 2
  require block.shows(square.level, (square.left >> 8) - rim, (square.top >> 8) - rim)
  claim are_blends(blend.across(block.pixels(v), first), square, first - rim, v - rim)
}

proof fn blends_down(blend: Blend, upper: Rows, lower: Rows, square: Square, u: Int, v: Int) {
  require blend.suits(square), are_blends(upper, square, u, v), are_blends(lower, square, u, v + 1)
  claim are_samples(blend.down(upper, lower), square, u, v)
}

proof fn takes_slope_across(left: Rows, right: Rows, square: Square, v: Int) {
  require are_samples(left, square, -1, v), are_samples(right, square, 1, v)
  claim holds(between(left, right), :brightness(square), v)
  claim holds(minus(right, left), :across(square), v)
}

proof fn takes_slope_down(above: Rows, below: Rows, square: Square, v: Int) {
  require holds(above, :brightness(square), v - 1), holds(below, :brightness(square), v + 1)
  claim holds(minus(below, above), :down(square), v)
}

// The slopes down a column add up to these differences between its first and last rows.
spec fn rims(square: Square, u: Int, count: Int) -> Int {
  first = square.sample(u, 15) - square.sample(u, -1)
  second = square.sample(u, 16) - square.sample(u, 0)
  if count <= 0 { 0 } else if count == 1 { first } else { first + second }
}

proof fn rims_add_up(square: Square) {
  claim every u in 0..rows.side {
    planes.column(:down(square), :one, u, depth) == rims(square, u, 2)
  }
}

// What the vectors hold, and why their sums are exact.

part of rows

pub spec fn Block.shows(self, level: Level, left: Int, top: Int) -> Bool {
  every v in 0..n {
    every k in 0..32 {
      @upper.get(v * @stride + k) is some(upper)
        and upper == level.pixel(left + k, top + v)
        and @lower.get(v * @stride + k) is some(lower)
        and lower == level.pixel(left + k, top + v + 8)
    }
  }
}

pub spec fn are_weights(bytes: Weights, own: Int, neighbor: Int) -> Bool {
  every k in 0..32 { bytes[2 * k] == own and bytes[2 * k + 1] == neighbor }
}

// Each column has gained its two products, unless that overflows.
pub spec fn are_added(before: Sums, a: Rows, b: Rows, after: Sums) -> Bool {
  opaque
  every u in 0..side {
    exact = before[u] + a[2 * u] * b[2 * u] + a[2 * u + 1] * b[2 * u + 1]
    if -1 << 31 <= exact < 1 << 31 { after[u] == exact }
  }
}

// Any two of them add up to a number that fits in 32 bits.
pub spec fn can_pair(sums: Sums) -> Bool {
  every u in 0..side { -1 << 30 <= sums[u] < 1 << 30 }
}

// A vector has rows v and v + 8 of a plane.
pub spec fn holds(vector: Rows, plane: Plane, v: Int) -> Bool {
  every k in 0..32 { vector[k] == plane.at(k / 2, v + 8 * (k % 2)) }
}

// These are the exact sums of two planes' products, over their first `count` vectors.
pub spec fn are_sums(sums: Sums, a: Plane, b: Plane, count: Int) -> Bool {
  count >= 0 and every u in 0..side { sums[u] == planes.column(a, b, u, count) }
}

pub proof fn one_more_vector(
  before: Sums,
  first: Rows,
  second: Rows,
  after: Sums,
  a: Plane,
  b: Plane,
  v: Int,
) {
  about are_added(before, first, second, after), are_sums(before, a, b, v)

  require 0 <= v < depth, are_sums(before, a, b, v), holds(first, a, v), holds(second, b, v)
  require are_added(before, first, second, after)

  claim are_sums(after, a, b, v + 1)
}

pub proof fn add_up(sums: Sums, a: Plane, b: Plane) {
  about are_sums(sums, a, b, depth)

  require are_sums(sums, a, b, depth)

  claim can_pair(sums) and sums.sum() == planes.dot(a, b)
}

// The four columns that `totals` adds up first.
spec fn quarter(sums: Sums, n: Int) -> Int {
  require 0 <= n < 4
  claim -1 << 33 <= result <= 1 << 33

  sums[2 * n] + sums[2 * n + 1] + sums[2 * n + 8] + sums[2 * n + 9]
}

proof fn quarters_add_up(sums: Sums) {
  spec a = quarter(sums, 0)
  spec b = quarter(sums, 1)
  spec c = quarter(sums, 2)
  spec d = quarter(sums, 3)
  claim identical((F64(a) + F64(b)) + (F64(c) + F64(d)), F64(sums.sum()))
  claim identical((F64(b) + F64(a)) + (F64(d) + F64(c)), F64(sums.sum()))

  // None of the sums is large enough to be rounded, in either order.
  prove sums.sum() == a + b + c + d
  adds_exactly(a, b)
  adds_exactly(b, a)
  adds_exactly(c, d)
  adds_exactly(d, c)
  adds_exactly(a + b, c + d)
}

proof fn adds_exactly(a: Int, b: Int) {
  require -1 << 40 <= a <= 1 << 40, -1 << 40 <= b <= 1 << 40
  claim identical(F64(a) + F64(b), F64(a + b))
}

// These are 32 pixels of row y from x on, and of the row that shares its vector.
pub spec fn are_pixels(pixels: Pixels, level: Level, x: Int, y: Int) -> Bool {
  every k in 0..32 {
    pixels[k] == level.pixel(x + k, y) and pixels[32 + k] == level.pixel(x + k, y + 8)
  }
}

pub proof fn reads_pixels<n>(block: Block<n>, level: Level, left: Int, top: Int, v: Int) {
  require block.shows(level, left, top), 0 <= v < n
  claim are_pixels(block.pixels(v), level, left, top + v)
}

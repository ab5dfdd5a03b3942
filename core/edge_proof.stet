// The steps that show why a straight edge never has two directions.

part of edge

spec fn has_sign_of(n: Int, sign: Int) -> Bool { (sign < 0 or n >= 0) and (sign > 0 or n <= 0) }

// A gradient is on the same side of each axis and each diagonal as a direction is.
spec fn is_in_eighth(across: Int, down: Int, toward: Direction) -> Bool {
  has_sign_of(across, toward.x)
    and has_sign_of(down, toward.y)
    and has_sign_of(across + down, toward.x + toward.y)
    and has_sign_of(across - down, toward.x - toward.y)
}

// The order that the products of such a gradient are in. Adding them up keeps it.
spec fn are_sums_of_one_eighth(xx: Int, xy: Int, yy: Int, toward: Direction) -> Bool {
  mixed = if (toward.x >= 0) == (toward.y >= 0) { xy } else { -xy }
  if max(toward.x, -toward.x) >= max(toward.y, -toward.y) {
    xx >= mixed >= yy >= 0
  } else {
    yy >= mixed >= xx >= 0
  }
}

// Each of the four numbers that `is_in_eighth` tests is a sum of differences between pixels, which
// all lie along one axis or one diagonal.
proof fn gradient_is_in_eighth(frame: Frame, x: Int, y: Int, u: Int, v: Int, toward: Direction) {
  require is_straight_edge(frame, x, y, toward), x - 2 <= u <= x + 2, y - 2 <= v <= y + 2
  claim is_in_eighth(gradient(frame, u, v).0, gradient(frame, u, v).1, toward)

  // `across` is made of these.
  compare(frame, x, y, toward, (u - 1, v - 1), (u + 1, v - 1))
  compare(frame, x, y, toward, (u - 1, v), (u + 1, v))
  compare(frame, x, y, toward, (u - 1, v + 1), (u + 1, v + 1))

  // `down` is made of these.
  compare(frame, x, y, toward, (u - 1, v - 1), (u - 1, v + 1))
  compare(frame, x, y, toward, (u, v - 1), (u, v + 1))
  compare(frame, x, y, toward, (u + 1, v - 1), (u + 1, v + 1))

  // `across + down` is made of these.
  compare(frame, x, y, toward, (u - 1, v), (u, v + 1))
  compare(frame, x, y, toward, (u - 1, v - 1), (u + 1, v + 1))
  compare(frame, x, y, toward, (u, v - 1), (u + 1, v))

  // `across - down` is made of these.
  compare(frame, x, y, toward, (u - 1, v), (u, v - 1))
  compare(frame, x, y, toward, (u - 1, v + 1), (u + 1, v - 1))
  compare(frame, x, y, toward, (u, v + 1), (u + 1, v))
}

// What a straight edge says about two of its pixels.
proof fn compare(frame: Frame, x: Int, y: Int, toward: Direction, a: (Int, Int), b: (Int, Int)) {
  require is_straight_edge(frame, x, y, toward)
  require x - reach <= a.0 <= x + reach, x - reach <= b.0 <= x + reach
  require y - reach <= a.1 <= y + reach, y - reach <= b.1 <= y + reach
  claim has_sign_of(
    frame.pixel(b.0, b.1) - frame.pixel(a.0, a.1),
    along(toward, b.0, b.1) - along(toward, a.0, a.1),
  )
}

proof fn one_eighth_is_one_direction(xx: Int, xy: Int, yy: Int, toward: Direction) {
  require are_sums_of_one_eighth(xx, xy, yy, toward)
  claim 8 * (xx * yy - xy * xy) <= (xx + yy) * (xx + yy)

  prove (xx - 3 * yy) * (xx - 3 * yy) >= 0 and (yy - 3 * xx) * (yy - 3 * xx) >= 0
}

// The rest shows that the sums are those of the 5 by 5 window.

spec fn row_sum(frame: Frame, a: Axis, b: Axis, from: Int, to: Int, y: Int) -> Int {
  decreases to - from

  if to <= from {
    0
  } else {
    row_sum(frame, a, b, from, to - 1, y) + slopes.product(frame, a, b, to - 1, y)
  }
}

spec fn rows_sum(frame: Frame, a: Axis, b: Axis, x: Int, from: Int, to: Int) -> Int {
  decreases to - from

  if to <= from {
    0
  } else {
    rows_sum(frame, a, b, x, from, to - 1) + row_sum(frame, a, b, x - 2, x + 3, to - 1)
  }
}

// They cover the pixels of the window around (x, y) that come before (u, v).
spec fn are_sums_before(
  xx: Int,
  xy: Int,
  yy: Int,
  frame: Frame,
  x: Int,
  y: Int,
  u: Int,
  v: Int,
) -> Bool {
  xx
      == rows_sum(frame, :across, :across, x, y - 2, v)
        + row_sum(frame, :across, :across, x - 2, u, v)
    and xy
      == rows_sum(frame, :across, :down, x, y - 2, v) + row_sum(frame, :across, :down, x - 2, u, v)
    and yy == rows_sum(frame, :down, :down, x, y - 2, v) + row_sum(frame, :down, :down, x - 2, u, v)
}

proof fn rows_add_up(frame: Frame, a: Axis, b: Axis, x: Int, y: Int) {
  claim rows_sum(frame, a, b, x, y - 2, y + 3) == slopes.window(frame, a, b, x, y)

  unfold rows_sum(frame, a, b, x, y - 2, y + 3) 6
  row_adds_up(frame, a, b, x, y - 2)
  row_adds_up(frame, a, b, x, y - 1)
  row_adds_up(frame, a, b, x, y)
  row_adds_up(frame, a, b, x, y + 1)
  row_adds_up(frame, a, b, x, y + 2)
}

proof fn row_adds_up(frame: Frame, a: Axis, b: Axis, x: Int, y: Int) {
  claim row_sum(frame, a, b, x - 2, x + 3, y)
    == slopes.product(frame, a, b, x - 2, y)
      + slopes.product(frame, a, b, x - 1, y)
      + slopes.product(frame, a, b, x, y)
      + slopes.product(frame, a, b, x + 1, y)
      + slopes.product(frame, a, b, x + 2, y)

  unfold row_sum(frame, a, b, x - 2, x + 3, y) 6
}

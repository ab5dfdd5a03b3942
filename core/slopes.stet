// What a pixel's score is, said a pixel at a time and with exact sums. Only claims use this.

import ./frame { Frame }

pub spec type Axis = across | down

// The Sobel gradient, which is 8 times the slope.
pub spec fn gradient(frame: Frame, axis: Axis, x: Int, y: Int) -> Int {
  opaque

  claim -1020 <= result <= 1020

  match axis {
    :across => blur_down(frame, x + 1, y) - blur_down(frame, x - 1, y)
    :down => blur_across(frame, x, y + 1) - blur_across(frame, x, y - 1)
  }
}

spec fn blur_down(frame: Frame, x: Int, y: Int) -> Int {
  frame.gray(x, y - 1) + 2 * frame.gray(x, y) + frame.gray(x, y + 1)
}

pub spec fn blur_across(frame: Frame, x: Int, y: Int) -> Int {
  frame.gray(x - 1, y) + 2 * frame.gray(x, y) + frame.gray(x + 1, y)
}

pub spec fn product(frame: Frame, a: Axis, b: Axis, x: Int, y: Int) -> Int {
  claim -1020 * 1020 <= result <= 1020 * 1020

  gradient(frame, a, x, y) * gradient(frame, b, x, y)
}

// The sum of the products in the five rows around y.
pub spec fn column(frame: Frame, a: Axis, b: Axis, x: Int, y: Int) -> Int {
  opaque

  claim -5 * 1020 * 1020 <= result <= 5 * 1020 * 1020

  product(frame, a, b, x, y - 2)
    + product(frame, a, b, x, y - 1)
    + product(frame, a, b, x, y)
    + product(frame, a, b, x, y + 1)
    + product(frame, a, b, x, y + 2)
}

// The sum of the products in the 5 by 5 pixels around (x, y).
pub spec fn window(frame: Frame, a: Axis, b: Axis, x: Int, y: Int) -> Int {
  claim -25 * 1020 * 1020 <= result <= 25 * 1020 * 1020

  column(frame, a, b, x - 2, y)
    + column(frame, a, b, x - 1, y)
    + column(frame, a, b, x, y)
    + column(frame, a, b, x + 1, y)
    + column(frame, a, b, x + 2, y)
}

// The mean squared slope around a pixel in the direction where that's least, as an F32 works it
// out.
pub spec fn score_at(frame: Frame, x: Int, y: Int) -> F32 {
  opaque

  claim result >= 0.0

  xx = F32(window(frame, :across, :across, x, y))
  xy = F32(window(frame, :across, :down, x, y))
  yy = F32(window(frame, :down, :down, x, y))
  least = (xx + yy - ((xx - yy) * (xx - yy) + 4.0 * xy * xy).sqrt()) * per_sample
  if least > 0.0 { least } else { 0.0 }
}

const per_sample: F32 = 1.0 / 3200.0

// The weaker direction has over tan(22.5°)^2, or 17%, of the stronger one's energy.
pub spec fn is_two_way(frame: Frame, x: Int, y: Int) -> Bool {
  opaque

  xx = window(frame, :across, :across, x, y)
  xy = window(frame, :across, :down, x, y)
  yy = window(frame, :down, :down, x, y)
  8 * (xx * yy - xy * xy) > (xx + yy) * (xx + yy)
}

// The rest is for code that slides a window down from the row `first`, and has 0 for those above.

pub spec fn gradient_from(frame: Frame, axis: Axis, x: Int, y: Int, first: Int) -> Int {
  claim -1020 <= result <= 1020

  if y >= first { gradient(frame, axis, x, y) } else { 0 }
}

spec fn product_from(frame: Frame, a: Axis, b: Axis, x: Int, y: Int, first: Int) -> Int {
  claim -1020 * 1020 <= result <= 1020 * 1020

  gradient_from(frame, a, x, y, first) * gradient_from(frame, b, x, y, first)
}

pub spec fn column_from(frame: Frame, a: Axis, b: Axis, x: Int, y: Int, first: Int) -> Int {
  opaque

  claim -5 * 1020 * 1020 <= result <= 5 * 1020 * 1020
  claim if y + 2 < first { result == 0 }
  claim if y - 2 >= first { result == column(frame, a, b, x, y) }

  product_from(frame, a, b, x, y - 2, first)
    + product_from(frame, a, b, x, y - 1, first)
    + product_from(frame, a, b, x, y, first)
    + product_from(frame, a, b, x, y + 1, first)
    + product_from(frame, a, b, x, y + 2, first)
}

pub proof fn column_slides(frame: Frame, a: Axis, b: Axis, x: Int, y: Int, first: Int) {
  claim column_from(frame, a, b, x, y + 1, first)
    == column_from(frame, a, b, x, y, first)
      + gradient_from(frame, a, x, y + 3, first) * gradient_from(frame, b, x, y + 3, first)
      - gradient_from(frame, a, x, y - 2, first) * gradient_from(frame, b, x, y - 2, first)
}

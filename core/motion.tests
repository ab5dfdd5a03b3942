import math { pi }

fn is_near(a: (F64, F64), b: (F64, F64)) -> Bool { (a.0 - b.0).hypot(a.1 - b.1) < 1e-6 }

test "a motion has the numbers that it was made from" {
  motion = Motion.new(1.5, -7.0, 3.0, -6.0)
  expect (motion.scale, motion.turn, motion.shift_x, motion.shift_y) == (1.5, -7.0, 3.0, -6.0)
}

test "a motion scales and turns about (0, 0), and then shifts" {
  motion = Motion.new(2.0, pi / 2.0, 3.0, -6.0)
  expect is_near(motion.apply(10.0, 1.0), (1.0, 14.0))
  expect is_near(motion.apply(-10.0, -1e6), (2_000_003.0, -26.0))
}

test "numbers that aren't finite are refused" {
  bad = each(F64.nan(), F64.infinity(), -F64.infinity())
  expect Motion.new(bad, 0.0, 0.0, 0.0) fails :not_finite
  expect Motion.new(1.0, bad, 0.0, 0.0) fails :not_finite
  expect Motion.new(1.0, 0.0, bad, 0.0) fails :not_finite
  expect Motion.new(1.0, 0.0, 0.0, bad) fails :not_finite
  expect Motion.new(1.0, 0.0, 0.0, 0.0).apply(bad, 0.0) fails :not_finite
  expect Motion.new(1.0, 0.0, 0.0, 0.0).apply(0.0, bad) fails :not_finite
}

test "a scale that isn't above 0 is refused" {
  expect Motion.new(each(0.0, -0.0, -1.0), 0.0, 0.0, 0.0) fails :bad_scale(_)
}

test "an answer that doesn't fit in a float is refused" {
  (huge, tiny) = (Motion.new(1e200, 0.0, 0.0, 0.0), Motion.new(1e-200, 0.0, 1e200, 0.0))
  expect huge.then(huge) fails :not_finite
  expect tiny.then(tiny) fails :bad_scale(_)
  expect tiny.inverse() fails :not_finite
  expect huge.apply(1e200, 0.0) fails :not_finite
}

test "a turn of any size keeps a point's distance" {
  (x, y) = Motion.new(1.0, each(1e17, -1e308), 0.0, 0.0).apply(3.0, 4.0)
  expect x.hypot(y).is_near(5.0, 1e-9)
}

data Numbers { scale: i8, turn: i8, shift: (i16, i16) }

fn Numbers.motion(self) -> Motion {
  Motion.new(1.02.powi(@scale), F64(@turn) / 10.0, F64(@shift.0) / 8.0, F64(@shift.1) / 8.0)
}

test "a chain does the first motion and then the second" (a: Numbers, b: Numbers, x: i16, y: i16) {
  (u, v) = a.motion().apply(F64(x), F64(y))
  expect is_near(a.motion().then(b.motion()).apply(F64(x), F64(y)), b.motion().apply(u, v))
}

test "the inverse takes each point back" (numbers: Numbers, x: i16, y: i16) {
  (u, v) = numbers.motion().apply(F64(x), F64(y))
  expect is_near(numbers.motion().inverse().apply(u, v), (F64(x), F64(y)))
}

test "turns add up without wrapping, and an inverse turns back by as much" {
  motion = Motion.new(1.0, 3.0, 0.0, 0.0)
  expect motion.then(motion).turn == 6.0 and motion.inverse().turn == -3.0
}

import ../tests/kit/patterns { terrain }
import ../tests/kit/pictures { Picture, draw, noise, pyramid_of }
import ./nearby

fn level_of(picture: Picture) -> Level { pyramid_of(picture, 1).levels[0] }

const lane = 21

fn place(x: F64, y: F64) -> Pairs {
  var places = Pairs {}
  places.set(lane, Pair { x, y })
  places
}

// One window, in that lane.
type Window { all: Windows }

fn window_at(picture: Picture, x: F64, y: F64) -> Window {
  var all = Windows.new()
  all.load(level_of(picture), place(x, y), lanes.only(lane))
  Window { all }
}

fn Window.texture(self) -> F64 { @all.texture[lane] }

fn Window.steepness(self) -> F64 { @all.steepness(lane) }

fn Window.compared(self, level: Level, x: F64, y: F64, purpose: Purpose) -> Windows {
  var all = @all
  all.compare(level, place(x, y), lanes.only(lane), purpose)
  all
}

fn Window.step(self, level: Level, x: F64, y: F64) -> (F64, F64) {
  step = @compared(level, x, y, :step).step(lane)
  expect @compared(level, x, y, :both).step(lane) == step
  (step.x, step.y)
}

fn Window.mismatch(self, level: Level, x: F64, y: F64) -> F64 {
  mismatch = @compared(level, x, y, :mismatch).mismatch(lane)
  expect @compared(level, x, y, :both).mismatch(lane) == mismatch
  mismatch
}

fn Window.similarity(self, level: Level, x: F64, y: F64) -> F64 {
  @all.similarities(level, place(x, y), lanes.only(lane))[lane]
}

// The brightness between pixels, where the outermost ones go on forever. The position is rounded to
// 256ths of a pixel, and each row's share is rounded down to 32nds of a gray level.
fn sample(picture: Picture, exact_x: F64, exact_y: F64) -> F64 {
  (x, y) = ((exact_x * 256.0).round() / 256.0, (exact_y * 256.0).round() / 256.0)
  var sum = 0.0
  for v in [y.floor(), y.floor() + 1.0] {
    var share = 0.0
    for u in [x.floor(), x.floor() + 1.0] {
      column = u.to_int_clamped(0, picture.width - 1)
      row = v.to_int_clamped(0, picture.height - 1)
      weight = (1.0 - (x - u).abs()) * (1.0 - (y - v).abs())
      share += weight * F64(picture.pixels[row * picture.width + column])
    }

    sum += (share * 32.0).floor() / 32.0
  }

  sum
}

// A window's samples, less their mean.
fn plain_window(picture: Picture, x: F64, y: F64) -> List<F64> {
  samples = List.filled_by(256, i => sample(picture, x + F64(i % 16) - 7.5, y + F64(i / 16) - 7.5))
  average = samples.sum() / 256.0
  samples.map(value => value - average)
}

fn minus_all(a: [F64], b: [F64]) -> List<F64> { List.filled_by(a.size, i => a[i] - b[i]) }

fn dot(a: [F64], b: [F64]) -> F64 { List.filled_by(a.size, i => a[i] * b[i]).sum() }

// Compares the window at (x, y) in the first picture with the one at (y, x) in the second.
fn expect_plain_answers(first: Picture, second: Picture, x: F64, y: F64) {
  across = minus_all(plain_window(first, x + 1.0, y), plain_window(first, x - 1.0, y))
  down = minus_all(plain_window(first, x, y + 1.0), plain_window(first, x, y - 1.0))
  (xx, xy, yy) = (dot(across, across) / 4.0, dot(across, down) / 4.0, dot(down, down) / 4.0)
  determinant = xx * yy - xy * xy
  weakest = (xx + yy) / 2.0 - max((xx + yy) * (xx + yy) / 4.0 - determinant, 0.0).sqrt()
  window = window_at(first, x, y)
  expect (window.texture() - weakest).abs() <= 0.01
  expect (window.steepness() - (xx + yy) / 256.0).abs() < 1e-9
  if weakest < 16.0 { return }

  (a, b) = (plain_window(first, x, y), plain_window(second, y, x))
  (error_x, error_y) = (dot(across, minus_all(a, b)) / 2.0, dot(down, minus_all(a, b)) / 2.0)
  (step_x, step_y) = window.step(level_of(second), y, x)
  expect (step_x - (yy * error_x - xy * error_y) / determinant).abs() < 1e-9
  expect (step_y - (xx * error_y - xy * error_x) / determinant).abs() < 1e-9

  mismatch = dot(minus_all(a, b), minus_all(a, b)) / 256.0
  expect (window.mismatch(level_of(second), y, x) - mismatch).abs() < 1e-9

  spread = (dot(a, a) * dot(b, b)).sqrt()
  correlation = if spread == 0.0 { 0.0 } else { dot(a, b) / spread }
  expect (window.similarity(level_of(second), y, x) - correlation).abs() < 1e-9
}

// In sevenths of a pixel, from 8 pixels before a 30 by 30 picture to 8 after it.
type Sevenths = Int where -56 <= it <= 259

test "a window agrees with plain least squares" (seed: u16, x: Sevenths, y: Sevenths) {
  (first, second) = (noise(30, 30, seed), noise(30, 30, Int(seed) + 1))
  expect_plain_answers(first, second, F64(x) / 7.0, F64(y) / 7.0)
}

test "a window can be flat and still have slopes along its rim" {
  expect_plain_answers(noise(30, 30, 13), noise(30, 30, 14), 249.0 / 7.0, -53.0 / 7.0)
}

test "the steepest checks don't overflow the sums, against their negative or against white" {
  checks = draw(30, 30, (x, y) => 255.0 * ((x / 2.0).floor() + (y / 2.0).floor()).floor_mod(2.0))
  expect_plain_answers(checks, Picture { ..checks, pixels: checks.pixels.map(p => ~p) }, 14.5, 14.5)
  expect_plain_answers(checks, draw(30, 30, (_, _) => 255.0), 14.5, 14.5)
}

fn expect_plain_mismatches(first: Picture, second: Picture, here: Pair, there: Pair) {
  wanted = plain_window(first, here.x.round(), here.y.round())
  for top, row in nearby.mismatches(level_of(first), level_of(second), here, there) {
    for left, mismatch in row[..7] {
      found = plain_window(second, there.x.round() + F64(left - 3), there.y.round() + F64(top - 3))
      errors = minus_all(wanted, found)
      expect (mismatch - dot(errors, errors) / 256.0).abs() < 1e-9
    }
  }
}

test "the mismatches nearby agree with plain ones" (
  seed: u16,
  from: (Sevenths, Sevenths),
  to: (Sevenths, Sevenths),
) {
  (first, second) = (noise(30, 30, seed), noise(30, 30, Int(seed) + 1))
  here = Pair { x: F64(from.0) / 7.0, y: F64(from.1) / 7.0 }
  there = each(here, Pair { x: F64(to.0) / 7.0, y: F64(to.1) / 7.0 })
  expect_plain_mismatches(first, second, here, there)
}

test "black against white doesn't overflow the mismatches nearby" {
  gray = each(0.0, 255.0)
  expect_plain_mismatches(
    draw(30, 30, (_, _) => gray),
    draw(30, 30, (_, _) => 255.0 - gray),
    Pair { x: 15.0, y: 15.0 },
    Pair { x: 15.0, y: 15.0 },
  )
}

test "a step points at the match, even in a brighter frame" {
  window = window_at(draw(40, 40, terrain), 20.0, 20.0)
  moved = draw(40, 40, (x, y) => terrain(x - 0.4, y + 0.3) + 30.0)
  (step_x, step_y) = window.step(level_of(moved), 20.0, 20.0)
  expect (step_x - 0.4).abs() < 0.1 and (step_y + 0.3).abs() < 0.1
}

test "a flat window has no texture, and is like nothing" {
  flat = draw(40, 40, (_, _) => 77.0)
  expect window_at(flat, 20.3, 20.6).texture() == 0.0
  expect window_at(flat, 20.3, 20.6).similarity(level_of(draw(40, 40, terrain)), 20.0, 20.0) == 0.0
}

import ./pictures { Picture, draw, noise, pyramid_of, terrain }

fn level_of(picture: Picture) -> Level { pyramid_of(picture, 1).levels[0] }

fn window_at(picture: Picture, x: F64, y: F64) -> Window {
  var window = Window.new()
  window.load(level_of(picture), x, y)
  window
}

// The brightness between pixels, where the outermost ones go on forever.
fn sample(picture: Picture, x: F64, y: F64) -> F64 {
  var sum = 0.0
  for v in [y.floor(), y.floor() + 1.0] {
    for u in [x.floor(), x.floor() + 1.0] {
      column = u.to_int_clamped(0, picture.width - 1)
      row = v.to_int_clamped(0, picture.height - 1)
      weight = (1.0 - (x - u).abs()) * (1.0 - (y - v).abs())
      sum += weight * F64(picture.pixels[row * picture.width + column])
    }
  }

  sum
}

// A window's samples, less their mean.
fn plain_window(picture: Picture, x: F64, y: F64) -> List<F64> {
  samples = List.filled_by(256, i => sample(picture, x + F64(i % 16) - 7.5, y + F64(i / 16) - 7.5))
  average = samples.sum() / 256.0
  samples.map(value => value - average)
}

fn minus(a: [F64], b: [F64]) -> List<F64> { List.filled_by(a.size, i => a[i] - b[i]) }

fn dot(a: [F64], b: [F64]) -> F64 { List.filled_by(a.size, i => a[i] * b[i]).sum() }

// In sevenths of a pixel, from 8 pixels before a 30 by 30 picture to 8 after it.
type Sevenths = Int where -56 <= it <= 259

test "a window agrees with plain least squares" (seed: u16, at: (Sevenths, Sevenths)) {
  (first, second) = (noise(30, 30, seed), noise(30, 30, Int(seed) + 1))
  (x, y) = (F64(at.0) / 7.0, F64(at.1) / 7.0)
  (x2, y2) = (y, x)
  across = minus(plain_window(first, x + 1.0, y), plain_window(first, x - 1.0, y)).map(n => n / 2.0)
  down = minus(plain_window(first, x, y + 1.0), plain_window(first, x, y - 1.0)).map(n => n / 2.0)
  (xx, xy, yy) = (dot(across, across), dot(across, down), dot(down, down))
  determinant = xx * yy - xy * xy

  // An F32 sum is good to a few parts in ten million of its largest term.
  window = window_at(first, x, y)
  weakest = (xx + yy) / 2.0 - max((xx + yy) * (xx + yy) / 4.0 - determinant, 0.0).sqrt()
  expect (window.texture() - weakest).abs() <= 0.01 + 1e-6 * (xx + yy)
  if weakest < 1000.0 { return }

  (a, b) = (plain_window(first, x, y), plain_window(second, x2, y2))
  (pull_x, pull_y) = (dot(across, minus(a, b)), dot(down, minus(a, b)))
  (step_x, step_y) = window.step(level_of(second), x2, y2)
  expect (step_x - (yy * pull_x - xy * pull_y) / determinant).abs() < 1e-3
  expect (step_y - (xx * pull_y - xy * pull_x) / determinant).abs() < 1e-3
  if dot(b, b) < 1000.0 { return }

  similarity = window.similarity(window_at(second, x2, y2))
  expect (similarity - dot(a, b) / (dot(a, a) * dot(b, b)).sqrt()).abs() < 1e-4
}

test "a step points at the match, even in a brighter frame" {
  window = window_at(draw(40, 40, terrain), 20.0, 20.0)
  moved = draw(40, 40, (x, y) => terrain(x - 0.4, y + 0.3) + 30.0)
  (step_x, step_y) = window.step(level_of(moved), 20.0, 20.0)
  expect (step_x - 0.4).abs() < 0.1 and (step_y + 0.3).abs() < 0.1
}

test "a flat window has no texture, and is like nothing" {
  flat = window_at(draw(40, 40, (_, _) => 77.0), 20.3, 20.6)
  expect flat.texture() == 0.0
  expect flat.similarity(window_at(draw(40, 40, terrain), 20.0, 20.0)) == 0.0
}

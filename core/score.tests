import ../tests/kit/patterns { in_square }
import ../tests/kit/pictures { draw, noise }

// The score of one pixel, straight from its definition.
fn plain_score(frame: Frame, x: Int, y: Int) -> F64 {
  if not (3 <= x < frame.width - 3 and 3 <= y < frame.height - 3) { return 0.0 }

  var xx = 0.0, xy = 0.0, yy = 0.0
  for v in y - 2..=y + 2 {
    for u in x - 2..=x + 2 {
      var slope_x = 0.0, slope_y = 0.0
      for (side, weight) in [(-1, 0.125), (0, 0.25), (1, 0.125)] {
        slope_x += weight * (F64(frame.pixel(u + 1, v + side)) - F64(frame.pixel(u - 1, v + side)))
        slope_y += weight * (F64(frame.pixel(u + side, v + 1)) - F64(frame.pixel(u + side, v - 1)))
      }

      xx += slope_x * slope_x / 25.0
      xy += slope_x * slope_y / 25.0
      yy += slope_y * slope_y / 25.0
    }
  }

  half_trace = (xx + yy) / 2.0
  half_trace - max(half_trace * half_trace - (xx * yy - xy * xy), 0.0).sqrt()
}

// An F32 keeps 24 bits of a sum that's at most 2 * 127.5^2 in the units of a score, so each
// rounding costs about 0.002.
fn agrees_with_plain(frame: Frame) -> Bool {
  scores = all(frame)
  for y in 0..frame.height {
    for x in 0..frame.width {
      if (F64(scores[y * frame.width + x]) - plain_score(frame, x, y)).abs() > 0.01 { return false }
    }
  }

  scores.size == frame.width * frame.height
}

type Width = Int where 1 <= it <= 80
type Height = Int where 1 <= it <= 16

test "scores agree with the plain definition" (width: Width, height: Height, seed: Int) {
  expect agrees_with_plain(noise(width, height, seed).frame())
}

test "the steepest stripes and checks don't overflow the sums" {
  (across, down) = each((1.0, 0.0), (0.0, 1.0), (1.0, 1.0), (1.0, -1.0))
  stripes = draw(70, 20, (x, y) => 255.0 * ((across * x + down * y) / 2.0).floor().floor_mod(2.0))
  checks = draw(70, 20, (x, y) => 255.0 * ((x / 2.0).floor() + (y / 2.0).floor()).floor_mod(2.0))
  expect agrees_with_plain(stripes.frame())
  expect agrees_with_plain(checks.frame())
}

test "a part of a larger picture is scored by its own pixels" {
  whole = noise(50, 20, 1)
  expect agrees_with_plain(Frame.with_stride(whole.pixels[107..], 37, 12, 50))
}

test "a square scores at its corners, and not on its sides or inside it" {
  scores = all(draw(40, 40, (x, y) => 100.0 * in_square(x, y, 9.5, 9.5, 20.0)).frame())
  expect scores[10 * 40 + 10] > 300.0
  expect scores[10 * 40 + 20] == 0.0
  expect scores[20 * 40 + 20] == 0.0
}

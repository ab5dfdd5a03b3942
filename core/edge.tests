import math { tau }
import ../tests/kit/patterns { in_square }
import ../tests/kit/pictures { draw }

// How far (x, y) is from the middle of a 7 by 7 picture, in the direction of an angle.
fn ahead(angle: F64, x: F64, y: F64) -> F64 { (x - 3.0) * angle.cos() + (y - 3.0) * angle.sin() }

test "a straight edge has one direction, wherever it is and however it's blurred" {
  blur = each(0.001, 1.0, 3.0)
  contrast = each(3.0, 255.0)
  for turn in 0..90 {
    for offset in -12..=12 {
      picture = draw(7, 7, (x, y) => {
        past_edge = ahead(tau * F64(turn) / 90.0, x, y) - F64(offset) / 3.0
        contrast * (0.5 + past_edge / blur).clamp(0.0, 1.0)
      })

      expect not has_two_directions(picture.frame(), 3, 3)
    }
  }
}

test "a right angle has two directions, however it's turned" {
  for turn in 0..72 {
    angle = tau * F64(turn) / 72.0
    picture = draw(7, 7, (x, y) => {
      200.0 * in_square(ahead(angle, x, y), ahead(angle + tau / 4.0, x, y), -1.0, -1.0, 20.0)
    })

    expect has_two_directions(picture.frame(), 3, 3)
  }
}

test "a flat picture has no direction" {
  expect not has_two_directions(draw(7, 7, (_, _) => 80.0).frame(), 3, 3)
}

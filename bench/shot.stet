// Makes up a hand-held shot of a collage of gray cards. It's mostly a shake with a slight roll. One
// stretch is nearly still, one is a pan, and in another an object crosses the view by itself.

import random
import ../demo/collage { Collage }

// The shot repeats its moves after this many frames, but never its noise.
const period = 100

// How far the collage goes on beyond each side of the first frame.
const leeway = 640

pub type Shot { width: Int, height: Int, collage: Collage }

pub fn Shot.new(width: Int, height: Int) -> Shot {
  Shot { width, height, collage: Collage.new(width + 2 * leeway, height + 2 * leeway) }
}

data Camera { x: F64, y: F64, roll: F64 }

// In each period, frames 20 to 35 are nearly still, and 50 to 65 pan by 30 pixels each. Every other
// pan goes back.
fn camera_at(number: Int) -> Camera {
  (t, phase) = (F64(number), number % period)
  shake = if 20 <= phase < 35 { 0.03 } else { 1.0 }
  panned = (phase - 50).clamp(0, 15)
  pan = 30.3 * F64(if number / period % 2 == 0 { panned } else { 15 - panned })
  Camera {
    x: pan + shake * (4.5 * (1.7 * t).sin() + 4.0 * (0.6 * t).sin()),
    y: shake * (5.0 * (1.1 * t).cos() + 1.5 * (2.3 * t).sin()),
    roll: shake * 0.002 * (0.7 * t).sin(),
  }
}

// Draws a frame, with fresh noise of about 2 gray levels.
pub fn Shot.draw(self, number: Int, edit pixels: [u8]) {
  camera = camera_at(number)
  (cos, sin) = (camera.roll.cos(), camera.roll.sin())
  (middle_x, middle_y) = (F64(@width) / 2.0, F64(@height) / 2.0)

  // The object is a square from the collage's top left, which takes a period to cross the view.
  side = F64(@height) / 4.0
  progress = F64(number % period) / F64(period)
  (left, top) = (progress * (F64(@width) + side) - side, middle_y - 0.9 * progress * side)

  pixels.parallel_chunks(@width, (start, edit row) => {
    y = F64(start / @width)
    var rng = random.new(number * @height + start / @width)
    for column, dice in rng.bytes(@width) {
      x = F64(column)
      gray = if left <= x < left + side and top <= y < top + side {
        @gray_at(x - left, y - top)
      } else {
        (u, v) = (x - middle_x, y - middle_y)
        @gray_at(
          F64(leeway) + middle_x + camera.x + u * cos - v * sin,
          F64(leeway) + middle_y + camera.y + u * sin + v * cos,
        )
      }

      noise = 0.3 * (F64(dice & 15) - F64(dice >> 4))
      row[column] = u8((gray + noise + 0.5).to_int_clamped(0, 255))
    }
  })
}

inline fn Shot.gray_at(self, x: F64, y: F64) -> F64 {
  (column, row) = (x.to_int_clamped(), y.to_int_clamped())
  @collage.gray_past(column, row, x - F64(column), y - F64(row))
}

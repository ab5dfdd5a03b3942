// Makes up a video: a hand-held camera drifts across a collage of gray cards.

import random
import ./collage { Collage }

// How far the camera can stray from the middle.
const leeway = 200

pub type Film { width: Int, height: Int, collage: Collage }

pub fn Film.new(width: Int, height: Int) -> Film {
  Film { width, height, collage: Collage.new(width + 2 * leeway, height + 2 * leeway) }
}

// Where the camera is in a frame, in pixels from the middle.
pub fn camera(number: Int) -> (F64, F64) {
  t = F64(number)
  (150.0 * (0.04 * t).sin() + 5.0 * (1.7 * t).sin(), 7.0 * (1.1 * t).cos())
}

// A frame's pixels, with a little noise.
pub fn Film.shoot(self, number: Int) -> List<u8> {
  (x, y) = camera(number)
  (left, top) = (leeway + x.floor().to_int_clamped(), leeway + y.floor().to_int_clamped())
  var rng = random.new(number)
  List.filled_by(@width * @height, i => {
    gray = @collage.gray_past(left + i % @width, top + i / @width, x - x.floor(), y - y.floor())
    u8((gray + 5.0 * rng.float()).to_int_clamped(0, 255))
  })
}

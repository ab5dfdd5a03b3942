// Makes up a video: a hand-held camera drifts across a collage of gray cards.

import random

// How far the camera can stray from the middle.
const leeway = 200

pub type Film { width: Int, height: Int, collage: List<u8> }

pub fn Film.new(width: Int, height: Int) -> Film {
  (across, down) = (width + 2 * leeway, height + 2 * leeway)
  var rng = random.new(1), collage = List.filled(across * down, u8(128))
  for _ in 0..across * down / 250 {
    (left, top, gray) = (rng.below(across), rng.below(down), u8(rng.between(20, 230)))
    right = min(left + rng.between(4, 40), across)
    for y in top..min(top + rng.between(4, 40), down) {
      collage[y * across + left..y * across + right].fill(gray)
    }
  }

  Film { width, height, collage }
}

// Where the camera is in a frame, in pixels from the middle.
pub fn camera(number: Int) -> (F64, F64) {
  t = F64(number)
  (150.0 * (0.04 * t).sin() + 5.0 * (1.7 * t).sin(), 7.0 * (1.1 * t).cos())
}

// A frame's pixels, with a little noise.
pub fn Film.shoot(self, number: Int) -> List<u8> {
  (x, y) = camera(number)
  stride = @width + 2 * leeway
  first = (leeway + y.floor().to_int_clamped()) * stride + leeway + x.floor().to_int_clamped()
  var rng = random.new(number)
  List.filled_by(@width * @height, i => {
    at = first + i / @width * stride + i % @width
    upper = blend(F64(@collage[at]), F64(@collage[at + 1]), x - x.floor())
    lower = blend(F64(@collage[at + stride]), F64(@collage[at + stride + 1]), x - x.floor())
    u8((blend(upper, lower, y - y.floor()) + 5.0 * rng.float()).to_int_clamped(0, 255))
  })
}

fn blend(from: F64, to: F64, share: F64) -> F64 { from + (to - from) * share }

// A collage of gray cards, for the demo and the benchmarks to point a camera at.

import random

pub type Collage { width: Int, pixels: List<u8> }

pub fn Collage.new(width: Int, height: Int) -> Collage {
  var rng = random.new(1), pixels = List.filled(width * height, u8(128))
  for _ in 0..width * height / 250 {
    (left, top, gray) = (rng.below(width), rng.below(height), u8(rng.between(20, 230)))
    right = min(left + rng.between(4, 40), width)
    for y in top..min(top + rng.between(4, 40), height) {
      pixels[y * width + left..y * width + right].fill(gray)
    }
  }

  Collage { width, pixels }
}

// The brightness at some fractions of the way from a pixel to the next ones.
pub inline fn Collage.gray_past(self, column: Int, row: Int, across: F64, down: F64) -> F64 {
  at = row * @width + column
  upper = blend(F64(@pixels[at]), F64(@pixels[at + 1]), across)
  lower = blend(F64(@pixels[at + @width]), F64(@pixels[at + @width + 1]), across)
  blend(upper, lower, down)
}

fn blend(from: F64, to: F64, share: F64) -> F64 { from + (to - from) * share }

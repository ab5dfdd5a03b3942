// Pictures that the tests draw.

import random
import ./frame { Frame }

pub data Picture { width: Int, height: Int, pixels: List<u8> }

pub fn Picture.frame(self) -> Frame {
  Frame.new(@pixels, @width, @height) catch e { panic("{e}") }
}

// Asks for the brightness at the center of each pixel, and rounds it as a camera would.
pub fn draw(width: Int, height: Int, brightness: fn(F64, F64) -> F64) -> Picture {
  var pixels = List<u8>()
  for y in 0..height {
    for x in 0..width {
      pixels.push(u8(brightness(F64(x), F64(y)).round().to_int_clamped(0, 255)))
    }
  }

  Picture { width, height, pixels }
}

pub fn noise(width: Int, height: Int, seed: Int) -> Picture {
  var rng = random.new(seed)
  Picture { width, height, pixels: rng.bytes(width * height) }
}

// How much of the pixel at (x, y) is covered by a square whose top left corner is (left, top).
pub fn in_square(x: F64, y: F64, left: F64, top: F64, side: F64) -> F64 {
  overlap(x, left, left + side) * overlap(y, top, top + side)
}

fn overlap(center: F64, from: F64, to: F64) -> F64 {
  max(min(center + 0.5, to) - max(center - 0.5, from), 0.0)
}

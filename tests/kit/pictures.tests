// Draws pictures for the tests, mostly of what patterns.tests has.

import corners { Frame, Motion }
import random
import ../../core/pyramid { Pyramid }
import ./patterns { blend, blended, terrain }

pub data Picture { width: Int, height: Int, pixels: List<u8> }

pub fn Picture.frame(self) -> Frame {
  Frame.new(@pixels, @width, @height) catch e { panic("{e}") }
}

// Asks for the brightness at the center of each pixel, and rounds it as a camera would.
pub fn draw(width: Int, height: Int, brightness: fn(F64, F64) -> F64) -> Picture {
  var pixels = List<u8>()
  for y in 0..height {
    for x in 0..width {
      pixels.push(u8(brightness(F64(x), F64(y)).round().to_int_clamped(0, 255)))
    }
  }

  Picture { width, height, pixels }
}

pub fn shift(x: F64, y: F64) -> Motion { Motion.new(1.0, 0.0, x, y) }

// Draws a pattern of whole gray levels.
pub fn picture_of(pattern: fn(Int, Int) -> Int, size: (Int, Int) = (640, 480)) -> Picture {
  (width, height) = size
  pixels = List.filled_by(width * height, i => u8(pattern(i % width, i / width)))
  Picture { width, height, pixels }
}

// Each pixel has the pattern's value at the place that the motion takes to it.
pub fn moved(
  pattern: fn(Int, Int) -> Int,
  motion: Motion,
  size: (Int, Int) = (640, 480),
) -> Picture {
  if motion.scale == 1.0 and motion.turn == 0.0 {
    return only_shifted(pattern, motion.shift_x, motion.shift_y, size)
  }

  (cos, sin) = (motion.turn.cos() / motion.scale, motion.turn.sin() / motion.scale)
  picture_of((column, row) => {
    (u, v) = (F64(column) - motion.shift_x, F64(row) - motion.shift_y)
    blended(pattern, u * cos + v * sin, v * cos - u * sin)
  }, size)
}

// After a mere shift, every pixel has the same shares of four of the pattern's values, so each
// value only has to be worked out once.
fn only_shifted(pattern: fn(Int, Int) -> Int, across: F64, down: F64, size: (Int, Int)) -> Picture {
  (right, lower) = (across.ceil().to_int_clamped(), down.ceil().to_int_clamped())
  canvas = Canvas.new(size.0 + 1, size.1 + 1, (x, y) => pattern(x - right, y - lower))
  picture_of((x, y) => {
    canvas.gray_past(x, y, F64(right) - across, F64(lower) - down).round().to_int_clamped()
  }, size)
}

// Has the pixels of `front` wherever the test passes.
pub fn overlaid(back: Picture, front: Picture, is_in_front: fn(Int, Int) -> Bool) -> Picture {
  pixels = List.filled_by(back.pixels.size, i => {
    if is_in_front(i % back.width, i / back.width) { front.pixels[i] } else { back.pixels[i] }
  })

  Picture { ..back, pixels }
}

pub fn noise(width: Int, height: Int, seed: Int) -> Picture {
  var rng = random.new(seed)
  Picture { width, height, pixels: rng.bytes(width * height) }
}

pub fn in_light(picture: Picture, percent: Int) -> Picture {
  Picture { ..picture, pixels: picture.pixels.map(gray => u8((percent * gray + 50) / 100)) }
}

pub fn with_noise(picture: Picture, level: Int, edit rng: random.Rng) -> Picture {
  pixels = picture.pixels.map(gray => u8((Int(gray) + rng.between(-level, level)).clamp(0, 255)))
  Picture { ..picture, pixels }
}

pub fn pyramid_of(picture: Picture, levels: Int = 5) -> Pyramid {
  var pyramid = Pyramid.new()
  pyramid.load(picture.frame(), levels)
  pyramid
}

// It has four corners.
pub fn bright_square(left: Int = 10) -> Picture {
  picture_of((x, y) => if left <= x < left + 30 and 15 <= y < 45 { 200 } else { 30 }, (64, 64))
}

// A view of the terrain, which has moved right and down by so many pixels.
pub fn moved_terrain(shift_x: F64, shift_y: F64) -> Picture {
  draw(160, 128, (x, y) => terrain(x - shift_x, y - shift_y))
}

// A picture that keeps its fractions of a gray level, so that small changes to it can add up.
pub data Canvas { width: Int, height: Int, grays: List<F64> }

pub fn Canvas.new(width: Int, height: Int, pattern: fn(Int, Int) -> Int) -> Canvas {
  grays = List.filled_by(width * height, i => F64(pattern(i % width, i / width)))
  Canvas { width, height, grays }
}

// Gives each pixel these shares of each of its neighbors. One beyond the border counts as the pixel
// itself.
pub fn Canvas.softened(self, across: F64, down: F64) -> Canvas {
  var grays = List<F64>()
  for y in 0..@height {
    (row, above, below) = (y * @width, max(y - 1, 0) * @width, min(y + 1, @height - 1) * @width)
    for x in 0..@width {
      grays.push(
        (1.0 - 2.0 * (across + down)) * @grays[row + x]
          + across * (@grays[row + max(x - 1, 0)] + @grays[row + min(x + 1, @width - 1)])
          + down * (@grays[above + x] + @grays[below + x])
      )
    }
  }

  Canvas { width: @width, height: @height, grays }
}

// Rounds some of the columns to whole gray levels. A half goes up, even if floats left it a hair
// short.
pub fn Canvas.columns(self, left: Int, width: Int) -> Picture {
  pixels = List.filled_by(width * @height, i => {
    u8((@grays[i / width * @width + left + i % width] + 0.500_000_001).to_int_clamped())
  })

  Picture { width, height: @height, pixels }
}

// The brightness anywhere between its pixels.
pub fn Canvas.gray_at(self, x: F64, y: F64) -> F64 {
  @gray_past(x.to_int_clamped(), y.to_int_clamped(), x - x.floor(), y - y.floor())
}

// The brightness at some fractions of the way from a pixel to the next ones.
fn Canvas.gray_past(self, x: Int, y: Int, across: F64, down: F64) -> F64 {
  blend((u, v) => @grays[(y + v) * @width + x + u], across, down)
}

// Smears each pixel evenly along a line, as a camera does that moves during an exposure. The pixels
// that are near the border are left as they are.
pub fn Canvas.streaked(self, length: F64, angle: F64) -> Canvas {
  (across, down) = (length * angle.cos() / 8.0, length * angle.sin() / 8.0)
  grays = List.filled_by(@grays.size, i => {
    (x, y) = (F64(i % @width), F64(i / @width))
    if min(min(x, F64(@width) - x), min(y, F64(@height) - y)) < length + 2.0 { return @grays[i] }
    var sum = 0.0
    for k in -4..=4 { sum += @gray_at(x + F64(k) * across, y + F64(k) * down) }
    sum / 9.0
  })

  Canvas { width: @width, height: @height, grays }
}

// A frame, and copies of it that are each half as wide and high as the last.

import ./frame { Frame }

// Each copy repeats its outermost pixels this far on every side, so that a window near the border
// is read like any other.
pub const border = 32

// A copy that's smaller than the window of a search would be mostly border.
const min_side = 16

pub type Stride = Int where 0 <= it < 1 << 25

// Pixel (x, y) of one level lies at (2x, 2y) in the level before it. A pixel is kept as its
// brightness less 128, since the processor multiplies signed bytes by unsigned weights.
pub type Level {
  pub readonly width: Int = 0,
  pub readonly height: Int = 0,
  pub readonly stride: Stride = 0,
  pub readonly pixels: List<i8> = [],
}

// Where pixel (x, y) is in `pixels`. It may be in the border.
pub inline fn Level.index(self, x: Int, y: Int) -> Int { (y + border) * @stride + x + border }

// Level 0 is the frame itself.
pub type Pyramid { pub readonly levels: List<Level> = [] }

pub fn Pyramid.new() -> Pyramid { Pyramid {} }

pub fn Pyramid.has_size_of(self, frame: Frame) -> Bool {
  @levels.first() is some(finest) and finest.width == frame.width and finest.height == frame.height
}

// Replaces the contents with a frame's, in the same memory where it can.
pub fn Pyramid.load(edit self, frame: Frame, max_levels: Int) {
  var count = 1, side: Int = min(frame.width, frame.height)
  while count < max_levels and half(side) >= min_side {
    side = half(side)
    count += 1
  }

  @levels.truncate(count)
  @levels.grow_to(count, Level {})
  @levels[0].copy_frame(frame)
  for at in 1..count { shrink(@levels[at - 1], edit @levels[at]) }
}

fn half(side: Int) -> Int { (side + 1) / 2 }

fn Level.copy_frame(edit self, frame: Frame) {
  @resize(frame.width, frame.height)
  for y in 0..@height {
    start = @index(0, y)
    center(frame.row(y), edit @pixels[start..start + @width])
  }

  @fill_border()
}

simd fn center(grays: [u8], edit row: [i8]) {
  require row.size == grays.size

  for x in 0..row.size { row[x] = i8(i16(grays[x]) - 128) }
}

// Blurs by 1 4 6 4 1 down and across, so that fine patterns don't turn into false coarse ones, and
// keeps every other pixel.
fn shrink(fine: Level, edit coarse: Level) {
  coarse.resize(half(fine.width), half(fine.height))
  var columns = List.filled(2 * coarse.width + 4, i16(0))
  for y in 0..coarse.height {
    blur_down(fine.pixels[fine.index(-2, 2 * y - 2)..], fine.stride, edit columns)
    start = coarse.index(0, y)
    end = start + coarse.width
    blur_across(columns, edit coarse.pixels[start..end])
  }

  coarse.fill_border()
}

simd fn blur_down(pixels: [i8], stride: Size, edit columns: [i16]) {
  require pixels.size >= 4 * stride + columns.size

  for x in 0..columns.size {
    outer = i16(pixels[x]) + i16(pixels[4 * stride + x])
    inner = i16(pixels[stride + x]) + i16(pixels[3 * stride + x])
    columns[x] = outer + 4 * inner + 6 * i16(pixels[2 * stride + x])
  }
}

// The weights come to 256, so the sum is from 256 * -128 to 256 * 127 + 128, and can't wrap.
simd fn blur_across(columns: [i16], edit row: [i8]) {
  require columns.size == 2 * row.size + 4

  for x in 0..row.size {
    outer = columns[2 * x] +% columns[2 * x + 4]
    inner = columns[2 * x + 1] +% columns[2 * x + 3]
    row[x] = i8((outer +% 4 *% inner +% 6 *% columns[2 * x + 2] +% 128) >> 8)
  }
}

fn Level.resize(edit self, width: Int, height: Int) {
  (@width, @height, @stride) = (width, height, width + 2 * border)
  size = @stride * (height + 2 * border)
  @pixels.truncate(size)
  @pixels.grow_to(size, 0)
}

fn Level.fill_border(edit self) {
  for y in 0..@height {
    start = @index(0, y)
    end = start + @width
    (first, last) = (@pixels[start], @pixels[end - 1])
    @pixels[start - border..start].fill(first)
    @pixels[end..end + border].fill(last)
  }

  for step in 1..=border {
    @copy_row(0, -step)
    @copy_row(@height - 1, @height - 1 + step)
  }
}

fn Level.copy_row(edit self, from: Int, to: Int) {
  @pixels.copy_items(@index(-border, from), @index(-border, to), @stride)
}

// A frame, and copies of it that are each half as wide and high as the last.

import ./frame { Frame, max_side }

// Each copy repeats its outermost pixels this far on every side, so that a window near the border
// is read like any other.
pub const border = 32

// A copy that's smaller than the window of a search would be mostly border.
const min_side = 16

// About how much of a level is a job for one core.
const band_bytes: Int = 32 * 1024

pub type Extent = Int where 0 <= it <= max_side
pub type Stride = Int where 0 <= it < 1 << 25

// Pixel (x, y) of one level lies at (2x, 2y) in the level before it. A pixel is kept as its
// brightness less 128, since the processor multiplies signed bytes by unsigned weights.
pub type Level {
  pub readonly width: Extent = 0,
  pub readonly height: Extent = 0,
  pub readonly stride: Stride = 0,
  pub readonly pixels: List<i8> = [],
}

pub const empty = Level {}

// Where pixel (x, y) is in `pixels`. It may be in the border.
pub inline fn Level.index(self, x: Int, y: Int) -> Int { (y + border) * @stride + x + border }

// The pixel at (x, y), for claims.
pub spec fn Level.pixel(self, x: Int, y: Int) -> Int {
  claim -128 <= result <= 127

  @pixels.get((y + border) * @stride + x + border) else 0
}

// Level 0 is the frame itself.
pub type Pyramid { pub readonly levels: List<Level> = [] }

pub fn Pyramid.new() -> Pyramid { Pyramid {} }

pub fn Pyramid.has_size_of(self, frame: Frame) -> Bool {
  @levels.first() is some(finest) and finest.width == frame.width and finest.height == frame.height
}

// Replaces the contents with a frame's, in the same memory where it can.
pub fn Pyramid.load(edit self, frame: Frame, max_levels: Int) {
  var count = 1, side: Int = min(frame.width, frame.height)
  while count < max_levels and half(side) >= min_side {
    side = half(side)
    count += 1
  }

  @levels.truncate(count)
  @levels.grow_to(count, Level {})
  @levels[0].copy_frame(frame)
  for at in 1..count { shrink(@levels[at - 1], edit @levels[at]) }
}

fn half(side: Int) -> Int { (side + 1) / 2 }

fn Level.copy_frame(edit self, frame: Frame) {
  @resize(frame.width, frame.height)
  @draw_bands((top, edit band) => {
    stride = stride_for(frame.width)
    for v in 0..band.size / stride {
      center(frame.row(top + v), edit band.chunk(v, stride)[border..border + frame.width])
    }
  })
}

// Has `draw` fill in bands of whole rows, on all cores, and adds the border. It's told the y of
// each band's first row.
fn Level.draw_bands(edit self, draw: pure fn(Int, edit [i8])) {
  (width, stride) = (@width, @stride)
  edit inner = @pixels[border * stride..(border + @height) * stride]
  inner.parallel_chunks(band_bytes.ceil_div(stride) * stride, (start, edit band) => {
    draw(start / stride, edit band)
    for v in 0..band.size / stride {
      edit row = band.chunk(v, stride)
      (first, last) = (row[border], row[border + width - 1])
      row[..border].copy_from([first; border])
      row[border + width..][..border].copy_from([last; border])
    }
  })

  for step in 1..=border {
    @copy_row(0, -step)
    @copy_row(@height - 1, @height - 1 + step)
  }
}

simd fn center(grays: [u8], edit row: [i8]) {
  require row.size == grays.size

  for x in 0..row.size { row[x] = i8(i16(grays[x]) - 128) }
}

// Blurs by 1 4 6 4 1 down and across, so that fine patterns don't turn into false coarse ones, and
// keeps every other pixel.
fn shrink(fine: Level, edit coarse: Level) {
  coarse.resize(half(fine.width), half(fine.height))
  (width, stride) = (coarse.width, coarse.stride)
  coarse.draw_bands((top, edit band) => {
    var columns = List.filled(2 * width + 4, i16(0))
    for v in 0..band.size / stride {
      blur_down(fine.pixels[fine.index(-2, 2 * (top + v) - 2)..], fine.stride, edit columns)
      blur_across(columns, edit band.chunk(v, stride)[border..border + width])
    }
  })
}

simd fn blur_down(pixels: [i8], stride: Size, edit columns: [i16]) {
  require pixels.size >= 4 * stride + columns.size

  for x in 0..columns.size {
    outer = i16(pixels[x]) + i16(pixels[4 * stride + x])
    inner = i16(pixels[stride + x]) + i16(pixels[3 * stride + x])
    columns[x] = outer + 4 * inner + 6 * i16(pixels[2 * stride + x])
  }
}

// The weights come to 256, so the sum is from 256 * -128 to 256 * 127 + 128, and can't wrap.
simd fn blur_across(columns: [i16], edit row: [i8]) {
  require columns.size == 2 * row.size + 4

  for x in 0..row.size {
    outer = columns[2 * x] +% columns[2 * x + 4]
    inner = columns[2 * x + 1] +% columns[2 * x + 3]
    row[x] = i8((outer +% 4 *% inner +% 6 *% columns[2 * x + 2] +% 128) >> 8)
  }
}

fn Level.resize(edit self, width: Int, height: Int) {
  (@width, @height, @stride) = (width, height, stride_for(width))
  size = @stride * (height + 2 * border)
  @pixels.truncate(size)
  @pixels.grow_to(size, 0)
}

// Rows that are a large power of two apart would compete for a few places in the cache.
fn stride_for(width: Int) -> Int {
  least = width + 2 * border
  if least % 512 == 0 { least + 64 } else { least }
}

fn Level.copy_row(edit self, from: Int, to: Int) {
  @pixels.copy_items(@index(-border, from), @index(-border, to), @stride)
}

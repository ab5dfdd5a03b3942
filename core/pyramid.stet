// A frame, and copies of it that are each half as wide and high as the last.

part pyramid_proof

import ./frame { Frame, Side, max_side }

// Each copy repeats its outermost pixels this far on every side, so that a window near the border
// is read like any other.
pub const border = 32

// A copy that's smaller than the window of a search would be mostly border.
const min_side = 16

// About how much of a level is a job for one core.
const band_bytes: Int = 32 * 1024

pub type Extent = Int where 0 <= it <= max_side
pub type Stride = Int where 0 <= it < 1 << 25

// Pixel (x, y) of one level lies at (2x, 2y) in the level before it. A pixel is kept as its
// brightness less 128, since the processor multiplies signed bytes by unsigned weights.
pub type Level {
  pub readonly width: Extent = 0,
  pub readonly height: Extent = 0,
  pub readonly stride: Stride = 0,
  pub readonly pixels: List<i8> = [],
}
  claim @width == 0
    or @stride >= @width + 2 * border and @pixels.size == @stride * (@height + 2 * border)

pub const empty = Level {}

// Where pixel (x, y) is in `pixels`. It may be in the border.
pub inline fn Level.index(self, x: Int, y: Int) -> Int { (y + border) * @stride + x + border }

// The pixel at (x, y), for claims.
pub spec fn Level.pixel(self, x: Int, y: Int) -> Int {
  claim -128 <= result <= 127

  @pixels.get((y + border) * @stride + x + border) else 0
}

// Level 0 is the frame itself.
pub type Pyramid { pub readonly levels: List<Level> = [] }

pub fn Pyramid.new() -> Pyramid { Pyramid {} }

pub fn Pyramid.has_size_of(self, frame: Frame) -> Bool {
  @levels.first() is some(finest) and finest.width == frame.width and finest.height == frame.height
}

// The levels are a frame and its coarse copies, and there are as many as were asked for and fit.
pub spec fn Pyramid.shows(self, frame: Frame, max_levels: Int) -> Bool {
  @levels.size == level_count(min(frame.width, frame.height), max_levels)
    and @levels[0].shows(:frame(frame))
    and every at in 1..@levels.size { @levels[at].shows(:finer(@levels[at - 1])) }
}

// It has the sizes that `load` gives it for some frame.
pub spec fn Pyramid.is_made_for(self, max_levels: Int) -> Bool {
  are_halvings(@levels)
    and @levels.size == level_count(min(@levels[0].width, @levels[0].height), max_levels)
}

// Each level is half the size of the one before, which is all that a search needs in order to stay
// within them.
pub spec fn are_halvings(levels: [Level]) -> Bool {
  1 <= levels.size <= max_count and every at, level in levels {
    level.width >= 1
      and level.height >= 1
      and level.width == halved(levels[0].width, at)
      and level.height == halved(levels[0].height, at)
  }
}

// That many take the largest frame down to `min_side`.
const max_count = 21

pub spec fn halved(side: Int, times: Int) -> Int {
  decreases times

  if times <= 0 { side } else { (halved(side, times - 1) + 1) / 2 }
}

spec fn level_count(side: Int, max_levels: Int) -> Int {
  decreases side
  claim result >= 1

  if max_levels <= 1 or side < 31 { 1 } else { 1 + level_count((side + 1) / 2, max_levels - 1) }
}

// Each pixel is the one that the source gives, and the border repeats the outermost ones.
spec fn Level.shows(self, source: Source) -> Bool {
  opaque

  @width == source.width() and @height == source.height() and every y in -border..@height + border {
    every x in -border..@width + border { @pixel(x, y) == source.nearest_pixel(x, y) }
  }
}

// What a level is drawn from.
type Source = frame(Frame) | finer(read Level)

fn Source.width(self) -> Extent {
  match self {
    :frame(frame) => frame.width
    :finer(fine) => half(fine.width)
  }
}

fn Source.height(self) -> Extent {
  match self {
    :frame(frame) => frame.height
    :finer(fine) => half(fine.height)
  }
}

spec fn Source.nearest_pixel(self, x: Int, y: Int) -> Int {
  @pixel(max(0, min(x, @width() - 1)), max(0, min(y, @height() - 1)))
}

// A coarse copy is blurred by 1 4 6 4 1 down and across, so that fine patterns don't turn into
// false coarse ones, and keeps every other pixel.
spec fn Source.pixel(self, x: Int, y: Int) -> Int {
  opaque

  match self {
    :frame(frame) => frame.gray(x, y) - 128
    :finer(fine) => (
      blur(
        fine.column(2 * x - 2, 2 * y),
        fine.column(2 * x - 1, 2 * y),
        fine.column(2 * x, 2 * y),
        fine.column(2 * x + 1, 2 * y),
        fine.column(2 * x + 2, 2 * y),
      ) + 128
    ) >> 8
  }
}

spec fn Level.column(self, x: Int, y: Int) -> Int {
  claim -16 * 128 <= result <= 16 * 127

  blur(@pixel(x, y - 2), @pixel(x, y - 1), @pixel(x, y), @pixel(x, y + 1), @pixel(x, y + 2))
}

spec fn blur(a: Int, b: Int, c: Int, d: Int, e: Int) -> Int { a + 4 * b + 6 * c + 4 * d + e }

// Replaces the contents with a frame's, in the same memory where it can.
pub fn Pyramid.load(edit self, frame: Frame, max_levels: Int) {
  claim never panics
  claim @shows(frame, max_levels)
  claim @is_made_for(max_levels) and @has_size_of(frame)

  var count = 1, side: Int = min(frame.width, frame.height)
  while count < max_levels and half(side) >= min_side {
    decreases side
    invariant count >= 1
      and count - 1 + level_count(side, max_levels - count + 1)
        == level_count(min(frame.width, frame.height), max_levels)

    side = half(side)
    count += 1
  }

  proof few_levels(min(frame.width, frame.height), max_levels, max_count)
  @levels.truncate(count)
  @levels.grow_to(count, Level {})
  @levels[0].draw(:frame(frame))
  for at in 1..count {
    invariant every done, level in @levels[..at] {
      level.width >= 1
        and level.height >= 1
        and level.width == halved(frame.width, done)
        and level.height == halved(frame.height, done)
    }

    shrink(@levels[at - 1], edit @levels[at])
  }
}

fn half(side: Int) -> Int { (side + 1) / 2 }

inline fn shrink(fine: Level, edit coarse: Level) { coarse.draw(:finer(fine)) }

// Fills in bands of whole rows, on all cores, and adds the rows of the border.
fn Level.draw(edit self, source: Source) {
  proved require source.width() > 0, source.height() > 0
  claim @shows(source) and @width == source.width() and @height == source.height()

  @resize(source.width(), source.height())
  (stride, height) = (@stride, @height)
  draw_bands(source, stride, edit @pixels[border * stride..(border + height) * stride])
  for step in 1..border + 1 {
    invariant @stride == stride
      and @height == height
      and @width == source.width()
      and @pixels.size == stride * (height + 2 * border)
    invariant every i in (border - step + 1) * stride..(border + height + step - 1) * stride {
      is_drawn(@pixels[i], source, stride, i - border * stride)
    }

    proof {
      rows_are_alike(source, stride, 0, -step)
      rows_are_alike(source, stride, height - 1, height - 1 + step)
    }

    @copy_row(0, -step)
    @copy_row(height - 1, height - 1 + step)
  }

  proof is_all_drawn(self, source)
}

fn draw_bands(source: Source, stride: Stride, edit rows: [i8]) {
  proved require source.width() > 0,
    stride >= source.width() + 2 * border,
    rows.size == source.height() * stride
  claim every i, byte in rows { is_drawn(byte, source, stride, i) }

  rows.parallel_chunks(band_bytes.ceil_div(stride) * stride, (start, edit band) => {
    draw_band(source, stride, start / stride, edit band)
  })
}

fn draw_band(source: Source, stride: Stride, top: Size, edit band: [i8]) {
  proved require source.width() > 0, stride >= source.width() + 2 * border
  proved require band.size % stride == 0, top + band.size / stride <= source.height()
  claim every i, byte in band { is_drawn(byte, source, stride, top * stride + i) }

  width = source.width()
  var columns = List.filled(if source is :finer(_) { 2 * width + 4 } else { 0 }, i16(0))
  for v in 0..band.size / stride {
    draw_row(source, top + v, edit columns, edit band.chunk(v, stride))
  }
}

// `columns` is room for a coarse copy's sums.
inline fn draw_row(source: Source, y: Int, edit columns: [i16], edit row: [i8]) {
  proved require source.width() > 0,
    row.size >= source.width() + 2 * border,
    0 <= y < source.height()
  proved require if source is :finer(_) { columns.size == 2 * source.width() + 4 }
  claim every i in 0..source.width() + 2 * border { row[i] == source.nearest_pixel(i - border, y) }

  width = source.width()
  match source {
    :frame(frame) => center(frame.row(y), edit row[border..border + width])
    :finer(fine) => {
      blur_down(fine.pixels[fine.index(-2, 2 * y - 2)..], fine.stride, edit columns)
      blur_across(columns, edit row[border..border + width])
    }
  }

  prove every x in 0..width { row[border + x] == source.pixel(x, y) }

  (first, last) = (row[border], row[border + width - 1])
  row[..border].copy_from([first; border])
  row[border + width..][..border].copy_from([last; border])
}

simd fn center(grays: [u8], edit row: [i8]) {
  require row.size == grays.size
  claim every x, gray in grays { row[x] == gray - 128 }

  for x in 0..row.size { row[x] = i8(i16(grays[x]) - 128) }
}

simd fn blur_down(pixels: [i8], stride: Size, edit columns: [i16]) {
  require pixels.size >= 4 * stride + columns.size
  claim every x, sum in columns {
    sum == blur(
      pixels[x],
      pixels[stride + x],
      pixels[2 * stride + x],
      pixels[3 * stride + x],
      pixels[4 * stride + x],
    )
  }

  for x in 0..columns.size {
    outer = i16(pixels[x]) + i16(pixels[4 * stride + x])
    inner = i16(pixels[stride + x]) + i16(pixels[3 * stride + x])
    columns[x] = outer + 4 * inner + 6 * i16(pixels[2 * stride + x])
  }
}

// The weights come to 256, so the sum is from 256 * -128 to 256 * 127 + 128, and can't wrap.
simd fn blur_across(columns: [i16], edit row: [i8]) {
  require columns.size == 2 * row.size + 4
  proved require every sum in columns { -16 * 128 <= sum <= 16 * 127 }
  claim every x, pixel in row {
    pixel
      == (
        blur(
          columns[2 * x],
          columns[2 * x + 1],
          columns[2 * x + 2],
          columns[2 * x + 3],
          columns[2 * x + 4],
        ) + 128
      ) >> 8
  }

  for x in 0..row.size {
    outer = columns[2 * x] +% columns[2 * x + 4]
    inner = columns[2 * x + 1] +% columns[2 * x + 3]
    row[x] = i8((outer +% 4 *% inner +% 6 *% columns[2 * x + 2] +% 128) >> 8)
  }
}

fn Level.resize(edit self, width: Side, height: Side) {
  claim @width == width and @height == height

  (@width, @height, @stride) = (width, height, stride_for(width))
  size = @stride * (height + 2 * border)
  @pixels.truncate(size)
  @pixels.grow_to(size, 0)
}

// Rows that are a large power of two apart would compete for a few places in the cache.
fn stride_for(width: Int) -> Int {
  least = width + 2 * border
  if least % 512 == 0 { least + 64 } else { least }
}

fn Level.copy_row(edit self, from: Int, to: Int) {
  spec start = (to + border) * old @stride
  claim @pixels.size == old @pixels.size and every i, byte in @pixels {
    byte == (old @pixels)[if start <= i < start + @stride { i + (from - to) * @stride } else { i }]
  }

  @pixels.copy_items(@index(-border, from), @index(-border, to), @stride)
}

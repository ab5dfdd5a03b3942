// A caller's picture, and positions in it.

// Keeps every position exact to far less than a thousandth of a pixel, and every index in an Int.
pub const max_side = 1 << 24

pub type Side = Int where 1 <= it <= max_side

// An 8-bit gray picture. It borrows its pixels.
pub type Frame { pixels: [u8], pub readonly width: Side, pub readonly height: Side, stride: Size }
  claim @stride * (@height - 1) + @width <= @pixels.size and @stride >= @width

// Why some bytes aren't a frame.
pub type FrameError =
  | bad_size(width: Int, height: Int)
  | short_stride(stride: Int, width: Int)
  | wrong_length(length: Int)

FrameError is Shown {
  fn text(self) -> Text {
    match self {
      :bad_size(width, height) => "a frame is {width} by {height}, but a side is 1 to {max_side}"
      :short_stride(stride, width) => "rows of {width} pixels can't be {stride} bytes apart"
      :wrong_length(length) => "{length} bytes is the wrong length for a frame of that size"
    }
  }
}

// Takes exactly `width * height` bytes, row by row from the top. Extra bytes are refused, because a
// color picture would otherwise be read as a scrambled gray one.
pub fn Frame.new(pixels: [u8], width: Int, height: Int) -> Frame fails FrameError {
  claim never panics
  claim succeeds == (is_size(width, height) and pixels.size == width * height)
  claim if succeeds { result.is_view_of(pixels, width, height, width) }

  frame = Frame.with_stride(pixels, width, height, width)
  if pixels.size != frame.width * frame.height { fail :wrong_length(pixels.size) }
  frame
}

// Takes rows that start `stride` bytes apart, as in a decoder's buffer or a part of a larger
// picture. Whatever lies between the rows or after the last one is ignored.
pub fn Frame.with_stride(pixels: [u8], width: Int, height: Int, stride: Int) -> Frame
    fails FrameError {
  claim never panics
  claim succeeds
    == (is_size(width, height) and stride >= width and stride * (height - 1) + width <= pixels.size)
  claim if succeeds { result.is_view_of(pixels, width, height, stride) }

  if not (1 <= width <= max_side and 1 <= height <= max_side) { fail :bad_size(width, height) }
  if stride < width { fail :short_stride(stride, width) }
  if i128(stride) * (height - 1) + width > pixels.size { fail :wrong_length(pixels.size) }

  // A frame of one row never uses its stride, which can then be any number.
  Frame { pixels, width, height, stride: if height == 1 { width } else { stride } }
}

spec fn is_size(width: Int, height: Int) -> Bool {
  1 <= width <= max_side and 1 <= height <= max_side
}

spec fn Frame.is_view_of(self, pixels: [u8], width: Int, height: Int, stride: Int) -> Bool {
  @width == width and @height == height and every y in 0..height {
    every x in 0..width {
      pixels.get(y * stride + x) is some(byte) and byte == @gray(x, y)
    }
  }
}

pub fn Frame.row(self, y: Int) -> [u8] {
  require 0 <= y < @height
  claim result.size == @width and every x in 0..@width { result[x] == @gray(x, y) }

  start = y * @stride
  @pixels[start..start + @width]
}

// The bytes from a pixel to the end of the frame, with whatever lies between the rows.
internal inline fn Frame.bytes_from(self, x: Int, y: Int) -> [u8] {
  proved require 0 <= x < @width, 0 <= y < @height
  claim never panics
  claim y == @height - 1 or result.size >= 2 * @width - x
  claim every k, byte in result { byte == @gray(x + k, y) }

  @pixels[y * @stride + x..]
}

pub fn Frame.pixel(self, x: Int, y: Int) -> u8 {
  require 0 <= x < @width, 0 <= y < @height
  claim never panics
  claim result == @gray(x, y)

  @pixels[y * @stride + x]
}

// The pixel at (x, y), for claims. Outside the frame it's some byte or other.
internal spec fn Frame.gray(self, x: Int, y: Int) -> Int {
  claim 0 <= result <= 255

  @pixels.get(y * @stride + x) else 0
}

pub type Coordinate = F64 where 0.0 <= it <= F64(max_side)

// A position in pixels. The center of the top left pixel is (0, 0), and y grows downward.
pub data Point { x: Coordinate, y: Coordinate }

pub fn Point.distance_to(self, other: Point) -> F64 {
  // The claims on spacing and on the backward check measure by this too, so it has its own.
  spec square = (@x - other.x) * (@x - other.x) + (@y - other.y) * (@y - other.y)
  claim result >= 0.0 and (result * result - square).abs() <= 1e-12 * square + 1e-24

  across = @x - other.x
  down = @y - other.y
  (across * across + down * down).sqrt()
}

const bytes: [u8] = [1, 2, 3, 4, 5, 6, 7, 8]

test "a packed frame is read row by row" {
  frame = Frame.new(bytes, 4, 2)
  expect frame.row(1) == [5, 6, 7, 8]
  expect frame.pixel(2, 0) == 3
}

test "a stride skips the bytes between rows, and the last row needs none after it" {
  frame = Frame.with_stride(bytes, 2, 3, 3)
  expect frame.row(1) == [4, 5]
  expect frame.pixel(1, 2) == 8
}

test "bytes that aren't a frame are refused" {
  expect Frame.new(bytes, 0, 8) fails :bad_size(0, 8)
  expect Frame.new(bytes, -4, -2) fails :bad_size(-4, -2)
  expect Frame.new(bytes, 3, 3) fails :wrong_length(8)
  expect Frame.new(bytes, 2, 2) fails :wrong_length(8)
  expect Frame.with_stride(bytes, 4, 2, 3) fails :short_stride(3, 4)
  expect Frame.with_stride(bytes, 4, 2, 5) fails :wrong_length(8)
  expect Frame.with_stride(bytes, 4, 3, Int.max_value()) fails :wrong_length(8)
}

test "every row of an accepted frame can be read" (width: Int, height: Int, stride: Int) {
  frame = Frame.with_stride(bytes, width, height, stride) catch _ { return }
  for y in 0..height { expect frame.row(y).size == width }
}

expect Point { x: 1.0, y: 6.0 }.distance_to(Point { x: 4.0, y: 2.0 }) == 5.0

test "a refusal says what's wrong" {
  expect "{FrameError.bad_size(0, 8)}" == "a frame is 0 by 8, but a side is 1 to 16777216"
  expect "{FrameError.short_stride(3, 4)}" == "rows of 4 pixels can't be 3 bytes apart"
  expect "{FrameError.wrong_length(8)}" == "8 bytes is the wrong length for a frame of that size"
}

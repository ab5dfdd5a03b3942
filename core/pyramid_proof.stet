// The steps that show that each byte of a level is drawn from the right pixels.

part of pyramid

// The byte that's `at` from the start of row 0 is right, unless it only pads a row.
spec fn is_drawn(byte: i8, source: Source, stride: Int, at: Int) -> Bool {
  opaque

  stride > 0
    and (at.floor_mod(stride) >= source.width() + 2 * border
      or byte == source.nearest_pixel(at.floor_mod(stride) - border, at.floor_div(stride)))
}

// A row of the border is the same as the nearest one inside.
proof fn rows_are_alike(source: Source, stride: Int, from: Int, to: Int) {
  require from == max(0, min(to, source.height() - 1))
  claim every i in to * stride..(to + 1) * stride {
    every byte: i8 {
      is_drawn(byte, source, stride, i) == is_drawn(byte, source, stride, i + (from - to) * stride)
    }
  }
}

proof fn is_all_drawn(level: Level, source: Source) {
  require level.width == source.width(), level.height == source.height(), level.width > 0
  require every i, byte in level.pixels {
    is_drawn(byte, source, level.stride, i - border * level.stride)
  }

  claim level.shows(source)
}

proof fn few_levels(side: Int, max_levels: Int, most: Int) {
  require 1 <= most <= max_count, side <= 8 << most
  decreases most
  claim level_count(side, max_levels) <= most

  if side >= 31 { few_levels((side + 1) / 2, max_levels - 1, most - 1) }
}

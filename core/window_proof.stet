// The steps that show that rounding a window's place keeps it within a level's border.

part of window

proof fn spots_are_near(spots: Spots, level: Level, places: Pairs, chosen: Lanes) {
  require are_near(level, places, chosen), identical(spots, Spots.new(places))
  claim every k in 0..lanes.count {
    if has(chosen, k) {
      is_on_axis(spots.corners.x[k], level.width) and is_on_axis(spots.corners.y[k], level.height)
    }
  } by {
    rounds_onto_axis(places.x[k], level.width)
    rounds_onto_axis(places.y[k], level.height)
  }
}

spec fn is_on_axis(corner: F64, size: Int) -> Bool {
  corner.to_int(-1 << 36, 1 << 36) is some(subpixels) and -18 <= subpixels >> 8 <= size + 2
}

proof fn rounds_onto_axis(place: F64, size: Extent) {
  require -9.0 <= place <= F64(size - 1) - -9.0
  claim is_on_axis(in_256ths(place - radius), size)
}

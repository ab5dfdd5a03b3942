// The parts of a picture that a caller wants no tracks in.

import ./frame { Point }

// It holds a point if left <= x < right and top <= y < bottom, so some hold none. It may reach any
// distance past the frame.
pub data Area { left: Int, top: Int, right: Int, bottom: Int }

// Whether any of the areas holds a point.
pub fn is_masked(mask: [Area], point: Point) -> Bool {
  claim never panics
  claim terminates
  claim result == is_in_any(mask, point)

  // The sides are whole numbers, so a point's fraction makes no difference.
  (x, y) = (point.x.to_int_clamped(), point.y.to_int_clamped())
  mask.any(area => area.left <= x < area.right and area.top <= y < area.bottom)
}

// A side that's too large for a float to hold exactly is still far past every point.
pub spec fn is_in_any(mask: [Area], point: Point) -> Bool {
  any area in mask {
    F64(area.left) <= point.x < F64(area.right) and F64(area.top) <= point.y < F64(area.bottom)
  }
}

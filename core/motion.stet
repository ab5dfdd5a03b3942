// How a whole scene moved from one frame to another.

import ./lanes { Pair }

// It takes (x, y) to
//
//   (scale (x cos turn - y sin turn) + shift_x, scale (x sin turn + y cos turn) + shift_y)
//
// The turn is in radians. Since y grows downward, one above 0 is clockwise.
pub type Motion {
  pub readonly scale: F64,
  pub readonly turn: F64,
  pub readonly shift_x: F64,
  pub readonly shift_y: F64,

  // These are kept because a motion is applied to every track.
  cos: F64,
  sin: F64,
}
  claim are_finite(@scale, @turn, @shift_x, @shift_y) and @scale > 0.0
  claim identical(@cos, @turn.cos_full_range()) and identical(@sin, @turn.sin_full_range())

Motion is Equal

// Why some numbers were refused, whether they were given or worked out.
pub type MotionError = not_finite | bad_scale(F64)

MotionError is Shown {
  fn text(self) -> Text {
    match self {
      :not_finite => "a motion only takes and gives finite numbers"
      :bad_scale(scale) => "a motion's scale is {scale}, but has to be above 0"
    }
  }
}

pub fn Motion.new(scale: F64, turn: F64, shift_x: F64, shift_y: F64) -> Motion fails MotionError {
  claim never panics
  claim terminates
  claim succeeds == (are_finite(scale, turn, shift_x, shift_y) and scale > 0.0)
  claim if succeeds {
    identical(
      (result.scale, result.turn, result.shift_x, result.shift_y),
      (scale, turn, shift_x, shift_y),
    )
  }

  if not [scale, turn, shift_x, shift_y].all(number => number.is_finite()) { fail :not_finite }
  if scale <= 0.0 { fail :bad_scale(scale) }
  Motion { scale, turn, shift_x, shift_y, cos: turn.cos_full_range(), sin: turn.sin_full_range() }
}

// Returns where it takes a point, which can be outside the frame.
pub fn Motion.apply(self, x: F64, y: F64) -> (F64, F64) fails MotionError {
  spec there = @by_formula(x, y)
  claim never panics
  claim terminates
  claim succeeds == (there.x.is_finite() and there.y.is_finite())
  claim if succeeds { identical(result, (there.x, there.y)) }

  place = @place_of(x, y)
  if not (place.x.is_finite() and place.y.is_finite()) { fail :not_finite }
  (place.x, place.y)
}

// Returns the motion that does this one and then the next.
pub fn Motion.then(self, next: Motion) -> Motion fails MotionError {
  claim never panics
  claim terminates

  shift = next.place_of(@shift_x, @shift_y)
  Motion.new(@scale * next.scale, @turn + next.turn, shift.x, shift.y)
}

// Returns the motion that undoes this one.
pub fn Motion.inverse(self) -> Motion fails MotionError {
  claim never panics
  claim terminates

  Motion.new(
    1.0 / @scale,
    -@turn,
    -(@shift_x * @cos + @shift_y * @sin) / @scale,
    (@shift_x * @sin - @shift_y * @cos) / @scale,
  )
}

// The same as `apply`, but its answer may not be finite.
internal inline fn Motion.place_of(self, x: F64, y: F64) -> Pair {
  claim identical(result, @by_formula(x, y))

  Pair {
    x: @scale * (x * @cos - y * @sin) + @shift_x,
    y: @scale * (x * @sin + y * @cos) + @shift_y,
  }
}

// Where it takes a point, going by just the four numbers that a caller can read.
internal spec fn Motion.by_formula(self, x: F64, y: F64) -> Pair {
  (cos, sin) = (@turn.cos_full_range(), @turn.sin_full_range())
  Pair { x: @scale * (x * cos - y * sin) + @shift_x, y: @scale * (x * sin + y * cos) + @shift_y }
}

spec fn are_finite(scale: F64, turn: F64, shift_x: F64, shift_y: F64) -> Bool {
  scale.is_finite() and turn.is_finite() and shift_x.is_finite() and shift_y.is_finite()
}

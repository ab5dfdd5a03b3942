// The 16 by 16 pixels around a point in each lane, and how they match another frame.
//
// Each call works on the lanes that it's given, whose places may be up to 9 pixels outside the
// level.

part window_proof

import ./lanes { Lane, Lanes, Numbers, Pair, Pairs, has }
import ./patch { Patch, Purpose, SlopeSums, Spot, Subpixels, Totals }
import ./planes { Square, around, is_near }
import ./pyramid { Extent, Level }
import ./rows { area }

// From a window's center to the centers of its outermost pixels.
pub const radius = 7.5

// A slope is kept as the difference between the samples on either side, which is 64 times as much.
const slope_scale: F64 = 64.0

pub type Windows {
  patches: [Patch; lanes.count],

  // What the last load found, and the last comparison.
  slopes: [SlopeSums; lanes.count] = [SlopeSums {}; lanes.count],
  errors: [Totals; lanes.count] = [patch.no_totals; lanes.count],

  // The slopes' means, and the sums of their products once the means are taken away. That makes a
  // match blind to a change in the overall brightness.
  mean_across: Numbers = lanes.zeros,
  mean_down: Numbers = lanes.zeros,
  xx: Numbers = lanes.zeros,
  xy: Numbers = lanes.zeros,
  yy: Numbers = lanes.zeros,
  step_scale: Numbers = lanes.zeros,

  // The sum of the squared slopes, in gray levels per pixel, in the direction where that's least.
  pub readonly texture: Numbers = lanes.zeros,
}

pub inline fn Windows.new() -> Windows { Windows { patches: [patch.blank; lanes.count] } }

// Takes the pixels around each place.
pub simd fn Windows.load(edit self, level: Level, places: Pairs, chosen: Lanes) {
  proved require are_near(level, places, chosen)
  claim never panics
  claim every k in 0..lanes.count {
    if has(chosen, k) {
      @is_ready(k, around(level, places.at(k)))
    } else {
      identical(@square(k), (old self).square(k))
    }
  }

  spots = Spots.new(places)
  proof spots_are_near(spots, level, places, chosen)
  lanes.visit(chosen, k => {
    invariant every j in 0..lanes.count {
      if has(chosen, j) and j < k {
        identical(@square(j), around(level, places.at(j))) and @slopes[j].are_of(@square(j))
      } else {
        identical(@square(j), (old self).square(j))
      }
    }

    @slopes[k] = @patches[k].load(level, spots.at(k))
  })

  for k in 0..lanes.count {
    invariant every j in 0..k {
      if has(chosen, j) { @is_ready(j, @square(j)) }
    }

    (@mean_across[k], @mean_down[k]) = (@slopes[k].x / area, @slopes[k].y / area)
    (xx, xy, yy) = @slopes[k].centered()
    (@xx[k], @xy[k], @yy[k]) = (xx, xy, yy)

    // The 2 is because the slopes are on twice the scale of the errors.
    @step_scale[k] = 2.0 / (xx * yy - xy * xy)
    gap = ((xx - yy) * (xx - yy) + 4.0 * xy * xy).sqrt()
    @texture[k] = (xx + yy - gap) / (2.0 * slope_scale * slope_scale)
  }
}

// The mean squared slope, in gray levels per pixel. It's about the mismatch of being a pixel out of
// place along each axis.
pub inline fn Windows.steepness(self, k: Lane) -> F64 {
  claim if @is_ready(k, @square(k)) { identical(result, @square(k).steepness()) }

  (@xx[k] + @yy[k]) / (area * slope_scale * slope_scale)
}

// Compares each window with a level, at its own place. The purpose says which of `step` and
// `mismatch` may be asked afterward.
pub simd fn Windows.compare(
  edit self,
  level: Level,
  places: Pairs,
  chosen: Lanes,
  purpose: Purpose,
) {
  proved require are_near(level, places, chosen)
  claim never panics
  claim every k in 0..lanes.count {
    if has(chosen, k) and purpose is :mismatch | :both {
      identical(@mismatch(k), @square(k).mismatch(around(level, places.at(k))))
    }
  }

  claim every k in 0..lanes.count {
    if has(chosen, k) and purpose is :step | :both and @is_ready(k, @square(k)) {
      identical(@step(k), @square(k).step(around(level, places.at(k))))
    }
  }

  claim every k in 0..lanes.count {
    if has(chosen, k) and purpose is :step_in_own_light and @is_ready(k, @square(k)) {
      identical(@step(k), @square(k).step_in_own_light(around(level, places.at(k))))
    }
  }

  claim every k in 0..lanes.count { has(chosen, k) or identical(@errors[k], (old @errors)[k]) }

  // Each purpose gets its own copy of the loop, with just the sums that it needs.
  match purpose {
    :step => @add_up_errors(level, places, chosen, :step)
    :mismatch => @add_up_errors(level, places, chosen, :mismatch)
    :both => @add_up_errors(level, places, chosen, :both)
    :step_in_own_light => @add_up_errors(level, places, chosen, :step_in_own_light)
  }
}

inline fn Windows.add_up_errors(
  edit self,
  level: Level,
  places: Pairs,
  chosen: Lanes,
  purpose: Purpose,
) {
  proved require are_near(level, places, chosen)
  claim never panics
  claim @has_compared(old self, level, places, chosen, purpose, lanes.count)

  spots = Spots.new(places)
  proof spots_are_near(spots, level, places, chosen)
  lanes.visit(chosen, k => {
    invariant @has_compared(old self, level, places, chosen, purpose, k)

    @errors[k] = @patches[k].errors(level, spots.at(k), purpose)
  })
}

// Estimates the way from where a window was compared to where it matches best (Lucas and Kanade).
// It has to have some texture.
pub inline fn Windows.step(self, k: Lane) -> Pair {
  error_x = @errors[k].by_across() - @errors[k].sum() * @mean_across[k]
  error_y = @errors[k].by_down() - @errors[k].sum() * @mean_down[k]
  Pair { x: @yy[k] * error_x - @xy[k] * error_y, y: @xx[k] * error_y - @xy[k] * error_x }.times(
    @step_scale[k]
  )
}

// How badly a window matched where it was compared: the variance of the difference, in gray levels
// squared.
pub inline fn Windows.mismatch(self, k: Lane) -> F64 { @errors[k].spread() / (area * 32.0 * 32.0) }

pub simd fn Windows.mismatches(edit self, level: Level, places: Pairs, chosen: Lanes) -> Numbers {
  proved require are_near(level, places, chosen)
  claim never panics
  claim every k in 0..lanes.count {
    if has(chosen, k) {
      identical(result[k], @square(k).mismatch(around(level, places.at(k))))
    }
  }

  @compare(level, places, chosen, :mismatch)
  var found = lanes.zeros
  for k in 0..lanes.count { found[k] = @mismatch(k) }
  found
}

// The correlation of each window with a level, at its own place.
pub simd fn Windows.similarities(self, level: Level, places: Pairs, chosen: Lanes) -> Numbers {
  proved require are_near(level, places, chosen)
  claim never panics
  claim every k in 0..lanes.count {
    if has(chosen, k) {
      identical(result[k], @square(k).similarity(around(level, places.at(k))))
    }
  }

  spots = Spots.new(places)
  proof spots_are_near(spots, level, places, chosen)
  var found = lanes.zeros
  lanes.visit(chosen, k => {
    invariant every j in 0..lanes.count {
      if has(chosen, j) and j < k {
        identical(found[j], @square(j).similarity(around(level, places.at(j))))
      }
    }

    found[k] = @patches[k].similarity(level, spots.at(k))
  })

  found
}

// Each window's top left sample, in whole 256ths of a pixel.
type Spots { corners: Pairs }

inline fn Spots.new(places: Pairs) -> Spots {
  claim every k in 0..lanes.count {
    identical(result.corners.x[k], in_256ths(places.x[k] - radius))
      and identical(result.corners.y[k], in_256ths(places.y[k] - radius))
  }

  var corners = Pairs {}
  corners.set_all(k => Pair {
    x: in_256ths(places.x[k] - radius),
    y: in_256ths(places.y[k] - radius),
  })

  Spots { corners }
}

inline fn in_256ths(pixels: F64) -> F64 { (256.0 * pixels).round_half_even() }

inline fn Spots.at(self, k: Lane) -> Spot {
  Spot { left: whole(@corners.x[k]), top: whole(@corners.y[k]) }
}

inline fn whole(number: F64) -> Subpixels {
  claim result == number.to_int_clamped()

  number.to_int(-1 << 36, 1 << 36) else panic("a window is far outside its frame")
}

// What follows are the terms that the claims use.

pub spec fn are_near(level: Level, places: Pairs, chosen: Lanes) -> Bool {
  every k in 0..lanes.count {
    if has(chosen, k) { is_near(level, places.at(k)) }
  }
}

// Where a lane's window was last loaded from.
pub spec fn Windows.square(self, k: Lane) -> Square { @patches[k].square }

// A lane has a window, and its measures. A load spoils those in the lanes that it isn't given.
pub spec fn Windows.is_ready(self, k: Lane, square: Square) -> Bool {
  identical(@square(k), square)
    and identical(@mean_across[k], square.mean_across())
    and identical(@mean_down[k], square.mean_down())
    and identical(@xx[k], square.xx())
    and identical(@xy[k], square.xy())
    and identical(@yy[k], square.yy())
    and identical(@step_scale[k], 2.0 / (square.xx() * square.yy() - square.xy() * square.xy()))
    and identical(@texture[k], square.texture())
}

// The chosen lanes before `end` have been compared, and the rest are as they were.
spec fn Windows.has_compared(
  self,
  before: Windows,
  level: Level,
  places: Pairs,
  chosen: Lanes,
  purpose: Purpose,
  end: Int,
) -> Bool {
  every k in 0..lanes.count {
    if has(chosen, k) and k < end {
      @errors[k].serve(purpose, @square(k), around(level, places.at(k)))
    } else {
      identical(@errors[k], before.errors[k])
    }
  }
}

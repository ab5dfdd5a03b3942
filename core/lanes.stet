// Lets many searches run side by side, one in each lane.
//
// Each step of a search has to wait for the one before. With other searches to work on meanwhile,
// the processor stays busy, and the arithmetic between the steps is done for all of them at once.

import masks

pub const count = 32

pub type Lane = Int where 0 <= it < count

// Some of the lanes, with a bit for each.
pub type Lanes = u32

pub inline fn only(lane: Lane) -> Lanes { u32(1) << lane }

pub inline fn has(lanes: Lanes, lane: Lane) -> Bool { lanes & only(lane) != 0 }

pub inline fn those(passes: fn(Lane) -> Bool) -> Lanes {
  claim every k in 0..count { has(result, k) == passes(k) }

  masks.bitmask_x32(k => passes(k))
}

pub inline fn visit(lanes: Lanes, action: fn(Int)) {
  var left = lanes
  while left != 0 {
    decreases left
    invariant every k in 0..count {
      has(left, k) == (has(lanes, k) and k >= left.trailing_zeros())
    }

    action(left.trailing_zeros())
    left &= left - 1
  }
}

// A number for each lane. One in a lane that isn't in use can be anything, even NaN.
pub type Numbers = [F64; count]

pub const zeros: Numbers = [0.0; count]

// A position or a shift in one level's pixels. Unlike a Point, it can be outside the frame.
pub data Pair { x: F64, y: F64 }

pub inline fn Pair.plus(self, other: Pair) -> Pair { Pair { x: @x + other.x, y: @y + other.y } }

pub inline fn Pair.minus(self, other: Pair) -> Pair { Pair { x: @x - other.x, y: @y - other.y } }

pub inline fn Pair.times(self, factor: F64) -> Pair { Pair { x: @x * factor, y: @y * factor } }

pub inline fn Pair.dot(self, other: Pair) -> F64 { @x * other.x + @y * other.y }

pub inline fn Pair.is_shorter_than(self, length: F64) -> Bool { @dot(self) < length * length }

// A Pair for each lane.
pub data Pairs { x: Numbers = [0.0; count], y: Numbers = [0.0; count] }

pub inline fn Pairs.at(self, lane: Lane) -> Pair { Pair { x: @x[lane], y: @y[lane] } }

pub inline fn Pairs.set(edit self, lane: Lane, pair: Pair) {
  (@x[lane], @y[lane]) = (pair.x, pair.y)
}

pub inline fn Pairs.set_all(edit self, pair_for: fn(Lane) -> Pair) {
  for k in 0..count { @set(k, pair_for(k)) }
}

pub inline fn Pairs.plus(self, other: Pairs) -> Pairs {
  claim every k in 0..count { identical(result.at(k), @at(k).plus(other.at(k))) }

  var sums = Pairs {}
  sums.set_all(k => @at(k).plus(other.at(k)))
  sums
}

pub inline fn Pairs.minus(self, other: Pairs) -> Pairs {
  claim every k in 0..count { identical(result.at(k), @at(k).minus(other.at(k))) }

  var differences = Pairs {}
  differences.set_all(k => @at(k).minus(other.at(k)))
  differences
}

pub inline fn Pairs.times(self, factor: F64) -> Pairs {
  claim every k in 0..count { identical(result.at(k), @at(k).times(factor)) }

  var products = Pairs {}
  products.set_all(k => @at(k).times(factor))
  products
}

// Copies just some of the lanes.
pub inline fn Pairs.take_from(edit self, other: Pairs, lanes: Lanes) {
  claim every k in 0..count {
    identical(@at(k), if has(lanes, k) { other.at(k) } else { (old self).at(k) })
  }

  for k in 0..count {
    @x[k] = if has(lanes, k) { other.x[k] } else { @x[k] }
    @y[k] = if has(lanes, k) { other.y[k] } else { @y[k] }
  }
}

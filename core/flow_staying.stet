// Takes a second look before a point is said to have left the frame.
//
// A search goes by differences in brightness, so a sudden change of light or focus can lead it out
// of view while the point stays where it was. On a fine weave, it can also take a look-alike that
// has left. So this starts from the places where a point that barely moved would be in plain view,
// and goes by correlation, which doesn't depend on the light.

part of flow

// The whole shifts within reach are tried first. Then the best one climbs by half pixels, three
// times in every direction. If it climbs well out of reach, or out of view, then the point has
// moved on, and the whole shift was only on the way to it.
const tried_side = 2 * reach + 1
const whole_count = tried_side * tried_side
const tried_count = whole_count + 3 * 9

// Pixel-wide detail correlates with itself by 0.75 after a move of half a pixel along each axis.
const min_staying_similarity = 0.7

// Plain view is 10 pixels from the border, and a whole shift can be half a pixel out.
const plain_margin = 9.5

// So can a climb, and then a point that has just left would seem to be 8 pixels in.
const staying_margin: F64 = radius + 1.0

// The lanes whose points look as if they're within reach of where they were, and in view.
pub simd fn still_in_view(
  from: Pyramid,
  to: Pyramid,
  origins: Pairs,
  chosen: Lanes,
  edit windows: Windows,
) -> Lanes {
  proved require are_alike(from.levels, to.levels), are_inside(from.levels[0], origins, chosen)
  claim never panics
  claim every k in 0..lanes.count {
    has(result, k) == (has(chosen, k) and is_still_in_view(from.levels, to.levels, origins.at(k)))
  }

  if chosen == 0 { return 0 }

  windows.load(from.levels[0], origins, chosen)
  near = likest_nearby(windows, to.levels[0], origins, chosen)
  near.found
    & ~overruled(from, to, origins, origins, near, Matches { ..near, found: 0 }, edit windows)
}

// Finds the shift at which each window correlates best, if that's about within reach, and in view.
simd fn likest_nearby(windows: Windows, level: Level, here: Pairs, chosen: Lanes) -> Matches {
  proved require level.width > 0, are_inside(level, here, chosen)
  claim never panics
  claim every k in 0..lanes.count {
    identical(
      result.at(k),
      if has(chosen, k) { staying_shift(windows.square(k), level, here.at(k)) } else { none },
    )
  }

  var shifts = Pairs {}, highest = lanes.zeros
  for number in 0..tried_count {
    invariant every k in 0..lanes.count {
      if has(chosen, k) {
        identical((shifts.at(k), highest[k]), likest(windows.square(k), level, here.at(k), number))
      }
    }

    var tried = Pairs {}
    tried.set_all(k => tried_shift(number, shifts.at(k)))
    there = here.plus(tried)
    allowed = chosen & inside(level, there, margin_of(number))
    similarities = windows.similarities(level, there, allowed)
    better = allowed & lanes.those(k => similarities[k] > highest[k])
    shifts.take_from(tried, better)
    for k in 0..lanes.count {
      if has(better, k) { highest[k] = similarities[k] }
    }
  }

  alike = chosen & lanes.those(k => highest[k] >= min_staying_similarity)
  Matches {
    shifts,
    found: alike
      & lanes.those(k => is_beside_reach(shifts.at(k)))
      & inside(level, here.plus(shifts), staying_margin),
  }
}

// The whole shifts go row by row, and so does each round of those around the best so far.
inline fn tried_shift(number: Size, best: Pair) -> Pair {
  if number < whole_count {
    return Pair { x: F64(number % tried_side - reach), y: F64(number / tried_side - reach) }
  }

  step = (number - whole_count) % 9
  best.plus(Pair { x: F64(step % 3 - 1), y: F64(step / 3 - 1) }.times(0.5))
}

// On thin lines, the correlation can peak most of a pixel from the true place.
inline fn is_beside_reach(shift: Pair) -> Bool {
  (shift.x.abs() <= F64(reach + 1)) & (shift.y.abs() <= F64(reach + 1))
}

// How far inside the frame a shift has to lead, to be tried.
inline fn margin_of(number: Size) -> F64 {
  if number < whole_count { plain_margin } else { 0.0 }
}

pub spec fn are_inside(level: Level, places: Pairs, chosen: Lanes) -> Bool {
  every k in 0..lanes.count {
    if has(chosen, k) { is_inside(level, places.at(k), 0.0) }
  }
}

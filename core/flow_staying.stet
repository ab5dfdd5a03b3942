// Takes a second look before a point is said to have left the frame.
//
// A search goes by differences in brightness, so a sudden change of light or focus can lead it out
// of view while the point stays where it was. A correlation doesn't depend on the light.

part of flow

// The shifts that are tried go a pixel beyond reach. If one of those is the best, then the point
// has moved on, and the places within reach are only on the way to it.
const tried_reach = reach + 1
const tried_side = 2 * tried_reach + 1
const tried_count = tried_side * tried_side

// Pixel-wide detail correlates with itself by 0.75 after a move of half a pixel along each axis.
const min_staying_similarity = 0.7

// A whole shift can be half a pixel out, so a point that has just left can seem to be 8 pixels in.
const staying_margin: F64 = radius + 1.0

// The lanes whose points look as if they're within reach of where they were, and in view.
pub simd fn still_in_view(
  from: Pyramid,
  to: Pyramid,
  origins: Pairs,
  chosen: Lanes,
  edit windows: Windows,
) -> Lanes {
  proved require are_alike(from.levels, to.levels), are_inside(from.levels[0], origins, chosen)
  claim never panics
  claim every k in 0..lanes.count {
    has(result, k) == (has(chosen, k) and is_still_in_view(from.levels, to.levels, origins.at(k)))
  }

  if chosen == 0 { return 0 }

  windows.load(from.levels[0], origins, chosen)
  near = likest_nearby(windows, to.levels[0], origins, chosen)
  near.found
    & ~overruled(from, to, origins, origins, near, Matches { ..near, found: 0 }, edit windows)
}

// Finds the whole shift at which each window correlates best, if that's within reach and in view.
simd fn likest_nearby(windows: Windows, level: Level, here: Pairs, chosen: Lanes) -> Matches {
  proved require level.width > 0, are_inside(level, here, chosen)
  claim never panics
  claim every k in 0..lanes.count {
    identical(
      result.at(k),
      if has(chosen, k) { staying_shift(windows.square(k), level, here.at(k)) } else { none },
    )
  }

  var shifts = Pairs {}, highest = lanes.zeros
  for number in 0..tried_count {
    invariant every k in 0..lanes.count {
      if has(chosen, k) {
        identical((shifts.at(k), highest[k]), likest(windows.square(k), level, here.at(k), number))
      }
    }

    tried = Pairs.filled(tried_shift(number))
    similarities = windows.similarities(level, here.plus(tried), chosen)
    shifts.take_from(tried, lanes.those(k => similarities[k] > highest[k]))
    for k in 0..lanes.count {
      if similarities[k] > highest[k] { highest[k] = similarities[k] }
    }
  }

  alike = chosen & lanes.those(k => highest[k] >= min_staying_similarity)
  Matches {
    shifts,
    found: alike & within_reach(shifts) & inside(level, here.plus(shifts), staying_margin),
  }
}

// They're numbered row by row.
inline fn tried_shift(number: Size) -> Pair {
  Pair { x: F64(number % tried_side - tried_reach), y: F64(number / tried_side - tried_reach) }
}

pub spec fn are_inside(level: Level, places: Pairs, chosen: Lanes) -> Bool {
  every k in 0..lanes.count {
    if has(chosen, k) { is_inside(level, places.at(k), 0.0) }
  }
}

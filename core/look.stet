// Remembers what a track's surroundings looked like, so that it can't creep onto something else.
//
// Whatever covers a point slowly, or fades in over it, leaves each frame much like the one before.
// So a track is also compared with an older look. A roll or a zoom spoils that match too, but
// turning or scaling the window mends it. No other warp is tried, since shifts and shears let most
// covers pass as well. A change of focus is mended by blurring whichever of the two is sharper.

import ./frame { Coordinate, Point }
import ./lanes { Pair }
import ./patch { Spot, Subpixels }
import ./planes { is_inside }
import ./pyramid { Extent, Level }
import ./rows { Samples, correlation }
import ./view { View }
import ./warp { best_warp, warped_view }
import ./window { radius }

// The samples are compared in every frame. The view is only needed once they stop matching.
pub type Look { pub readonly samples: Samples, view: View }

// A thing that's `altered` has turned, changed in size, or got softer or sharper, so far that it
// needs a new look.
pub type Likeness = same | altered | other

// A window around the place lies within the level.
pub spec fn is_in_view(level: Level, place: Point) -> Bool {
  level.width > 0 and is_inside(level, Pair { x: place.x, y: place.y }, radius)
}

pub simd fn Look.new(level: Level, place: Point) -> Look {
  proved require is_in_view(level, place)
  claim never panics
  claim terminates
  claim identical(result.samples, patch.samples(level, spot_of(level, place)))

  spot = spot_of(level, place)
  Look { samples: patch.samples(level, spot), view: View.new(level, spot) }
}

// Says whether what's around a place is what this is a look of.
pub simd fn Look.compare(self, level: Level, place: Point, min_similarity: F64) -> Likeness {
  proved require is_in_view(level, place)
  claim never panics
  claim terminates

  // So a look that still matches is never given up.
  claim (result == :same)
    == (correlation(@samples, patch.samples(level, spot_of(level, place))) >= min_similarity)

  spot = spot_of(level, place)
  similarity = correlation(@samples, patch.samples(level, spot))
  if similarity >= min_similarity { return :same }

  // Some warp or other improves any match a little, so it has to get halfway to a perfect one.
  goal = (min_similarity + 1.0) / 2.0
  (warp, warped_similarity) = best_warp(@samples, level, spot, similarity, goal)
  if warped_similarity >= goal { return :altered }

  // The warp may be real, or may only have been making up for a change of focus.
  is_refocused = @view.differs_only_in_focus(View.new(level, spot), min_similarity)
    or @view.differs_only_in_focus(warped_view(level, spot, warp.slight()), min_similarity)
  if is_refocused { :altered } else { :other }
}

// Where the window around a place starts.
pub inline fn spot_of(level: Level, place: Point) -> Spot {
  claim never panics
  claim terminates
  claim if is_in_view(level, place) { result.is_within(level) }
  claim if level.width > 0 and is_inside(level, Pair { x: place.x, y: place.y }, 0.0) {
    result.is_near(level)
  } by {
    starts_near_axis(place.x, level.width)
    starts_near_axis(place.y, level.height)
  }

  Spot { left: first_sample(place.x), top: first_sample(place.y) }
}

inline fn first_sample(middle: Coordinate) -> Subpixels {
  (256.0 * (middle - radius)).round_half_even().to_int_clamped()
}

proof fn starts_near_axis(middle: Coordinate, size: Extent) {
  require middle <= F64(size - 1)
  claim -18 <= first_sample(middle) >> 8 <= size + 2
}

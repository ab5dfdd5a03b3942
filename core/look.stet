// Remembers what a track's surroundings looked like, so that it can't creep onto something else.
//
// Whatever covers a point slowly, or fades in over it, leaves each frame much like the one before.
// So a track is also compared with an older look. A roll or a zoom spoils that match too, but
// turning or scaling the window mends it. No other warp is tried, since shifts and shears let most
// covers pass as well.

import ./frame { Coordinate, Point }
import ./lanes { Pair }
import ./patch { Spot, Subpixels }
import ./planes { is_inside }
import ./pyramid { Level }
import ./rows { Rows, area, depth, side }
import ./window { radius }

pub type Look { samples: Samples }

// They're laid out as rows.stet says.
type Samples = [Rows; depth]

// A thing that's `warped` has turned or changed in size so far that it needs a new look.
pub type Likeness = same | warped | other

// A window around the place lies within the level.
pub spec fn is_in_view(level: Level, place: Point) -> Bool {
  level.width > 0 and is_inside(level, Pair { x: place.x, y: place.y }, radius)
}

pub simd fn Look.new(level: Level, place: Point) -> Look {
  proved require is_in_view(level, place)
  claim never panics
  claim terminates

  Look { samples: patch.samples(level, spot_of(level, place)) }
}

// Says whether what's around a place is what this is a look of.
pub simd fn Look.compare(self, level: Level, place: Point, min_similarity: F64) -> Likeness {
  proved require is_in_view(level, place)
  claim never panics
  claim terminates

  spot = spot_of(level, place)
  similarity = @correlation(patch.samples(level, spot))
  if similarity >= min_similarity { return :same }

  // Some warp or other improves any match a little, so it has to get halfway to a perfect one.
  goal = (min_similarity + 1.0) / 2.0
  if @can_warp(level, spot, similarity, goal) { :warped } else { :other }
}

// For each pixel that a sample is from the window's middle, it's taken so many 128ths of a pixel
// farther out, and so many around.
type Warp { outward: Stretch = 0, around: Stretch = 0 }

const max_stretch = 72

type Stretch = Int where -max_stretch <= it <= max_stretch

// Climbs toward the best warp in ever smaller steps, until one reaches the goal.
simd fn Look.can_warp(self, level: Level, spot: Spot, unwarped: F64, goal: F64) -> Bool {
  proved require is_within(level, spot)
  claim never panics

  var warp = Warp {}, best = unwarped
  for size in [32, 16, 16, 8, 4] {
    for (outward, around) in [(0, size), (0, -size), (size, 0), (-size, 0)] {
      tried = Warp {
        outward: (warp.outward + outward).clamp(-max_stretch, max_stretch),
        around: (warp.around + around).clamp(-max_stretch, max_stretch),
      }

      similarity = @correlation(warped_samples(level, spot, tried))
      if similarity >= goal { return true }
      if similarity > best { (warp, best) = (tried, similarity) }
    }
  }

  false
}

inline fn warped_samples(level: Level, spot: Spot, warp: Warp) -> Samples {
  proved require is_within(level, spot)

  var samples = [rows.ones; depth]
  for v in 0..side {
    for u in 0..side {
      // These count half pixels from the middle.
      (across, down) = (2 * u + 1 - side, 2 * v + 1 - side)
      samples[v % depth][2 * u + v / depth] = sample(
        level,
        spot.left + 256 * u + warp.outward * across - warp.around * down,
        spot.top + 256 * v + warp.outward * down + warp.around * across,
      )
    }
  }

  samples
}

// The brightness at a place that's given in 256ths of a pixel, in 32nds of a gray level.
inline fn sample(level: Level, x: Int, y: Int) -> i16 {
  proved require level.width > 0
  proved require -16 <= x >> 8 <= level.width + 16, -16 <= y >> 8 <= level.height + 16
  claim never panics

  upper = level.index(x >> 8, y >> 8)
  lower = upper + level.stride
  blended = blend(
    blend(level.pixels[upper], level.pixels[upper + 1], x & 255),
    blend(level.pixels[lower], level.pixels[lower + 1], x & 255),
    y & 255,
  )

  i16(blended >> 11)
}

inline fn blend(from: Int, to: Int, share: Int) -> Int { (256 - share) * from + share * to }

// It's 1 if they differ only in brightness and contrast, and 0 if they have nothing in common or
// one is flat.
inline fn Look.correlation(self, seen: Samples) -> F64 {
  spread = covariance(@samples, @samples) * covariance(seen, seen)
  if spread == 0.0 { 0.0 } else { covariance(@samples, seen) / spread.sqrt() }
}

inline fn covariance(a: Samples, b: Samples) -> F64 {
  dot(a, b) - dot(a, [rows.ones; depth]) * dot(b, [rows.ones; depth]) / area
}

// rows.stet says why no column's sum wraps.
inline fn dot(a: Samples, b: Samples) -> F64 {
  var columns = rows.no_sums
  for v in 0..depth { rows.add_products(edit columns, a[v], b[v]) }
  F64(columns.sum(column => Int(column)))
}

spec fn is_within(level: Level, spot: Spot) -> Bool {
  level.width > 0
    and 0 <= spot.left <= 256 * (level.width - side)
    and 0 <= spot.top <= 256 * (level.height - side)
}

inline fn spot_of(level: Level, place: Point) -> Spot {
  proved require is_in_view(level, place)
  claim is_within(level, result)

  Spot { left: first_sample(place.x), top: first_sample(place.y) }
}

inline fn first_sample(middle: Coordinate) -> Subpixels {
  (256.0 * (middle - radius)).round_half_even().to_int_clamped()
}

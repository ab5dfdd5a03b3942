// Remembers what a track's surroundings looked like, so that it can't creep onto something else.
//
// Whatever covers a point slowly, or fades in over it, leaves each frame much like the one before.
// So a track is also compared with an older look. A roll or a zoom spoils that match too, but
// turning or scaling the window mends it. No other warp is tried, since shifts and shears let most
// covers pass as well. A change of focus is mended by blurring whichever of the two is sharper.
//
// Matching each frame to the one before also lets small errors add up, and a flickering light makes
// the same ones over and over. So a track that has slipped off its look is pulled back to it.

import ./frame { Coordinate, Point }
import ./lanes { Pair }
import ./options { Distance, Options }
import ./patch { Spot, Subpixels }
import ./planes { is_inside }
import ./pyramid { Level }
import ./rows { Samples, correlation, covariance, depth, side }
import ./view { View, margin, span }
import ./window { radius }

// The samples are compared in every frame. The view is only needed once they stop matching.
pub type Look { samples: Samples, view: View }

// A thing that's `altered` has turned, changed in size, or got softer or sharper, so far that it
// needs a new look.
pub type Likeness = same | altered | other

// A window around the place lies within the level.
pub spec fn is_in_view(level: Level, place: Point) -> Bool {
  level.width > 0 and is_inside(level, Pair { x: place.x, y: place.y }, radius)
}

pub simd fn Look.new(level: Level, place: Point) -> Look {
  proved require is_in_view(level, place)
  claim never panics
  claim terminates
  claim identical(result.samples, patch.samples(level, spot_of(level, place)))

  spot = spot_of(level, place)
  Look { samples: patch.samples(level, spot), view: View.new(level, spot) }
}

// Says whether what's around a place is what this is a look of.
pub simd fn Look.compare(self, level: Level, place: Point, min_similarity: F64) -> Likeness {
  proved require is_in_view(level, place)
  claim never panics
  claim terminates

  // So a look that still matches is never given up.
  claim (result == :same)
    == (correlation(@samples, patch.samples(level, spot_of(level, place))) >= min_similarity)

  spot = spot_of(level, place)
  similarity = correlation(@samples, patch.samples(level, spot))
  if similarity >= min_similarity { return :same }

  // Some warp or other improves any match a little, so it has to get halfway to a perfect one.
  goal = (min_similarity + 1.0) / 2.0
  (warp, warped_similarity) = @best_warp(level, spot, similarity, goal)
  if warped_similarity >= goal { return :altered }

  // The warp may be real, or may only have been making up for a change of focus.
  is_refocused = @view.differs_only_in_focus(View.new(level, spot), min_similarity)
    or @view.differs_only_in_focus(warped_view(level, spot, warp.slight()), min_similarity)
  if is_refocused { :altered } else { :other }
}

// A track is left alone while it's this near to where its look matches best, along an axis.
const leeway = 0.25

// How far a track is pulled at a time. It's slight, since it counts as part of the track's move.
pub data Pull { x: Nudge = 0.0, y: Nudge = 0.0 }

type Nudge = F64 where -max_nudge <= it <= max_nudge

const max_nudge = 0.15

// Pulls toward where the look matches best, whatever the brightness and the contrast are.
pub simd fn Look.pull(self, level: Level, place: Point, options: Options) -> Pull {
  proved require level.width > 0, is_inside(level, Pair { x: place.x, y: place.y }, 0.0)
  claim never panics
  claim terminates
  claim result.x.abs() <= options.max_return_error / 3.0
  claim result.y.abs() <= options.max_return_error / 3.0

  var window = copy patch.blank
  _ = window.load(level, spot_in_frame(level, place))
  (seen, across, down) = (window.brightness, window.across, window.down)

  // Once a thing has turned or is partly covered, its look would pull the wrong way.
  if correlation(@samples, seen) < (options.min_similarity + 3.0) / 4.0 { return Pull {} }

  gain = (covariance(seen, seen) / covariance(@samples, @samples)).sqrt()
  along_x = gain * covariance(@samples, across) - covariance(seen, across)
  along_y = gain * covariance(@samples, down) - covariance(seen, down)
  (xx, xy, yy) = (covariance(across, across), covariance(across, down), covariance(down, down))
  scale = 2.0 / (xx * yy - xy * xy)
  Pull {
    x: nudge((yy * along_x - xy * along_y) * scale, options.max_return_error),
    y: nudge((xx * along_y - xy * along_x) * scale, options.max_return_error),
  }
}

// It leaves the backward check most of its room. A window with no texture gives NaN, and so 0.
fn nudge(offset: F64, max_return_error: Distance) -> Nudge {
  claim never panics
  claim terminates
  claim result.abs() <= max_return_error / 3.0

  most = min(max_nudge, max_return_error / 3.0)
  if offset > leeway {
    min(offset - leeway, most)
  } else if offset < -leeway {
    max(offset + leeway, -most)
  } else {
    0.0
  }
}

// For each pixel that a sample is from the window's middle, it's taken so many 128ths of a pixel
// farther out, and so many around.
type Warp { outward: Stretch = 0, around: Stretch = 0 }

const max_stretch = 72

// Enlarging a window smooths it. With a larger warp, that and a blur would let more covers pass.
const max_blurred_stretch = 24

type Stretch = Int where -max_stretch <= it <= max_stretch

fn Warp.slight(self) -> Warp {
  Warp {
    outward: @outward.clamp(-max_blurred_stretch, max_blurred_stretch),
    around: @around.clamp(-max_blurred_stretch, max_blurred_stretch),
  }
}

// Climbs toward the best warp in ever smaller steps, until one reaches the goal. Returns the best
// that it found, and its correlation.
simd fn Look.best_warp(self, level: Level, spot: Spot, unwarped: F64, goal: F64) -> (Warp, F64) {
  proved require spot.is_within(level)
  claim never panics

  var warp = Warp {}, best = unwarped
  for size in [32, 16, 16, 8, 4] {
    for (outward, around) in [(0, size), (0, -size), (size, 0), (-size, 0)] {
      tried = Warp {
        outward: (warp.outward + outward).clamp(-max_stretch, max_stretch),
        around: (warp.around + around).clamp(-max_stretch, max_stretch),
      }

      similarity = correlation(@samples, warped_samples(level, spot, tried))
      if similarity >= goal { return (tried, similarity) }
      if similarity > best { (warp, best) = (tried, similarity) }
    }
  }

  (warp, best)
}

inline fn warped_samples(level: Level, spot: Spot, warp: Warp) -> Samples {
  proved require spot.is_within(level)

  var samples = [rows.ones; depth]
  for v in 0..side {
    for u in 0..side {
      samples[v % depth][2 * u + v / depth] = warp.sample(level, spot, u, v)
    }
  }

  samples
}

fn warped_view(level: Level, spot: Spot, warp: Warp) -> View {
  proved require spot.is_within(level)
  claim never panics

  var samples = [[i16(0); span]; span]
  for v in 0..span {
    for u in 0..span {
      samples[v][u] = warp.sample(level, spot, u - margin, v - margin)
    }
  }

  View { samples }
}

// What's in a column and a row of the warped window, or of the margin around it.
inline fn Warp.sample(self, level: Level, spot: Spot, u: Int, v: Int) -> i16 {
  proved require spot.is_within(level)
  proved require -margin <= u < side + margin, -margin <= v < side + margin
  claim never panics

  // These count half pixels from the middle.
  (across, down) = (2 * u + 1 - side, 2 * v + 1 - side)
  brightness_at(
    level,
    spot.left + 256 * u + @outward * across - @around * down,
    spot.top + 256 * v + @outward * down + @around * across,
  )
}

// The brightness at a place that's given in 256ths of a pixel, in 32nds of a gray level.
inline fn brightness_at(level: Level, x: Int, y: Int) -> i16 {
  proved require level.width > 0
  proved require -20 <= x >> 8 <= level.width + 20, -20 <= y >> 8 <= level.height + 20
  claim never panics

  upper = level.index(x >> 8, y >> 8)
  lower = upper + level.stride
  blended = blend(
    blend(level.pixels[upper], level.pixels[upper + 1], x & 255),
    blend(level.pixels[lower], level.pixels[lower + 1], x & 255),
    y & 255,
  )

  i16(blended >> 11)
}

inline fn blend(from: Int, to: Int, share: Int) -> Int { (256 - share) * from + share * to }

inline fn spot_of(level: Level, place: Point) -> Spot {
  proved require is_in_view(level, place)
  claim result.is_within(level)

  Spot { left: first_sample(place.x), top: first_sample(place.y) }
}

fn spot_in_frame(level: Level, place: Point) -> Spot {
  proved require level.width > 0, is_inside(level, Pair { x: place.x, y: place.y }, 0.0)
  claim never panics
  claim terminates
  claim result.is_near(level)

  Spot { left: first_sample(place.x), top: first_sample(place.y) }
}

inline fn first_sample(middle: Coordinate) -> Subpixels {
  (256.0 * (middle - radius)).round_half_even().to_int_clamped()
}

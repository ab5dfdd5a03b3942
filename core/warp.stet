// Turns and scales a window, to match a look that was taken before a roll or a zoom.

import ./patch { Spot }
import ./pyramid { Level }
import ./rows { Samples, correlation, depth, side }
import ./view { View, margin, span }

// For each pixel that a sample is from the window's middle, it's taken so many 128ths of a pixel
// farther out, and so many around.
pub type Warp { outward: Stretch = 0, around: Stretch = 0 }

const max_stretch = 72

// Enlarging a window smooths it. With a larger warp, that and a blur would let more covers pass.
const max_blurred_stretch = 24

type Stretch = Int where -max_stretch <= it <= max_stretch

pub fn Warp.slight(self) -> Warp {
  Warp {
    outward: @outward.clamp(-max_blurred_stretch, max_blurred_stretch),
    around: @around.clamp(-max_blurred_stretch, max_blurred_stretch),
  }
}

// Climbs toward the best warp in ever smaller steps, until one reaches the goal. Returns the best
// that it found, and its correlation with the target.
pub simd fn best_warp(
  target: Samples,
  level: Level,
  spot: Spot,
  unwarped: F64,
  goal: F64,
) -> (Warp, F64) {
  proved require spot.is_within(level)
  claim never panics

  var warp = Warp {}, best = unwarped
  for size in [32, 16, 16, 8, 4] {
    for (outward, around) in [(0, size), (0, -size), (size, 0), (-size, 0)] {
      tried = Warp {
        outward: (warp.outward + outward).clamp(-max_stretch, max_stretch),
        around: (warp.around + around).clamp(-max_stretch, max_stretch),
      }

      similarity = correlation(target, warped_samples(level, spot, tried))
      if similarity >= goal { return (tried, similarity) }
      if similarity > best { (warp, best) = (tried, similarity) }
    }
  }

  (warp, best)
}

inline fn warped_samples(level: Level, spot: Spot, warp: Warp) -> Samples {
  proved require spot.is_within(level)

  var samples = [rows.ones; depth]
  for v in 0..side {
    for u in 0..side {
      samples[v % depth][2 * u + v / depth] = warp.sample(level, spot, u, v)
    }
  }

  samples
}

pub fn warped_view(level: Level, spot: Spot, warp: Warp) -> View {
  proved require spot.is_within(level)
  claim never panics

  var samples = [[i16(0); span]; span]
  for v in 0..span {
    for u in 0..span {
      samples[v][u] = warp.sample(level, spot, u - margin, v - margin)
    }
  }

  View { samples }
}

// What's in a column and a row of the warped window, or of the margin around it.
inline fn Warp.sample(self, level: Level, spot: Spot, u: Int, v: Int) -> i16 {
  proved require spot.is_within(level)
  proved require -margin <= u < side + margin, -margin <= v < side + margin
  claim never panics

  // These count half pixels from the middle.
  (across, down) = (2 * u + 1 - side, 2 * v + 1 - side)
  brightness_at(
    level,
    spot.left + 256 * u + @outward * across - @around * down,
    spot.top + 256 * v + @outward * down + @around * across,
  )
}

// The brightness at a place that's given in 256ths of a pixel, in 32nds of a gray level.
inline fn brightness_at(level: Level, x: Int, y: Int) -> i16 {
  proved require level.width > 0
  proved require -20 <= x >> 8 <= level.width + 20, -20 <= y >> 8 <= level.height + 20
  claim never panics

  upper = level.index(x >> 8, y >> 8)
  lower = upper + level.stride
  blended = blend(
    blend(level.pixels[upper], level.pixels[upper + 1], x & 255),
    blend(level.pixels[lower], level.pixels[lower + 1], x & 255),
    y & 255,
  )

  i16(blended >> 11)
}

inline fn blend(from: Int, to: Int, share: Int) -> Int { (256 - share) * from + share * to }

// Pulls a track that has slipped back toward where its look matches best.
//
// Matching each frame to the one before lets small errors add up, and a flickering light makes the
// same ones over and over.

import ./frame { Point }
import ./lanes { Pair }
import ./look { Look, spot_of }
import ./options { Distance, Options }
import ./patch
import ./planes { is_inside }
import ./pyramid { Level }
import ./rows { Samples, area, correlation, covariance, depth, dot, ones }

// A track is left alone while it's this near to where its look matches best, along an axis.
const leeway = 0.25

// How far a track is pulled at a time. It's slight, since it counts as part of the track's move.
pub data Pull { x: Nudge = 0.0, y: Nudge = 0.0 }

type Nudge = F64 where -max_nudge <= it <= max_nudge

const max_nudge = 0.15

// Pulls toward where the look matches best, whatever the brightness and the contrast are.
pub simd fn Pull.toward(look: Look, level: Level, place: Point, options: Options) -> Pull {
  proved require level.width > 0, is_inside(level, Pair { x: place.x, y: place.y }, 0.0)
  claim never panics
  claim terminates
  claim result.x.abs() <= options.max_return_error / 3.0
  claim result.y.abs() <= options.max_return_error / 3.0

  // The look is seldom in the cache, so it's faster to start on it before the window.
  look_spread = covariance(look.samples, look.samples)
  var window = copy patch.blank
  slopes = window.load(level, spot_of(level, place))
  (seen, across, down) = (window.brightness, window.across, window.down)

  // Once a thing has turned or is partly covered, its look would pull the wrong way.
  if correlation(look.samples, seen) < (options.min_similarity + 3.0) / 4.0 { return Pull {} }

  gain = (covariance(seen, seen) / look_spread).sqrt()
  along_x = gain * along(look.samples, across, slopes.x) - along(seen, across, slopes.x)
  along_y = gain * along(look.samples, down, slopes.y) - along(seen, down, slopes.y)
  (xx, xy, yy) = slopes.centered()
  scale = 2.0 / (xx * yy - xy * xy)
  Pull {
    x: nudge((yy * along_x - xy * along_y) * scale, options.max_return_error),
    y: nudge((xx * along_y - xy * along_x) * scale, options.max_return_error),
  }
}

// The covariance of some samples with a slope whose sum is known.
inline fn along(samples: Samples, slope: Samples, slope_sum: F64) -> F64 {
  dot(samples, slope) - dot(samples, [ones; depth]) * slope_sum / area
}

// It leaves the backward check most of its room. A window with no texture gives NaN, and so 0.
fn nudge(offset: F64, max_return_error: Distance) -> Nudge {
  claim never panics
  claim terminates
  claim result.abs() <= max_return_error / 3.0

  most = min(max_nudge, max_return_error / 3.0)
  if offset > leeway {
    min(offset - leeway, most)
  } else if offset < -leeway {
    max(offset + leeway, -most)
  } else {
    0.0
  }
}

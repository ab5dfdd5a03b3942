// Chooses well-spaced corners among the peaks of the score.

import ./edge
import ./frame { Frame, Point }
import ./score { Peak }
import ./spacing { Grid }

// A new corner is this far from every border, so that the window that follows it fits in the frame
// with a little to spare.
pub const margin = 10

// `score` is the mean squared slope of the brightness around it, in its weakest direction.
pub data Corner { position: Point, score: F32 }

// Returns the corners that fit among the points that are `taken`, strongest first, and adds them to
// those. The spacing is the grid's `max_distance`. Of two that tie, the upper or left one wins.
pub fn fill(frame: Frame, min_score: F32, edit taken: Grid) -> List<Corner> {
  spacing = F64(taken.max_distance)

  // Once a video is under way, most peaks are beside a track, and needn't be sorted.
  var peaks = score.peaks(frame, min_score, margin)
  peaks.retain(peak => taken.is_clear(position_of(peak), spacing))
  peaks.sort_by_int(peak => -Int(peak.score.ordered_bits()))

  var corners = List<Corner>()
  for peak in peaks {
    position = position_of(peak)
    if taken.is_clear(position, spacing) and edge.has_two_directions(frame, peak.x, peak.y) {
      taken.add(position)
      corners.push(Corner { position, score: peak.score })
    }
  }

  corners
}

fn position_of(peak: Peak) -> Point { Point { x: F64(peak.x), y: F64(peak.y) } }

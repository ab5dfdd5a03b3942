// Chooses well-spaced corners among the peaks of the score.

import ./edge { Direction }
import ./frame { Frame, Point, Side }
import ./score { Peak, reach }
import ./spacing { Grid }

// A new corner is this far from every border, so that the window that follows it fits in the frame
// with a little to spare.
pub const margin = 10

// `score` is the mean squared slope of the brightness around it, in its weakest direction.
pub data Corner { position: Point, score: F32 }

// Returns the corners that fit among the points that are `taken`, strongest first, and adds them to
// those. The spacing is the grid's `max_distance`. Of two that tie, the upper or left one wins.
pub fn fill(frame: Frame, min_score: F32, edit taken: Grid) -> List<Corner> {
  claim are_added(result, old taken, taken)
  claim every corner in result { is_off_edges(frame, corner.position) }
  claim is_full(frame, min_score, taken.points, taken.max_distance)

  peaks = score.peaks(frame, min_score, margin)
  take_in_order(frame, strongest_in_the_clear(peaks, taken), edit taken)
}

// Once a video is under way, most peaks are beside a track, and needn't be sorted.
fn strongest_in_the_clear(peaks: [Peak], taken: Grid) -> List<Peak> {
  claim every peak in peaks {
    if is_spaced(position_of(peak), taken.points, taken.max_distance) {
      any kept in result { identical(kept, peak) }
    }
  }

  var clear = List<Peak>()
  for peak in peaks {
    if taken.is_clear(position_of(peak), F64(taken.max_distance)) { clear.push(peak) }
  }

  clear.sort_by_int(peak => -Int(peak.score.ordered_bits()))
  clear
}

fn take_in_order(frame: Frame, peaks: [Peak], edit taken: Grid) -> List<Corner> {
  claim are_added(result, old taken, taken)
  claim every corner in result { is_off_edges(frame, corner.position) }
  claim every peak in peaks { is_settled(frame, peak, taken.points, taken.max_distance) }

  var corners = List<Corner>()
  for peak in peaks {
    position = position_of(peak)
    if taken.is_clear(position, F64(taken.max_distance))
        and edge.has_two_directions(frame, peak.x, peak.y) {
      spec before = taken.points
      taken.add(position)
      corners.push(Corner { position, score: peak.score })

      proof blocks_itself(before, position, taken.max_distance)
    }
  }

  corners
}

// The corners were added to a grid, each at the full spacing from all that came before it.
pub spec fn are_added(corners: [Corner], before: Grid, after: Grid) -> Bool {
  after.max_distance == before.max_distance
    and identical(after.points, before.points + corners.map(corner => corner.position))
    and every at in before.points.size..after.points.size {
      every earlier in 0..at {
        after.points[earlier].distance_to(after.points[at]) >= F64(after.max_distance)
      }
    }
}

// There's no room for another corner among the points.
pub spec fn is_full(frame: Frame, min_score: F32, points: [Point], spacing: Side) -> Bool {
  every peak in score.peaks(frame, min_score, margin) { is_settled(frame, peak, points, spacing) }
}

spec fn is_spaced(place: Point, others: [Point], spacing: Side) -> Bool {
  every other in others { other.distance_to(place) >= F64(spacing) }
}

// A peak is too near one of the points, unless it doesn't qualify as a corner.
spec fn is_settled(frame: Frame, peak: Peak, points: [Point], spacing: Side) -> Bool {
  if reach <= peak.x < frame.width - reach
      and reach <= peak.y < frame.height - reach
      and edge.has_two_directions(frame, peak.x, peak.y) {
    not is_spaced(position_of(peak), points, spacing)
  } else {
    true
  }
}

// The pixels around a place aren't a straight edge in any direction.
pub spec fn is_off_edges(frame: Frame, place: Point) -> Bool {
  every toward: Direction {
    not edge.is_straight_edge(frame, place.x.to_int_clamped(), place.y.to_int_clamped(), toward)
  }
}

fn position_of(peak: Peak) -> Point { Point { x: F64(peak.x), y: F64(peak.y) } }

proof fn blocks_itself(points: [Point], added: Point, spacing: Side) {
  claim not is_spaced(added, points + [added], spacing)
}

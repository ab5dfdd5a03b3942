// Chooses well-spaced corners among the peaks of the score.

import ./edge { Direction }
import ./frame { Frame, Point, Side }
import ./gaps
import ./options { MinScore }
import ./peaks { Peak, is_peak, margin }
import ./slopes { is_two_way }
import ./spacing { Grid }

// `score` is the mean squared slope of the brightness around it, in its weakest direction.
pub data Corner { position: Point, score: F32 }

// Returns the corners that fit among the points that are `taken`, strongest first, and adds them to
// those. The spacing is the grid's `max_distance`. Of two that tie, the upper or left one wins.
pub fn fill(frame: Frame, min_score: MinScore, edit taken: Grid) -> List<Corner> {
  claim are_added(result, old taken, taken)
  claim every corner in result { is_off_edges(frame, corner.position) }
  claim is_full(frame, min_score, taken.points, taken.max_distance)

  var clear = gaps.clear_peaks(frame, min_score, taken)
  clear.sort_by_int(peak => -Int(peak.score.ordered_bits()))
  prove gaps.has_clear_peaks(clear, frame, min_score, taken, margin, frame.height - margin)
  take_in_order(frame, clear, edit taken)
}

fn take_in_order(frame: Frame, candidates: [Peak], edit taken: Grid) -> List<Corner> {
  claim are_added(result, old taken, taken)
  claim every corner in result { is_off_edges(frame, corner.position) }
  claim every peak in candidates {
    is_settled(frame, peak.x, peak.y, taken.points, taken.max_distance)
  }

  var corners = List<Corner>()
  for peak in candidates {
    position = peak.position()
    if taken.is_clear(position, F64(taken.max_distance))
        and edge.has_two_directions(frame, peak.x, peak.y) {
      spec before = taken.points
      taken.add(position)
      corners.push(Corner { position, score: peak.score })

      proof blocks_itself(before, position, taken.max_distance)
    }
  }

  corners
}

// The corners were added to a grid, each at the full spacing from all that came before it.
pub spec fn are_added(corners: [Corner], before: Grid, after: Grid) -> Bool {
  after.max_distance == before.max_distance
    and identical(after.points, before.points + corners.map(corner => corner.position))
    and every at in before.points.size..after.points.size {
      every earlier in 0..at {
        after.points[earlier].distance_to(after.points[at]) >= F64(after.max_distance)
      }
    }
}

// There's no room for another corner among the points.
pub spec fn is_full(frame: Frame, min_score: F32, points: [Point], spacing: Side) -> Bool {
  every y in margin..frame.height - margin {
    every x in margin..frame.width - margin {
      if is_peak(frame, x, y, min_score) { is_settled(frame, x, y, points, spacing) }
    }
  }
}

spec fn is_spaced(place: Point, others: [Point], spacing: Side) -> Bool {
  every other in others { other.distance_to(place) >= F64(spacing) }
}

// A pixel is too near one of the points, unless it doesn't qualify as a corner.
spec fn is_settled(frame: Frame, x: Int, y: Int, points: [Point], spacing: Side) -> Bool {
  not is_two_way(frame, x, y) or not gaps.is_clear_at(points, spacing, x, y)
}

// The pixels around a place aren't a straight edge in any direction.
pub spec fn is_off_edges(frame: Frame, place: Point) -> Bool {
  every toward: Direction {
    not edge.is_straight_edge(frame, place.x.to_int_clamped(), place.y.to_int_clamped(), toward)
  }
}

proof fn blocks_itself(points: [Point], added: Point, spacing: Side) {
  claim not is_spaced(added, points + [added], spacing)
}

// Chooses well-spaced corners among the peaks of the score.

import ./area { Area, is_in_any }
import ./edge { Direction }
import ./frame { Frame, Point, Side, max_side }
import ./gaps
import ./options { MinScore }
import ./peaks { Peak, is_peak, margin }
import ./slopes { is_two_way, score_at }
import ./spacing { Grid }

// `score` is the mean squared slope of the brightness around it, in its weakest direction.
pub data Corner { position: Point, score: F32 }

// Returns the corners that fit among the points that are `taken`, strongest first, and adds them to
// those. The spacing is the grid's `max_distance`. Of two that tie, the upper or left one wins. One
// that's in the mask is passed over, and takes no room.
pub fn fill(frame: Frame, min_score: MinScore, mask: [Area], edit taken: Grid) -> List<Corner> {
  claim never panics
  claim terminates
  claim are_added(result, old taken, taken)
  claim every corner in result { is_off_edges(frame, corner.position) }
  claim every corner in result { not is_in_any(mask, corner.position) }
  claim is_full(frame, min_score, mask, taken.points, taken.max_distance)
  claim are_strongest_first(result, frame, min_score)
  claim the_stronger_wins(result, frame, min_score, mask, old taken.points, taken.max_distance)

  var clear = gaps.clear_peaks(frame, min_score, taken)
  clear.sort_by_int(peak => -Int(peak.score.ordered_bits()))
  prove gaps.has_clear_peaks(clear, frame, min_score, taken, margin, frame.height - margin)

  // Scores aren't negative, so their bits sort as they do.
  prove every at, peak in clear {
    every earlier in 0..at { clear[earlier].score >= peak.score }
  } by {
    bits_are_in_order(clear[earlier].score, peak.score)
  }

  corners = take_in_order(frame, mask, clear, edit taken)
  proof none_is_missed(clear, corners, frame, min_score, mask, old taken)
  corners
}

fn take_in_order(frame: Frame, mask: [Area], candidates: [Peak], edit taken: Grid) -> List<Corner> {
  proved require every at, peak in candidates {
    peak.score >= 0.0 and every earlier in 0..at { candidates[earlier].score >= peak.score }
  }

  proved require every peak in candidates { peaks.is_inside_margin(frame, peak.x, peak.y) }
  claim never panics
  claim are_added(result, old taken, taken)
  claim every corner in result { is_off_edges(frame, corner.position) }
  claim every corner in result { not is_in_any(mask, corner.position) }
  claim every peak in candidates {
    is_settled(frame, mask, peak.x, peak.y, taken.points, taken.max_distance)
  }

  claim every corner in result {
    any peak in candidates { corner.is_from(peak) and is_two_way(frame, peak.x, peak.y) }
  }

  claim every at, corner in result {
    every earlier in result[..at] { earlier.score >= corner.score }
  }

  claim every peak in candidates {
    is_outdone(
      frame,
      mask,
      peak.x,
      peak.y,
      peak.score,
      result,
      old taken.points,
      taken.max_distance,
    )
  }

  var corners = List<Corner>()
  for number, peak in candidates {
    invariant are_added(corners, old taken, taken)
    invariant every corner in corners {
      any done in candidates[..number] {
        corner.is_from(done) and is_two_way(frame, done.x, done.y)
      }
    }

    // They keep the candidates' order.
    invariant every at, corner in corners {
      every earlier in corners[..at] { earlier.score >= corner.score }
    }

    invariant every done in candidates[..number] {
      is_outdone(
        frame,
        mask,
        done.x,
        done.y,
        done.score,
        corners,
        old taken.points,
        taken.max_distance,
      )
    }

    prove every corner in corners { corner.score >= peak.score }
    position = peak.position()
    if taken.is_clear(position, F64(taken.max_distance))
        and not area.is_masked(mask, position)
        and edge.has_two_directions(frame, peak.x, peak.y) {
      spec before = taken.points
      taken.add(position)
      corners.push(Corner { position, score: peak.score })

      proof blocks_itself(before, position, taken.max_distance)
    }
  }

  corners
}

// The corners were added to a grid, each at the full spacing from all that came before it.
pub spec fn are_added(corners: [Corner], before: Grid, after: Grid) -> Bool {
  after.max_distance == before.max_distance
    and identical(after.points, before.points + corners.map(corner => corner.position))
    and every at in before.points.size..after.points.size {
      every earlier in 0..at {
        after.points[earlier].distance_to(after.points[at]) >= F64(after.max_distance)
      }
    }
}

// There's no room for another corner among the points, outside the mask.
pub spec fn is_full(
  frame: Frame,
  min_score: F32,
  mask: [Area],
  points: [Point],
  spacing: Side,
) -> Bool {
  every y in margin..frame.height - margin {
    every x in margin..frame.width - margin {
      if is_peak(frame, x, y, min_score) { is_settled(frame, mask, x, y, points, spacing) }
    }
  }
}

spec fn is_spaced(place: Point, others: [Point], spacing: Side) -> Bool {
  every other in others { other.distance_to(place) >= F64(spacing) }
}

// A pixel is too near one of the points, unless it's in the mask or doesn't qualify as a corner.
spec fn is_settled(
  frame: Frame,
  mask: [Area],
  x: Int,
  y: Int,
  points: [Point],
  spacing: Side,
) -> Bool {
  not is_two_way(frame, x, y)
    or is_pixel_masked(mask, x, y)
    or not gaps.is_clear_at(points, spacing, x, y)
}

spec fn is_pixel_masked(mask: [Area], x: Int, y: Int) -> Bool {
  0 <= x <= max_side and 0 <= y <= max_side and is_in_any(mask, Point { x: F64(x), y: F64(y) })
}

// A place is a peak of the score that's outside the margin and has two directions.
pub spec fn is_corner_at(frame: Frame, min_score: F32, place: Point) -> Bool {
  (x, y) = (place.x.to_int_clamped(), place.y.to_int_clamped())
  place.x == F64(x)
    and place.y == F64(y)
    and peaks.is_inside_margin(frame, x, y)
    and is_peak(frame, x, y, min_score)
    and is_two_way(frame, x, y)
}

// Each is a true corner, with its pixel's score, and none is stronger than one before it.
pub spec fn are_strongest_first(corners: [Corner], frame: Frame, min_score: F32) -> Bool {
  every at, corner in corners {
    (x, y) = (corner.position.x.to_int_clamped(), corner.position.y.to_int_clamped())
    is_corner_at(frame, min_score, corner.position)
      and corner.score == score_at(frame, x, y)
      and every earlier in corners[..at] { earlier.score >= corner.score }
  }
}

// A corner outside the mask is only left out for one of the points, or for a corner that's at least
// as strong.
pub spec fn the_stronger_wins(
  corners: [Corner],
  frame: Frame,
  min_score: F32,
  mask: [Area],
  points: [Point],
  spacing: Side,
) -> Bool {
  every y in margin..frame.height - margin {
    every x in margin..frame.width - margin {
      if is_peak(frame, x, y, min_score) {
        is_outdone(frame, mask, x, y, score_at(frame, x, y), corners, points, spacing)
      }
    }
  }
}

spec fn is_outdone(
  frame: Frame,
  mask: [Area],
  x: Int,
  y: Int,
  score: F32,
  corners: [Corner],
  points: [Point],
  spacing: Side,
) -> Bool {
  is_settled(frame, mask, x, y, points, spacing) or any corner in corners {
    corner.score >= score and not gaps.is_far(corner.position, spacing, x, y)
  }
}

spec fn Corner.is_from(self, peak: Peak) -> Bool {
  identical(@position, peak.position()) and identical(@score, peak.score)
}

// The pixels around a place aren't a straight edge in any direction.
pub spec fn is_off_edges(frame: Frame, place: Point) -> Bool {
  every toward: Direction {
    not edge.is_straight_edge(frame, place.x.to_int_clamped(), place.y.to_int_clamped(), toward)
  }
}

proof fn blocks_itself(points: [Point], added: Point, spacing: Side) {
  claim not is_spaced(added, points + [added], spacing)
}

proof fn bits_are_in_order(a: F32, b: F32) {
  require a >= 0.0, b >= 0.0
  claim if a.ordered_bits() >= b.ordered_bits() { a >= b }
}

proof fn none_is_missed(
  clear: [Peak],
  corners: [Corner],
  frame: Frame,
  min_score: F32,
  mask: [Area],
  taken: Grid,
) {
  spec spacing = taken.max_distance

  require gaps.has_clear_peaks(clear, frame, min_score, taken, margin, frame.height - margin)
  require every peak in clear {
    is_outdone(
      frame,
      mask,
      peak.x,
      peak.y,
      score_at(frame, peak.x, peak.y),
      corners,
      taken.points,
      spacing,
    )
  }

  claim the_stronger_wins(corners, frame, min_score, mask, taken.points, spacing)
}

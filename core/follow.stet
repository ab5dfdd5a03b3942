// Decides whether a point carries on into the next frame.

import ./flow { Search }
import ./frame { Point }
import ./lanes { Lanes, Pair, Pairs }
import ./options { Options }
import ./pyramid { Pyramid }
import ./window { Windows }

// Why a track ended.
pub type Reason =
  | left_frame     // It came within 7.5 pixels of the border, or went past it.
  | featureless    // What's around it had become too flat, or just an edge.
  | failed_return  // Tracking it backward didn't lead to near where it started.
  | changed        // Its best match doesn't look like it, as when something covers it.
  | crowded        // It came closer to an older track than half the minimum spacing.
  | resized        // The frames changed size.
  | stopped        // The caller ended it.

pub type Outcome = moved(Point) | lost(Reason)

// A search from `end` back into the earlier frame comes to within `limit` of `start`.
pub spec fn tracks_back(
  earlier: Pyramid,
  later: Pyramid,
  start: Point,
  end: Point,
  limit: F64,
) -> Bool {
  flow.search(later, earlier, end) is :found(back) and back.distance_to(start) <= limit
}

pub fn follow(earlier: Pyramid, later: Pyramid, start: Point, options: Options) -> Outcome {
  tested claim if result is :moved(end) {
    tracks_back(earlier, later, start, end, options.max_return_error)
  }

  tested claim (result is :lost(:failed_return))
    == (flow.search(earlier, later, start) is :found(end)
      and not tracks_back(earlier, later, start, end, options.max_return_error))

  follow_all(earlier, later, [start], options)[0]
}

// Follows many points, on all cores. None of them affects another.
pub fn follow_all(
  earlier: Pyramid,
  later: Pyramid,
  starts: [Point],
  options: Options,
) -> List<Outcome> {
  // Neighbors go together, since they read much the same pixels.
  var order = List.filled_by(starts.size, at => at)
  order.sort_by_int(
    at => starts[at].y.to_int_clamped() / 128 * (later.levels[0].width / 128 + 1)
      + starts[at].x.to_int_clamped() / 128
  )

  var sorted = List.filled(starts.size, Outcome.lost(:stopped))
  sorted.parallel_chunks(lanes.count, (first, edit batch) => {
    follow_batch(earlier, later, starts, order[first..][..batch.size], options, edit batch)
  })

  var outcomes = copy sorted
  for rank, at in order { outcomes[at] = sorted[rank] }
  outcomes
}

simd fn follow_batch(
  earlier: Pyramid,
  later: Pyramid,
  starts: [Point],
  picks: [Int],
  options: Options,
  edit outcomes: [Outcome],
) {
  var origins = Pairs {}, chosen: Lanes = 0, windows = Windows.new()
  for k, at in picks {
    origins.set(k, Pair { x: starts[at].x, y: starts[at].y })
    chosen |= lanes.only(k)
  }

  ahead = flow.search_all(earlier, later, origins, chosen, edit windows)
  similarities = windows.similarities(later.levels[0], ahead.ends, ahead.found)
  back = flow.search_all(later, earlier, ahead.ends, ahead.found, edit windows)
  for k, at in picks {
    outcomes[k] = judge(starts[at], ahead.at(k), back.at(k), similarities[k], options)
  }
}

// `back` is the search from where the one `ahead` ended, and `similarity` compares its two ends.
fn judge(start: Point, ahead: Search, back: Search, similarity: F64, options: Options) -> Outcome {
  spec has_returned = back is :found(place) and place.distance_to(start) <= options.max_return_error

  claim if result is :moved(end) { identical(ahead, :found(end)) and has_returned }
  claim (result is :lost(:failed_return)) == (ahead is :found(_) and not has_returned)

  end = match ahead {
    :found(point) => point
    :left_frame => return :lost(:left_frame)
    :featureless => return :lost(:featureless)
  }

  :found(home) = back else return :lost(:failed_return)
  if not (home.distance_to(start) <= options.max_return_error) { return :lost(:failed_return) }

  // Two unrelated patches can each be the other's best match, and so pass the backward check.
  if similarity < options.min_similarity { :lost(:changed) } else { :moved(end) }
}

// Decides whether a point carries on into the next frame.

import ./flow
import ./frame { Point }
import ./options { Options }
import ./pyramid { Pyramid }
import ./window

// Why a track ended.
pub type Reason =
  | left_frame     // It came within 7.5 pixels of the border, or went past it.
  | featureless    // What's around it had become too flat, or just an edge.
  | failed_return  // Tracking it backward didn't lead to near where it started.
  | changed        // Its best match doesn't look like it, as when something covers it.
  | crowded        // It came closer to an older track than half the minimum spacing.
  | resized        // The frames changed size.
  | stopped        // The caller ended it.

pub type Outcome = moved(Point) | lost(Reason)

// A search from `end` back into the earlier frame comes to within `limit` of `start`.
pub spec fn tracks_back(
  earlier: Pyramid,
  later: Pyramid,
  start: Point,
  end: Point,
  limit: F64,
) -> Bool {
  flow.search(later, earlier, end) is :found(back) and back.distance_to(start) <= limit
}

pub fn follow(earlier: Pyramid, later: Pyramid, start: Point, options: Options) -> Outcome {
  claim if result is :moved(end) {
    tracks_back(earlier, later, start, end, options.max_return_error)
  }

  claim (result is :lost(:failed_return))
    == (flow.search(earlier, later, start) is :found(end)
      and not tracks_back(earlier, later, start, end, options.max_return_error))

  end = match flow.search(earlier, later, start) {
    :found(point) => point
    :left_frame => return :lost(:left_frame)
    :featureless => return :lost(:featureless)
  }

  :found(back) = flow.search(later, earlier, end) else return :lost(:failed_return)
  if not (back.distance_to(start) <= options.max_return_error) { return :lost(:failed_return) }

  // Two unrelated patches can each be the other's best match, and so pass the backward check.
  similarity = window.similarity(earlier.levels[0], start.x, start.y, later.levels[0], end.x, end.y)
  if similarity < options.min_similarity { :lost(:changed) } else { :moved(end) }
}

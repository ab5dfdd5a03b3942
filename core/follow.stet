// Decides whether a point carries on into the next frame.

import ./flow { Search, are_alike, finest_of, no_hint, search_alone }
import ./frame { Point }
import ./lanes { Lanes, Pair, Pairs, has }
import ./options { Options }
import ./planes { around, is_inside }
import ./pull { Pull }
import ./pyramid { Level, Pyramid }
import ./track { Reason }
import ./window { Windows }

// What the searches ahead and back come to. fate.stet then compares a track's look with where it
// moved.
pub type Outcome = moved(Point) | lost(Reason)

// A point to follow, and how far it's expected to have moved. What's sought is the place that it's
// pulled to, but that still has to track back to near the start.
pub data Lead { start: Point, hint: Pair = no_hint, pull: Pull = Pull {} }

// A search from `end` back into the earlier frame comes to within `limit` of the start. It knows
// the hint, but nothing of what was found ahead, so it's a fair check of that.
pub spec fn tracks_back(
  earlier: Pyramid,
  later: Pyramid,
  lead: Lead,
  end: Point,
  limit: F64,
) -> Bool {
  search_alone(later.levels, earlier.levels, pair_of(end), pair_of(end).minus(lead.hint))
      is :found(back)
    and back.distance_to(lead.start) <= limit
}

// A point is found ahead, and tracks back.
pub spec fn returns_home(earlier: Pyramid, later: Pyramid, lead: Lead, limit: F64) -> Bool {
  found_from(earlier, later, lead) is :found(end) and tracks_back(earlier, later, lead, end, limit)
}

// A point is found ahead, but doesn't track back.
pub spec fn fails_to_return(earlier: Pyramid, later: Pyramid, lead: Lead, limit: F64) -> Bool {
  found_from(earlier, later, lead) is :found(end)
    and not tracks_back(earlier, later, lead, end, limit)
}

// What becomes of a point, whichever others are followed with it.
pub spec fn outcome_of(earlier: Pyramid, later: Pyramid, lead: Lead, options: Options) -> Outcome {
  opaque

  claim if result is :moved(end) {
    tracks_back(earlier, later, lead, end, options.max_return_error)
  }

  claim (result is :lost(:failed_return))
    == fails_to_return(earlier, later, lead, options.max_return_error)
  claim if result is :moved(_) { returns_home(earlier, later, lead, options.max_return_error) }
  claim if result is :moved(end) { is_inside(finest_of(later.levels), pair_of(end), 7.5) }
  claim if result is :moved(end) { is_in_frame(later, end) } by {
    if result is :moved(end) { is_in_frame_too(finest_of(later.levels), pair_of(end)) }
  }

  claim result is not :lost(:crowded | :resized | :stopped | :masked)

  match found_from(earlier, later, lead) {
    :left_frame if flow.is_still_in_view(earlier.levels, later.levels, pair_of(lead.start)) =>
      :lost(:changed)
    :left_frame => :lost(:left_frame)
    :featureless => :lost(:featureless)
    :found(end) if not tracks_back(earlier, later, lead, end, options.max_return_error) =>
      :lost(:failed_return)
    :found(end) if likeness(earlier, later, origin_of(lead), end) < options.min_similarity =>
      :lost(:changed)
    :found(end) => :moved(end)
  }
}

pub spec fn is_in_frame(pyramid: Pyramid, point: Point) -> Bool {
  is_inside(finest_of(pyramid.levels), pair_of(point), 0.0)
}

proof fn is_in_frame_too(level: Level, place: Pair) {
  require is_inside(level, place, 7.5)
  claim is_inside(level, place, 0.0)
}

pub spec fn can_follow(earlier: Pyramid, later: Pyramid, leads: [Lead]) -> Bool {
  are_alike(earlier.levels, later.levels)
    and every lead in leads { is_in_frame(earlier, lead.start) }
}

spec fn found_from(from: Pyramid, to: Pyramid, lead: Lead) -> Search {
  search_alone(from.levels, to.levels, origin_of(lead), origin_of(lead).plus(lead.hint))
}

spec fn likeness(earlier: Pyramid, later: Pyramid, origin: Pair, end: Point) -> F64 {
  around(finest_of(earlier.levels), origin)
    .similarity(around(finest_of(later.levels), pair_of(end)))
}

spec fn origin_of(lead: Lead) -> Pair {
  pair_of(lead.start).plus(Pair { x: lead.pull.x, y: lead.pull.y })
}

spec fn pair_of(point: Point) -> Pair { Pair { x: point.x, y: point.y } }

// Follows many points, on all cores. None of them affects another.
pub fn follow_all(
  earlier: Pyramid,
  later: Pyramid,
  leads: [Lead],
  options: Options,
) -> List<Outcome> {
  proved require can_follow(earlier, later, leads)
  claim never panics
  claim terminates
  claim result.size == leads.size
  claim every at, lead in leads {
    identical(result[at], outcome_of(earlier, later, lead, options))
  }

  // Neighbors go together, since they read much the same pixels.
  var order = List.filled_by(leads.size, at => at)
  order.sort_by_int(
    at => leads[at].start.y.to_int_clamped() / 128 * (later.levels[0].width / 128 + 1)
      + leads[at].start.x.to_int_clamped() / 128
  )

  prove every at in order { 0 <= at < leads.size }

  // The sort leaves no point out, so each gets an outcome.
  prove every at in 0..leads.size { order.has(at) }
  var sorted: List<Outcome?> = List.filled(leads.size, none)

  // A few points go in smaller batches, or one core would get them all.
  sorted.parallel_chunks((leads.size / 16).clamp(4, lanes.count), (first, edit batch) => {
    invariant every rank in 0..min(first, leads.size) {
      identical(sorted[rank], some(outcome_of(earlier, later, leads[order[rank]], options)))
    }

    follow_batch(earlier, later, leads, order[first..][..batch.size], options, edit batch)
  })

  var outcomes = copy sorted
  for rank, at in order {
    invariant every done in order[..rank] {
      identical(outcomes[done], some(outcome_of(earlier, later, leads[done], options)))
    }

    outcomes[at] = sorted[rank]
  }

  outcomes.map(outcome => outcome else panic("every point is in a batch"))
}

simd fn follow_batch(
  earlier: Pyramid,
  later: Pyramid,
  leads: [Lead],
  picks: [Int],
  options: Options,
  edit outcomes: [Outcome?],
) {
  proved require picks.size == outcomes.size, picks.size <= lanes.count
  proved require every at in picks { 0 <= at < leads.size }
  proved require can_follow(earlier, later, leads)
  claim never panics
  claim every k, at in picks {
    identical(outcomes[k], some(outcome_of(earlier, later, leads[at], options)))
  }

  var starts = Pairs {}
  var origins = Pairs {}
  var hints = Pairs {}
  var chosen: Lanes = 0
  var windows = Windows.new()
  for k, at in picks {
    invariant every j in 0..lanes.count { has(chosen, j) == (j < k) }
    invariant every j in 0..k {
      identical(starts.at(j), pair_of(leads[picks[j]].start))
        and identical(origins.at(j), origin_of(leads[picks[j]]))
        and identical(hints.at(j), leads[picks[j]].hint)
    }

    starts.set(k, Pair { x: leads[at].start.x, y: leads[at].start.y })
    origins.set(k, starts.at(k).plus(Pair { x: leads[at].pull.x, y: leads[at].pull.y }))
    hints.set(k, leads[at].hint)
    chosen |= lanes.only(k)
  }

  ahead = flow.search_all(earlier, later, origins, origins.plus(hints), chosen, edit windows)
  similarities = windows.similarities(later.levels[0], ahead.ends, ahead.found)
  back =
    flow.search_all(later, earlier, ahead.ends, ahead.ends.minus(hints), ahead.found, edit windows)
  leaving = chosen & lanes.those(k => ahead.at(k) is :left_frame)
  staying = flow.still_in_view(earlier, later, starts, leaving, edit windows)
  for k, at in picks {
    invariant every j in 0..k {
      identical(outcomes[j], some(outcome_of(earlier, later, leads[picks[j]], options)))
    }

    prove has(staying, k)
      == (ahead.at(k) is :left_frame
        and flow.is_still_in_view(earlier.levels, later.levels, pair_of(leads[at].start)))
    outcomes[k] = if has(staying, k) {
      :lost(:changed)
    } else {
      judge(leads[at].start, ahead.at(k), back.at(k), similarities[k], options)
    }

    prove identical(outcomes[k], some(outcome_of(earlier, later, leads[at], options))) by {
      unfold outcome_of(earlier, later, leads[at], options)
    }
  }
}

// `back` is the search from where the one `ahead` ended, and `similarity` compares its two ends.
fn judge(start: Point, ahead: Search, back: Search, similarity: F64, options: Options) -> Outcome {
  spec has_returned = back is :found(place) and place.distance_to(start) <= options.max_return_error

  claim if result is :moved(end) { identical(ahead, :found(end)) and has_returned }
  claim (result is :lost(:failed_return)) == (ahead is :found(_) and not has_returned)

  end = match ahead {
    :found(point) => point
    :left_frame => return :lost(:left_frame)
    :featureless => return :lost(:featureless)
  }

  :found(home) = back else return :lost(:failed_return)
  if not (home.distance_to(start) <= options.max_return_error) { return :lost(:failed_return) }

  // Two unrelated patches can each be the other's best match, and so pass the backward check.
  if similarity < options.min_similarity { :lost(:changed) } else { :moved(end) }
}

// The terms that the tracker's claims use.

part of tracker

// The numbers are from 1 to `highest`, and each is higher than the one before.
spec fn are_in_order(tracks: [Track], highest: Int) -> Bool {
  every at, track in tracks {
    1 <= track.number <= highest and every before in 0..at { tracks[before].number < track.number }
  }
}

// Each track from before is either still live or has ended, and not both. Nothing else has ended,
// and nothing has ended twice.
spec fn are_accounted_for(before: [Track], live: [Track], endings: [Ending]) -> Bool {
  (every was in before {
    (any track in live { track.number == was.number })
      != (any ending in endings { ending.track.number == was.number })
  })
    and every at, ending in endings {
      (any was in before { identical(ending.track, was) })
        and every other in 0..at { endings[other].track.number < ending.track.number }
    }
}

spec fn continues(was: Track, track: Track) -> Bool {
  track.number == was.number
    and identical(track.previous, some(was.position))
    and track.age == was.age + 1
}

// `track` is `was` a frame later, has passed the backward check, and has the look that it should.
spec fn Tracker.carries_on(self, was: Track, old_look: Look, track: Track, look: Look) -> Bool {
  is_where_found(was, @fate_of(was, old_look), track)
    and is_next_look(@latest, old_look, @fate_of(was, old_look), look)
    and fate.tracks_back_at_some_try(
      @earlier, @latest, was.position, track.position, @options.max_return_error, @retries,
    )
}

spec fn Tracker.fate_of(self, was: Track, look: Look) -> Fate {
  fate.of_tries(@earlier, @latest, was, look, @options, @retries)
}

// The fates are what those tries come to.
spec fn Tracker.has_tried(self, retries: [Retry], fates: [Fate]) -> Bool {
  fates.size == @tracks.size and @looks.size == @tracks.size and every at, track in @tracks {
    identical(fates[at], fate.of_tries(@earlier, @latest, track, @looks[at], @options, retries))
  }
}

// The roll is what the fates call for, and `taken` has just its live tracks' positions.
spec fn Tracker.is_roll_of(self, fates: [Fate], roll: Roll, taken: Grid) -> Bool {
  @has_called(fates, @tracks.size, roll.live, roll.sources, roll.endings)
    and are_judged(roll.live, roll.motion, @tracks.size, @options.max_motion_error)
    and identical(taken.points, positions(roll.live))
    and taken.max_distance == @options.min_spacing
}

// Each of the first `count` tracks is live or has ended, as its fate and the older ones call for.
spec fn Tracker.has_called(
  self,
  fates: [Fate],
  count: Int,
  live: [Track],
  sources: [Int],
  endings: [Ending],
) -> Bool {
  0 <= count <= @tracks.size
    and fates.size == @tracks.size
    and are_accounted_for(@tracks[..count], live, endings)
    and are_in_order(live, @started)
    and sources.size == live.size
    and are_rising(sources, count)
    and (every j, kept in live { is_where_found(@tracks[sources[j]], fates[sources[j]], kept) })
    and (every ending in endings {
      any k in 0..count {
        identical(ending.track, @tracks[k])
          and is_explained(ending, fates[k], live, @mask, @options.min_spacing)
      }
    })
    and have_elbow_room(live, @options.min_spacing)
    and are_outside(live, @mask)
    and every kept in live { is_in_frame(@latest, kept.position) }
}

spec fn are_rising(indexes: [Int], end: Int) -> Bool {
  every j, at in indexes {
    j <= at < end and every before in 0..j { indexes[before] < at }
  }
}

spec fn is_where_found(was: Track, its_fate: Fate, track: Track) -> Bool {
  continues(was, track) and its_fate is :found(end, _) and identical(end, track.position)
}

// A track only has a new look if it's altered.
spec fn is_next_look(latest: Pyramid, old_look: Look, its_fate: Fate, look: Look) -> Bool {
  if its_fate is :found(end, :new_look) {
    is_look_at(latest, end, look)
  } else {
    identical(look, old_look)
  }
}

spec fn are_found_in_view(latest: Pyramid, fates: [Fate]) -> Bool {
  every its_fate in fates {
    if its_fate is :found(end, _) {
      is_in_frame(latest, end) and is_in_view(finest_of(latest.levels), end)
    }
  }
}

// The look is what's around that place in the frame.
spec fn is_look_at(pyramid: Pyramid, place: Point, look: Look) -> Bool {
  opaque

  level = finest_of(pyramid.levels)
  is_in_view(level, place) and identical(look, Look.new(level, place))
}

// The reason for an ending is the one that following the track gave.
spec fn Tracker.explains(self, before: [Track], looks: [Frozen<Look>], ending: Ending) -> Bool {
  any at, look in looks {
    at < before.size
      and identical(ending.track, before[at])
      and is_explained(ending, @fate_of(before[at], look), @tracks, @mask, @options.min_spacing)
  }
}

// One that was found is only ended if it's in the mask, or else if it came within half the spacing
// of an older, live track.
spec fn is_explained(
  ending: Ending,
  its_fate: Fate,
  live: [Track],
  mask: [Area],
  spacing: Side,
) -> Bool {
  match its_fate {
    :lost(reason) => ending.reason == reason
    :found(end, _) if is_in_any(mask, end) => ending.reason == :masked
    :found(end, _) => ending.reason == :crowded and any older in live {
      older.number < ending.track.number and not are_apart(older.position, end, spacing)
    }
  }
}

spec fn count_agreeing(tracks: [Track]) -> Int { tracks.count(track => track.agreement == :agrees) }

spec fn are_outside(tracks: [Track], mask: [Area]) -> Bool {
  every track in tracks { not is_in_any(mask, track.position) }
}

// There's only a motion if enough of the tracks agree with it, and each is judged by it.
spec fn are_judged(tracks: [Track], motion: Motion?, count_before: Int, distance: F64) -> Bool {
  opaque

  (motion is not some(given) or agreement.is_backed(given, tracks, count_before, distance))
    and are_judged_by(tracks, motion, distance)
}

spec fn are_judged_by(tracks: [Track], motion: Motion?, distance: F64) -> Bool {
  every track in tracks {
    track.agreement == agreement.by_formula(track, motion, distance)
  }
}

// No track that was followed is within half the spacing of an older one.
spec fn have_elbow_room(tracks: [Track], spacing: Side) -> Bool {
  every at, track in tracks {
    every before in 0..at {
      track.previous is none or are_apart(tracks[before].position, track.position, spacing)
    }
  }
}

spec fn are_apart(a: Point, b: Point, spacing: Side) -> Bool {
  a.distance_to(b) >= F64(spacing) / 2.0
}

// New tracks come last, and each is at the full spacing from all that are before it.
spec fn new_ones_are_spaced(tracks: [Track], spacing: Side) -> Bool {
  every at, track in tracks {
    every before in 0..at {
      if track.previous is none {
        tracks[before].position.distance_to(track.position) >= F64(spacing)
      } else {
        tracks[before].previous is not none
      }
    }
  }
}

// It's opaque because proving `advance` otherwise takes many gigabytes.
spec fn new_ones_have_their_looks(tracks: [Track], looks: [Frozen<Look>], latest: Pyramid) -> Bool {
  opaque

  looks.size == tracks.size and every at, track in tracks {
    if track.previous is none { is_look_at(latest, track.position, looks[at]) }
  }
}

spec fn positions(tracks: [Track]) -> [Point] { tracks.map(track => track.position) }

// Keeps each live track's look at the same index as the track.

part of tracker

fn look_at(pyramid: Pyramid, place: Point) -> Frozen<Look> {
  proved require is_in_view(finest_of(pyramid.levels), place)
  claim never panics
  claim is_look_at(pyramid, place, result)

  Frozen.of(Look.new(pyramid.levels[0], place))
}

// Leaves just the looks at `sources`, and renews those that are altered. It works in place, since
// even sharing each look with a new list takes a twentieth of a frame's time.
fn keep_looks(edit looks: List<Frozen<Look>>, sources: [Int], fates: [Fate], latest: Pyramid) {
  proved require fates.size == looks.size, are_rising(sources, looks.size)
  proved require are_found_in_view(latest, fates)
  claim never panics
  claim looks.size == sources.size
    and every j, at in sources { is_next_look(latest, (old looks)[at], fates[at], looks[j]) }

  for j, at in sources {
    invariant looks.size == fates.size and j <= looks.size

    // The looks before j are done, and those still to come haven't been moved.
    invariant every i in 0..j {
      is_next_look(latest, (old looks)[sources[i]], fates[sources[i]], looks[i])
    }

    invariant every i in j..sources.size { identical(looks[sources[i]], (old looks)[sources[i]]) }

    looks.swap(j, at)
    if fates[at] is :found(place, :new_look) { looks[j] = look_at(latest, place) }
  }

  looks.truncate(sources.size)
}

// Calls the roll: given each track's fate, it says which carry on, which end, and what the motion
// is.

part of tracker

// How things would stand if no track got another try. `sources` has the index that each live
// track had before.
type Roll { live: List<Track>, sources: List<Int>, endings: List<Ending>, motion: Motion? }

// Unless half of the tracks stand behind a motion, the lost ones may belong to a larger group.
fn Roll.is_in_doubt(self, count_before: Size) -> Bool {
  @motion is none or 2 * @live.count(track => track.agreement == :agrees) < count_before
}

// Leaves just the positions of the tracks that would carry on in `taken`.
fn Tracker.roll_call(self, fates: [Fate], edit taken: Grid) -> Roll {
  proved require fates.size == @tracks.size, taken.max_distance == @options.min_spacing
  proved require are_found_in_view(@latest, fates)
  claim never panics except [count_is_full]
  claim @is_roll_of(fates, result, taken)

  // Without this limit, a scene that keeps shrinking would pile up tracks without end. It's well
  // under the spacing, so that new neighbors don't end each other as soon as they move.
  elbow_room = F64(taken.max_distance) / 2.0

  taken.clear()
  var live = List<Track>(), sources = List<Int>(), endings = List<Ending>()
  live.reserve(@tracks.size)
  sources.reserve(@tracks.size)
  for at, track in @tracks {
    invariant @has_called(fates, at, live, sources, endings)
    invariant identical(taken.points, positions(live))

    match fates[at] {
      :found(position, _) if area.is_masked(@mask, position) =>
        endings.push(Ending { track, reason: :masked })
      :found(position, _) if taken.is_clear(position, elbow_room) => {
        taken.add(position)
        live.push(Track { ..track, position, previous: track.position, age: one_more(track.age) })
        sources.push(at)
      }
      :found(_, _) => endings.push(Ending { track, reason: :crowded })
      :lost(reason) => endings.push(Ending { track, reason })
    }
  }

  motion = agreement.scene_motion(live, @tracks.size, @options.max_motion_error)
  judged = live.map(track => Track {
    ..track,
    agreement: agreement.of(track, motion, @options.max_motion_error),
  })

  Roll { live: judged, sources, endings, motion }
}

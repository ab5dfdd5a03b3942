// Follows the live tracks into a new frame, and decides which second tries the lost ones get.
//
// A lost track is first sought by the motion of the tracks that were found. While the scene's
// motion is then in doubt, it's sought by a rival group's, and lastly by the last frame's.

part of tracker

// Adds the positions of the tracks that carry on to `taken`.
fn Tracker.follow_tracks(edit self, edit taken: Grid) -> List<Ending> {
  proved require taken.points.is_empty() and taken.max_distance == @options.min_spacing
  proved require are_alike(@earlier.levels, @latest.levels)
  claim never panics except [count_is_full]
  claim are_accounted_for(old @tracks, @tracks, result)
  claim every k, track in @tracks {
    any at, was in old @tracks { @carries_on(was, (old @looks)[at], track, @looks[k]) }
  }

  claim every ending in result { @explains(old @tracks, old @looks, ending) }
  claim @count_before == (old @tracks).size
  claim if (@motion is none or 2 * count_agreeing(@tracks) < (old @tracks).size)
      and old @motion is some(last) {
    any retry in @retries { identical(retry.hint, last) }
  }

  claim have_elbow_room(@tracks, @options.min_spacing)
  claim identical(taken.points, positions(@tracks)) and taken.max_distance == old taken.max_distance

  starts = @tracks.map(track => track.position)
  leads = fate.first_leads(@earlier, @tracks, @looks, @options)
  var fates = fate.seek_all(@earlier, @latest, leads, @looks, @options), retries = List<Retry>()
  first = fate.first_hint(starts, fates)
  var roll = match first {
    some(hint) => @try_again(hint, edit fates, edit retries, edit taken)
    none => @roll_call(fates, edit taken)
  }

  if roll.is_in_doubt(@tracks.size)
      and first is some(hint)
      and fate.rival_hint(starts, fates, hint) is some(rival) {
    roll = @try_again(rival, edit fates, edit retries, edit taken)
  }

  if roll.is_in_doubt(@tracks.size) and @motion is some(last) {
    roll = @try_again(last, edit fates, edit retries, edit taken)
  }

  Roll { live, sources, endings, motion } = take roll
  keep_looks(edit @looks, sources, fates, @latest)
  @count_before = @tracks.size
  (@tracks, @motion, @retries) = (live, motion, retries)
  prove every at, was in old @tracks { identical(fates[at], @fate_of(was, (old @looks)[at])) }
  endings
}

// Seeks the lost tracks where the hint takes them, and then calls the roll.
fn Tracker.try_again(
  self,
  hint: Motion,
  edit fates: [Fate],
  edit retries: List<Retry>,
  edit taken: Grid,
) -> Roll {
  proved require are_alike(@earlier.levels, @latest.levels), fates.size == @tracks.size
  proved require are_found_in_view(@latest, fates), taken.max_distance == @options.min_spacing
  claim never panics except [count_is_full]
  claim if @has_tried(old retries, old fates) { @has_tried(retries, fates) }
  claim @is_roll_of(fates, result, taken)
  claim retries.size == (old retries).size + 1
    and identical(retries[..retries.size - 1], old retries)
  claim identical(retries[retries.size - 1].hint, hint)

  starts = @tracks.map(track => track.position)
  retries.push(fate.try_again(@earlier, @latest, starts, @looks, @options, hint, edit fates))
  @roll_call(fates, edit taken)
}

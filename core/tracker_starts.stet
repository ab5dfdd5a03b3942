// Starts new tracks wherever the live ones have left room.

part of tracker

fn Tracker.start_tracks(edit self, frame: Frame, edit taken: Grid) {
  proved require identical(taken.points, positions(@tracks))
  proved require taken.max_distance == @options.min_spacing
  proved require every track in @tracks { track.previous is not none }
  proved require @latest.has_size_of(frame)
  claim never panics except [count_is_full]
  claim @started >= old @started and @tracks.size >= old @tracks.size
  claim identical(@tracks[..old @tracks.size], old @tracks)
  claim identical(@looks[..old @tracks.size], old @looks)
  claim count_agreeing(@tracks) >= count_agreeing(old @tracks)
  claim new_ones_have_their_looks(@tracks, @looks, @latest)
  claim every at in old @tracks.size..@tracks.size {
    track = @tracks[at]
    track.previous is none
      and track.age == 0
      and track.agreement == :unjudged
      and track.number > old @started
      and select.is_off_edges(frame, track.position)
      and select.is_corner_at(frame, @options.min_score, track.position)
  }

  claim new_ones_are_spaced(@tracks, @options.min_spacing)
  claim select.is_full(frame, @options.min_score, @mask, positions(@tracks), @options.min_spacing)

  corners = select.fill(frame, @options.min_score, @mask, edit taken)
  add_tracks(corners, @latest, edit @tracks, edit @looks, edit @started)
  prove identical(positions(@tracks), taken.points)
  proof new_ones_are_outside(old @tracks, @tracks, corners, @mask)
  proof new_ones_are_judged(old @tracks, @tracks, @motion, @count_before, @options.max_motion_error)
}

// Starts a track at each corner. It isn't a method, because proving a tracker's claims through its
// loop takes many gigabytes.
fn add_tracks(
  corners: [Corner],
  latest: Pyramid,
  edit tracks: List<Track>,
  edit looks: List<Frozen<Look>>,
  edit started: Int,
) {
  proved require looks.size == tracks.size, started >= 0, are_in_order(tracks, started)
  proved require every corner in corners { is_in_view(finest_of(latest.levels), corner.position) }
  claim never panics except [count_is_full]
  claim started == old started + corners.size and are_in_order(tracks, started)
  claim tracks.size == old tracks.size + corners.size and looks.size == tracks.size
  claim identical(tracks[..old tracks.size], old tracks)
  claim identical(looks[..old tracks.size], old looks)
  claim every at in old tracks.size..tracks.size {
    track = tracks[at]
    track.previous is none
      and track.age == 0
      and track.agreement == :unjudged
      and track.number > old started
      and identical(track.position, corners[at - old tracks.size].position)
      and is_look_at(latest, track.position, looks[at])
  }

  for corner in corners {
    started = one_more(started)
    tracks.push(Track { number: started, position: corner.position, previous: none, age: 0 })
    looks.push(look_at(latest, corner.position))
  }
}

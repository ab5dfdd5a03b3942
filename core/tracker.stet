// Keeps numbered tracks from one frame to the next.
//
// This file has the calls, and what's proved of each. Its parts have the steps of `advance`, in the
// order that they're listed, and then the claims' terms and proofs.

part tracker_tries, tracker_roll, tracker_looks, tracker_starts, tracker_terms, tracker_proof

import ./agreement
import ./area { Area, is_in_any }
import ./fate { Fate, Retry }
import ./flow { are_alike, finest_of }
import ./follow { is_in_frame }
import ./frame { Frame, Point, Side }
import ./look { Look, is_in_view }
import ./motion { Motion }
import ./options { Options }
import ./pyramid { Pyramid }
import ./select { Corner }
import ./spacing { Grid }
import ./track { Ending, Reason, Track }

// It can't be copied, since a copy would hand out the same numbers again.
pub unique type Tracker {
  pub readonly options: Options,

  // The areas that tracks stay out of.
  pub readonly mask: List<Area>,

  // The tracks that are live in the latest frame, oldest first.
  pub readonly tracks: List<Track>,

  // How the scene moved from the frame before to the latest one, if enough tracks agree on that.
  pub readonly motion: Motion?,

  // How many tracks were sought in the latest frame. A quarter of that many have to agree on a
  // motion.
  count_before: Size,

  // What each of the tracks looked like when it started, or when it was last found to be `altered`.
  // They're behind pointers, since moving them all for each frame would slow it down.
  looks: List<Frozen<Look>>,

  // How many tracks have ever started, which is also the highest number so far.
  pub readonly started: Int,

  // The last two frames. Each new one takes over the memory of the earlier.
  earlier: Pyramid,
  latest: Pyramid,

  // The tries that lost tracks got between those two, after their first. Only claims read this.
  retries: List<Retry>,
}
  claim @started >= 0 and are_in_order(@tracks, @started) and @looks.size == @tracks.size
  claim @latest.levels.is_empty() or @latest.is_made_for(@options.levels)
  claim every track in @tracks { is_in_frame(@latest, track.position) }
  claim are_outside(@tracks, @mask)
  claim are_judged(@tracks, @motion, @count_before, @options.max_motion_error)

pub fn Tracker.new(options: Options = Options {}) -> Tracker {
  claim result.tracks.is_empty() and result.started == 0 and identical(result.options, options)
  claim result.mask.is_empty()

  Tracker {
    options,
    mask: [],
    tracks: [],
    motion: none,
    count_before: 0,
    looks: [],
    started: 0,
    earlier: Pyramid.new(),
    latest: Pyramid.new(),
    retries: [],
  }
}

// Follows each live track into the next frame, and starts new ones wherever there's room. Returns
// the tracks that ended, oldest first.
pub fn Tracker.advance(edit self, frame: Frame) -> List<Ending> {
  claim never panics except [count_is_full]
  claim terminates
  claim are_accounted_for(old @tracks, @tracks, result)
  claim every ending in result {
    if (old @latest).has_size_of(frame) {
      @explains(old @tracks, old @looks, ending)
    } else {
      ending.reason == :resized
    }
  }

  claim (old @latest).has_size_of(frame) or every track in @tracks { track.previous is none }

  // Each track is either new, with a number that has never been used, or continues an old one.
  claim @started >= old @started and identical(@options, old @options)
  claim identical(@mask, old @mask)
  claim every track in @tracks {
    if track.previous is none {
      track.number > old @started
        and track.age == 0
        and select.is_off_edges(frame, track.position)
        and select.is_corner_at(frame, @options.min_score, track.position)
    } else {
      any was in old @tracks { continues(was, track) }
    }
  }

  // One that continues has passed the backward check, and the comparison with its look. Whatever
  // its age, it only gets another look if that comparison calls for one.
  claim every k, track in @tracks {
    track.previous is none
      or any at, was in old @tracks { @carries_on(was, (old @looks)[at], track, @looks[k]) }
  }

  claim new_ones_have_their_looks(@tracks, @looks, @latest)

  // One that fails that check at every try ends in this frame, and for that reason.
  claim every at, was in old @tracks {
    first = fate.first_lead(@earlier, was, (old @looks)[at], @options)
    if (old @latest).has_size_of(frame)
        and fate.never_returns(@earlier, @latest, first, @options.max_return_error, @retries) {
      any ending in result {
        identical(ending.track, was) and ending.reason == :failed_return
      }
    }
  }

  claim are_judged(@tracks, @motion, (old @tracks).size, @options.max_motion_error)
  claim @motion is none or @count_before == (old @tracks).size
  claim (old @latest).has_size_of(frame) or @motion is none

  // Before it settles for a motion that the lost tracks could outvote, or for none, it seeks them
  // by the last one.
  claim if (old @latest).has_size_of(frame)
      and (@motion is none or 2 * count_agreeing(@tracks) < (old @tracks).size)
      and old @motion is some(last) {
    any retry in @retries { identical(retry.hint, last) }
  }

  claim have_elbow_room(@tracks, @options.min_spacing)
  claim new_ones_are_spaced(@tracks, @options.min_spacing)
  claim select.is_full(frame, @options.min_score, @mask, positions(@tracks), @options.min_spacing)

  // The searches above are between this frame and the one that the call before was given.
  claim @latest.shows(frame, @options.levels) and identical(@earlier, old @latest)

  is_same_size = @latest.has_size_of(frame)
  var endings = if is_same_size { List<Ending>() } else { @end_all(:resized) }
  swap(edit @earlier, edit @latest)
  @latest.load(frame, @options.levels)

  var taken = Grid.new(frame.width, frame.height, @options.min_spacing)
  if is_same_size { endings = @follow_tracks(edit taken) }
  @start_tracks(frame, edit taken)
  endings
}

// Ends every live track, as at a cut or at the end of a video. The tracker can go on to more
// frames, and its numbers carry on from where they were.
pub fn Tracker.stop(edit self) -> List<Ending> {
  claim never panics
  claim terminates
  claim identical(result, (old @tracks).map(track => Ending { track, reason: :stopped }))
  claim @tracks.is_empty() and @started == old @started and identical(@options, old @options)
  claim identical(@latest, old @latest) and identical(@mask, old @mask) and @motion is none

  @end_all(:stopped)
}

// Replaces the areas that tracks stay out of, and ends each live track that's in one. Returns those
// endings, oldest first. The areas last until the next call, and an empty list lifts them all. If
// too few tracks are left that agree with the motion, there's none.
pub fn Tracker.set_mask(edit self, areas: [Area]) -> List<Ending> {
  claim never panics
  claim terminates
  claim identical(@mask, areas) and @started == old @started and identical(@options, old @options)
  claim identical(@latest, old @latest) and @count_before == old @count_before
  claim are_accounted_for(old @tracks, @tracks, result)
  claim every ending in result {
    ending.reason == :masked and is_in_any(areas, ending.track.position)
  }

  // The others are as they were, with the same looks. They're judged by the motion that's left.
  claim every k, track in @tracks {
    any at, was in old @tracks {
      identical(track, Track { ..was, agreement: track.agreement })
        and identical(@looks[k], (old @looks)[at])
    }
  }

  claim if old @motion is some(given)
      and agreement.is_backed(given, @tracks, @count_before, @options.max_motion_error) {
    identical(@motion, old @motion)
  } else {
    @motion is none
  }

  var live = List<Track>(), looks = List<Frozen<Look>>(), endings = List<Ending>()
  for at, track in @tracks {
    invariant are_accounted_for(@tracks[..at], live, endings) and are_in_order(live, @started)
    invariant looks.size == live.size and are_outside(live, areas)

    // Each one that's kept still has its own look.
    invariant every k, kept in live {
      any i in 0..at {
        identical(kept, @tracks[i]) and identical(looks[k], @looks[i])
      }
    }

    if area.is_masked(areas, track.position) {
      endings.push(Ending { track, reason: :masked })
    } else {
      live.push(track)
      looks.push(@looks[at])
    }
  }

  proof some_are_judged(@tracks, live, @motion, @count_before, @options.max_motion_error)
  drop_weak_motion(edit @motion, edit live, @count_before, @options.max_motion_error)
  (@tracks, @looks, @mask) = (live, looks, copy areas)
  endings
}

// If too few of the tracks agree with the motion, there's none, and so none of them is judged.
fn drop_weak_motion(
  edit motion: Motion?,
  edit tracks: List<Track>,
  count_before: Size,
  distance: F64,
) {
  proved require are_judged_by(tracks, motion, distance)
  claim never panics
  claim are_judged(tracks, motion, count_before, distance)
  claim tracks.size == (old tracks).size and every at, track in tracks {
    identical(track, Track { ..(old tracks)[at], agreement: track.agreement })
  }

  claim identical(motion, old motion) or motion is none
  claim if old motion is some(given)
      and agreement.is_backed(given, tracks, count_before, distance) {
    motion is not none
  }

  if not agreement.is_enough(tracks.count(track => track.agreement == :agrees), count_before) {
    motion = none
    tracks = tracks.map(track => Track { ..track, agreement: :unjudged })
  }
}

fn Tracker.end_all(edit self, reason: Reason) -> List<Ending> {
  endings = @tracks.map(track => Ending { track, reason })
  @tracks.clear()
  @looks.clear()
  @motion = none
  endings
}

fn one_more(count: Int) -> Int { count.checked_add(1) else count_is_full() }

// At a million frames or new tracks a second, that would take 290,000 years.
fn count_is_full() -> never { panic("a tracker has counted past the largest Int") }

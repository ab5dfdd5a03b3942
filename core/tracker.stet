// Keeps numbered tracks from one frame to the next.

import ./agreement
import ./area { Area, is_in_any }
import ./fate { Fate, Retry }
import ./flow { are_alike, finest_of }
import ./follow { is_in_frame }
import ./frame { Frame, Point, Side }
import ./look { Look, is_in_view }
import ./motion { Motion }
import ./options { Options }
import ./pyramid { Pyramid }
import ./select { Corner }
import ./spacing { Grid }
import ./track { Ending, Reason, Track }

// It can't be copied, since a copy would hand out the same numbers again.
pub unique type Tracker {
  pub readonly options: Options,

  // The areas that tracks stay out of.
  pub readonly mask: List<Area>,

  // The tracks that are live in the latest frame, oldest first.
  pub readonly tracks: List<Track>,

  // How the scene moved from the frame before to the latest one, if enough tracks agree on that.
  pub readonly motion: Motion?,

  // How many tracks were sought in the latest frame. A quarter of that many have to agree on a
  // motion.
  count_before: Size,

  // What each of the tracks looked like when it started, or when it was last found to be `altered`.
  // They're behind pointers, since moving them all for each frame would slow it down.
  looks: List<Frozen<Look>>,

  // How many tracks have ever started, which is also the highest number so far.
  pub readonly started: Int,

  // The last two frames. Each new one takes over the memory of the earlier.
  earlier: Pyramid,
  latest: Pyramid,

  // The tries that lost tracks got between those two, after their first. Only claims read this.
  retries: List<Retry>,
}
  claim @started >= 0 and are_in_order(@tracks, @started) and @looks.size == @tracks.size
  claim @latest.levels.is_empty() or @latest.is_made_for(@options.levels)
  claim every track in @tracks { is_in_frame(@latest, track.position) }
  claim are_outside(@tracks, @mask)
  claim are_judged(@tracks, @motion, @count_before, @options.max_motion_error)

pub fn Tracker.new(options: Options = Options {}) -> Tracker {
  claim result.tracks.is_empty() and result.started == 0 and identical(result.options, options)
  claim result.mask.is_empty()

  Tracker {
    options,
    mask: [],
    tracks: [],
    motion: none,
    count_before: 0,
    looks: [],
    started: 0,
    earlier: Pyramid.new(),
    latest: Pyramid.new(),
    retries: [],
  }
}

// Follows each live track into the next frame, and starts new ones wherever there's room. Returns
// the tracks that ended, oldest first.
pub fn Tracker.advance(edit self, frame: Frame) -> List<Ending> {
  claim never panics except [count_is_full]
  claim terminates
  claim are_accounted_for(old @tracks, @tracks, result)
  claim every ending in result {
    if (old @latest).has_size_of(frame) {
      @explains(old @tracks, old @looks, ending)
    } else {
      ending.reason == :resized
    }
  }

  claim (old @latest).has_size_of(frame) or every track in @tracks { track.previous is none }

  // Each track is either new, with a number that has never been used, or continues an old one.
  claim @started >= old @started and identical(@options, old @options)
  claim identical(@mask, old @mask)
  claim every track in @tracks {
    if track.previous is none {
      track.number > old @started
        and track.age == 0
        and select.is_off_edges(frame, track.position)
        and select.is_corner_at(frame, @options.min_score, track.position)
    } else {
      any was in old @tracks { continues(was, track) }
    }
  }

  // One that continues has passed the backward check, and the comparison with its look. Whatever
  // its age, it only gets another look if that comparison calls for one.
  claim every k, track in @tracks {
    track.previous is none
      or any at, was in old @tracks { @carries_on(was, (old @looks)[at], track, @looks[k]) }
  }

  claim new_ones_have_their_looks(@tracks, @looks, @latest)

  // One that fails that check at every try ends in this frame, and for that reason.
  claim every at, was in old @tracks {
    first = fate.first_lead(@earlier, was, (old @looks)[at], @options)
    if (old @latest).has_size_of(frame)
        and fate.never_returns(@earlier, @latest, first, @options.max_return_error, @retries) {
      any ending in result {
        identical(ending.track, was) and ending.reason == :failed_return
      }
    }
  }

  claim are_judged(@tracks, @motion, (old @tracks).size, @options.max_motion_error)
  claim @motion is none or @count_before == (old @tracks).size
  claim (old @latest).has_size_of(frame) or @motion is none

  // Before it settles for a motion that the lost tracks could outvote, or for none, it seeks them
  // by the last one.
  claim if (old @latest).has_size_of(frame)
      and (@motion is none or 2 * count_agreeing(@tracks) < (old @tracks).size)
      and old @motion is some(last) {
    any retry in @retries { identical(retry.hint, last) }
  }

  claim have_elbow_room(@tracks, @options.min_spacing)
  claim new_ones_are_spaced(@tracks, @options.min_spacing)
  claim select.is_full(frame, @options.min_score, @mask, positions(@tracks), @options.min_spacing)

  // The searches above are between this frame and the one that the call before was given.
  claim @latest.shows(frame, @options.levels) and identical(@earlier, old @latest)

  is_same_size = @latest.has_size_of(frame)
  var endings = if is_same_size { List<Ending>() } else { @end_all(:resized) }
  swap(edit @earlier, edit @latest)
  @latest.load(frame, @options.levels)

  var taken = Grid.new(frame.width, frame.height, @options.min_spacing)
  if is_same_size { endings = @follow_tracks(edit taken) }
  @start_tracks(frame, edit taken)
  endings
}

// Ends every live track, as at a cut or at the end of a video. The tracker can go on to more
// frames, and its numbers carry on from where they were.
pub fn Tracker.stop(edit self) -> List<Ending> {
  claim never panics
  claim terminates
  claim identical(result, (old @tracks).map(track => Ending { track, reason: :stopped }))
  claim @tracks.is_empty() and @started == old @started and identical(@options, old @options)
  claim identical(@latest, old @latest) and identical(@mask, old @mask) and @motion is none

  @end_all(:stopped)
}

// Replaces the areas that tracks stay out of, and ends each live track that's in one. Returns those
// endings, oldest first. The areas last until the next call, and an empty list lifts them all. If
// too few tracks are left that agree with the motion, there's none.
pub fn Tracker.set_mask(edit self, areas: [Area]) -> List<Ending> {
  claim never panics
  claim terminates
  claim identical(@mask, areas) and @started == old @started and identical(@options, old @options)
  claim identical(@latest, old @latest) and @count_before == old @count_before
  claim are_accounted_for(old @tracks, @tracks, result)
  claim every ending in result {
    ending.reason == :masked and is_in_any(areas, ending.track.position)
  }

  // The others are as they were, with the same looks. They're judged by the motion that's left.
  claim every k, track in @tracks {
    any at, was in old @tracks {
      identical(track, Track { ..was, agreement: track.agreement })
        and identical(@looks[k], (old @looks)[at])
    }
  }

  claim if old @motion is some(given)
      and agreement.is_backed(given, @tracks, @count_before, @options.max_motion_error) {
    identical(@motion, old @motion)
  } else {
    @motion is none
  }

  var live = List<Track>(), looks = List<Frozen<Look>>(), endings = List<Ending>()
  for at, track in @tracks {
    invariant are_accounted_for(@tracks[..at], live, endings) and are_in_order(live, @started)
    invariant looks.size == live.size and are_outside(live, areas)

    // Each one that's kept still has its own look.
    invariant every k, kept in live {
      any i in 0..at {
        identical(kept, @tracks[i]) and identical(looks[k], @looks[i])
      }
    }

    if area.is_masked(areas, track.position) {
      endings.push(Ending { track, reason: :masked })
    } else {
      live.push(track)
      looks.push(@looks[at])
    }
  }

  proof some_are_judged(@tracks, live, @motion, @count_before, @options.max_motion_error)
  drop_weak_motion(edit @motion, edit live, @count_before, @options.max_motion_error)
  (@tracks, @looks, @mask) = (live, looks, copy areas)
  endings
}

// If too few of the tracks agree with the motion, there's none, and so none of them is judged.
fn drop_weak_motion(
  edit motion: Motion?,
  edit tracks: List<Track>,
  count_before: Size,
  distance: F64,
) {
  proved require are_judged_by(tracks, motion, distance)
  claim never panics
  claim are_judged(tracks, motion, count_before, distance)
  claim tracks.size == (old tracks).size and every at, track in tracks {
    identical(track, Track { ..(old tracks)[at], agreement: track.agreement })
  }

  claim identical(motion, old motion) or motion is none
  claim if old motion is some(given)
      and agreement.is_backed(given, tracks, count_before, distance) {
    motion is not none
  }

  if not agreement.is_enough(tracks.count(track => track.agreement == :agrees), count_before) {
    motion = none
    tracks = tracks.map(track => Track { ..track, agreement: :unjudged })
  }
}

fn Tracker.end_all(edit self, reason: Reason) -> List<Ending> {
  endings = @tracks.map(track => Ending { track, reason })
  @tracks.clear()
  @looks.clear()
  @motion = none
  endings
}

// Adds the positions of the tracks that carry on to `taken`.
fn Tracker.follow_tracks(edit self, edit taken: Grid) -> List<Ending> {
  proved require taken.points.is_empty() and taken.max_distance == @options.min_spacing
  proved require are_alike(@earlier.levels, @latest.levels)
  claim never panics except [count_is_full]
  claim are_accounted_for(old @tracks, @tracks, result)
  claim every k, track in @tracks {
    any at, was in old @tracks { @carries_on(was, (old @looks)[at], track, @looks[k]) }
  }

  claim every ending in result { @explains(old @tracks, old @looks, ending) }
  claim @count_before == (old @tracks).size
  claim if (@motion is none or 2 * count_agreeing(@tracks) < (old @tracks).size)
      and old @motion is some(last) {
    any retry in @retries { identical(retry.hint, last) }
  }

  claim have_elbow_room(@tracks, @options.min_spacing)
  claim identical(taken.points, positions(@tracks)) and taken.max_distance == old taken.max_distance

  starts = @tracks.map(track => track.position)
  leads = fate.first_leads(@earlier, @tracks, @looks, @options)
  var fates = fate.seek_all(@earlier, @latest, leads, @looks, @options), retries = List<Retry>()
  first = fate.first_hint(starts, fates)
  if first is some(hint) { @try_again(hint, edit fates, edit retries) }

  var roll = @roll_call(fates, edit taken)
  if roll.is_in_doubt(@tracks.size)
      and first is some(hint)
      and fate.rival_hint(starts, fates, hint) is some(rival) {
    @try_again(rival, edit fates, edit retries)
    roll = @roll_call(fates, edit taken)
  }

  if roll.is_in_doubt(@tracks.size) and @motion is some(last) {
    @try_again(last, edit fates, edit retries)
    roll = @roll_call(fates, edit taken)
  }

  Roll { live, sources, endings, motion } = take roll
  keep_looks(edit @looks, sources, fates, @latest)
  @count_before = @tracks.size
  (@tracks, @motion, @retries) = (live, motion, retries)
  prove every at, was in old @tracks { identical(fates[at], @fate_of(was, (old @looks)[at])) }
  endings
}

fn Tracker.try_again(self, hint: Motion, edit fates: [Fate], edit retries: List<Retry>) {
  proved require are_alike(@earlier.levels, @latest.levels), fates.size == @tracks.size
  claim never panics
  claim if @has_tried(old retries, old fates) { @has_tried(retries, fates) }
  claim retries.size == (old retries).size + 1
    and identical(retries[..retries.size - 1], old retries)
  claim identical(retries[retries.size - 1].hint, hint)

  starts = @tracks.map(track => track.position)
  retries.push(fate.try_again(@earlier, @latest, starts, @looks, @options, hint, edit fates))
}

// How things would stand if no track got another try. `sources` has the index that each live
// track had before.
type Roll { live: List<Track>, sources: List<Int>, endings: List<Ending>, motion: Motion? }

// Unless half of the tracks stand behind a motion, the lost ones may belong to a larger group.
fn Roll.is_in_doubt(self, count_before: Size) -> Bool {
  @motion is none or 2 * @live.count(track => track.agreement == :agrees) < count_before
}

// Leaves just the positions of the tracks that would carry on in `taken`.
fn Tracker.roll_call(self, fates: [Fate], edit taken: Grid) -> Roll {
  proved require fates.size == @tracks.size, taken.max_distance == @options.min_spacing
  proved require are_found_in_view(@latest, fates)
  claim never panics except [count_is_full]
  claim @has_called(fates, @tracks.size, result.live, result.sources, result.endings)
  claim are_judged(result.live, result.motion, @tracks.size, @options.max_motion_error)
  claim identical(taken.points, positions(result.live))
    and taken.max_distance == old taken.max_distance

  // Without this limit, a scene that keeps shrinking would pile up tracks without end. It's well
  // under the spacing, so that new neighbors don't end each other as soon as they move.
  elbow_room = F64(taken.max_distance) / 2.0

  taken.clear()
  var live = List<Track>(), sources = List<Int>(), endings = List<Ending>()
  live.reserve(@tracks.size)
  sources.reserve(@tracks.size)
  for at, track in @tracks {
    invariant @has_called(fates, at, live, sources, endings)
    invariant identical(taken.points, positions(live))

    match fates[at] {
      :found(position, _) if area.is_masked(@mask, position) =>
        endings.push(Ending { track, reason: :masked })
      :found(position, _) if taken.is_clear(position, elbow_room) => {
        taken.add(position)
        live.push(Track { ..track, position, previous: track.position, age: one_more(track.age) })
        sources.push(at)
      }
      :found(_, _) => endings.push(Ending { track, reason: :crowded })
      :lost(reason) => endings.push(Ending { track, reason })
    }
  }

  motion = agreement.scene_motion(live, @tracks.size, @options.max_motion_error)
  judged = live.map(track => Track {
    ..track,
    agreement: agreement.of(track, motion, @options.max_motion_error),
  })

  Roll { live: judged, sources, endings, motion }
}

// Leaves just the looks at `sources`, and renews those that are altered. It works in place, since
// even sharing each look with a new list takes a twentieth of a frame's time.
fn keep_looks(edit looks: List<Frozen<Look>>, sources: [Int], fates: [Fate], latest: Pyramid) {
  proved require fates.size == looks.size, are_rising(sources, looks.size)
  proved require are_found_in_view(latest, fates)
  claim never panics
  claim looks.size == sources.size
    and every j, at in sources { is_next_look(latest, (old looks)[at], fates[at], looks[j]) }

  for j, at in sources {
    invariant looks.size == fates.size and j <= looks.size

    // The looks before j are done, and those still to come haven't been moved.
    invariant every i in 0..j {
      is_next_look(latest, (old looks)[sources[i]], fates[sources[i]], looks[i])
    }

    invariant every i in j..sources.size { identical(looks[sources[i]], (old looks)[sources[i]]) }

    looks.swap(j, at)
    if fates[at] is :found(place, true) { looks[j] = look_at(latest, place) }
  }

  looks.truncate(sources.size)
}

fn Tracker.start_tracks(edit self, frame: Frame, edit taken: Grid) {
  proved require identical(taken.points, positions(@tracks))
  proved require taken.max_distance == @options.min_spacing
  proved require every track in @tracks { track.previous is not none }
  proved require @latest.has_size_of(frame)
  claim never panics except [count_is_full]
  claim @started >= old @started and @tracks.size >= old @tracks.size
  claim identical(@tracks[..old @tracks.size], old @tracks)
  claim identical(@looks[..old @tracks.size], old @looks)
  claim count_agreeing(@tracks) >= count_agreeing(old @tracks)
  claim new_ones_have_their_looks(@tracks, @looks, @latest)
  claim every at in old @tracks.size..@tracks.size {
    track = @tracks[at]
    track.previous is none
      and track.age == 0
      and track.agreement == :unjudged
      and track.number > old @started
      and select.is_off_edges(frame, track.position)
      and select.is_corner_at(frame, @options.min_score, track.position)
  }

  claim new_ones_are_spaced(@tracks, @options.min_spacing)
  claim select.is_full(frame, @options.min_score, @mask, positions(@tracks), @options.min_spacing)

  corners = select.fill(frame, @options.min_score, @mask, edit taken)
  add_tracks(corners, @latest, edit @tracks, edit @looks, edit @started)
  prove identical(positions(@tracks), taken.points)
  proof new_ones_are_outside(old @tracks, @tracks, corners, @mask)
  proof new_ones_are_judged(old @tracks, @tracks, @motion, @count_before, @options.max_motion_error)
}

// Starts a track at each corner. It isn't a method, because proving a tracker's claims through its
// loop takes many gigabytes.
fn add_tracks(
  corners: [Corner],
  latest: Pyramid,
  edit tracks: List<Track>,
  edit looks: List<Frozen<Look>>,
  edit started: Int,
) {
  proved require looks.size == tracks.size, started >= 0, are_in_order(tracks, started)
  proved require every corner in corners { is_in_view(finest_of(latest.levels), corner.position) }
  claim never panics except [count_is_full]
  claim started == old started + corners.size and are_in_order(tracks, started)
  claim tracks.size == old tracks.size + corners.size and looks.size == tracks.size
  claim identical(tracks[..old tracks.size], old tracks)
  claim identical(looks[..old tracks.size], old looks)
  claim every at in old tracks.size..tracks.size {
    track = tracks[at]
    track.previous is none
      and track.age == 0
      and track.agreement == :unjudged
      and track.number > old started
      and identical(track.position, corners[at - old tracks.size].position)
      and is_look_at(latest, track.position, looks[at])
  }

  for corner in corners {
    started = one_more(started)
    tracks.push(Track { number: started, position: corner.position, previous: none, age: 0 })
    looks.push(look_at(latest, corner.position))
  }
}

fn look_at(pyramid: Pyramid, place: Point) -> Frozen<Look> {
  proved require is_in_view(finest_of(pyramid.levels), place)
  claim never panics
  claim is_look_at(pyramid, place, result)

  Frozen.of(Look.new(pyramid.levels[0], place))
}

fn one_more(count: Int) -> Int { count.checked_add(1) else count_is_full() }

// At a million frames or new tracks a second, that would take 290,000 years.
fn count_is_full() -> never { panic("a tracker has counted past the largest Int") }

// What follows are the terms that the claims use.

// The numbers are from 1 to `highest`, and each is higher than the one before.
spec fn are_in_order(tracks: [Track], highest: Int) -> Bool {
  every at, track in tracks {
    1 <= track.number <= highest and every before in 0..at { tracks[before].number < track.number }
  }
}

// Each track from before is either still live or has ended, and not both. Nothing else has ended,
// and nothing has ended twice.
spec fn are_accounted_for(before: [Track], live: [Track], endings: [Ending]) -> Bool {
  (every was in before {
    (any track in live { track.number == was.number })
      != (any ending in endings { ending.track.number == was.number })
  })
    and every at, ending in endings {
      (any was in before { identical(ending.track, was) })
        and every other in 0..at { endings[other].track.number < ending.track.number }
    }
}

spec fn continues(was: Track, track: Track) -> Bool {
  track.number == was.number
    and identical(track.previous, some(was.position))
    and track.age == was.age + 1
}

// `track` is `was` a frame later, has passed the backward check, and has the look that it should.
spec fn Tracker.carries_on(self, was: Track, old_look: Look, track: Track, look: Look) -> Bool {
  is_where_found(was, @fate_of(was, old_look), track)
    and is_next_look(@latest, old_look, @fate_of(was, old_look), look)
    and fate.tracks_back_at_some_try(
      @earlier, @latest, was.position, track.position, @options.max_return_error, @retries,
    )
}

spec fn Tracker.fate_of(self, was: Track, look: Look) -> Fate {
  fate.of_tries(@earlier, @latest, was, look, @options, @retries)
}

// The fates are what those tries come to.
spec fn Tracker.has_tried(self, retries: [Retry], fates: [Fate]) -> Bool {
  fates.size == @tracks.size and @looks.size == @tracks.size and every at, track in @tracks {
    identical(fates[at], fate.of_tries(@earlier, @latest, track, @looks[at], @options, retries))
  }
}

// Each of the first `count` tracks is live or has ended, as its fate and the older ones call for.
spec fn Tracker.has_called(
  self,
  fates: [Fate],
  count: Int,
  live: [Track],
  sources: [Int],
  endings: [Ending],
) -> Bool {
  0 <= count <= @tracks.size
    and fates.size == @tracks.size
    and are_accounted_for(@tracks[..count], live, endings)
    and are_in_order(live, @started)
    and sources.size == live.size
    and are_rising(sources, count)
    and (every j, kept in live { is_where_found(@tracks[sources[j]], fates[sources[j]], kept) })
    and (every ending in endings {
      any k in 0..count {
        identical(ending.track, @tracks[k])
          and is_explained(ending, fates[k], live, @mask, @options.min_spacing)
      }
    })
    and have_elbow_room(live, @options.min_spacing)
    and are_outside(live, @mask)
    and every kept in live { is_in_frame(@latest, kept.position) }
}

spec fn are_rising(indexes: [Int], end: Int) -> Bool {
  every j, at in indexes {
    j <= at < end and every before in 0..j { indexes[before] < at }
  }
}

spec fn is_where_found(was: Track, outcome: Fate, track: Track) -> Bool {
  continues(was, track) and outcome is :found(end, _) and identical(end, track.position)
}

// A track only has a new look if it's altered.
spec fn is_next_look(latest: Pyramid, old_look: Look, outcome: Fate, look: Look) -> Bool {
  if outcome is :found(end, true) {
    is_look_at(latest, end, look)
  } else {
    identical(look, old_look)
  }
}

spec fn are_found_in_view(latest: Pyramid, fates: [Fate]) -> Bool {
  every outcome in fates {
    if outcome is :found(end, _) {
      is_in_frame(latest, end) and is_in_view(finest_of(latest.levels), end)
    }
  }
}

// The look is what's around that place in the frame.
spec fn is_look_at(pyramid: Pyramid, place: Point, look: Look) -> Bool {
  opaque

  level = finest_of(pyramid.levels)
  is_in_view(level, place) and identical(look, Look.new(level, place))
}

// The reason for an ending is the one that following the track gave.
spec fn Tracker.explains(self, before: [Track], looks: [Frozen<Look>], ending: Ending) -> Bool {
  any at, look in looks {
    at < before.size
      and identical(ending.track, before[at])
      and is_explained(ending, @fate_of(before[at], look), @tracks, @mask, @options.min_spacing)
  }
}

// One that was found is only ended if it's in the mask, or else if it came within half the spacing
// of an older, live track.
spec fn is_explained(
  ending: Ending,
  outcome: Fate,
  live: [Track],
  mask: [Area],
  spacing: Side,
) -> Bool {
  match outcome {
    :lost(reason) => ending.reason == reason
    :found(end, _) if is_in_any(mask, end) => ending.reason == :masked
    :found(end, _) => ending.reason == :crowded and any older in live {
      older.number < ending.track.number and not are_apart(older.position, end, spacing)
    }
  }
}

spec fn count_agreeing(tracks: [Track]) -> Int { tracks.count(track => track.agreement == :agrees) }

spec fn are_outside(tracks: [Track], mask: [Area]) -> Bool {
  every track in tracks { not is_in_any(mask, track.position) }
}

// There's only a motion if enough of the tracks agree with it, and each is judged by it.
spec fn are_judged(tracks: [Track], motion: Motion?, count_before: Int, distance: F64) -> Bool {
  opaque

  (motion is not some(given) or agreement.is_backed(given, tracks, count_before, distance))
    and are_judged_by(tracks, motion, distance)
}

spec fn are_judged_by(tracks: [Track], motion: Motion?, distance: F64) -> Bool {
  every track in tracks {
    track.agreement == agreement.by_formula(track, motion, distance)
  }
}

proof fn new_ones_are_outside(before: [Track], after: [Track], corners: [Corner], mask: [Area]) {
  require are_outside(before, mask),
    every corner in corners { not is_in_any(mask, corner.position) }
  require after.size == before.size + corners.size, identical(after[..before.size], before)
  require every k, corner in corners { identical(after[before.size + k].position, corner.position) }
  claim are_outside(after, mask)
}

proof fn some_are_judged(all: [Track], part: [Track], motion: Motion?, count: Int, distance: F64) {
  require are_judged(all, motion, count, distance)
  require every kept in part {
    any track in all { identical(kept, track) }
  }

  claim are_judged_by(part, motion, distance)
}

proof fn new_ones_are_judged(
  before: [Track],
  after: [Track],
  motion: Motion?,
  count: Int,
  distance: F64,
) {
  require are_judged(before, motion, count, distance)
  require after.size >= before.size, identical(after[..before.size], before)
  require every at in before.size..after.size {
    after[at].previous is none and after[at].agreement == :unjudged
  }

  claim are_judged(after, motion, count, distance)
}

// No track that was followed is within half the spacing of an older one.
spec fn have_elbow_room(tracks: [Track], spacing: Side) -> Bool {
  every at, track in tracks {
    every before in 0..at {
      track.previous is none or are_apart(tracks[before].position, track.position, spacing)
    }
  }
}

spec fn are_apart(a: Point, b: Point, spacing: Side) -> Bool {
  a.distance_to(b) >= F64(spacing) / 2.0
}

// New tracks come last, and each is at the full spacing from all that are before it.
spec fn new_ones_are_spaced(tracks: [Track], spacing: Side) -> Bool {
  every at, track in tracks {
    every before in 0..at {
      if track.previous is none {
        tracks[before].position.distance_to(track.position) >= F64(spacing)
      } else {
        tracks[before].previous is not none
      }
    }
  }
}

// It's opaque because proving `advance` otherwise takes many gigabytes.
spec fn new_ones_have_their_looks(tracks: [Track], looks: [Frozen<Look>], latest: Pyramid) -> Bool {
  opaque

  looks.size == tracks.size and every at, track in tracks {
    if track.previous is none { is_look_at(latest, track.position, looks[at]) }
  }
}

spec fn positions(tracks: [Track]) -> [Point] { tracks.map(track => track.position) }

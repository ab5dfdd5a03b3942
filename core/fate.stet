// Seeks each track in the next frame, and seeks a lost one again where a motion would take it.
//
// A try's result is built up in three stages, each of which adds checks to the one before:
//
// - A `flow.Search` is where one search of the pixels led, in either direction.
// - A `follow.Outcome` also has the search back, and the comparison with the last frame.
// - A `Fate` also has the comparison with the track's look.

import parallel
import ./fit { Move }
import ./flow { are_alike, finest_of }
import ./follow { Lead, is_in_frame }
import ./frame { Point }
import ./lanes { Pair }
import ./look { Likeness, Look, is_in_view }
import ./motion { Motion }
import ./options { Options }
import ./pull { Pull }
import ./pyramid { Pyramid }
import ./track { Reason, Track }

// A track that's found has passed every check of the pixels. The roll call can still end it, if
// it's in a marked area or is crowded.
pub type Fate = found(place: Point, next_look: NextLook) | lost(Reason)

// A track gets a new look if what it's on has been `altered`.
pub type NextLook = same_look | new_look

// Moves that miss a motion by less than this are one group, whatever the caller counts as agreeing.
const together = 1.0

// Pulling each track in every frame would take a twelfth of the time.
const pull_period = 3

const enough_for_hint = 256

// Every try is another chance to find a look-alike. So a find only counts if it's within half a
// window of where the other tracks say that it should be.
const max_miss = 8.0

// One more try for the lost tracks. They were sought where `hint` takes them, and `corrected` is
// the motion that most of the finds share, if that's known.
pub data Retry { hint: Motion, corrected: Motion }

fn Retry.accepts(self, move: Move) -> Bool {
  claim never panics
  claim terminates

  is_near(move, @hint, max_miss) or is_near(move, @corrected, max_miss)
}

// The leads for the first try, with any pull toward the look at the same index.
pub fn first_leads(
  earlier: Pyramid,
  tracks: [Track],
  looks: [Frozen<Look>],
  options: Options,
) -> List<Lead> {
  proved require looks.size == tracks.size, tracks.is_empty() or finest_of(earlier.levels).width > 0
  proved require every track in tracks { is_in_frame(earlier, track.position) }
  claim never panics
  claim terminates
  claim result.size == tracks.size and every at, track in tracks {
    identical(result[at], first_lead(earlier, track, looks[at], options))
  }

  var leads = tracks.map(track => Lead { start: track.position })
  leads.parallel_chunks(64, (first, edit batch) => {
    for k in 0..batch.size {
      batch[k] = pulled_lead(earlier, tracks[first + k], looks[first + k], options)
    }
  })

  leads
}

fn pulled_lead(earlier: Pyramid, track: Track, look: Look, options: Options) -> Lead {
  proved require finest_of(earlier.levels).width > 0, is_in_frame(earlier, track.position)
  claim never panics
  claim terminates
  claim identical(result, first_lead(earlier, track, look, options))

  start = track.position
  if track.age % pull_period != 0 { return Lead { start } }
  Lead { start, pull: Pull.toward(look, earlier.levels[0], start, options) }
}

// Follows each lead, and compares what it finds with the look at the same index.
pub fn seek_all(
  earlier: Pyramid,
  later: Pyramid,
  leads: [Lead],
  looks: [Frozen<Look>],
  options: Options,
) -> List<Fate> {
  proved require looks.size == leads.size, follow.can_follow(earlier, later, leads)
  claim never panics
  claim terminates
  claim result.size == leads.size and every at, lead in leads {
    identical(result[at], of_try(earlier, later, lead, looks[at], options))
  }

  outcomes = follow.follow_all(earlier, later, leads, options)
  parallel.filled_by(outcomes.size, at => match outcomes[at] {
    :moved(end) => match looks[at].compare(later.levels[0], end, options.min_similarity) {
      :same => Fate.found(end, :same_look)
      :altered => :found(end, :new_look)
      :other => :lost(:changed)
    }
    :lost(reason) => :lost(reason)
  })
}

// How the tracks that were found say that the scene moved, however few they are. It's none if all
// were found, since there's then nothing to seek.
pub fn first_hint(starts: [Point], fates: [Fate]) -> Motion? {
  proved require fates.size == starts.size
  claim never panics
  claim terminates

  moves = moves_of(starts, fates)
  if moves.size == fates.size { return none }

  // Fitting thousands of moves would take a twentieth of a frame's time, and a hint can be rough.
  stride = max(moves.size / enough_for_hint, 1)
  fit.largest_group(List.filled_by(moves.size / stride, at => moves[at * stride]), together)
}

// How the tracks moved that went somewhere else, in case the first hint only came from something
// like a logo.
pub fn rival_hint(starts: [Point], fates: [Fate], first: Motion) -> Motion? {
  proved require fates.size == starts.size
  claim never panics
  claim terminates

  common_motion(moves_of(starts, fates).filter(move => not is_near(move, first, max_miss)))
}

// Gives each lost track another try. One that isn't found keeps the reason that it had.
pub fn try_again(
  earlier: Pyramid,
  later: Pyramid,
  starts: [Point],
  looks: [Frozen<Look>],
  options: Options,
  hint: Motion,
  edit fates: [Fate],
) -> Retry {
  proved require looks.size == starts.size, fates.size == starts.size
  proved require are_alike(earlier.levels, later.levels)
  proved require every start in starts { is_in_frame(earlier, start) }
  claim never panics
  claim terminates
  claim identical(result.hint, hint)
  claim every at, start in starts {
    identical(
      fates[at],
      of_retry(earlier, later, start, looks[at], options, result, (old fates)[at]),
    )
  }

  lost = List.filled_by(fates.size, at => at).filter(at => fates[at] is :lost(_))
  leads = lost.map(at => lead_of(starts[at], hint))
  tries = seek_all(earlier, later, leads, lost.map(at => looks[at]), options)
  corrected = common_motion(moves_of(lost.map(at => starts[at]), tries)) else hint
  retry = Retry { hint, corrected }
  for k, at in lost {
    invariant every i, start in starts {
      identical(
        fates[i],
        if lost[..k].has(i) {
          of_retry(earlier, later, start, looks[i], options, retry, (old fates)[i])
        } else {
          (old fates)[i]
        },
      )
    }

    if tries[k] is :found(to, _) and retry.accepts(Move { from: starts[at], to }) {
      fates[at] = tries[k]
    }
  }

  retry
}

fn moves_of(starts: [Point], fates: [Fate]) -> List<Move> {
  proved require fates.size == starts.size

  var moves = List<Move>()
  moves.reserve(fates.size)
  for at, fate in fates {
    if fate is :found(to, _) { moves.push(Move { from: starts[at], to }) }
  }

  moves
}

// The motion that most of the moves share. Any two fit some motion, so it takes three.
fn common_motion(moves: [Move]) -> Motion? {
  if moves.size < 3 { return none }
  motion = try fit.largest_group(moves, together)
  count = moves.count(move => is_near(move, motion, together))
  if count >= 3 and 2 * count > moves.size { motion } else { none }
}

inline fn is_near(move: Move, motion: Motion, distance: F64) -> Bool {
  miss = motion.place_of(move.from.x, move.from.y).minus(Pair { x: move.to.x, y: move.to.y })
  miss.is_shorter_than(distance)
}

// A lead's hint is in whole pixels, since the look nearby tries whole shifts from it.
pub fn lead_of(start: Point, motion: Motion) -> Lead {
  claim never panics
  claim terminates
  claim identical(result.start, start)

  place = motion.place_of(start.x, start.y)
  Lead { start, hint: Pair { x: (place.x - start.x).round(), y: (place.y - start.y).round() } }
}

// What follows are the terms that the claims use.

pub spec fn first_lead(earlier: Pyramid, track: Track, look: Look, options: Options) -> Lead {
  opaque

  claim identical(result.start, track.position) and identical(result.hint, flow.no_hint)

  (level, start) = (finest_of(earlier.levels), track.position)
  if track.age % 3 == 0 and level.width > 0 and is_in_frame(earlier, start) {
    Lead { start, pull: Pull.toward(look, level, start, options) }
  } else {
    Lead { start }
  }
}

// What becomes of a track at the first try, and then at each of the others.
pub spec fn of_tries(
  earlier: Pyramid,
  later: Pyramid,
  track: Track,
  look: Look,
  options: Options,
  retries: [Retry],
) -> Fate {
  opaque

  decreases retries.size

  // A track that's found at the first try stays where it was found, and one that's never found
  // ends for the first try's reason.
  spec start = track.position
  spec lead = first_lead(earlier, track, look, options)
  spec first = of_try(earlier, later, lead, look, options)
  claim if first is :found(_, _) or result is :lost(_) { identical(result, first) }

  // One that's saved has passed all that a first try has to.
  claim identical(result, first) or any retry in retries {
    identical(result, of_try(earlier, later, lead_of(start, retry.hint), look, options))
  }

  claim if result is :found(end, next_look) {
    tracks_back_at_some_try(earlier, later, start, end, options.max_return_error, retries)
      and has_passed(later, look, end, next_look, options.min_similarity)
  }

  claim if never_returns(earlier, later, lead, options.max_return_error, retries) {
    result is :lost(:failed_return)
  }

  last = retries.last()
    else return of_try(earlier, later, first_lead(earlier, track, look, options), look, options)
  before = of_tries(earlier, later, track, look, options, retries[..retries.size - 1])
  of_retry(earlier, later, track.position, look, options, last, before)
}

pub spec fn of_retry(
  earlier: Pyramid,
  later: Pyramid,
  start: Point,
  look: Look,
  options: Options,
  retry: Retry,
  before: Fate,
) -> Fate {
  again = of_try(earlier, later, lead_of(start, retry.hint), look, options)
  if before is :lost(_) and again is :found(to, _) and retry.accepts(Move { from: start, to }) {
    again
  } else {
    before
  }
}

pub spec fn of_try(
  earlier: Pyramid,
  later: Pyramid,
  lead: Lead,
  look: Look,
  options: Options,
) -> Fate {
  opaque

  claim if result is :found(end, next_look) {
    follow.tracks_back(earlier, later, lead, end, options.max_return_error)
      and follow.returns_home(earlier, later, lead, options.max_return_error)
      and has_passed(later, look, end, next_look, options.min_similarity)
  }

  claim (result is :lost(:failed_return))
    == follow.fails_to_return(earlier, later, lead, options.max_return_error)

  match follow.outcome_of(earlier, later, lead, options) {
    :moved(end) => match likeness_in(later, look, end, options.min_similarity) {
      :same => :found(end, :same_look)
      :altered => :found(end, :new_look)
      :other => :lost(:changed)
    }
    :lost(reason) => :lost(reason)
  }
}

// The place is in view, and its look either still matches or has only been altered.
pub spec fn has_passed(
  later: Pyramid,
  look: Look,
  place: Point,
  next_look: NextLook,
  min_similarity: F64,
) -> Bool {
  is_in_frame(later, place)
    and is_in_view(finest_of(later.levels), place)
    and likeness_in(later, look, place, min_similarity)
      == if next_look == :new_look { :altered } else { :same }
}

// The search back from `end` came to near `start`, with no hint or with that of some retry.
pub spec fn tracks_back_at_some_try(
  earlier: Pyramid,
  later: Pyramid,
  start: Point,
  end: Point,
  limit: F64,
  retries: [Retry],
) -> Bool {
  opaque

  follow.tracks_back(earlier, later, Lead { start }, end, limit) or any retry in retries {
    follow.tracks_back(earlier, later, lead_of(start, retry.hint), end, limit)
  }
}

// The first try found the point ahead but not back, and no retry found it both ways.
pub spec fn never_returns(
  earlier: Pyramid,
  later: Pyramid,
  first: Lead,
  limit: F64,
  retries: [Retry],
) -> Bool {
  opaque

  follow.fails_to_return(earlier, later, first, limit) and every retry in retries {
    not follow.returns_home(earlier, later, lead_of(first.start, retry.hint), limit)
  }
}

spec fn likeness_in(pyramid: Pyramid, look: Look, place: Point, min_similarity: F64) -> Likeness {
  opaque

  level = finest_of(pyramid.levels)
  if is_in_view(level, place) { look.compare(level, place, min_similarity) } else { :other }
}

// Finds where a point of one frame is in another, in two ways. Going from the coarsest copies down
// to the finest reaches far, but a repeating pattern can lead it anywhere. Trying every place
// nearby can't be misled, but only finds a small move. If both find a match, the near one wins
// unless the far one is clearly better.
//
// Each lane has a search of its own, and none affects another.

import ./frame { Point }
import ./lanes { Lane, Lanes, Pair, Pairs }
import ./nearby { reach }
import ./pyramid { Level, Pyramid }
import ./rows { area }
import ./window { Windows, radius }

// With less, just rounding the pixels to whole numbers would move a match by 0.1 pixels.
const min_texture = 16.0

// A level is done once a step is `short_enough`, in its own pixels. A coarse one only has to bring
// the next one close. On detail that's a pixel wide, a step can be twice as long as it should be,
// so a search would swing to and fro for good. A step that swings back is scaled by `damping`.
table Pass | short_enough: F64 | damping: F64 {
  coarse   | 0.1               | 1.0
  fine     | 0.01              | 0.5
}

// A search that hasn't settled by then is left for the backward check to judge.
const max_steps = 20

// A place nearby isn't a match if its correlation is lower, or its mismatch is more times the
// window's steepness. Noise alone can cause that much mismatch.
const min_near_similarity = 0.6
const max_near_mismatch = 2.0

// A match is clearly better than one that has this many times its mismatch.
const clear_lead = 8.0

pub type Search = found(Point) | left_frame | featureless

pub type Searches { pub readonly ends: Pairs, pub readonly found: Lanes, featureless: Lanes }

pub fn Searches.at(self, k: Lane) -> Search {
  if lanes.has(@found, k) {
    :found(Point { x: @ends.x[k], y: @ends.y[k] })
  } else if lanes.has(@featureless, k) {
    :featureless
  } else {
    :left_frame
  }
}

// A shift for each of the lanes that `found` one.
data Matches { shifts: Pairs, found: Lanes }

inline fn is_within_reach(shift: Pair) -> Bool {
  (shift.x.abs() <= F64(reach) + 0.5) & (shift.y.abs() <= F64(reach) + 0.5)
}

// Whether a step takes back over half of the one before.
inline fn swings_back(step: Pair, before: Pair) -> Bool {
  step.dot(before) < -0.5 * before.dot(before)
}

// Searches for one point.
pub fn search(from: Pyramid, to: Pyramid, start: Point) -> Search {
  var origins = Pairs {}, windows = Windows.new()
  origins.set(0, Pair { x: start.x, y: start.y })
  search_all(from, to, origins, lanes.only(0), edit windows).at(0)
}

// Both frames have the same size and number of levels, and the origins are in them. A search knows
// nothing else about where to look, so one in the other direction is a fair check of it. It leaves
// `windows` around the origins in the finest level.
pub simd fn search_all(
  from: Pyramid,
  to: Pyramid,
  origins: Pairs,
  chosen: Lanes,
  edit windows: Windows,
) -> Searches {
  finest = to.levels[0]
  var far = descend(from, to, origins, chosen, edit windows)
  textured = chosen & with_texture(windows)
  unsettled = textured & ~short_and_exact(edit windows, finest, origins, far)
  near = look_nearby(edit windows, from.levels[0], finest, origins, unsettled)

  var nearer = near.found
  disputed = near.found & ~(far.found & within_reach(far.shifts))
  if disputed != 0 {
    nearer &= ~overruled(from, to, origins, Matches { ..near, found: disputed }, far, edit windows)
    windows.load(from.levels[0], origins, disputed)
  }

  far.shifts.take_from(near.shifts, nearer)
  ends = origins.plus(far.shifts)
  Searches {
    ends,
    found: (far.found | nearer) & inside(finest, ends, radius),
    featureless: chosen & ~textured,
  }
}

// Searches from the coarsest copies down, and finds each shift unless it leads out of view or
// there's nothing to search for. It leaves `windows` around the origins in the finest level.
simd fn descend(
  from: Pyramid,
  to: Pyramid,
  origins: Pairs,
  chosen: Lanes,
  edit windows: Windows,
) -> Matches {
  var shifts = Pairs {}
  for at in reverse 1..from.levels.size {
    here = origins.times(1.0 / F64(1 << at))
    windows.load(from.levels[at], here, chosen)

    // Small things vanish from a coarse copy, and then it has nothing to add.
    better =
      refine(edit windows, to.levels[at], here, shifts, chosen & with_texture(windows), :coarse)
    shifts.take_from(better.shifts, better.found)
    shifts = shifts.times(2.0)
  }

  windows.load(from.levels[0], origins, chosen)
  var best =
    refine(edit windows, to.levels[0], origins, shifts, chosen & with_texture(windows), :fine)
  best.found &= inside(to.levels[0], origins.plus(best.shifts), radius)
  best
}

// Looking nearby couldn't improve on such a shift, so a steady shot is spared the time. Its
// mismatch is that of being a third of a pixel out of place in the window's weakest direction.
simd fn short_and_exact(
  edit windows: Windows,
  level: Level,
  here: Pairs,
  matches: Matches,
) -> Lanes {
  short = matches.found & within_reach(matches.shifts)
  windows.compare(level, here.plus(matches.shifts), short, :mismatch)
  short & lanes.those(k => windows.mismatch(k) <= 0.1 * windows.texture[k] / area)
}

// Finds the best shift that's within reach for each window, if it's a match at all.
simd fn look_nearby(
  edit windows: Windows,
  from: Level,
  to: Level,
  here: Pairs,
  chosen: Lanes,
) -> Matches {
  var guesses = Pairs {}, likely: Lanes = 0
  lanes.visit(chosen, k => {
    // A fine weave has look-alikes even within reach. This breaks their tie for the nearest.
    toll = 0.01 * windows.texture[k] / area
    limit = max_near_mismatch * windows.steepness(k)
    if nearby.cheapest_shift(from, to, here.x[k], here.y[k], toll, limit) is some((across, down)) {
      guesses.set(k, Pair { x: F64(across), y: F64(down) })
      likely |= lanes.only(k)
    }
  })

  if likely == 0 { return Matches { shifts: guesses, found: 0 } }

  var near = refine(edit windows, to, here, guesses, likely, :fine)
  near.found &= within_reach(near.shifts)
  similarities = windows.similarities(to, here.plus(near.shifts), near.found)
  near.found &= lanes.those(k => similarities[k] >= min_near_similarity)
  near
}

// The near matches that are just look-alikes which a long move has brought there. `far` is what
// `descend` returned.
fn overruled(
  from: Pyramid,
  to: Pyramid,
  origins: Pairs,
  near: Matches,
  far: Matches,
  edit windows: Windows,
) -> Lanes {
  rivals = Matches { ..far, found: near.found & far.found }
  beaten = far_better(from.levels, to.levels, origins, rivals, near.shifts, edit windows)
  unrivaled = near.found & ~far.found
  if unrivaled == 0 { return beaten }

  // What's out of view can't be compared, so this asks where the near match came from instead. Only
  // the finest level has a say, or something that goes by could make a still point seem to leave.
  there = origins.plus(near.shifts)
  back = descend(to, from, there, unrivaled, edit windows)
  beaten | far_better(
    to.levels[..1],
    from.levels[..1],
    there,
    back,
    near.shifts.times(-1.0),
    edit windows,
  )
}

// Compares two shifts over ever wider surroundings, until one is clearly better, and returns the
// lanes where that's the far one. Between the copies of a repeating pattern, neither ever is.
fn far_better(
  from: [Level],
  to: [Level],
  origins: Pairs,
  far: Matches,
  near: Pairs,
  edit windows: Windows,
) -> Lanes {
  var undecided = far.found, better: Lanes = 0, finer_steepness = lanes.zeros
  for at, level in to {
    if undecided == 0 { break }

    scale = 1.0 / F64(1 << at)
    (long, short) = (far.shifts.times(scale), near.times(scale))

    // A level's border doesn't move with the picture, and it's blurred into a coarse copy's rim.
    margin = if at == 0 { radius } else { radius + 2.0 }
    var here = origins.times(scale), with_room: Lanes = 0
    lanes.visit(undecided, k => {
      x = keep_inside(here.x[k], long.x[k], short.x[k], level.width, margin) else return
      y = keep_inside(here.y[k], long.y[k], short.y[k], level.height, margin) else return
      here.set(k, Pair { x, y })
      with_room |= lanes.only(k)
    })

    windows.load(from[at], here, with_room)
    far_mismatch = windows.mismatches(level, here.plus(long), with_room)
    near_mismatch = windows.mismatches(level, here.plus(short), with_room)
    undecided = 0
    lanes.visit(with_room, k => {
      // A look-alike can happen to match exactly, while the true match is off by this much. That
      // comes of sampling between pixels, most of all in the frame itself, which may be sharp, of
      // the false patterns that a finer level's detail leaves in this one, and of rounding.
      sampling = if at == 0 { windows.steepness(k) } else { 0.5 * windows.steepness(k) }
      slack = sampling + 0.25 * finer_steepness[k] + 0.5
      if near_mismatch[k] > clear_lead * far_mismatch[k] + slack {
        better |= lanes.only(k)
      } else if far_mismatch[k] <= clear_lead * near_mismatch[k] + slack {
        undecided |= lanes.only(k)
      }

      finer_steepness[k] = windows.steepness(k)
    })
  }

  better
}

// Along an axis of `size` pixels, the nearest to `place` that's `margin` inside both ends, before
// and after either shift. Returns none if there isn't room.
fn keep_inside(place: F64, shift: F64, other_shift: F64, size: Int, margin: F64) -> F64? {
  low = margin - min(0.0, min(shift, other_shift))
  high = F64(size - 1) - margin - max(0.0, max(shift, other_shift))
  if low <= high { place.clamp(low, high) } else { none }
}

// Improves on a guess at how far each window has shifted from `here`. It finds nothing where that
// leads off the level.
simd fn refine(
  edit windows: Windows,
  level: Level,
  here: Pairs,
  guesses: Pairs,
  chosen: Lanes,
  pass: Pass,
) -> Matches {
  var shifts = guesses, there = here.plus(guesses), steps = Pairs {}
  var found = chosen & inside(level, there, -radius)

  // In a coarse copy, a repeating pattern such as a brick wall can turn into one that moves another
  // way. So a guess has to match at least as well as staying put, unless the two are much the same.
  doubtful = found & ~lanes.those(k => guesses.at(k).is_shorter_than(0.5))
  staying = windows.mismatches(level, here, doubtful)
  windows.compare(level, there, found, if doubtful == 0 { :step } else { :both })
  misled = doubtful & lanes.those(k => staying[k] < windows.mismatch(k))
  if misled != 0 {
    shifts.take_from(Pairs {}, misled)
    windows.compare(level, here, misled, :step)
  }

  var moving = found
  for number in 1..=max_steps {
    for k in 0..lanes.count {
      estimate = windows.step(k)
      steps.set(
        k,
        estimate.times(if swings_back(estimate, steps.at(k)) { pass.damping } else { 1.0 }),
      )
    }

    shifts.take_from(shifts.plus(steps), moving)
    there = here.plus(shifts)
    found &= ~moving | inside(level, there, -radius)
    moving &= found & ~lanes.those(k => steps.at(k).is_shorter_than(pass.short_enough))
    if moving == 0 or number == max_steps { break }
    windows.compare(level, there, moving, :step)
  }

  Matches { shifts, found }
}

inline fn with_texture(windows: Windows) -> Lanes {
  lanes.those(k => windows.texture[k] >= min_texture)
}

inline fn within_reach(shifts: Pairs) -> Lanes { lanes.those(k => is_within_reach(shifts.at(k))) }

inline fn inside(level: Level, places: Pairs, margin: F64) -> Lanes {
  (right, bottom) = (F64(level.width - 1) - margin, F64(level.height - 1) - margin)
  lanes.those(k => {
    (x, y) = (places.x[k], places.y[k])
    (margin <= x) & (x <= right) & (margin <= y) & (y <= bottom)
  })
}

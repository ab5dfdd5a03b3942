// Finds where a point of one frame is in another, in two ways. Going from the coarsest copies down
// to the finest reaches far, but a repeating pattern can lead it anywhere. Trying every place
// nearby can't be misled, but only finds a small move. If both find a match, the near one wins
// unless the far one is clearly better.
//
// Both ways start from an aim, which is where the point is expected, and shifts are counted from
// there. With nothing to go by, the aim is the point's origin.
//
// Each lane has a search of its own, and none affects another.

part flow_model, flow_proof, flow_staying

import ./frame { Point, max_side }
import ./lanes { Lane, Lanes, Numbers, Pair, Pairs, has }
import ./nearby { reach }
import ./planes { Square, around, is_inside, is_near }
import ./pyramid { Extent, Level, Pyramid, are_halvings, halved }
import ./rows { area }
import ./window { Windows, are_near, radius }

// With less, just rounding the pixels to whole numbers would move a match by 0.1 pixels.
const min_texture = 16.0

// A level is done once a step is `short_enough`, in its own pixels. A coarse one only has to bring
// the next one close. On detail that's a pixel wide, a step can be twice as long as it should be,
// so a search would swing to and fro for good. A step that swings back is scaled by `damping`.
table Pass | short_enough: F64 | damping: F64 {
  coarse   | 0.1               | 1.0
  fine     | 0.01              | 0.5
}

// A search that hasn't settled by then is left for the backward check to judge.
const max_steps = 20

// A place nearby isn't a match if its correlation is lower, or its mismatch is more times the
// window's steepness. Noise alone can cause that much mismatch.
const min_near_similarity = 0.6
const max_near_mismatch = 2.0

// A match is clearly better than one that has this many times its mismatch.
const clear_lead = 8.0

// Where a search led. follow.stet decides whether to believe it.
pub type Search = found(Point) | left_frame | featureless

pub type Searches { pub readonly ends: Pairs, pub readonly found: Lanes, featureless: Lanes }
  claim every k in 0..lanes.count {
    if has(@found, k) { is_point(@ends.at(k)) }
  }

pub fn Searches.at(self, k: Lane) -> Search {
  claim never panics
  claim terminates

  if lanes.has(@found, k) {
    :found(Point { x: @ends.x[k], y: @ends.y[k] })
  } else if lanes.has(@featureless, k) {
    :featureless
  } else {
    :left_frame
  }
}

// Two pyramids have the same sizes.
pub spec fn are_alike(from: [Level], to: [Level]) -> Bool {
  are_halvings(from)
    and are_halvings(to)
    and from.size == to.size
    and from[0].width == to[0].width
    and from[0].height == to[0].height
}

// No chosen place is so far outside the frame that its window has nothing of it.
pub spec fn are_in_view(levels: [Level], places: Pairs, chosen: Lanes) -> Bool {
  every k in 0..lanes.count {
    if has(chosen, k) { is_inside(finest_of(levels), places.at(k), -7.5) }
  }
}

// A shift for each of the lanes that `found` one.
data Matches { shifts: Pairs, found: Lanes }

spec fn Matches.at(self, k: Lane) -> Pair? {
  if has(@found, k) { @shifts.at(k) } else { none }
}

inline fn is_within_reach(shift: Pair) -> Bool {
  (shift.x.abs() <= F64(reach) + 0.5) & (shift.y.abs() <= F64(reach) + 0.5)
}

// Whether a step takes back over half of the one before.
inline fn swings_back(step: Pair, before: Pair) -> Bool {
  step.dot(before) < -0.5 * before.dot(before)
}

// A hint is how far a point is expected to have moved.
pub const no_hint = Pair { x: 0.0, y: 0.0 }

// Both frames have the same size and number of levels, and the origins are in them. A point whose
// aim is out of view has left the frame. It leaves `windows` around the origins of the points that
// it found, in the finest level.
pub simd fn search_all(
  from: Pyramid,
  to: Pyramid,
  origins: Pairs,
  aims: Pairs,
  wanted: Lanes,
  edit windows: Windows,
) -> Searches {
  proved require are_alike(from.levels, to.levels), are_in_view(from.levels, origins, wanted)
  claim never panics
  claim every k in 0..lanes.count {
    if has(result.found, k) {
      is_inside(finest_of(to.levels), result.ends.at(k), 7.5)
        and identical(windows.square(k), around(finest_of(from.levels), origins.at(k)))
    }
  }

  claim every k in 0..lanes.count {
    if has(wanted, k) {
      identical(result.at(k), search_alone(from.levels, to.levels, origins.at(k), aims.at(k)))
    } else {
      not has(result.found, k)
    }
  }

  finest = to.levels[0]
  chosen = wanted & inside(finest, aims, -radius)
  var far = descend(from, to, origins, aims, chosen, edit windows)
  textured = chosen & with_texture(windows)
  unsettled = textured & ~short_and_exact(edit windows, finest, aims, far)
  near = look_nearby(edit windows, from.levels[0], finest, origins, aims, unsettled)

  prove every k in 0..lanes.count {
    has(textured, k)
      == (has(chosen, k) and has_texture(around(finest_of(from.levels), origins.at(k))))
  }

  prove every k in 0..lanes.count { has(textured, k) or not has(far.found, k) } by {
    unfold descent(from.levels, to.levels, origins.at(k), aims.at(k))
  }

  prove every k in 0..lanes.count { has(unsettled, k) or not has(near.found, k) }
  prove every k in 0..lanes.count {
    has(unsettled, k)
      == (has(textured, k)
        and not (far.at(k) is some(shift)
          and is_short_and_exact(
            around(finest_of(from.levels), origins.at(k)),
            finest,
            aims.at(k),
            shift,
          )))
  }

  var nearer = near.found
  disputed = near.found & ~(far.found & within_reach(far.shifts))
  if disputed != 0 {
    nearer &= ~overruled(
      from,
      to,
      origins,
      aims,
      Matches { ..near, found: disputed },
      far,
      edit windows,
    )
    windows.load(from.levels[0], origins, disputed)
  }

  prove every k in 0..lanes.count {
    has(nearer, k)
      == (near.at(k) is some(shift)
        and not (not (far.at(k) is some(long) and is_short(long))
          and is_overruled(from.levels, to.levels, origins.at(k), aims.at(k), shift, far.at(k))))
  }

  far.shifts.take_from(near.shifts, nearer)
  prove every k in 0..lanes.count {
    if has(textured, k) {
      identical(
        Matches { shifts: far.shifts, found: far.found | nearer }.at(k),
        best_shift(from.levels, to.levels, origins.at(k), aims.at(k)),
      )
    } else {
      not has(far.found | nearer, k)
    }
  }

  ends = aims.plus(far.shifts)
  found = (far.found | nearer) & inside(finest, ends, radius)
  proof are_points(finest, ends, found)
  Searches { ends, found, featureless: chosen & ~textured }
}

// Searches from the coarsest copies down, and finds each shift unless it leads out of view or
// there's nothing to search for. It leaves `windows` around the origins in the finest level.
simd fn descend(
  from: Pyramid,
  to: Pyramid,
  origins: Pairs,
  aims: Pairs,
  chosen: Lanes,
  edit windows: Windows,
) -> Matches {
  proved require are_alike(from.levels, to.levels), are_in_view(from.levels, origins, chosen)
  proved require are_in_view(to.levels, aims, chosen)
  claim never panics
  claim every k in 0..lanes.count {
    if has(chosen, k) {
      identical(result.at(k), descent(from.levels, to.levels, origins.at(k), aims.at(k)))
        and windows.is_ready(k, around(finest_of(from.levels), origins.at(k)))
    } else {
      not has(result.found, k) and identical(windows.square(k), (old windows).square(k))
    }
  }

  var shifts = Pairs {}
  for at in reverse 1..from.levels.size {
    invariant every k in 0..lanes.count {
      if has(chosen, k) {
        identical(shifts.at(k), guess_from(from.levels, to.levels, origins.at(k), aims.at(k), at))
      } else {
        identical(windows.square(k), (old windows).square(k))
      }
    }

    (here, there) = (origins.times(1.0 / F64(1 << at)), aims.times(1.0 / F64(1 << at)))
    prove are_near(from.levels[at], here, chosen) and are_near(to.levels[at], there, chosen) by {
      scales_into_level(from.levels, origins, here, chosen, at)
      scales_into_level(to.levels, aims, there, chosen, at)
    }

    windows.load(from.levels[at], here, chosen)

    // Small things vanish from a coarse copy, and then it has nothing to add.
    better =
      refine(edit windows, to.levels[at], there, shifts, chosen & with_texture(windows), :coarse)
    shifts.take_from(better.shifts, better.found)
    shifts = shifts.times(2.0)
  }

  windows.load(from.levels[0], origins, chosen)
  var best = refine(edit windows, to.levels[0], aims, shifts, chosen & with_texture(windows), :fine)
  best.found &= inside(to.levels[0], aims.plus(best.shifts), radius)
  best
}

// Looking nearby couldn't improve on such a shift, so a steady shot is spared the time. Its
// mismatch is that of being a third of a pixel out of place in the window's weakest direction.
simd fn short_and_exact(
  edit windows: Windows,
  level: Level,
  here: Pairs,
  matches: Matches,
) -> Lanes {
  proved require level.width > 0, matches.lead_into(level, here)
  claim never panics
  proved require every k in 0..lanes.count {
    if has(matches.found, k) { windows.is_ready(k, windows.square(k)) }
  }

  claim every k in 0..lanes.count {
    has(result, k)
      == (matches.at(k) is some(shift)
        and is_short_and_exact(windows.square(k), level, here.at(k), shift))
  }

  short = matches.found & within_reach(matches.shifts)
  windows.compare(level, here.plus(matches.shifts), short, :mismatch)
  short & lanes.those(k => windows.mismatch(k) <= 0.1 * windows.texture[k] / area)
}

// Finds the best shift that's within reach for each window, if it's a match at all.
simd fn look_nearby(
  edit windows: Windows,
  from: Level,
  to: Level,
  here: Pairs,
  aims: Pairs,
  chosen: Lanes,
) -> Matches {
  proved require are_near(from, here, chosen), are_near(to, aims, chosen)
  claim never panics
  proved require every k in 0..lanes.count {
    if has(chosen, k) { windows.is_ready(k, around(from, here.at(k))) }
  }

  claim every k in 0..lanes.count {
    identical(
      result.at(k),
      if has(chosen, k) { match_nearby(from, to, here.at(k), aims.at(k)) } else { none },
    )
  }

  var guesses = Pairs {}, likely: Lanes = 0
  lanes.visit(chosen, k => {
    invariant every j in 0..lanes.count {
      identical(
        Matches { shifts: guesses, found: likely }.at(j),
        if has(chosen, j) and j < k {
          guess_nearby(from, to, here.at(j), aims.at(j))
        } else {
          none
        },
      )
    }

    // A fine weave has look-alikes even within reach. This breaks their tie for the nearest.
    toll = 0.01 * windows.texture[k] / area
    limit = max_near_mismatch * windows.steepness(k)
    if nearby.cheapest_shift(from, to, here.at(k), aims.at(k), toll, limit)
        is some((across, down)) {
      guesses.set(k, Pair { x: F64(across), y: F64(down) })
      likely |= lanes.only(k)
    }
  })

  if likely == 0 { return Matches { shifts: guesses, found: 0 } }

  var near = refine(edit windows, to, aims, guesses, likely, :fine)
  spec settled = near
  near.found &= within_reach(near.shifts)
  there = aims.plus(near.shifts)
  proof leads_near(near, to, aims, there)
  similarities = windows.similarities(to, there, near.found)
  near.found &= lanes.those(k => similarities[k] >= min_near_similarity)

  prove every k in 0..lanes.count {
    if has(likely, k) {
      identical(near.at(k), match_nearby(from, to, here.at(k), aims.at(k)))
    }
  } by {
    prove identical(windows.square(k), around(from, here.at(k)))
    prove identical(guess_nearby(from, to, here.at(k), aims.at(k)), some(guesses.at(k)))
    matches_nearby(from, to, here.at(k), aims.at(k), guesses.at(k), settled.at(k), similarities[k])
  }

  prove every k in 0..lanes.count {
    has(likely, k) or not has(chosen, k) or match_nearby(from, to, here.at(k), aims.at(k)) is none
  }

  near
}

// The near matches that are just look-alikes which a long move has brought there. `far` is what
// `descend` returned.
fn overruled(
  from: Pyramid,
  to: Pyramid,
  origins: Pairs,
  aims: Pairs,
  near: Matches,
  far: Matches,
  edit windows: Windows,
) -> Lanes {
  proved require are_alike(from.levels, to.levels), are_in_view(from.levels, origins, near.found)
  proved require near.lead_into(finest_of(to.levels), aims)
  claim never panics
  claim every k in 0..lanes.count {
    if near.at(k) is some(shift) {
      has(result, k)
        == is_overruled(from.levels, to.levels, origins.at(k), aims.at(k), shift, far.at(k))
    } else {
      not has(result, k) and identical(windows.square(k), (old windows).square(k))
    }
  }

  // The two are compared as moves from the origin.
  hints = aims.minus(origins)
  short = hints.plus(near.shifts)
  rivals = Matches { shifts: hints.plus(far.shifts), found: near.found & far.found }
  beaten = far_better(from.levels, to.levels, origins, rivals, short, edit windows)
  unrivaled = near.found & ~far.found
  if unrivaled == 0 { return beaten }

  // What's out of view can't be compared, so this asks where the near match came from instead. Only
  // the finest level has a say, or something that goes by could make a still point seem to leave.
  (there, homes) = (aims.plus(near.shifts), origins.plus(near.shifts))
  back = descend(
    to,
    from,
    there,
    homes,
    unrivaled & inside(from.levels[0], homes, -radius),
    edit windows,
  )
  beaten | far_better(
    to.levels[..1],
    from.levels[..1],
    there,
    Matches { ..back, shifts: back.shifts.minus(hints) },
    short.times(-1.0),
    edit windows,
  )
}

// Compares two shifts over ever wider surroundings, until one is clearly better, and returns the
// lanes where that's the far one. Between the copies of a repeating pattern, neither ever is.
fn far_better(
  from: [Level],
  to: [Level],
  origins: Pairs,
  far: Matches,
  near: Pairs,
  edit windows: Windows,
) -> Lanes {
  proved require are_alike(from, to), are_in_view(from, origins, far.found)
  claim never panics
  claim every k in 0..lanes.count {
    if far.at(k) is some(shift) {
      has(result, k) == is_far_better(from, to, origins.at(k), shift, near.at(k), 0, 0.0)
    } else {
      not has(result, k) and identical(windows.square(k), (old windows).square(k))
    }
  }

  var undecided = far.found, better: Lanes = 0, finer_steepness = lanes.zeros
  for at, level in to {
    invariant every k in 0..lanes.count {
      if has(far.found, k) {
        stands(from, to, origins, far, near, k, at, undecided, better, finer_steepness)
      } else {
        not has(undecided, k)
          and not has(better, k)
          and identical(windows.square(k), (old windows).square(k))
      }
    }

    if undecided == 0 { break }

    scale = 1.0 / F64(1 << at)
    (long, short) = (far.shifts.times(scale), near.times(scale))

    // A level's border doesn't move with the picture, and it's blurred into a coarse copy's rim.
    margin = if at == 0 { radius } else { radius + 2.0 }
    var here = origins.times(scale), with_room: Lanes = 0
    lanes.visit(undecided, k => {
      invariant every j in 0..lanes.count {
        place = origins.at(j).times(scale)
        if has(undecided, j) and j < k {
          identical(
            Matches { shifts: here, found: with_room }.at(j),
            place_with_room(level, place, long.at(j), short.at(j), at),
          )
        } else {
          not has(with_room, j) and identical(here.at(j), place)
        }
      }

      x = keep_inside(here.x[k], long.x[k], short.x[k], level.width, margin) else return
      y = keep_inside(here.y[k], long.y[k], short.y[k], level.height, margin) else return
      here.set(k, Pair { x, y })
      with_room |= lanes.only(k)
    })

    prove identical(scale, scale_at(at)) and identical(level, level_at(to, at))
    prove every k in 0..lanes.count {
      if has(undecided, k) and not has(with_room, k) {
        not is_far_better(
          from,
          to,
          origins.at(k),
          far.shifts.at(k),
          near.at(k),
          at,
          finer_steepness[k],
        )
      }
    }

    prove every k in 0..lanes.count {
      if has(with_room, k) {
        is_near(from[at], here.at(k))
          and is_near(level, here.at(k).plus(long.at(k)))
          and is_near(level, here.at(k).plus(short.at(k)))
      }
    } by {
      scales_down(from, origins.at(k), at)
      has_room(level, origins.at(k).times(scale), long.at(k), short.at(k), at, here.at(k))
    }

    windows.load(from[at], here, with_room)
    far_mismatch = windows.mismatches(level, here.plus(long), with_room)
    near_mismatch = windows.mismatches(level, here.plus(short), with_room)
    spec (was_undecided, was_better, last_steepness) = (undecided, better, finer_steepness)
    undecided = 0
    lanes.visit(with_room, k => {
      invariant every j in 0..lanes.count {
        if has(with_room, j) and j < k {
          stands(from, to, origins, far, near, j, at + 1, undecided, better, finer_steepness)
        } else {
          not has(undecided, j)
            and has(better, j) == has(was_better, j)
            and identical(finer_steepness[j], last_steepness[j])
        }
      }

      // A look-alike can happen to match exactly, while the true match is off by this much. That
      // comes of sampling between pixels, most of all in the frame itself, which may be sharp, of
      // the false patterns that a finer level's detail leaves in this one, and of rounding.
      sampling = if at == 0 { windows.steepness(k) } else { 0.5 * windows.steepness(k) }
      slack = sampling + 0.25 * finer_steepness[k] + 0.5
      proof {
        prove has(was_undecided, k)
          and has(far.found, k)
          and not has(better, k)
          and not has(undecided, k)
        prove identical(
          place_with_room(level, origins.at(k).times(scale_at(at)), long.at(k), short.at(k), at),
          some(here.at(k)),
        )
        prove identical(windows.square(k), around(level_at(from, at), here.at(k)))
        weighs_level(
          from,
          to,
          origins.at(k),
          far.shifts.at(k),
          near.at(k),
          at,
          finer_steepness[k],
          here.at(k),
          far_mismatch[k],
          near_mismatch[k],
          slack,
        )
      }

      if near_mismatch[k] > clear_lead * far_mismatch[k] + slack {
        better |= lanes.only(k)
      } else if far_mismatch[k] <= clear_lead * near_mismatch[k] + slack {
        undecided |= lanes.only(k)
      }

      finer_steepness[k] = windows.steepness(k)
    })
  }

  better
}

// Along an axis of `size` pixels, the nearest to `place` that's `margin` inside both ends, before
// and after either shift. Returns none if there isn't room.
fn keep_inside(place: F64, shift: F64, other_shift: F64, size: Extent, margin: F64) -> F64? {
  claim never panics
  claim terminates
  claim if result is some(kept)
      and place.abs() <= 1e8
      and 0.0 <= margin <= 10.0
      and size <= max_side {
    is_on_axis(kept, size)
      and is_on_axis(kept + shift, size)
      and is_on_axis(kept + other_shift, size)
  }

  low = margin - min(0.0, min(shift, other_shift))
  high = F64(size - 1) - margin - max(0.0, max(shift, other_shift))
  if low <= high { place.clamp(low, high) } else { none }
}

// Improves on a guess at how far each window has shifted from `here`. It finds nothing where that
// leads off the level.
simd fn refine(
  edit windows: Windows,
  level: Level,
  here: Pairs,
  guesses: Pairs,
  chosen: Lanes,
  pass: Pass,
) -> Matches {
  proved require are_near(level, here, chosen)
  claim never panics
  proved require every k in 0..lanes.count {
    if has(chosen, k) { windows.is_ready(k, windows.square(k)) }
  }

  claim every k in 0..lanes.count {
    identical(
      result.at(k),
      if has(chosen, k) {
        refined(windows.square(k), level, here.at(k), guesses.at(k), pass)
      } else {
        none
      },
    )
  }

  var shifts = guesses, there = here.plus(guesses), steps = Pairs {}
  var found = chosen & inside(level, there, -radius)

  // In a coarse copy, a repeating pattern such as a brick wall can turn into one that moves another
  // way. So a guess has to match at least as well as the aim, unless the two are much the same.
  doubtful = found & ~lanes.those(k => guesses.at(k).is_shorter_than(0.5))
  staying = windows.mismatches(level, here, doubtful)
  windows.compare(level, there, found, if doubtful == 0 { :step } else { :both })
  misled = doubtful & lanes.those(k => staying[k] < windows.mismatch(k))
  if misled != 0 {
    shifts.take_from(Pairs {}, misled)
    windows.compare(level, here, misled, :step)
  }

  var moving = found
  for number in 1..=max_steps {
    invariant every k in 0..lanes.count {
      own = windows.square(k)
      answer = if has(chosen, k) {
        refined(own, level, here.at(k), guesses.at(k), pass)
      } else {
        none
      }

      if has(moving, k) {
        has(chosen, k)
          and has(found, k)
          and identical(
            answer,
            settled(
              own,
              level,
              here.at(k),
              shifts.at(k),
              windows.step(k),
              steps.at(k),
              pass,
              max_steps + 1 - number,
            ),
          )
      } else {
        identical(answer, Matches { shifts, found }.at(k))
      }
    }

    spec last_steps = steps
    for k in 0..lanes.count {
      invariant every j in 0..lanes.count {
        identical(
          steps.at(j),
          if j < k { damped(windows.step(j), last_steps.at(j), pass) } else { last_steps.at(j) },
        )
      }

      estimate = windows.step(k)
      steps.set(
        k,
        estimate.times(if swings_back(estimate, steps.at(k)) { pass.damping } else { 1.0 }),
      )
    }

    shifts.take_from(shifts.plus(steps), moving)
    there = here.plus(shifts)
    found &= ~moving | inside(level, there, -radius)
    moving &= found & ~lanes.those(k => steps.at(k).is_shorter_than(pass.short_enough))
    if moving == 0 or number == max_steps { break }

    // A change of light shifts a plain match a little. That only matters in the frame itself.
    windows.compare(level, there, moving, if pass is :fine { :step_in_own_light } else { :step })
  }

  Matches { shifts, found }
}

inline fn with_texture(windows: Windows) -> Lanes {
  claim every k in 0..lanes.count { has(result, k) == (windows.texture[k] >= min_texture) }

  lanes.those(k => windows.texture[k] >= min_texture)
}

inline fn within_reach(shifts: Pairs) -> Lanes {
  claim every k in 0..lanes.count { has(result, k) == is_short(shifts.at(k)) }

  lanes.those(k => is_within_reach(shifts.at(k)))
}

inline fn inside(level: Level, places: Pairs, margin: F64) -> Lanes {
  claim every k in 0..lanes.count { has(result, k) == is_inside(level, places.at(k), margin) }

  (right, bottom) = (F64(level.width - 1) - margin, F64(level.height - 1) - margin)
  lanes.those(k => {
    (x, y) = (places.x[k], places.y[k])
    (margin <= x) & (x <= right) & (margin <= y) & (y <= bottom)
  })
}

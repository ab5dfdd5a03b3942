// Checks that lost tracks are found again where the scene went, and only if they're really there.

import corners { Options, Reason, Tracker }
import ../core/fate { Fate }
import ../core/look { Look }
import ./kit/patterns { bricks, cover, gravel }
import ./kit/pictures { Picture, moved, overlaid, picture_of, pyramid_of, shift }
import ./kit/runs { first_tries, is_within, step, step_between }

test "tracks are saved after a jolt over gravel" {
  truth = shift(50.0, 0.0)
  next = step_between(picture_of(gravel), moved(gravel, truth))
  due = next.due(truth, _ => true)
  kept = next.kept(truth, due)
  expect due.size == 314 and kept.size >= 305
  expect kept.all(track => track.age == 1 and track.agreement == :agrees)
  expect not next.endings.any(ending => kept.any(track => track.number == ending.track.number))
  expect is_within(next.motion, 0.1, truth)
}

test "tracks are saved on bricks" {
  truth = shift(6.0, 5.0)
  next = step_between(picture_of(bricks), moved(bricks, truth))
  due = next.due(truth, _ => true)
  expect next.before.size == 285 and due.size == 285 and next.kept(truth, due).size >= 277
  expect is_within(next.motion, 0.1, truth)
}

test "a track that's hidden isn't put where it was expected, and ends for its first reason" {
  truth = shift(20.0, 0.0)
  second =
    overlaid(moved(gravel, truth), picture_of(cover), (x, y) => 200 <= x < 440 and 120 <= y < 360)
  next = step_between(picture_of(gravel), second)
  expect is_within(next.motion, 0.1, truth)

  hidden = next.due(truth, start => 210.0 <= start.x + 20.0 < 430.0 and 130.0 <= start.y < 350.0)
  reasons = next.endings.filter(ending => hidden.has(ending.track)).map(ending => ending.reason)
  expect hidden.size == 53 and reasons.size == 53
  expect reasons.count(reason => reason == Reason.failed_return) == 49
  expect reasons.count(reason => reason == Reason.changed) == 4
}

test "a track that's found at the first try stays there, and new corners keep off saved ones" {
  (first, second) = (picture_of(gravel), moved(gravel, shift(50.0, 0.0)))
  next = step_between(first, second)
  places = first_tries(next, first, second)
  expect places.count(place => place is none) > 150
  for at, place in places {
    if place is not none { expect next.now(next.before[at])?.position == place }
  }

  for new in next.after.filter(track => track.age == 0) {
    expect next.after.count(track => track.position.distance_to(new.position) < 24.0) == 1
  }
}

test "a handful of tracks show where all the others went" {
  truth = shift(66.0, 7.0)
  (first, second) = (picture_of(gravel), moved(gravel, truth))
  next = step_between(first, second)
  expect 1 <= first_tries(next, first, second).count(place => place is not none) < 30

  due = next.due(truth, _ => true)
  expect next.kept(truth, due).size == due.size and is_within(next.motion, 0.1, truth)
}

// A frame of 300 by 100 in which each thing is a 20 by 20 piece of gravel, given by its number and
// its left side.
fn things(places: [(Int, Int)]) -> Picture {
  picture_of((x, y) => {
    (number, left) = places.first_where(((_, at)) => at <= x < at + 20) else return 128
    if 40 <= y < 60 { gravel(x - left + 300 * number, y) } else { 128 }
  }, (300, 100))
}

// One level only reaches a few pixels, so a track that goes farther is lost at the first try.
const one_level = Options { levels: 1, min_spacing: 40 }

test "one track is enough to go by, though it gives no motion" {
  // A broad hill can be followed farther than gravel can.
  video = [0, 8].map(left => {
    hill = picture_of(
      (x, y) => max(250 - (x - left - 50).abs() * 9 - (y - 50).abs() * 9, 128),
      (300, 100),
    )
    overlaid(things([(1, 150 + left), (2, 220 + left)]), hill, (x, _) => x < 100)
  })

  next = step_between(video[0], video[1], one_level)
  expect first_tries(next, video[0], video[1], 1).count(place => place is not none) == 1
  expect next.before.size == 3 and next.kept(shift(8.0, 0.0), next.before).size == 3
  expect next.motion is none
}

test "the last frame's motion saves tracks when none is left to go by, but an older one doesn't" {
  var tracker = Tracker.new(Options { levels: 1 }), left = 0.0
  for speed in [0.0, 3.0, 6.0, 9.0, 12.0] {
    left += speed
    next = step(edit tracker, moved(gravel, shift(left, 0.0)))
    expect speed == 0.0 or is_within(next.motion, 0.1, shift(speed, 0.0))
  }

  if each(true, false) { _ = tracker.stop() }
  expect step(edit tracker, picture_of(cover)).motion is none
  expect step(edit tracker, moved(cover, shift(12.0, 0.0))).after.all(track => track.age == 0)
}

test "a saved track crowds out a newer one, and is crowded out by an older one" {
  // The gravel goes past two still strips, and the spacing is so wide that tracks meet in plain
  // view.
  video = [0.0, 45.0].map(down => {
    overlaid(
      moved(gravel, shift(0.0, down), (640, 3000)),
      picture_of(cover, (640, 3000)),
      (x, _) => x < 40 or x >= 600,
    )
  })

  next = step_between(video[0], video[1], Options { min_spacing: 60 })
  places = first_tries(next, video[0], video[1])
  saved = next.before.filter(was => places[was.number - 1] is none).filter_map(was => next.now(was))
  crowded = next.endings.filter(ending => ending.reason == :crowded).map(ending => ending.track)
  expect crowded.any(was => places[was.number - 1] is none)
  expect crowded.any(was => {
    places[was.number - 1] is some(place)
      and saved.any(older => older.number < was.number and older.position.distance_to(place) < 30.0)
  })
}

fn square_in_wide_frame(left: Int) -> Picture {
  picture_of((x, y) => if left <= x < left + 30 and 50 <= y < 80 { 200 } else { 30 }, (320, 128))
}

test "a lone find that's well away from where it was expected is taken for a look-alike" {
  (away, is_saved) = each((3, true), (11, false))
  first = square_in_wide_frame(100)
  (earlier, later) = (pyramid_of(first), pyramid_of(square_in_wide_frame(190 + away)))
  start = corners.find(first.frame())[0].position
  looks = [Frozen.of(Look.new(earlier.levels[0], start))]

  // The search itself reaches both.
  lead = fate.lead_of(start, shift(90.0, 0.0))
  expect fate.seek_all(earlier, later, [lead], looks, Options {})[0] is :found(_, _)

  var fates = [Fate.lost(:failed_return)]
  _ = fate.try_again(earlier, later, [start], looks, Options {}, shift(90.0, 0.0), edit fates)
  expect (fates[0] is :found(_, _)) == is_saved
}

type Gap = Int where 6 <= it <= 30
type Jolt = Int where -50 <= it <= 50

// Gravel, above a row of pairs of dots that are all alike.
fn twins(x: Int, y: Int, gap: Gap, hides_first: Bool) -> Int {
  if y < 120 { return gravel(x, y) }
  is_first = x.floor_mod(70) < 3 and not hides_first
  if 150 <= y < 153 and (is_first or (x - gap).floor_mod(70) < 3) { 220 } else { 30 }
}

test "a hidden dot's track is never saved by moving it to the dot's twin" (gap: Gap, jolt: Jolt) {
  set_time_limit(120s)
  first = picture_of((x, y) => twins(x, y, gap, false), (320, 180))
  second = picture_of((x, y) => twins(x - jolt, y, gap, true), (320, 180))
  next = step_between(first, second, Options { min_spacing: 12 })

  // If the gravel is lost too, nothing tells one dot from another.
  if not is_within(next.motion, 0.5, shift(F64(jolt), 0.0), (320, 180)) { return }

  places = first_tries(next, first, second)
  hidden = next.before.filter(was => {
    was.position.y > 140.0 and (was.position.x + 1.0).floor_mod(70.0) < 5.0
  })

  expect hidden.size >= 3
  expect hidden.all(was => places[was.number - 1] is not none or next.now(was) is none)
}

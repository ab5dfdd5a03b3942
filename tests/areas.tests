// Checks that tracks stay out of the areas that a caller has marked.

import corners { Area, Ending, Options, Point, Reason, Track, Tracker }
import ./kit/patterns { cover, gravel }
import ./kit/pictures { Picture, bright_square, moved, overlaid, picture_of, shift }
import ./kit/runs { Step, is_within, started_on, step, step_between }

fn area(left: Int, top: Int, right: Int, bottom: Int) -> Area { Area { left, top, right, bottom } }

// The tracks that start at those pixels, numbered from 1.
fn new_tracks(pixels: [(Int, Int)]) -> List<Track> {
  List.filled_by(pixels.size, at => {
    position = Point { x: F64(pixels[at].0), y: F64(pixels[at].1) }
    Track { number: at + 1, position, previous: none, age: 0 }
  })
}

fn numbers(tracks: [Track]) -> List<Int> { tracks.map(track => track.number) }

fn numbered(first: Int, last: Int) -> List<Int> {
  List.filled_by(last - first + 1, at => first + at)
}

fn as_masked(tracks: [Track]) -> List<Ending> {
  tracks.map(track => Ending { track, reason: :masked })
}

const all_four = [(11, 16), (38, 16), (11, 43), (38, 43)]

test "no track starts in an area" {
  expect started_on(bright_square()).tracks == new_tracks(all_four)
  expect started_on(bright_square(), mask: [area(11, 16, 38, 44)]).tracks
    == new_tracks([(38, 16), (38, 43)])
  expect started_on(bright_square(), mask: [area(11, 16, 39, 43)]).tracks
    == new_tracks([(11, 43), (38, 43)])
  expect started_on(bright_square(), mask: [area(38, 16, 11, 44)]).tracks == new_tracks(all_four)
}

test "no track starts beside an area that holds just a corner's pixel" {
  expect started_on(bright_square(), mask: [area(11, 16, 12, 17)]).tracks
    == new_tracks([(38, 16), (11, 43), (38, 43)])
}

test "areas may overlap, and reach any distance past the frame" {
  (least, most) = each((-1_000_000_000, 1_000_000_000), (Int.min_value(), Int.max_value()))
  mask = [area(least, least, 30, 30), area(5, 5, 20, most)]
  expect started_on(bright_square(), mask: mask).tracks == new_tracks([(38, 16), (38, 43)])
}

test "a corner in an area takes no room from the others" {
  wide = Options { min_spacing: 30 }
  expect started_on(bright_square(), wide).tracks == new_tracks([(11, 16), (38, 43)])
  expect started_on(bright_square(), wide, mask: [area(0, 0, 20, 20)]).tracks
    == new_tracks([(38, 16), (11, 43)])
}

test "a track that moves into an area ends, and is reported as it last was" {
  var tracker = started_on(bright_square(), mask: [area(40, 0, 64, 64)])
  first = new_tracks(all_four)
  expect tracker.tracks == first
  expect tracker.advance(bright_square(13).frame()) == as_masked([first[1], first[3]])
  expect numbers(tracker.tracks) == [1, 3] and tracker.started == 4
}

test "a track that stops just short of an area carries on" {
  var tracker = started_on(bright_square(), mask: [area(42, 0, 64, 64)])
  expect tracker.advance(bright_square(13).frame()).is_empty()
  expect numbers(tracker.tracks) == [1, 2, 3, 4]
}

fn is_in_middle(track: Track) -> Bool {
  200.0 <= track.position.x < 440.0 and 120.0 <= track.position.y < 360.0
}

test "an area ends its tracks at once, and fills again in the frame after it's lifted" {
  (picture, mask) = (picture_of(gravel), [area(200, 120, 440, 360)])
  var tracker = started_on(picture)
  inside = tracker.tracks.filter(is_in_middle)
  outside = tracker.tracks.filter(track => not is_in_middle(track))
  expect (tracker.tracks.size, inside.size, outside.size) == (347, 65, 282)
  expect tracker.set_mask(mask) == as_masked(inside) and tracker.tracks == outside
  expect tracker.set_mask(mask).is_empty() and tracker.tracks == outside

  second = step(edit tracker, picture)
  expect second.endings.is_empty() and not second.after.any(is_in_middle)
  expect numbers(second.after) == numbers(outside) + numbered(348, 355)
  expect tracker.set_mask([]).is_empty() and tracker.tracks == second.after

  third = step(edit tracker, picture)
  expect third.endings.is_empty()
  expect numbers(third.after) == numbers(second.after) + numbered(356, 415)
}

// The gravel moves by (3, 2) in each frame, behind a still cover.
fn over_dashboard(k: Int) -> Picture {
  picture_of((x, y) => if y >= 200 { cover(x, y) } else { gravel(x - 3 * k, y - 2 * k) })
}

test "a dashboard is taken for the scene if it isn't marked" {
  set_time_limit(120s)
  var tracker = started_on(over_dashboard(0))
  for k in 1..10 {
    expect is_within(step(edit tracker, over_dashboard(k)).motion, 0.1, shift(0.0, 0.0))
  }
}

test "the motion is the real scene's once the dashboard is marked" {
  set_time_limit(120s)
  var tracker = started_on(over_dashboard(0), mask: [area(0, 190, 640, 480)])
  expect tracker.tracks.size == 139 and tracker.tracks.all(track => track.position.y < 190.0)
  for k in 1..10 {
    next = step(edit tracker, over_dashboard(k))
    expect is_within(next.motion, 0.1, shift(3.0, 2.0))
    expect next.after.all(track => track.position.y < 190.0)
  }
}

test "a margin of 10 pixels keeps a dashboard from dragging or losing the tracks beside it" {
  set_time_limit(120s)
  (margin, is_enough) = each((10, true), (0, false))
  var tracker = started_on(over_dashboard(0), mask: [area(0, 200 - margin, 640, 480)]), harmed = 0
  for k in 1..6 {
    next = step(edit tracker, over_dashboard(k))
    due = next.due(shift(3.0, 2.0), start => start.y + 2.0 < F64(199 - margin))
    harmed += due.size - next.kept(shift(3.0, 2.0), due).size
  }

  expect (harmed == 0) == is_enough
}

test "the areas last through a stop and a change of size" {
  var tracker = started_on(picture_of(gravel), mask: [area(0, 0, 640, 480)])
  expect tracker.stop().is_empty()
  expect tracker.advance(picture_of(gravel).frame()).is_empty()
  expect tracker.advance(bright_square().frame()).is_empty() and tracker.started == 0
  expect tracker.set_mask([]).is_empty() and tracker.started == 0
  expect tracker.advance(bright_square().frame()).is_empty()
    and tracker.tracks == new_tracks(all_four)
}

test "a list of areas replaces the last one" {
  var tracker = started_on(bright_square(), mask: [area(0, 0, 20, 64)])
  expect tracker.set_mask([area(20, 0, 64, 64)]) == as_masked(new_tracks([(38, 16), (38, 43)]))
  expect tracker.advance(bright_square().frame()).is_empty()
  expect tracker.tracks.map(track => (track.number, track.position.x)) == [(3, 11.0), (4, 11.0)]
}

// A tracker that has followed some gravel through one move.
fn after_a_move(size: (Int, Int)) -> Tracker {
  var tracker = started_on(picture_of(gravel, size))
  expect step(edit tracker, moved(gravel, shift(1.0, 1.0), size)).motion is not none
  tracker
}

// A small area for each track that agrees with the motion, apart from the oldest few.
fn all_agreeing_but(count: Int, tracks: [Track]) -> List<Area> {
  tracks.filter(track => track.agreement == :agrees)[count..].map(track => {
    (x, y) = (track.position.x.to_int_clamped(), track.position.y.to_int_clamped())
    area(x, y, x + 1, y + 1)
  })
}

test "a motion is withdrawn just when the areas leave too few tracks that agree with it" {
  // It takes 8 in the small frame, and a quarter of 347 in the large one.
  (size, enough) = each(((140, 120), 8), ((640, 480), 87))
  var tracker = after_a_move(size)
  motion = tracker.motion
  _ = tracker.set_mask(all_agreeing_but(enough, tracker.tracks))
  expect tracker.motion == motion
  expect tracker.tracks.count(track => track.agreement == :agrees) == enough

  before = copy tracker.tracks
  [ending] = tracker.set_mask(all_agreeing_but(enough - 1, before)) else panic("one track ends")
  expect tracker.motion is none and before.has(ending.track)
  expect tracker.tracks
    == before.filter(was => was != ending.track).map(was => Track { ..was, agreement: :unjudged })
}

test "a dashboard that's marked late loses its motion at once, and the next one is the scene's" {
  var tracker = started_on(over_dashboard(0))
  expect is_within(step(edit tracker, over_dashboard(1)).motion, 0.1, shift(0.0, 0.0))

  // That leaves under a quarter of the tracks, which is enough for the next frame.
  _ = tracker.set_mask([area(0, 110, 640, 480)])
  expect tracker.motion is none and 4 * tracker.tracks.size < tracker.started
  expect is_within(step(edit tracker, over_dashboard(2)).motion, 0.1, shift(3.0, 2.0))
}

// With one level, only the last frame's motion can lead tracks through a move of 12 pixels.
test "lost tracks are sought by a motion that the areas left, and not by one that they withdrew" {
  (bottom, count, keeps_motion) = each((380, 73, false), (240, 172, true))
  var tracker = Tracker.new(Options { levels: 1 })
  for left in [0.0, 3.0, 9.0, 18.0, 30.0] {
    _ = step(edit tracker, moved(gravel, shift(left, 0.0)))
  }

  _ = tracker.set_mask([area(0, 0, 640, bottom)])
  _ = tracker.set_mask([])
  expect tracker.tracks.size == count and (tracker.motion is not none) == keeps_motion

  next = step(edit tracker, moved(gravel, shift(42.0, 0.0)))
  if keeps_motion {
    expect next.followed().size >= 165 and is_within(next.motion, 0.1, shift(12.0, 0.0))
  } else {
    expect next.endings.size == 73 and next.motion is none
  }
}

// The same two frames, first with no areas, and then with some that are given between them.
fn without_and_with(
  mask: [Area],
  first: Picture,
  second: Picture,
  options: Options = Options {},
) -> (Step, Step) {
  var tracker = started_on(first, options)
  _ = tracker.set_mask(mask)
  (step_between(first, second, options), step(edit tracker, second))
}

test "a track that's saved into an area is masked, and one that's lost there keeps its reason" {
  // Most tracks need a second try after this jolt, and the cover hides those in the lower half.
  second =
    overlaid(moved(gravel, shift(50.0, 0.0)), picture_of(cover), (x, y) => x >= 500 and y >= 240)
  (free, kept_out) = without_and_with([area(500, 0, 640, 480)], picture_of(gravel), second)
  var masked = 0, hidden = 0
  for was in kept_out.before {
    if free.after.any(now => now.number == was.number and now.position.x >= 500.0) {
      expect kept_out.reason_of(was) == Reason.masked
      masked += 1
    } else {
      expect kept_out.reason_of(was) == free.reason_of(was)
      if was.position.x > 460.0 and was.position.y > 250.0 { hidden += 1 }
    }
  }

  expect masked >= 10 and hidden >= 10
}

// Two dots close in on each other. The left one is brighter, so its track is the older.
fn closing_dots(inward: Int) -> Picture {
  picture_of((x, y) => {
    if (y - 32).abs() > 1 { return 30 }
    if (x - 40 - inward).abs() <= 1 {
      220
    } else if (x - 100 + inward).abs() <= 1 {
      150
    } else {
      30
    }
  }, (140, 64))
}

// Each area is only reached in the last frame, where the dots are 24 pixels apart.
test "a track in an area is masked and not crowded, and crowds no other" {
  (mask, number, reason) = each(
    (area(0, 0, 0, 0), 2, Reason.crowded),
    (area(70, 0, 84, 64), 2, Reason.masked),
    (area(57, 0, 70, 64), 1, Reason.masked),
  )

  var tracker = started_on(closing_dots(0), Options { min_spacing: 54 }, mask: [mask])
  for inward in 3..=15 by 3 {
    expect tracker.advance(closing_dots(inward).frame()).is_empty()
  }

  endings = tracker.advance(closing_dots(18).frame())
  expect endings.map(ending => (ending.track.number, ending.reason)) == [(number, reason)]
  expect numbers(tracker.tracks) == [3 - number]
}

// Checks the motion that a tracker gives, and which tracks are said to agree with it.

import corners { Motion, Options, Tracker }
import ../core/agreement
import ./kit/patterns { cover, gravel }
import ./kit/pictures { Picture, bright_square, moved, overlaid, picture_of, shift }
import ./kit/runs { Step, is_within, started_on, step, step_between, steps_through }
import ./plain/tracker as plain

fn expect_no_motion(tracker: Tracker) {
  expect tracker.motion is none and tracker.tracks.all(track => track.agreement == :unjudged)
}

test "a zoom, a turn and a shift are measured together" {
  var tracker = started_on(picture_of(gravel))
  expect tracker.tracks.size == 347
  expect_no_motion(tracker)

  truth = Motion.new(1.01, 0.02, 3.0, -6.0)
  next = step(edit tracker, moved(gravel, truth))
  expect is_within(next.motion, 0.1, truth)

  kept = next.kept(truth, next.before)
  expect kept.size > 300 and kept.all(track => track.agreement == :agrees)
  expect next.after.all(track => (track.age == 0) == (track.agreement == :unjudged))
  expect next.motion is some(motion)
    and is_within(motion.inverse().then(motion), 0.000_001, shift(0.0, 0.0))
}

// The cover on the left moves one way, and the gravel on the right another.
fn two_ways(options: Options) -> Step {
  step_between(
    overlaid(picture_of(gravel), picture_of(cover), (x, _) => x < 240),
    overlaid(moved(gravel, shift(3.0, 2.0)), moved(cover, shift(-5.0, 3.0)), (x, _) => x < 240),
    options,
  )
}

test "the larger of two groups gives the motion, and the other's tracks disagree but carry on" {
  next = two_ways(Options {})
  (right, left) = (shift(3.0, 2.0), shift(-5.0, 3.0))
  expect is_within(next.motion, 0.1, right)

  on_right = next.due(right, start => start.x >= 260.0)
  expect on_right.size == 196
  expect next.kept(right, on_right).count(track => track.agreement == :agrees) == 196

  on_left = next.due(left, start => start.x < 220.0)
  kept = next.kept(left, on_left)
  expect on_left.size == 113 and kept.size >= 109
  expect kept.all(track => track.agreement == :disagrees)
}

test "a news ticker's tracks disagree with a still scene, and don't move it" {
  set_time_limit(120s)
  steps = steps_through(10, k => {
    picture_of((x, y) => if y < 400 { gravel(x, y) } else { cover(x + 2 * k, y) })
  })

  for next in steps {
    expect is_within(next.motion, 0.01, shift(0.0, 0.0))
    expect next.followed().all(track => track.position.y >= 390.0 or track.agreement == :agrees)
    on_ticker = next.followed().filter(track => track.position.y >= 410.0)
    expect on_ticker.size >= 50 and on_ticker.all(track => track.agreement == :disagrees)
  }
}

test "both groups agree if the distance allows it" {
  next = two_ways(Options { max_motion_error: 10.0 })
  kept = next.kept(shift(3.0, 2.0), next.before) + next.kept(shift(-5.0, 3.0), next.before)
  expect kept.size >= 196 + 109 and kept.all(track => track.agreement == :agrees)
}

test "the limit on agreeing is exact" {
  next = two_ways(Options {})
  track = next.after.first_where(each => each.agreement == :disagrees) else panic("many do")
  miss = plain.miss(next.motion else panic("there's a motion"), track)
  expect agreement.of(track, next.motion, miss) == :agrees
  expect agreement.of(track, next.motion, miss.nextafter(0.0)) == :disagrees
}

test "there's no motion after a cut, a new size or a stop" {
  jolted = moved(gravel, shift(50.0, 0.0))
  var tracker = Tracker.new()
  for picture in [picture_of(gravel), jolted] { _ = tracker.advance(picture.frame()) }
  expect tracker.motion is not none

  (stops, next): (Bool, Picture?) = each(
    (false, some(picture_of(cover))),
    (false, some(picture_of(gravel, (320, 240)))),
    (true, none),
    (true, some(jolted)),
  )

  if stops { _ = tracker.stop() }
  if next is some(picture) { _ = tracker.advance(picture.frame()) }
  expect_no_motion(tracker)
}

test "four tracks are too few to give a motion" {
  next = step_between(bright_square(), bright_square(13))
  expect next.motion is none
  expect next.after.map(track => (track.age, track.agreement)) == [(1, :unjudged); 4]
}

// A row of dots, each of which gets one track.
fn row_of_dots(count: Int, left: Int) -> Picture {
  picture_of(
    (x, y) => if (x - left).floor_mod(30) < 3 and left <= x < left + 30 * count and 19 <= y < 22 {
      200
    } else {
      30
    },
    (1100, 40),
  )
}

test "a motion takes 8 tracks, and a quarter of those in the frame before" {
  (before, after, is_given) = each((7, 7, false), (8, 8, true), (32, 8, true), (33, 8, false))
  next = step_between(row_of_dots(before, 20), row_of_dots(after, 21))
  expect next.before.size == before and next.after.count(track => track.age == 1) == after
  expect (next.motion is not none) == is_given
}

fn shake(k: Int) -> Motion {
  t = F64(k)
  (across, down) = (20.0 * (0.05 * t).sin() + 5.0 * (1.7 * t).sin(), 7.0 * (1.1 * t).sin())
  Motion.new(1.0, 0.005 * (0.9 * t).sin(), across, down)
}

test "the motions of a long shaky shot chain up to where the camera is" {
  set_time_limit(300s)
  var tracker = Tracker.new(), so_far = shift(0.0, 0.0)
  _ = tracker.advance(moved(gravel, shake(0)).frame())
  for k in 1..100 {
    _ = tracker.advance(moved(gravel, shake(k)).frame())
    so_far = so_far.then(tracker.motion else panic("frame {k} has no motion"))
    expect is_within(so_far, 0.3, shake(k))
  }
}

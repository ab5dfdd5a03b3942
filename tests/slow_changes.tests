// Long videos of gravel, with the default options, in which each frame is much like the last.

import ./kit/patterns { cover, gravel }
import ./kit/pictures { Canvas, Picture, picture_of, shift }
import ./kit/runs { final_misses, journeys_of, steps_through }

const width = 320
const height = 240

// Each frame is softer than the last, and shows the gravel from `pan` pixels farther right.
fn going_soft(across: F64, down: F64, pan: Int = 0) -> List<Picture> {
  var canvas = Canvas.new(width + 40 * pan, height, gravel), video = List<Picture>()
  for k in 0..40 {
    video.push(canvas.columns(k * pan, width))
    canvas = canvas.softened(across, down)
  }

  video
}

// Expects that so many of the first frame's tracks stay in plain view as their points move left,
// and that 85% of those are within 1.5 pixels of their points in the last frame.
fn expect_most_to_last(video: [Picture], count: Int, moved_left: F64 = 0.0) {
  journeys = journeys_of(steps_through(video.size - 1, k => video[k]))
  due = journeys.filter(journey => journey.start.x >= 10.0 + moved_left)
  expect due.size == count
  expect 100 * final_misses(due, shift(-moved_left, 0.0)).count(miss => miss <= 1.5) >= 85 * count
}

test "tracks last while a still scene goes out of focus" {
  set_time_limit(120s)
  expect_most_to_last(going_soft(0.1, 0.1), 83)
}

test "tracks last while a still scene comes into focus" {
  set_time_limit(120s)
  expect_most_to_last(going_soft(0.1, 0.1).reversed(), 76)
}

test "tracks last while a pan goes out of focus" {
  set_time_limit(120s)
  expect_most_to_last(going_soft(0.1, 0.1, pan: 1), 71, moved_left: 39.0)
}

test "tracks last while a scene blurs along one axis" {
  set_time_limit(120s)
  expect_most_to_last(going_soft(0.2, 0.0), 83)
}

test "a slow dissolve ends the tracks that it hides" {
  set_time_limit(120s)
  journeys = journeys_of(steps_through(40, k => {
    picture_of((x, y) => ((40 - k) * gravel(x, y) + k * cover(x, y) + 20) / 40, (320, 240))
  }))

  expect journeys.size == 83 and journeys.count(journey => journey.end is not none) <= 2
}

test "a slow cover doesn't carry tracks off, whether they're new or old" {
  set_time_limit(300s)
  wait = each(0, 300)
  steps = steps_through(wait + 320, k => {
    edge = k - wait
    picture_of((x, y) => if x < edge { cover(x - edge, y) } else { gravel(x, y) }, (320, 240))
  })

  journeys = journeys_of(steps)
  expect steps[..wait].all(next => next.endings.is_empty())
  expect journeys.size == 83 and journeys.count(journey => journey.farthest > 8.0) <= 2
}

// Long videos of gravel, with the default options, in which each frame is much like the last.

import corners { Point, Tracker }
import ./kit/patterns { cover, gravel }
import ./kit/pictures { Canvas, Picture, picture_of }

const width = 320
const height = 240

// Each frame is softer than the last, and shows the gravel from `pan` pixels farther right.
fn going_soft(across: F64, down: F64, pan: Int = 0) -> List<Picture> {
  var canvas = Canvas.new(width + 40 * pan, height, gravel), video = List<Picture>()
  for k in 0..40 {
    video.push(canvas.columns(k * pan, width))
    canvas = canvas.softened(across, down)
  }

  video
}

// Expects that so many of the first frame's tracks stay in plain view as their points move left,
// and that 85% of those are within 1.5 pixels of their points in the last frame.
fn expect_most_to_last(video: [Picture], count: Int, moved_left: F64 = 0.0) {
  var tracker = Tracker.new()
  _ = tracker.advance(video[0].frame())
  starts = tracker.tracks.filter(track => track.position.x >= 10.0 + moved_left)
  for picture in video[1..] { _ = tracker.advance(picture.frame()) }
  lasting = starts.count(start => {
    point = Point { x: start.position.x - moved_left, y: start.position.y }
    tracker.tracks.any(track => {
      track.number == start.number and track.position.distance_to(point) <= 1.5
    })
  })

  expect starts.size == count
  expect 100 * lasting >= 85 * count
}

test "tracks last while a still scene goes out of focus" {
  set_time_limit(120s)
  expect_most_to_last(going_soft(0.1, 0.1), 83)
}

test "tracks last while a still scene comes into focus" {
  set_time_limit(120s)
  expect_most_to_last(going_soft(0.1, 0.1).reversed(), 76)
}

test "tracks last while a pan goes out of focus" {
  set_time_limit(120s)
  expect_most_to_last(going_soft(0.1, 0.1, pan: 1), 71, moved_left: 39.0)
}

test "tracks last while a scene blurs along one axis" {
  set_time_limit(120s)
  expect_most_to_last(going_soft(0.2, 0.0), 83)
}

test "a slow dissolve ends the tracks that it hides" {
  set_time_limit(120s)
  var tracker = Tracker.new()
  for k in 0..=40 {
    picture =
      picture_of((x, y) => ((40 - k) * gravel(x, y) + k * cover(x, y) + 20) / 40, (width, height))
    _ = tracker.advance(picture.frame())
    if k == 0 { expect tracker.started == 83 }
  }

  expect tracker.tracks.count(track => track.number <= 83) <= 2
}

test "a slow cover doesn't carry tracks off, whether they're new or old" {
  set_time_limit(300s)
  var tracker = Tracker.new(), carried_off = Set<Int>()
  still = picture_of(gravel, (width, height))
  _ = tracker.advance(still.frame())
  starts = tracker.tracks.map(track => track.position)
  for _ in 0..each(0, 300) { expect tracker.advance(still.frame()).is_empty() }
  for k in 1..=width {
    picture =
      picture_of((x, y) => if x < k { cover(x - k, y) } else { gravel(x, y) }, (width, height))
    _ = tracker.advance(picture.frame())
    for track in tracker.tracks {
      start = starts.get(track.number - 1) else break
      if track.position.distance_to(start) > 8.0 { carried_off.add(track.number) }
    }
  }

  expect starts.size == 83 and carried_off.size <= 2
}

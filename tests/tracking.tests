import corners { Ending, Frame, Options, Point, Track, Tracker }
import ./kit/patterns { gravel, terrain }
import ./kit/pictures { draw, moved_terrain, noise, picture_of, shift }
import ./kit/runs { started_on, step_between, steps_through }

test "the first frame's corners become tracks, numbered from 1" {
  picture = moved_terrain(0.0, 0.0)
  found = corners.find(picture.frame())
  expect found.size > 10
  expect started_on(picture).tracks == List.filled_by(found.size, at => {
    Track { number: at + 1, position: found[at].position, previous: none, age: 0 }
  })
}

test "nothing moves, starts or ends in a still scene" {
  picture = moved_terrain(0.0, 0.0)
  var tracker = started_on(picture)
  first = copy tracker.tracks
  for _ in 0..3 { expect tracker.advance(picture.frame()).is_empty() }
  expect tracker.tracks
    == first.map(track => Track { ..track, previous: track.position, age: 3, agreement: :agrees })
}

test "a still scene is followed exactly, even if no error at all is allowed" {
  exact = Options { max_return_error: 0.0, max_motion_error: 0.0 }
  for next in steps_through(4, _ => picture_of(gravel), exact) {
    expect next.before.size == 347 and next.endings.is_empty() and next.motion == shift(0.0, 0.0)
    expect next.after == next.before.map(was => {
      Track { ..was, previous: was.position, age: was.age + 1, agreement: :agrees }
    })
  }
}

test "in a pan, tracks end only by leaving, and new ones fill the other side" {
  var tracker = started_on(moved_terrain(0.0, 0.0))
  first_count = tracker.started
  for step in 1..=12 {
    for ending in tracker.advance(moved_terrain(-6.3 * F64(step), 0.0).frame()) {
      expect ending.reason == :left_frame and ending.track.position.x - 6.3 < 7.6
    }
  }

  expect tracker.tracks.any(track => track.number <= first_count)
  expect tracker.tracks.count(track => track.position.x > 100.0) >= 6
}

test "a blank frame ends every track at once, and the next picture gets new numbers" {
  picture = moved_terrain(0.0, 0.0)
  var tracker = started_on(picture)
  first = copy tracker.tracks
  expect tracker.advance(draw(160, 128, (_, _) => 120.0).frame()).map(e => e.track) == first
  expect tracker.tracks.is_empty()

  expect tracker.advance(picture.frame()).is_empty()
  expect tracker.tracks == first.map(track => Track { ..track, number: track.number + first.size })
}

test "a speck that's too faint to follow ends as featureless, and a new track starts there at once" {
  speck = picture_of((x, y) => if (x, y) == (32, 32) { 103 } else { 100 }, (64, 64))
  next = step_between(speck, speck, Options { min_score: 0.001 })
  first = Track { number: 1, position: Point { x: 31.0, y: 31.0 }, previous: none, age: 0 }
  expect next.before == [first] and next.endings == [Ending { track: first, reason: :featureless }]
  expect next.after == [Track { ..first, number: 2 }]
}

test "an area is filled in the frame in which it's uncovered" {
  var tracker = started_on(draw(160, 128, (x, y) => if x < 80.0 { terrain(x, y) } else { 120.0 }))
  expect tracker.tracks.all(track => track.position.x < 84.0)
  _ = tracker.advance(moved_terrain(0.0, 0.0).frame())
  expect tracker.tracks.count(track => track.age == 0 and track.position.x > 84.0) >= 8
  expect tracker.tracks.count(track => track.age == 1) >= 6
}

test "in a zoom out, the newer of two tracks that meet is ended" {
  var tracker = started_on(moved_terrain(0.0, 0.0), Options { min_score: 2.0 })
  var endings = List<Ending>()
  for step in 1..=18 {
    zoom = 1.05.powi(step)
    picture = draw(160, 128, (x, y) => terrain(80.0 + (x - 80.0) * zoom, 64.0 + (y - 64.0) * zoom))
    for ending in tracker.advance(picture.frame()) {
      last = ending.track
      if ending.reason == :crowded {
        expect tracker.tracks.any(track => {
          track.number < last.number
            and track.previous is some(was)
            and 12.0 <= was.distance_to(last.position) < 13.5
        })
      }

      endings.push(ending)
    }
  }

  expect endings.any(ending => ending.reason == :crowded)
}

test "a frame of another size ends every track, and starts new ones" {
  (width, height) = each((161, 128), (160, 90))
  var tracker = started_on(moved_terrain(0.0, 0.0))
  first = copy tracker.tracks
  endings = tracker.advance(draw(width, height, terrain).frame())
  expect endings == first.map(track => Ending { track, reason: :resized })
  expect tracker.tracks[0].number == first.size + 1
}

test "stopping ends every track, and the numbers carry on afterward" {
  picture = moved_terrain(0.0, 0.0)
  var tracker = started_on(picture)
  first = copy tracker.tracks
  expect tracker.stop() == first.map(track => Ending { track, reason: :stopped })
  expect tracker.stop().is_empty()
  expect tracker.advance(picture.frame()).is_empty()
  expect tracker.tracks[0].number == first.size + 1
}

type Length = Int where 1 <= it <= 70

test "any options and any size of frame can be used" (options: Options, size: (Length, Length)) {
  var tracker = started_on(noise(size.0, size.1, 1), options)
  count = tracker.tracks.size
  endings = tracker.advance(noise(size.0, size.1, 2).frame())
  expect endings.size + tracker.tracks.count(track => track.age == 1) == count
}

test "a part of a larger picture is tracked like a copy of it" {
  whole = draw(200, 150, terrain)
  var borrowing = Tracker.new(), copying = Tracker.new()
  for (left, top) in [(0, 0), (7, 3), (40, 22)] {
    part = Frame.with_stride(whole.pixels[top * 200 + left..], 160, 128, 200)
    expect borrowing.advance(part) == copying.advance(moved_terrain(F64(-left), F64(-top)).frame())
    expect borrowing.tracks == copying.tracks
  }
}

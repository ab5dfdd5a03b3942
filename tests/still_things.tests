// Checks that a small thing that stays put neither takes the scene's place nor skews its motion.

import corners { Options, Tracker }
import ./kit/patterns { blended, clouds, cover, gravel, grit }
import ./kit/pictures { moved, overlaid, picture_of, shift }
import ./kit/runs { chained, first_tries, is_within, step, step_between, steps_through }

// How far right each of 20 motions takes the middle. The cover is over the lowest 100 rows, and
// `scene` is given the frame's number and a pixel.
fn pans_over_strip(options: Options, scene: fn(Int, Int, Int) -> Int) -> List<F64> {
  steps = steps_through(
    20,
    k => picture_of((x, y) => if y >= 380 { cover(x, y) } else { scene(k, x, y) }),
    options,
  )
  steps.filter_map(next => (try next.motion).apply(320.0, 240.0).0 - 320.0)
}

test "a still strip isn't taken for a pan through a wide lens" {
  set_time_limit(120s)
  pans = pans_over_strip(Options { max_motion_error: 3.0 }, (k, x, y) => {
    (u, v, angle) = (F64(x - 320), F64(y - 240), (2.0 * F64(k) / 320.0).atan())
    (cos, sin) = (angle.cos(), angle.sin())
    z = 320.0 * cos + u * sin
    blended(gravel, 320.0 + 320.0 * (u * cos - 320.0 * sin) / z, 240.0 + 320.0 * v / z)
  })

  expect pans.size == 20 and pans.all(pan => 2.0 <= pan <= 3.0)
}

test "a clean caption isn't taken for a pan over noisy clouds" {
  set_time_limit(120s)
  pans = pans_over_strip(Options {}, (k, x, y) => {
    clouds(F64(x) - 0.8 * F64(k), F64(y)) + grit(x + 640 * k, y) % 21
  })

  expect pans.size == 20 and pans.all(pan => 0.5 <= pan <= 1.0)
}

test "a still part of the frame adds no zoom or roll to a slow pan" {
  set_time_limit(300s)
  (speed, right, top) = each((0.2, 128, 480), (0.2, 0, 360), (0.3, 256, 480))
  steps = steps_through(100, k => picture_of((x, y) => {
    if x < right or y >= top {
      cover(x, y)
    } else {
      blended(gravel, F64(x) - speed * F64(k), F64(y))
    }
  }))

  expect is_within(chained(steps), 1.0, shift(100.0 * speed, 0.0))
}

test "a logo adds no zoom or roll to a sparse scene" {
  var tracker = Tracker.new()
  for k in 0..6 {
    next = step(edit tracker, picture_of((x, y) => {
      if 100 <= x - 2 * k < 180 and 200 <= y < 280 { return gravel(x - 2 * k, y) }
      if 560 <= x < 620 and 20 <= y < 50 { cover(x, y) } else { 128 }
    }))

    if k == 0 {
      expect next.after.size == 14 and next.after.count(track => track.position.x > 500.0) == 4
    } else {
      expect is_within(next.motion, 0.2, shift(2.0, 0.0))
    }
  }
}

// In the tests from here on, the scene moves so fast that most of its tracks need a second try.

test "a scene is followed through a jolt, though a logo kept more tracks at the first try" {
  truth = shift(66.0, 7.0)
  (logo, scene) = (picture_of(cover), moved(gravel, truth))
  first = overlaid(picture_of(gravel), logo, (x, y) => x < 200 and y < 200)
  second = overlaid(scene, logo, (x, y) => x < 200 and y < 200)
  next = step_between(first, second)
  places = first_tries(next, first, second)
  on_logo = next.kept(shift(0.0, 0.0), next.before).size
  expect 2 * on_logo > places.count(place => place is not none)
  expect is_within(next.motion, 0.1, truth)
}

test "a scene is followed through a jolt, though a still part of the frame would give a motion" {
  truth = shift(50.0, 0.0)
  still = picture_of(cover)
  first = overlaid(picture_of(gravel), still, (_, y) => y < 170)
  next = step_between(first, overlaid(moved(gravel, truth), still, (_, y) => y < 170))
  expect 4 * next.kept(shift(0.0, 0.0), next.before).size > next.before.size
  expect is_within(next.motion, 0.1, truth)
}

test "a pan that gathers speed behind a still logo is followed by the last frame's motion" {
  set_time_limit(120s)
  var tracker = Tracker.new()
  logo = picture_of(cover)
  for k in 0..16 {
    scene = moved(gravel, shift(F64(-5 * k * (k + 1)), 0.0))
    next = step(edit tracker, overlaid(scene, logo, (x, y) => x < 120 and y < 100))
    if k == 0 { continue }

    truth = shift(F64(-10 * k), 0.0)
    due = next.due(truth, start => start.y >= 110.0)
    expect is_within(next.motion, 0.25, truth)
    expect due.size >= 150 and 100 * next.kept(truth, due).size >= 85 * due.size
  }
}

// The gravel gains 10 pixels a frame, up to its top speed, behind a cover that stays put.
fn expect_pan_followed(top_speed: Int, is_covered: fn(Int, Int) -> Bool) {
  var tracker = Tracker.new(), left = 0
  for k in 0..30 {
    speed = min(10 * k, top_speed)
    left += speed
    picture = picture_of((x, y) => if is_covered(x, y) { cover(x, y) } else { gravel(x - left, y) })
    next = step(edit tracker, picture)
    expect k == 0 or is_within(next.motion, 0.1, shift(F64(speed), 0.0))
  }
}

test "a fast pan is followed over a dashboard that fills a third of the frame" {
  set_time_limit(120s)
  expect_pan_followed(100, (_, y) => y >= 320)
}

test "a fast pan is followed behind a subject that fills a third of the frame" {
  set_time_limit(120s)
  expect_pan_followed(70, (x, y) => 160 <= x < 480 and 80 <= y < 400)
}

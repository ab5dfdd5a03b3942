// Checks that a small thing that stays put neither takes the scene's place nor pulls its motion.

import corners { Options, Tracker }
import ./kit/patterns { blended, clouds, cover, gravel, grit }
import ./kit/pictures { picture_of, shift }
import ./kit/runs { chained, is_within, step, steps_through }

// How far right each of 20 motions takes the middle. The cover is over the lowest 100 rows, and
// `scene` is given the frame's number and a pixel.
fn pans_over_strip(options: Options, scene: fn(Int, Int, Int) -> Int) -> List<F64> {
  steps = steps_through(
    20,
    k => picture_of((x, y) => if y >= 380 { cover(x, y) } else { scene(k, x, y) }),
    options,
  )
  steps.filter_map(next => (try next.motion).apply(320.0, 240.0).0 - 320.0)
}

test "a still strip isn't taken for a pan through a wide lens" {
  set_time_limit(120s)
  pans = pans_over_strip(Options { max_motion_error: 3.0 }, (k, x, y) => {
    (u, v, angle) = (F64(x - 320), F64(y - 240), (2.0 * F64(k) / 320.0).atan())
    (cos, sin) = (angle.cos(), angle.sin())
    z = 320.0 * cos + u * sin
    blended(gravel, 320.0 + 320.0 * (u * cos - 320.0 * sin) / z, 240.0 + 320.0 * v / z)
  })

  expect pans.size == 20 and pans.all(pan => 2.0 <= pan <= 3.0)
}

test "a clean caption isn't taken for a pan over noisy clouds" {
  set_time_limit(120s)
  pans = pans_over_strip(Options {}, (k, x, y) => {
    clouds(F64(x) - 0.8 * F64(k), F64(y)) + grit(x + 640 * k, y) % 21
  })

  expect pans.size == 20 and pans.all(pan => 0.5 <= pan <= 1.0)
}

test "a still part of the frame adds no zoom or roll to a slow pan" {
  set_time_limit(300s)
  (speed, right, top) = each((0.2, 128, 480), (0.2, 0, 360), (0.3, 256, 480))
  steps = steps_through(100, k => picture_of((x, y) => {
    if x < right or y >= top {
      cover(x, y)
    } else {
      blended(gravel, F64(x) - speed * F64(k), F64(y))
    }
  }))

  expect is_within(chained(steps), 1.0, shift(100.0 * speed, 0.0))
}

test "a logo adds no zoom or roll to a sparse scene" {
  var tracker = Tracker.new()
  for k in 0..6 {
    next = step(edit tracker, picture_of((x, y) => {
      if 100 <= x - 2 * k < 180 and 200 <= y < 280 { return gravel(x - 2 * k, y) }
      if 560 <= x < 620 and 20 <= y < 50 { cover(x, y) } else { 128 }
    }))

    if k == 0 {
      expect next.after.size == 14 and next.after.count(track => track.position.x > 500.0) == 4
    } else {
      expect is_within(next.motion, 0.2, shift(2.0, 0.0))
    }
  }
}

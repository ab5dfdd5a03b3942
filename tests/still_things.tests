// Checks that a small thing that stays put neither takes the scene's place nor pulls its motion.

import corners { Options, Tracker }
import ./scenes { blended, cover, gravel, grit, picture_of, step }

// How far right each of 20 motions takes the middle. The cover is over the lowest 100 rows, and
// `scene` is given the frame's number and a pixel.
fn pans_over_strip(options: Options, scene: fn(Int, Int, Int) -> Int) -> List<F64> {
  var tracker = Tracker.new(options), pans = List<F64>()
  for k in 0..=20 {
    picture = picture_of((x, y) => if y >= 380 { cover(x, y) } else { scene(k, x, y) })
    if step(edit tracker, picture).motion is some(motion) {
      pans.push(motion.apply(320.0, 240.0).0 - 320.0)
    }
  }

  pans
}

test "a still strip isn't taken for a pan through a wide lens" {
  set_time_limit(120s)
  pans = pans_over_strip(Options { max_motion_error: 3.0 }, (k, x, y) => {
    (u, v, angle) = (F64(x - 320), F64(y - 240), (2.0 * F64(k) / 320.0).atan())
    (cos, sin) = (angle.cos(), angle.sin())
    z = 320.0 * cos + u * sin
    blended(gravel, 320.0 + 320.0 * (u * cos - 320.0 * sin) / z, 240.0 + 320.0 * v / z)
  })

  expect pans.size == 20 and pans.all(pan => 2.0 <= pan <= 3.0)
}

test "a clean caption isn't taken for a pan over noisy clouds" {
  set_time_limit(120s)
  pans = pans_over_strip(Options {}, (k, x, y) => {
    cloud = blended(grit, (F64(x) - 0.8 * F64(k)) / 16.0, F64(y) / 16.0)
    cloud / 2 + 50 + grit(x + 640 * k, y) % 21
  })

  expect pans.size == 20 and pans.all(pan => 0.5 <= pan <= 1.0)
}

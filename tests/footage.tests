// Checks that tracks stay on their features in video like a real camera's, with shake, roll, zoom,
// noise and things that move by themselves.

import corners { Options, Point, Tracker }
import math { pi }
import random
import ./kit/patterns { terrain }
import ./kit/pictures { draw }

// Where the point (x, y) of a shaky video's frame is in the terrain. The camera sways, rolls and
// breathes.
fn in_terrain(step: Int, x: F64, y: F64) -> (F64, F64) {
  t = F64(step)
  (angle, zoom) = (0.03 * (0.5 * t).sin(), 1.0 + 0.03 * (0.3 * t).sin())
  (u, v) = (zoom * (x - 80.0), zoom * (y - 64.0))
  (
    u * angle.cos() - v * angle.sin() + 7.0 * (1.3 * t).sin(),
    u * angle.sin() + v * angle.cos() + 5.0 * (0.9 * t).cos(),
  )
}

test "tracks stay on their features through shake, noise and flicker" {
  set_time_limit(300s)
  var tracker = Tracker.new(Options { min_spacing: 16 }), rng = random.new(7)
  var features = Map<Int, (F64, F64)>()
  for step in 0..60 {
    (gain, glare) = (0.95 + 0.1 * rng.float(), 10.0 * rng.float())
    picture = draw(160, 128, (x, y) => {
      (u, v) = in_terrain(step, x, y)
      gain * terrain(u, v) + glare + 1.5 * rng.normal()
    })

    for ending in tracker.advance(picture.frame()) { expect ending.reason == :left_frame }
    for track in tracker.tracks {
      here = in_terrain(step, track.position.x, track.position.y)
      feature = features.get_or_insert(track.number, here)
      expect (here.0 - feature.0).hypot(here.1 - feature.1) < 0.6
    }
  }

  expect tracker.tracks.count(track => track.age == 59) >= 20
}

test "most tracks outlive a roll or a zoom that leaves nothing of their first look" {
  set_time_limit(120s)
  (roll, zoom) = each((0.03, 1.0), (0.0, 0.975))
  var tracker = Tracker.new(Options { min_spacing: 8 }), inner = List<Int>()
  for step in 0..=30 {
    (angle, scale) = (roll * F64(step), zoom.powi(step))
    (cos, sin) = (scale * angle.cos(), scale * angle.sin())
    picture = draw(160, 160, (x, y) => {
      (u, v) = (x - 80.0, y - 80.0)
      terrain(u * cos - v * sin, u * sin + v * cos)
    })

    _ = tracker.advance(picture.frame())
    for track in tracker.tracks {
      is_inner = track.position.distance_to(Point { x: 80.0, y: 80.0 }) < 32.0
      if step == 0 and is_inner { inner.push(track.number) }
    }
  }

  expect inner.size >= 20
  expect 10 * tracker.tracks.count(track => inner.has(track.number)) >= 9 * inner.size
}

test "a moving thing and the scene behind it each keep their own tracks" {
  var tracker = Tracker.new(Options { min_spacing: 12 })
  for step in 0..8 {
    (left, top) = (30.0 + 3.0 * F64(step), 30.0 + F64(step))
    picture = draw(192, 128, (x, y) => {
      is_on_card = left <= x < left + 64.0 and top <= y < top + 64.0
      if is_on_card { terrain(x - left + 500.0, y - top) } else { terrain(x + F64(step), y) }
    })

    _ = tracker.advance(picture.frame())
    for track in tracker.tracks {
      was = track.previous else continue
      (x, y) = (track.position.x, track.position.y)

      // A window that holds some of each can go either way.
      depth = min(min(x - left, left + 64.0 - x), min(y - top, top + 64.0 - y))
      if depth.abs() < 14.0 { continue }
      (across, down) = if depth > 0.0 { (3.0, 1.0) } else { (-1.0, 0.0) }
      expect track.position.distance_to(Point { x: was.x + across, y: was.y + down }) < 0.1
    }
  }

  veterans = tracker.tracks.filter(track => track.age == 7)
  expect veterans.count(track => track.previous is some(was) and track.position.x > was.x) >= 5
  expect veterans.count(track => track.previous is some(was) and track.position.x < was.x) >= 20
}

// A tilted checkerboard whose squares are 9 pixels wide.
fn tiled_floor(x: F64, y: F64) -> F64 {
  128.0 + 90.0 * stripes(0.96 * x + 0.28 * y) * stripes(0.96 * y - 0.28 * x)
}

fn stripes(x: F64) -> F64 { (4.5 * (pi * x / 9.0).sin()).clamp(-1.0, 1.0) }

test "tracks on a tiled floor don't jump from one tile to another" {
  var tracker = Tracker.new(Options { min_spacing: 16 }), rng = random.new(1)
  for step in 0..4 {
    picture = draw(320, 256, (x, y) => {
      tiled_floor(x - 1.3 * F64(step), y - 0.6 * F64(step)) + 2.0 * rng.normal()
    })

    _ = tracker.advance(picture.frame())
    for track in tracker.tracks {
      was = track.previous else continue
      expect track.position.distance_to(Point { x: was.x + 1.3, y: was.y + 0.6 }) < 0.2
    }
  }

  expect 4 * tracker.tracks.count(track => track.age == 3) > 3 * tracker.tracks.size
}

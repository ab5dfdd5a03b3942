// Checks that tracks stay on their corners while the light flickers.

import corners { Options }
import math { tau }
import ./kit/patterns { Ground, clouds, gravel, slabs }
import ./kit/pictures { Picture, in_light, picture_of, shift }
import ./kit/runs { Journey, chained, final_misses, is_within, journeys_of, steps_through }

// Shows the pictures over and over, up to the frame with that number.
fn cycled(cycle: [Picture], last: Int, options: Options = Options {}) -> List<Journey> {
  journeys_of(steps_through(last, k => cycle[k % cycle.size], options))
}

// test/flicker.sh has a whole minute of it, which only the built package is fast enough for.
test "tracks on a still scene stay put through ten seconds of flicker" {
  set_time_limit(300s)
  cycle = List.filled_by(3, k => picture_of((x, y) => slabs(x, y) * (10 - k) / 10))
  journeys = cycled(cycle, 300)
  misses = final_misses(journeys, shift(0.0, 0.0))
  expect journeys.size == 259
  expect 100 * misses.count(miss => miss <= 1.0) >= 95 * journeys.size
  expect misses.all(miss => miss <= 2.0)
}

test "tracks and the motion follow a pan through a flicker" {
  set_time_limit(120s)
  steps = steps_through(60, k => picture_of((x, y) => gravel(x - k, y) * (10 - k % 3) / 10))
  due = journeys_of(steps).filter(journey => journey.start.x <= 569.0)
  expect due.size == 312 and final_misses(due, shift(60.0, 0.0)).count(miss => miss <= 0.5) == 312
  expect is_within(chained(steps), 0.1, shift(60.0, 0.0))
}

const lit_grounds: [Ground; 3] = [:slabs, :gravel, :terrain]

type LitGround = Ground where lit_grounds.has(it)
type Percent = Int where 5 <= it <= 20
type Depth = Int where 20 <= it <= 60

// Each dims a pixel by up to so many percent.
type Flicker =
  | even(Percent)
  | deep(Depth)
  | clipped(Percent)  // The brightest parts are white until it dims them.
  | curved(Percent)   // It dims the darker parts more.
  | banded(Percent)   // It's out of step from row to row, as a rolling shutter sees it.

// The phase is from 0 to 1.
fn Flicker.gray(self, gray: F64, row: Int, phase: F64) -> Int {
  lit = match self {
    :even(depth) => gray * share_left(depth, phase)
    :deep(depth) => gray * share_left(depth, phase)
    :clipped(depth) => 1.2 * gray * share_left(depth, phase)
    :curved(depth) => gray * share_left(depth, phase * (1.0 - gray / 255.0))
    :banded(depth) => gray * share_left(depth, 0.5 + 0.5 * (tau * (phase + F64(row) / 240.0)).sin())
  }

  lit.round().to_int_clamped(0, 255)
}

fn share_left(percent: Int, share_of_it: F64) -> F64 { 1.0 - share_of_it * F64(percent) / 100.0 }

type Period = Int where 2 <= it <= 5

test "however the light flickers, tracks stay on their corners" (
  ground: LitGround,
  offset: (u16, u16),
  flicker: Flicker,
  period: Period,
) {
  set_time_limit(300s)
  cycle = List.filled_by(period, k => {
    phase = F64(k) / F64(if flicker is :banded(_) { period } else { period - 1 })
    picture_of(
      (x, y) => flicker.gray(ground.brightness(x + offset.0, y + offset.1), y, phase),
      (64, 64),
    )
  })

  // Clipping can wipe a corner out, and a deep flicker can throw a search off. A track then ends.
  journeys = cycled(cycle, 120, Options { min_spacing: 16 })
  misses = final_misses(journeys, shift(0.0, 0.0))
  expect flicker is :clipped(_) | :deep(_) or misses.size == journeys.size
  expect misses.all(miss => miss <= 1.0)
}

test "tracks on soft clouds stay live and on their corners in a flicker" {
  set_time_limit(120s)
  cycle = [100, 90, 80].map(percent => {
    in_light(picture_of((x, y) => clouds(F64(x), F64(y))), percent)
  })

  journeys = cycled(cycle, 60)
  misses = final_misses(journeys, shift(0.0, 0.0))
  expect 100 * misses.size >= 95 * journeys.size
  expect misses.all(miss => miss <= 1.0)
}

test "tracks stay live and on their corners while the light halves and comes back" {
  set_time_limit(120s)
  ground = each(lit_grounds)
  cycle = [0.0, 1.0].map(phase => {
    picture_of((x, y) => Flicker.deep(50).gray(ground.brightness(x, y), y, phase), (320, 240))
  })

  journeys = cycled(cycle, 60)
  misses = final_misses(journeys, shift(0.0, 0.0))
  expect 100 * misses.size >= 95 * journeys.size
  expect misses.all(miss => miss <= 1.0)
}

// Checks that tracks stay on their corners while the light flickers.

import corners { Options, Tracker }
import math { tau }
import ./kit/patterns { Ground, clouds, slabs }
import ./kit/pictures { Picture, in_light, picture_of }

// How many tracks started in the first frame, and how far each that's still live is from there.
data Crawl { count: Int, distances: List<F64> }

// Shows the pictures over and over, up to the frame with that number.
fn crawl_of(cycle: [Picture], last: Int, options: Options = Options {}) -> Crawl {
  var tracker = Tracker.new(options)
  _ = tracker.advance(cycle[0].frame())
  starts = tracker.tracks.map(track => track.position)
  for k in 1..=last { _ = tracker.advance(cycle[k % cycle.size].frame()) }
  distances = tracker.tracks.filter_map(track => {
    starts.get(track.number - 1).map(start => track.position.distance_to(start))
  })

  Crawl { count: starts.size, distances }
}

// test/flicker.sh has a whole minute of it, which only the built package is fast enough for.
test "tracks on a still scene stay put through ten seconds of flicker" {
  set_time_limit(300s)
  cycle = List.filled_by(3, k => picture_of((x, y) => slabs(x, y) * (10 - k) / 10))
  crawl = crawl_of(cycle, 300)
  expect crawl.count == 259
  expect 100 * crawl.distances.count(distance => distance <= 1.0) >= 95 * crawl.count
  expect crawl.distances.all(distance => distance <= 2.0)
}

const lit_grounds: [Ground; 3] = [:slabs, :gravel, :terrain]

type LitGround = Ground where lit_grounds.has(it)
type Percent = Int where 5 <= it <= 20
type Depth = Int where 20 <= it <= 60

// Each dims a pixel by up to so many percent.
type Flicker =
  | even(Percent)
  | deep(Depth)
  | clipped(Percent)  // The brightest parts are white until it dims them.
  | curved(Percent)   // It dims the darker parts more.
  | banded(Percent)   // It's out of step from row to row, as a rolling shutter sees it.

// The phase is from 0 to 1.
fn Flicker.gray(self, gray: F64, row: Int, phase: F64) -> Int {
  lit = match self {
    :even(depth) => gray * share_left(depth, phase)
    :deep(depth) => gray * share_left(depth, phase)
    :clipped(depth) => 1.2 * gray * share_left(depth, phase)
    :curved(depth) => gray * share_left(depth, phase * (1.0 - gray / 255.0))
    :banded(depth) => gray * share_left(depth, 0.5 + 0.5 * (tau * (phase + F64(row) / 240.0)).sin())
  }

  lit.round().to_int_clamped(0, 255)
}

fn share_left(percent: Int, share_of_it: F64) -> F64 { 1.0 - share_of_it * F64(percent) / 100.0 }

type Period = Int where 2 <= it <= 5

test "however the light flickers, tracks stay on their corners" (
  ground: LitGround,
  offset: (u16, u16),
  flicker: Flicker,
  period: Period,
) {
  set_time_limit(300s)
  cycle = List.filled_by(period, k => {
    phase = F64(k) / F64(if flicker is :banded(_) { period } else { period - 1 })
    picture_of(
      (x, y) => flicker.gray(ground.brightness(x + offset.0, y + offset.1), y, phase),
      (64, 64),
    )
  })

  // Clipping can wipe a corner out, and a deep flicker can throw a search off. A track then ends.
  crawl = crawl_of(cycle, 120, Options { min_spacing: 16 })
  expect flicker is :clipped(_) | :deep(_) or crawl.distances.size == crawl.count
  expect crawl.distances.all(distance => distance <= 1.0)
}

test "tracks on soft clouds stay live and on their corners in a flicker" {
  set_time_limit(120s)
  cycle = [100, 90, 80].map(percent => {
    in_light(picture_of((x, y) => clouds(F64(x), F64(y))), percent)
  })

  crawl = crawl_of(cycle, 60)
  expect 100 * crawl.distances.size >= 95 * crawl.count
  expect crawl.distances.all(distance => distance <= 1.0)
}

test "tracks stay live and on their corners while the light halves and comes back" {
  set_time_limit(120s)
  ground = each(lit_grounds)
  cycle = [0.0, 1.0].map(phase => {
    picture_of((x, y) => Flicker.deep(50).gray(ground.brightness(x, y), y, phase), (320, 240))
  })

  crawl = crawl_of(cycle, 60)
  expect 100 * crawl.distances.size >= 95 * crawl.count
  expect crawl.distances.all(distance => distance <= 1.0)
}

// Checks that tracks stay on their corners while the light flickers.

import corners { Options, Tracker }
import ../core/pictures { Picture }
import ./scenes { grit, picture_of }

// How many tracks started in the first frame, and how far each that's still live is from there.
data Crawl { count: Int, distances: List<F64> }

// Shows the pictures over and over, up to the frame with that number.
fn crawl_of(cycle: [Picture], last: Int, options: Options = Options {}) -> Crawl {
  var tracker = Tracker.new(options)
  _ = tracker.advance(cycle[0].frame())
  starts = tracker.tracks.map(track => track.position)
  for k in 1..=last { _ = tracker.advance(cycle[k % cycle.size].frame()) }
  distances = tracker.tracks.filter_map(track => {
    starts.get(track.number - 1).map(start => track.position.distance_to(start))
  })

  Crawl { count: starts.size, distances }
}

fn Crawl.expect_stayed(self, percent: Int) {
  expect 100 * @distances.count(distance => distance <= 1.0) >= percent * @count
  expect @distances.count(distance => distance > 2.0) == 0
}

test "tracks on a still scene stay put through ten seconds or a minute of flicker" {
  set_time_limit(600s)
  (period, last) = each((3, 300), (2, 1800))
  cycle = List.filled_by(period, k => picture_of((x, y) => grit(x / 20, y / 20) * (10 - k) / 10))
  crawl = crawl_of(cycle, last)
  expect crawl.count == 259
  crawl.expect_stayed(95)
}

import ../tests/kit/patterns { in_square }
import ../tests/kit/pictures { Picture, draw, moved_terrain, noise, pyramid_of }

// Searches for one point.
pub fn search(from: Pyramid, to: Pyramid, start: Point, hint: Pair = no_hint) -> Search {
  var origins = Pairs {}, aims = Pairs {}, windows = Windows.new()
  origins.set(0, Pair { x: start.x, y: start.y })
  aims.set(0, origins.at(0).plus(hint))
  search_all(from, to, origins, aims, lanes.only(0), edit windows).at(0)
}

fn is_found_at(outcome: Search, x: F64, y: F64) -> Bool {
  outcome is :found(end) and end.distance_to(Point { x, y }) < 0.1
}

const middle = Point { x: 80.0, y: 64.0 }

test "a point is found to a tenth of a pixel" {
  (shift_x, shift_y) = each((0.25, -0.4), (3.3, 1.5), (-9.6, 6.25), (14.1, -12.0))
  outcome =
    search(pyramid_of(moved_terrain(0.0, 0.0)), pyramid_of(moved_terrain(shift_x, shift_y)), middle)
  expect is_found_at(outcome, 80.0 + shift_x, 64.0 + shift_y)
}

test "a point in a still picture doesn't move at all" {
  still = pyramid_of(moved_terrain(0.0, 0.0))
  start = Point { x: 31.37, y: 90.81 }
  expect search(still, still, start) == :found(start)
}

test "a long move takes the coarse copies" {
  (first, second) = (moved_terrain(0.0, 0.0), moved_terrain(14.0, -12.0))
  expect not is_found_at(search(pyramid_of(first, 1), pyramid_of(second, 1), middle), 94.0, 52.0)
  expect is_found_at(search(pyramid_of(first), pyramid_of(second), middle), 94.0, 52.0)
}

test "a hint brings a long move within reach, with no coarse copies" {
  (first, second) =
    (pyramid_of(moved_terrain(0.0, 0.0), 1), pyramid_of(moved_terrain(44.3, -31.6), 1))
  hint = each(Pair { x: 44.0, y: -32.0 }, Pair { x: 47.0, y: -29.0 })
  expect is_found_at(search(first, second, middle, hint), 124.3, 32.4)
}

test "the coarse copies make up for a hint that's well off" {
  (first, second) = (pyramid_of(moved_terrain(0.0, 0.0)), pyramid_of(moved_terrain(44.3, -31.6)))
  expect is_found_at(search(first, second, middle, Pair { x: 32.0, y: -24.0 }), 124.3, 32.4)
}

test "a point that's expected far outside the frame has left it" {
  still = pyramid_of(moved_terrain(0.0, 0.0))
  x = each(87.0, -1e300, F64.infinity(), F64.nan())
  expect search(still, still, middle, Pair { x, y: 0.0 }) == :left_frame
}

test "a dot that's too small for the coarse copies is still found" {
  first = draw(160, 128, (x, y) => 40.0 * in_square(x, y, 78.5, 62.5, 3.0))
  second = draw(160, 128, (x, y) => 40.0 * in_square(x, y, 79.5, 61.5, 3.0))
  expect is_found_at(search(pyramid_of(first), pyramid_of(second), middle), 81.0, 63.0)
}

test "a point has left once its window crosses any border" {
  (x, y, outward_x, outward_y) = each(
    (10.0, 64.0, -1.0, 0.0),
    (149.0, 64.0, 1.0, 0.0),
    (80.0, 10.0, 0.0, -1.0),
    (80.0, 117.0, 0.0, 1.0),
  )

  first = pyramid_of(moved_terrain(0.0, 0.0))
  near = search(first, pyramid_of(moved_terrain(2.0 * outward_x, 2.0 * outward_y)), Point { x, y })
  past = search(first, pyramid_of(moved_terrain(3.0 * outward_x, 3.0 * outward_y)), Point { x, y })
  expect is_found_at(near, x + 2.0 * outward_x, y + 2.0 * outward_y)
  expect past == :left_frame
}

test "a flat area or a lone edge gives nothing to follow" {
  contrast = each(0.0, 100.0)
  picture = pyramid_of(draw(160, 128, (x, _) => if x > 80.0 { contrast } else { 0.0 }))
  expect search(picture, picture, middle) == :featureless
}

// Tries 1,000 places.
fn count_matches_nearby(first: Picture, second: Picture) -> Int {
  (from, to) = (pyramid_of(first, 1), pyramid_of(second, 1))
  var windows = Windows.new(), here = Pairs {}, count = 0
  for at in 0..1000 {
    here.set(0, Pair { x: F64(20 + 3 * (at % 40)), y: F64(14 + 4 * (at / 40)) })
    windows.load(from.levels[0], here, 1)
    if look_nearby(edit windows, from.levels[0], to.levels[0], here, here, 1).found != 0 {
      count += 1
    }
  }

  count
}

test "an unrelated picture seldom has a match nearby, and never if it's grainy" {
  expect count_matches_nearby(moved_terrain(0.0, 0.0), moved_terrain(900.0, 500.0)) <= 10
  expect count_matches_nearby(noise(160, 128, 1), noise(160, 128, 2)) == 0
}

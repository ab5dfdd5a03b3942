import ../tests/kit/pictures { draw, moved_terrain, pyramid_of }

fn follow(earlier: Pyramid, later: Pyramid, lead: Lead, options: Options) -> Outcome {
  follow_all(earlier, later, [lead], options)[0]
}

const middle = Point { x: 80.0, y: 64.0 }

test "a point that tracks back to where it started carries on" {
  (first, second) = (pyramid_of(moved_terrain(0.0, 0.0)), pyramid_of(moved_terrain(4.5, -2.25)))
  outcome = follow(first, second, Lead { start: middle }, Options {})
  expect outcome is :moved(end) and end.distance_to(Point { x: 84.5, y: 61.75 }) < 0.1
}

test "the limit on the way back is exact" {
  (first, second) = (pyramid_of(moved_terrain(0.0, 0.0)), pyramid_of(moved_terrain(4.3, -2.6)))
  :found(end) = flow.search(first, second, middle) else panic("it's easy to find")
  :found(back) = flow.search(second, first, end) else panic("it's easy to find")
  miss = back.distance_to(middle)
  expect follow(first, second, Lead { start: middle }, Options { max_return_error: miss })
    == :moved(end)
  expect follow(first, second, Lead { start: middle }, Options { max_return_error: 0.99 * miss })
    == :lost(:failed_return)
}

test "a point can't return from a blank frame" {
  blank = pyramid_of(draw(160, 128, (_, _) => 120.0))
  outcome = follow(
    pyramid_of(moved_terrain(0.0, 0.0)),
    blank,
    Lead { start: middle },
    Options { min_similarity: -1.0 },
  )
  expect outcome == :lost(:failed_return)
}

test "a point on a blank frame is featureless" {
  blank = pyramid_of(draw(160, 128, (_, _) => 120.0))
  expect follow(blank, blank, Lead { start: middle }, Options {}) == :lost(:featureless)
}

test "after a cut, the few points that return by chance are seen to have changed" {
  (first, second) =
    (pyramid_of(moved_terrain(0.0, 0.0), 2), pyramid_of(moved_terrain(900.0, 500.0), 2))
  var reasons = List<Reason>()
  for y in 16..112 by 8 {
    for x in 16..144 by 8 {
      outcome = follow(first, second, Lead { start: Point { x: F64(x), y: F64(y) } }, Options {})
      expect outcome is :lost(_)
      if outcome is :lost(reason) { reasons.push(reason) }
    }
  }

  expect reasons.has(:changed) and reasons.has(:failed_return)
}

test "the search back goes by the hint too" {
  (first, second) =
    (pyramid_of(moved_terrain(0.0, 0.0), 1), pyramid_of(moved_terrain(44.3, -31.6), 1))
  outcome =
    follow(first, second, Lead { start: middle, hint: Pair { x: 43.0, y: -30.0 } }, Options {})
  expect outcome is :moved(end) and end.distance_to(Point { x: 124.3, y: 32.4 }) < 0.1
}

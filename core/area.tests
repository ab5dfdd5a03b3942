const box = Area { left: 10, top: 20, right: 30, bottom: 40 }

test "an area holds its left and top sides, but not its right and bottom ones" {
  (x, y) = each((10.0, 20.0), (29.999, 20.0), (10.0, 39.999), (29.999, 39.999))
  expect is_masked([box], Point { x, y })
}

test "a point that's just outside an area isn't rounded into it" {
  (x, y) = each((9.999, 30.0), (30.0, 30.0), (20.0, 19.999), (20.0, 40.0))
  expect not is_masked([box], Point { x, y })
}

test "an area whose sides meet or cross holds nothing" (point: Point) {
  area =
    each(Area { ..box, right: 10 }, Area { ..box, left: 30, right: 10 }, Area { ..box, top: 41 })
  expect not is_masked([area], point) and not is_masked([area], Point { x: 10.0, y: 30.0 })
}

test "the largest area holds every point, wherever it is in the list" (point: Point) {
  (least, most) = (Int.min_value(), Int.max_value())
  all = Area { left: least, top: least, right: most, bottom: most }
  expect is_masked([all, box], point) and is_masked([box, all], point)
  expect not is_masked([], point)
}

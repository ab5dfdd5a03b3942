type Distance = Int where 1 <= it <= 40

// Halves of pixels, so that places often tie with the distance or lie on a cell's side.
fn place(halves: (u8, u8)) -> Point { Point { x: F64(halves.0) / 2.0, y: F64(halves.1) / 2.0 } }

test "a grid agrees with asking every point" (places: List<(u8, u8)>, distance: Distance) {
  var grid = Grid.new(120, 100, distance)
  for halves in places {
    point = place(halves)
    for asked in [F64(distance), F64(distance) / 2.0] {
      expect grid.is_clear(point, asked) == grid.points.all(p => p.distance_to(point) >= asked)
    }

    grid.add(point)
  }

  expect grid.points == places.map(place)
}

test "a point blocks just the circle around it, across the sides of cells" {
  var grid = Grid.new(80, 80, 20)
  grid.add(Point { x: 41.0, y: 22.0 })
  for y in 0..80 {
    for x in 0..80 {
      is_outside = (x - 41) * (x - 41) + (y - 22) * (y - 22) >= 400
      expect grid.is_clear(Point { x: F64(x), y: F64(y) }, 20.0) == is_outside
    }
  }
}

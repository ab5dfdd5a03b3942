// Says quickly whether a place is far enough from all of a set of points.

import ./frame { Point, Side }

// Smaller cells would mostly be empty, and would take more memory than the frame does.
const min_cell = 16

// The points, sorted into square cells that are wider than any distance that will be asked about.
// So only a place's own cell and the eight around it can hold a point that's too close.
pub type Grid {
  pub readonly points: List<Point>,
  pub readonly max_distance: Side,
  width: Side,
  height: Side,

  // Indexes into `points`, row by row. A ring of empty cells around the frame spares tests for it.
  cells: List<List<Size>>,
}

pub fn Grid.new(width: Side, height: Side, max_distance: Side) -> Grid {
  var grid = Grid { points: [], max_distance, width, height, cells: [] }
  grid.cells.grow_to(grid.columns() * (height / grid.cell_side() + 3), [])
  grid
}

pub fn Grid.add(edit self, point: Point) {
  cell = @cell_of(point)
  @cells[cell].push(@points.size)
  @points.push(point)
}

// Whether every point is at least `distance` from a place.
pub fn Grid.is_clear(self, place: Point, distance: F64) -> Bool {
  require distance <= F64(@max_distance)

  // The place's own cell goes first, since it's the likeliest to settle the question.
  own = @cell_of(place)
  for row in [own, own - @columns(), own + @columns()] {
    for cell in [row, row - 1, row + 1] {
      if @cells[cell].any(index => @points[index].distance_to(place) < distance) { return false }
    }
  }

  true
}

fn Grid.cell_side(self) -> Int { max(@max_distance + 1, min_cell) }

fn Grid.columns(self) -> Int { @width / @cell_side() + 3 }

// A point beyond the frame belongs to the nearest cell that's in it.
fn Grid.cell_of(self, point: Point) -> Int {
  column = point.x.to_int_clamped(0, @width) / @cell_side() + 1
  row = point.y.to_int_clamped(0, @height) / @cell_side() + 1
  row * @columns() + column
}

// Says quickly whether a place is far enough from all of a set of points.

import ./frame { Coordinate, Point, Side }

// Smaller cells would mostly be empty, and would take more memory than the frame does.
const min_cell = 16

// The points, sorted into square cells that are wider than any distance that will be asked about.
// So only a place's own cell and the eight around it can hold a point that's too close.
pub type Grid {
  pub readonly points: List<Point>,
  pub readonly max_distance: Side,
  layout: Layout,

  // Indexes into `points`.
  cells: List<List<Size>>,
}
  claim @layout.cell_side > @max_distance
  claim @layout.columns == @layout.width / @layout.cell_side + 3
  claim @cells.size == @layout.columns * (@layout.height / @layout.cell_side + 3)
  claim every cell in @cells {
    every at in cell { at < @points.size }
  }
  claim every at, point in @points {
    0 <= @layout.cell_of(point) < @cells.size and @cells[@layout.cell_of(point)].has(at)
  }

pub fn Grid.new(width: Side, height: Side, max_distance: Side) -> Grid {
  claim result.points.is_empty() and result.max_distance == max_distance

  cell_side = max(max_distance + 1, min_cell)
  layout = Layout { width, height, cell_side, columns: width / cell_side + 3 }
  cells = List.filled(layout.columns * (height / cell_side + 3), List<Size>())
  Grid { points: [], max_distance, layout, cells }
}

pub fn Grid.add(edit self, point: Point) {
  claim identical(@points, old @points + [point]) and @max_distance == old @max_distance

  @cells[@layout.cell_of(point)].push(@points.size)
  @points.push(point)
}

pub fn Grid.clear(edit self) {
  claim @points.is_empty() and @max_distance == old @max_distance

  if not @points.is_empty() {
    self = Grid.new(@layout.width, @layout.height, @max_distance)
  }
}

// Whether every point is at least `distance` from a place.
pub fn Grid.is_clear(self, place: Point, distance: F64) -> Bool {
  require distance <= F64(@max_distance)
  claim never panics
  claim result == every point in @points { point.distance_to(place) >= distance }

  prove every point in @points {
    point.distance_to(place) >= distance or are_neighbors(@layout, point, place)
  } by {
    near_points_are_neighbors(@layout, point, place, distance)
  }

  // The place's own cell goes first, since it's the likeliest to settle the question.
  own = @layout.cell_of(place)
  @is_row_clear(own, place, distance)
    and @is_row_clear(own - @layout.columns, place, distance)
    and @is_row_clear(own + @layout.columns, place, distance)
}

// Visits each point whose y is from `top` to `bottom`, and some others near those.
pub inline fn Grid.each_in_rows(self, top: Int, bottom: Int, visit: fn(Point)) {
  first = @layout.band(F64(top), @layout.height) * @layout.columns
  end = (@layout.band(F64(bottom), @layout.height) + 1) * @layout.columns
  for cell in @cells[first..end] {
    for at in cell { visit(@points[at]) }
  }
}

fn Grid.is_row_clear(self, middle: Int, place: Point, distance: F64) -> Bool {
  @is_cell_clear(middle, place, distance)
    and @is_cell_clear(middle - 1, place, distance)
    and @is_cell_clear(middle + 1, place, distance)
}

fn Grid.is_cell_clear(self, cell: Int, place: Point, distance: F64) -> Bool {
  @cells[cell].all(at => @points[at].distance_to(place) >= distance)
}

type Count = Int where 1 <= it <= 1 << 25

// Cells are numbered row by row. A ring of empty ones around the frame spares tests for its border.
type Layout { width: Side, height: Side, cell_side: Count, columns: Count }

// A point beyond the frame belongs to the nearest cell that's in it.
fn Layout.cell_of(self, point: Point) -> Int {
  @band(point.y, @height) * @columns + @band(point.x, @width)
}

fn Layout.band(self, coordinate: F64, limit: Side) -> Int {
  coordinate.to_int_clamped(0, limit) / @cell_side + 1
}

spec fn are_neighbors(layout: Layout, a: Point, b: Point) -> Bool {
  apart = layout.cell_of(a) - layout.cell_of(b)
  -1 <= apart <= 1 or -1 <= apart - layout.columns <= 1 or -1 <= apart + layout.columns <= 1
}

proof fn near_points_are_neighbors(layout: Layout, a: Point, b: Point, distance: F64) {
  require distance <= F64(layout.cell_side - 1)
  claim a.distance_to(b) >= distance or are_neighbors(layout, a, b)

  if not (a.distance_to(b) >= distance) {
    prove (a.x - b.x).abs() <= a.distance_to(b) + 0.25
    prove (a.y - b.y).abs() <= a.distance_to(b) + 0.25
    near_bands(layout, a.x, b.x, layout.width)
    near_bands(layout, a.y, b.y, layout.height)
  }
}

proof fn near_bands(layout: Layout, a: Coordinate, b: Coordinate, limit: Side) {
  require (a - b).abs() <= F64(layout.cell_side) - 0.5
  claim -1 <= layout.band(a, limit) - layout.band(b, limit) <= 1
}

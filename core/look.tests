import ../tests/kit/patterns { speckle, terrain }
import ../tests/kit/pictures { Canvas, draw, pyramid_of }

const middle = Point { x: 40.3, y: 39.5 }

// Compares the look of the terrain at `middle` with another picture, whose x and y start there.
fn likeness_of(brightness: fn(F64, F64) -> F64) -> Likeness {
  first = pyramid_of(draw(80, 80, (x, y) => terrain(x - middle.x, y - middle.y)))
  second = pyramid_of(draw(80, 80, (x, y) => brightness(x - middle.x, y - middle.y)))
  Look.new(first.levels[0], middle).compare(second.levels[0], middle, 0.9)
}

test "a look is the same in another light" {
  expect likeness_of(terrain) == :same
  expect likeness_of((x, y) => 0.3 * terrain(x, y) + 150.0) == :same
}

test "a look is known again after a turn or a zoom" {
  (angle, zoom) = each((0.35, 1.0), (-0.35, 1.0), (0.0, 1.45), (0.0, 0.7), (0.25, 1.2))
  (cos, sin) = (zoom * angle.cos(), zoom * angle.sin())
  expect likeness_of((x, y) => terrain(x * cos - y * sin, x * sin + y * cos)) == :altered
}

fn speckled(offset: Int) -> Canvas { Canvas.new(80, 80, (x, y) => speckle(x + 3 * offset, y, 3)) }

fn defocused(sharp: Canvas) -> Canvas {
  var canvas = sharp
  for _ in 0..12 { canvas = canvas.softened(0.1, 0.1) }
  canvas
}

fn likeness_between(first: Canvas, second: Canvas) -> Likeness {
  (before, after) = (pyramid_of(first.columns(0, 80)), pyramid_of(second.columns(0, 80)))
  Look.new(before.levels[0], middle).compare(after.levels[0], middle, 0.9)
}

test "a look is known again when it's softer or sharper" {
  sharp = speckled(0)
  soft = each(defocused(sharp), sharp.streaked(7.0, 0.0), sharp.streaked(7.0, 1.1))
  expect likeness_between(sharp, soft) == :altered
  expect likeness_between(soft, sharp) == :altered
}

test "no blur makes another place look the same" {
  (sharp, soft) = (speckled(0), defocused(speckled(500)))
  expect likeness_between(sharp, soft) == :other
  expect likeness_between(soft, sharp) == :other
}

test "another place, a half-covered one and a blank one are something else" {
  expect likeness_of((x, y) => terrain(x + 500.0, y)) == :other
  expect likeness_of((x, y) => if x < 0.0 { 20.0 } else { terrain(x, y) }) == :other
  expect likeness_of((_, _) => 120.0) == :other
}

test "a window can be warped in any corner of the frame" {
  place = Point { x: each(7.5, 71.5), y: each(7.5, 71.5) }
  first = pyramid_of(draw(80, 80, terrain))
  second = pyramid_of(draw(80, 80, (x, y) => terrain(x + 500.0, y)))
  expect Look.new(first.levels[0], place).compare(second.levels[0], place, 1.0) == :other
}

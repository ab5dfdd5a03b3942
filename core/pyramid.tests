import ../tests/kit/pictures { Picture, draw, noise }

fn nearest_pixel(picture: Picture, x: Int, y: Int) -> u8 {
  picture.pixels[y.clamp(0, picture.height - 1) * picture.width + x.clamp(0, picture.width - 1)]
}

fn plain_shrink(fine: Picture) -> Picture {
  weights = [1, 4, 6, 4, 1]
  draw(fine.width.ceil_div(2), fine.height.ceil_div(2), (x, y) => {
    var sum = 0
    for v, down in weights {
      for u, across in weights {
        pixel = nearest_pixel(fine, 2 * x.to_int_clamped() + u - 2, 2 * y.to_int_clamped() + v - 2)
        sum += down * across * pixel
      }
    }

    F64(sum) / 256.0
  })
}

fn shows(level: Level, picture: Picture) -> Bool {
  for y in -border..picture.height + border {
    for x in -border..picture.width + border {
      if Int(level.pixels[level.index(x, y)]) + 128 != nearest_pixel(picture, x, y) { return false }
    }
  }

  level.width == picture.width and level.height == picture.height
}

type Length = Int where 1 <= it <= 70
type Sizes = List<(Length, Length)> where it.size <= 3

test "each level is a plain shrinking of the last, whatever was loaded before" (sizes: Sizes) {
  var pyramid = Pyramid.new()
  for seed, (width, height) in sizes + [(67, 64)] {
    var picture = noise(width, height, seed)
    pyramid.load(picture.frame(), 3)
    for level in pyramid.levels {
      expect shows(level, picture)
      picture = plain_shrink(picture)
    }
  }
}

test "a picture of several bands is shrunk like any other, with or without padded rows" {
  picture = noise(each(447, 448, 896), 271, 1)
  var pyramid = Pyramid.new()
  pyramid.load(picture.frame(), 2)
  expect shows(pyramid.levels[0], picture) and shows(pyramid.levels[1], plain_shrink(picture))
}

test "white doesn't overflow" {
  var pyramid = Pyramid.new()
  pyramid.load(draw(90, 32, (_, _) => 255.0).frame(), 2)
  expect pyramid.levels[1].pixels.all(pixel => pixel == 127)
}

fn count_levels(width: Int, height: Int, max_levels: Int) -> Int {
  var pyramid = Pyramid.new()
  pyramid.load(noise(width, height, 0).frame(), max_levels)
  pyramid.levels.size
}

test count_levels {
  1, 1, 4     => 1
  100, 30, 4  => 1
  100, 31, 4  => 2
  128, 128, 9 => 4
  128, 128, 2 => 2
}

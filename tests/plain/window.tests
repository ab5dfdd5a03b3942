// The plain version of the coarse copies and of a window, a pixel at a time.

import ../kit/pictures { Picture }

pub const area: F64 = 256.0
pub const radius = 7.5

// The outermost pixels go on forever.
pub fn nearest_pixel(picture: Picture, x: Int, y: Int) -> Int {
  picture.pixels[y.clamp(0, picture.height - 1) * picture.width + x.clamp(0, picture.width - 1)]
}

// A picture and its coarse copies.
pub fn levels_of(picture: Picture, max_levels: Int) -> List<Picture> {
  var levels: List<Picture> = [picture]
  while levels.size < max_levels {
    coarse = shrink(levels[levels.size - 1])
    if min(coarse.width, coarse.height) < 16 { break }
    levels.push(coarse)
  }

  levels
}

fn shrink(fine: Picture) -> Picture {
  weights = [1, 4, 6, 4, 1]
  (width, height) = (fine.width.ceil_div(2), fine.height.ceil_div(2))
  pixels = List.filled_by(width * height, i => {
    var sum = 128
    for v, down in weights {
      for u, across in weights {
        sum += down * across * nearest_pixel(fine, 2 * (i % width) + u - 2, 2 * (i / width) + v - 2)
      }
    }

    u8(sum / 256)
  })

  Picture { width, height, pixels }
}

// Row by row, in 32nds of a gray level.
pub type Samples = [Int; 256]

// The position is rounded to 256ths of a pixel before it's offset by whole ones, and each row's
// share of a sample is rounded down.
pub fn samples(picture: Picture, x: F64, y: F64, offset: (Int, Int) = (0, 0)) -> Samples {
  left = (256.0 * (x - radius)).round_half_even().to_int_clamped()
  top = (256.0 * (y - radius)).round_half_even().to_int_clamped()
  (column, row) = ((left >> 8) + offset.0, (top >> 8) + offset.1)
  (across, down) = (left & 255, top & 255)
  var found = [0; 256]
  for v in 0..=16 {
    var pixel = nearest_pixel(picture, column, row + v)
    for u in 0..16 {
      next = nearest_pixel(picture, column + u + 1, row + v)
      blend = pixel * (256 - across) + next * across
      if v < 16 { found[16 * v + u] = blend * (256 - down) / 2048 }
      if v > 0 { found[16 * (v - 1) + u] += blend * down / 2048 }
      pixel = next
    }
  }

  found
}

fn minus(a: Samples, b: Samples) -> Samples {
  var difference = a
  for i in 0..256 { difference[i] -= b[i] }
  difference
}

// The sum of the products, once the means are taken away. It's exact.
fn covariance(a: Samples, b: Samples) -> F64 {
  var sum_a = 0, sum_b = 0, products = 0
  for i in 0..256 {
    sum_a += a[i]
    sum_b += b[i]
    products += a[i] * b[i]
  }

  F64(256 * products - sum_a * sum_b) / area
}

pub type Window { brightness: Samples, across: Samples, down: Samples, xx: F64, xy: F64, yy: F64 }

pub fn Window.new(picture: Picture, x: F64, y: F64) -> Window {
  across = minus(samples(picture, x, y, (1, 0)), samples(picture, x, y, (-1, 0)))
  down = minus(samples(picture, x, y, (0, 1)), samples(picture, x, y, (0, -1)))
  (xx, xy, yy) = (covariance(across, across), covariance(across, down), covariance(down, down))
  Window { brightness: samples(picture, x, y), across, down, xx, xy, yy }
}

pub fn Window.texture(self) -> F64 {
  gap = ((@xx - @yy) * (@xx - @yy) + 4.0 * @xy * @xy).sqrt()
  (@xx + @yy - gap) / (2.0 * 64.0 * 64.0)
}

pub fn Window.steepness(self) -> F64 { (@xx + @yy) / (area * 64.0 * 64.0) }

pub fn Window.step(self, picture: Picture, x: F64, y: F64) -> (F64, F64) {
  errors = minus(@brightness, samples(picture, x, y))
  @solve(covariance(errors, @across), covariance(errors, @down))
}

// The picture's contrast is matched to the window's, if its brightness differs about as much.
pub fn Window.step_in_own_light(self, picture: Picture, x: F64, y: F64) -> (F64, F64) {
  (own, seen, ones) = (centered(@brightness), centered(samples(picture, x, y)), [1; 256])
  contrast = (covariance(own, own) / covariance(seen, seen)).sqrt()
  light = dot(@brightness, ones) / dot(samples(picture, x, y), ones)
  gain = if light / 1.4 < contrast < light * 1.4 {
    [1.0, contrast, light * light].sorted_by(ratio => ratio)[1]
  } else {
    1.0
  }

  total = dot(own, ones) - gain * dot(seen, ones)
  @solve(
    dot(own, @across) - gain * dot(seen, @across) - total * (dot(@across, ones) / area),
    dot(own, @down) - gain * dot(seen, @down) - total * (dot(@down, ones) / area),
  )
}

// Counting from mid gray makes the sums round as the real ones do.
fn centered(window: Samples) -> Samples { minus(window, [128 * 32; 256]) }

fn dot(a: Samples, b: Samples) -> F64 {
  var sum = 0
  for i in 0..256 { sum += a[i] * b[i] }
  F64(sum)
}

// How far the window would have to move to match some samples, once they have its contrast.
pub fn Window.way_to(self, other: Samples) -> (F64, F64) {
  gain = (covariance(@brightness, @brightness) / covariance(other, other)).sqrt()
  @solve(
    gain * covariance(other, @across) - covariance(@brightness, @across),
    gain * covariance(other, @down) - covariance(@brightness, @down),
  )
}

fn Window.solve(self, error_x: F64, error_y: F64) -> (F64, F64) {
  scale = 2.0 / (@xx * @yy - @xy * @xy)
  ((@yy * error_x - @xy * error_y) * scale, (@xx * error_y - @xy * error_x) * scale)
}

pub fn Window.mismatch(self, picture: Picture, x: F64, y: F64) -> F64 {
  errors = minus(@brightness, samples(picture, x, y))
  covariance(errors, errors) / (area * 32.0 * 32.0)
}

pub fn Window.similarity(self, picture: Picture, x: F64, y: F64) -> F64 {
  correlation(@brightness, samples(picture, x, y))
}

pub fn correlation(a: Samples, b: Samples) -> F64 {
  spread = covariance(a, a) * covariance(b, b)
  if spread == 0.0 { 0.0 } else { covariance(a, b) / spread.sqrt() }
}

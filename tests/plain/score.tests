// The plain version of a pixel's score and of the test for two directions.

import ../kit/pictures { Picture }

// The products of the Sobel gradients, summed over 5 by 5 pixels.
pub data Energy { xx: Int = 0, xy: Int = 0, yy: Int = 0 }

// Row by row. It's nothing within 3 pixels of the border.
pub fn energies_of(picture: Picture) -> List<Energy> {
  (width, height) = (picture.width, picture.height)
  var energies = List.filled(width * height, Energy {})
  var gradients = List.filled(width * height, (0, 0))
  for y in 1..height - 1 {
    for x in 1..width - 1 {
      at = y * width + x
      gradients[at] = (sobel(picture.pixels, at, 1, width), sobel(picture.pixels, at, width, 1))
    }
  }

  for y in 3..height - 3 {
    for x in 3..width - 3 {
      var xx = 0, xy = 0, yy = 0
      for v in y - 2..=y + 2 {
        for (across, down) in gradients[v * width + x - 2..][..5] {
          xx += across * across
          xy += across * down
          yy += down * down
        }
      }

      energies[y * width + x] = Energy { xx, xy, yy }
    }
  }

  energies
}

fn sobel(pixels: [u8], at: Int, ahead: Int, aside: Int) -> Int {
  rise(pixels, at - aside, ahead) + 2 * rise(pixels, at, ahead) + rise(pixels, at + aside, ahead)
}

fn rise(pixels: [u8], at: Int, ahead: Int) -> Int { Int(pixels[at + ahead]) - pixels[at - ahead] }

// The weaker direction's energy, as a mean squared slope. Ties depend on these very roundings.
pub fn Energy.score(self) -> F32 {
  (xx, xy, yy) = (F32(@xx), F32(@xy), F32(@yy))
  gap = ((xx - yy) * (xx - yy) + 4.0 * xy * xy).sqrt()
  max((xx + yy - gap) * (1.0 / 3200.0), 0.0)
}

// The two energies are (total ± gap) / 2. Their ratio is tan(22.5°)^2 where total is √2 times gap.
pub fn Energy.has_two_directions(self) -> Bool {
  (total, difference) = (@xx + @yy, @xx - @yy)
  total * total > 2 * (difference * difference + 4 * @xy * @xy)
}

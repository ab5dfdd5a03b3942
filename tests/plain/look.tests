// The plain version of a track's look. core/look.stet gives the reasons for its rules.

import corners { Point }
import ../../core/pictures { Picture }
import ./window { Samples, correlation, nearest_pixel, samples }

pub type Look { samples: Samples }

pub fn Look.new(picture: Picture, place: Point) -> Look {
  Look { samples: samples(picture, place.x, place.y) }
}

// Returns the look to go on with, or none if something else is at the place.
pub fn Look.carried_to(self, picture: Picture, place: Point, min_similarity: F64) -> Look? {
  fresh = Look.new(picture, place)
  var best = correlation(@samples, fresh.samples), zoom = 0, turn = 0
  if best >= min_similarity { return self }

  for size in [32, 16, 16, 8, 4] {
    for (more_zoom, more_turn) in [(0, size), (0, -size), (size, 0), (-size, 0)] {
      tried = ((zoom + more_zoom).clamp(-72, 72), (turn + more_turn).clamp(-72, 72))
      similarity = correlation(@samples, warped(picture, place, tried.0, tried.1))
      if similarity > best { (best, zoom, turn) = (similarity, tried.0, tried.1) }
    }
  }

  if best >= (min_similarity + 1.0) / 2.0 { fresh } else { none }
}

// Places are in 256ths of a pixel, and the zoom and the turn in 128ths.
fn warped(picture: Picture, place: Point, zoom: Int, turn: Int) -> Samples {
  middle_x = (256.0 * place.x).round_half_even().to_int_clamped()
  middle_y = (256.0 * place.y).round_half_even().to_int_clamped()
  var found = [0; 256]
  for i in 0..256 {
    (u, v) = (2 * (i % 16) - 15, 2 * (i / 16) - 15)
    (x, y) = (middle_x + (128 + zoom) * u - turn * v, middle_y + (128 + zoom) * v + turn * u)
    var sum = 0
    for down, height in [256 - (y & 255), y & 255] {
      for across, width in [256 - (x & 255), x & 255] {
        sum += width * height * nearest_pixel(picture, (x >> 8) + across, (y >> 8) + down)
      }
    }

    found[i] = sum / 2048
  }

  found
}

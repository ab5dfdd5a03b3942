// The plain version of a track's look. In core/, look.stet, warp.stet, view.stet and pull.stet give
// the reasons for its rules.

import corners { Options, Point }
import ../kit/pictures { Picture }
import ./view { View }
import ./window { Samples, Window, correlation, nearest_pixel, samples }

pub type Look { samples: Samples, view: View }

pub fn Look.new(picture: Picture, place: Point) -> Look {
  Look { samples: samples(picture, place.x, place.y), view: View.new(picture, place) }
}

// Returns the look to go on with, or none if something else is at the place.
pub fn Look.carried_to(self, picture: Picture, place: Point, min_similarity: F64) -> Look? {
  fresh = Look.new(picture, place)
  var best = correlation(@samples, fresh.samples), zoom = 0, turn = 0
  if best >= min_similarity { return self }

  for size in [32, 16, 16, 8, 4] {
    for (more_zoom, more_turn) in [(0, size), (0, -size), (size, 0), (-size, 0)] {
      tried = ((zoom + more_zoom).clamp(-72, 72), (turn + more_turn).clamp(-72, 72))
      similarity = correlation(@samples, warped(picture, place, tried.0, tried.1).window())
      if similarity > best { (best, zoom, turn) = (similarity, tried.0, tried.1) }
    }
  }

  slightly_warped = warped(picture, place, zoom.clamp(-24, 24), turn.clamp(-24, 24))
  is_known = best >= (min_similarity + 1.0) / 2.0
    or @view.differs_only_in_focus(fresh.view, min_similarity)
    or @view.differs_only_in_focus(slightly_warped, min_similarity)
  if is_known { fresh } else { none }
}

// How far the track at a place is pulled toward where its look matches best.
pub fn Look.pull(self, picture: Picture, place: Point, options: Options) -> (F64, F64) {
  if correlation(@samples, samples(picture, place.x, place.y))
      < (options.min_similarity + 3.0) / 4.0 {
    return (0.0, 0.0)
  }

  (x, y) = Window.new(picture, place.x, place.y).way_to(@samples)
  most = min(0.15, options.max_return_error / 3.0)
  (beyond_leeway(x).clamp(-most, most), beyond_leeway(y).clamp(-most, most))
}

fn beyond_leeway(offset: F64) -> F64 {
  if offset.abs() > 0.25 { offset - offset.clamp(-0.25, 0.25) } else { 0.0 }
}

// Places are in 256ths of a pixel, and the zoom and the turn in 128ths.
fn warped(picture: Picture, place: Point, zoom: Int, turn: Int) -> View {
  middle_x = (256.0 * place.x).round_half_even().to_int_clamped()
  middle_y = (256.0 * place.y).round_half_even().to_int_clamped()
  View.filled_by((column, row) => {
    (u, v) = (2 * column - 23, 2 * row - 23)
    (x, y) = (middle_x + (128 + zoom) * u - turn * v, middle_y + (128 + zoom) * v + turn * u)
    var sum = 0
    for down, height in [256 - (y & 255), y & 255] {
      for across, width in [256 - (x & 255), x & 255] {
        sum += width * height * nearest_pixel(picture, (x >> 8) + across, (y >> 8) + down)
      }
    }

    sum / 2048
  })
}

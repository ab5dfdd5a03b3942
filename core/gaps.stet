// Finds the peaks of the score that lie in the gaps between points.
//
// Once a video is under way, about 99 pixels in 100 are too near a track to become a corner,
// whatever their scores. So those are crossed out first, and only the rest are scored.

import masks
import parallel
import ./frame { Frame, Point }
import ./options { MinScore }
import ./peaks { Peak, margin, strip_width }
import ./spacing { Grid }

// A band is a job for one core. Its rows have a bit each in a u64.
const band_height = 64

// Returns the peaks that score at least `min_score`, and are the grid's `max_distance` from all of
// its points, row by row.
pub fn clear_peaks(frame: Frame, min_score: MinScore, taken: Grid) -> List<Peak> {
  if min(frame.width, frame.height) <= 2 * margin { return [] }

  parallel
    .filled_by((frame.height - 2 * margin).ceil_div(band_height), number => {
      var band = Band.new(frame, margin + number * band_height)
      spacing = taken.max_distance
      taken.each_in_rows(band.top - spacing, band.top + band_height + spacing, point => {
        band.cross_out(point, spacing)
      })

      var found = band.open_peaks(frame, min_score)
      found.retain(peak => taken.is_clear(peak.position(), F64(spacing)))
      found.sort_by_int(peak => peak.y)
      found
    })
    .flatten()
}

// The pixels of some rows that may be clear of every point. Each strip has a word for each row, and
// that has a bit for each pixel.
type Band { top: Int, strips: List<[u32; band_height]> }

// All pixels are open, apart from those in the margin.
fn Band.new(frame: Frame, top: Int) -> Band {
  (width, height) = (frame.width - 2 * margin, min(frame.height - margin - top, band_height))
  var whole = [u32(0); band_height]
  whole[..height].fill((1 << strip_width) - 1)

  var strips = List.filled(width.ceil_div(strip_width), whole)
  overhang = strips.size * strip_width - width
  for edit row in strips[strips.size - 1] { row >>= overhang }
  Band { top, strips }
}

// Closes the pixels that are surely within `spacing` of a point, 16 rows at a time. The circle is
// shrunk by far more than an F32 can be off.
simd fn Band.cross_out(edit self, point: Point, spacing: Int) {
  radius = F32(spacing) * 0.9999 - 0.001
  (x, y) = (point.x - F64(margin), point.y - F64(@top))
  (first_strip, end_strip) = parts_reached(x, spacing, strip_width, @strips.size)
  (first_group, end_group) = parts_reached(y, spacing, 16, band_height / 16)
  for group in first_group..end_group {
    // A row that misses the circle gets a span that ends before it starts.
    var half_widths = [F32(0); 16]
    first_down = F32(F64(16 * group) - y)
    for k in 0..16 {
      down = first_down + F32(k)
      room = radius * radius - down * down
      half_widths[k] = if room > 0.0 { room.abs().sqrt() } else { -1.0 }
    }

    for strip in first_strip..end_strip {
      past_middle = F32(x - F64(strip * strip_width - 1))
      edit rows = @strips[strip].chunk(group, 16)
      for k in 0..16 {
        start = (past_middle - half_widths[k]).to_int_clamped(0, strip_width)
        end = (past_middle + half_widths[k]).to_int_clamped(0, strip_width)
        rows[k] &= ~(u32.max_value() <<% start) | (u32.max_value() <<% end)
      }
    }
  }
}

// Of `count` parts that lie side by side from 0, the range that's within a distance of a place.
inline fn parts_reached(place: F64, distance: Int, size: Int, count: Size) -> (Int, Int) {
  first = (place.to_int_clamped(-1 << 30, 1 << 30) - distance) / size
  end = (place.to_int_clamped(-1 << 30, 1 << 30) + distance + size) / size
  (max(first, 0), min(end, count))
}

// Returns the peaks at open pixels, strip by strip.
simd fn Band.open_peaks(self, frame: Frame, min_score: MinScore) -> List<Peak> {
  var found = List<Peak>()
  for strip, rows in @strips {
    var waiting = masks.bitmask_x64(row => rows[row] != 0)
    while waiting != 0 {
      // It takes 8 rows to start scoring, so a run carries on through a shorter break.
      var padded = waiting
      for by in [1, 2, 4] { padded |= padded <<% by }
      start = masks.first_set_bit(waiting)
      run = waiting & (padded ^ (padded +% (u64(1) << start)))
      left = margin + strip * strip_width
      peaks.add_from_strip(
        frame,
        left,
        @top + start,
        rows[start..run.bit_width()],
        min_score,
        edit found,
      )
      waiting ^= run
    }
  }

  found
}

// Finds the peaks of the score that lie in the gaps between points.
//
// Once a video is under way, about 99 pixels in 100 are too near a track to become a corner,
// whatever their scores. So those are crossed out first, and only the rest are scored.

part gaps_proof

import masks
import parallel
import ./frame { Coordinate, Frame, Point, Side, max_side }
import ./options { MinScore }
import ./peaks { Peak, is_among, is_inside_margin, is_peak, margin, strip_width }
import ./spacing { Grid }

// A band is a job for one core. Its rows have a bit each in a u64.
const band_height = 64

// Returns the peaks that score at least `min_score`, and are the grid's `max_distance` from all of
// its points, row by row.
pub fn clear_peaks(frame: Frame, min_score: MinScore, taken: Grid) -> List<Peak> {
  claim every peak in result { peak.is_in(frame, min_score) }
  claim has_clear_peaks(result, frame, min_score, taken, margin, frame.height - margin)

  if min(frame.width, frame.height) <= 2 * margin { return [] }

  count = (frame.height - 2 * margin).ceil_div(band_height)
  bands = parallel.filled_by(
    count,
    number => band_peaks(frame, min_score, taken, margin + number * band_height),
  )
  proof bands_cover_frame(bands, frame, min_score, taken)
  bands.flatten()
}

// It has each peak in the rows from `top` up to `end` that no point is too near.
pub spec fn has_clear_peaks(
  found: [Peak],
  frame: Frame,
  min_score: F32,
  taken: Grid,
  top: Int,
  end: Int,
) -> Bool {
  every y in top..end {
    every x in margin..frame.width - margin {
      if is_peak(frame, x, y, min_score) and is_clear_at(taken.points, taken.max_distance, x, y) {
        is_among(found, x, y)
      }
    }
  }
}

// Every point is at least `spacing` from a pixel.
pub spec fn is_clear_at(points: [Point], spacing: Side, x: Int, y: Int) -> Bool {
  every point in points { is_far(point, spacing, x, y) }
}

pub spec fn is_far(point: Point, spacing: Side, x: Int, y: Int) -> Bool {
  0 <= x <= max_side
    and 0 <= y <= max_side
    and point.distance_to(Point { x: F64(x), y: F64(y) }) >= F64(spacing)
}

fn band_peaks(frame: Frame, min_score: MinScore, taken: Grid, top: Int) -> List<Peak> {
  proved require frame.width > 2 * margin, margin <= top < frame.height - margin
  claim every peak in result { peak.is_in(frame, min_score) }
  claim has_clear_peaks(
    result,
    frame,
    min_score,
    taken,
    top,
    min(top + band_height, frame.height - margin),
  )

  var band = Band.new(frame, top)
  spacing = taken.max_distance
  taken.each_in_rows(top - spacing, top + band_height + spacing, point => {
    invariant band.top == top and band.is_inside(frame) and band.has_gaps_open(frame, taken)

    band.cross_out(point, spacing)
  })

  var found = band.open_peaks(frame, min_score)
  proof covers_band(found, band, frame, min_score, taken)
  found.retain(peak => taken.is_clear(peak.position(), F64(spacing)))
  prove has_clear_peaks(
    found,
    frame,
    min_score,
    taken,
    top,
    min(top + band_height, frame.height - margin),
  )
  found.sort_by_int(peak => peak.y)
  found
}

// The pixels of some rows that may be clear of every point. Each strip has a word for each row, and
// that has a bit for each pixel.
type Band { top: Int, strips: List<[u32; band_height]> }

// All pixels are open, apart from those in the margin.
fn Band.new(frame: Frame, top: Int) -> Band {
  proved require frame.width > 2 * margin, margin <= top < frame.height - margin
  claim result.top == top and result.strips.size == (frame.width - 2 * margin).ceil_div(strip_width)
  claim every strip, rows in result.strips {
    every row in 0..band_height {
      every column in 0..32 {
        has_bit32(rows[row], column)
          == (column < strip_width and is_inside_margin(frame, left_of(strip) + column, top + row))
      }
    }
  }

  (width, height) = (frame.width - 2 * margin, min(frame.height - margin - top, band_height))
  var whole = [u32(0); band_height]
  whole[..height].fill((1 << strip_width) - 1)

  var strips = List.filled(width.ceil_div(strip_width), whole)
  overhang = strips.size * strip_width - width
  for edit row in strips[strips.size - 1] { row >>= overhang }
  proof keeps_first_columns(overhang)
  Band { top, strips }
}

// Closes the pixels that are surely within `spacing` of a point, 16 rows at a time. The circle is
// shrunk by far more than an F32 can be off.
simd fn Band.cross_out(edit self, point: Point, spacing: Side) {
  proved require 0 <= @top <= max_side, @strips.size <= 1 << 20
  claim @strips.size == old @strips.size
  claim @spares_far(old self, point, spacing)

  radius = F32(spacing) * 0.9999 - 0.001
  (x, y) = (point.x - F64(margin), point.y - F64(@top))
  (first_strip, end_strip) = parts_reached(x, spacing, strip_width, @strips.size)
  (first_group, end_group) = parts_reached(y, spacing, 16, band_height / 16)
  for group in first_group..end_group {
    invariant @spares_far(old self, point, spacing)

    var half_widths = [F32(0); 16]
    first_down = F32(F64(16 * group) - y)
    for k in 0..16 { half_widths[k] = half_width(radius, first_down + F32(k)) }

    for strip in first_strip..end_strip {
      past_middle = F32(x - F64(strip * strip_width - 1))
      prove every k in 0..16 {
        spares_word(
          outside_span(past_middle, half_widths[k]),
          point,
          spacing,
          left_of(strip),
          @top + 16 * group + k,
        )
      } by {
        span_is_near(point, spacing, @top, group, k, strip)
      }

      edit rows = @strips[strip].chunk(group, 16)
      for k in 0..16 { rows[k] &= outside_span(past_middle, half_widths[k]) }
    }
  }
}

// How far a circle goes to either side in a row. A row that misses it gets a span that ends before
// it starts.
inline fn half_width(radius: F32, down: F32) -> F32 {
  room = radius * radius - down * down
  if room > 0.0 { room.abs().sqrt() } else { -1.0 }
}

// Has a bit for each of a strip's pixels that's outside a span. `past_middle` is one after its
// middle, so that rounding down gives the first pixel in it and the first one past it.
inline fn outside_span(past_middle: F32, half: F32) -> u32 {
  claim every column in 0..strip_width {
    has_bit32(result, column)
      or past_middle - half < F32(column + 1) <= past_middle + half
      or (past_middle - half).is_nan()
  }

  start = (past_middle - half).to_int_clamped(0, strip_width)
  end = (past_middle + half).to_int_clamped(0, strip_width)
  prove every column in 0..strip_width {
    if start <= column and not (past_middle - half).is_nan() {
      past_middle - half < F32(column + 1)
    }
  }

  prove every column in 0..strip_width {
    if column < end { F32(column + 1) <= past_middle + half }
  }

  ~(u32.max_value() <<% start) | (u32.max_value() <<% end)
}

// Of `count` parts that lie side by side from 0, the range that's within a distance of a place.
inline fn parts_reached(place: F64, distance: Int, size: Int, count: Size) -> (Int, Int) {
  first = (place.to_int_clamped(-1 << 30, 1 << 30) - distance) / size
  end = (place.to_int_clamped(-1 << 30, 1 << 30) + distance + size) / size
  (max(first, 0), min(end, count))
}

// Returns the peaks at open pixels, strip by strip.
simd fn Band.open_peaks(self, frame: Frame, min_score: MinScore) -> List<Peak> {
  proved require @is_inside(frame)
  claim never panics
  claim every peak in result { peak.is_in(frame, min_score) }
  claim every strip in 0..@strips.size { @has_rows(result, frame, min_score, strip, 0) }

  var found = List<Peak>()
  for strip, rows in @strips {
    var waiting = masks.bitmask_x64(row => rows[row] != 0)
    while waiting != 0 {
      decreases waiting
      invariant every peak in found { peak.is_in(frame, min_score) }
      invariant @has_rows(found, frame, min_score, strip, waiting)
      invariant every row in 0..band_height {
        if has_bit(waiting, row) { rows[row] != 0 }
      }

      start = masks.first_set_bit(waiting)
      run = first_run(waiting, start)
      left = margin + strip * strip_width
      proof {
        has_a_bit(rows[start])
        has_a_bit(rows[run.bit_width() - 1])
      }

      peaks.add_from_strip(
        frame,
        left,
        @top + start,
        rows[start..run.bit_width()],
        min_score,
        edit found,
      )

      waiting ^= run
    }
  }

  found
}

// The rows that are waiting from the first one, at `start`, up to a break of 8 or more. It takes 8
// rows to start scoring, so a run carries on through a shorter break.
inline fn first_run(waiting: u64, start: Int) -> u64 {
  proved require waiting != 0, start == masks.first_set_bit(waiting)
  claim start < result.bit_width() and (waiting ^ result) < waiting
  claim has_bit(waiting, result.bit_width() - 1)
  claim every row in 0..64 {
    if has_bit(waiting ^ result, row) { has_bit(waiting, row) }
  }

  claim every row in 0..64 {
    if has_bit(waiting, row) and not has_bit(waiting ^ result, row) {
      start <= row < result.bit_width()
    }
  }

  var padded = waiting
  for by in [1, 2, 4] { padded |= padded <<% by }
  waiting & (padded ^ (padded +% (u64(1) << start)))
}

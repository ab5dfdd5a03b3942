// The steps that show that a pixel which is clear of every point is never crossed out or skipped.

part of gaps

spec fn left_of(strip: Int) -> Int { margin + strip * strip_width }

proof fn keeps_first_columns(overhang: Int) {
  require 0 <= overhang < strip_width
  claim every column in 0..32 {
    has_bit32(u32(0xff_ffff) >> overhang, column) == (column < strip_width - overhang)
  }
}

// The strips cover the frame's width, and no pixel in the margin is open.
spec fn Band.is_inside(self, frame: Frame) -> Bool {
  @strips.size == (frame.width - 2 * margin).ceil_div(strip_width)
    and every strip, rows in @strips {
      every row in 0..band_height {
        peaks.is_open_inside(rows[row], frame, left_of(strip), @top + row)
      }
    }
}

spec fn Band.has_gaps_open(self, frame: Frame, taken: Grid) -> Bool {
  every strip, rows in @strips {
    every row in 0..band_height {
      every column in 0..strip_width {
        (x, y) = (left_of(strip) + column, @top + row)
        if is_inside_margin(frame, x, y) and is_clear_at(taken.points, taken.max_distance, x, y) {
          has_bit32(rows[row], column)
        }
      }
    }
  }
}

// Nothing has been opened, and nothing has been closed that's far from the point.
spec fn Band.spares_far(self, before: Band, point: Point, spacing: Side) -> Bool {
  @top == before.top and @strips.size == before.strips.size and every strip, rows in @strips {
    every row in 0..band_height {
      every column in 0..32 {
        if has_bit32(before.strips[strip][row], column) {
          has_bit32(rows[row], column)
            or column >= strip_width
            or not is_far(point, spacing, left_of(strip) + column, @top + row)
        } else {
          not has_bit32(rows[row], column)
        }
      }
    }
  }
}

spec fn spares_word(word: u32, point: Point, spacing: Side, left: Int, y: Int) -> Bool {
  every column in 0..strip_width {
    has_bit32(word, column) or not is_far(point, spacing, left + column, y)
  }
}

// This follows the roundings in `cross_out`.
proof fn span_is_near(point: Point, spacing: Side, top: Int, group: Int, k: Int, strip: Int) {
  require 0 <= top <= max_side, 0 <= group < 4, 0 <= k < 16, 0 <= strip < 1 << 20

  spec radius = F32(spacing) * 0.9999 - 0.001
  spec down = F32(F64(16 * group) - (point.y - F64(top))) + F32(k)
  spec past_middle = F32(point.x - F64(margin) - F64(strip * strip_width - 1))
  spec half = half_width(radius, down)
  claim spares_word(
    outside_span(past_middle, half),
    point,
    spacing,
    left_of(strip),
    top + 16 * group + k,
  )

  prove 0.99 <= radius and F64(radius) <= 0.99991 * F64(spacing)
  prove down.abs() <= 1e8 and past_middle.abs() <= 1e8
  half_is_in_circle(radius, down)
  prove not (past_middle - half).is_nan()
  prove every column in 0..strip_width {
    if past_middle - half < F32(column + 1) <= past_middle + half {
      not is_far(point, spacing, left_of(strip) + column, top + 16 * group + k)
    }
  } by {
    prove half >= 0.0
    is_under_spacing(F64(half), F64(radius), F64(spacing))
    is_under_spacing(F64(down).abs(), F64(radius), F64(spacing))
    across_is_near(point.x, strip, column, half, spacing)
    down_is_near(point.y, top, group, k, spacing)
    is_in_circle(
      point.x - F64(left_of(strip) + column),
      point.y - F64(top + 16 * group + k),
      F64(half),
      F64(down).abs(),
      F64(radius),
      F64(spacing),
    )
  }
}

proof fn is_under_spacing(length: F64, radius: F64, spacing: F64) {
  require 1.0 <= spacing <= 2e7, 0.0 <= radius <= 0.99991 * spacing, length <= 1.00001 * radius
  claim length <= spacing
}

proof fn half_is_in_circle(radius: F32, down: F32) {
  require 0.99 <= radius <= 2e7, down.abs() <= 1e8

  spec half = half_width(radius, down)
  claim half == -1.0
    or half >= 0.0
      and F64(half) <= 1.00001 * F64(radius)
      and F64(down).abs() <= 1.00001 * F64(radius)
      and F64(half) * F64(half) + F64(down).abs() * F64(down).abs()
        <= 1.00001 * F64(radius) * F64(radius)
}

proof fn across_is_near(x: Coordinate, strip: Int, column: Int, half: F32, spacing: Side) {
  spec past_middle = F32(x - F64(margin) - F64(strip * strip_width - 1))

  require 0 <= strip < 1 << 20, 0 <= column < strip_width, 0.0 <= F64(half) <= F64(spacing)
  require past_middle - half < F32(column + 1) <= past_middle + half

  claim (x - F64(left_of(strip) + column)).abs() <= F64(half) + 2e-5 * F64(spacing)

  spec exact = x - F64(margin) - F64(strip * strip_width - 1)
  prove (exact - F64(column + 1) - (x - F64(left_of(strip) + column))).abs() <= 1e-7
  is_between(past_middle, half, F32(column + 1), F64(spacing))
  rounds_closely(exact, 26.0 * F64(spacing))
  prove F64(F32(column + 1)) == F64(column + 1)
  errors_across(
    x - F64(left_of(strip) + column),
    exact,
    F64(past_middle),
    F64(column + 1),
    F64(half),
    F64(spacing),
  )
}

proof fn errors_across(offset: F64, exact: F64, rounded: F64, place: F64, half: F64, spacing: F64) {
  require 1.0 <= spacing <= 2e7, 0.0 <= half <= spacing, 1.0 <= place <= 24.0
  require offset.abs() <= 1e8, exact.abs() <= 1e8, rounded.abs() <= 1e8
  require (exact - place - offset).abs() <= 1e-7, (rounded - exact).abs() <= 3e-6 * spacing
  require (rounded - place).abs() <= half + 1e-5 * spacing
  claim offset.abs() <= half + 2e-5 * spacing
}

proof fn is_between(middle: F32, half: F32, place: F32, spacing: F64) {
  require middle.abs() <= 1e8,
    0.0 <= F64(half) <= spacing,
    1.0 <= spacing <= 2e7,
    1.0 <= place <= 24.0
  require middle - half < place <= middle + half
  claim F64(middle).abs() <= 26.0 * spacing
  claim (F64(middle) - F64(place)).abs() <= F64(half) + 1e-5 * spacing
}

proof fn down_is_near(y: Coordinate, top: Int, group: Int, k: Int, spacing: Side) {
  spec down = F32(F64(16 * group) - (y - F64(top))) + F32(k)

  require 0 <= top <= max_side, 0 <= group < 4, 0 <= k < 16, F64(down).abs() <= F64(spacing)

  claim (y - F64(top + 16 * group + k)).abs() <= F64(down).abs() + 2e-5 * F64(spacing)

  spec exact = F64(16 * group) - (y - F64(top))
  prove (exact + F64(k) + (y - F64(top + 16 * group + k))).abs() <= 1e-7
  adds_closely(F32(exact), F32(k), F64(spacing))
  rounds_closely(exact, 17.0 * F64(spacing))
  prove F64(F32(k)) == F64(k)
  errors_down(
    y - F64(top + 16 * group + k),
    exact,
    F64(F32(exact)),
    F64(k),
    F64(down),
    F64(spacing),
  )
}

proof fn errors_down(offset: F64, exact: F64, rounded: F64, rows: F64, down: F64, spacing: F64) {
  require 1.0 <= spacing <= 2e7, down.abs() <= spacing, 0.0 <= rows <= 15.0
  require offset.abs() <= 1e8, exact.abs() <= 1e8, rounded.abs() <= 1e8
  require (exact + rows + offset).abs() <= 1e-7, (rounded - exact).abs() <= 3e-6 * spacing
  require (down - (rounded + rows)).abs() <= 5e-6 * spacing
  claim offset.abs() <= down.abs() + 2e-5 * spacing
}

proof fn adds_closely(first: F32, rows: F32, spacing: F64) {
  require first.abs() <= 1e8, 0.0 <= rows <= 15.0, 1.0 <= spacing <= 2e7
  require F64(first + rows).abs() <= spacing
  claim F64(first).abs() <= 17.0 * spacing
  claim (F64(first + rows) - (F64(first) + F64(rows))).abs() <= 5e-6 * spacing

  prove F64(first).abs() <= 17.0 * spacing by { cases first >= 0.0 }
}

proof fn rounds_closely(exact: F64, limit: F64) {
  require exact.abs() <= 1e8, 1.0 <= limit <= 1e9, F64(F32(exact)).abs() <= limit
  claim (F64(F32(exact)) - exact).abs() <= 1e-7 * limit by { cases exact >= 0.0 }
}

proof fn is_in_circle(across: F64, down: F64, a: F64, d: F64, radius: F64, spacing: F64) {
  require 1.0 <= spacing <= 2e7, 0.0 <= radius <= 0.99991 * spacing
  require 0.0 <= a <= spacing, 0.0 <= d <= spacing, a * a + d * d <= 1.00001 * radius * radius
  require across.abs() <= a + 2e-5 * spacing, down.abs() <= d + 2e-5 * spacing
  claim (across * across + down * down).sqrt() < spacing

  prove across * across <= a * a + 4.1e-5 * spacing * spacing
  prove down * down <= d * d + 4.1e-5 * spacing * spacing
  prove radius * radius <= 0.99983 * spacing * spacing
  prove across * across + down * down <= 0.99995 * spacing * spacing
}

// The peaks have been found in each of a strip's rows that isn't `waiting`.
spec fn Band.has_rows(
  self,
  found: [Peak],
  frame: Frame,
  min_score: F32,
  strip: Int,
  waiting: u64,
) -> Bool {
  0 <= strip < @strips.size and every row in 0..band_height {
    has_bit(waiting, row)
      or peaks.has_row(found, @strips[strip][row], frame, left_of(strip), @top + row, min_score)
  }
}

proof fn covers_band(found: [Peak], band: Band, frame: Frame, min_score: F32, taken: Grid) {
  require band.top >= margin, band.is_inside(frame), band.has_gaps_open(frame, taken)
  require every strip in 0..band.strips.size { band.has_rows(found, frame, min_score, strip, 0) }

  spec end = min(band.top + band_height, frame.height - margin)
  claim has_clear_peaks(found, frame, min_score, taken, band.top, end)

  prove every y in band.top..end {
    every x in margin..frame.width - margin {
      if is_peak(frame, x, y, min_score) and is_clear_at(taken.points, taken.max_distance, x, y) {
        is_among(found, x, y)
      }
    }
  } by {
    spec strip = (x - margin) / strip_width
    spec column = (x - margin) % strip_width
    prove x == left_of(strip) + column and band.has_rows(found, frame, min_score, strip, 0)
  }
}

proof fn bands_cover_frame(bands: [List<Peak>], frame: Frame, min_score: F32, taken: Grid) {
  require margin + bands.size * band_height >= frame.height - margin
  require every number, band in bands {
    top = margin + number * band_height
    has_clear_peaks(
      band,
      frame,
      min_score,
      taken,
      top,
      min(top + band_height, frame.height - margin),
    )
  }

  spec all = bands.flat_map(band => band)
  claim has_clear_peaks(all, frame, min_score, taken, margin, frame.height - margin)

  prove every y in margin..frame.height - margin {
    every x in margin..frame.width - margin {
      if is_peak(frame, x, y, min_score) and is_clear_at(taken.points, taken.max_distance, x, y) {
        is_among(all, x, y)
      }
    }
  } by {
    prove is_among(bands[(y - margin) / band_height], x, y)
  }
}

proof fn has_a_bit(word: u32) { claim word == 0 or has_bit32(word, word.trailing_zeros()) }

// The steps that show that a strip's vectors hold its pixels' scores, and pick out just its peaks.

part of peaks

// Each bit that's set is for one of the strip's pixels that isn't in the margin.
pub spec fn is_open_inside(word: u32, frame: Frame, left: Int, y: Int) -> Bool {
  every column in 0..32 {
    if has_bit32(word, column) {
      column < strip_width and is_inside_margin(frame, left + column, y)
    }
  }
}

// Nothing has been lost, and just true peaks have been added.
pub spec fn is_extended(before: [Peak], after: [Peak], frame: Frame, min_score: F32) -> Bool {
  after.size >= before.size
    and identical(after[..before.size], before)
    and every at in before.size..after.size { after[at].is_in(frame, min_score) }
}

// Each peak at one of a row's open pixels has been found.
pub spec fn has_row(
  found: [Peak],
  word: u32,
  frame: Frame,
  left: Int,
  y: Int,
  min_score: F32,
) -> Bool {
  every column in 0..strip_width {
    if has_bit32(word, column) and is_peak(frame, left + column, y, min_score) {
      is_among(found, left + column, y)
    }
  }
}

// The 32 columns from `left` on, whose gradients start at the row `first`.
spec data View { frame: Frame, left: Int, first: Int }

spec fn Line.is_of(self, frame: Frame, left: Int, y: Int) -> Bool {
  opaque

  every k in 0..32 {
    x = left - lead + k
    @rise[k] == frame.gray(x + 1, y) - frame.gray(x - 1, y)
      and @blur[k] == slopes.blur_across(frame, x, y)
  }
}

spec fn Gradients.along(self, axis: Axis) -> [i16; 32] {
  if axis is :across { @x } else { @y }
}

spec fn Gradients.are_of(self, view: View, y: Int) -> Bool {
  every k in 0..32 {
    @x[k] == gradient_from(view.frame, :across, view.left + k, y, view.first)
      and @y[k] == gradient_from(view.frame, :down, view.left + k, y, view.first)
  }
}

proof fn takes_gradients(above: Line, middle: Line, below: Line, view: View, y: Int) {
  require y >= view.first, above.is_of(view.frame, view.left + lead, y - 1)
  require middle.is_of(view.frame, view.left + lead, y),
    below.is_of(view.frame, view.left + lead, y + 1)
  claim sobel(above, middle, below).are_of(view, y)
}

// The ring has the five rows around y, from the oldest on.
spec fn is_window(window: [Gradients; 5], oldest: Int, view: View, y: Int) -> Bool {
  every at in 0..5 {
    window[at].are_of(view, y - 2 + at - oldest + if at < oldest { 5 } else { 0 })
  }
}

spec fn are_columns(sums: Sums, view: View, a: Axis, b: Axis, y: Int) -> Bool {
  every parity in 0..2 {
    every k in 0..16 {
      sums[parity][k] == column_from(view.frame, a, b, view.left + 2 * k + parity, y, view.first)
    }
  }
}

spec fn slid(
  sum: i32,
  a: [i16; 32],
  b: [i16; 32],
  c: [i16; 32],
  minus_d: [i16; 32],
  at: Int,
) -> i32 {
  require 0 <= at < 32

  sum +% (i32(i32(a[at]) * i32(b[at])) +% i32(i32(c[at]) * i32(minus_d[at])))
}

spec fn has_slid(
  before: Sums,
  after: Sums,
  a: [i16; 32],
  b: [i16; 32],
  c: [i16; 32],
  d: [i16; 32],
) -> Bool {
  opaque

  every parity in 0..2 {
    every k in 0..16 {
      at = 2 * k + parity
      exact = before[parity][k] + a[at] * b[at] - c[at] * d[at]
      if d[at] > -32_768 and -1 << 31 <= exact < 1 << 31 { after[parity][k] == exact }
    }
  }
}

proof fn slides(
  before: Sums,
  after: Sums,
  new: Gradients,
  gone: Gradients,
  view: View,
  a: Axis,
  b: Axis,
  y: Int,
) {
  require are_columns(before, view, a, b, y), new.are_of(view, y + 3), gone.are_of(view, y - 2)
  require has_slid(before, after, new.along(a), new.along(b), gone.along(a), gone.along(b))
  claim are_columns(after, view, a, b, y + 1)
}

spec fn score_in(scores: Scores, column: Int) -> F32 {
  if 0 <= column < 32 { scores[column % 2][column / 2] } else { 0.0 }
}

spec fn are_scores(scores: Scores, view: View, y: Int) -> Bool {
  every parity in 0..2 {
    every k in 1..15 {
      identical(scores[parity][k], score_at(view.frame, view.left + 2 * k + parity, y))
    }
  }
}

proof fn sums_windows(sums: Sums, view: View, a: Axis, b: Axis, y: Int) {
  require are_columns(sums, view, a, b, y), y - 2 >= view.first
  claim every parity in 0..2 {
    every k in 1..15 {
      sum_across(sums)[parity][k] == slopes.window(view.frame, a, b, view.left + 2 * k + parity, y)
    }
  }
}

proof fn scores_row(xx: Sums, xy: Sums, yy: Sums, view: View, y: Int) {
  require are_columns(xx, view, :across, :across, y), are_columns(xy, view, :across, :down, y)
  require are_columns(yy, view, :down, :down, y), y - 2 >= view.first

  spec scores = score_row(sum_across(xx), sum_across(xy), sum_across(yy))
  claim are_scores(scores, view, y)

  sums_windows(xx, view, :across, :across, y)
  sums_windows(xy, view, :across, :down, y)
  sums_windows(yy, view, :down, :down, y)
}

// The highest of `floor` and the scores at and beside x, in the rows from `top` to `bottom`.
spec fn highest_in(frame: Frame, x: Int, top: Int, bottom: Int, floor: MinScore) -> F32 {
  decreases bottom - top
  claim result >= floor

  own = max(
    max(score_at(frame, x - 1, bottom), score_at(frame, x, bottom)),
    max(score_at(frame, x + 1, bottom), floor),
  )
  if bottom <= top { own } else { max(highest_in(frame, x, top, bottom - 1, floor), own) }
}

spec fn are_highest(highest: Scores, view: View, top: Int, bottom: Int, floor: MinScore) -> Bool {
  every parity in 0..2 {
    every k in 2..14 {
      highest[parity][k] == highest_in(view.frame, view.left + 2 * k + parity, top, bottom, floor)
    }
  }
}

proof fn finds_highest(scores: Scores, view: View, y: Int, floor: MinScore) {
  require are_scores(scores, view, y)
  claim are_highest(highest_across(scores, floor), view, y, y, floor)
}

proof fn widens(above: Scores, below: Scores, view: View, top: Int, bottom: Int, floor: MinScore) {
  require top <= bottom, are_highest(above, view, top, bottom, floor)
  require are_highest(below, view, bottom + 1, bottom + 1, floor)
  claim are_highest(higher_of(above, below), view, top, bottom + 1, floor)
}

proof fn is_highest(frame: Frame, x: Int, y: Int, floor: MinScore) {
  claim is_peak(frame, x, y, floor)
    == (score_at(frame, x, y) >= highest_in(frame, x, y - 1, y + 1, floor))

  unfold highest_in(frame, x, y - 1, y + 1, floor) 3
  unfold is_peak(frame, x, y, floor)
}

proof fn finds_peaks(scores: Scores, rivals: Scores, view: View, y: Int, floor: MinScore) {
  require are_scores(scores, view, y), are_highest(rivals, view, y - 1, y + 1, floor)
  claim every k in lead..lead + strip_width {
    has_bit32(unbeaten(scores, rivals), k) == is_peak(view.frame, view.left + k, y, floor)
      and identical(score_in(scores, k), score_at(view.frame, view.left + k, y))
  } by {
    is_highest(view.frame, view.left + k, y, floor)
  }
}

// Finds the peaks of the score in a narrow strip of a frame, from the top down.
//
// A row of 32 gradients gives 28 scores, which is enough to judge 24 pixels. Sums and scores take
// 32 bits, so the even columns are kept in one vector and the odd ones in another.

part peaks_proof

import masks
import ./frame { Frame, Point, max_side }
import ./options { MinScore }
import ./score { higher, weakest_direction }
import ./slopes { Axis, column_from, gradient_from, score_at }

// A new corner is this far from every border, so that the window that follows it fits in the frame
// with a little to spare.
pub const margin = 10

pub const strip_width = 24

// A pixel that scores at least as high as the eight around it.
pub data Peak { x: Place, y: Place, score: F32 }

pub type Place = i32 where 0 <= it <= max_side

pub fn Peak.position(self) -> Point { Point { x: F64(@x), y: F64(@y) } }

// A pixel scores at least `min_score`, and at least as high as the eight around it.
pub spec fn is_peak(frame: Frame, x: Int, y: Int, min_score: F32) -> Bool {
  opaque

  score_at(frame, x, y) >= min_score and every v in y - 1..y + 2 {
    every u in x - 1..x + 2 { score_at(frame, u, v) <= score_at(frame, x, y) }
  }
}

pub spec fn is_inside_margin(frame: Frame, x: Int, y: Int) -> Bool {
  margin <= x < frame.width - margin and margin <= y < frame.height - margin
}

// It's a peak that isn't in the margin, and has its true score.
pub spec fn Peak.is_in(self, frame: Frame, min_score: F32) -> Bool {
  is_inside_margin(frame, @x, @y)
    and is_peak(frame, @x, @y, min_score)
    and identical(@score, score_at(frame, @x, @y))
}

pub spec fn is_among(peaks: [Peak], x: Int, y: Int) -> Bool {
  any peak in peaks { peak.x == x and peak.y == y }
}

// Adds the peaks that score at least `min_score`, row by row. `open` has a word for each row from
// `top` down, whose bits say which of the pixels from `left` on to try. None is in the margin.
pub simd fn add_from_strip(
  frame: Frame,
  left: Int,
  top: Int,
  open: [u32],
  min_score: MinScore,
  edit found: List<Peak>,
) {
  proved require is_inside_margin(frame, left, top), top + open.size <= frame.height - margin
  proved require every row, word in open { is_open_inside(word, frame, left, top + row) }
  claim never panics
  claim is_extended(old found, found, frame, min_score)
  claim every row, word in open { has_row(found, word, frame, left, top + row, min_score) }

  var above = Line.new(frame, left, top - 4), middle = Line.new(frame, left, top - 3)
  var window = [Gradients { x: [0; 32], y: [0; 32] }; 5], oldest: Size = 0
  var xx: Sums = [[0; 16]; 2], xy: Sums = [[0; 16]; 2], yy: Sums = [[0; 16]; 2]

  // The last row's scores, and what they have to match in that row and the one above.
  var waiting: Scores = [[0.0; 16]; 2], rivals = waiting, last_highest = waiting
  for row in -6..open.size {
    spec y = top + row
    spec view = View { frame, left: left - lead, first: top - 3 }

    // What each variable holds as the strip slides down to row y.
    invariant above.is_of(frame, left, y + 2) and middle.is_of(frame, left, y + 3)
    invariant oldest < 5 and is_window(window, oldest, view, y)
    invariant are_columns(xx, view, :across, :across, y)
      and are_columns(xy, view, :across, :down, y)
      and are_columns(yy, view, :down, :down, y)
    invariant row < -1
      or are_scores(waiting, view, y) and are_highest(last_highest, view, y, y, min_score)
    invariant row < 0 or are_highest(rivals, view, y - 1, y, min_score)
    invariant is_extended(old found, found, frame, min_score)
    invariant every done in 0..row {
      has_row(found, open[done], frame, left, top + done, min_score)
    }

    below = Line.new(frame, left, top + row + 4)
    proof takes_gradients(above, middle, below, view, y + 3)
    (new, gone) = (sobel(above, middle, below), window[oldest])
    (above, middle) = (middle, below)
    spec (last_xx, last_xy, last_yy) = (xx, xy, yy)
    slide(edit xx, new.x, new.x, gone.x, gone.x)
    slide(edit xy, new.x, new.y, gone.x, gone.y)
    slide(edit yy, new.y, new.y, gone.y, gone.y)
    proof {
      prove gone.are_of(view, y - 2)
      slides(last_xx, xx, new, gone, view, :across, :across, y)
      slides(last_xy, xy, new, gone, view, :across, :down, y)
      slides(last_yy, yy, new, gone, view, :down, :down, y)
    }

    window[oldest] = new
    oldest = if oldest == 4 { 0 } else { oldest + 1 }
    prove is_window(window, oldest, view, y + 1)
    if row < -2 { continue }

    scores = score_row(sum_across(xx), sum_across(xy), sum_across(yy))
    highest = highest_across(scores, min_score)
    proof {
      scores_row(xx, xy, yy, view, y + 1)
      finds_highest(scores, view, y + 1, min_score)
    }

    if row >= 0 {
      proof {
        widens(rivals, highest, view, y - 1, y, min_score)
        finds_peaks(waiting, higher_of(rivals, highest), view, y, min_score)
      }

      add_row(open[row], waiting, higher_of(rivals, highest), left, top + row, edit found)
    }

    proof if row >= -1 { widens(last_highest, highest, view, y, y, min_score) }
    (waiting, rivals, last_highest) = (scores, higher_of(last_highest, highest), highest)
  }
}

// Adds the open pixels of row y that no rival beats.
inline fn add_row(
  open: u32,
  scores: Scores,
  rivals: Scores,
  left: Int,
  y: Int,
  edit found: List<Peak>,
) {
  spec wins = unbeaten(scores, rivals)
  proved require 0 <= left <= max_side, 0 <= y <= max_side
  proved require every column in 0..32 {
    if has_bit32(open, column) { column < strip_width and left + column <= max_side }
  }

  claim never panics
  claim found.size >= old found.size and identical(found[..old found.size], old found)
  claim every at in old found.size..found.size {
    peak = found[at]
    has_bit32(open, peak.x - left)
      and has_bit32(wins, peak.x - left + lead)
      and peak.y == y
      and identical(peak.score, score_in(scores, peak.x - left + lead))
  }

  claim every column in 0..strip_width {
    if has_bit32(open, column) and has_bit32(wins, column + lead) {
      is_among(found, left + column, y)
    }
  }

  var mask = u64(open & (unbeaten(scores, rivals) >> lead))
  spec all = mask

  // The mask starts as the open pixels that win, and each one's bit is cleared as it's added.
  prove every k in 0..64 {
    has_bit(all, k) == (has_bit32(open, k) and has_bit32(wins, k + lead))
  }

  while mask != 0 {
    decreases mask
    invariant found.size >= old found.size and identical(found[..old found.size], old found)
    invariant every k in 0..64 {
      if has_bit(mask, k) { has_bit(all, k) }
    }

    invariant every k in 0..64 {
      if has_bit(all, k) and not has_bit(mask, k) { is_among(found, left + k, y) }
    }

    invariant every at in old found.size..found.size {
      peak = found[at]
      has_bit(all, peak.x - left)
        and peak.y == y
        and identical(peak.score, score_in(scores, peak.x - left + lead))
    }

    column = masks.first_set_bit(mask)
    own = scores[column % 2][(column + lead) / 2]
    found.push(Peak { x: i32(left + column), y: i32(y), score: own })
    mask = masks.clear_first_set_bit(mask)
  }
}

// How many of the 32 columns come before the strip.
const lead = 4

type Sums = [[i32; 16]; 2]
type Scores = [[F32; 16]; 2]
type Gradients { x: [i16; 32], y: [i16; 32] }

// A row of pixels, filtered across by -1 0 1 and by 1 2 1.
type Line { rise: [i16; 32], blur: [i16; 32] }

// The last strip can run past the end of a row, but only in columns that no open pixel depends on.
inline fn Line.new(frame: Frame, left: Int, y: Int) -> Line {
  proved require margin <= left < frame.width - margin, 0 <= y < frame.height - 1
  claim never panics
  claim result.is_of(frame, left, y)

  pixels = frame.bytes_from(left - lead - 1, y)[..34]
  var line = Line { rise: [0; 32], blur: [0; 32] }
  for k in 0..32 {
    line.rise[k] = i16(pixels[k + 2]) - i16(pixels[k])
    line.blur[k] = i16(pixels[k + 2]) + i16(pixels[k]) + 2 * i16(pixels[k + 1])
  }

  line
}

// A gradient is at most 1,020, so no sum over a window passes 25 * 1020^2 and nothing from here on
// can wrap. The wrapping operators only spare the vector code its guards.
inline fn sobel(above: Line, middle: Line, below: Line) -> Gradients {
  claim every k in 0..32 {
    result.x[k] == above.rise[k] +% below.rise[k] +% 2 *% middle.rise[k]
      and result.y[k] == below.blur[k] -% above.blur[k]
  }

  var gradients = Gradients { x: [0; 32], y: [0; 32] }
  for k in 0..32 {
    gradients.x[k] = above.rise[k] +% below.rise[k] +% 2 *% middle.rise[k]
    gradients.y[k] = below.blur[k] -% above.blur[k]
  }

  gradients
}

// Adds a * b to each column's sum, and takes away c * d.
inline fn slide(edit sums: Sums, a: [i16; 32], b: [i16; 32], c: [i16; 32], d: [i16; 32]) {
  claim has_slid(old sums, sums, a, b, c, d)

  var minus_d = d
  for k in 0..32 { minus_d[k] = 0 -% d[k] }
  for parity in 0..2 {
    invariant every p in 0..2 {
      every k in 0..16 {
        sums[p][k]
          == if p < parity {
            slid((old sums)[p][k], a, b, c, minus_d, 2 * k + p)
          } else {
            (old sums)[p][k]
          }
      }
    }

    (first, second) = (paired(a, c, parity), paired(b, minus_d, parity))
    for k in 0..16 {
      change =
        i32(first[2 * k]) * i32(second[2 * k]) +% i32(first[2 * k + 1]) * i32(second[2 * k + 1])
      sums[parity][k] = sums[parity][k] +% change
    }
  }
}

inline fn paired(a: [i16; 32], b: [i16; 32], parity: Int) -> [i16; 32] {
  proved require 0 <= parity < 2
  claim every k in 0..16 {
    result[2 * k] == a[2 * k + parity] and result[2 * k + 1] == b[2 * k + parity]
  }

  var pairs = a
  for k in 0..32 {
    pairs[k] = if k % 2 == 0 { a[k + parity] } else { b[k - 1 + parity] }
  }

  pairs
}

// Adds up each five columns. The first and last two get sums that aren't used.
inline fn sum_across(columns: Sums) -> Sums {
  claim every k in 1..15 {
    (even, odd) = (columns[0], columns[1])
    result[0][k] == (even[k - 1] +% odd[k - 1]) +% (even[k] +% odd[k]) +% even[k + 1]
      and result[1][k] == odd[k - 1] +% (even[k] +% odd[k]) +% (even[k + 1] +% odd[k + 1])
  }

  [even, odd] = columns
  var both = even, sums = columns
  for k in 0..16 { both[k] = even[k] +% odd[k] }
  for k in 0..16 {
    sums[0][k] = both[(k + 15) % 16] +% both[k] +% even[(k + 1) % 16]
    sums[1][k] = odd[(k + 15) % 16] +% both[k] +% both[(k + 1) % 16]
  }

  sums
}

inline fn score_row(xx: Sums, xy: Sums, yy: Sums) -> Scores {
  claim every parity in 0..2 {
    every k in 0..16 {
      identical(
        result[parity][k],
        weakest_direction(F32(xx[parity][k]), F32(xy[parity][k]), F32(yy[parity][k])),
      )
    }
  }

  scores_by(
    (parity, k) => weakest_direction(F32(xx[parity][k]), F32(xy[parity][k]), F32(yy[parity][k]))
  )
}

// The highest of each score, the two beside it and `floor`.
inline fn highest_across(scores: Scores, floor: F32) -> Scores {
  claim every k in 1..15 {
    both = higher(higher(scores[0][k], scores[1][k]), floor)
    identical(result[0][k], higher(both, scores[1][k - 1]))
      and identical(result[1][k], higher(both, scores[0][k + 1]))
  }

  [even, odd] = scores
  var highest = scores
  for k in 0..16 {
    both = higher(higher(even[k], odd[k]), floor)
    highest[0][k] = higher(both, odd[(k + 15) % 16])
    highest[1][k] = higher(both, even[(k + 1) % 16])
  }

  highest
}

inline fn higher_of(a: Scores, b: Scores) -> Scores {
  claim every parity in 0..2 {
    every k in 0..16 {
      identical(result[parity][k], higher(a[parity][k], b[parity][k]))
    }
  }

  scores_by((parity, k) => higher(a[parity][k], b[parity][k]))
}

inline fn scores_by(score_for: fn(Int, Int) -> F32) -> Scores {
  var scores: Scores = [[0.0; 16]; 2]
  for parity in 0..2 {
    for k in 0..16 { scores[parity][k] = score_for(parity, k) }
  }

  scores
}

// Has a bit for each column.
inline fn unbeaten(scores: Scores, rivals: Scores) -> u32 {
  claim every k in 0..32 {
    has_bit32(result, k) == (score_in(scores, k) >= score_in(rivals, k))
  }

  masks.bitmask_x32(k => scores[k % 2][k / 2] >= rivals[k % 2][k / 2])
}

// Finds the peaks of the score in a narrow strip of a frame, from the top down.
//
// A row of 32 gradients gives 28 scores, which is enough to judge 24 pixels. Sums and scores take
// 32 bits, so the even columns are kept in one vector and the odd ones in another.

import masks
import ./frame { Frame, Point }
import ./score { higher, weakest_direction }

// A new corner is this far from every border, so that the window that follows it fits in the frame
// with a little to spare.
pub const margin = 10

pub const strip_width = 24

// A pixel that scores at least as high as the eight around it.
pub data Peak { x: i32, y: i32, score: F32 }

pub fn Peak.position(self) -> Point { Point { x: F64(@x), y: F64(@y) } }

// The peaks that score at least `min_score` and aren't in the margin, row by row. This is the
// plain definition, for claims and tests.
pub fn all(frame: Frame, min_score: F32) -> List<Peak> {
  scores = score.all(frame)
  var found = List<Peak>()
  for y in margin..frame.height - margin {
    for x in margin..frame.width - margin {
      own = scores[y * frame.width + x]
      is_peak = own >= min_score and [y - 1, y, y + 1].all(v => {
        [x - 1, x, x + 1].all(u => scores[v * frame.width + u] <= own)
      })

      if is_peak { found.push(Peak { x: i32(x), y: i32(y), score: own }) }
    }
  }

  found
}

// Adds the peaks that score at least `min_score`, row by row. `open` has a word for each row from
// `top` down, whose bits say which of the pixels from `left` on to try. None is in the margin.
pub simd fn add_from_strip(
  frame: Frame,
  left: Int,
  top: Int,
  open: [u32],
  min_score: F32,
  edit found: List<Peak>,
) {
  var above = Line.new(frame, left, top - 4), middle = Line.new(frame, left, top - 3)
  var window = [Gradients { x: [0; 32], y: [0; 32] }; 5], oldest: Size = 0
  var xx: Sums = [[0; 16]; 2], xy: Sums = [[0; 16]; 2], yy: Sums = [[0; 16]; 2]

  // The last row's scores, and what they have to match in that row and the one above.
  var waiting: Scores = [[0.0; 16]; 2], rivals = waiting, last_highest = waiting
  for row in -6..open.size {
    below = Line.new(frame, left, top + row + 4)
    (new, gone) = (sobel(above, middle, below), window[oldest])
    (above, middle) = (middle, below)
    slide(edit xx, new.x, new.x, gone.x, gone.x)
    slide(edit xy, new.x, new.y, gone.x, gone.y)
    slide(edit yy, new.y, new.y, gone.y, gone.y)
    window[oldest] = new
    oldest = if oldest == 4 { 0 } else { oldest + 1 }
    if row < -2 { continue }

    scores = score_row(sum_across(xx), sum_across(xy), sum_across(yy))
    highest = highest_across(scores, min_score)
    if row >= 0 {
      var mask = u64(open[row] & (unbeaten(waiting, higher_of(rivals, highest)) >> lead))
      while mask != 0 {
        column = masks.first_set_bit(mask)
        own = waiting[column % 2][(column + lead) / 2]
        found.push(Peak { x: i32(left + column), y: i32(top + row), score: own })
        mask = masks.clear_first_set_bit(mask)
      }
    }

    (waiting, rivals, last_highest) = (scores, higher_of(last_highest, highest), highest)
  }
}

// How many of the 32 columns come before the strip.
const lead = 4

type Sums = [[i32; 16]; 2]
type Scores = [[F32; 16]; 2]
type Gradients { x: [i16; 32], y: [i16; 32] }

// A row of pixels, filtered across by -1 0 1 and by 1 2 1.
type Line { rise: [i16; 32], blur: [i16; 32] }

// The last strip can run past the end of a row, but only in columns that no open pixel depends on.
inline fn Line.new(frame: Frame, left: Int, y: Int) -> Line {
  pixels = frame.bytes_from(left - lead - 1, y)[..34]
  var line = Line { rise: [0; 32], blur: [0; 32] }
  for k in 0..32 {
    line.rise[k] = i16(pixels[k + 2]) - i16(pixels[k])
    line.blur[k] = i16(pixels[k + 2]) + i16(pixels[k]) + 2 * i16(pixels[k + 1])
  }

  line
}

// A gradient is at most 1,020, so no sum over a window passes 25 * 1020^2 and nothing from here on
// can wrap. The wrapping operators only spare the vector code its guards.
inline fn sobel(above: Line, middle: Line, below: Line) -> Gradients {
  var gradients = Gradients { x: [0; 32], y: [0; 32] }
  for k in 0..32 {
    gradients.x[k] = above.rise[k] +% below.rise[k] +% 2 *% middle.rise[k]
    gradients.y[k] = below.blur[k] -% above.blur[k]
  }

  gradients
}

// Adds a * b to each column's sum, and takes away c * d.
inline fn slide(edit sums: Sums, a: [i16; 32], b: [i16; 32], c: [i16; 32], d: [i16; 32]) {
  var minus_d = d
  for k in 0..32 { minus_d[k] = 0 -% d[k] }
  for parity in 0..2 {
    (first, second) = (paired(a, c, parity), paired(b, minus_d, parity))
    for k in 0..16 {
      change =
        i32(first[2 * k]) * i32(second[2 * k]) +% i32(first[2 * k + 1]) * i32(second[2 * k + 1])
      sums[parity][k] = sums[parity][k] +% change
    }
  }
}

inline fn paired(a: [i16; 32], b: [i16; 32], parity: Int) -> [i16; 32] {
  var pairs = a
  for k in 0..32 {
    pairs[k] = if k % 2 == 0 { a[k + parity] } else { b[k - 1 + parity] }
  }

  pairs
}

// Adds up each five columns. The first and last two get sums that aren't used.
inline fn sum_across(columns: Sums) -> Sums {
  [even, odd] = columns
  var both = even, sums = columns
  for k in 0..16 { both[k] = even[k] +% odd[k] }
  for k in 0..16 {
    sums[0][k] = both[(k + 15) % 16] +% both[k] +% even[(k + 1) % 16]
    sums[1][k] = odd[(k + 15) % 16] +% both[k] +% both[(k + 1) % 16]
  }

  sums
}

inline fn score_row(xx: Sums, xy: Sums, yy: Sums) -> Scores {
  scores_by(
    (parity, k) => weakest_direction(F32(xx[parity][k]), F32(xy[parity][k]), F32(yy[parity][k]))
  )
}

// The highest of each score, the two beside it and `floor`.
inline fn highest_across(scores: Scores, floor: F32) -> Scores {
  [even, odd] = scores
  var highest = scores
  for k in 0..16 {
    both = higher(higher(even[k], odd[k]), floor)
    highest[0][k] = higher(both, odd[(k + 15) % 16])
    highest[1][k] = higher(both, even[(k + 1) % 16])
  }

  highest
}

inline fn higher_of(a: Scores, b: Scores) -> Scores {
  scores_by((parity, k) => higher(a[parity][k], b[parity][k]))
}

inline fn scores_by(score_at: fn(Int, Int) -> F32) -> Scores {
  var scores: Scores = [[0.0; 16]; 2]
  for parity in 0..2 {
    for k in 0..16 { scores[parity][k] = score_at(parity, k) }
  }

  scores
}

// Has a bit for each column.
inline fn unbeaten(scores: Scores, rivals: Scores) -> u32 {
  masks.bitmask_x32(k => scores[k % 2][k / 2] >= rivals[k % 2][k / 2])
}

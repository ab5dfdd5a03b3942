// Scores each pixel by whether the brightness around it changes in two directions (Shi and Tomasi).
//
// The score is the mean squared slope of the brightness over a 5 by 5 window, along the direction
// in which that is least. A slope is in gray levels per pixel.
//
// Rows are scored from the top down, and only a few are kept, so the work stays in the cache.

part score_proof

import ./frame { Frame }
import ./slopes { Axis, column_from, gradient_from, score_at }

// How far from a pixel its score looks: two pixels for the window, and one more for the gradients.
pub const reach = 3

const window = 5

// A Sobel gradient is 8 times the slope, and `weakest_direction` leaves out a halving.
const scale: F32 = 1.0 / (2.0 * 64.0 * 25.0)

// Returns every pixel's score, row by row. Those within `reach` of the border score 0.
pub fn all(frame: Frame) -> List<F32> {
  claim are_scores(result, frame)

  var scores = List.filled(frame.width * frame.height, F32(0))
  var scorer = Scorer.new(frame)
  for y in reach..frame.height - reach {
    invariant frame.height <= 2 * reach
      or scorer.next_row == y + 2 and scorer.is_sliding_over(frame)
    invariant every i in 0..scores.size {
      identical(
        scores[i],
        if i < y * frame.width {
          shown_score(frame, i % frame.width, i / frame.width)
        } else {
          0.0
        },
      )
    }

    scorer.score_next_row(frame, edit scores[y * frame.width..(y + 1) * frame.width])
  }

  scores
}

pub spec fn are_scores(scores: [F32], frame: Frame) -> Bool {
  scores.size == frame.width * frame.height and every i, score in scores {
    identical(score, shown_score(frame, i % frame.width, i / frame.width))
  }
}

spec fn shown_score(frame: Frame, x: Int, y: Int) -> F32 {
  is_inside = reach <= x < frame.width - reach and reach <= y < frame.height - reach
  if is_inside { score_at(frame, x, y) } else { 0.0 }
}

// This is one instruction, where `max` would also have to look for NaN.
pub inline fn higher(a: F32, b: F32) -> F32 {
  if a > b { a } else { b }
}

// For each column, the sums of the gradients' products over the rows of the window.
type Columns { xx: List<i32>, xy: List<i32>, yy: List<i32> }

type Gradients { x: List<i16>, y: List<i16> }

type Scorer {
  // The gradients of the rows in the window. Row y's are at y % window.
  gradients: List<Gradients>,
  columns: Columns,
  next_row: Int,
}

fn Scorer.new(frame: Frame) -> Scorer {
  claim frame.height <= 2 * reach or result.next_row == window and result.is_sliding_over(frame)

  flat = List.filled(frame.width, i16(0))
  zeros = List.filled(frame.width, i32(0))
  var scorer = Scorer {
    gradients: List.filled(window, Gradients { x: flat, y: flat }),
    columns: Columns { xx: zeros, xy: zeros, yy: zeros },
    next_row: 1,
  }

  if frame.height > 2 * reach {
    for _y in 1..window { scorer.slide_down(frame) }
  }

  scorer
}

// The first call scores row `reach`. It leaves `reach` scores alone at each end of the row.
fn Scorer.score_next_row(edit self, frame: Frame, edit scores: [F32]) {
  proved require @is_sliding_over(frame),
    window <= @next_row < frame.height - 1,
    scores.size == frame.width
  claim @is_sliding_over(frame) and @next_row == old @next_row + 1
  claim every x in 0..scores.size {
    identical(
      scores[x],
      if reach <= x < frame.width - reach {
        score_at(frame, x, old @next_row - 2)
      } else {
        (old scores)[x]
      },
    )
  }

  @slide_down(frame)
  score_row(@columns.xx, @columns.xy, @columns.yy, edit scores)
}

fn Scorer.slide_down(edit self, frame: Frame) {
  proved require @is_sliding_over(frame), @next_row < frame.height - 1
  claim @is_sliding_over(frame) and @next_row == old @next_row + 1

  y = @next_row
  edit oldest = @gradients[y % window]
  replace_gradients(
    frame.row(y - 1),
    frame.row(y),
    frame.row(y + 1),
    edit oldest.x,
    edit oldest.y,
    edit @columns.xx,
    edit @columns.xy,
    edit @columns.yy,
  )

  @next_row += 1
  proof {
    prove every x in 1..frame.width - 1 {
      @gradients[y % window].x[x] == slopes.gradient(frame, :across, x, y)
        and @gradients[y % window].y[x] == slopes.gradient(frame, :down, x, y)
    }

    prove every x in 1..frame.width - 1 { @columns.are_around(frame, x, y - 2) } by {
      slopes.column_slides(frame, :across, :across, x, y - 3, 1)
      slopes.column_slides(frame, :across, :down, x, y - 3, 1)
      slopes.column_slides(frame, :down, :down, x, y - 3, 1)
    }
  }
}

// Puts a row's Sobel gradients in place of the oldest row's, and updates the sums to match.
//
// A gradient is at most 1,020, so no sum over a window passes 25 * 1020^2 and none here or in
// `score_row` can wrap. The wrapping operators only spare the vector code its guards.
simd fn replace_gradients(
  above: [u8],
  row: [u8],
  below: [u8],
  edit gradients_x: [i16],
  edit gradients_y: [i16],
  edit xx: [i32],
  edit xy: [i32],
  edit yy: [i32],
) {
  require above.size == row.size, below.size == row.size
  require gradients_x.size == row.size, gradients_y.size == row.size
  require xx.size == row.size, xy.size == row.size, yy.size == row.size
  claim every x in 1..row.size - 1 {
    gradients_x[x]
        == above[x + 1]
          + 2 * row[x + 1]
          + below[x + 1]
          - above[x - 1]
          - 2 * row[x - 1]
          - below[x - 1]
      and gradients_y[x]
        == below[x - 1] + 2 * below[x] + below[x + 1] - above[x - 1] - 2 * above[x] - above[x + 1]
  }

  claim every x in 1..row.size - 1 {
    (new_x, new_y, old_x, old_y) =
      (gradients_x[x], gradients_y[x], (old gradients_x)[x], (old gradients_y)[x])
    is_unless_wrapped(xx[x], (old xx)[x] + new_x * new_x - old_x * old_x)
      and is_unless_wrapped(xy[x], (old xy)[x] + new_x * new_y - old_x * old_y)
      and is_unless_wrapped(yy[x], (old yy)[x] + new_y * new_y - old_y * old_y)
  }

  for x in 1..row.size - 1 {
    falling = i16(below[x + 1]) - i16(above[x - 1])
    rising = i16(above[x + 1]) - i16(below[x - 1])
    new_x = i32(falling + rising + 2 * (i16(row[x + 1]) - i16(row[x - 1])))
    new_y = i32(falling - rising + 2 * (i16(below[x]) - i16(above[x])))
    old_x = i32(gradients_x[x])
    old_y = i32(gradients_y[x])
    gradients_x[x] = i16(new_x)
    gradients_y[x] = i16(new_y)
    xx[x] = xx[x] +% (new_x * new_x - old_x * old_x)
    xy[x] = xy[x] +% (new_x * new_y - old_x * old_y)
    yy[x] = yy[x] +% (new_y * new_y - old_y * old_y)
  }
}

simd fn score_row(xx: [i32], xy: [i32], yy: [i32], edit scores: [F32]) {
  require xx.size == scores.size, xy.size == scores.size, yy.size == scores.size
  claim every x in 0..scores.size {
    identical(
      scores[x],
      if reach <= x < scores.size - reach {
        weakest_direction(window_sum(xx, x), window_sum(xy, x), window_sum(yy, x))
      } else {
        (old scores)[x]
      },
    )
  }

  for x in reach..scores.size - reach {
    scores[x] = weakest_direction(window_sum(xx, x), window_sum(xy, x), window_sum(yy, x))
  }
}

inline fn window_sum(columns: [i32], x: Int) -> F32 {
  F32(columns[x - 2] +% columns[x - 1] +% columns[x] +% columns[x + 1] +% columns[x + 2])
}

// The smaller eigenvalue of [xx xy; xy yy], scaled. Rounding could take it just below 0.
pub inline fn weakest_direction(xx: F32, xy: F32, yy: F32) -> F32 {
  gap = ((xx - yy) * (xx - yy) + 4.0 * xy * xy).sqrt()
  score = (xx + yy - gap) * scale
  higher(score, 0.0)
}

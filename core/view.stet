// The samples around a point, and the blurs that tell whether a sharp view and a soft one are of
// the same thing.

import ./patch { Spot }
import ./pyramid { Level }
import ./rows { Samples, correlation, depth, side }

// How far a view goes on around its window, so that a blur has something to draw on.
pub const margin = 4
pub const span = side + 2 * margin

// The samples go row by row, and are on the scale that rows.stet gives.
pub data View { samples: [[i16; span]; span] }

// It's put together from the four windows in its corners.
pub inline fn View.new(level: Level, spot: Spot) -> View {
  proved require spot.is_within(level)
  claim never panics

  var samples = [[i16(0); span]; span]
  for top in [0, 2 * margin] {
    for left in [0, 2 * margin] {
      corner = Spot {
        left: spot.left + 256 * (left - margin),
        top: spot.top + 256 * (top - margin),
      }

      window = patch.samples(level, corner)
      for v in 0..side {
        for u in 0..side {
          samples[top + v][left + u] = window[v % depth][2 * u + v / depth]
        }
      }
    }
  }

  View { samples }
}

// Whether one of two views is much like the other, once it's blurred.
pub simd fn View.differs_only_in_focus(self, other: View, min_similarity: F64) -> Bool {
  claim never panics
  claim terminates

  // Neither noise nor the finest detail is the same from one focus to another.
  (a, b) = (@blurred((1, 0)).blurred((0, 1)), other.blurred((1, 0)).blurred((0, 1)))
  a.can_blur_into(b, min_similarity) or b.can_blur_into(a, min_similarity)
}

// How far a blur reaches, across and down.
type Blur = (Reach, Reach)
type Reach = Int where -max_reach <= it <= max_reach

const max_reach = 2
const max_blurs = 8

// A few of these in a row come close to a round blur, or to a streak at any angle.
const blurs: [Blur; 10] = [
  (1, 0),
  (0, 1),
  (1, 1),
  (1, -1),
  (2, 0),
  (0, 2),
  (2, 1),
  (1, 2),
  (2, -1),
  (1, -2),
]

// Keeps adding whichever blur helps the most. The less detail is left, the more alike any two
// things are, so the goals are most of the way from `min_similarity` to a perfect match.
simd fn View.can_blur_into(self, soft: View, min_similarity: F64) -> Bool {
  claim never panics

  target = soft.window()
  var view = self, best = correlation(@window(), target), first: Blur? = none
  for _ in 0..max_blurs {
    var choice: Blur? = none
    for blur in blurs {
      similarity = correlation(view.blurred(blur).window(), target)
      if similarity > best { (choice, best) = (blur, similarity) }
    }

    view = view.blurred(choice else break)
    first = first else choice
  }

  if best >= (min_similarity + 4.0) / 5.0 { return true }

  // A streak turns some fine detail into its negative, which no blur does. So both views give up
  // that detail, but only along the blur that helped the most.
  streak = first else return false
  (a, b) = (view.blurred(streak).blurred(streak), soft.blurred(streak).blurred(streak))
  correlation(a.window(), b.window()) >= (min_similarity + 9.0) / 10.0
}

// Gives each sample half of itself, and a quarter of each of the two that the blur reaches. The
// outermost ones stay as they are.
inline fn View.blurred(self, blur: Blur) -> View {
  (across, down) = blur
  var samples = @samples
  for v in max_reach..span - max_reach {
    for u in max_reach..span - max_reach {
      sides = i32(@samples[v - down][u - across]) + i32(@samples[v + down][u + across])
      samples[v][u] = i16((sides + 2 * i32(@samples[v][u])) >> 2)
    }
  }

  View { samples }
}

inline fn View.window(self) -> Samples {
  var window = [rows.ones; depth]
  for v in 0..depth {
    for k in 0..32 {
      window[v][k] = @samples[margin + v + k % 2 * depth][margin + k / 2]
    }
  }

  window
}

// The plain version of a view, which is a window with 4 more samples on each side.

import corners { Point }
import ../kit/pictures { Picture }
import ./window { Samples, correlation, samples }

pub type View { samples: List<Int> }

pub fn View.filled_by(sample: fn(Int, Int) -> Int) -> View {
  View { samples: List.filled_by(24 * 24, i => sample(i % 24, i / 24)) }
}

pub fn View.new(picture: Picture, place: Point) -> View {
  quarters = [(-4, -4), (12, -4), (-4, 12), (12, 12)].map(offset => {
    samples(picture, place.x, place.y, offset)
  })

  View.filled_by((u, v) => quarters[v / 16 * 2 + u / 16][v % 16 * 16 + u % 16])
}

fn View.at(self, u: Int, v: Int) -> Int { @samples[24 * v + u] }

pub fn View.window(self) -> Samples {
  var middle = [0; 256]
  for i in 0..256 { middle[i] = @at(4 + i % 16, 4 + i / 16) }
  middle
}

fn View.blurred(self, by: (Int, Int)) -> View {
  View.filled_by((u, v) => {
    if min(u, v) < 2 or max(u, v) > 21 { return @at(u, v) }
    (@at(u - by.0, v - by.1) + 2 * @at(u, v) + @at(u + by.0, v + by.1)) / 4
  })
}

fn View.similarity(self, other: View) -> F64 { correlation(@window(), other.window()) }

pub fn View.differs_only_in_focus(self, other: View, min_similarity: F64) -> Bool {
  (a, b) = (@blurred((1, 0)).blurred((0, 1)), other.blurred((1, 0)).blurred((0, 1)))
  blurs_into(a, b, min_similarity) or blurs_into(b, a, min_similarity)
}

fn blurs_into(sharp: View, soft: View, min_similarity: F64) -> Bool {
  blurs = [(1, 0), (0, 1), (1, 1), (1, -1), (2, 0), (0, 2), (2, 1), (1, 2), (2, -1), (1, -2)]
  var view = sharp, used = List<(Int, Int)>()
  while used.size < 8 {
    similarities = blurs.map(by => view.blurred(by).similarity(soft))
    best = similarities.max() else break
    if best <= view.similarity(soft) { break }
    by = blurs[similarities.find(best) else break]
    view = view.blurred(by)
    used.push(by)
  }

  view.similarity(soft) >= (min_similarity + 4.0) / 5.0
    or used.first() is some(by)
      and view.blurred(by).blurred(by).similarity(soft.blurred(by).blurred(by))
        >= (min_similarity + 9.0) / 10.0
}

import corners { Corner, Options, Point }
import math { tau }
import random
import ./kit/patterns { in_square }
import ./kit/pictures { draw, noise }

fn has_corner_near(found: [Corner], x: F64, y: F64) -> Bool {
  found.any(corner => corner.position.distance_to(Point { x, y }) <= 2.5)
}

test "a square has four corners" {
  square = draw(80, 80, (x, y) => 50.0 + 100.0 * in_square(x, y, 19.5, 19.5, 40.0))
  found = corners.find(square.frame())
  expect found.size == 4
  for (x, y) in [(19.5, 19.5), (59.5, 19.5), (19.5, 59.5), (59.5, 59.5)] {
    expect has_corner_near(found, x, y)
  }
}

test "the default score takes in a contrast of 12, and not of 11" {
  (contrast, count) = each((11.0, 0), (12.0, 4))
  square = draw(80, 80, (x, y) => 50.0 + contrast * in_square(x, y, 19.5, 19.5, 40.0))
  expect corners.find(square.frame()).size == count
}

test "of two corners that are too close, the stronger one wins" {
  picture = draw(80, 60, (x, y) => {
    60.0 * in_square(x, y, -70.0, -70.0, 100.0) + 200.0 * in_square(x, y, 45.0, 35.0, 100.0)
  })

  found = corners.find(picture.frame())

  // The score peaks inside the tip, where its window holds the most of both sides.
  expect found.map(corner => corner.position) == [Point { x: 47.0, y: 37.0 }]
  expect corners.find(picture.frame(), Options { min_spacing: 10 }).size == 2
}

type Spacing = Int where 1 <= it <= 50

test "corners are spaced, strongest first, and clear of the border" (seed: Int, spacing: Spacing) {
  picture = noise(70, 50, seed)
  scores = corners.scores(picture.frame())
  found = corners.find(picture.frame(), Options { min_spacing: spacing })
  expect not found.is_empty()
  for at, corner in found {
    (x, y) = (corner.position.x.to_int_clamped(), corner.position.y.to_int_clamped())
    expect 10 <= x < 60 and 10 <= y < 40
    expect corner.score == scores[y * 70 + x]
    for earlier in found[..at] {
      expect earlier.score >= corner.score
      expect earlier.position.distance_to(corner.position) >= F64(spacing)
    }
  }
}

// How far (x, y) is past a line near the middle of a 40 by 40 picture.
fn past_line(turn: Int, x: F64, y: F64) -> F64 {
  angle = tau * F64(turn) / 97.0
  (x - 20.2) * angle.cos() + (y - 19.7) * angle.sin()
}

test "a jagged edge has no corners, though its steps score highly" {
  var top_score = F32(0)
  for turn in 0..97 {
    picture = draw(40, 40, (x, y) => if past_line(turn, x, y) > 0.0 { 255.0 } else { 0.0 })
    top_score = max(top_score, corners.scores(picture.frame()).max() else 0.0)
    expect corners.find(picture.frame(), Options { min_score: 0.001 }).is_empty()
  }

  expect top_score > 100.0
}

test "an edge in a camera's noise has no corners" {
  contrast = each(10.0, 30.0, 200.0)
  var rng = random.new(1)
  for turn in 0..97 {
    picture = draw(40, 40, (x, y) => {
      20.0 + contrast * (0.5 + past_line(turn, x, y)).clamp(0.0, 1.0) + 3.0 * rng.normal()
    })

    expect corners.find(picture.frame()).is_empty()
  }
}

test "a straight stripe has no corners" {
  width = each(1.0, 2.0, 3.0, 6.0)
  blur = each(0.001, 1.0)
  for turn in 0..97 {
    picture = draw(40, 40, (x, y) => {
      255.0 * (0.5 + (width / 2.0 - past_line(turn, x, y).abs()) / blur).clamp(0.0, 1.0)
    })

    expect corners.find(picture.frame()).is_empty()
  }
}

test "a frame that's too small for a corner has none" {
  (width, height) = each((1, 1), (1, 50), (50, 1), (6, 6), (20, 50), (50, 20))
  picture = noise(width, height, 1)
  expect corners.find(picture.frame()).is_empty()
  expect corners.scores(picture.frame()).size == width * height
}

// Checks that a tracker gives the plain version's tracks, endings and motions, to the last bit.

import corners { Area, Options, Reason, Tracker }
import random
import ../bench/checksum
import ../bench/shot { Shot }
import ./kit/patterns { Ground, cover, terrain }
import ./kit/pictures {
  Canvas, Picture, draw, in_light, moved, overlaid, picture_of, shift, with_noise,
}
import ./plain/tracker { PlainTracker }

// Returns why the tracks ended. Each mask is given before the frame at its index.
fn expect_plain_answers(
  video: [Picture],
  options: Options,
  masks: [List<Area>] = [],
) -> List<Reason> {
  var fast = Tracker.new(options), plain = PlainTracker { options }, reasons = List<Reason>()
  for at, picture in video {
    if masks.get(at) is some(mask) {
      expect fast.set_mask(mask) == plain.set_mask(mask)
      expect fast.tracks == plain.tracks and fast.motion == plain.motion
    }

    endings = fast.advance(picture.frame())
    expect endings == plain.advance(picture)
    expect fast.tracks == plain.tracks and fast.motion == plain.motion
    for ending in endings { reasons.push(ending.reason) }
  }

  reasons
}

fn frames_of_shot(width: Int, height: Int, numbers: [Int]) -> List<Picture> {
  shot = Shot.new(width, height)
  numbers.map(number => {
    var pixels = List.filled(width * height, u8(0))
    shot.draw(number, edit pixels)
    Picture { width, height, pixels }
  })
}

test "a hand-held shot gets the plain answers as it shakes, rests and pans" {
  set_time_limit(120s)
  first = each(3, 19, 49)
  video = frames_of_shot(280, 250, [first, first + 1, first + 2, first + 3])
  _ = expect_plain_answers(video, Options {})
}

test "a 1080p shot gets the plain answers for all of its 2,000 tracks" {
  set_time_limit(300s)
  video = frames_of_shot(1920, 1080, [49, 50, 51])
  expect corners.find(video[0].frame()).size > 1900

  // The second limit is so strict that many of the tracks fail it, wherever they are in the list.
  (max_return_error, least) = each((0.5, 1), (0.009, 250))
  reasons = expect_plain_answers(video, Options { max_return_error })
  expect reasons.count(reason => reason == :failed_return) >= least
}

test "the checksum that the built package has to give is the plain version's" {
  set_time_limit(300s)
  var plain = PlainTracker { options: Options {} }, sum: u64 = 0
  for picture in frames_of_shot(1920, 1080, [49, 50, 51]) {
    endings = plain.advance(picture)
    sum = checksum.after_frame(sum, endings, plain.tracks, plain.motion)
  }

  expect sum == checksum.of_plain_1080p
}

// These go from the faintest detail to the harshest, and some repeat.
const varied_grounds: [Ground; 6] = [
  :terrain,
  :fine_speckle,
  :shaded_tiles,
  :harsh_checks,
  :harsh_speckle,
  :faint_dots,
]

type VariedGround = Ground where varied_grounds.has(it)
type Length = Int where 18 <= it <= 100
type Spacing = Int where 8 <= it <= 40
type LevelCount = Int where 1 <= it <= 4
type NoiseLevel = Int where 0 <= it <= 3

// A move is in eighths of a pixel.
fn film(ground: Ground, size: (Int, Int), moves: [(i8, i8)], noise: NoiseLevel) -> List<Picture> {
  var rng = random.new(1), camera = (0.0, 0.0), video = List<Picture>()
  for (across, down) in moves {
    camera = (camera.0 + F64(across) / 8.0, camera.1 + F64(down) / 8.0)
    clean = moved((x, y) => ground.gray(x, y), shift(camera.0, camera.1), size)
    video.push(with_noise(clean, noise, edit rng))
  }

  video
}

test "any video gets the plain answers" (
  ground: VariedGround,
  size: (Length, Length),
  moves: [(i8, i8); 3],
  noise: NoiseLevel,
  min_spacing: Spacing,
  levels: LevelCount,
) {
  set_time_limit(120s)
  options = Options { min_spacing, levels, min_score: 0.1 }
  _ = expect_plain_answers(film(ground, size, moves, noise), options)
}

test "any options get the plain answers" (
  ground: VariedGround,
  moves: [(i8, i8); 3],
  options: Options,
) {
  set_time_limit(120s)
  _ = expect_plain_answers(film(ground, (52, 47), moves, 2), options)
}

type Line = Int where -20 <= it <= 120
type Boxes = List<(Line, Line, Length, Length)> where it.size <= 3

test "any areas get the plain answers" (
  ground: VariedGround,
  moves: [(i8, i8); 4],
  boxes: [Boxes; 3],
) {
  set_time_limit(120s)
  masks = boxes.map(list => list.map(((left, top, width, height)) => {
    Area { left, top, right: left + width, bottom: top + height }
  }))

  options = Options { min_spacing: 12, min_score: 0.1 }
  _ = expect_plain_answers(film(ground, (80, 64), moves, 1), options, masks)
}

test "a box that moves about in a hand-held shot gets the plain answers" {
  set_time_limit(120s)
  (first, side) = (each(3, 49), each(60, 200))
  video = frames_of_shot(280, 250, List.filled_by(5, at => first + at))
  masks = List.filled_by(5, at => {
    List.filled(at % 2 + at / 2, Area {
      left: 20 * at,
      top: 30,
      right: 20 * at + side,
      bottom: 250,
    })
  })

  expect expect_plain_answers(video, Options { min_spacing: 14 }, masks).has(:masked)
}

fn count_in_noise(wanted: Reason, options: Options) -> Int {
  video = film(:terrain, (101, 90), [(0, 0), (13, 5)], 3)
  reasons = expect_plain_answers(video, Options { ..options, min_spacing: 8, min_score: 1.0 })
  reasons.count(reason => reason == wanted)
}

test "each stricter limit on the way back ends more tracks" {
  counts = [F64.infinity(), 0.005, 0.002, 0.0].map(max_return_error => {
    count_in_noise(:failed_return, Options { max_return_error })
  })

  expect 0 == counts[0] < counts[1] < counts[2] < counts[3]
}

test "each stricter limit on similarity ends more tracks" {
  counts = [-1.0, 0.98, 0.99, 1.0].map(min_similarity => {
    count_in_noise(:changed, Options { min_similarity })
  })

  expect 0 == counts[0] < counts[1] < counts[2] < counts[3]
}

// With three levels, the first move leaves just some tracks to go by, and the others hardly any.
test "jolts behind a still logo get the plain answers" {
  set_time_limit(120s)
  (ground, logo_side) = (each(varied_grounds), each(0, 50))
  size = (200, 120)
  video = [0, 13, 38, 73, 53].map(left => {
    view = picture_of((x, y) => ground.gray(x + left, y), size)
    overlaid(view, picture_of(cover, size), (x, y) => max(x, y) < logo_side)
  })

  _ = expect_plain_answers(video, Options { min_spacing: 14, levels: 3, min_score: 0.1 })
}

test "a jump in the light gets the plain answers" {
  set_time_limit(120s)
  video = film(each(varied_grounds), (101, 90), [(0, 0), (8, 4), (-13, 19)], 0)
  flickering = [video[0], in_light(video[1], 20), video[2]]
  _ = expect_plain_answers(flickering, Options { min_spacing: 11, min_score: 0.1 })
}

test "a long flicker gets the plain answers" {
  set_time_limit(120s)
  [still] =
    film(each(Ground.terrain, Ground.harsh_speckle), (70, 60), [(0, 0)], 1) else panic("one move")
  video = List.filled_by(24, k => in_light(still, 100 - 15 * (k % 3)))
  _ = expect_plain_answers(video, Options { min_spacing: 11, max_return_error: each(0.5, 0.3) })
}

test "a slow roll, zoom and dissolve get the plain answers" {
  set_time_limit(120s)
  (roll, zoom, fade) =
    each((0.06, 1.0, 0.0), (-0.03, 1.04, 0.0), (0.0, 0.95, 0.0), (0.02, 1.0, 0.07))
  video = List.filled_by(14, step => {
    (angle, scale, share) = (roll * F64(step), zoom.powi(step), fade * F64(step))
    (cos, sin) = (scale * angle.cos(), scale * angle.sin())
    draw(90, 80, (x, y) => {
      (u, v) = (x - 45.0, y - 40.0)
      (1.0 - share) * terrain(u * cos - v * sin, u * sin + v * cos) + share * terrain(x + 900.0, y)
    })
  })

  _ = expect_plain_answers(video, Options { min_spacing: 9, min_similarity: each(0.8, 0.95) })
}

test "a slow change of focus gets the plain answers" {
  set_time_limit(120s)
  (ground, roll) =
    each((Ground.fine_speckle, 0.0), (Ground.harsh_speckle, 0.02), (Ground.terrain, 0.01))
  angle = each(none, some(0.0), some(2.0))
  sharp = Canvas.new(120, 120, (x, y) => ground.gray(x, y))
  var canvas = sharp, video = List<Picture>()
  for step in 0..10 {
    (cos, sin) = ((roll * F64(step)).cos(), (roll * F64(step)).sin())
    video.push(draw(70, 70, (x, y) => {
      (u, v) = (x - 35.0, y - 35.0)
      canvas.gray_at(60.0 + u * cos - v * sin, 60.0 + u * sin + v * cos)
    }))

    canvas = if angle is some(along) {
      sharp.streaked(F64(step + 1), along)
    } else {
      canvas.softened(0.2, 0.2)
    }
  }

  options = Options { min_spacing: 9, min_similarity: each(0.8, 0.95) }
  _ = expect_plain_answers(video + video.reversed(), options)
}

test "every kind of scene gets the plain answers" {
  set_time_limit(120s)
  video = film(
    each(varied_grounds),
    (101, 90),
    [(0, 0), (8, 4), (-13, 19), (94, -3), (-50, -101)],
    each(0, 2),
  )
  _ = expect_plain_answers(video, Options { min_spacing: 11, min_score: 0.1 })
}

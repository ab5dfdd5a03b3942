// Checks that a tracker gives the plain version's tracks and endings, to the last bit.

import corners { Options, Tracker }
import random
import ../bench/shot { Shot }
import ../core/pictures { Picture, draw_moved, gravel, terrain }
import ./plain/tracker { PlainTracker }

fn expect_plain_answers(video: [Picture], options: Options) {
  var fast = Tracker.new(options), plain = PlainTracker { options }
  for picture in video {
    expect fast.advance(picture.frame()) == plain.advance(picture)
    expect fast.tracks == plain.tracks
  }
}

test "a hand-held shot gets the plain answers as it shakes, rests and pans" {
  set_time_limit(120s)
  first = each(3, 19, 49)
  shot = Shot.new(280, 250)
  video = List.filled_by(4, number => {
    var pixels = List.filled(280 * 250, u8(0))
    shot.draw(first + number, edit pixels)
    Picture { width: 280, height: 250, pixels }
  })

  expect_plain_answers(video, Options {})
}

type Scene = hills | grit | tiles | harsh_checks | harsh_blocks | sparse_dots

fn Scene.gray(self, x: Int, y: Int) -> Int {
  match self {
    :hills => terrain(F64(x), F64(y)).to_int_clamped()
    :grit => gravel(x, y)
    :tiles => if x.floor_mod(12) < 2 or y.floor_mod(12) < 2 { 190 } else { 80 + x / 4 }
    :harsh_checks => 255 * (x.floor_div(2) + y.floor_div(2)).floor_mod(2)
    :harsh_blocks => 255 * (gravel(x.floor_div(5), y.floor_div(5)) / 128)
    :sparse_dots => if gravel(x.floor_div(2), y.floor_div(2)) < 2 { 104 } else { 100 }
  }
}

type Length = Int where 18 <= it <= 100
type Spacing = Int where 8 <= it <= 40
type LevelCount = Int where 1 <= it <= 4
type Grain = Int where 0 <= it <= 3

// A move is in eighths of a pixel.
fn film(scene: Scene, size: (Int, Int), moves: [(i8, i8)], grain: Grain) -> List<Picture> {
  var rng = random.new(1), camera = (0.0, 0.0), video = List<Picture>()
  for (across, down) in moves {
    camera = (camera.0 + F64(across) / 8.0, camera.1 + F64(down) / 8.0)
    clean = draw_moved(size.0, size.1, camera, (x, y) => scene.gray(x, y))
    pixels = clean.pixels.map(gray => u8((Int(gray) + rng.between(-grain, grain)).clamp(0, 255)))
    video.push(Picture { ..clean, pixels })
  }

  video
}

test "any video gets the plain answers" (
  scene: Scene,
  size: (Length, Length),
  moves: [(i8, i8); 3],
  grain: Grain,
  min_spacing: Spacing,
  levels: LevelCount,
) {
  set_time_limit(120s)
  expect_plain_answers(film(scene, size, moves, grain), Options {
    min_spacing,
    levels,
    min_score: 0.1,
  })
}

test "every kind of scene gets the plain answers" {
  set_time_limit(120s)
  video =
    film(each(Scene.all), (101, 90), [(0, 0), (8, 4), (-13, 19), (94, -3), (-50, -101)], each(0, 2))
  expect_plain_answers(video, Options { min_spacing: 11, min_score: 0.1 })
}

// Checks rules 6 and 8 where nothing repeats, so that the right answer is never in doubt. The
// scene, the frame's size, the options and the moves all vary.

import corners { Motion, Options, Tracker }
import ./kit/patterns { Scene, irregular_grounds }
import ./kit/pictures { Canvas, Picture, draw, moved, picture_of, shift }
import ./kit/runs { Journey, Step, journeys_of, step, step_between, steps_through }
import ./plain/window { Window }

type Length = Int where 21 <= it <= 90
type LevelCount = Int where 1 <= it <= 6
type Eighths = Int where -24 <= it <= 24

// After the first move, the tracks are between pixels, and some are nearer a border than any new
// one.
test "in a frame of any size, a point in plain view follows each small move" (
  scene: Scene,
  size: (Length, Length),
  levels: LevelCount,
  moves: [(Eighths, Eighths); 4],
) {
  set_time_limit(120s)
  var tracker = Tracker.new(Options { levels, min_spacing: 6 }), camera = shift(0.0, 0.0)
  for (across, down) in moves {
    truth = shift(F64(across) / 8.0, F64(down) / 8.0)
    camera = camera.then(truth)
    picture = moved((x, y) => scene.gray(x, y), camera, size)
    next = step(edit tracker, picture)
    expect next.falsely_gone(truth).is_empty()
    expect next.strays(truth).is_empty()
  }
}

fn Scene.after(self, motion: Motion, size: (Int, Int)) -> Picture {
  moved((x, y) => @gray(x, y), motion, size)
}

fn long_step(scene: Scene, size: (Int, Int), levels: LevelCount, truth: Motion) -> Step {
  (first, second) = (scene.after(shift(0.0, 0.0), size), scene.after(truth, size))
  step_between(first, second, Options { levels, min_spacing: 12 })
}

type Quarters = Int where -240 <= it <= 240

// That takes in moves that are too long for the search.
test "after a move of any length, a track is on its own corner or on a look-alike" (
  scene: Scene,
  levels: LevelCount,
  by: (Quarters, Quarters),
) {
  set_time_limit(120s)
  truth = shift(F64(by.0) / 4.0, F64(by.1) / 4.0)
  (first, second) = (scene.after(shift(0.0, 0.0), (160, 128)), scene.after(truth, (160, 128)))
  for track in step_between(first, second, Options { levels, min_spacing: 12 }).strays(truth, 1.0) {
    was = track.previous else continue
    own = Window.new(first, was.x, was.y)
    expect max(truth.shift_x.abs(), truth.shift_y.abs()) > 3.0
    expect own.similarity(second, track.position.x, track.position.y) >= 0.8
  }
}

test "a move that's too long for one level leads tracks to look-alikes, and more levels mend that" {
  scene = Scene { ground: :coarse_speckle, offset: (0, 0) }
  truth = shift(0.0, -7.25)
  expect long_step(scene, (160, 128), 1, truth).strays(truth).size == 1
  expect long_step(scene, (160, 128), 5, truth).strays(truth).is_empty()
}

test "with five levels, no track strays in a move of 12 pixels along each axis, and few end" {
  set_time_limit(120s)
  scene = Scene { ground: each(irregular_grounds), offset: (900, 70) }
  truth = each(shift(12.0, 0.25), shift(-11.5, 11.75), shift(5.25, -12.0), shift(-7.0, -6.5))
  next = long_step(scene, (320, 256), 5, truth)
  expect next.strays(truth).is_empty()
  expect 3 * next.followed().size > 2 * next.before.size
}

// The tests from here on take a still scene away so slowly that each frame is much like the last.

type Speed = Int where 1 <= it <= 3

// Each pixel goes over from the scene to a cover, which moves right or down by `speed` a frame.
type Takeover =
  | slide(speed: Speed, is_downward: Bool)  // The cover comes in from the side.
  | dissolve(speed: Speed)                  // It fades in, over 16 frames.

fn Takeover.journeys(self, scene: Scene, front: Scene, size: (Int, Int)) -> List<Journey> {
  behind = picture_of((x, y) => scene.gray(x, y), size)
  ahead = picture_of((x, y) => front.gray(x - 900, y - 900), (size.0 + 60, size.1 + 60))
  journeys_of(steps_through(60 / @speed(), k => @frame(k, behind, ahead), Options {
    min_spacing: 12,
  }))
}

// `ahead` is the cover, which is 60 pixels larger each way so that it can move that far.
fn Takeover.frame(self, k: Int, behind: Picture, ahead: Picture) -> Picture {
  (across, down) = if self is :slide(_, true) { (0, k * @speed()) } else { (k * @speed(), 0) }
  picture_of((x, y) => {
    share = if self is :dissolve(_) { min(k, 16) } else if x < across or y < down { 16 } else { 0 }
    over = ahead.pixels[(y + 60 - down) * ahead.width + x + 60 - across]
    (share * over + (16 - share) * behind.pixels[y * behind.width + x]) / 16
  }, (behind.width, behind.height))
}

fn Takeover.speed(self) -> Speed {
  match self {
    :slide(speed, _) | :dissolve(speed) => speed
  }
}

// A track that's 8 pixels away has its corner outside its window.
fn count_carried_off(journeys: [Journey]) -> Int {
  journeys.count(journey => journey.farthest > 8.0)
}

test "a cover that comes slowly doesn't carry off the tracks that it hides" {
  takeover = each(Takeover.slide(1, false), Takeover.dissolve(1))
  hills = Scene { ground: :terrain, offset: (0, 0) }
  journeys = takeover.journeys(hills, hills, (160, 128))
  expect journeys.size >= 40 and count_carried_off(journeys) == 0
}

// Where the cover's own edge happens to look like what it hides, a track can still go with it.
test "however slowly a scene is taken away, few of its tracks go with what takes its place" (
  scene: Scene,
  front: Scene,
  takeover: Takeover,
) {
  set_time_limit(300s)
  journeys = takeover.journeys(scene, front, (80, 80))
  expect count_carried_off(journeys) <= 2
}

// The tests from here on leave the scene as it is, and only change how sharply it's seen.

type Degrees = Int where 0 <= it < 180
type Blur = defocus | streak(Degrees)

// Hunting goes out of focus and back.
type Course = softer | sharper | hunting

type Rate = Int where -2 <= it <= 2

// In each frame, the camera pans by so many quarters of a pixel, and rolls by so many 200ths of a
// radian.
data Drift { pan: Rate, roll: Rate }

const blur_steps = 20

// A scene from sharp to as blurred as by a Gaussian of 2 pixels, or by a streak that's 8 long.
fn ever_softer(scene: Scene, blur: Blur) -> List<Canvas> {
  sharp = Canvas.new(140, 140, (x, y) => scene.gray(x, y))
  var canvases: List<Canvas> = [sharp]
  for step in 1..=blur_steps {
    canvases.push(match blur {
      :defocus => canvases[step - 1].softened(0.1, 0.1)
      :streak(degrees) =>
        sharp.streaked(8.0 * F64(step) / F64(blur_steps), F64(degrees).to_radians())
    })
  }

  canvases
}

// Where a place in a frame of 64 by 64 is on the canvas.
fn Drift.on_canvas(self, step: Int, x: F64, y: F64) -> (F64, F64) {
  (panned, angle) = (F64(step * @pan) / 4.0, F64(step * @roll) / 200.0)
  (u, v, cos, sin) = (x - 32.0, y - 32.0, angle.cos(), angle.sin())
  (70.0 + panned + u * cos - v * sin, 70.0 + u * sin + v * cos)
}

// Returns how many tracks start in the first frame, and how many of those end in view while they're
// still on their points. A roll makes some slide off, most of all along a streak, and those may
// end.
fn losses(scene: Scene, blur: Blur, course: Course, drift: Drift) -> (Int, Int) {
  canvases = ever_softer(scene, blur)
  video = match course {
    :softer => canvases
    :sharper => canvases.reversed()
    :hunting => canvases + canvases.reversed()
  }

  var tracker = Tracker.new(Options { min_spacing: 8, min_score: 1.0 })
  var points = List<(F64, F64)>(), lost = 0
  for step, canvas in video {
    picture = draw(64, 64, (x, y) => {
      (u, v) = drift.on_canvas(step, x, y)
      canvas.gray_at(u, v)
    })

    for ending in tracker.advance(picture.frame()) {
      point = points.get(ending.track.number - 1) else break
      (u, v) = drift.on_canvas(step - 1, ending.track.position.x, ending.track.position.y)
      if ending.reason != :left_frame and (u - point.0).hypot(v - point.1) <= 0.5 { lost += 1 }
    }

    if step == 0 {
      points = tracker.tracks.map(track => drift.on_canvas(0, track.position.x, track.position.y))
    }
  }

  (points.size, lost)
}

test "however a scene slowly gets softer or sharper, most of its tracks carry on" (
  scene: Scene,
  blur: Blur,
  course: Course,
  drift: Drift,
) {
  set_time_limit(300s)
  (count, lost) = losses(scene, blur, course, drift)

  // A streak leaves very little of a scene in which every pixel is a detail of its own.
  share = if scene.ground == :fine_speckle and blur is :streak(_) { 2 } else { 4 }
  expect lost <= count / share
}

// Checks that tracks carry on while a scene slowly gets softer or sharper.

import corners { Options, Tracker }
import ./kit/patterns { Scene, gravel }
import ./kit/pictures { Canvas, Picture, draw, shift }
import ./kit/runs { final_misses, journeys_of, steps_through }

const width = 320
const height = 240

// Each frame is softer than the last, and shows the gravel from `pan` pixels farther right.
fn going_soft(across: F64, down: F64, pan: Int = 0) -> List<Picture> {
  var canvas = Canvas.new(width + 40 * pan, height, gravel), video = List<Picture>()
  for k in 0..40 {
    video.push(canvas.columns(k * pan, width))
    canvas = canvas.softened(across, down)
  }

  video
}

// Expects that so many of the first frame's tracks stay in plain view as their points move left,
// and that 85% of those are within 1.5 pixels of their points in the last frame.
fn expect_most_to_last(video: [Picture], count: Int, moved_left: F64 = 0.0) {
  journeys = journeys_of(steps_through(video.size - 1, k => video[k]))
  due = journeys.filter(journey => journey.start.x >= 10.0 + moved_left)
  expect due.size == count
  expect 100 * final_misses(due, shift(-moved_left, 0.0)).count(miss => miss <= 1.5) >= 85 * count
}

test "tracks last while a still scene goes out of focus" {
  set_time_limit(120s)
  expect_most_to_last(going_soft(0.1, 0.1), 83)
}

test "tracks last while a still scene comes into focus" {
  set_time_limit(120s)
  expect_most_to_last(going_soft(0.1, 0.1).reversed(), 76)
}

test "tracks last while a pan goes out of focus" {
  set_time_limit(120s)
  expect_most_to_last(going_soft(0.1, 0.1, pan: 1), 71, moved_left: 39.0)
}

test "tracks last while a scene blurs along one axis" {
  set_time_limit(120s)
  expect_most_to_last(going_soft(0.2, 0.0), 83)
}

type Degrees = Int where 0 <= it < 180
type Blur = defocus | streak(Degrees)

// Hunting goes out of focus and back.
type Course = softer | sharper | hunting

type Rate = Int where -2 <= it <= 2

// In each frame, the camera pans by so many quarters of a pixel, and rolls by so many 200ths of a
// radian.
data Drift { pan: Rate, roll: Rate }

const blur_steps = 20

// A scene from sharp to as blurred as by a Gaussian of 2 pixels, or by a streak that's 8 long.
fn ever_softer(scene: Scene, blur: Blur) -> List<Canvas> {
  sharp = Canvas.new(140, 140, (x, y) => scene.gray(x, y))
  var canvases: List<Canvas> = [sharp]
  for step in 1..=blur_steps {
    canvases.push(match blur {
      :defocus => canvases[step - 1].softened(0.1, 0.1)
      :streak(degrees) =>
        sharp.streaked(8.0 * F64(step) / F64(blur_steps), F64(degrees).to_radians())
    })
  }

  canvases
}

// Where a place in a frame of 64 by 64 is on the canvas.
fn Drift.on_canvas(self, step: Int, x: F64, y: F64) -> (F64, F64) {
  (panned, angle) = (F64(step * @pan) / 4.0, F64(step * @roll) / 200.0)
  (u, v, cos, sin) = (x - 32.0, y - 32.0, angle.cos(), angle.sin())
  (70.0 + panned + u * cos - v * sin, 70.0 + u * sin + v * cos)
}

// Returns how many tracks start in the first frame, and how many of those end in view while they're
// still on their points. A roll makes some slide off, most of all along a streak, and those may
// end.
fn losses(scene: Scene, blur: Blur, course: Course, drift: Drift) -> (Int, Int) {
  canvases = ever_softer(scene, blur)
  video = match course {
    :softer => canvases
    :sharper => canvases.reversed()
    :hunting => canvases + canvases.reversed()
  }

  var tracker = Tracker.new(Options { min_spacing: 8, min_score: 1.0 })
  var points = List<(F64, F64)>(), lost = 0
  for step, canvas in video {
    picture = draw(64, 64, (x, y) => {
      (u, v) = drift.on_canvas(step, x, y)
      canvas.gray_at(u, v)
    })

    for ending in tracker.advance(picture.frame()) {
      point = points.get(ending.track.number - 1) else break
      (u, v) = drift.on_canvas(step - 1, ending.track.position.x, ending.track.position.y)
      if ending.reason != :left_frame and (u - point.0).hypot(v - point.1) <= 0.5 { lost += 1 }
    }

    if step == 0 {
      points = tracker.tracks.map(track => drift.on_canvas(0, track.position.x, track.position.y))
    }
  }

  (points.size, lost)
}

test "however a scene slowly gets softer or sharper, most of its tracks carry on" (
  scene: Scene,
  blur: Blur,
  course: Course,
  drift: Drift,
) {
  set_time_limit(300s)
  (count, lost) = losses(scene, blur, course, drift)

  // A streak leaves very little of a scene in which every pixel is a detail of its own.
  share = if scene.ground == :fine_speckle and blur is :streak(_) { 2 } else { 4 }
  expect lost <= count / share
}

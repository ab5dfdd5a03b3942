// Checks rules 6 and 8 in NOTES.md where nothing repeats, so that the right answer is never in
// doubt. The scene, the frame's size, the options and the moves all vary.

import corners { Motion, Options, Tracker }
import ./kit/patterns { Scene, irregular_grounds }
import ./kit/pictures { Picture, moved, shift }
import ./kit/runs { Step, final_misses, journeys_of, step, step_between, steps_through }
import ./plain/window { Window }

type LevelCount = Int where 1 <= it <= 6

type Length = Int where 21 <= it <= 90
type Eighths = Int where -24 <= it <= 24

// After the first move, the tracks are between pixels, and some are nearer a border than any new
// one.
test "in a frame of any size, a point in plain view follows each small move" (
  scene: Scene,
  size: (Length, Length),
  levels: LevelCount,
  moves: [(Eighths, Eighths); 4],
) {
  set_time_limit(120s)
  var tracker = Tracker.new(Options { levels, min_spacing: 6 }), camera = shift(0.0, 0.0)
  for (across, down) in moves {
    truth = shift(F64(across) / 8.0, F64(down) / 8.0)
    camera = camera.then(truth)
    picture = scene.after(camera, size)
    next = step(edit tracker, picture)
    expect next.falsely_gone(truth).is_empty()
    expect next.strays(truth).is_empty()
  }
}

// The test above would fail if it drew this input, as the open question in NOTES.md says. The last
// track has a strong edge just outside its window. It's 0.39 pixels off in one frame, and 0.16 the
// other way in the next.
test "a track beside a strong edge stays on its point, though one of its moves is measured badly" {
  scene = Scene { ground: :coarse_speckle, offset: (52_481, 4) }
  video = [0.125, 0.0, 1.25].map(down => scene.after(shift(0.0, down), (46, 43)))
  steps = steps_through(2, k => video[k], Options { levels: 1, min_spacing: 6 })
  for at, down in [-0.125, 1.125] {
    misses = final_misses(journeys_of(steps[..at + 1]), shift(0.0, down))
    expect misses.size == 7 and misses.all(miss => miss <= 0.4)
  }

  expect steps[1].strays(shift(0.0, 1.25), 0.55).is_empty()
}

fn Scene.after(self, motion: Motion, size: (Int, Int)) -> Picture {
  moved((x, y) => @gray(x, y), motion, size)
}

fn long_step(scene: Scene, size: (Int, Int), levels: LevelCount, truth: Motion) -> Step {
  (first, second) = (scene.after(shift(0.0, 0.0), size), scene.after(truth, size))
  step_between(first, second, Options { levels, min_spacing: 12 })
}

type Quarters = Int where -240 <= it <= 240

// That takes in moves that are too long for the search.
test "after a move of any length, a track is on its own corner or on a look-alike" (
  scene: Scene,
  levels: LevelCount,
  by: (Quarters, Quarters),
) {
  set_time_limit(120s)
  truth = shift(F64(by.0) / 4.0, F64(by.1) / 4.0)
  (first, second) = (scene.after(shift(0.0, 0.0), (160, 128)), scene.after(truth, (160, 128)))
  for track in step_between(first, second, Options { levels, min_spacing: 12 }).strays(truth, 1.0) {
    was = track.previous else continue
    own = Window.new(first, was.x, was.y)
    expect max(truth.shift_x.abs(), truth.shift_y.abs()) > 3.0
    expect own.similarity(second, track.position.x, track.position.y) >= 0.8
  }
}

test "a move that's too long for one level leads tracks to look-alikes, and more levels mend that" {
  scene = Scene { ground: :coarse_speckle, offset: (0, 0) }
  truth = shift(0.0, -7.25)
  expect long_step(scene, (160, 128), 1, truth).strays(truth).size == 1
  expect long_step(scene, (160, 128), 5, truth).strays(truth).is_empty()
}

test "with five levels, no track strays in a move of 12 pixels along each axis, and few end" {
  set_time_limit(120s)
  scene = Scene { ground: each(irregular_grounds), offset: (900, 70) }
  truth = each(shift(12.0, 0.25), shift(-11.5, 11.75), shift(5.25, -12.0), shift(-7.0, -6.5))
  next = long_step(scene, (320, 256), 5, truth)
  expect next.strays(truth).is_empty()
  expect 3 * next.followed().size > 2 * next.before.size
}

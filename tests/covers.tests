// Checks that tracks don't go with what takes a still scene's place, even if it comes so slowly
// that each frame is much like the last.

import corners { Options }
import ./kit/patterns { Scene, cover, gravel }
import ./kit/pictures { Picture, picture_of }
import ./kit/runs { Journey, journeys_of, steps_through }

type Speed = Int where 1 <= it <= 3

// Each pixel goes over from the scene to a cover, which moves right or down by `speed` a frame.
type Takeover =
  | slide(speed: Speed, is_downward: Bool)  // The cover comes in from the side.
  | dissolve(speed: Speed)                  // It fades in, over 16 frames.

fn Takeover.journeys(self, scene: Scene, front: Scene, size: (Int, Int)) -> List<Journey> {
  behind = picture_of((x, y) => scene.gray(x, y), size)
  ahead = picture_of((x, y) => front.gray(x - 900, y - 900), (size.0 + 60, size.1 + 60))
  journeys_of(steps_through(60 / @speed(), k => @frame(k, behind, ahead), Options {
    min_spacing: 12,
  }))
}

// `ahead` is the cover, which is 60 pixels larger each way so that it can move that far.
fn Takeover.frame(self, k: Int, behind: Picture, ahead: Picture) -> Picture {
  (across, down) = if self is :slide(_, true) { (0, k * @speed()) } else { (k * @speed(), 0) }
  picture_of((x, y) => {
    share = if self is :dissolve(_) { min(k, 16) } else if x < across or y < down { 16 } else { 0 }
    over = ahead.pixels[(y + 60 - down) * ahead.width + x + 60 - across]
    (share * over + (16 - share) * behind.pixels[y * behind.width + x]) / 16
  }, (behind.width, behind.height))
}

fn Takeover.speed(self) -> Speed {
  match self {
    :slide(speed, _) | :dissolve(speed) => speed
  }
}

// A track that's 8 pixels away has its corner outside its window.
fn count_carried_off(journeys: [Journey]) -> Int {
  journeys.count(journey => journey.farthest > 8.0)
}

test "a cover that comes slowly doesn't carry off the tracks that it hides" {
  takeover = each(Takeover.slide(1, false), Takeover.dissolve(1))
  hills = Scene { ground: :terrain, offset: (0, 0) }
  journeys = takeover.journeys(hills, hills, (160, 128))
  expect journeys.size >= 40 and count_carried_off(journeys) == 0
}

// Where the cover's own edge happens to look like what it hides, a track can still go with it.
test "however slowly a scene is taken away, few of its tracks go with what takes its place" (
  scene: Scene,
  front: Scene,
  takeover: Takeover,
) {
  set_time_limit(300s)
  journeys = takeover.journeys(scene, front, (80, 80))
  expect count_carried_off(journeys) <= 2
}

test "a slow dissolve ends the tracks that it hides" {
  set_time_limit(120s)
  journeys = journeys_of(steps_through(40, k => {
    picture_of((x, y) => ((40 - k) * gravel(x, y) + k * cover(x, y) + 20) / 40, (320, 240))
  }))

  expect journeys.size == 83 and journeys.count(journey => journey.end is not none) <= 2
}

test "a slow cover doesn't carry tracks off, whether they're new or old" {
  set_time_limit(300s)
  wait = each(0, 300)
  steps = steps_through(wait + 320, k => {
    edge = k - wait
    picture_of((x, y) => if x < edge { cover(x - edge, y) } else { gravel(x, y) }, (320, 240))
  })

  journeys = journeys_of(steps)
  expect steps[..wait].all(next => next.endings.is_empty())
  expect journeys.size == 83 and count_carried_off(journeys) <= 2
}

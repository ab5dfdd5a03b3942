// Runs a tracker on pictures, and measures how it fared.

import corners { Area, Ending, Motion, Options, Point, Reason, Track, Tracker }
import ../../core/follow { Lead }
import ./pictures { Picture, pyramid_of, shift }

// A point is in plain view if it's this many pixels from every border.
const plain_view = 10.0

// Whether two motions take each corner pixel of a frame to about the same place.
pub fn is_within(found: Motion?, limit: F64, truth: Motion, size: (Int, Int) = (640, 480)) -> Bool {
  motion = found else return false
  (right, bottom) = (F64(size.0 - 1), F64(size.1 - 1))
  [(0.0, 0.0), (right, 0.0), (0.0, bottom), (right, bottom)].all(((x, y)) => {
    (a, b) = (motion.apply(x, y), truth.apply(x, y))
    (a.0 - b.0).hypot(a.1 - b.1) <= limit
  })
}

// How far `to` is from where a motion takes `from`.
pub fn miss_of(truth: Motion, from: Point, to: Point) -> F64 {
  (x, y) = truth.apply(from.x, from.y)
  (to.x - x).hypot(to.y - y)
}

// A tracker that has been given its first frame.
pub fn started_on(picture: Picture, options: Options = Options {}, mask: [Area] = []) -> Tracker {
  var tracker = Tracker.new(options)
  expect tracker.set_mask(mask).is_empty()
  expect tracker.advance(picture.frame()).is_empty()
  tracker
}

// What a call of `advance` did. In its methods, `truth` is how the picture really moved.
pub data Step {
  size: (Int, Int),
  before: List<Track>,
  after: List<Track>,
  endings: List<Ending>,
  motion: Motion?,
}

pub fn step(edit tracker: Tracker, picture: Picture) -> Step {
  before = copy tracker.tracks
  endings = tracker.advance(picture.frame())
  size = (picture.width, picture.height)
  Step { size, before, after: tracker.tracks, endings, motion: tracker.motion }
}

pub fn step_between(first: Picture, second: Picture, options: Options = Options {}) -> Step {
  var tracker = started_on(first, options)
  step(edit tracker, second)
}

// Shows a new tracker the frames from 0 to `last`, and returns the steps between them.
pub fn steps_through(
  last: Int,
  frame_at: fn(Int) -> Picture,
  options: Options = Options {},
) -> List<Step> {
  var tracker = started_on(frame_at(0), options), steps = List<Step>()
  for k in 1..=last { steps.push(step(edit tracker, frame_at(k))) }
  steps
}

// The tracks that carried on, as they are now.
pub fn Step.followed(self) -> List<Track> { @after.filter(track => track.age > 0) }

// What a track has become, if it carried on.
pub fn Step.now(self, was: Track) -> Track? {
  @after.first_where(track => track.number == was.number)
}

// Why a track ended, if it did.
pub fn Step.reason_of(self, was: Track) -> Reason? {
  @endings.first_where(ending => ending.track.number == was.number)?.reason
}

// How far from the nearest border a point lands.
pub fn Step.depth(self, truth: Motion, start: Point) -> F64 {
  (x, y) = truth.apply(start.x, start.y)
  min(min(x, F64(@size.0 - 1) - x), min(y, F64(@size.1 - 1) - y))
}

// The tracks, as they were, that start where the test passes and land in plain view.
pub fn Step.due(self, truth: Motion, is_wanted: fn(Point) -> Bool) -> List<Track> {
  @before.filter(was => is_wanted(was.position) and @depth(truth, was.position) >= plain_view)
}

// Those of some tracks that carry on to within `limit` of their points, as they are now. One that's
// over half a pixel out is on the next pixel.
pub fn Step.kept(self, truth: Motion, tracks: [Track], limit: F64 = 0.5) -> List<Track> {
  tracks.filter_map(was => {
    now = try @now(was)
    if miss_of(truth, was.position, now.position) <= limit { now } else { none }
  })
}

// The tracks that carry on, but aren't kept on their points.
pub fn Step.strays(self, truth: Motion, limit: F64 = 0.5) -> List<Track> {
  kept = @kept(truth, @before, limit)
  @followed().filter(track => not kept.has(track))
}

// The tracks that are said to have left the frame, though they're in plain view in both frames.
pub fn Step.falsely_gone(self, truth: Motion) -> List<Track> {
  in_view = @due(truth, start => @depth(shift(0.0, 0.0), start) >= plain_view)
  in_view.filter(was => @reason_of(was) == Reason.left_frame)
}

// Where the first try finds each track that's live before a step, if anywhere.
pub fn first_tries(next: Step, first: Picture, second: Picture, levels: Int = 5) -> List<Point?> {
  leads = next.before.map(track => Lead { start: track.position })
  outcomes =
    follow.follow_all(pyramid_of(first, levels), pyramid_of(second, levels), leads, Options {})
  outcomes.map(outcome => if outcome is :moved(end) { end } else { none })
}

// The motion from before the first step to after the last. Each has to have one.
pub fn chained(steps: [Step]) -> Motion {
  var so_far = shift(0.0, 0.0)
  for at, next in steps {
    so_far = so_far.then(next.motion else panic("frame {at + 1} has no motion"))
  }

  so_far
}

// What became of one of the first frame's tracks. `end` is none if it isn't live in the last frame,
// and `farthest` is how far it ever got from its start.
pub data Journey { start: Point, end: Point?, farthest: F64 }

pub fn journeys_of(steps: [Step]) -> List<Journey> {
  steps[0].before.map(first => {
    var journey = Journey { start: first.position, end: none, farthest: 0.0 }
    for next in steps {
      journey.end = next.now(first)?.position
      journey.farthest = max(journey.farthest, journey.start.distance_to(journey.end else break))
    }

    journey
  })
}

// How far each track that's still live is from its point, after the picture has moved by `truth`.
pub fn final_misses(journeys: [Journey], truth: Motion) -> List<F64> {
  journeys.filter_map(journey => miss_of(truth, journey.start, try journey.end))
}

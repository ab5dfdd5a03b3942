// Runs a tracker on pictures, and measures how it fared.

import corners { Area, Ending, Motion, Options, Point, Reason, Track, Tracker }
import ./pictures { Picture, shift }

// Whether two motions take each corner pixel of a frame to about the same place.
pub fn is_within(found: Motion?, limit: F64, truth: Motion, size: (Int, Int) = (640, 480)) -> Bool {
  motion = found else return false
  (right, bottom) = (F64(size.0 - 1), F64(size.1 - 1))
  [(0.0, 0.0), (right, 0.0), (0.0, bottom), (right, bottom)].all(((x, y)) => {
    (a, b) = (motion.apply(x, y), truth.apply(x, y))
    (a.0 - b.0).hypot(a.1 - b.1) <= limit
  })
}

// How far `to` is from where a motion takes `from`.
pub fn miss_of(truth: Motion, from: Point, to: Point) -> F64 {
  (x, y) = truth.apply(from.x, from.y)
  (to.x - x).hypot(to.y - y)
}

// A tracker that has been given its first frame.
pub fn started_on(picture: Picture, options: Options = Options {}, mask: [Area] = []) -> Tracker {
  var tracker = Tracker.new(options)
  expect tracker.set_mask(mask).is_empty()
  expect tracker.advance(picture.frame()).is_empty()
  tracker
}

// What a call of `advance` did. In its methods, `truth` is how the picture really moved.
pub data Step {
  size: (Int, Int),
  before: List<Track>,
  after: List<Track>,
  endings: List<Ending>,
  motion: Motion?,
}

pub fn step(edit tracker: Tracker, picture: Picture) -> Step {
  before = copy tracker.tracks
  endings = tracker.advance(picture.frame())
  size = (picture.width, picture.height)
  Step { size, before, after: tracker.tracks, endings, motion: tracker.motion }
}

pub fn step_between(first: Picture, second: Picture, options: Options = Options {}) -> Step {
  var tracker = started_on(first, options)
  step(edit tracker, second)
}

// The tracks that carried on, as they are now.
pub fn Step.followed(self) -> List<Track> { @after.filter(track => track.age > 0) }

// What a track has become, if it carried on.
pub fn Step.now(self, was: Track) -> Track? {
  @after.first_where(track => track.number == was.number)
}

// Why a track ended, if it did.
pub fn Step.reason_of(self, was: Track) -> Reason? {
  @endings.first_where(ending => ending.track.number == was.number)?.reason
}

// How far from the nearest border a point lands.
pub fn Step.depth(self, truth: Motion, start: Point) -> F64 {
  (x, y) = truth.apply(start.x, start.y)
  min(min(x, F64(@size.0 - 1) - x), min(y, F64(@size.1 - 1) - y))
}

// The tracks, as they were, that start where the test passes and land in plain view.
pub fn Step.due(self, truth: Motion, is_wanted: fn(Point) -> Bool) -> List<Track> {
  @before.filter(was => is_wanted(was.position) and @depth(truth, was.position) >= plain_view)
}

// Those of some tracks that carry on to within `limit` of their points, as they are now. One that's
// over half a pixel out is on the next pixel.
pub fn Step.kept(self, truth: Motion, tracks: [Track], limit: F64 = 0.5) -> List<Track> {
  tracks.filter_map(was => {
    now = try @now(was)
    if miss_of(truth, was.position, now.position) <= limit { now } else { none }
  })
}

// The tracks that carry on, but aren't kept on their points.
pub fn Step.strays(self, truth: Motion, limit: F64 = 0.5) -> List<Track> {
  kept = @kept(truth, @before, limit)
  @followed().filter(track => not kept.has(track))
}

// The tracks that are said to have left the frame, though they're in plain view in both frames.
pub fn Step.falsely_gone(self, truth: Motion) -> List<Track> {
  in_view = @due(truth, start => @depth(shift(0.0, 0.0), start) >= plain_view)
  in_view.filter(was => @reason_of(was) == Reason.left_frame)
}

// A point is in plain view if it's this many pixels from every border.
const plain_view = 10.0

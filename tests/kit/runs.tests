// Runs a tracker on pictures, and measures how it fared.

import corners { Ending, Motion, Options, Point, Track, Tracker }
import ./pictures { Picture }

// Whether two motions take each corner pixel of a frame to about the same place.
pub fn is_within(found: Motion?, limit: F64, truth: Motion, size: (Int, Int) = (640, 480)) -> Bool {
  motion = found else return false
  (right, bottom) = (F64(size.0 - 1), F64(size.1 - 1))
  [(0.0, 0.0), (right, 0.0), (0.0, bottom), (right, bottom)].all(((x, y)) => {
    (a, b) = (motion.apply(x, y), truth.apply(x, y))
    (a.0 - b.0).hypot(a.1 - b.1) <= limit
  })
}

// What a call of `advance` did.
pub data Step {
  size: (Int, Int),
  before: List<Track>,
  after: List<Track>,
  endings: List<Ending>,
  motion: Motion?,
}

pub fn step(edit tracker: Tracker, picture: Picture) -> Step {
  before = copy tracker.tracks
  endings = tracker.advance(picture.frame())
  size = (picture.width, picture.height)
  Step { size, before, after: tracker.tracks, endings, motion: tracker.motion }
}

pub fn step_between(first: Picture, second: Picture, options: Options = Options {}) -> Step {
  var tracker = Tracker.new(options)
  _ = tracker.advance(first.frame())
  step(edit tracker, second)
}

// The tracks, as they were, that start where the test passes and land at least 10 pixels from every
// border.
pub fn Step.due(self, truth: Motion, is_wanted: fn(Point) -> Bool) -> List<Track> {
  @before.filter(track => {
    (x, y) = truth.apply(track.position.x, track.position.y)
    is_wanted(track.position) and 10.0 <= x <= F64(@size.0 - 11) and 10.0 <= y <= F64(@size.1 - 11)
  })
}

// Those of some tracks that carry on to within half a pixel of their points, as they are now.
pub fn Step.kept(self, truth: Motion, tracks: [Track]) -> List<Track> {
  tracks.filter_map(was => {
    (x, y) = truth.apply(was.position.x, was.position.y)
    now = try @after.first_where(track => track.number == was.number)
    if (now.position.x - x).hypot(now.position.y - y) <= 0.5 { now } else { none }
  })
}

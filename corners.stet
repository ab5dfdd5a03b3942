// Picks distinctive corners in a frame, and follows them through later frames.

pub module

import ./core/area
import ./core/frame
import ./core/motion
import ./core/options as settings
import ./core/score
import ./core/select
import ./core/spacing { Grid }
import ./core/track
import ./core/tracker

pub type Frame = frame.Frame
pub type FrameError = frame.FrameError
pub type Point = frame.Point
pub type Corner = select.Corner
pub type Options = settings.Options

pub type Tracker = tracker.Tracker
pub type Track = track.Track
pub type Ending = track.Ending
pub type Reason = track.Reason
pub type Agreement = track.Agreement
pub type Area = area.Area

pub type Motion = motion.Motion
pub type MotionError = motion.MotionError

// The ranges of the numbers in those.
pub type Side = frame.Side
pub type Coordinate = frame.Coordinate
pub type MinScore = settings.MinScore
pub type Levels = settings.Levels
pub type Distance = settings.Distance
pub type Similarity = settings.Similarity

// Returns a frame's corners, strongest first, and at least `options.min_spacing` apart.
pub fn find(picture: Frame, options: Options = Options {}) -> List<Corner> {
  claim never panics
  claim terminates
  claim every at, corner in result {
    every earlier in result[..at] {
      earlier.position.distance_to(corner.position) >= F64(options.min_spacing)
    }
  }

  claim every corner in result { select.is_off_edges(picture, corner.position) }
  claim select.are_strongest_first(result, picture, options.min_score)
  claim select.the_stronger_wins(result, picture, options.min_score, [], [], options.min_spacing)
  claim select.is_full(
    picture,
    options.min_score,
    [],
    result.map(corner => corner.position),
    options.min_spacing,
  )

  var taken = Grid.new(picture.width, picture.height, options.min_spacing)
  select.fill(picture, options.min_score, [], edit taken)
}

// Returns every pixel's corner score, row by row. Pixels within 3 of the border score 0.
pub fn scores(picture: Frame) -> List<F32> {
  claim never panics
  claim terminates
  claim score.are_scores(result, picture)

  score.all(picture)
}

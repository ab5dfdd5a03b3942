import ./frame { Side }

pub type MinScore = F32 where it > 0.0
pub type Levels = Int where it >= 1
pub type Distance = F64 where it >= 0.0
pub type Similarity = F64 where -1.0 <= it <= 1.0

pub data Options {
  // The least distance in pixels from a new corner to any other corner or track. It sets how many
  // tracks there are, and so how long a frame takes.
  min_spacing: Side = 24,

  // The least score of a new corner. A right angle with a contrast of c gray levels scores
  // c^2 / 16, so the default takes in a contrast of 12. Raise it for noisy video.
  min_score: MinScore = 9.0,

  // How many sizes of each frame are searched, counting the frame itself. Each one about doubles
  // the speed that can be followed. A small frame gets fewer, since no copy is under 16 pixels a
  // side.
  levels: Levels = 5,

  // How near, in pixels, a point has to come to where it started when it's tracked backward.
  max_return_error: Distance = 0.5,

  // The least correlation between the pixels around a point and how they looked in the frame
  // before, and also when its track began, allowing for a roll, a zoom or a change of focus.
  // Lower it for noisy video.
  min_similarity: Similarity = 0.8,

  // How near, in pixels, the scene's motion has to take a track to where it went, for it to agree.
  max_motion_error: Distance = 1.0,
}

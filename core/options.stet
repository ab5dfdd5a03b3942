import ./frame { Side }

pub type MinScore = F32 where it > 0.0

pub data Options {
  // The least distance in pixels from a new corner to any other corner or track. It sets how many
  // tracks there are, and so how long a frame takes.
  min_spacing: Side = 24,

  // The least score of a new corner. A right angle with a contrast of c gray levels scores
  // c^2 / 16, so the default takes in a contrast of 12. Raise it for noisy video.
  min_score: MinScore = 9.0,
}

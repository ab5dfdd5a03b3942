// Picks distinctive corners in a frame, and follows them through later frames.

pub module

import ./core/frame

pub type Coordinate = frame.Coordinate

pub type Side = frame.Side

pub type Frame = frame.Frame
pub type FrameError = frame.FrameError
pub type Point = frame.Point

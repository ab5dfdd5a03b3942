// Times one tracker through a long hand-held shot. Drawing the frames isn't counted. The checksum
// covers every track and ending, so two builds that print the same one gave the same answers.

import corners { Frame, Tracker }
import ./checksum { after_frame }
import ./shot { Shot }

fn main() {
  time(1920, 1080, 600)
  time(3840, 2160, 100)
}

fn time(width: Int, height: Int, frames: Int) {
  video = Shot.new(width, height)
  var pixels = List.filled(width * height, u8(0)), tracker = Tracker.new()
  var spent = 0s, checksum: u64 = 0, live = 0, ended = 0
  for number in 0..frames {
    video.draw(number, edit pixels)

    start = Clock.monotonic()
    endings = tracker.advance(Frame.new(pixels, width, height))
    checksum = after_frame(checksum, endings, tracker.tracks, tracker.motion)
    spent += Clock.monotonic() - start

    live += tracker.tracks.size
    ended += endings.size
  }

  Console.print("{frames} frames of {width} by {height}: {spent}, or {spent / frames} each")
  Console.print(
    "  {live / frames} tracks and {ended / frames} endings a frame, checksum {checksum}"
  )
}

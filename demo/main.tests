import system { FakeLog, FakeStdout }

// The cards' edges are razor sharp, and sampling those between pixels costs up to 0.07 on each
// axis.
test "the camera's move is measured to a tenth of a pixel" {
  video = Film.new(width, height)
  var tracker = Tracker.new()
  _ = tracker.advance(Frame.new(video.shoot(0), width, height))
  expect tracker.motion is none

  for number in 1..6 {
    _ = tracker.advance(Frame.new(video.shoot(number), width, height))
    (was, now) = (film.camera(number - 1), film.camera(number))
    (across, down) = camera_move(tracker.motion else panic("the whole scene moves"))
    expect (across - (now.0 - was.0)).hypot(down - (now.1 - was.1)) < 0.1
  }
}

test "it prints each frame's tracks, and each move" {
  var stdout = FakeStdout.new()
  code = with Console = edit stdout, Log = FakeLog.new() { main() }
  expect code == 0
  expect stdout.out.utf8_lossy().count("the camera moved") == 9
  expect stdout.out.utf8_lossy().count("to steady the frame") == 9
}

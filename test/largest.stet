// Tracks through the widest and the tallest frames that there can be. Far from the origin, a
// rounding or an index that's too narrow would give other answers than it does near it. This
// takes about 5 GB, most of it for the borders of such thin frames.

import corners { Area, Frame, Options, Point, Tracker }

const length = 1 << 24
const breadth = 32

// How far the second copy of the picture is from the first. No coarse copy splits that unevenly.
const apart = length - 256

fn main() {
  for is_wide in [true, false] {
    var tracker = Tracker.new(Options { min_spacing: 9 })
    for shift in [0, 2] {
      pixels = draw(is_wide, shift)
      frame = if is_wide {
        Frame.new(pixels, length, breadth)
      } else {
        Frame.new(pixels, breadth, length)
      }

      check(tracker.advance(frame).is_empty(), "a track ended")
    }

    places = tracker.tracks.map(track => along_and_across(track.position, is_wide))
    near = places.filter(place => place.0 < 256.0)
    far = places.filter(place => place.0 >= 256.0)
    check(near.size == 16 and far.size == 16, "there are {near.size} and {far.size} tracks")
    for at, place in near {
      miss = (far[at].0 - F64(apart) - place.0).hypot(far[at].1 - place.1)
      check(miss < 0.001, "the far copy of a track is {miss} pixels out")
    }

    for track in tracker.tracks {
      (was, now) = (
        along_and_across(track.previous else panic("a track is new"), is_wide),
        along_and_across(track.position, is_wide),
      )
      check((now.0 - was.0 - 2.0).hypot(now.1 - was.1) < 0.05, "a track didn't follow its corner")
      check(track.agreement == :agrees, "a track doesn't agree with the motion")
    }

    // This area starts at the pixel of the first of the far tracks, and has no end.
    nearest = far.min_by(place => place.0) else panic("there are far tracks")
    (first, last) = (nearest.0.to_int_clamped(), Int.max_value())
    (left, top) = if is_wide { (first, 0) } else { (0, first) }
    endings = tracker.set_mask([Area { left, top, right: last, bottom: last }])
    check(
      endings.map(ending => along_and_across(ending.track.position, is_wide)) == far,
      "an area didn't end just the far tracks",
    )
  }
}

// Each end has four bright boxes, and all between is black.
fn draw(is_wide: Bool, shift: Int) -> List<u8> {
  var pixels = List.filled(length * breadth, u8(0))
  for start in [0, apart] {
    for box in 0..4 {
      first = start + 40 + 50 * box + shift
      for along in first..first + 20 {
        for across in 10..22 {
          pixels[if is_wide { across * length + along } else { along * breadth + across }] =
            u8(100 + 40 * box)
        }
      }
    }
  }

  pixels
}

fn along_and_across(point: Point, is_wide: Bool) -> (F64, F64) {
  if is_wide { (point.x, point.y) } else { (point.y, point.x) }
}

fn check(holds: Bool, problem: Text) {
  if not holds { panic("{problem}") }
}

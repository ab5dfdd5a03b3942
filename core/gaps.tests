import ../tests/kit/patterns { in_square }
import ../tests/kit/pictures { draw, noise }
import ./score

fn peaks_of(frame: Frame, min_score: F32) -> List<Peak> {
  clear_peaks(frame, min_score, Grid.new(frame.width, frame.height, 1))
}

// The peaks that score at least `min_score` and aren't in the margin, row by row.
fn plain_peaks(frame: Frame, min_score: F32) -> List<Peak> {
  scores = score.all(frame)
  var found = List<Peak>()
  for y in margin..frame.height - margin {
    for x in margin..frame.width - margin {
      own = scores[y * frame.width + x]
      is_peak = own >= min_score and [y - 1, y, y + 1].all(v => {
        [x - 1, x, x + 1].all(u => scores[v * frame.width + u] <= own)
      })

      if is_peak { found.push(Peak { x: i32(x), y: i32(y), score: own }) }
    }
  }

  found
}

type Length = Int where 1 <= it <= 100

test "peaks agree with a plain search of the scores" (width: Length, height: Length, seed: Int) {
  picture = noise(width + 16, height + 16, seed)
  for min_score in [F32(1), 800.0] {
    expect peaks_of(picture.frame(), min_score) == plain_peaks(picture.frame(), min_score)
  }
}

test "pixels that tie for the top are all peaks, even at exactly the least score" {
  dot = draw(60, 31, (x, y) => 80.0 * in_square(x, y, 19.5, 14.5, 1.0))
  top = score.all(dot.frame())[15 * 60 + 20]
  expect peaks_of(dot.frame(), top).size == 9
  expect peaks_of(dot.frame(), top + 0.01).is_empty()
}

test "a part of a larger picture has its own peaks" (width: Length) {
  whole = noise(130, 30, 1)
  part = Frame.with_stride(whole.pixels[130 - 20 - width..], width + 20, 30, 130)
  expect peaks_of(part, 1.0) == plain_peaks(part, 1.0)
}

// Every pixel of this weave is a peak. The points are at halves of pixels, so distances often tie.
test "just the pixels near a point are left out" (halves: List<(u8, u8)>, spacing: Length) {
  weave = draw(110, 110, (x, y) => 25.0 * (x.floor_mod(5.0) + y.floor_mod(5.0)))
  var taken = Grid.new(110, 110, spacing)
  for (x, y) in halves { taken.add(Point { x: F64(x) / 2.0, y: F64(y) / 2.0 }) }

  every_pixel = plain_peaks(weave.frame(), 1.0)
  expect every_pixel.size == 90 * 90
  expect clear_peaks(weave.frame(), 1.0, taken) == every_pixel.filter(peak => {
    taken.points.all(point => point.distance_to(peak.position()) >= F64(spacing))
  })
}

# corners
A Stet package that picks distinctive corners in a frame and follows them through later frames, for stabilizers and motion tools. It retires the tracks that it loses, says why, and starts new ones wherever there's room.

Add it to your project with `stet add path/to/corners vision/corners`. Then:

```stet
import vision/corners { Frame, Tracker }

// A 64 by 64 picture of a bright square. Real frames are the Y planes of a video.
fn square_at(left: Int) -> List<u8> {
  List.filled_by(64 * 64, i => if left <= i % 64 < left + 30 and 15 <= i / 64 < 45 { 200 } else { 30 })
}

fn main() {
  var tracker = Tracker.new()
  for left in [10, 13, 5] {
    pixels = square_at(left)
    for ending in tracker.advance(Frame.new(pixels, 64, 64)) {
      Console.print("track {ending.track.number} ended: {ending.reason.name}")
    }

    for track in tracker.tracks {
      (x, y) = (track.position.x, track.position.y)
      Console.print("track {track.number} is at {x.to_fixed(1)}, {y.to_fixed(1)}")
    }
  }
}
```

demo/main.stet goes further, and measures how a shaky camera moved. To run it: `stet build demo/main.stet -o tmp/demo && tmp/demo`.

## Calls
| Call | What it does |
|-|-|
| `Frame.new(pixels, width, height)` | Borrows 8-bit gray pixels, row by row. It fails unless there are exactly enough. |
| `Frame.with_stride(pixels, width, height, stride)` | The same, for padded rows or a part of a larger picture. |
| `Tracker.new(options)` | Makes a tracker. The options can be left out. |
| `tracker.advance(frame)` | Takes the next frame, and returns an `Ending { track, reason }` for each track that ended. |
| `tracker.tracks` | The live tracks, oldest first. Each has a `number`, a `position`, its `previous` position (none if it's new) and an `age`. |
| `tracker.stop()` | Ends every live track, as at a cut or the end of a video. The tracker can go on afterward. |
| `corners.find(frame, options)` | Returns one frame's corners, strongest first. |
| `corners.scores(frame)` | Returns every pixel's corner score. |

Positions are in pixels, and (0, 0) is the center of the top left one.

| Option | Default | Meaning |
|-|-|-|
| `min_spacing` | 24 | The least distance from a new corner to any other corner or track. Raise it for fewer tracks. |
| `min_score` | 9.0 | The least score of a new corner. A right angle with a contrast of c scores c²/16. Raise it for noisy video. |
| `levels` | 5 | How many sizes of each frame are searched. Five follow about 50 pixels a frame, and each one more about doubles that. |
| `max_return_error` | 0.5 | How near a point has to come to where it started when it's tracked backward. |
| `min_similarity` | 0.8 | The least correlation between a point's surroundings in one frame and the next. Lower it for noisy video. |

| Reason | The track ended because |
|-|-|
| `left_frame` | the search for it led to within 7.5 pixels of the border, or past it, and it wasn't found nearby |
| `featureless` | its surroundings had too little detail to search for |
| `failed_return` | tracking it backward didn't lead to near where it started |
| `changed` | its best match didn't look like it, as when something covers it |
| `crowded` | it came closer to an older track than half the minimum spacing |
| `resized` | the frames changed size |
| `stopped` | you called `stop` |

## How well it works
The score is Shi and Tomasi's, over 5 by 5 pixels. The search is Lucas and Kanade's, over 16 by 16, and ignores changes in overall brightness. It goes from coarse copies down to fine ones, and also tries every place within 3 pixels. A match that near wins unless one farther off is clearly better.

- A move is typically measured to 0.05 pixels, or 0.1 on razor-sharp edges. Each frame is matched to the one before, so errors add up slowly over a long track.
- When the picture moves by up to 3 pixels along each axis, a track follows its point, with any number of `levels`, so long as the point is at least 10 pixels from every border in both frames. That goes for tiles, bricks and other repeating patterns too, if their look-alikes are at least 16 pixels apart. A line that's one pixel wide looks different after a move by part of a pixel, and now and then that ends a track on it.
- After a larger move over a repeating pattern, two frames can't settle which copy is the right one. A track can end, or jump to another copy of its corner and still track backward. The same can happen beside something that moves over the pattern by about its period. Fit motion with a median or RANSAC.
- After a move that's too long for `levels`, or over a scene that has no coarse detail to go by, most tracks end. Among plain shapes, a few in a hundred can jump to a look-alike instead. Raising `min_similarity` stops most of those.
- `left_frame` can still be given for a point that's in view:
  - if it moved by more than 3 pixels along an axis and the search went astray, as it can over a repeating pattern, near the border, or at a speed too high for `levels`
  - if it no longer looks like itself, as after a cut, under a cover or in heavy noise
  - if it's near the border on a weave so fine that a look-alike is within 3 pixels of where it was
- A point that leaves the frame in a larger move can end for another reason, if the search loses it first. If a look-alike takes its place, its track can jump to that.
- After a cut, a few tracks in a thousand can find a look-alike, and more can among plain or repeating shapes. So call `stop` at cuts that you know of.

The work is spread over all cores, and the answers are the same on any number. `STET_CORES=1` keeps it to one. A tracker holds its last two frames and their coarse copies, which is about 3 bytes a pixel.

These are the times for a frame on four cores of a recent Xeon, with the default options. Without AVX-512 they're about half as long again. bench/main.stet measures them, and bench/handheld.stet times a long hand-held shot. Both are built like the demo.

| Frames | Tracks | `find` | `advance` |
|-|-:|-:|-:|
| 640 × 480 | 280 | 0.7 ms | 0.6 ms |
| 1920 × 1080 | 2,000 | 5 ms | 4 ms |
| 3840 × 2160 | 8,000 | 21 ms | 20 ms |
| 1920 × 1080 of pure noise | 2,300 | 18 ms | 23 ms |
| 1920 × 1080, where every pixel ties for best | 4,000 | 80 ms | 4 ms, after the first |

## What's proved
These hold for any frames and options, in every call that returns.
- A tracker never reuses a track number.
- After each frame, a track that was live is either still live or is reported as ended, once.
- Given a point's two searches, it's judged to have moved only if the backward one came to within `max_return_error` of where it started, and as `failed_return` if it was found ahead and failed that check. That each track gets its own searches and verdict is only tested.
- A new corner is at least `min_spacing` from every other new corner and every live track.
- A new corner is never on a lone straight edge, meaning that the 7 by 7 pixels around it only get brighter along one direction. That covers any angle, contrast, blur or jaggedness.

## What's only tested
- A tracker's tracks and endings are those of the plain version in tests/plain, to the last bit.
- A track stays live only if the backward search came to within `max_return_error` of where it started. One that was found ahead and failed that check ends in the same frame, as `failed_return`.
- Every peak of the score that passes the test for two directions either becomes a corner, or is within `min_spacing` of a corner or a track.
- The scores, their peaks, the coarse copies and the window sums agree with plain versions. That includes their not overflowing.
- Searches, forward and backward, find the right place: tracks stay on their features through shake, roll, zoom, noise and flicker, and on an object that moves by itself. The videos are synthetic.
- On repeating patterns, tracks follow small moves, and a point in plain view that has barely moved isn't said to have left the frame, even while something else goes by.
- Right angles pass the test for two directions, and stripes and noisy edges give no corners.
- Pixels are read and distances are measured rightly, corners come strongest first, and each other reason is given when it should be.

Indexes, and arithmetic outside the vector loops, are checked at run time where they aren't proved.

# corners
This Stet package is for video stabilizers and other tools that need to know how a picture moved. You give it one frame after another. It picks distinctive corners, follows each one as a numbered track, and says how the whole scene moved. When it loses a track, it tells you why, and it starts new ones wherever there's room.

## From frames to tracks and the scene's motion
Add it to your project with `stet add path/to/corners vision/corners`, and put this in src/main.stet:

```stet
import vision/corners { Frame, Motion, Tracker }

const width = 200
const height = 64

// A row of three bright squares. In a real program, a frame is the Y plane of a video.
fn squares_at(left: Int, top: Int) -> List<u8> {
  List.filled_by(width * height, i => {
    (x, y) = (i % width - left, i / width - top)
    if 0 <= x < 150 and x % 60 < 30 and 0 <= y < 30 { 200 } else { 30 }
  })
}

fn pair(x: F64, y: F64) -> Text { "({x.to_fixed(1)}, {y.to_fixed(1)})" }

fn main() {
  var tracker = Tracker.new(), so_far = Motion.new(1.0, 0.0, 0.0, 0.0)
  for number, (left, top) in [(10, 15), (13, 16), (5, 18)] {
    pixels = squares_at(left, top)
    endings = tracker.advance(Frame.new(pixels, width, height))

    Console.print("frame {number} has {tracker.tracks.size} tracks")
    for ending in endings {
      Console.print("  track {ending.track.number} ended: {ending.reason.name}")
    }

    if tracker.tracks.first() is some(oldest) {
      Console.print("  track {oldest.number} is at {pair(oldest.position.x, oldest.position.y)}")
    }

    motion = tracker.motion else continue
    so_far = so_far.then(motion)
    Console.print("  the scene moved by {pair(motion.shift_x, motion.shift_y)}")
  }

  Console.print("in all, it moved by {pair(so_far.shift_x, so_far.shift_y)}")
}
```

`stet run` then prints this:

```text
frame 0 has 12 tracks
  track 1 is at (11.0, 16.0)
frame 1 has 12 tracks
  track 1 is at (14.0, 17.0)
  the scene moved by (3.0, 1.0)
frame 2 has 10 tracks
  track 1 ended: left_frame
  track 7 ended: left_frame
  track 2 is at (33.0, 19.0)
  the scene moved by (-8.0, 2.0)
in all, it moved by (-5.0, 3.0)
```

Positions are in pixels, and (0, 0) is the center of the top left one. demo/main.stet goes further, and works out what would steady a shaky camera. You can run it with `stet build demo/main.stet -o tmp/demo && tmp/demo`.

### What happens in each frame
The rest of this page uses the words that are in italics here.

1. Each track is sought in the new frame, and then backward from there, as a check. Together those are a *try*. A search goes from coarse copies of the frames down to fine ones, and also tests every place within 3 pixels. A match that near wins unless one farther off is clearly better. The method is Lucas and Kanade's, over 16 by 16 pixels, and it makes up for changes of light.
2. What a try finds is compared with the track's *look*, which is a saved copy of the pixels around it. Small errors add up from frame to frame, so in every third frame, a track's first try starts a little nearer to where its look matches best. That slight move is a *pull*.
3. A lost track gets a *second try*, around where the other tracks, or the last frame's motion, say that it went.
4. The scene's *motion* is the zoom, turn and shift that fit the largest group of tracks that move together. A track *agrees* if it moved with the scene. Disagreeing never ends a track.
5. New tracks start at corners. A pixel's *score* says how much the brightness changes in two directions around it. It's Shi and Tomasi's, over 5 by 5 pixels.

## What's proved
These hold for any frames and options, and for the vector code that really runs. They show that the rules are followed, and not that a search finds the right place. Names such as `min_spacing` are options, and names such as `masked` are reasons for ending. Both are listed further down.

Tracks:
- A tracker never reuses a track number.
- After each frame, a track that was live is either still live or is reported as ended, once. One that's still live has its last position as `previous`, and its `age` is one higher. A new one has an `age` of 0.
- A track stays live only if a search back from its new position came to within `max_return_error` of where it was last reported. If its first try fails that check and no other passes it, it ends in that frame as `failed_return`.
- Each try gives what the plain search in core/flow_model.stet would give for that track alone, from just this frame and the one before.
- A track that no try finds ends for its first try's reason. That's `left_frame`, `featureless` or `changed` just when the plain search, `min_similarity` or the track's look calls for it.
- A track that a second try saves has passed every check that a first try has to. One that's found at the first try is never moved by another.
- A track that's found carries on, unless it's `masked` or `crowded`.
- A track's first look is taken where it starts. It keeps that look, at any age, while the pixels around it correlate with it by at least `min_similarity`. Below that it either ends or takes a new look where it is.
- A pull is at most 0.15 pixels along each axis, and at most a third of `max_return_error`.
- A new frame size ends every track as `resized`, and `stop` ends every one as `stopped`.

The motion:
- A motion is only given if at least 8 live tracks agree with it, and they're at least a quarter of those in the frame before, not counting any that `set_mask` ended there. There's none for a first frame or a new size, or after `stop`.
- A live track is said to agree just when the motion takes its previous position to within `max_motion_error` of its new one. It's `unjudged` just when it's new or there's no motion.
- Before `advance` gives no motion for a frame of the same size, or one that under half of the last frame's tracks agree with, it seeks the lost tracks by the last frame's motion, if the tracker still has one.

Corners:
- A new corner is at least `min_spacing` from every other new corner and every live track.
- A new corner is never on a lone straight edge, meaning that the 7 by 7 pixels around it only get brighter along one direction. That covers any angle, contrast or blur, and steps that are a pixel high.
- A new corner is a pixel that qualifies: it's at least 10 pixels from the border, scores at least `min_score` and as high as its eight neighbors, and passes the test for two directions. So a frame under 21 pixels a side has none.
- Every gap is filled. After `find` or `advance`, each pixel that qualifies is a corner, is in an area that you've marked, or is closer than `min_spacing` to a corner or a track.
- `find` gives its corners strongest first, each with its pixel's score, and only leaves one out for a nearby one that's at least as strong.
- Every score is what the formula in core/slopes.stet gives for your pixels, except that `scores` gives 0 for the 3 pixels along each border.
- The distances in the spacing and the backward check are right to 12 digits.

Marked areas:
- No live track is ever in one. The areas are those that `set_mask` was last given, whatever `advance` and `stop` do.
- `set_mask` ends just the tracks that are in its areas, once each and oldest first, as `masked`. It starts none, and the others keep their numbers, positions, ages and looks.
- `set_mask` keeps the motion if enough of the tracks that are left agree with it. Otherwise there's none.

Calls:
- `Frame.new` and `Frame.with_stride` accept just the sizes that fit the bytes, and never panic.
- `Motion.new` accepts just finite numbers with a scale above 0, and every motion has such numbers. `apply` gives what its formula does, and fails just when that isn't finite. None of a motion's calls panics.
- `find`, `scores`, `advance`, `set_mask` and `stop` always return. The one exception is that `advance` would panic at a track number or an `age` past 2^63 - 1.

The proofs take it that a parallel loop gives what a plain one would, that Stet's library and vector instructions do as they say, and that memory doesn't run out. They say nothing about time. Nor would they catch a slip in what the claims share with the code: the thresholds and the 10-pixel margin, `lead_of`, `Retry.accepts`, `Pull.toward`, `spot_of`, `keep_inside`, `tried_shift`, `margin_of`, the arithmetic on a `Pair`, and the helpers that halve or compare a frame's size.

## What's only tested
All of the tests' videos are synthetic.

- Searches find the right place, and a pull leads toward the track's look. Tracks stay on their features through shake, roll, zoom, noise and flicker, and on an object that moves by itself.
- The correlation with a look is worked out rightly. Few tracks go with a cover that slides or fades in slowly, and most outlive a long roll or zoom, or a slow change of focus.
- Tracks follow small moves, and a point that has barely moved, well inside the frame, isn't said to have left it. That's tried on weaves as fine as 2 pixels, and while the light jumps by up to five times.
- A motion is given when it should be, and is that of the largest group, which smaller groups and strays don't skew. With a dashboard marked, it's the real scene's. Chaining and undoing motions give the right ones.
- Lost tracks are sought by the other tracks' motion. Second tries save them after a jolt, on bricks, and in a fast pan behind a still thing, but don't save a hidden one.
- The score's formula comes to within 0.01 of the exact score. Sharp right angles give corners, and stripes and lightly noisy edges don't.
- Of two corners that tie, the upper and then the left one wins. `advance` prefers the stronger corner as `find` does, and numbers new tracks strongest first.
- A tracker's answers are those of the slow, plain version in tests/plain, to the last bit. That has its own version of all that the claims share with the code, but it does share the search for the largest group.
- The built package gives the same answers on 1 to 16 threads, and tracks as well at the far end of the longest frames as at the near one.

## Calls
| Call | What it does |
|-|-|
| `Frame.new(pixels, width, height)` | Borrows 8-bit gray pixels, row by row. It fails unless there are exactly enough. |
| `Frame.with_stride(pixels, width, height, stride)` | Does the same for padded rows, or a part of a larger picture. |
| `Tracker.new(options)` | Makes a tracker. The options can be left out. |
| `tracker.advance(frame)` | Takes the next frame, and returns an `Ending { track, reason }` for each track that ended. |
| `tracker.tracks` | Has the live tracks, oldest first. Each has a `number`, a `position`, its `previous` position (none if it's new), an `age`, and an `agreement` that's `agrees`, `disagrees` or `unjudged`. |
| `tracker.motion` | Has the scene's motion from the frame before, or none. |
| `tracker.set_mask(areas)` | Replaces the areas that tracks stay out of, which `tracker.mask` has, and returns the endings of the tracks that were in them. |
| `tracker.stop()` | Ends every live track, as at a cut or the end of a video. The tracker can go on afterward. |
| `Motion.new(scale, turn, shift_x, shift_y)` | Makes a motion, whose fields have those names. The turn is in radians. |
| `motion.apply(x, y)` | Returns (scale (x cos turn - y sin turn) + shift_x, scale (x sin turn + y cos turn) + shift_y), which can be outside the frame. |
| `motion.then(next)`, `motion.inverse()` | Chain two motions, and undo one. They fail if the answer doesn't fit in a float. |
| `corners.find(frame, options)` | Returns one frame's corners. |
| `corners.scores(frame)` | Returns every pixel's score. |

### Options
Building an `Options` with a number that's out of range panics, so check any that come from a user.

| Option | Default | Range | Meaning |
|-|-|-|-|
| `min_spacing` | 24 | 1 to 2^24 | The least distance from a new corner to any other corner or track. Raise it for fewer tracks, since there's no other cap on them. |
| `min_score` | 9.0 | above 0 | The least score of a new corner. A right angle with a contrast of c scores c²/16. Raise it for noisy video. |
| `levels` | 5 | 1 or more | How many sizes of each frame are searched. Five follow about 50 pixels a frame, and each one more about doubles that. |
| `max_return_error` | 0.5 | 0 or more | How near a point has to come to where it started when it's tracked backward. Below 0.45, it also weakens pulls. |
| `min_similarity` | 0.8 | -1 to 1 | The least correlation of a point's surroundings with the last frame's, and with its look. Lower it for noisy video. |
| `max_motion_error` | 1.0 | 0 or more | How far a track can be from where the motion takes it, and still agree. Raise it for a wide lens. |

No option turns off `crowded`, or just the comparison with a track's look.

### Reasons
| Reason | The track ended because |
|-|-|
| `left_frame` | the search for it led to within 7.5 pixels of the border, or past it, and it wasn't found nearby |
| `featureless` | its surroundings had too little detail to search for |
| `failed_return` | tracking it backward didn't lead to near where it started |
| `changed` | it no longer looks as it did, as when something covers it, or a jump in the light threw the search off |
| `crowded` | it came closer to an older live track than half of `min_spacing` |
| `resized` | the frames changed size |
| `stopped` | you called `stop` |
| `masked` | it was in an area that you marked, or was found in one, even if it was also crowded |

Only the first four lead to a second try.

### Marking areas
If you know where a dashboard, a caption or a person is, mark it, so that it can't be taken for the scene. For a dashboard that fills a frame of 640 by 480 from row 200 down, call `tracker.set_mask([Area { left: 0, top: 190, right: 640, bottom: 480 }])`.

That leaves a margin of 10 pixels. The pixels in an area are still read, so a track within about 8 pixels of the dashboard sees it, and can be dragged or lost. For something that moves in the picture, add as far as it can move before you next mark it.

An area holds a point if left ≤ x < right and top ≤ y < bottom. Areas may overlap, be empty, or reach any distance past the frame. An empty list lifts them all, and tracks start there again in the next frame.

A list takes effect at once. So give a detector's boxes after `advance` for the frame that it saw, and read `tracker.motion` after that. A motion is never fitted again, so if you mark just a part of the thing that gave it, that frame can keep the thing's motion.

## Limits
These were measured on synthetic video, mostly of 640 by 480 with the default options.

### Corners
- A very soft corner doesn't count, whatever `min_score` is. A lone right angle qualifies under a Gaussian blur with a standard deviation of 2.5 pixels, but not of 3. A busy scene that's as soft still gets tracks.
- A straight edge can give corners if it's noisy, interlaced or enlarged without smoothing. So deinterlace video first, and smooth whatever you enlarge. A compressed edge can too. At a JPEG quality of 75, one gave a corner at 1 angle in 19, and at 50 or below, at a fifth to a third of them.

### Tracks
- **Accuracy.** A move is typically measured to 0.05 pixels, or 0.1 on razor-sharp edges, though a rare one is half a pixel off. Pulls only work while the look matches closely, so errors add up once a thing has turned, or in heavy noise. A roll of 50 degrees adds about 2 pixels, and up to 7, and ends about 1 track in 9. A slow change of any kind can end a track.
- **Covers.** A track ends when something slowly covers it, or the shot dissolves into another. It can be dragged a few pixels first, and about 1 in 20 goes over 8. A track that starts where a moving thing's outline crosses the scene can slide along with that crossing.
- **Focus.** Over 40 frames between sharp and a Gaussian blur with a standard deviation of 3 pixels, or a streak that's 12 long, about 1 track in 100 ends. Another 2 slide over 1.5 pixels, and more do in a roll. At a deviation of 5, about 1 in 20 ends, and nearly half slide that far. A streak over detail that's a pixel wide can end a third, and more if the camera rolls.
- **Light.** A change of exposure typically costs under 0.02 pixels, even if the light halves at once, and nearly every track carries on. Through a flicker of any length, even a clipped or banded one, tracks typically stay within 0.3 pixels, and nearly all within 1. The worst case is bands over soft clouds, where 300 frames of a 20% flicker ended 1 track in 6, and slid 1 in 40 over 2 pixels.
- **Small moves.** With any `levels`, a track follows a move of up to 3 pixels along each axis, if it's at least 10 pixels from every border in both frames. That goes for repeating patterns too, if their look-alikes are at least 16 pixels apart. Now and then, a move by part of a pixel ends a track on a line that's one pixel wide.
- **Repeating patterns.** After a larger move, or beside something that moves by about the pattern's period, a track can end, or jump to another copy of its corner.
- **Long moves.** After a move that's too long for `levels`, or over a scene with no coarse detail, most tracks end unless a second try saves them. Among plain shapes, a few in a hundred can jump to a look-alike. Raising `min_similarity` stops most of those, unless the shapes are all the same, as stars are.
- **Leaving the frame.** A point that's in view can end as `left_frame` if its search goes astray in a move of over 3 pixels, or if it no longer looks like itself. One that really leaves can end for another reason, if the search loses it first. If a look-alike takes its place, as on a fine weave, its track jumps to that, or ends as `failed_return` or `changed`.
- **Cuts.** About 1 track in 7 ends as `left_frame`. Up to 1 in 100 finds a look-alike, and more do among plain or repeating shapes. Second tries add up to a quarter to those, and can double them if the frame before had a motion. So call `stop` at cuts that you know of.

### The motion
- **Accuracy.** When the whole scene moves, the motion is typically right to 0.01 pixels at the frame's corners, and to 0.1 on razor-sharp edges. A chain of 100 shaky frames stays within 0.3.
- **Compression** makes a slow pan drift. Over 100 frames at 0.3 pixels each, the chain was up to 0.4 pixels off at a JPEG quality of 75, and up to 2 at 30. In frames of 320 by 240, it was up to 1.2 and 5.4.
- **Two groups that move nearly alike** can't be told apart in two frames. The motion is then somewhere between them, often with a slight zoom or roll, and that adds up in a chain. The table is a best case, for a thing with 20% to 40% of the picture, or 20% in the heavy noise. In a lightly noisy pan of 0.23 pixels a frame, a still caption left a chain of 100 motions 2 pixels off, and marking it cured that.

  | The smaller thing | Tracks are off by | Told apart at best from, in pixels a frame | Not at |
  |-|-:|-:|-:|
  | Stands still, in a clean picture | 0.01 to 0.02 | 0.07 | 0.035 |
  | Stands still, in light noise | 0.04 | 0.1 | |
  | Stands still, over soft clouds in heavy noise | 0.35 | 0.3 | 0.2 |
  | Moves too, in a clean picture | 0.04 | 0.2 | 0.15 |
- **Jolts.** One track that's found is enough to save the others. After a jolt of 50 pixels the motion was right every time, and over fine detail nearly every track in view carried on. At 60 it was right 9 times in 10, at 80 about half the time, and at 100 seldom, except over broad hills. A pan is followed at 120 pixels a frame if it gains up to 20 in each, so long as the scene keeps more tracks in view than any still thing has.
- **Perspective and depth** aren't modeled, so the motion fits one part of the picture, and the tracks elsewhere disagree. A much nearer or farther thing's lost tracks may not be saved if it's over 8 pixels from where the scene would put it. Turning a camera whose lens takes in 60 degrees gives this:

  | Pan, in pixels a frame | 3 | 6 | 10 | 20 | 30 |
  |-|-:|-:|-:|-:|-:|
  | Tracks that agree | all | 3 in 4 | over half | a third | no motion |
  | The motion's miss at a corner | 1 | 2.5 | 4.5 | 10 | |
- **A thing that has most of the tracks** is taken for the scene unless you mark it, even if it's a small one before a blank wall. A still thing that covered 45% of a detailed scene had no effect, even in a jolt of 50 pixels, and one that covered 55% gave the motion. With that lens of 60 degrees, 40% can win in a pan of 10 pixels a frame, and 29% in a pan of 20.
- **A repeating pattern** gives a wrong motion, which all the tracks agree with, once a move is about half the way to the next copy. Tiles of 20 pixels are followed through a move of (8, 8), but (12, 0) is given as (-8, 0). Bricks of 32 by 16 are followed through (12, 0), but (8, 8) can be given as (-8, -8). A cut between two views of one pattern gives a motion too.

### Time and memory
The work is spread over all cores, unless you set `STET_CORES=1`. A tracker holds about 3 bytes for each pixel of a frame, and under 2 KB for each track.

These are the times for a frame on four cores of a recent Xeon. Without AVX-512 they're about half as long again. A frame in which most tracks are lost can take up to four tries for each.

| Frames | Tracks | `find` | `advance` |
|-|-:|-:|-:|
| 640 × 480 | 280 | 0.7 ms | 0.9 ms |
| 1920 × 1080 | 2,000 | 5 ms | 4.5 ms |
| 3840 × 2160 | 8,000 | 21 ms | 21 ms |
| 1920 × 1080 of pure noise | 2,300 | 18 ms | 23 ms |
| 1920 × 1080, where every pixel ties for best | 4,000 | 80 ms | 4 ms, after the first |

Marked areas cost time, so use a few large boxes. On fine detail at 1920 by 1080, one over 60% of the picture makes `advance` take 1.6 to 2.3 times as long. A hundred tiny ones cost little, and a thousand add half. A person's outline that's given as a thousand rows takes 6 to 8 times as long. `set_mask` takes up to 2 ms for a thousand.

## Working on the package
`stet prove` checks the proofs, and `stet test --scripts` runs the tests.

- corners.stet has all that a caller can use, and the code is in core/. Start with tracker.stet. A try goes from there through fate.stet, follow.stet and flow.stet. fit.stet finds the motion, and select.stet picks the corners.
- tests/ has a file for each subject. They draw their pictures and run their trackers with tests/kit.
- test/ has the scripts, which run the example above, the largest frames and the programs in tests/built.
- bench/main.stet measures the times above, and bench/handheld.stet times a long hand-held shot. Both are built like the demo.

# corners
A Stet package that picks distinctive corners in a frame and follows them through later frames, for stabilizers and motion tools. It says how the whole scene moved, and which tracks moved with it. It retires the tracks that it loses, says why, and starts new ones wherever there's room.

Add it to your project with `stet add path/to/corners vision/corners`. Then:

```stet
import vision/corners { Frame, Tracker }

// A 64 by 64 picture of a bright square. Real frames are the Y planes of a video.
fn square_at(left: Int) -> List<u8> {
  List.filled_by(64 * 64, i => if left <= i % 64 < left + 30 and 15 <= i / 64 < 45 { 200 } else { 30 })
}

fn main() {
  var tracker = Tracker.new()
  for left in [10, 13, 5] {
    pixels = square_at(left)
    for ending in tracker.advance(Frame.new(pixels, 64, 64)) {
      Console.print("track {ending.track.number} ended: {ending.reason.name}")
    }

    for track in tracker.tracks {
      (x, y) = (track.position.x, track.position.y)
      Console.print("track {track.number} is at {x.to_fixed(1)}, {y.to_fixed(1)}")
    }
  }
}
```

demo/main.stet goes further, and chains the motions to work out what would steady a shaky camera. To run it: `stet build demo/main.stet -o tmp/demo && tmp/demo`.

## Keeping off a dashboard
A dashboard or a person that fills over half of the picture is taken for the scene. If you know where it is, mark it, and no track will be there:

```stet
import vision/corners { Area, Tracker }

// The dashboard fills a picture of 640 by 480 from row 200 down.
fn tracker_for_car() -> Tracker {
  margin = 10
  var tracker = Tracker.new()
  _ = tracker.set_mask([Area { left: 0, top: 200 - margin, right: 640, bottom: 480 }])
  tracker
}
```

**Leave a margin of 10 pixels** around a dashboard. Only a track's own position counts, and the pixels in an area are still read, so a track within about 8 pixels of the dashboard sees it and can be dragged or lost. For something that moves in the picture, such as a face or a dashboard on a shaky mount, add as far as it can move before you next mark it.

An area holds a point if left ≤ x < right and top ≤ y < bottom. Areas may overlap, be empty, or reach any distance past the frame. Each list replaces the last, and lasts through `stop` and a change of size. An empty one lifts them all, and tracks start there again in the next frame.

A list takes effect at once, so give a detector's boxes after `advance` for the frame that it saw, and handle the endings that `set_mask` returns. If that leaves too few tracks that agree with the frame's motion, there's then none, and every track is `unjudged`. So read `tracker.motion` afterward. A motion is never fitted again, so if you mark just a part of a thing that gave it, and enough of that thing's tracks are left, that frame keeps its motion.

## Calls
| Call | What it does |
|-|-|
| `Frame.new(pixels, width, height)` | Borrows 8-bit gray pixels, row by row. It fails unless there are exactly enough. |
| `Frame.with_stride(pixels, width, height, stride)` | The same, for padded rows or a part of a larger picture. |
| `Tracker.new(options)` | Makes a tracker. The options can be left out. |
| `tracker.advance(frame)` | Takes the next frame, and returns an `Ending { track, reason }` for each track that ended. |
| `tracker.tracks` | The live tracks, oldest first. Each has a `number`, a `position`, its `previous` position (none if it's new), an `age` and an `agreement`. |
| `tracker.motion` | How the scene moved from the frame before, or none. |
| `tracker.set_mask(areas)` | Replaces the areas that tracks stay out of, which `tracker.mask` has. Ends each live track that's in one, and returns those endings, oldest first. |
| `tracker.stop()` | Ends every live track, as at a cut or the end of a video. The tracker can go on afterward. |
| `Motion.new(scale, turn, shift_x, shift_y)` | Makes a motion, whose fields have those names. It fails unless they're finite and the scale is above 0. |
| `motion.apply(x, y)` | Returns where it takes a point, which can be outside the frame. |
| `motion.then(next)`, `motion.inverse()` | Chain two motions, and undo one. These and `apply` fail if the answer doesn't fit in a float. |
| `corners.find(frame, options)` | Returns one frame's corners, strongest first. |
| `corners.scores(frame)` | Returns every pixel's corner score. |

Positions are in pixels, and (0, 0) is the center of the top left one. Frames are 8-bit gray. Deinterlace video first, and smooth whatever you enlarge, or a straight edge can give corners. Strong compression does that too: at a JPEG quality of 50 or below, an edge gave some at a fifth to a third of the angles that were tried, and at 75 it gave none.

A motion takes (x, y) to (scale (x cos turn - y sin turn) + shift_x, scale (x sin turn + y cos turn) + shift_y), with the turn in radians. It's fitted to the largest group of tracks that move together. It's only given if at least 8 live tracks agree with it, and they're at least a quarter of those that were live in the frame before, not counting any that `set_mask` ended there. A track's `agreement` is `agrees` or `disagrees`, or `unjudged` if it's new or there's no motion. Disagreeing never ends a track.

| Option | Default | Meaning |
|-|-|-|
| `min_spacing` | 24 | The least distance from a new corner to any other corner or track. Raise it for fewer tracks, since there's no other cap on them. |
| `min_score` | 9.0 | The least score of a new corner. A right angle with a contrast of c scores c²/16. Raise it for noisy video. |
| `levels` | 5 | How many sizes of each frame are searched. Five follow about 50 pixels a frame, or more in a steady pan, and each one more about doubles that. |
| `max_return_error` | 0.5 | How near a point has to come to where it started when it's tracked backward. Below 0.45, it also weakens the pull that keeps a track from drifting. |
| `min_similarity` | 0.8 | The least correlation between a point's surroundings and how they looked before, both in the last frame and when its track began. Lower it for noisy video. |
| `max_motion_error` | 1.0 | How near the motion has to take a track's previous position to its new one, for it to agree. Raise it for a wide lens. |

| Reason | The track ended because |
|-|-|
| `left_frame` | the search for it led to within 7.5 pixels of the border, or past it, and it wasn't found nearby |
| `featureless` | its surroundings had too little detail to search for |
| `failed_return` | tracking it backward didn't lead to near where it started |
| `changed` | it no longer looks as it did, as when something covers it, or a jump in the light threw the search off |
| `crowded` | it came closer to an older track than half the minimum spacing |
| `resized` | the frames changed size |
| `stopped` | you called `stop` |
| `masked` | it was in an area that you marked, or was found in one, even if it was also crowded |

A track that would end for one of the first four reasons is sought again, around where the other tracks say that it went. If under half of the tracks then agree on a motion, it's sought around where the last frame's motion would take it. It has to be found in the pixels and pass every check, or it ends for the first try's reason.

No option turns off `crowded`, or just the comparison with a track's older look.

## How well it works
The score is Shi and Tomasi's, over 5 by 5 pixels. The search is Lucas and Kanade's, over 16 by 16, and ignores brightness that's added to or taken from all of them alike. Its last steps also make up for a light that scales them all. It goes from coarse copies down to fine ones, and also tries every place within 3 pixels. A match that near wins unless one farther off is clearly better. A tracker doesn't score the pixels that are too near a track to become corners, which changes no answer.

- A move is typically measured to 0.05 pixels, or 0.1 on razor-sharp edges. Each frame is matched to the one before, and a track that slips a quarter of a pixel off the look that it began with is pulled back. That only works while the look still matches closely, so errors add up once a thing has turned, or in heavy noise. A roll adds the most: about 2 pixels over 50 degrees, and up to 7.
- A very soft corner doesn't count, whatever `min_score` is. A lone right angle qualifies under a Gaussian blur with a standard deviation of 2.5 pixels, but not of 3. A busy scene that's as soft still gets tracks.
- A track also has to keep the look that it began with, allowing for a roll, a zoom or a change of focus. So it ends when something slowly covers it, or the shot dissolves into another. It can be dragged a few pixels first, and about 1 in 20 of those that are covered go over 8. A track that starts where a moving thing's outline crosses the scene can slide along with that crossing.
- A track carries on while its surroundings slowly get softer or sharper, alike in all directions or along any one, and whether or not the camera moves. Two frames can't always tell that from a cover, so a few end:
  - Over 40 frames between sharp and a Gaussian blur with a standard deviation of 3 pixels, or a streak that's 12 long, about 1 track in 100 ends. Another 2 in 100 slide over 1.5 pixels from their points, and more do in a roll.
  - At a standard deviation of 5 pixels, about 1 in 20 ends, and nearly half slide that far.
  - The worst case is a streak over detail that's a pixel wide, where up to a third can end, and more if the camera rolls too.
- A slow change of any other kind can end a track. In a roll of 50 degrees, about 1 in 9 ends.
- A change of exposure typically costs under 0.02 pixels, even if it halves the light from one frame to the next, and nearly every track carries on. Through a flicker of any length, tracks typically stay within 0.3 pixels of their corners, and nearly all within 1. That goes for one that's clipped or comes in bands too. The worst case is bands over soft clouds: in 300 frames of a 20% flicker, 1 track in 6 ended, and 1 in 40 slid over 2 pixels.
- When the picture moves by up to 3 pixels along each axis, a track follows its point, with any number of `levels`, so long as the point is at least 10 pixels from every border in both frames. That goes for tiles, bricks and other repeating patterns too, if their look-alikes are at least 16 pixels apart. A line that's one pixel wide looks different after a move by part of a pixel, and now and then that ends a track on it.
- After a larger move over a repeating pattern, two frames can't settle which copy is the right one. A track can end, or jump to another copy of its corner and still track backward. The same can happen beside something that moves over the pattern by about its period.
- After a move that's too long for `levels`, or over a scene that has no coarse detail to go by, most tracks end unless a second try saves them. Among plain shapes, a few in a hundred can jump to a look-alike instead. Raising `min_similarity` stops most of those, unless the shapes are all the same, as stars are.
- Apart from those small moves in plain view, `left_frame` only means that the search led out of view. About 1 track in 7 gets it after a cut. It can be given for a point that's in view, if no second try saves it:
  - if it moved by more than 3 pixels along an axis and the search went astray, as it can over a repeating pattern, near the border, or at a speed too high for `levels`
  - if it no longer looks like itself, as after a cut, under a cover or in heavy noise
- A point that leaves the frame in a larger move can end for another reason, if the search loses it first. If a look-alike takes its place, and the 16 by 16 pixels around it can't tell whether it stayed or left, it's taken to have stayed. Its track then jumps to the look-alike, or ends as `failed_return` or `changed`. So is a point that leaves in a small move, on a weave so fine that a look-alike in plain view is within 3 pixels of where it was.
- After a cut, up to one track in a hundred can find a look-alike, and more can among plain or repeating shapes. Second tries add up to a quarter to those, and can double them if the frame before had a motion. So call `stop` at cuts that you know of.

### The motion and the second try
These were measured on synthetic frames of 640 by 480, with the default options.

- When the whole scene shifts, rolls and zooms, the motion is typically right to 0.01 pixels at the frame's corners, and to 0.1 on razor-sharp edges. Errors add up as motions are chained: 100 shaky frames stay within 0.3.
- **Compression** makes a slow pan drift. Over 100 frames at 0.3 pixels each, the chain was up to 0.4 pixels off at a JPEG quality of 75, and up to 2 at 30. In frames of 320 by 240, a review found up to 1.2 and 5.4.
- **Two groups whose moves differ by about as little as tracks are off** can't be told apart in two frames. The motion is then somewhere between them, often with a slight zoom or roll, and that adds up in a chain. These are the least differences at which a thing with 20% to 40% of the picture had no pull, or 20% in the heavy noise:

  | The smaller thing | Tracks are off by | Told apart at, in pixels a frame | Not at |
  |-|-:|-:|-:|
  | Stands still, in a clean picture | 0.01 to 0.02 | 0.07 | 0.035 |
  | Stands still, in light noise | 0.04 | 0.1 | |
  | Stands still, over soft clouds in heavy noise | 0.35 | 0.3 | 0.2 |
  | Moves too, in a clean picture | 0.04 | 0.2 | 0.15 |
- **Jolts.** One track that's found is enough to save the others. After a jolt of 50 pixels the motion was right every time, and over fine detail nearly every track in view carried on. At 60 it was right 9 times in 10, at 80 about half the time, and at 100 seldom, except on a scene with broad hills. A pan is followed at 120 pixels a frame if it gains up to 20 in each. That holds behind a still thing too, so long as more tracks stay in view on the scene than are on that thing.
- **Perspective and depth** aren't modeled, so the motion fits one part of the picture, and the tracks elsewhere disagree. With a lens that takes in 60 degrees, turning the camera gives this. A thing that's much nearer or farther than the rest disagrees too, and its lost tracks may not be saved if it's over 8 pixels from where the scene would put it.

  | Pan, in pixels a frame | 3 | 6 | 10 | 20 | 30 |
  |-|-:|-:|-:|-:|-:|
  | Tracks that agree | all | 3 in 4 | over half | a third | no motion |
  | The motion's miss at a corner | 1 | 2.5 | 4.5 | 10 | |
- **A thing that fills most of the frame** is taken for the scene, and the real scene's tracks disagree. What counts is tracks and not area, so a small thing before a blank wall is too. A still thing that covered 45% of a detailed scene had no pull, even in a jolt of 50 pixels, and one that covered 55% gave the motion. Under perspective it takes less, since only a part of the scene fits any one motion: with a lens of 60 degrees, a dashboard that covers 40% can win in a pan of 10 pixels a frame, and one that covers 29% in a pan of 20. Marking it with `set_mask` cures that.
- **A pattern that sends most tracks to the wrong copy** gives a wrong motion that they all agree with, and the second try sends the lost ones there too. That starts once a move is about half the way to the next copy. Tiles of 20 pixels are followed through a move of (8, 8), but one of (12, 0) is given as (-8, 0). Bricks of 32 by 16 are followed through (12, 0), but (8, 8) can be given as (-8, -8). A cut between two views of one pattern gives a motion too.

The work is spread over all cores, and the answers are the same on any number. `STET_CORES=1` keeps it to one. A tracker holds its last two frames and their coarse copies, which is about 3 bytes a pixel, and under 2 KB for each track.

These are the times for a frame on four cores of a recent Xeon, with the default options. Without AVX-512 they're about half as long again. bench/main.stet measures them, and bench/handheld.stet times a long hand-held shot. Both are built like the demo. A frame in which most tracks are lost can take up to four searches for each.

| Frames | Tracks | `find` | `advance` |
|-|-:|-:|-:|
| 640 × 480 | 280 | 0.7 ms | 0.9 ms |
| 1920 × 1080 | 2,000 | 5 ms | 4.5 ms |
| 3840 × 2160 | 8,000 | 21 ms | 21 ms |
| 1920 × 1080 of pure noise | 2,300 | 18 ms | 23 ms |
| 1920 × 1080, where every pixel ties for best | 4,000 | 80 ms | 4 ms, after the first |

Areas cost time in two ways. No track is in one, so all of its pixels are scored in every frame, and every area is tried on every track and on every corner that's found. On fine detail at 1920 by 1080, one area over 60% of the picture makes `advance` take 1.6 to 2.3 times as long. A hundred tiny ones cost little, and a thousand add half. A person's outline that's given as a thousand rows takes 6 to 8 times as long, so use a few large boxes. `set_mask` takes up to 2 ms for a thousand.

## What's proved
These hold for any frames and options, and for the vector code that really runs. They show that the rules are followed. That a search finds the right place, that a second try saves any track, and that a motion is given when it should be and is the right one, are only tested.

A *try* is one search for a track in a new frame. The first starts from where the track was, or in every third frame from where it's pulled to, and a second try from where some motion would take it. A track's *look* is a saved copy of the pixels around it.

Tracks:
- A tracker never reuses a track number.
- After each frame, a track that was live is either still live or is reported as ended, once. One that's still live has its last position as `previous`, and its `age` is one higher. A new one has an `age` of 0.
- A track stays live only if a search back from its new position came to within `max_return_error` of its last one. If its first try fails that check and no other passes it, it ends in that frame as `failed_return`.
- A pull is at most 0.15 pixels along each axis, and at most a third of `max_return_error`. The backward check is still to where the track was reported. That a pull leads toward the track's look is only tested.
- The searches use just the frame that `advance` was given, the one before, and their coarse copies.
- Each try gives what the plain search in core/flow_model.stet would give for that track alone. So neither the vector code nor the tracks that are searched with it change the answer.
- A track that no try finds ends for its first try's reason. That's `left_frame`, `featureless` or `changed` just when the plain search, `min_similarity` or the track's look calls for it. That a point with `left_frame` has really left isn't proved.
- A track that a second try saves has passed every check that a first try has to. One that's found at the first try is never moved by another.
- A track that's found ends as `masked` if it's in a marked area, or else as `crowded` if it's closer than half the spacing to an older live track. Otherwise it carries on.
- A track's first look is taken where it starts. It keeps that look, at any age, while the pixels around it correlate with it by at least `min_similarity`. Below that it either ends or takes a new look where it is. Working out that correlation, and telling a roll, a zoom or a change of focus from a cover, are only tested.
- A new frame size ends every track as `resized`, and `stop` ends every one as `stopped`.

Areas:
- No live track is ever in a marked area, after any call.
- `set_mask` ends just the tracks that are in its areas, once each and oldest first, as `masked`. It starts none, and the others keep their numbers, positions, ages and looks.
- The areas are those that `set_mask` was last given, whatever `advance` and `stop` do.
- `set_mask` keeps the motion if enough of the tracks that are left agree with it, counted as below. Otherwise there's none.

The motion:
- A motion is only given if at least 8 live tracks agree with it, and they're at least a quarter of those in the frame before, not counting any that `set_mask` ended there.
- Each live track is said to agree just when the motion takes its previous position to within `max_motion_error` of its new one. It's `unjudged` just when it's new or there's no motion.
- There's none for a first frame or a new size, or after `stop`.
- Before `advance` gives no motion for a frame of the same size, or one that under half of the last frame's tracks agree with, it seeks the lost tracks by the last frame's motion, if the tracker still has one. That they get any other second try is only tested.

Corners:
- A new corner is at least `min_spacing` from every other new corner and every live track.
- A new corner is never on a lone straight edge, meaning that the 7 by 7 pixels around it only get brighter along one direction. That covers any angle, contrast or blur, and steps that are a pixel high. It doesn't cover noise, the comb on a moving edge in interlaced video, or the steps of a picture that was enlarged without smoothing, which can all give corners.
- A new corner is a pixel that qualifies: it's at least 10 pixels from the border, scores at least `min_score` and as high as its eight neighbors, and passes the test for two directions.
- Every gap is filled. After `find` or `advance`, each pixel that qualifies is a corner, is in one of the tracker's marked areas, or is closer than `min_spacing` to a corner or a track.
- `find` gives its corners strongest first, each with its pixel's score, and only leaves one out for a nearby one that's at least as strong.
- Every score is what the formula in core/slopes.stet gives for your pixels, except that `scores` gives 0 for the 3 pixels along each border.
- The distances in the spacing and the backward check are right to 12 digits.

Calls:
- `Frame.new` and `Frame.with_stride` accept just the sizes that fit the bytes, and never panic.
- `Motion.new` accepts just finite numbers with a scale above 0, and every motion has such numbers. `apply` gives what the formula does, and fails just when that isn't finite. None of a motion's calls panics.
- `find`, `scores`, `advance`, `set_mask` and `stop` always return. The one exception is that `advance` would panic at a track number or an `age` past 2^63 - 1, which is checked at run time.

### Where the proofs stop
- They start from valid `Options`. Building one with a number that's out of range panics, so check any that come from a user. `min_spacing` is from 1 to 2^24, `min_score` is above 0, `levels` is at least 1, `min_similarity` is from -1 to 1, and the other two are at least 0.
- The claims share some things with the code, so they wouldn't catch a slip in those: the thresholds and the 10-pixel margin, where a second try starts (`lead_of`) and whether its find is near enough (`Retry.accepts`), `keep_inside`, `tried_shift`, `margin_of`, how a pull is worked out (`Look.pull`), the arithmetic on a `Pair`, and the helpers that halve or compare a frame's size. Those are tested against a plain version of the tracker in tests/plain, which has its own of each.
- They take it that a parallel loop gives what a plain one would, that Stet's library and vector instructions do as they say, and that memory doesn't run out. They say nothing about time.

## What's only tested
- Searches, forward and backward, find the right place: tracks stay on their features through shake, roll, zoom, noise and flicker, and on an object that moves by itself. The videos are synthetic, and "How well it works" gives the limits.
- Tracks stay put through a flicker that's even, deep, clipped, curved or in bands, and through a minute of an even one (test/flicker.sh).
- Few tracks go with a cover that slides or fades in slowly, even after 300 frames, and most outlive a long roll or zoom, or a slow change of focus.
- Tracks follow small moves, and a point in plain view that has barely moved isn't said to have left the frame. That's tried on repeating patterns, down to weaves of 2 pixels, even while something else goes by or the light jumps by up to five times, and on varied scenes in frames down to 21 pixels a side.
- The motion is that of the largest group, even if a smaller one fits its own more closely. Smaller groups and strays have no pull on it, even 0.2 pixels away in a clean picture. Chaining and undoing motions give the right ones.
- Lost tracks are saved after a jolt, on bricks, and in a fast pan behind a still logo or a still third of the picture. A hidden one isn't, even beside a look-alike.
- With a dashboard marked, the motion is the real scene's, and a margin of 10 pixels keeps it from dragging the tracks beside it.
- A tracker's tracks, endings and motions are those of the plain version, to the last bit, with varied options and areas, and on frames up to 1920 by 1080. The two share the search for the largest group.
- The built package gives the same answers on 1 to 16 real threads, on frames up to 3840 by 2160 (test/cores.sh). It tracks as well at the far end of the longest frames as at the near one (test/largest.stet).
- The score's formula, which rounds to 32 bits, comes to within 0.01 of the exact Shi and Tomasi score.
- Sharp right angles pass the test for two directions, and stripes and noisy edges give no corners.
- Of two corners that tie, the upper and then the left one wins. `advance` prefers the stronger corner as `find` does, and numbers new tracks strongest first.

`stet prove` checks the proofs, and `stet test --scripts` runs the tests. Many indexes and sums are still checked at run time as well, though those checks are proved never to fail in the calls above.

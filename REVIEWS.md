# Reviews

## 2027-01-07, at 60df29b
This one looked where the review below didn't: at fast pans, very long shots, flicker, compression and soft pictures. I found two more bugs. The code hasn't changed, so that review's bugs are still open. Every scene was synthetic, and went through a built caller. Sizes, options, gravel and the cover are as they are below, and there are no areas unless they're given.

### Bugs
**1. A fast pan is given as standing still when a third of the picture stays put.**
- **Input:** 30 frames of gravel, counted from 0. Frame k is min(10 k, 100) pixels to the right of the one before. The unmoved cover fills y ≥ 320.
- **Right answer:** a shift of (90, 0) in frame 9, and (100, 0) from then on. README.md says that a pan is followed at 120 pixels a frame if it gains up to 20 in each, and that it takes over half of the picture to be taken for the scene. Of frame 8's 345 tracks, 114 are on the cover, and 194 are on gravel that stays in plain view. With the cover gone, or marked, every frame is right.
- **What it did:** frames 1 to 8 are right. Frames 9 to 29 all give a motion that stands still, so the chain is 2,090 pixels short. In frame 9, 229 tracks end, and the 114 that agree are enough, so nothing warns the caller.
- **Also:** if the pan levels off at 80, the motion flips between 80 and 0, and 10 frames stand still. A subject that the camera follows, as the cover at (160, 80, 480, 400), wins from a pan of 70. At 1920 by 1080, on a collage of cards, a cover from y = 720 wins from a pan of 100. A gentler pan, of up to 50, was always right.

**2. Under a flickering light, tracks crawl off their corners though nothing moves.**
- **Input:** 1,801 frames, or a minute of video. Each even one is `Film.new(640, 480).shoot(0)` from demo/film.stet. Each odd one is the same, with every pixel times 9 / 10, rounded down.
- **Right answer:** each track stays on its corner, by rule 6 in NOTES.md. README.md says that tracks stay on their features through flicker. It allows for errors that add up slowly, and for a pixel or two in a long fade, but here every even frame is the first one, byte for byte. With a steady light, or a flicker that only adds 20 to each pixel, no track moves or ends in 600 frames.
- **What it did:** track 72 starts at (123, 294), and is at (124.0, 286.9) in frame 1800, still live and said to agree. Of the first 280 tracks, 48 are by then live and over 2 pixels off, and 10 are over 5 off. Another 55 have ended as `changed`. The motions chain to within 0.31 pixels, so this hurts a tool that follows points more than a stabilizer.
- **Also:** a light that cycles through 100%, 90% and 80%, with the period that 50 Hz mains has at 30 frames a second, puts 39 tracks over 2 pixels off in 300 frames. With fresh noise in each frame, on soft scenes, the worst were 8 to 18 pixels off within 1,000 frames.

### The last review's bugs reach further than it says
- **Its first can happen with the default options, in noisy video.** I panned soft clouds by 0.8 pixels a frame, in noise with a standard deviation of 6, behind a cover from y = 380 that had no noise, like a caption. The cover had 76 of 283 tracks, and all 20 motions stood still. With it marked, all were right to 0.07. At a deviation of 3 they didn't stand still.
- **Its second can happen at 2 pixels a frame, in a sparse scene.** A square of gravel, 80 a side and starting at (100, 200), moves right over a gray of 128. The cover is a logo at (560, 20, 620, 50), with 4 of the 14 tracks. The first two motions are 2.2 pixels off at a corner of the frame.

### For the owner to decide
- **A soft right angle is never a corner, whatever `min_score` is.** A square of 200 on 30, 60 a side, has 4 corners under a Gaussian blur with a standard deviation of 2.5, and none at 3, even with `min_score` at 0.001. Nor has a lone right angle, at any of 18 angles. That follows from the 17% in NOTES.md, but README.md says that right angles pass. A busy scene that's as soft still gets tracks.
- **A compressed straight edge can give corners,** and README.md doesn't list compression among the causes. With a contrast of 200, in a frame of 96 by 96, JPEG's rounding gave some at 4 angles of 19 at quality 50, and at 7 at quality 30. It gave none at 75 or above.
- **Compression makes a slow pan drift.** Over 100 frames of 320 by 240 at 0.3 pixels each, the chain was 0.5 to 1.2 pixels off at quality 75, and 2.4 to 5.4 at 30. README.md's figures don't cover compressed video.

### What else I tried, and found right
- Adding the package to a new project with `stet add`, and README.md's two examples there. Eight trackers at once, in tasks and in a parallel loop, gave the answers that they give alone.
- Slow pans that were drawn with Lanczos and Gaussian filters, since the tests' scenes blend pixels as the tracker does. Over 100 frames, each chain was within a third of a pixel.
- 2,000 noisy frames of shake, with a roll or a zoom that swings to and fro. Chains stayed within 2 pixels. Tracks drift, as README.md says: typically by 0.3 to 1.6 pixels, and at worst by 7.
- Rolls of up to 10 degrees and zooms from 0.9 to 1.2 in one frame, and jolts of up to 400 pixels with 5 to 8 levels. Each gave the right motion or none, except where gravel itself repeats.
- Dim scenes with `min_score` down to 0.1, and the strictest options on a repeated frame.
- Cuts at 3840 by 2160 with spacings down to 1, and up to 435,000 tracks. The slowest frame took 1.6 seconds.

## 2027-01-07, at 4f3ffbe
I found two bugs, both in the scene's motion, and none in marked areas. Every scene was synthetic, and went through a built caller of the package. Frames are 640 by 480 and options are the defaults, unless they're given. Gravel and the cover are those of tests/scenes.tests, blended between pixels as its `moved` does.

### Bugs
**1. With `max_motion_error` raised for a wide lens, a small still thing is taken for the scene.**
- **Input:** `max_motion_error` is 3, and there are no areas. The camera has a lens of 90 degrees and pans 2 pixels a frame, and the unmoved cover fills y ≥ 380. Above that, pixel (320 + u, 240 + v) of frame k has the gravel at (320 + 320 (u cos a - 320 sin a) / z, 240 + 320 v / z), where a = atan(2 k / 320) and z = 320 cos a + u sin a.
- **Right answer:** frame 1's motion takes the middle about 2.7 pixels right. README.md says that it's fitted to the largest group, and to raise this option for a wide lens. Only 68 of the 340 tracks that carry on are still, and the pan's motion takes all 340 to within 3 pixels. With the default of 1, the pan is given, as 2.5.
- **What it did:** it gave a motion that stands still, to 0.02 pixels, and said that 259 tracks agree. Over 20 frames of that steady pan, 7 stood still and 13 moved by about 2.7, so a stabilizer would add shake.
- **Also:** a cover from y = 420, with 37 of 333 tracks, wins with a lens of 60 degrees, a pan of 8 and the option at 10. At 1920 by 1080, a cover from y = 900 wins with a lens of 90 degrees, a pan of 4 and the option at 5.

**2. In a slow pan, a small still thing adds a zoom or a roll that isn't there.**
- **Input:** frame k, from 0 to 100, is gravel moved by (0.2 k, 0), with the unmoved cover where x < 128. There are no areas.
- **Right answer:** the motions chain to a shift of (20, 0). NOTES.md says that a group whose moves fit a motion closely isn't pulled by other tracks, even ones that are near enough to agree. In frame 1, the 271 of 344 tracks that are clear of the cover fit (0.2, 0) to 0.051 pixels. With the cover gone, or marked, the chain is right to 0.03.
- **What it did:** they chain to a scale of 1.019 and a shift of (10.0, -4.5), which is 11 pixels off at a corner. In frame 1, every track that carries on is said to agree.
- **Also:** a cover where x < 256, at 0.3 pixels a frame, ends 27 pixels off. One where y ≥ 360, at 0.2, ends with a roll of 1 degree, and 10 pixels off. At 0.5 pixels a frame, each is within 0.5.

### For the owner to decide
README.md or NOTES.md names each of these gaps, or a part of it. I tried them, and they could hurt a user.
- **A pan over tiles is given backward.** On tiles of 20 pixels, moves of 2, 4, 6, 8, 12 and 14 come out as 2, 4, 6, 8, -8 and -6, although the last frame's motion points to the right copy. After a lone move of 12, all 412 tracks agree with the -8.
- **Perspective lets a dashboard win with well under half of the picture.** With a lens of 60 degrees and the default options, one that covers 40% gives the motion in a pan of 10, and one that covers 29% does in a pan of 20. README.md warns only of one that fills over half.
- **`set_mask` can leave the motion of the thing that was marked.** After frame 1 of the areas ticket's case 5, the area (0, 190, 320, 480) leaves the dashboard's motion, with 94 tracks that agree and 141 that don't. The next frame's is right. This bears on the first open question in NOTES.md.
- **Still points are said to have left the frame when they're hidden.** A black frame after gravel ends 129 of 347 tracks as `left_frame`. README.md allows that for a point that no longer looks like itself, but rule 8 in NOTES.md says "never".
- **A straight edge can give corners,** which SPEC.md rules out for an edge alone. In a frame of 100 by 100, I got up to 5 on an interlaced one, up to 5 on one enlarged four times without smoothing, and 1 at 4 angles of 19 in noise with a standard deviation of 5.
- **Areas can cost more time than README.md says.** On gravel at 1920 by 1080, `advance` takes 4 ms with none, and 9 ms with one over the lower 60%. With a person's outline given as 1,000 areas of a row each, it takes 33 ms, where README.md says that a thousand add about 8.

### What else I tried, and found right
- 3,000 random runs of `set_mask`, `advance` and `stop`, on 11 scenes from 21 by 21 up, with sides of areas out to the ends of an Int, spacings from 1 to 2^24, and 1 to 99 levels. No track was in an area or went missing, and each one in plain view followed its small move or was masked.
- Jolts of up to 50 pixels beside a marked dashboard. No motion was wrong. With just 110 rows left unmarked, two vertical jolts of 30 and 40 gave none.
- Still and creeping scenes of up to 1,000 noisy frames, a cut, a flash, a sudden blur, and covers on repeating patterns. A few tracks went to a look-alike or to a cover's outline, much as README.md warns.
- Sharpened edges, thin lines and right angles, at every 5 degrees.
- Padded rows, changes of size down to 1 by 1, frames of 2^24 by 21 and 21 by 2^24, a frame where every pixel ties, and the extremes of the options. Nothing panicked, and no call took a second.

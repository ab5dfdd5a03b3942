# Reviews

## 2027-01-07, at 4f3ffbe
I found two bugs, both in the scene's motion, and none in marked areas. Every scene was synthetic, and went through a built caller of the package. Frames are 640 by 480 and options are the defaults, unless they're given. Gravel and the cover are those of tests/scenes.tests, blended between pixels as its `moved` does.

### Bugs
**1. With `max_motion_error` raised for a wide lens, a small still thing is taken for the scene.**
- **Input:** `max_motion_error` is 3, and there are no areas. The camera has a lens of 90 degrees and pans 2 pixels a frame, and the unmoved cover fills y ≥ 380. Above that, pixel (320 + u, 240 + v) of frame k has the gravel at (320 + 320 (u cos a - 320 sin a) / z, 240 + 320 v / z), where a = atan(2 k / 320) and z = 320 cos a + u sin a.
- **Right answer:** frame 1's motion takes the middle about 2.7 pixels right. README.md says that it's fitted to the largest group, and to raise this option for a wide lens. Only 68 of the 340 tracks that carry on are still, and the pan's motion takes all 340 to within 3 pixels. With the default of 1, the pan is given, as 2.5.
- **What it did:** it gave a motion that stands still, to 0.02 pixels, and said that 259 tracks agree. Over 20 frames of that steady pan, 7 stood still and 13 moved by about 2.7, so a stabilizer would add shake.
- **Also:** a cover from y = 420, with 37 of 333 tracks, wins with a lens of 60 degrees, a pan of 8 and the option at 10. At 1920 by 1080, a cover from y = 900 wins with a lens of 90 degrees, a pan of 4 and the option at 5.

**2. In a slow pan, a small still thing adds a zoom or a roll that isn't there.**
- **Input:** frame k, from 0 to 100, is gravel moved by (0.2 k, 0), with the unmoved cover where x < 128. There are no areas.
- **Right answer:** the motions chain to a shift of (20, 0). NOTES.md says that a group whose moves fit a motion closely isn't pulled by other tracks, even ones that are near enough to agree. In frame 1, the 271 of 344 tracks that are clear of the cover fit (0.2, 0) to 0.051 pixels. With the cover gone, or marked, the chain is right to 0.03.
- **What it did:** they chain to a scale of 1.019 and a shift of (10.0, -4.5), which is 11 pixels off at a corner. In frame 1, every track that carries on is said to agree.
- **Also:** a cover where x < 256, at 0.3 pixels a frame, ends 27 pixels off. One where y ≥ 360, at 0.2, ends with a roll of 1 degree, and 10 pixels off. At 0.5 pixels a frame, each is within 0.5.

### For the owner to decide
README.md or NOTES.md names each of these gaps, or a part of it. I tried them, and they could hurt a user.
- **A pan over tiles is given backward.** On tiles of 20 pixels, moves of 2, 4, 6, 8, 12 and 14 come out as 2, 4, 6, 8, -8 and -6, although the last frame's motion points to the right copy. After a lone move of 12, all 412 tracks agree with the -8.
- **Perspective lets a dashboard win with well under half of the picture.** With a lens of 60 degrees and the default options, one that covers 40% gives the motion in a pan of 10, and one that covers 29% does in a pan of 20. README.md warns only of one that fills over half.
- **`set_mask` can leave the motion of the thing that was marked.** After frame 1 of the areas ticket's case 5, the area (0, 190, 320, 480) leaves the dashboard's motion, with 94 tracks that agree and 141 that don't. The next frame's is right. This bears on the first open question in NOTES.md.
- **Still points are said to have left the frame when they're hidden.** A black frame after gravel ends 129 of 347 tracks as `left_frame`. README.md allows that for a point that no longer looks like itself, but rule 8 in NOTES.md says "never".
- **A straight edge can give corners,** which SPEC.md rules out for an edge alone. In a frame of 100 by 100, I got up to 5 on an interlaced one, up to 5 on one enlarged four times without smoothing, and 1 at 4 angles of 19 in noise with a standard deviation of 5.
- **Areas can cost more time than README.md says.** On gravel at 1920 by 1080, `advance` takes 4 ms with none, and 9 ms with one over the lower 60%. With a person's outline given as 1,000 areas of a row each, it takes 33 ms, where README.md says that a thousand add about 8.

### What else I tried, and found right
- 3,000 random runs of `set_mask`, `advance` and `stop`, on 11 scenes from 21 by 21 up, with sides of areas out to the ends of an Int, spacings from 1 to 2^24, and 1 to 99 levels. No track was in an area or went missing, and each one in plain view followed its small move or was masked.
- Jolts of up to 50 pixels beside a marked dashboard. No motion was wrong. With just 110 rows left unmarked, two vertical jolts of 30 and 40 gave none.
- Still and creeping scenes of up to 1,000 noisy frames, a cut, a flash, a sudden blur, and covers on repeating patterns. A few tracks went to a look-alike or to a cover's outline, much as README.md warns.
- Sharpened edges, thin lines and right angles, at every 5 degrees.
- Padded rows, changes of size down to 1 by 1, frames of 2^24 by 21 and 21 by 2^24, a frame where every pixel ties, and the extremes of the options. Nothing panicked, and no call took a second.

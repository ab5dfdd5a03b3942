# Notes

## Open questions
- Rule 6 can fail after a move that's too long for the search, even where nothing repeats. The search then never sees the true match, and a look-alike that it finds can pass both checks. On a mosaic of flat 7-pixel blocks, about 1 track in 100 does that in moves of up to 48 pixels with five levels, and about 3 in 100 with fewer. A `min_similarity` of 0.95 stops over nine in ten of those, but ends more tracks in noise, and doesn't help among stars or other dots that are all the same. Is 0.8 the right default?
- Rule 6 pulls against long tracks. A track ends once it has lost the look that it began with, so that a slow cover can't carry it off. About 1 covered track in 20 is still dragged over 8 pixels, while a roll of 50 degrees ends 1 track in 5, and a slow loss of focus can end all of those on fine detail. `min_similarity` sets the balance. Should that check have an option of its own, so that a caller can turn it off?
- A point may have barely moved, or may have left the frame while a look-alike took its place. Where the 16 by 16 pixels around it can't tell, it's taken to have stayed, since rule 8 has to hold. Its track then jumps or ends as `failed_return`, and not as `left_frame`. Is that the right way round?
- Outside rule 8, `left_frame` only means that a search led out of view, and it can be given for a point in the very middle. About 1 track in 7 gets it after a cut, and about 1 in 30 on a page of print that moves by 8 pixels. Should it need evidence that the point really left? Some that did would then get another reason.
- Rule 5 is taken to be about a clean edge. One that moves in interlaced video is a comb, and one that's enlarged three times without smoothing is a staircase. Both give corners at over a third of all angles. Is it enough that callers deinterlace and smooth first?
- The search allows for a change of brightness, but not of contrast, so halving the exposure in one frame can end nearly half of the tracks. Is it worth a slower search to follow those?
- "Barely moved" is taken as up to 3 pixels along each axis, and "in plain view" as at least 10 pixels from every border in both frames.
- SPEC.md says that every pixel is scored. `scores` does that, but a tracker skips the pixels that are too near a track to become corners, which changes no answer. Is that all right?
- SPEC.md gives no pixel format. Frames are 8-bit gray, such as the Y plane of a video.
- SPEC.md doesn't say how near is "near where it started", or what the minimum spacing is. Both are options.
- SPEC.md only speaks of retiring lost points. A track that comes closer to an older one than half the spacing is retired too, since a long zoom out would otherwise pile up tracks without end. Should a caller be able to turn that off?
- SPEC.md gives no most tracks, so there's none, and the spacing alone sets their number. With a cap, a busy area could use it up and leave an empty one unfilled.

## Rules that must always hold
1. A track number is never reused.
2. No track just disappears. Each one ends once, and I'm told why.
3. A point that fails to track backward to near where it started is retired in that frame.
4. A new corner keeps the minimum spacing from every other new corner and every live track.
5. A straight edge alone never qualifies as a corner, at any angle, contrast or blur.
6. A track stays on the thing that it started on, wherever that can be told from its look-alikes.
7. An empty area gets a track as soon as it has a corner.
8. A point in plain view that has barely moved is never said to have left the frame.

## Other rules
- A frame's sides are from 1 to 2^24 pixels.
- A new corner is at least 10 pixels from every border, so a frame under 21 pixels a side has none.
- A new corner is at a whole pixel, which is one or two pixels inside the tip of a sharp one.
- A corner's weaker direction needs over 17% of the stronger one's energy. So a shallow bend doesn't qualify, and nor does a faint edge that meets a much stronger one.
- Of two corners that are too close, the stronger wins, and in a tie the upper and then the left one. A live track always wins over a new corner.
- Of look-alikes that are all within 3 pixels of where a point was, its track tends to take the nearest.
- A point that a search leads out of view ends as `changed`, and not as `left_frame`, if the best correlation within 4 pixels is at least 0.7, within 3 pixels and in view, unless what's there clearly came from somewhere else.
- A track that has lost its older look carries on, and takes a new one, if a turn or a zoom brings its correlation at least halfway from `min_similarity` to 1.
- Each tracker numbers its tracks from 1, and a tracker can't be copied.
- An ending holds the track as it was in the last frame in which it was live.
- A new track may start in the frame in which another ended at the same place. It has a new number.
- No coarse copy is under 16 pixels a side, so a small frame gets fewer levels than `levels` asks for.

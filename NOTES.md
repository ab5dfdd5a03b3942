# Notes

## Open questions
- Does every small move have to be measured to half a pixel? A generated test in tests/staying_on.tests asks that, and a rare input gets 0.55, though its track stays within 0.4 pixels of its point. That input is the next test in the file. Mending it would change answers, so it's left as it is.

## Rules that must always hold
1. A track number is never reused.
2. No track just disappears. Each one ends once, and I'm told why.
3. A track only carries on if it tracks backward, from where it's reported, to near where it started. One that fails that at every try is retired in that frame.
4. A new corner keeps the minimum spacing from every other new corner and every live track.
5. A straight edge alone never qualifies as a corner, at any angle, contrast or blur.
6. A track stays on the thing that it started on, however old it is and however the light flickers, wherever that can be told from its look-alikes.
7. An empty part of a frame gets a track as soon as it has a corner that isn't in a marked area.
8. A point in plain view that has barely moved, and isn't hidden, is never said to have left the frame. "Barely moved" is up to 3 pixels along each axis, and "in plain view" is at least 10 pixels from every border in both frames.
9. A motion is only given when enough live tracks really agree with it, and a track is said to agree just when it does. "Enough" is at least 8, and at least a quarter of those that were live in the frame before, not counting any that new areas ended there.
10. No live track is ever in an area that I've marked.
11. The motion is that of the largest group of tracks that move together. A smaller group that can be told from it neither replaces it nor skews it.

## Other rules
These are the ones that neither SPEC.md nor README.md gives. README.md explains their words.

Corners:
- A new corner is at a whole pixel, which is one or two pixels inside the tip of a sharp one.
- A corner's weaker direction needs over 17% of the stronger one's energy. So a shallow bend doesn't qualify, and nor does a faint edge that meets a much stronger one.
- A pixel just outside a marked area isn't a corner if its neighbor inside scores higher.
- A new track may start in the frame in which another ended at the same place.

Searches:
- No coarse copy is under 16 pixels a side, so a small frame gets fewer levels than `levels` asks for.
- Of look-alikes that are all within 3 pixels of where a point was, its track tends to take the nearest.
- A point that a search leads out of view ends as `changed`, and not as `left_frame`, if it may have barely moved and stayed in plain view. That's when the best of those places is beside a peak of the correlation that's at least 0.7, unless what's there clearly came from somewhere else.
- A search makes up for a change of contrast only if the brightness around the point has changed by the same ratio, to within 40%, and then by no more than the square of that ratio.

Looks:
- A track is only pulled along an axis on which it has slipped over a quarter of a pixel, and only if the correlation with its look is three quarters of the way from `min_similarity` to 1. A pull counts as part of the track's move.
- A track that no longer matches its look carries on, with a new one, just when the correlation can be brought far enough from `min_similarity` toward 1. A turn or a zoom has to bring it halfway. Blurring the sharper of the two looks, with or without a slight turn or zoom, has to bring it four fifths of the way, or nine tenths once both are blurred along a streak.

Second tries:
- A lost track is first sought by the motion of the largest group of those that were found, to within 1 pixel, whatever `max_motion_error` is. If 512 or more were found, that goes by a sample of them. If under half of the last frame's tracks then agree on a motion, it's also sought by the motion that most of the other found tracks share, if at least 3 do. The last frame's motion comes after those.
- A second try's find only counts if it's within 8 pixels of where it was expected, or of where the motion that most of that try's finds share would take it, if at least 3 do. A lone find that's farther off is too often a look-alike (rule 6).
- A track that's found, but is in a marked area or crowded, gets no further try. It helps to say where the lost tracks went, but has no part in the motion.

The motion:
- An earlier frame's motion is never given in place of this frame's.
- A group takes in the tracks that miss its motion by up to three times their typical miss, or by 0.03 pixels, but never by more than `max_motion_error`. Other tracks have no effect on its motion, even ones that are near enough to agree with it. When two groups are compared, each also counts the tracks that it fits to a quarter of a pixel, and a track only counts for the one that fits it better.
- Chaining two motions adds their turns, and doesn't wrap the sum.

Calls:
- A frame's sides are from 1 to 2^24 pixels.
- Each tracker numbers its tracks from 1, and a tracker can't be copied.
- An ending holds the track as it was in the last frame in which it was live.

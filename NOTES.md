# Notes

## Open questions
None.

## Rules that must always hold
1. A track number is never reused.
2. No track just disappears. Each one ends once, and I'm told why.
3. A track only carries on if it tracks backward, from where it's reported, to near where it started. One that fails that at every try is retired in that frame.
4. A new corner keeps the minimum spacing from every other new corner and every live track.
5. A straight edge alone never qualifies as a corner, at any angle, contrast or blur.
6. A track stays on the thing that it started on, however old it is and however the light flickers, wherever that can be told from its look-alikes.
7. An empty part of a frame gets a track as soon as it has a corner that isn't in a marked area.
8. A point in plain view that has barely moved, and isn't hidden, is never said to have left the frame. "Barely moved" is up to 3 pixels along each axis, and "in plain view" is at least 10 pixels from every border in both frames.
9. A motion is only given when enough live tracks really agree with it, and a track is said to agree just when it does. "Enough" is at least 8, and at least a quarter of those that were live in the frame before, not counting any that new areas ended there.
10. No live track is ever in an area that I've marked.
11. The motion is that of the largest group of tracks that move together. A smaller group that can be told from it neither replaces it nor pulls it.

## Other rules
- A frame's sides are from 1 to 2^24 pixels.
- A new corner is at least 10 pixels from every border, so a frame under 21 pixels a side has none.
- A new corner is at a whole pixel, which is one or two pixels inside the tip of a sharp one.
- A corner's weaker direction needs over 17% of the stronger one's energy. So a shallow bend doesn't qualify, and nor does a faint edge that meets a much stronger one.
- Of two corners that are too close, the stronger wins, and in a tie the upper and then the left one. A live track always wins over a new corner.
- Of look-alikes that are all within 3 pixels of where a point was, its track tends to take the nearest.
- A point that a search leads out of view ends as `changed`, and not as `left_frame`, if it may have barely moved and stayed in plain view. That's when the best of those places is beside a peak of the correlation that's at least 0.7, unless what's there clearly came from somewhere else.
- A search makes up for a change of contrast only if the brightness around the point has changed by the same ratio, to within 40%, and then by no more than the square of that ratio.
- A track that has slipped over a quarter of a pixel along an axis from where its look matches best is pulled back at its first try in every third frame, and that counts as part of its move. The pull is at most 0.15 pixels along each axis, and a third of `max_return_error`. There's none unless the correlation with the look is three quarters of the way from `min_similarity` to 1.
- A track that has lost its older look carries on, and takes a new one, if a turn or a zoom brings its correlation at least halfway from `min_similarity` to 1.
- It also does if blurring the sharper of the two looks, with or without a slight turn or zoom, brings it four fifths of the way, or nine tenths once both are blurred along a streak. Otherwise a track never gets a new look.
- Each tracker numbers its tracks from 1, and a tracker can't be copied.
- An ending holds the track as it was in the last frame in which it was live.
- A new track may start in the frame in which another ended at the same place. It has a new number.
- No coarse copy is under 16 pixels a side, so a small frame gets fewer levels than `levels` asks for.
- An earlier frame's motion is never given in place of this frame's.
- A group takes in the tracks that miss its motion by up to three times their typical miss, or by 0.03 pixels, but never by more than `max_motion_error`. Other tracks don't pull it, even ones that are near enough to agree with it.
- When two groups are compared, each also counts the tracks that it fits to a quarter of a pixel, and a track only counts for the one that fits it better.
- A track that's found at the first try stays where it was found, unless an older saved track crowds it.
- A lost track is first sought by the motion of the largest group of those that were found, to within 1 pixel, whatever `max_motion_error` is. If 512 or more were found, that goes by a sample of them. If under half of the last frame's tracks then agree on a motion, it's also sought by the motion that most of the other found tracks share, if at least 3 do. The last frame's motion comes last, if under half still agree.
- A second try's find only counts if it's within 8 pixels of where it was expected, or of where the motion that most of that try's finds share would take it, if at least 3 do. A lone find that's farther off is too often a look-alike (rule 6).
- Chaining two motions adds their turns, and doesn't wrap the sum.
- If `set_mask` leaves too few tracks that agree with the motion (rule 9), the motion is withdrawn and isn't fitted again, and every track is `unjudged`. The next frame doesn't seek lost tracks by it. Otherwise the motion stays as it was.
- A track that's found in a marked area gets no further try. Like a crowded one, it helps to say where the lost tracks went, but has no part in the motion.
- A pixel just outside a marked area isn't a corner if its neighbor inside scores higher.

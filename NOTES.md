# Notes

## Open questions
- SPEC.md gives no pixel format. Frames are 8-bit gray, such as the Y plane of a video.
- SPEC.md doesn't say how near is "near where it started", or what the minimum spacing is. Both are options.

## Rules that must always hold
1. A track number is never reused.
2. No track just disappears. Each one ends once, and I'm told why.
3. A point that fails to track backward to near where it started is retired in that frame.
4. A new corner keeps the minimum spacing from every other new corner and every live track.
5. A straight edge alone never qualifies as a corner, at any angle, contrast or blur.
6. A track stays on the thing that it started on.
7. An empty area gets a track as soon as it has a corner.

# Notes

## Open questions about the spec
- SPEC.md says that treating a vertex on a level as just above it means that no segment has zero
  length and none is emitted twice. That rule alone gives neither. A peak exactly on a level gives
  each triangle around it a segment from the peak to the peak, and a ridge exactly on a level is
  drawn by the triangles on both sides. So the program keeps the rule, and also leaves out the
  peak's segments and draws the ridge once. Should a peak on a level be marked in some other way?
- SPEC.md doesn't say how plain the two methods should be when they're timed. Both are tuned, and
  naive slicing gains far more from vector instructions, so at 160 levels the speedup is about 1x
  where the plain versions give about 12x. Should `bench` be able to time the plain ones too?
- SPEC.md has every run slice every triangle at every level, so one mistyped or "no data" height can
  turn a second's run into minutes, and it's contoured like any other. Should `trace` warn of a
  height far from the rest, or have a way to run the sweep alone?
- A last line needn't have a line ending, so a survey that's cut off within its last height is read
  with a wrong height there, and no warning. Should such a line be refused?

## Rules that must always hold
1. The sweep and naive slicing give the same segments. If they ever differ, the run fails.
2. A vertex exactly on a level counts as just above it.
3. No segment has zero length, and none is written twice.
4. A triangle gives at most one segment for each level, and it lies where the triangle is at that
   height.
5. At each level, the sweep's active set is exactly the triangles whose height range spans it. Each
   patch of triangles is sorted and swept by itself, and has its own part of that set.
6. The triangles use every surveyed point, and cover the site with no gap and no overlap.
7. Naive slicing tests every triangle at every level.

## Other rules
- Since a vertex on a level is above it, a plateau on a level is outlined, and a valley floor or a
  pit on a level draws nothing.
- The surface fills the points' convex hull. Fewer than three points, or points all on one line, are
  refused.
- A point that's repeated counts once. Two heights for one place are refused, naming both lines.
- Blank lines and `#` comments are skipped, and so is an `x,y,z` heading that's before the first
  point. Any other line that isn't three whole numbers is refused.
- The order of the input's lines doesn't change the output, and nor does the number of cores.
- Segments aren't joined into lines, and a segment's direction means nothing.
- Coordinates are rounded to the nearest 10^-n mm, with trailing zeros dropped. n is the least for
  which 10^n is at least the square of the greatest rise along a cut edge, so steeper surveys get
  more decimals, up to 17.
- If the two methods differ, no segments and no report are written.
- If a level would have the same segment twice, the run stops before that level is written. Lower
  levels may have been written by then.

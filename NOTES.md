# Notes

## Open questions about the spec
None.

## Rules that must always hold
1. The sweep and naive slicing give the same segments. If they ever differ, the run fails.
2. A vertex exactly on a level counts as just above it.
3. No segment has zero length, none is written twice, and all three formats draw the same ones. That
   holds with any `--decimals N`, which never gets a survey refused or writes more than N decimals.
   When it takes digits away, two segments of one level meet only at an end of both.
4. A triangle gives at most one exact segment for each level, and it lies where the triangle is at
   that height. Every point that's written is a point of such a segment, rounded once.
5. At each level, the sweep's active set is exactly the triangles whose height range spans it. Each
   patch of triangles is sorted and swept by itself, and has its own part of that set.
6. The triangles use every surveyed point, and cover the site with no gap and no overlap.
7. Naive slicing tests every triangle at every level.
8. When segments are joined, every segment is in exactly one line, exactly once, and a line has no
   step that isn't a segment.
9. Every line has lower ground on its right. Unless it's a ridge, it's closed or has both ends on
   the site's edge.
10. No output depends on the input's order or the number of cores.
11. Each time in a report is the median of exactly `--rounds` rounds, however long they take.

## Other rules
- In the `segments` format, a segment's direction means nothing.
- A run uses the least number of decimals, n, for which 10^n is at least the square of the greatest
  rise along a cut edge, so steeper surveys get more, up to 17. Every format spells a coordinate the
  same way, with no trailing zeros.
- If the two methods differ, no segments and no report are written.
- If a level would have the same segment twice, the run stops before that level is written. Lower
  levels may have been written by then.

Joining, for the `lines` and `dxf` formats:
- Only segments of one level join, at shared ends. Every end is kept, even along a straight run.
- A ridge segment has lower ground on both sides, so one along the site's edge isn't a ridge. Every
  other segment runs with the lower ground on its right.
- A line that arrives at a point by such a segment looks at the other segments there, ridges aside,
  and picks the one that's exactly the sharpest right turn. If that runs away from the point, the
  line follows it. Otherwise, or if there's none, the line ends.
- Ridge segments make lines of their own. Two join only where no third segment, of either kind,
  meets them.
- A line that ends where it began is closed, even a ridge that other segments meet there.
- A closed line might start at any of its points, and a ridge might run either way. It's written the
  way whose list of points comes first, comparing point by point, by x and then y, as numbers.
- Lines go from the lowest level up, and within a level by that same comparison.

Rounding, beyond what README.md says under "Fewer decimals":
- A segment is cut at the ends of the level's exact segments, even of one that's left out. Its
  pieces take its place, in order along it, among the rows or in its line. They keep its direction,
  and a ridge's pieces are ridges.
- A line carries on past a piece that has no length. A line that's left out gets no number, and an
  open line whose ends round to one point is closed.
- Where pieces round to the same two ends, those that run opposite ways cancel in pairs, ridges
  aside. A line that reaches one of a pair carries on from the end of the other.
- At most one of those pieces is left over, and it's drawn. If none is, they're a strip with no
  width, which counts as high ground only if it has lower ground on both sides.
- When such pieces are drawn once, `segments` keeps the first of their rows. The other formats keep
  the first among the exact lines, of those that run the way of any that's left over.
- A line that's parted or joined goes where its first step was among the exact lines, and starts
  there. The ridges that follow one another along an exact line make one line.

# Notes

## Open questions about the spec
- SPEC.md says that treating a vertex on a level as just above it means that no segment has zero
  length and none is emitted twice. That rule alone gives neither. A peak exactly on a level gives
  each triangle around it a segment from the peak to the peak, and a ridge exactly on a level is
  drawn by the triangles on both sides. So the program keeps the rule, and also leaves out the
  peak's segments and draws the ridge once. Should a peak on a level be marked in some other way?

## Rules that must always hold
1. The sweep and naive slicing give the same segments. If they ever differ, the run fails.
2. A vertex exactly on a level counts as just above it.
3. No segment has zero length, and none is written twice.
4. A triangle gives at most one segment for each level, and it lies where the triangle is at that
   height.
5. At each level, the sweep's active set is exactly the triangles whose height range spans it.
6. The triangles use every surveyed point, and cover the site with no gap and no overlap.

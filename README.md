# contours

Turns scattered spot heights into contour segments. It triangulates the points (Delaunay, in exact
arithmetic), and extracts the contours twice: by slicing every triangle at every level, and by a
sweep over the triangles sorted by their lowest vertex. It times both, and fails if they differ.
All lengths are millimetres.

    stet build -o tmp/contours

## Tracing a survey

    printf '0 0 0\n4000 0 0\n4000 4000 0\n0 4000 0\n2000 2000 1000\n' > tmp/pyramid.txt
    tmp/contours trace tmp/pyramid.txt --interval 500

Each input line is `x y z` or `x,y,z` in whole millimetres. With no file, it reads standard input.
Contours are at the multiples of the interval. The segments go to standard output, from the lowest
level up, and the times and the speedup go to standard error.

    level,x1,y1,x2,y2
    500,1000,1000,1000,3000
    500,1000,1000,3000,1000
    500,1000,3000,3000,3000
    500,3000,1000,3000,3000

The exit code is 1 if the two methods differ, and 2 for a bad option, a bad survey or a failed read
or write. A site may be up to 1,000 km across, with heights within 100 km of zero. It uses every
core. On four, a survey of 2,000,000 points and 1,900,000 segments takes about 0.3 s and 110 MB.
Memory grows by about 45 bytes a point and 7 bytes a segment, and a level's segments take about 150
bytes each while it's being written.

## Timing

    tmp/contours bench
    tmp/contours bench --points 1000000 --interval 5000 --interval 1000 --interval 100

`bench` races the two on made-up hills, for each point count at each interval. A time is the median
of `--rounds` rounds (5 by default, in `trace` too). A round of `trace` is one call of each method,
while `bench` warms up first and repeats a short call, so its figures are steadier.

Both methods work on patches of up to 8,192 triangles, on every core, and name each segment by its
level and its triangle. The sweep's time includes its sort. Neither's includes the triangulation, or
working out the segments' ends, which is done once, for the output. One run of the second command
gave:

       points  triangles  interval  levels   segments  naive ms  sweep ms  speedup
    1,000,000  1,999,958     5,000       8     36,229     0.433     0.439    0.99x
    1,000,000  1,999,958     1,000      41    179,878     0.811     0.760    1.07x
    1,000,000  1,999,958       100     412  1,798,590     5.127     4.294    1.19x

Naive slicing tests 64 triangles at a time with vector instructions, so it keeps up with the sweep
until there are hundreds of levels. At 1,560 levels on 2,000,000 points, the sweep is about twice as
fast. It loses when there are few levels and most triangles cross one, since it has to sort.

## What's proved

Of the code that runs:

- Slicing a triangle gives one segment for each level that passes through its inside, and one for a
  top edge along a level if it's marked to draw that edge. It gives no others. Every segment that's
  written comes from this slicing, but choosing which triangles to slice is only tested.
- Both ends of a segment are exactly on the triangle's edges at that height, and they're different
  places, so no segment has zero length.
- The levels are all the multiples of the interval above a given lowest height, up to a given
  highest one.
- Given the greatest rise along a cut edge, the precision that's chosen is fine enough that rounding
  keeps different coordinates different. Finding that rise, and writing the digits, are only tested.

src/plain/ has a plain version of each part, which the program doesn't run and the tests compare it
with. Of those, for any triangles, at any interval:

- The plain sweep gives the same segments as plain naive slicing, each as many times.
- At each level, its active set is exactly the triangles whose lowest vertex is below the level and
  whose highest is at or above it.

## What's only tested

- That the fast sweep and fast naive slicing give the plain ones' segments. Each run also checks
  that they agree with each other.
- That the fast sweep's active set is exactly the triangles that span the level.
- That the comparison which each run makes passes just when both have the same segments.
- That the triangles are Delaunay, use every point, and cover the site with no gap or overlap, and
  that they're the plain version's, whatever the size of the blocks that the cores share out.
- That no segment is written twice. This rests on the triangulation, and on marking just one
  triangle to draw a ridge. It's tested against a model on grids with many vertices on a level, and
  on a survey of 250,000 points.
- Reading the survey, finding its lowest and highest points, ordering and writing the rows, and the
  report. The whole output is checked against the plain program's on up to 2,000,000 points.

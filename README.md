# contours

Turns scattered spot heights into contour segments. It triangulates the points (Delaunay, in exact
arithmetic), and extracts the contours twice: by slicing every triangle at every level, and by a
sweep over the triangles sorted by their lowest vertex. It times both, and fails if they differ.
All lengths are millimetres.

    stet build -o tmp/contours

## Tracing a survey

    printf '0 0 0\n4000 0 0\n4000 4000 0\n0 4000 0\n2000 2000 1000\n' > tmp/pyramid.txt
    tmp/contours trace tmp/pyramid.txt --interval 500

Each input line is `x y z` or `x,y,z` in whole millimetres. With no file, it reads standard input.
Contours are at the multiples of the interval. The segments go to standard output, from the lowest
level up, and the times and the speedup go to standard error.

    level,x1,y1,x2,y2
    500,1000,1000,1000,3000
    500,1000,1000,3000,1000
    500,1000,3000,3000,3000
    500,3000,1000,3000,3000

The exit code is 1 if the two methods differ, and 2 for a bad option, a bad survey or a failed read
or write. A site may be up to 1,000 km across, with heights within 100 km of zero. Memory peaks at
about 250 bytes a point and 120 bytes a segment.

## Timing

    tmp/contours bench
    tmp/contours bench --points 1000000 --interval 5000 --interval 1000 --interval 100

`bench` races the two on made-up hills, for each point count at each interval. A time is the median
of `--rounds` rounds (5 by default, in `trace` too). The sweep's includes its sort, and neither
includes the triangulation. One run of the second command gave:

       points  triangles  interval  levels   segments  naive ms  sweep ms  speedup
    1,000,000  1,999,958     5,000       8     36,229    86.114    17.277    4.98x
    1,000,000  1,999,958     1,000      41    179,878   413.460    30.182   13.70x
    1,000,000  1,999,958       100     412  1,798,590  3552.971   175.079   20.29x

The sweep can lose when there are few levels and most triangles cross one, since it has to sort.

## What's proved

For any triangles, at any interval:

- The sweep gives the same segments as naive slicing, each as many times.
- At each level, the sweep's active set is exactly the triangles whose lowest vertex is below the
  level and whose highest is at or above it.
- A triangle gives one segment for each level that passes through its inside, and one for a top
  edge along a level if it's marked to draw that edge. It gives no others.
- Both ends of a segment are exactly on the triangle's edges at that height, and they're different
  places, so no segment has zero length.
- The levels are all the multiples of the interval above a given lowest height, up to a given
  highest one.
- The precision chosen for the output is fine enough that rounding keeps different coordinates
  different.
- The comparison that each run makes passes just when both lists have the same segments.

## What's only tested

- That the triangles are Delaunay, use every point, and cover the site with no gap or overlap.
- That no segment is written twice. This rests on the triangulation, and on marking just one
  triangle to draw a ridge. It's tested against a model on grids with many vertices on a level, and
  on a survey of 250,000 points.
- Reading the survey, finding its lowest and highest points, writing the digits, and the report.

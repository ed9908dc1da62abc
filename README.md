# contours

Turns scattered spot heights into contours, as loose segments or as lines for CAD. It triangulates
the points (Delaunay, in exact arithmetic), and extracts the contours twice: by slicing every
triangle at every level, and by a sweep over the triangles sorted by their lowest vertex. It times
both, and fails if they differ. All lengths are millimetres.

    stet build -o tmp/contours

## Tracing a survey

    printf '0 0 0\n4000 0 0\n4000 4000 0\n0 4000 0\n2000 2000 1000\n' > tmp/pyramid.txt
    tmp/contours trace tmp/pyramid.txt --interval 500

Each input line is `x y z` or `x,y,z` in whole millimetres. With no file, it reads standard input.
Contours are at the multiples of the interval. The segments go to standard output, from the lowest
level up, and the times and the speedup go to standard error.

    level,x1,y1,x2,y2
    500,1000,1000,1000,3000
    500,1000,1000,3000,1000
    500,1000,3000,3000,3000
    500,3000,1000,3000,3000

The last line needs no line ending, so a survey that's cut off within its last height goes
unnoticed, and is read with a wrong height there.

The exit code is 1 if the two methods differ or a segment would be written twice, and 2 for a bad
option, a bad survey or a failed read or write, even of the report. If standard output is a pipe
that closes early, as with `| head`, the run ends quietly with 141.

A site may be up to 1,000 km across, with heights within 100 km of zero. It uses every core. On
four, a survey of 2,000,000 points and 1,900,000 segments takes about 0.3 s and 110 MB. Memory grows
by about 45 bytes a point, 7 bytes a segment and 50 bytes a level, and a level's segments take about
160 bytes each while it's being written. Points that lie along a ring or a few lines take about 200
bytes each.

Naive slicing's time grows with the triangles times the levels, so one wild height makes a run slow.
A height of 100 km among 2,000,000 points takes 30 to 60 s at an interval of 250, or a fifth of that
with `--rounds 1`.

## Lines, and DXF for CAD

`--format` is `segments` (the default), `lines` or `dxf`. The last two write the same segments,
joined into lines that have the lower ground on their right, so they go anticlockwise round a hill.
Exact lines may touch at a saddle, and never cross. A ridge that's exactly on a level is a line of
its own. NOTES.md has the exact rules, and the order of the lines.

    tmp/contours trace tmp/pyramid.txt --interval 500 --format lines

Each point has a row. Lines are numbered from 1 through the whole output, and a closed line repeats
its first point last. With no contours, there's just the heading.

    level,line,x,y
    500,1,1000,1000
    500,1,3000,1000
    500,1,3000,3000
    500,1,1000,3000
    500,1,1000,1000

DXF has a polyline for each line, at its level's height:

    tmp/contours trace tmp/pyramid.txt --interval 100 --format dxf --index 500 > tmp/pyramid.dxf

Each item below goes on its own line, unpadded, and ends with a line feed.

- First: `0 SECTION 2 ENTITIES`
- For each line: `0 POLYLINE 8 LAYER 66 1 10 0 20 0 30 LEVEL 70 CLOSED`, then for each point
  `0 VERTEX 8 LAYER 10 X 20 Y 30 LEVEL`, then `0 SEQEND`
- Last: `0 ENDSEC 0 EOF`

CLOSED is 1 or 0, and here a closed line doesn't repeat its first point. LAYER is `CONTOUR`, but
with `--index MM` it's `INDEX` at the multiples of MM, zero and negative ones too. `--index` is
refused unless the format is `dxf` and MM is a positive multiple of the interval. The file doesn't
name its unit, so import it as millimetres.

Either format takes about 0.3 s for 2,000,000 points on hills. Each level is joined on one core, so
with 4,000,000 segments on a single level it takes about 2 s and 600 MB.

## Fewer decimals

By default, x and y have enough decimals to keep all places apart. `--decimals N`, from 0 to 17,
rounds them to N decimals of a millimetre, in any format. They're rounded once, from the exact
position, and a half goes east or north. It never adds digits, so if the run would use N or fewer
anyway, nothing changes.

    printf '0 0 499\n3102 0 530\n0 24999 524\n' | tmp/contours trace -i 500 --decimals 1

That writes 100.0645… as 100.1, and 999.96 as 1000:

    level,x1,y1,x2,y2
    500,100.1,0,0,1000

Joining and order still come from the exact positions, and every format draws the same segments. Any
survey that can be traced without the option can be traced with it.

- If any point of a segment rounds to the same place as an end of any segment of its level, the
  segment is drawn through that place, in pieces. This is known as snap rounding.
- A piece whose ends round to one point isn't written, and nor is a line that does.
- A strip of high ground that rounds to no width is drawn once, as a ridge. A strip of low ground
  isn't drawn, however long it is. Lines close up around the strip, which can part one in two, or
  join two into one.

So two segments of one level meet only at an end of both. **Contours of different levels may still
touch or cross.** NOTES.md has the exact rules.

On 2,000,000 points of hills, a run takes about 1.5 times as long with the option, or about twice as
long at an interval that gives 18,000,000 segments. With millions of segments on a single level, it
takes about twice the time and up to twice the memory. If rounding also cuts nearly all of those in
two, as where a million lines leave one saddle, `segments` takes three or four times as long.

## Timing

    tmp/contours bench
    tmp/contours bench --points 1000000 --interval 5000 --interval 1000 --interval 100

`bench` races the two on made-up hills, for each point count at each interval. A time is the median
of `--rounds` rounds (5 by default, in `trace` too). Both commands warm the methods up first, so
that neither pays for going first. A round of `trace` is one call of each method, while `bench`
repeats a short call, so its figures are steadier.

**A time under 1 ms is too short to trust** from one run of `trace`. Its speedup can be out by half,
and under 0.1 ms by a factor of three, which may name the wrong winner. Use `--rounds 101` there, or
take the median of several runs. Longer times vary too, so a speedup from 0.8x to 1.2x is a tie.

Both methods work on patches of up to 8,192 triangles, on every core, and name each segment by its
level and its triangle. The sweep's time includes its sort. Neither's includes the triangulation, or
working out the segments' ends, which is done once, for the output. One run of the second command
gave:

       points  triangles  interval  levels   segments  naive ms  sweep ms  speedup
    1,000,000  1,999,958     5,000       8     36,229     0.433     0.439    0.99x
    1,000,000  1,999,958     1,000      41    179,878     0.811     0.760    1.07x
    1,000,000  1,999,958       100     412  1,798,590     5.127     4.294    1.19x

Naive slicing tests 64 triangles at a time with vector instructions, so it keeps up with the sweep
until there are hundreds of levels. At 1,560 levels on 2,000,000 points, the sweep is about twice as
fast. It loses when there are few levels and most triangles cross one, since it has to sort.

## What's proved

All of this is about the code that runs. The proofs about contours take the triangles as given, in
their patches of up to 8,192. For `segments`, they reach the text of one level's rows. For `lines`
and `dxf`, they stop before the text, so what those two formats write is only tested.

Finding the segments (src/slicing/agreement.stet puts the first two together):

- The sweep gives naive slicing's segments, for any triangles at any interval, and neither panics.
- Each finds a triangle once at each multiple of the interval where slicing that triangle's own
  points gives a segment, and at no other height. So packing the heights and choosing the levels
  can't lose a segment from both.
- In a patch, naive slicing passes over no level, even one outside the patch's heights. At each, it
  makes one test for every 64 triangles.
- At each level within a patch's heights, the sweep's active set is exactly the patch's triangles
  whose lowest vertex is below the level and whose highest is at or above it, each of them once.
- Slicing a triangle gives one segment for each level that passes through its inside, and one for a
  top edge along a level if it's marked to draw that edge. It gives no others. Which triangle gets
  that mark is only tested.
- Both ends of a segment are exactly on the triangle's edges at that height, and they're different
  places, so no segment has zero length.

Writing them:

- A row of `segments` has its segment's level, and each end's coordinates rounded once to the run's
  number of decimals, with a half going up. src/writing/spelling.stet says how a number is written. That
  each segment which is to be drawn gets a row is only tested.
- Unless `--decimals` takes digits away, there are enough decimals that two different x's, or two
  different y's, are never written the same. That there are no more than the steepest cut edge calls
  for, and that `--decimals N` gives at most N, is only tested.

When `--decimals` takes digits away, segments are first cut into pieces, and each row or step is a
piece. A piece is proved to keep its segment's level, but where the cuts go is only tested. These
hold for each level that's written:

- No row of `segments` has zero length, and no two of a level have the same ends, either way round.
  For the steps of `lines` and `dxf`, that's only tested.
- A piece is only chosen to be left out if it rounds to no length, or to the same ends as another.
  Of those with the same ends, at most one is chosen to be drawn. Whether one is, and which, is only
  tested.
- Each piece that's chosen to be drawn is assigned to exactly one line, once, and no other is.
  That the line's points then follow those pieces, end to end, is only tested.

Joining them, before any rounding:

- When a segment is given its direction, its triangle's corners that are below the level are on its
  right, and the others aren't.
- Each of a level's segments is in exactly one line, exactly once, and a line has no other steps.
- A line takes each segment in that direction, unless the segment is marked as a ridge. Finding the
  ridges is only tested.
- A line is closed just when it ends where it began.

Reading the survey:

- No input can make an index or a sum go out of range in src/reading/survey.stet or src/reading/survey_lines.stet.
  That leaves out simple counters, the sort in src/triangulating/ordering.stet, and nine assumptions that are
  checked as it runs. The tightest of those, that a batch of lines has fewer than 65,536 points, is
  tested.
- Parsing a line takes no memory beyond the line itself, however long it is.

Each time in a report is worked out from exactly as many rounds as `--rounds` asks for. That it's
their median is only tested.

A run that succeeds has lost nothing that it wrote to standard error.

src/plain/ has a plain version of each part, which the program doesn't run and the tests compare it
with. The plain sweep is proved to give plain naive slicing's segments too.

## What's checked on every run

- No exact segment is written twice. That rests on the triangulation, so each level's segments are
  checked before they're rounded, in every format. The check is proved to fail just when two of them
  have the same ends, either way round. That it never fails on a real survey is only tested.
- The two methods agree. The comparison is proved to pass just when both found the same segments,
  equally often. That a difference gives exit code 1, with nothing written, is tested.
- A triangle that's sliced has an area.
- Where pieces round to the same two ends, at most one is left after opposite pairs cancel. That
  this never stops a run, so that no survey is refused for its decimals, is only tested.
- The precision is fine enough for each point of a line, unless `--decimals` takes digits away.

## What's only tested

- That the triangles are Delaunay, use every point, and cover the site with no gap or overlap, and
  that they're the plain version's, whatever the size of the blocks that the cores share out.
- That each triangle is put in just one patch.
- That some triangle draws each ridge that's on a level. It's tested against a model on grids with
  many vertices on a level.
- That the survey's lines are read as the right points, or refused for the right reason.
- Gathering each level's segments from the patches, putting the rows in order, handing the site's
  corner to the code that writes them, and the report. The whole output is checked against the plain
  program's on up to 2,000,000 points.
- Which segments join, where a line starts, which way a ridge runs, and the order of the lines.
  They're compared with the plain version's on small surveys with many saddles and ridges.
- That a line which isn't a ridge is closed, or has both ends on the site's edge.
- Handing each level's segments to the join, each line's level, and the text of the `lines` and
  `dxf` formats. On up to 2,000,000 points, both are checked to have just the segments that
  `segments` writes.
- With `--decimals`, that the three formats draw the same segments, that two segments of a level
  meet only at an end of both, and that a line which isn't a ridge keeps its direction, and is
  closed or ends where exact lines do. The pieces and the rows of `segments` are compared with the
  plain version's on small, crowded surveys. slow/rounded.sh checks them on 2,000,000 points.
- That the output doesn't depend on the input's order or the number of cores.
- That each method is given its own time, and that a slow start isn't counted in it. On 900 points,
  the median of 101 runs is checked to name the same winner at 1, 5 and 101 rounds.

Nothing checks that `naive.contours` doesn't skip a whole patch that no level cuts, since that would
change only its time.

## Finding your way in the code

src/main.stet is the command line. A survey goes through these folders of src/ in turn.

| Folder | What it does | Start at |
|-|-|-|
| reading/ | It turns a survey's text into points. | survey.stet |
| triangulating/ | It joins the points into triangles. | mesh.stet |
| slicing/ | It finds each level's segments, by both methods. | naive.stet and sweep.stet |
| timing/ | It runs the two methods, compares them and times them. | race.stet |
| joining/ | It joins a level's segments into lines. | joining.stet |
| rounding/ | It does what `--decimals` asks to a level. | rounding.stet |
| writing/ | It writes CSV and DXF. | segment_csv.stet and line_output.stet |

# contours

This program turns a surveyor's scattered spot heights into contours for a site plan. It writes them
as CSV, or as DXF for CAD. All lengths are millimetres.

It joins the surveyed points into triangles (a Delaunay triangulation, in exact arithmetic), and
takes the ground to slope evenly within each one. A *level* is a height at which a contour is drawn,
and a *segment* is the straight stretch of contour where a level crosses one triangle.

It finds the segments twice. *Naive slicing* tries every triangle at every level. The *sweep* sorts
the triangles by their lowest corner, and tries only those that the rising level has reached and not
yet passed. The program times both methods, and fails if they differ.

## Tracing a survey

These commands build the program, make a survey of a pyramid, and trace it.

    stet build -o tmp/contours
    printf '0 0 0\n4000 0 0\n4000 4000 0\n0 4000 0\n2000 2000 1000\n' > tmp/pyramid.txt
    tmp/contours trace tmp/pyramid.txt --interval 500

The levels are the multiples of the interval. Each segment gets a row on standard output, from the
lowest level up.

    level,x1,y1,x2,y2
    500,1000,1000,1000,3000
    500,1000,1000,3000,1000
    500,1000,3000,3000,3000
    500,3000,1000,3000,3000

The two methods' times and the sweep's speedup go to standard error. If no file is named, the survey
is read from standard input.

The exit code is 1 if the two methods differ or a segment would be written twice. It's 2 for a bad
option, a bad survey or a failed read or write, even of the report. If standard output is a pipe
that closes early, as with `| head`, the run ends quietly with 141.

## What a survey file may hold

Each point has a line of its own, with its x, y and z in whole millimetres. East is +x, and north is
+y. The three numbers are separated by commas, or else by spaces or tabs. The file may also hold:

- blank lines, and comments, which run from a `#` to the end of their line;
- the heading `x,y,z` or `x y z`, in capitals or not, so long as it's before the first point;
- the byte order mark and the CR LF line endings that a spreadsheet writes;
- the same point more than once, which counts as one.

Any other line is refused, and the message gives its number. Two heights for one place are refused
too, naming both lines. A site may be up to 1,000 km across, with heights within 100 km of zero, and
it needs three points that aren't on one line.

The last line needs no line ending, so a survey that's cut off within its last height goes
unnoticed, and is read with a wrong height there. A wild height, such as a code for "no data", is
taken as ground if it's within the limit.

## Where contours are drawn

**Contours fill the points' convex hull, even over ground that wasn't surveyed.** The hull is the
outline that a string would make if it were pulled tight round all the points. So an L-shaped site
gets contours across its empty corner, and nothing tells those from the rest.

A point that's exactly on a level counts as just above it. So a plateau on a level is outlined, and
a ridge on a level is drawn once. A peak, a pit or a valley floor on a level draws nothing.

## Lines, and DXF for CAD

`--format` is `segments` (the default), `lines` or `dxf`. The last two write the same segments,
joined into lines that have the lower ground on their right, so they go anticlockwise round a hill.
Exact lines may touch at a saddle, and never cross. A ridge that's exactly on a level is a line of
its own. NOTES.md has the exact rules, and the order of the lines.

    tmp/contours trace tmp/pyramid.txt --interval 500 --format lines

Each point has a row. Lines are numbered from 1 through the whole output, and a closed line repeats
its first point last. With no contours, there's just the heading.

    level,line,x,y
    500,1,1000,1000
    500,1,3000,1000
    500,1,3000,3000
    500,1,1000,3000
    500,1,1000,1000

DXF has a polyline for each line, at its level's height.

    tmp/contours trace tmp/pyramid.txt --interval 100 --format dxf --index 500 > tmp/pyramid.dxf

Each item below goes on its own line, unpadded, and ends with a line feed.

- First: `0 SECTION 2 ENTITIES`
- For each line: `0 POLYLINE 8 LAYER 66 1 10 0 20 0 30 LEVEL 70 CLOSED`, then for each point
  `0 VERTEX 8 LAYER 10 X 20 Y 30 LEVEL`, then `0 SEQEND`
- Last: `0 ENDSEC 0 EOF`

CLOSED is 1 or 0, and here a closed line doesn't repeat its first point. LAYER is `CONTOUR`, but
with `--index MM` it's `INDEX` at the multiples of MM, zero and negative ones too. `--index` is
refused unless the format is `dxf` and MM is a positive multiple of the interval. The file doesn't
name its unit, so import it as millimetres.

## Fewer decimals

By default, x and y have enough decimals to keep all places apart. `--decimals N`, from 0 to 17,
rounds them to N decimals of a millimetre, in any format. They're rounded once, from the exact
position, and a half goes east or north. It never adds digits, so if the run would use N or fewer
anyway, nothing changes.

    printf '0 0 499\n3102 0 530\n0 24999 524\n' | tmp/contours trace -i 500 --decimals 1

That writes 100.0645… as 100.1, and 999.96 as 1000:

    level,x1,y1,x2,y2
    500,100.1,0,0,1000

Joining and order still come from the exact positions, and every format draws the same segments. Any
survey that can be traced without the option can be traced with it.

- If any point of a segment rounds to the same point as an end of any segment of its level, the
  segment is drawn through that point, in pieces. This is known as snap rounding.
- A piece whose ends round to one point isn't written, and nor is a line that does.
- A strip of high ground that rounds to no width is drawn once, as a ridge. A strip of low ground
  isn't drawn, however long it is. Lines close up around the strip, which can part one in two, or
  join two into one.

So two segments of one level meet only at an end of both. **Contours of different levels may still
touch or cross.** NOTES.md has the exact rules.

## Timing the two methods

    tmp/contours bench
    tmp/contours bench --points 1000000 --interval 5000 --interval 1000 --interval 100

`bench` races the two on made-up hills, for each point count at each interval. A time is the median
of `--rounds` rounds (5 by default, in `trace` too). Both commands warm the methods up first, so
that neither pays for going first. A round of `trace` is one call of each method, while `bench`
repeats a short call, so its figures are steadier.

Both methods use every core, and only find which triangles each level crosses. The sweep's time
includes its sort. Neither's includes the triangulation, or working out the segments' ends, which is
done once, for the output.

**A time under 1 ms is too short to trust** from one run of `trace`. Its speedup can be out by half,
and under 0.1 ms by a factor of three, which may name the wrong winner. Use `--rounds 101` there, or
take the median of several runs. Longer times vary too, so a speedup from 0.8x to 1.2x is a tie.

## How long it takes, and how much memory

The program uses every core. These figures are for 2,000,000 points on four cores.

| Survey | Options | It takes about |
|-|-|-|
| Hills, with 1,900,000 segments | any format | 0.3 s and 110 MB |
| The same hills | `--decimals` | 1.5 times as long |
| Hills, with 18,000,000 segments | `--decimals` | twice as long as without it |
| 4,000,000 segments on one level | `lines` or `dxf` | 2 s and 600 MB |
| Millions of segments on one level | `--decimals` | twice the time, and up to twice the memory |
| A million lines leaving one saddle | `segments` with `--decimals` | three or four times as long |
| Hills, with one height of 100 km | `--interval 250` | 30 to 60 s |

One crowded level is slow because each level is joined on one core, and the saddle is slower still
because rounding cuts nearly all of its segments in two. Naive slicing's time grows with the
triangles times the levels, which is why one wild height makes a run slow. With `--rounds 1`, that
run takes a fifth as long.

Memory grows by about 45 bytes a point, 7 bytes a segment and 50 bytes a level, and a level's
segments take about 160 bytes each while it's being written. Points that lie along a ring or a few
lines take about 200 bytes each.

One run of the second `bench` command above gave these times for the two methods alone.

       points  triangles  interval  levels   segments  naive ms  sweep ms  speedup
    1,000,000  1,999,958     5,000       8     36,229     0.433     0.439    0.99x
    1,000,000  1,999,958     1,000      41    179,878     0.811     0.760    1.07x
    1,000,000  1,999,958       100     412  1,798,590     5.127     4.294    1.19x

Naive slicing tests 64 triangles at a time with vector instructions, so it keeps up with the sweep
until there are hundreds of levels. At 1,560 levels on 2,000,000 points, the sweep is about twice as
fast. It loses when there are few levels and most triangles cross one, since it has to sort.

## What's proved

What's proved holds for every input, and is about the code that runs. The proofs take the triangles
as given, so that they're the right triangles is only tested. For `segments`, the proofs reach the
text of one level's rows. For `lines` and `dxf`, they stop before the text, so what those two
formats write is only tested.

**Finding the segments.** Both methods take the triangles a few thousand at a time, and the rules
about levels hold within each such group.

- The sweep gives naive slicing's segments, for any triangles at any interval, and neither crashes.
- Each method finds a triangle once at every level where it has a segment, and at no other height.
  So a segment can't be lost from both.
- A triangle has one segment for each level that passes through its inside, and one for a top edge
  that lies along a level, if it's the triangle that was chosen to draw that edge. It has no others.
  Choosing that triangle is only tested.
- Both ends of a segment are exactly on the triangle's edges at that height, and they're different
  places, so no segment has zero length.
- Naive slicing passes over no level, even one outside a group's heights. At each, it makes one test
  for every 64 triangles.
- At each level within a group's heights, the sweep is working on exactly the triangles whose lowest
  corner is below the level and whose highest is at or above it, each of them once.

**Joining them into lines,** before any rounding. A line takes a *step* from each point to the next.

- When a segment is given its direction, its triangle's corners that are below the level are on its
  right, and the others aren't.
- Each of a level's segments is in exactly one line, exactly once, and a line has no other steps.
- A line takes each segment in that direction, unless the segment was found to be a ridge. Finding
  the ridges is only tested.
- A line is closed just when it ends where it began.

**Writing them.**

- A row of `segments` has its segment's level, and each end's coordinates rounded once to the run's
  number of decimals, with a half going up. That each segment which is to be drawn gets a row is
  only tested.
- Unless `--decimals` takes digits away, there are enough decimals that two different x's, or two
  different y's, are never written the same. That there are no more than the steepest ground calls
  for, and that `--decimals N` writes at most N, is only tested.

**Rounding them,** when `--decimals` takes digits away. A segment may then be cut into shorter ones,
as "Fewer decimals" says. These keep its level, but where the cuts go is only tested. The rules
below are about one level's segments after they're cut.

- No row of `segments` has zero length, and no two have the same ends, either way round. For the
  steps of `lines` and `dxf`, that's only tested.
- A segment is only chosen to be left out if it rounds to no length, or to the same ends as another.
  Of those with the same ends, at most one is chosen to be drawn. Whether one is, and which, is only
  tested.
- Each segment that's chosen to be drawn is assigned to exactly one line, once, and no other is.
  That the line's points then follow those segments, end to end, is only tested.

**Reading the survey.**

- No file can make the reader's arithmetic overflow, or make it look outside one of its lists. That
  leaves out simple counters, the sorting of the points, and nine assumptions that are checked as it
  runs. The tightest of those, that it parses fewer than 65,536 points at a time, is tested.
- Parsing a line takes no memory beyond the line itself, however long it is.

**Reporting.**

- Each time in a report is worked out from exactly as many rounds as `--rounds` asks for. That it's
  their median is only tested.
- A run that succeeds has lost nothing that it wrote to standard error.

## What's checked on every run

- No exact segment is written twice. That rests on the triangulation, so each level's exact segments
  are checked before the level is written, in every format. The check is proved to fail just when
  two of them have the same ends, either way round. That it never fails on a real survey is only
  tested.
- The two methods agree. The comparison is proved to pass just when both found the same segments,
  equally often. That a difference gives exit code 1, with nothing written, is tested.
- A triangle that's sliced has an area.
- Where segments round to the same two ends, at most one is left after those that run opposite ways
  cancel in pairs. That this never stops a run, so that no survey is refused for its decimals, is
  only tested.
- There are enough decimals for each point of a line, unless `--decimals` takes digits away.

## What's only tested

Many tests compare the program with a *plain version*, which is simple and slow, and which the
program doesn't run. The plain sweep is proved to give plain naive slicing's segments too.

- The survey's lines are read as the right points, or refused for the right reason.
- The triangles are Delaunay, use every point, and cover the site with no gap or overlap. They're
  the plain version's, however the cores share out the work, and each is in just one group.
- Some triangle draws each ridge that's on a level. That's tested against a model, on grids with
  many points on a level.
- Each level's segments are gathered from all the groups, put in order, moved back to the surveyor's
  coordinates and counted in the report. The whole output is checked against the plain version's on
  up to 2,000,000 points.
- The right segments join, each line starts at the right point, a ridge runs the right way, and the
  lines come in the right order. They're compared with the plain version's on small surveys with
  many saddles and ridges.
- A line that isn't a ridge is closed, or has both ends on the site's edge.
- The text of `lines` and `dxf` has just the segments that `segments` writes, at their levels.
  That's checked on up to 2,000,000 points.
- With `--decimals`, the three formats draw the same segments, and two segments of a level meet only
  at an end of both. A line that isn't a ridge keeps its direction, and is closed or ends where
  exact lines do. The cuts and the rows of `segments` are compared with the plain version's on
  small, crowded surveys, and slow/rounded.sh checks them on 2,000,000 points.
- The output doesn't depend on the input's order or the number of cores.
- Each method is given its own time, and a slow start isn't counted in it. On 900 points, the median
  of 101 runs is checked to name the same winner at 1, 5 and 101 rounds.

Nothing checks that naive slicing doesn't skip a whole group that no level crosses, since that would
change only its time.

## Finding your way in the code

src/main.stet is the command line. A survey goes through these folders of src/ in turn.

| Folder | What it does | Start at |
|-|-|-|
| reading/ | It turns a survey's text into points. | survey.stet |
| triangulating/ | It joins the points into triangles. | mesh.stet |
| slicing/ | It finds each level's segments, by both methods. | naive.stet and sweep.stet |
| timing/ | It runs the two methods, compares them and times them. | race.stet |
| joining/ | It joins a level's segments into lines. | joining.stet |
| rounding/ | It does what `--decimals` asks to a level. | rounding.stet |
| writing/ | It writes CSV and DXF. | segment_csv.stet and line_output.stet |

The code calls a group of triangles a *patch*, and a part of a segment that rounding has cut a
*piece*. A `Position` is exact, a `Place` is the same in a form that can be compared, and a `Spot`
is rounded.

Claims are beside the code that they're about, and their lemmas are in each folder's proofs/.
slicing/agreement.stet puts together the claims on the two methods, and writing/spelling.stet says
how a number is written. src/plain/ has the plain versions. The tests in src/end_to_end/ run the
whole command, and the scripts in test/ run the built program.

    stet prove --thorough
    stet test --thorough --scripts

# Reviews

## 2027-01-07, at c3d03f8 (after `--decimals`)

### Bug: `--decimals 0` and `--decimals 1` refuse ordinary surveys

Input: a smooth hill, surveyed on a 1 m grid of 100 by 100 points that's turned 30° from east.

    awk 'BEGIN { a = atan2(0, -1) / 6; for (i = 0; i < 100; i++) for (j = 0; j < 100; j++)
      printf "%.0f %.0f %.0f\n", 1000 * (i * cos(a) - j * sin(a)), 1000 * (i * sin(a) + j * cos(a)),
        100000 + 8000 * sin(i / 40) * cos(j / 55) }' > tmp/grid.txt
    tmp/main trace tmp/grid.txt -i 250 --format lines --decimals 0

Right answer: exit code 0, and the contours in whole millimetres. With no option, or with
`--decimals 2`, there are 39 lines. The survey is valid and has no crowded ground, and the ticket
says "I usually want whole millimetres, and sometimes tenths".

What it did: it wrote only the heading, and exited with 1, saying "rounding would write a segment
twice at level 99000, so use more --decimals". `--decimals 1` does the same, in all three formats.
So the owner can't have this plan at either precision that they asked for.

Seven points are enough, and don't depend on awk's rounding. Six are from one straight side of such
a grid. They have one contour, 159 mm long, which zigzags within 2 mm of its end:

    printf '%s\n' '2188 0 100490' '1459 173 100656' '729 347 100832' '486 405 100871' \
      '243 463 100936' '0 521 100999' '1000 -3000 100700' | tmp/main trace -i 500 --decimals 0

The stop is deliberate, and NOTES.md describes it. I count it as a bug because README.md says that
it comes "rarely, where three contours of a level pass within one step", yet each survey above has
just one contour at that level, and it's common where a straight side is at an angle to the axes.
With `--decimals 0`, at intervals of 100 to 500, on made-up surveys:

| Survey | Runs that stopped |
|-|-|
| The hill above on a 1 m grid of 2,000,000 points, at each whole degree from 0 to 89 | 6 of 90 |
| Grids of 90,000 points, 0.1 to 5 m apart, at any angle, with 0 to 30 mm of noise | 17 of 120 |
| A straight road, as cross-sections 0.1 to 5 m apart, likewise | 56 of 120 |
| Scattered points, 100,000 of them | 3 of 240 |

### For the owner to decide

README.md or NOTES.md gives the rule behind each of these. All exit with 0, and none gives a warning.

1. **A narrow ditch loses its contour, however long it is.** The points `0 0 499`, `10000 0 499`,
   `5000 6000 20000` and `5000 -6000 20000` have two segments of 10 m at level 500, 0.6 mm apart.
   With `-i 500 --decimals 0`, that level has nothing. On my more natural surveys, the longest
   segment that was lost was 566 mm. Should such a strip be drawn once, as a high one is?
2. **Rounding parts lines and joins them,** though the ticket says that which segments join is
   decided from the exact positions. One road's 2,284 lines became 2,331 in whole millimetres, so
   line numbers differ with the option too. This is NOTES.md's open question.
3. **A tiny hill can go clockwise, like a hollow.** With `-i 500 --format lines --decimals 0`, the
   points `0 -100 100`, `-200 -500 100`, `200 1300 200` and `0 0 501` give the ring (0,-1), (0,0),
   (1,4). That's what the ticket asks for, but NOTES.md's rule 9, of lower ground on the right, then
   holds only for the exact line.
4. **A file that's cut off within its last height is read with a wrong height.** If the last line,
   `0 1000 1000`, is cut to `0 1000 10`, the contours move.

### Tried, with nothing else found

- About 22,000 surveys of up to 15 points, against an exact Python version with its own
  triangulation: ties, slivers, clusters, ridges, saddles, and corners at both ends of the 64-bit
  range. It checked the exact lines, each rounded point, which strips are drawn, the directions and
  ends of rounded lines, and that the three formats agree. One differed, and that was my checker
  choosing overlapping triangles among four points on a circle.
- 18 surveys of 36,000 to 120,000 points (grids, roads, walls, scans, vegetation and repeated
  shots), in whole millimetres. `lines` had just the segments of `segments`, none was lost unless it
  had no length or a twin, and shuffling and repeating the input changed nothing in `lines`.
- Five shapes of 2,000,000 points, in each format, with `--decimals 0` and without. The slowest run
  took 2.4 s.
- Odd values of `--decimals` and the other options, a byte order mark, CR LF and CR endings, two
  files joined, an empty file, a folder, closed streams, a full disk, and its own output as input.

## 2027-01-07, at 362519b (timing, large triangulations and the reader)

The code is as it was for the review above, so that review's bug is still open.

### Bug, minor: `bench` runs fewer rounds than `--rounds` asks for

Input:

    tmp/main bench --points 1000000 --interval 10 --rounds 1000

Right answer: each time is the median of 1,000 rounds, or else the run says that it isn't. README.md
says "A time is the median of `--rounds` rounds", and the help says "how many times to time each
method". At the reported 62 ms and 21 ms a call, that would take over 80 s.

What it did: it printed its report and exited with 0 in 1.1 s, which is about as long as it takes
with `--rounds 6` or `--rounds 1000000`. A scratch copy that prints the counts had 6 rounds of naive
slicing and 11 of the sweep. With `--interval 100 --rounds 100`, it had 27 and 34. So someone who
asks for more rounds to settle a close result doesn't get them, and isn't told. The default of 5
isn't affected.

### For the owner to decide

README.md or NOTES.md gives the rule behind each of these. None gives a warning.

1. **On a small survey, `trace` often says that the sweep won when it's the slower.** README.md says
   that `bench` is "steadier", but the error in `trace` leans one way, so running it again doesn't
   put it right. These calls take well under a millisecond, and the segments aren't affected. Should
   `trace` warm up too, or say when its times are too short to compare?

       awk -v n=30 'BEGIN { for (i = 0; i < n; i++) for (j = 0; j < n; j++) printf "%d %d %.0f\n",
         5000 * i, 5000 * j, 100000 + 8000 * sin(i / 8) * cos(j / 11) }' > tmp/hill.txt
       tmp/main trace tmp/hill.txt -i 1000 > /dev/null

   Each cell has the median speedup of 100 runs on four cores, and how many said that the sweep won.
   A second 100 gave much the same, but for the default at n=30, where 33 said so.

   | Survey | `--rounds 1` | 5, the default | `--rounds 101` |
   |-|-|-|-|
   | n=30, 900 points | 2.16x, 99 | 1.75x, 60 | 0.55x, 0 |
   | n=100, 10,000 points | 1.42x, 91 | 0.57x, 2 | 0.42x, 0 |
   | n=300, 90,000 points | 0.69x, 0 | 0.51x, 0 | 0.40x, 0 |

2. **Contours are drawn over ground that wasn't surveyed,** since the surface fills the convex hull.
   Keep only the L-shaped part of that hill, with `awk '$1 <= 20000 || $2 <= 20000'`. Then 162 of
   its 468 segments are in the empty corner, and nothing tells them from the rest.
3. **A "no data" height is taken as ground.** Add `2500 2500 -9999000` (-9999 m) to that hill, and
   its 21 lines become 10,120. Among 2,000,000 points at `-i 250`, one such height takes the run from
   0.3 s to 3.5 s, and one of 100 km takes it to 35 s, as README.md says.

### Tried, with nothing else found

- 480 surveys of up to 270,000 points, many at or just past a block's size, in 16 shapes: grids,
  crosses, frames, rings, exact circles, spirals, transects, clusters 1,000 km apart, and a line with
  three stray points. A checker of my own confirmed that a scratch copy's triangles were Delaunay and
  covered the hull, and worked out their exact contours. `segments` and `lines` had just those, digit
  for digit, and every step ran the right way.
- The same check on 6,400 small surveys, in a scratch copy with blocks of 4 to 200 points. It refused
  42, whose points were all on one line.
- Those shapes at up to 2,000,000 points, as `segments` and `dxf`. The slowest took 10 s, for
  46,000,000 segments. Also 20,000,000 levels, and `bench` on 20,000,000 points.
- 1,500 files and pipes with mixed separators and endings, padded and signed numbers, repeats, and
  comments longer than a batch. Each gave what its tidy version gave. About half had one bad line,
  and each of those was refused with the right line number.
- 150,000 crowded or sliver-shaped surveys with `--decimals 0`. `segments` and `lines` always drew
  the same segments. A run that stops wrote the same text on one, two and four cores.
- Slow and non-blocking pipes, signals, a limit on the output's size, a link, a name that isn't
  UTF-8, and a file emptied while it's being read, which is refused.

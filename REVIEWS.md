# Reviews

## 2027-01-07, at c3d03f8 (after `--decimals`)

### Bug: `--decimals 0` and `--decimals 1` refuse ordinary surveys

Input: a smooth hill, surveyed on a 1 m grid of 100 by 100 points that's turned 30° from east.

    awk 'BEGIN { a = atan2(0, -1) / 6; for (i = 0; i < 100; i++) for (j = 0; j < 100; j++)
      printf "%.0f %.0f %.0f\n", 1000 * (i * cos(a) - j * sin(a)), 1000 * (i * sin(a) + j * cos(a)),
        100000 + 8000 * sin(i / 40) * cos(j / 55) }' > tmp/grid.txt
    tmp/main trace tmp/grid.txt -i 250 --format lines --decimals 0

Right answer: exit code 0, and the contours in whole millimetres. With no option, or with
`--decimals 2`, there are 39 lines. The survey is valid and has no crowded ground, and the ticket
says "I usually want whole millimetres, and sometimes tenths".

What it did: it wrote only the heading, and exited with 1, saying "rounding would write a segment
twice at level 99000, so use more --decimals". `--decimals 1` does the same, in all three formats.
So the owner can't have this plan at either precision that they asked for.

Seven points are enough, and don't depend on awk's rounding. Six are from one straight side of such
a grid. They have one contour, 159 mm long, which zigzags within 2 mm of its end:

    printf '%s\n' '2188 0 100490' '1459 173 100656' '729 347 100832' '486 405 100871' \
      '243 463 100936' '0 521 100999' '1000 -3000 100700' | tmp/main trace -i 500 --decimals 0

The stop is deliberate, and NOTES.md describes it. I count it as a bug because README.md says that
it comes "rarely, where three contours of a level pass within one step", yet each survey above has
just one contour at that level, and it's common where a straight side is at an angle to the axes.
With `--decimals 0`, at intervals of 100 to 500, on made-up surveys:

| Survey | Runs that stopped |
|-|-|
| The hill above on a 1 m grid of 2,000,000 points, at each whole degree from 0 to 89 | 6 of 90 |
| Grids of 90,000 points, 0.1 to 5 m apart, at any angle, with 0 to 30 mm of noise | 17 of 120 |
| A straight road, as cross-sections 0.1 to 5 m apart, likewise | 56 of 120 |
| Scattered points, 100,000 of them | 3 of 240 |

### For the owner to decide

README.md or NOTES.md gives the rule behind each of these. All exit with 0, and none gives a warning.

1. **A narrow ditch loses its contour, however long it is.** The points `0 0 499`, `10000 0 499`,
   `5000 6000 20000` and `5000 -6000 20000` have two segments of 10 m at level 500, 0.6 mm apart.
   With `-i 500 --decimals 0`, that level has nothing. On my more natural surveys, the longest
   segment that was lost was 566 mm. Should such a strip be drawn once, as a high one is?
2. **Rounding parts lines and joins them,** though the ticket says that which segments join is
   decided from the exact positions. One road's 2,284 lines became 2,331 in whole millimetres, so
   line numbers differ with the option too. This is NOTES.md's open question.
3. **A tiny hill can go clockwise, like a hollow.** With `-i 500 --format lines --decimals 0`, the
   points `0 -100 100`, `-200 -500 100`, `200 1300 200` and `0 0 501` give the ring (0,-1), (0,0),
   (1,4). That's what the ticket asks for, but NOTES.md's rule 9, of lower ground on the right, then
   holds only for the exact line.
4. **A file that's cut off within its last height is read with a wrong height.** If the last line,
   `0 1000 1000`, is cut to `0 1000 10`, the contours move.

### Tried, with nothing else found

- About 22,000 surveys of up to 15 points, against an exact Python version with its own
  triangulation: ties, slivers, clusters, ridges, saddles, and corners at both ends of the 64-bit
  range. It checked the exact lines, each rounded point, which strips are drawn, the directions and
  ends of rounded lines, and that the three formats agree. One differed, and that was my checker
  choosing overlapping triangles among four points on a circle.
- 18 surveys of 36,000 to 120,000 points (grids, roads, walls, scans, vegetation and repeated
  shots), in whole millimetres. `lines` had just the segments of `segments`, none was lost unless it
  had no length or a twin, and shuffling and repeating the input changed nothing in `lines`.
- Five shapes of 2,000,000 points, in each format, with `--decimals 0` and without. The slowest run
  took 2.4 s.
- Odd values of `--decimals` and the other options, a byte order mark, CR LF and CR endings, two
  files joined, an empty file, a folder, closed streams, a full disk, and its own output as input.

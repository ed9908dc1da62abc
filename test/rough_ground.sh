#!/bin/sh
# Runs the built program, $PROGRAM, on a large survey of rough ground, and checks that no segment
# has zero length or is written twice.
set -eu

# 250,000 points in map coordinates. Heights are multiples of 50 mm, so half are on a level, and
# there are many ridges, peaks and flats.
awk 'BEGIN {
  srand(1)
  for (row = 0; row < 500; row++) for (column = 0; column < 500; column++) {
    height = 50 * int(40 * sin(row / 40) * cos(column / 55) + 3 * rand())
    printf "%.0f %.0f %d\n", 5e8 + 1000 * column + int(900 * rand()), 54e8 + 1000 * row, height
  }
}' > survey.txt

"$PROGRAM" trace survey.txt --interval 100 > segments.csv 2> report
cat report
grep -q '^ *250,000 .*[0-9]x$' report
test "$(wc -l < segments.csv)" -gt 100000

# Ends are compared as text, since they have more digits than awk's numbers.
awk -F, 'NR > 1 {
  start = $2 " " $3; end = $4 " " $5
  if (start == end) { print "no length: " $0; exit 1 }
  if (seen[$1, start < end ? start " " end : end " " start]++) { print "twice: " $0; exit 1 }
}' segments.csv

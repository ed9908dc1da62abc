#!/bin/sh
# Runs the built program, $PROGRAM, on 2,000,000 points whose segments are all on one level, where
# one core has to join them. Each run takes about 2 s, and the limit is there to catch a join whose
# time grows with the square of a line's length, or of the segments that meet at a point.
set -eu

# expect_lines COUNT POINTS: there are that many lines, and each has that many points.
expect_lines() {
  timeout 30 "$PROGRAM" trace survey.txt --interval 250 --format lines > lines.csv
  found=$(tail -n +2 lines.csv | cut -d, -f2 | uniq -c | awk '{ print $1 }' | uniq -c | xargs)
  test "$found" = "$1 $2" || { echo "expected $1 lines of $2 points, and not: $found"; exit 1; }
}

# Two long banks, with a contour along each side of both.
awk 'BEGIN { for (x = 0; x < 400000; x++) for (y = 0; y < 5; y++) print x, y, 1 + y % 2 * 498 }' \
  > survey.txt
expect_lines 4 799999

# A saddle on the level, where a million lines touch.
awk 'BEGIN { print 0, 0, 250; for (x = 0; x < 1999999; x++) print x, 9000000, 1 + x % 2 * 498 }' \
  > survey.txt
expect_lines 999999 3

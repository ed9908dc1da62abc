#!/bin/sh
# Runs the built program, $PROGRAM, on 2,000,000 points whose segments are all on one level, where
# one core has to join them. Each run takes about 2 s, and the limit is there to catch a join whose
# time grows with the square of a line's length, or of the segments that meet at a point.
set -eu

interval=250

# expect_line_sizes COUNT POINTS [OPTIONS]: there are that many lines, each of that many points.
expect_line_sizes() {
  timeout 30 "$PROGRAM" trace survey.txt --interval $interval --format lines ${3-} > lines.csv
  found=$(tail -n +2 lines.csv | cut -d, -f2 | uniq -c | awk '{ print $1 }' | uniq -c | xargs)
  test "$found" = "$1 $2" || { echo "expected $1 lines of $2 points, and not: $found"; exit 1; }
}

# Two long banks, with a contour along each side of both.
awk 'BEGIN { for (x = 0; x < 400000; x++) for (y = 0; y < 5; y++) print x, y, 1 + y % 2 * 498 }' \
  > survey.txt
expect_line_sizes 4 799999

# A saddle on the level, where a million lines touch.
awk 'BEGIN { print 0, 0, 250; for (x = 0; x < 1999999; x++) print x, 9000000, 1 + x % 2 * 498 }' \
  > survey.txt
expect_line_sizes 999999 3

# In whole millimetres, all but the outermost segments are cut in two at a neighbour's end.
timeout 30 "$PROGRAM" trace survey.txt --interval $interval --decimals 0 > segments.csv
test "$(tail -n +2 segments.csv | wc -l)" -eq 3999994

# Two walls that round to no width, so that each of their segments has a twin.
awk 'BEGIN { for (x = 0; x < 400000; x++) for (y = 0; y < 5; y++) print x, y, 1 + y % 2 * 250 }' \
  > survey.txt
expect_line_sizes 2 400000 '--decimals 0'

# A fan round a low peak, whose two million segments all round to the same two ends.
awk 'BEGIN {
  print 0, 0, 1
  for (x = 0; x < 1999999; x++) printf "%d 9000000 %d\n", x, -88e6 + x % 2 * 8e7 - x
}' > survey.txt
interval=200000000
expect_line_sizes 1 2 '--decimals 0'

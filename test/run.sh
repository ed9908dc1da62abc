#!/bin/sh
# Runs the built program, $PROGRAM, on a large survey. It starts in an empty folder.
set -eu

# 250,000 points in map coordinates. Heights are multiples of 50 mm, so half are on a level, and
# there are many ridges, peaks and flats.
awk 'BEGIN {
  srand(1)
  for (row = 0; row < 500; row++) for (column = 0; column < 500; column++) {
    height = 50 * int(40 * sin(row / 40) * cos(column / 55) + 3 * rand())
    printf "%.0f %.0f %d\n", 5e8 + 1000 * column + int(900 * rand()), 54e8 + 1000 * row, height
  }
}' > survey.txt

"$PROGRAM" trace survey.txt --interval 100 > segments.csv 2> report
cat report
grep -q '^ *250,000 .*[0-9]x$' report
test "$(wc -l < segments.csv)" -gt 100000

# Ends are compared as text, since they have more digits than awk's numbers.
awk -F, 'NR > 1 {
  start = $2 " " $3; end = $4 " " $5
  if (start == end) { print "no length: " $0; exit 1 }
  if (seen[$1, start < end ? start " " end : end " " start]++) { print "twice: " $0; exit 1 }
}' segments.csv

# With a real clock, each line of the benchmark ends in a speedup.
"$PROGRAM" bench -n 1000 -n 50000 -i 2000 -i 250 > table
cat table
test "$(grep -c '[0-9]x$' table)" = 4

# The parser assumes that a u16 can count a batch's readings. These lines are the shortest that
# there are, and some come straight after a line that's longer than a batch.
awk 'BEGIN {
  for (n = 0; n < 300000; n++) {
    if (n % 100000 == 50000) { for (k = 0; k < 300000; k++) printf "#"; print "" }
    print "0 0 0"
  }
  print "2 0 0"; print "0 2 2"
}' > dense.txt

test "$("$PROGRAM" trace dense.txt --interval 1 | tail -n +2)" = 1,0,1,1,1

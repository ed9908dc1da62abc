#!/bin/sh
# Runs the built program, $PROGRAM, with each of its outputs on a full disk.
set -u

test -c /dev/full || { echo "there's no /dev/full" > "$SKIP_FILE"; exit 0; }

# expect_2 CODE WHAT
expect_2() { test "$1" = 2 || { echo "$2 was lost, and the exit code was $1"; exit 1; }; }

printf '0 0 0\n2 0 0\n0 2 2\n' > survey.txt

"$PROGRAM" trace survey.txt --interval 1 > /dev/full
expect_2 $? "trace's CSV"

for format in lines dxf; do
  "$PROGRAM" trace survey.txt --interval 1 --format $format > /dev/full
  expect_2 $? "trace's $format"
done

"$PROGRAM" bench -n 10 -i 1000 --rounds 1 > /dev/full
expect_2 $? "bench's table"

"$PROGRAM" trace survey.txt --interval 1 > segments.csv 2> /dev/full
expect_2 $? "trace's report"
test "$(tail -n +2 segments.csv)" = 1,0,1,1,1

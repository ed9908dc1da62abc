#!/bin/sh
# Gives the built program, $PROGRAM, the most readings that one of its batches of lines can hold.
set -eu

# The parser assumes that a u16 can count a batch's readings. These lines are the shortest that
# there are, and some come straight after a line that's longer than a batch.
awk 'BEGIN {
  for (n = 0; n < 300000; n++) {
    if (n % 100000 == 50000) { for (k = 0; k < 300000; k++) printf "#"; print "" }
    print "0 0 0"
  }
  print "2 0 0"; print "0 2 2"
}' > dense.txt

test "$("$PROGRAM" trace dense.txt --interval 1 | tail -n +2)" = 1,0,1,1,1

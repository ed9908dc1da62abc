#!/bin/sh
# Runs the built program, $PROGRAM, on surveys that are large enough for every core, for many blocks,
# and for seams that a u16 can't number. The checksums are of what the plain program wrote, before
# it was tuned. The surveys are made by whole-number arithmetic, so that every awk makes the same.
set -eu

# survey COLUMNS ROWS SCATTER STEP: points a metre apart, each moved by up to SCATTER mm, in a
# shuffled order. Heights are multiples of STEP.
survey() {
  awk -v columns="$1" -v rows="$2" -v scatter="$3" -v step="$4" '
    function below(limit) { seed = (seed * 16807) % 2147483647; return seed % limit }
    function wave(at, length_) { at %= 2 * length_; return at < length_ ? at : 2 * length_ - at }
    BEGIN {
      seed = 1
      for (n = 0; n < columns * rows; n++) {
        place = (n * 7919) % (columns * rows)
        column = place % columns; row = int(place / columns)
        x = 1000 * column + below(scatter); y = 1000 * row + below(scatter)
        z = 70 * wave(column, 300) + 50 * wave(row + column, 400) + below(50)
        printf "%.0f,%.0f,%d\n", 5e8 + x, 54e8 + y, z - z % step
      }
    }' > survey.csv
}

expect() {
  "$PROGRAM" trace survey.csv --interval 250 > segments.csv
  found=$(cksum < segments.csv)
  test "$found" = "$1" || { echo "expected the checksum $1, and not $found"; exit 1; }
}

survey 1600 1250 1000 1  # scattered
expect '2033413655 152991875'

survey 800 600 1 50      # a grid, where points share circles and there are many ridges on a level
expect '1023401253 13760334'

survey 3 100000 1000 50  # a strip, which is nearly all seam
expect '3471706484 30730992'

# A pipe's pieces end anywhere.
test "$(cat survey.csv | "$PROGRAM" trace --interval 250 | cksum)" = "$found"

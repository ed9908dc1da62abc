#!/bin/sh
# Runs the built program, $PROGRAM, on surveys that are large enough for every core, for many
# blocks, and for seams that a u16 can't number. The checksums are of what the plain program wrote,
# before it was tuned, or with --decimals, of what slow/rounded.sh has checked. Their surveys are
# made by whole-number arithmetic, so every awk makes the same.
set -eu

. "$(dirname "$0")/shared/survey.sh"

# expect_checksum CHECKSUM [OPTIONS]: traces survey.csv into segments.csv.
expect_checksum() {
  "$PROGRAM" trace survey.csv --interval 250 ${2-} > segments.csv
  found=$(cksum < segments.csv)
  test "$found" = "$1" || { echo "expected the checksum $1, and not $found"; exit 1; }
}

# Prints a checksum of the rows' segments, whatever their order and their direction.
undirected() {
  awk -F, '{ a = $2 "," $3; b = $4 "," $5; print $1, (a < b ? a " " b : b " " a) }' \
    | LC_ALL=C sort | cksum
}

# expect_same_segments [OPTION...]: survey.csv's lines and DXF have just what segments.csv has.
expect_same_segments() {
  "$PROGRAM" trace survey.csv --interval 250 --format lines "$@" > lines.csv
  steps=$(awk -F, '$2 == line { print $1 "," from "," $3 "," $4 } { line = $2; from = $3 "," $4 }' \
    lines.csv | undirected)
  test "$steps" = "$(tail -n +2 segments.csv | undirected)" \
    || { echo "the lines' steps aren't the segments"; exit 1; }

  "$PROGRAM" trace survey.csv --interval 250 --format dxf "$@" | awk '
    BEGIN { print "level,line,x,y" }
    NR % 2 { code = $0; next }
    code != 0 { value[code] = $0; next }
    entity == "POLYLINE" { line++; first = "" }
    entity == "VERTEX" {
      row = value[30] "," line "," value[10] "," value[20]; print row
      if (first == "") first = row
    }
    entity == "SEQEND" && value[70] == 1 { print first }
    { entity = $0 }' | cmp - lines.csv

  # Neither the input's order nor the number of cores changes them.
  tac survey.csv | $on_one_core "$PROGRAM" trace --interval 250 --format lines "$@" \
    | cmp - lines.csv
}

on_one_core="taskset -c 0"
$on_one_core true || { on_one_core=; echo "taskset can't be used, so one core isn't tried"; }

survey 1600 1250 1000 1  # scattered
expect_checksum '2033413655 152991875'
expect_same_segments
expect_checksum '1788222439 84621090' '--decimals 0'
expect_same_segments --decimals 0

survey 800 600 1 50      # a grid, where points share circles and there are many ridges on a level
expect_checksum '1023401253 13760334'
expect_same_segments

survey 3 100000 1000 50  # a strip, which is nearly all seam
expect_checksum '3471706484 30730992'
expect_same_segments

# A pipe's pieces end anywhere, and it gives the same segments as the file.
cat survey.csv | "$PROGRAM" trace --interval 250 > piped.csv
cmp piped.csv segments.csv

expect_checksum '3428736722 20836001' '--decimals 0'
expect_same_segments --decimals 0

# A hill on a grid that's turned 30 degrees, whose straight sides are lined with slivers.
awk 'BEGIN {
  a = atan2(0, -1) / 6
  for (i = 0; i < 100; i++) for (j = 0; j < 100; j++) {
    x = 1000 * (i * cos(a) - j * sin(a)); y = 1000 * (i * sin(a) + j * cos(a))
    printf "%.0f %.0f %.0f\n", x, y, 100000 + 8000 * sin(i / 40) * cos(j / 55)
  }
}' > survey.csv
for count in 0 1; do
  "$PROGRAM" trace survey.csv --interval 250 --decimals $count > segments.csv
  expect_same_segments --decimals $count
done

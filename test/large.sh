#!/bin/sh
# Runs the built program, $PROGRAM, on surveys that are large enough for every core, for many blocks,
# and for seams that a u16 can't number. The checksums are of what the plain program wrote, before
# it was tuned. Their surveys are made by whole-number arithmetic, so every awk makes the same.
set -eu

# survey COLUMNS ROWS SCATTER STEP: points a metre apart, each moved by up to SCATTER mm, in a
# shuffled order. Heights are multiples of STEP.
survey() {
  awk -v columns="$1" -v rows="$2" -v scatter="$3" -v step="$4" '
    function below(limit) { seed = (seed * 16807) % 2147483647; return seed % limit }
    function wave(at, length_) { at %= 2 * length_; return at < length_ ? at : 2 * length_ - at }
    BEGIN {
      seed = 1
      for (n = 0; n < columns * rows; n++) {
        place = (n * 7919) % (columns * rows)
        column = place % columns; row = int(place / columns)
        x = 1000 * column + below(scatter); y = 1000 * row + below(scatter)
        z = 70 * wave(column, 300) + 50 * wave(row + column, 400) + below(50)
        printf "%.0f,%.0f,%d\n", 5e8 + x, 54e8 + y, z - z % step
      }
    }' > survey.csv
}

expect() {
  "$PROGRAM" trace survey.csv --interval 250 > segments.csv
  found=$(cksum < segments.csv)
  test "$found" = "$1" || { echo "expected the checksum $1, and not $found"; exit 1; }
}

# Prints a checksum of the rows' segments, whatever their order and their direction.
undirected() {
  awk -F, '{ a = $2 "," $3; b = $4 "," $5; print $1, (a < b ? a " " b : b " " a) }' \
    | LC_ALL=C sort | cksum
}

# expect_lines [OPTION...]: joins the survey that was last traced.
expect_lines() {
  "$PROGRAM" trace survey.csv --interval 250 --format lines "$@" > lines.csv
  steps=$(awk -F, '$2 == line { print $1 "," from "," $3 "," $4 } { line = $2; from = $3 "," $4 }' \
    lines.csv | undirected)
  test "$steps" = "$(tail -n +2 segments.csv | undirected)" \
    || { echo "the lines' steps aren't the segments"; exit 1; }

  "$PROGRAM" trace survey.csv --interval 250 --format dxf "$@" | awk '
    BEGIN { print "level,line,x,y" }
    NR % 2 { code = $0; next }
    code != 0 { value[code] = $0; next }
    entity == "POLYLINE" { line++; first = "" }
    entity == "VERTEX" {
      row = value[30] "," line "," value[10] "," value[20]; print row
      if (first == "") first = row
    }
    entity == "SEQEND" && value[70] == 1 { print first }
    { entity = $0 }' | cmp - lines.csv

  # Neither the input's order nor the number of cores changes them.
  tac survey.csv | $on_one_core "$PROGRAM" trace --interval 250 --format lines "$@" \
    | cmp - lines.csv
}

# In whole millimetres, the rows are those that `expect` last found, rounded and in the same order.
# None has zero length or is there twice, and a row is only missing for one of those reasons.
expect_rounded() {
  mv segments.csv exact.csv
  "$PROGRAM" trace survey.csv --interval 250 --decimals 0 > segments.csv
  tail -n +2 exact.csv | awk -F, '
    function whole(text, part) {
      split(text, part, ".")
      return sprintf("%.0f", part[1] + (part[2] ~ /^[5-9]/))
    }
    function advance() { if ((getline written < "segments.csv") <= 0) written = "" }
    function end_level(key) {
      for (key in count) if (count[key] == 1 && !drawn[key]) { print "lost: " key; bad = 1 }
      split("", count); split("", drawn)
    }
    BEGIN { advance(); advance() }
    $1 != level { end_level(); level = $1 }
    {
      a = whole($2) "," whole($3); b = whole($4) "," whole($5)
      if (a == b) next
      key = a < b ? a " " b : b " " a
      if (!count[key]++ && written == $1 "," a "," b) { drawn[key] = 1; advance() }
    }
    END { end_level(); if (written != "") print "wrong: " written; exit bad || written != "" }'
}

on_one_core="taskset -c 0"
$on_one_core true || { on_one_core=; echo "taskset can't be used, so one core isn't tried"; }

survey 1600 1250 1000 1  # scattered
expect '2033413655 152991875'
expect_lines
expect_rounded

survey 800 600 1 50      # a grid, where points share circles and there are many ridges on a level
expect '1023401253 13760334'
expect_lines

survey 3 100000 1000 50  # a strip, which is nearly all seam
expect '3471706484 30730992'
expect_lines
expect_rounded
expect_lines --decimals 0

# A pipe's pieces end anywhere.
test "$(cat survey.csv | "$PROGRAM" trace --interval 250 | cksum)" = "$found"

# A hill on a grid that's turned 30 degrees, whose straight sides are lined with slivers.
awk 'BEGIN {
  a = atan2(0, -1) / 6
  for (i = 0; i < 100; i++) for (j = 0; j < 100; j++) {
    x = 1000 * (i * cos(a) - j * sin(a)); y = 1000 * (i * sin(a) + j * cos(a))
    printf "%.0f %.0f %.0f\n", x, y, 100000 + 8000 * sin(i / 40) * cos(j / 55)
  }
}' > survey.csv
for count in 0 1; do
  "$PROGRAM" trace survey.csv --interval 250 --decimals $count > segments.csv
  expect_lines --decimals $count
done

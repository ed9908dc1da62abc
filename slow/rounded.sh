#!/bin/sh
# Checks each row that the built program, $PROGRAM, writes in whole millimetres for the surveys in
# test/large.sh, and prints the checksums that are expected there. Run it in an empty folder. It
# takes about two minutes.
set -eu

. "$(dirname "$0")/../test/shared/survey.sh"

# The rows are the exact ones, in the same order, each cut at the rounded ends that it passes
# through. None has zero length or is there twice, and a piece is only missing for one of those
# reasons. These surveys have no tie that's too close for a float.
expect_rounded() {
  "$PROGRAM" trace survey.csv --interval 250 > exact.csv
  "$PROGRAM" trace survey.csv --interval 250 --decimals 0 > segments.csv
  tail -n +2 exact.csv | awk -F, '
    function abs(a) { return a < 0 ? -a : a }
    function min(a, b) { return a < b ? a : b }
    function max(a, b) { return a < b ? b : a }
    function advance() { if ((getline written < "segments.csv") <= 0) written = "" }

    # Ends are kept by their distance from the corner, and listed in squares of a metre.
    function add_end(x_text, y_text, square) {
      n++
      split(x_text, part, "."); x[n] = part[1] - 5e8 + ("0." part[2]); X[n] = int(x[n] + 0.5)
      split(y_text, part, "."); y[n] = part[1] - 54e8 + ("0." part[2]); Y[n] = int(y[n] + 0.5)
      name[n] = sprintf("%.0f,%.0f", X[n] + 5e8, Y[n] + 54e8)
      if (is_listed[name[n]]++) return
      square = int(X[n] / 1000) + 2000 * int(Y[n] / 1000)
      before[n] = last[square]; last[square] = n
    }
    function passes(a, b, e, east, north) {
      if ((X[e] - X[a]) * (X[e] - X[b]) > 0 || (Y[e] - Y[a]) * (Y[e] - Y[b]) > 0) return 0
      if (name[e] == name[a] || name[e] == name[b]) return 0
      if (X[a] == X[b] || Y[a] == Y[b]) return 1
      east = x[b] - x[a]; north = y[b] - y[a]
      return 2 * abs(east * (Y[e] - y[a]) - north * (X[e] - x[a])) < abs(east) + abs(north)
    }
    function distance(a, b) { return abs(X[a] - X[b]) + abs(Y[a] - Y[b]) }
    function cut(a, b, size, i, j, k, e) {
      size = 1; path[1] = a
      for (i = int(min(X[a], X[b]) / 1000); i * 1000 <= max(X[a], X[b]); i++)
        for (j = int(min(Y[a], Y[b]) / 1000); j * 1000 <= max(Y[a], Y[b]); j++)
          for (e = last[i + 2000 * j]; e; e = before[e]) {
            if (!passes(a, b, e)) continue
            for (k = size++; distance(a, path[k]) > distance(a, e); k--) path[k + 1] = path[k]
            path[k + 1] = e
          }
      path[size + 1] = b
      for (k = 1; k <= size; k++) piece(name[path[k]], name[path[k + 1]])
    }
    function piece(a, b, key) {
      if (a == b) return
      key = a < b ? a " " b : b " " a
      if (!count[key]++ && written == level "," a "," b) { drawn[key] = 1; advance() }
    }
    function end_level(a, key) {
      for (a = 1; a < n; a += 2) cut(a, a + 1)
      for (key in count) if (count[key] == 1 && !drawn[key]) { print "lost: " key; bad = 1 }
      n = 0; split("", count); split("", drawn); split("", is_listed); split("", last)
    }
    BEGIN { advance(); advance() }
    $1 != level { end_level(); level = $1 }
    { add_end($2, $3); add_end($4, $5) }
    END { end_level(); if (written != "") print "wrong: " written; exit bad || written != "" }'
  cksum < segments.csv
}

survey 1600 1250 1000 1
expect_rounded

survey 3 100000 1000 50
expect_rounded

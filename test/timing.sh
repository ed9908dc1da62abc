#!/bin/sh
# Checks the times that the built program, $PROGRAM, reports by the real clock.
set -eu

# On 900 points, a call takes less time than getting a fresh process up to speed does.
awk 'BEGIN {
  for (i = 0; i < 30; i++) for (j = 0; j < 30; j++)
    printf "%d %d %.0f\n", 5000 * i, 5000 * j, 100000 + 8000 * sin(i / 8) * cos(j / 11)
}' > hill.txt

for _ in $(seq 101); do
  for rounds in 1 5 101; do
    "$PROGRAM" trace hill.txt --interval 1000 --rounds $rounds 2>&1 > /dev/null \
      | awk 'END { print $NF + 0 }' >> speedups.$rounds
  done
done

# The median speedup names the same winner, however many rounds there are.
for rounds in 1 5 101; do sort -n speedups.$rounds | sed -n 51p; done > medians
echo "median speedups at 1, 5 and 101 rounds:" $(cat medians)
awk '$1 > 1 { sweep++ } 0 < $1 && $1 < 1 { naive++ } END { exit sweep != 3 && naive != 3 }' medians

# With a real clock, each line of the benchmark ends in a speedup.
"$PROGRAM" bench -n 1000 -n 50000 -i 2000 -i 250 > table
cat table
test "$(grep -c '[0-9]x$' table)" = 4

# Half of a benchmark's rounds take at least their median, so it can't end sooner than those would.
start=$(date +%s%N)
"$PROGRAM" bench --points 100000 --interval 10 --rounds 200 > table
elapsed_ms=$((($(date +%s%N) - start) / 1000000))
cat table
echo "that took $elapsed_ms ms"
awk -v elapsed=$elapsed_ms 'END { exit elapsed < 100 * ($(NF - 2) + $(NF - 1)) }' table

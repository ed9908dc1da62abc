# survey COLUMNS ROWS SCATTER STEP: points a metre apart, each moved by up to SCATTER mm, in a
# shuffled order. Heights are multiples of STEP.
survey() {
  awk -v columns="$1" -v rows="$2" -v scatter="$3" -v step="$4" '
    function below(limit) { seed = (seed * 16807) % 2147483647; return seed % limit }
    function wave(at, length_) { at %= 2 * length_; return at < length_ ? at : 2 * length_ - at }
    BEGIN {
      seed = 1
      for (n = 0; n < columns * rows; n++) {
        place = (n * 7919) % (columns * rows)
        column = place % columns; row = int(place / columns)
        x = 1000 * column + below(scatter); y = 1000 * row + below(scatter)
        z = 70 * wave(column, 300) + 50 * wave(row + column, 400) + below(50)
        printf "%.0f,%.0f,%d\n", 5e8 + x, 54e8 + y, z - z % step
      }
    }' > survey.csv
}

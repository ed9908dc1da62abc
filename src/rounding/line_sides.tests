import ../geometry { max_height, max_offset }
import ../slicing/slicing { Position }

test "a place is on the left of a segment's line, on it or on its right" {
  (start, end) = (Position { x: 0, y: 2, scale: 2 }, Position { x: 12, y: 9, scale: 3 })
  segment = Segment { level: 0, start, end }
  expect [41, 40, 39].map(y => side_of(segment, 60, y, 10)) == [1, 0, -1]
  expect side_of(segment.reversed(), 60, 41, 10) == -1
}

test "sides are exact for the longest segment and the finest place" {
  (scale, unit) = (2 * max_height, 20_000_000_000_000_000)
  far = max_offset * scale
  (start, end) = (Position { x: 0, y: 0, scale }, Position { x: far, y: far, scale })
  x = i128(max_offset) * unit - 1
  expect [1, 0, -1].map(above => side_of(Segment { level: 0, start, end }, x, x + above, unit))
    == [1, 0, -1]
}

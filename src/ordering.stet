// Puts points in the orders that the triangulation needs.
import sorted/numbers
import ./geometry { Offset, Point, max_offset }

// Each place has its own rank, since the other coordinate breaks ties.
pub fn eastward_rank(point: Point) -> Int { Int(point.x) * (max_offset + 1) + point.y }

// The least rectangle that holds some points.
pub data Bounds { west: Offset, south: Offset, east: Offset, north: Offset }

pub simd fn Bounds.new(points: [Point]) -> Bounds {
  var west: Offset = max_offset, south: Offset = max_offset, east: Offset = 0, north: Offset = 0
  for point in points {
    (west, east) = (min(west, point.x), max(east, point.x))
    (south, north) = (min(south, point.y), max(north, point.y))
  }

  Bounds { west, south, east, north }
}

pub fn sort_eastward(edit points: [Point]) {
  if points.is_empty() { return }

  // Plain numbers sort fastest, so pack each point's place and index into one if they fit.
  Bounds { west, south, east, north } = Bounds(points)
  (y_bits, index_bits) = (u64(north - south).bit_width(), u64(points.size).bit_width())
  if u64(east - west).bit_width() + y_bits + index_bits > 64 {
    points.sort_by_int(eastward_rank)
    return
  }

  var keys = List.filled_by(points.size, index => {
    place = (u64(points[index].x - west) << y_bits) | u64(points[index].y - south)
    (place << index_bits) | u64(index)
  })

  numbers.sort_u64s(edit keys)

  unsorted = points.list()
  for at, key in keys { points[at] = unsorted[Int(key & ((1 << index_bits) - 1))] }
}

test "points are sorted by x and then y, on a site of any size" (points: List<Point>) {
  shift = each(0, 10, 27)
  var near = points.map(point => Point { x: point.x >> shift, y: point.y >> shift, z: point.z })
  expected = near.sorted_by(point => (point.x, point.y))
  sort_eastward(edit near)
  expect near == expected
}

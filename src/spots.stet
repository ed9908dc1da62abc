// Rounded positions, and which of them a segment passes through.
import ./decimals { Unit, rounded }
import ./sides { side_of }
import ./slicing { Position, Segment }

// A rounded position, in units east and north of the site's corner.
pub type Spot = (i128, i128)

pub inline fn spot_of(position: Position, unit: Unit) -> Spot {
  claim result.0 == rounded(position.x, position.scale, unit)
    and result.1 == rounded(position.y, position.scale, unit)

  (x, x_units) = decimals.split(position.x, position.scale, unit)
  (y, y_units) = decimals.split(position.y, position.scale, unit)
  (i128(x) * unit + x_units, i128(y) * unit + y_units)
}

// Whether any point of the segment rounds to a spot in the rectangle that has these two corners.
pub fn passes_through(segment: Segment, south_west: Spot, north_east: Spot, unit: Unit) -> Bool {
  (start, end) = (spot_of(segment.start, unit), spot_of(segment.end, unit))
  if max(start.0, end.0) < south_west.0 or min(start.0, end.0) > north_east.0 { return false }
  if max(start.1, end.1) < south_west.1 or min(start.1, end.1) > north_east.1 { return false }
  if start.0 == end.0 or start.1 == end.1 { return true }

  // The segment is level with the rectangle along both axes, so it meets it if its line does. What
  // rounds to the rectangle reaches half a unit further on each side.
  (west, south) = (2 * south_west.0 - 1, 2 * south_west.1 - 1)
  (east, north) = (2 * north_east.0 + 1, 2 * north_east.1 + 1)
  if (start.0 < end.0) == (start.1 < end.1) {
    return side_of(segment, west, north, 2 * unit) * side_of(segment, east, south, 2 * unit) < 0
  }

  // A half goes east or north, so the south-west corner is the only one that rounds inward.
  side = side_of(segment, west, south, 2 * unit)
  side == 0 or side * side_of(segment, east, north, 2 * unit) < 0
}

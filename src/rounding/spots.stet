// Rounded positions, and which of them a segment passes through.
import ../slicing/slicing { Position, Segment }
import ./fixed_point { Unit, rounded }
import ./line_sides { side_of }

// A rounded position, in units east and north of the site's corner.
pub type Spot = (i128, i128)

pub inline fn spot_of(position: Position, unit: Unit) -> Spot {
  claim result.0 == rounded(position.x, position.scale, unit)
    and result.1 == rounded(position.y, position.scale, unit)

  (x, x_units) = fixed_point.split(position.x, position.scale, unit)
  (y, y_units) = fixed_point.split(position.y, position.scale, unit)
  (i128(x) * unit + x_units, i128(y) * unit + y_units)
}

// Whether any point of the segment rounds to the spot.
pub fn passes_through(segment: Segment, spot: Spot, unit: Unit) -> Bool {
  (start, end) = (spot_of(segment.start, unit), spot_of(segment.end, unit))
  if not (min(start.0, end.0) <= spot.0 <= max(start.0, end.0)) { return false }
  if not (min(start.1, end.1) <= spot.1 <= max(start.1, end.1)) { return false }
  if start.0 == end.0 or start.1 == end.1 { return true }

  // What rounds to the spot is a square, which reaches half a unit each way. The segment is level
  // with it along both axes, so it meets it if its line does.
  (west, south, east, north) = (2 * spot.0 - 1, 2 * spot.1 - 1, 2 * spot.0 + 1, 2 * spot.1 + 1)
  if (start.0 < end.0) == (start.1 < end.1) {
    return side_of(segment, west, north, 2 * unit) * side_of(segment, east, south, 2 * unit) < 0
  }

  // A half goes east or north, so the south-west corner is the only one that rounds inward.
  side = side_of(segment, west, south, 2 * unit)
  side == 0 or side * side_of(segment, east, north, 2 * unit) < 0
}

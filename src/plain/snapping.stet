// The rule for which spots a rounded segment is drawn through, read directly, which the tests
// compare the program with. It's far too slow for a real survey.
import big { Integer }
import ../slicing/slicing { Segment }
import ./segment_csv { Spot, spot }

// The spots that the level's ends round to.
pub fn end_spots(segments: [Segment], unit: Int) -> List<Spot> {
  Set.of(segments.flat_map(each => [spot(each.start, unit), spot(each.end, unit)])).keys()
}

// The steps between the spots that the segment passes through, in the order that it meets them.
pub fn pieces(segment: Segment, spots: [Spot], unit: Int) -> List<(Spot, Spot)> {
  (a, b) = (spot(segment.start, unit), spot(segment.end, unit))
  var met = spots
    .filter(at => min(a.0, b.0) <= at.0 <= max(a.0, b.0) and min(a.1, b.1) <= at.1 <= max(a.1, b.1))
    .filter_map(at => point_at(segment, at, unit).map(share => (share, at)))
  met.sort_with((first, second) => first.0.is_below(second.0))
  List.filled_by(met.size - 1, k => (met[k].1, met[k + 1].1))
}

// How far along a segment a point is, from 0 at its start to 1 at its end. `whole` is positive.
pub data Share { part: Integer, whole: Integer }

fn Share.is_below(self, other: Share) -> Bool {
  @part.mul(other.whole).compare(other.part.mul(@whole)) < 0
}

// A point of the segment that rounds to the target spot, if it has any.
pub fn point_at(segment: Segment, target: Spot, unit: Int) -> Share? {
  Segment { start, end, .. } = segment
  east = Coordinate(start.x, start.scale, end.x, end.scale, unit)
  north = Coordinate(start.y, start.scale, end.y, end.scale, unit)

  // If any point does, then so does the middle of the part that's within half a unit both ways.
  one = Integer.from_int(1)
  var from = Share { part: Integer.from_int(0), whole: one }, to = Share { part: one, whole: one }
  for (coordinate, count) in [(east, target.0), (north, target.1)] {
    if coordinate.change.is_zero() { continue }

    way = coordinate.change.sign()
    (enters, leaves) = (coordinate.reaches(2 * count - way), coordinate.reaches(2 * count + way))
    if from.is_below(enters) { from = enters }
    if leaves.is_below(to) { to = leaves }
  }

  if to.is_below(from) { return none }

  middle = Share {
    part: from.part.mul(to.whole).add(to.part.mul(from.whole)),
    whole: from.whole.mul(to.whole).mul_int(2),
  }

  if (east.rounded_at(middle), north.rounded_at(middle)) == target { middle } else { none }
}

// Along a segment, it's (first + share * change) / scale half units.
data Coordinate { first: Integer, change: Integer, scale: Int }

fn Coordinate.new(start: Int, start_scale: Int, end: Int, end_scale: Int, unit: Int) -> Coordinate {
  first = Integer.from_i128(i128(start) * end_scale).mul_int(2 * unit)
  last = Integer.from_i128(i128(end) * start_scale).mul_int(2 * unit)
  Coordinate { first, change: last.sub(first), scale: start_scale * end_scale }
}

fn Coordinate.reaches(self, halves: i128) -> Share {
  part = Integer.from_i128(halves).mul_int(@scale).sub(@first)
  Share { part: part.mul_int(@change.sign()), whole: @change.abs() }
}

fn Coordinate.rounded_at(self, share: Share) -> i128 {
  (halves, scale) =
    (@first.mul(share.whole).add(share.part.mul(@change)), share.whole.mul_int(@scale))
  division = halves.add(scale).div_rem_floor(scale.mul_int(2)) else panic("the scale is positive")
  division.quotient.to_i128() else panic("it's on the site")
}

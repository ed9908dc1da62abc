// The plain way to write segments as CSV, which the tests compare the fast one with.
import ../geometry { Height }
import ../reading/survey { Origin }
import ../slicing/slicing { Position, Segment }

// A rounded position, in units east and north of the site's corner.
pub type Spot = (i128, i128)

pub data Row { level: Height, start: Spot, end: Spot }

pub fn write<E>(segments: [Segment], origin: Origin, add: fn([u8]) fails E) {
  unit = unit_for(segments)
  rows = segments.map(each => Row {
    level: each.level,
    start: spot(each.start, unit),
    end: spot(each.end, unit),
  })

  write_rounded(rows, origin, unit, add)
}

pub fn write_rounded<E>(rows: [Row], origin: Origin, unit: Int, add: fn([u8]) fails E) {
  var text = List<u8>()
  add("level,x1,y1,x2,y2\n")
  for row in rows {
    text.clear()
    text.extend_number(row.level, 10)
    add_spot(edit text, row.start, origin, unit)
    add_spot(edit text, row.end, origin, unit)
    text.push('\n')
    add(text)
  }
}

// The power of ten to divide a millimetre by. With any fixed, short precision, rounding could give
// a segment no length, or make two the same. This is fine enough to keep all places apart.
pub fn unit_for(segments: [Segment]) -> Int {
  claim result >= 1
  claim every segment in segments {
    is_fine_enough(result, segment.start.scale) and is_fine_enough(result, segment.end.scale)
  }

  var unit = 1
  for segment in segments {
    scale = max(segment.start.scale, segment.end.scale)
    while unit < scale * scale { unit *= 10 }
  }

  unit
}

spec fn is_fine_enough(unit: Int, scale: Int) -> Bool { scale * scale <= unit }

// The nearest whole number of units to numerator / scale.
pub fn rounded(numerator: Int, scale: Int, unit: Int) -> i128 {
  (2 * i128(numerator) * unit + scale).floor_div(2 * i128(scale))
}

pub fn spot(position: Position, unit: Int) -> Spot {
  (rounded(position.x, position.scale, unit), rounded(position.y, position.scale, unit))
}

fn add_spot(edit row: List<u8>, at: Spot, origin: Origin, unit: Int) {
  for (corner, units) in [(origin.x, at.0), (origin.y, at.1)] {
    row.push(',')
    add_decimal(edit row, i128(corner) * unit + units, unit)
  }
}

// Appends units / unit, with no zeros at the end of its fraction.
fn add_decimal(edit row: List<u8>, units: i128, unit: Int) {
  whole = Int(units / unit)
  fraction = Int(units - i128(whole) * unit).abs()
  if units < 0 and whole == 0 { row.push('-') }
  row.extend_number(whole, 10)
  if fraction == 0 { return }

  // Adding the unit keeps the fraction's leading zeros, behind a 1 that becomes the point.
  point = row.size
  row.extend_number(unit + fraction, 10)
  row[point] = '.'
  while row.last() == '0' { row.pop() }
}

// The plain way to write segments as CSV, which the tests compare the fast one with.
import ../slicing { Position, Segment }
import ../survey { Origin }

pub fn write<E>(segments: [Segment], origin: Origin, add: fn([u8]) fails E) {
  write_rounded(segments, origin, unit_for(segments), add)
}

pub fn write_rounded<E>(segments: [Segment], origin: Origin, unit: Int, add: fn([u8]) fails E) {
  var row = List<u8>()
  add("level,x1,y1,x2,y2\n")
  for segment in segments {
    row.clear()
    row.extend_number(segment.level, 10)
    add_position(edit row, segment.start, origin, unit)
    add_position(edit row, segment.end, origin, unit)
    row.push('\n')
    add(row)
  }
}

// The power of ten to divide a millimetre by. With any fixed, short precision, rounding could give
// a segment no length, or make two the same. This is fine enough to keep all places apart.
pub fn unit_for(segments: [Segment]) -> Int {
  claim result >= 1
  claim every segment in segments {
    is_fine_enough(result, segment.start.scale) and is_fine_enough(result, segment.end.scale)
  }

  var unit = 1
  for segment in segments {
    scale = max(segment.start.scale, segment.end.scale)
    while unit < scale * scale { unit *= 10 }
  }

  unit
}

spec fn is_fine_enough(unit: Int, scale: Int) -> Bool { scale * scale <= unit }

// The nearest whole number of units to numerator / scale.
pub fn rounded(numerator: Int, scale: Int, unit: Int) -> i128 {
  (2 * i128(numerator) * unit + scale).floor_div(2 * i128(scale))
}

fn add_position(edit row: List<u8>, position: Position, origin: Origin, unit: Int) {
  for (corner, numerator) in [(origin.x, position.x), (origin.y, position.y)] {
    row.push(',')
    add_decimal(edit row, i128(corner) * unit + rounded(numerator, position.scale, unit), unit)
  }
}

// Appends units / unit, with no zeros at the end of its fraction.
fn add_decimal(edit row: List<u8>, units: i128, unit: Int) {
  whole = Int(units / unit)
  fraction = Int(units - i128(whole) * unit).abs()
  if units < 0 and whole == 0 { row.push('-') }
  row.extend_number(whole, 10)
  if fraction == 0 { return }

  // Adding the unit keeps the fraction's leading zeros, behind a 1 that becomes the point.
  point = row.size
  row.extend_number(unit + fraction, 10)
  row[point] = '.'
  while row.last() == '0' { row.pop() }
}

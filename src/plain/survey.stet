// The plain way to read a survey, which the tests compare the fast one with.
must only panic explicitly

import ../geometry { Height, Offset, Point }
import ../reading/survey { Origin, Survey }
import ../reading/survey_lines { Invalid }

type Reading { line: Int, x: Int, y: Int, z: Height }

// The points are in the order of their lines.
pub fn parse(input: [u8]) -> Survey {
  readings = parse_lines(input)
  west = readings.min_by(reading => reading.x)
    else return Survey { origin: Origin { x: 0, y: 0 }, points: [] }
  south = readings.min_by(reading => reading.y) else panic("there's a reading")

  var points = List<Point>(), seen = Map<(Offset, Offset), (Int, Height)>()
  for Reading { line, x, y, z } in readings {
    east = offset(x, west.x) else fail Invalid { line, problem: :too_far_from(west.line) }
    north = offset(y, south.y) else fail Invalid { line, problem: :too_far_from(south.line) }
    (first_line, first_z) = seen.get_or_insert((east, north), (line, z))
    if first_z != z { fail Invalid { line, problem: :conflicts_with(first_line) } }
    if first_line == line { points.push(Point { x: east, y: north, z }) }
  }

  Survey { origin: Origin { x: west.x, y: south.y }, points }
}

fn offset(coordinate: Int, origin: Int) -> Offset? { Offset.of(i128(coordinate) - origin) }

fn parse_lines(input: [u8]) -> List<Reading> {
  var readings = List<Reading>(), line = 0
  text = input.strip_prefix(byte_order_mark) else input
  for whole_line in text.split('\n') {
    line += 1
    content = whole_line.cut('#').0.trim()
    if content.is_empty() { continue }

    fields = if content.has(',') {
      content.split(',').map(field => field.trim())
    } else {
      content.words().list()
    }

    if readings.is_empty() and is_heading(fields) { continue }
    readings.push(parse_fields(fields, line))
  }

  readings
}

const byte_order_mark = "\u{feff}"

fn is_heading(fields: [[u8]]) -> Bool {
  fields.map(field => field.lower_ascii()).join(",") == "x,y,z"
}

fn parse_fields(fields: [[u8]], line: Int) -> Reading {
  [some(x), some(y), some(height)] = fields.map(field => field.to_int())
    else fail Invalid { line, problem: :malformed }

  z = Height.of(height) else fail Invalid { line, problem: :height_out_of_range }
  Reading { line, x, y, z }
}

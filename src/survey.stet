// Reads spot heights: a line of x, y and z for each, in whole millimetres.
must only panic explicitly

import ./geometry { Height, Offset, Point, max_height, max_offset }

// The south-west corner of the site, in the surveyor's own coordinates.
pub data Origin { x: Int, y: Int }

// The points are measured from the origin, and no two have the same x and y.
pub data Survey { origin: Origin, points: List<Point> }

pub data Invalid { line: Int, problem: Problem }

pub type Problem =
  | malformed
  | height_out_of_range
  | too_far_from(line: Int)
  | conflicts_with(line: Int)

pub Invalid is Shown {
  fn text(self) -> LogLine {
    reason: LogLine = match @problem {
      :malformed => "expected x, y and z in whole millimetres"
      :height_out_of_range => "the height is more than {max_height} mm from zero"
      :too_far_from(line) => "this point is more than {max_offset} mm from the one on line {line}"
      :conflicts_with(line) => "line {line} gives this place a different height"
    }

    "line {@line}: {reason}"
  }
}

type Reading { line: Int, x: Int, y: Int, z: Height }

pub fn parse(input: [u8]) -> Survey {
  readings = parse_lines(input)
  west = readings.min_by(reading => reading.x)
    else return Survey { origin: Origin { x: 0, y: 0 }, points: [] }
  south = readings.min_by(reading => reading.y) else panic("there's a reading")

  var points = List<Point>(), seen = Map<(Offset, Offset), (Int, Height)>()
  for Reading { line, x, y, z } in readings {
    east = offset(x, west.x) else fail Invalid { line, problem: :too_far_from(west.line) }
    north = offset(y, south.y) else fail Invalid { line, problem: :too_far_from(south.line) }
    (first_line, first_z) = seen.get_or_insert((east, north), (line, z))
    if first_z != z { fail Invalid { line, problem: :conflicts_with(first_line) } }
    if first_line == line { points.push(Point { x: east, y: north, z }) }
  }

  Survey { origin: Origin { x: west.x, y: south.y }, points }
}

fn offset(coordinate: Int, origin: Int) -> Offset? { Offset.of(i128(coordinate) - origin) }

fn parse_lines(input: [u8]) -> List<Reading> {
  var readings = List<Reading>(), line = 0
  text = input.strip_prefix(byte_order_mark) else input
  for whole_line in text.split('\n') {
    line += 1
    content = whole_line.cut('#').0.trim()
    if content.is_empty() { continue }

    fields = if content.has(',') {
      content.split(',').map(field => field.trim())
    } else {
      content.words().list()
    }

    if readings.is_empty() and is_heading(fields) { continue }
    readings.push(parse_fields(fields, line))
  }

  readings
}

const byte_order_mark = "\u{feff}"

fn is_heading(fields: [[u8]]) -> Bool {
  fields.map(field => field.lower_ascii()).join(",") == "x,y,z"
}

fn parse_fields(fields: [[u8]], line: Int) -> Reading {
  [some(x), some(y), some(height)] = fields.map(field => field.to_int())
    else fail Invalid { line, problem: :malformed }

  z = Height.of(height) else fail Invalid { line, problem: :height_out_of_range }
  Reading { line, x, y, z }
}

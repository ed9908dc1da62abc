import ../geometry { Point, max_height, max_offset }
import ../slicing/slicing { Triangle }

fn csv(segments: [Segment], origin: Origin) -> Text {
  var output = List<u8>()
  write(segments, origin, piece => output.extend(piece))
  output.into_text_lossy()
}

fn decimal(units: Int, unit: Int) -> Text {
  var row = List<u8>()
  add_decimal(edit row, units, unit)
  row.into_text_lossy()
}

expect [0, 7, 70, 1000, 12_500, -7, -1000, -12_034].map(units => decimal(units, 1000))
  == ["0", "0.007", "0.07", "1", "12.5", "-0.007", "-1", "-12.034"]

test "a row has the level and both ends, moved back to the surveyor's coordinates" {
  segment = Segment {
    level: -50,
    start: Position { x: 2, y: 30, scale: 3 },
    end: Position { x: 1, y: 2, scale: 8 },
  }

  expect csv([segment], Origin { x: 1000, y: -1 })
    == "level,x1,y1,x2,y2\n-50,1000.67,9,1000.13,-0.75\n"
  expect csv([], Origin { x: 0, y: 0 }) == "level,x1,y1,x2,y2\n"
}

test "the shortest of segments keeps a length, at either end of the coordinates' range" {
  spike = Triangle {
    low: Point { x: 0, y: 0, z: -max_height },
    middle: Point { x: 0, y: 1, z: 1 - max_height },
    high: Point { x: 1, y: 0, z: max_height },
  }

  corner = each(Int.min_value(), 0, Int.max_value() - max_offset)
  segment = spike.slice(max_height - 1) else panic("the level is inside the spike")
  [_, x1, y1, x2, y2] = csv([segment], Origin { x: corner, y: corner }).lines()[1].split(',').list()
    else panic("a row has five fields")
  expect x1 != x2 and y1 != y2
}

import random
import sim
import tasks
import ../plain/survey as plain

fn parsed(input: [u8], batch_size: BatchSize = 1000) -> Survey {
  pieces = input.chunks(700).map(piece => piece.list())
  parse(pieces.reversed(), batch_size, (edit rest) => rest.pop())
}

test "points are measured from the site's south-west corner" {
  expect parsed("500000000 5400000030 -7\n499999990 5400000000 12\n") == Survey {
    origin: Origin { x: 499_999_990, y: 5_400_000_000 },
    points: [Point { x: 0, y: 0, z: 12 }, Point { x: 10, y: 30, z: -7 }],
  }
}

test "commas, spaces, comments, a heading and a spreadsheet's line ends are all read" {
  input = each(
    "0,0,1\n4, 5, 6",
    "\u{feff}X,Y,Z\r\n0,0,1\r\n4,5,6\r\n",
    "# site A, north field\n\nx y z\n0\t0\t1\n  4  5  +6  # a peg, by the gate\n",
  )
  expect parsed(input) == parsed("0 0 1\n4 5 6\n")
}

test "a line that isn't three whole numbers is refused" {
  line = each("1 2", "1 2 3 4", "1 2 3.5", "1,,2,3", "1,2,", "1,000 2 3", "x,y,z", "1 2 three")
  expect parsed("0 0 0\n\n{line}\n") fails Invalid { line: 3, problem: :malformed }
}

test "a file that's one long line is refused in little memory" {
  line = each("[1,2,3],", "1 2 3\r", ",").repeat(200_000)
  invalid = tasks.isolated(tasks.Limits { memory: line.size }, f: () => Batch(line).invalid)
  expect invalid == Invalid { line: 1, problem: :malformed }
}

test "a repeated point counts once, unless its heights differ" {
  expect parsed("1 1 5\n2 2 6\n1 1 5").points.size == 2
  expect parsed("1 1 5\n2 2 6\n1 1 4") fails Invalid { line: 3, problem: :conflicts_with(1) }
}

test "the limits on heights and on the site's width" {
  expect parsed("-1 -1 -100000000\n999999999 999999999 100000000").points.size == 2
  expect parsed(each("0 0 100000001", "0 0 -100000001")) fails Invalid {
    line: 1,
    problem: :height_out_of_range,
  }

  too_wide = each("-1 0 0\n1000000000 0 0", "0 -9223372036854775808 0\n0 9223372036854775807 0")
  expect parsed(too_wide) fails Invalid { line: 2, problem: :too_far_from(1) }
}

test "a stray point far to the south is named, and not only the first good one" {
  expect parsed("5 5400000000 0\n6 5400000001 0\n7 0 0") fails Invalid {
    line: 1,
    problem: :too_far_from(3),
  }
}

test "any points that are written out read back" (points: List<Point>, east: i32, north: i32) {
  distinct = Map.of(points, point => ((point.x, point.y), point)).values()
  survey = parsed(distinct.map(p => "{Int(east) + p.x} {Int(north) + p.y} {p.z}").join("\n"))
  expect survey.points.map(p => (survey.origin.x + p.x, survey.origin.y + p.y, p.z))
    == distinct.map(p => (Int(east) + p.x, Int(north) + p.y, p.z)).sorted()
}

fn expect_plain_answer(input: [u8], batch_size: BatchSize) {
  var expected = plain.parse(input) catch invalid {
    _ = parsed(input, batch_size) catch Invalid(found) {
      expect found == invalid
      return
    }

    panic("it should have been refused: {invalid}")
  }

  expected.points.sort_by(point => (point.x, point.y))
  expect parsed(input, batch_size) == expected
}

const odd_lines: List<Text> = [
  "",
  " ",
  "# note",
  "x,y,z",
  "X Y Z",
  " x , y , z ",
  "x,y,z,",
  "y,x,z",
  "\u{feff}1,2,3",
  "1,2 3",
  "1 2,3",
  "1\t2 3",
  "1, 2, 3",
  "+1,2,3",
  "1,2,3,",
  "1,2,3 # peg",
  "1,2,3\r\r",
  "1,2,3\r4",
  "1,2",
  "-,2,3",
  "--1,2,3",
  "1-2-3",
  "1;2;3",
  "1,2,3:",
  "1,2,100000001",
  "1,2,-100000000",
  "00000000000000001,2,3",
  "1000000001,0,0",
  "0,-999999999,0",
  "-9223372036854775808,0,0",
  "0,9223372036854775807,0",
  "9223372036854775808,0,0",
]

test "an odd line among usual ones is read as the plain version reads it" {
  (odd, usual) = (odd_lines[each(0..odd_lines.size)], "4,5,6\n".repeat(12))
  input = each("{odd}\n{usual}", "{usual}{odd}\n{usual}", "{usual}{odd}")
  expect_plain_answer(input, each(1, 1000))
}

test "generated surveys are read as the plain version reads them" (line_count: u8) {
  corner = sim.one_of([0, 1, -1]) * 10.pow(Sim.below(19)) - 5
  spread = sim.one_of([3, 1000, max_offset, max_offset + max_offset / 20])
  (gap, ending) = (sim.one_of([",", " ", "\t"]), sim.one_of(["\n", "\r\n"]))
  var input: Text = sim.one_of(["", "x,y,z\n", "\u{feff}"])
  for _ in 0..line_count {
    (x, y) = (Sim.below(spread), Sim.below(spread))
    z = if Sim.below(100) == 0 { 7 } else { (x + y) % 100_000_000 - 2 }
    input.add(match Sim.below(200) {
      0 => "{sim.one_of(odd_lines)}{ending}"
      1..=9 => ending
      else => "{corner + x}{gap}{corner + y}{gap}{z}{ending}"
    })
  }

  expect_plain_answer(input, sim.one_of([1, 100, 300, 100_000]))
}

test "a survey of several strips, with repeated points" {
  var rng = random.new(1), input = ""
  for _ in 0..9000 {
    (x, y) = (rng.below(300), rng.below(100))
    input.add("{x},{y},{x - y}\n")
  }

  expect_plain_answer(input + each("", "299,0,0\n299,0,1\n"), 20_000)
}

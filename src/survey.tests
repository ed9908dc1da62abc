test "points are measured from the site's south-west corner" {
  expect parse("500000000 5400000030 -7\n499999990 5400000000 12\n") == Survey {
    origin: Origin { x: 499_999_990, y: 5_400_000_000 },
    points: [Point { x: 10, y: 30, z: -7 }, Point { x: 0, y: 0, z: 12 }],
  }
}

test "commas, spaces, comments, a heading and a spreadsheet's line ends are all read" {
  input = each(
    "0,0,1\n4, 5, 6",
    "\u{feff}X,Y,Z\r\n0,0,1\r\n4,5,6\r\n",
    "# site A, north field\n\nx y z\n0\t0\t1\n  4  5  +6  # a peg, by the gate\n",
  )
  expect parse(input) == parse("0 0 1\n4 5 6\n")
}

test "a line that isn't three whole numbers is refused" {
  line = each("1 2", "1 2 3 4", "1 2 3.5", "1,,2,3", "1,2,", "1,000 2 3", "x,y,z", "1 2 three")
  expect parse("0 0 0\n\n{line}\n") fails Invalid { line: 3, problem: :malformed }
}

test "a repeated point counts once, unless its heights differ" {
  expect parse("1 1 5\n2 2 6\n1 1 5").points.size == 2
  expect parse("1 1 5\n2 2 6\n1 1 4") fails Invalid { line: 3, problem: :conflicts_with(1) }
}

test "the limits on heights and on the site's width" {
  expect parse("-1 -1 -100000000\n999999999 999999999 100000000").points.size == 2
  expect parse(each("0 0 100000001", "0 0 -100000001")) fails Invalid {
    line: 1,
    problem: :height_out_of_range,
  }

  too_wide = each("-1 0 0\n1000000000 0 0", "0 -9223372036854775808 0\n0 9223372036854775807 0")
  expect parse(too_wide) fails Invalid { line: 2, problem: :too_far_from(1) }
}

test "a stray point far to the south is named, and not only the first good one" {
  expect parse("5 5400000000 0\n6 5400000001 0\n7 0 0") fails Invalid {
    line: 1,
    problem: :too_far_from(3),
  }
}

test "any points that are written out read back" (points: List<Point>, east: i32, north: i32) {
  distinct = Map.of(points, point => ((point.x, point.y), point)).values()
  survey = parse(distinct.map(p => "{Int(east) + p.x} {Int(north) + p.y} {p.z}").join("\n"))
  expect survey.points.map(p => (survey.origin.x + p.x, survey.origin.y + p.y, p.z))
    == distinct.map(p => (Int(east) + p.x, Int(north) + p.y, p.z))
}

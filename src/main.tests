// These tests run the real main on a simulated machine.
import server/scenarios { CommandResult, run_command, write_file }

// A pyramid whose base and peak are both exactly on a level.
const pyramid = "0 0 0\n4000 0 0\n4000 4000 0\n0 4000 0\n2000 2000 1000\n"

const pyramid_contours = """
  level,x1,y1,x2,y2
  500,1000,1000,1000,3000
  500,1000,1000,3000,1000
  500,1000,3000,3000,3000
  500,3000,1000,3000,3000

  """

fn with_tool(scene: fn()) {
  scenarios.run(main, autostart: false, files: [("pyramid.txt", pyramid)], scene)
}

fn refusal(message: Str) -> CommandResult {
  CommandResult { exit_code: 2, stderr: "contours: {message}\n" }
}

test "trace writes the segments, and reports on standard error" with scenarios {
  with_tool(() => {
    traced = run_command("trace pyramid.txt --interval 500")
    expect (traced.exit_code, traced.stdout) == (0, pyramid_contours)
    expect traced.stderr.lines()[1].words().list()[..5] == ["5", "4", "500", "2", "4"]
    expect run_command("trace -i 500", input: pyramid).stdout == pyramid_contours
  })
}

test "ground that no level crosses has only the heading" with scenarios {
  with_tool(() => {
    traced = run_command("trace -i 100", input: "0 0 100\n9 0 100\n0 9 100\n")
    expect (traced.exit_code, traced.stdout) == (0, "level,x1,y1,x2,y2\n")
  })
}

test "a survey that can't be used is refused, with nothing written" with scenarios {
  with_tool(() => {
    expect run_command("trace x -i 1") == refusal("\"x\": no such file or folder")
    expect run_command("trace -i 1", input: "0 0 0\n1 2\n")
      == refusal("line 2: expected x, y and z in whole millimetres")
    expect run_command("trace -i 1", input: "0 0 0\n0 0 1\n")
      == refusal("line 2: line 1 gives this place a different height")
    for input in ["", "0 0 0\n1 1 5\n2 2 9\n"] {
      expect run_command("trace -i 1", input: input)
        == refusal("a surface needs three points that aren't on one line")
    }
  })
}

test "a spreadsheet's file is read, with its heading, comments and line ends" with scenarios {
  with_tool(() => {
    write_file(
      "site.csv",
      "\u{feff}# north field\r\nX,Y,Z\r\n0,0,100\r\n\r\n3000, 0, 700  # a peg\r\n0\t2000\t900",
    )
    expect output_of("site.csv --interval 400 --format lines", "") == """
      level,line,x,y
      400,1,0,750
      400,1,1500,0
      800,2,0,1750
      800,2,1500,1000

      """
  })
}

test "a point that's repeated counts once" with scenarios {
  with_tool(() => {
    input = "0 0 0\n2000 0 0\n0 2000 1000\n0 2000 1000\n2000 0 0\n0 0 0\n"
    expect output_of("-i 500 --rounds 1", input) == "level,x1,y1,x2,y2\n500,0,1000,1000,1000\n"
  })
}

test "a second height for a place is refused, naming both lines of the file" with scenarios {
  with_tool(() => {
    expect run_command("trace -i 500", input: "# pegs\n0 0 0\n2000 0 0\n0 2000 1000\n2000 0 1\n")
      == refusal("line 5: line 3 gives this place a different height")
  })
}

test "points on one line are refused before any DXF is written" with scenarios {
  with_tool(() => {
    input = "0 0 0\n1000 500 700\n2000 1000 1400\n3000 1500 0\n"
    expect run_command("trace -i 500 --format dxf", input: input)
      == refusal("a surface needs three points that aren't on one line")
  })
}

test "a height with a fraction is refused" with scenarios {
  with_tool(() => {
    expect run_command("trace -i 500", input: "0 0 0\n2000 0 0\n0 2000 1000.5\n")
      == refusal("line 3: expected x, y and z in whole millimetres")
  })
}

test "a valley floor on a level draws nothing" with scenarios {
  with_tool(() => {
    input = "0 0 500\n2000 0 500\n1000 3000 900\n1000 -3000 900\n"
    expect output_of("-i 500", input) == "level,x1,y1,x2,y2\n"
  })
}

// Finds as many segments as the real sweep, but names one triangle in place of all the others.
fn muddled_sweep(patches: [Patch], levels: Levels) -> List<Cuts> {
  sweep.contours(patches, levels).map(right => {
    var wrong = Cuts()
    for run in right.runs {
      wrong.add_level(run.level, List<u16>.filled(run.end - run.start, 0))
    }

    wrong
  })
}

test "if the sweep finds other segments, the exit code is 1 and nothing is written" with scenarios {
  scenarios.run(() => run_command_line(muddled_sweep), autostart: false, () => {
    format = each(Format.all)
    expect run_command("trace -i 500 --format {format.name}", input: pyramid) == CommandResult {
      exit_code: 1,
      stderr: "contours: the outputs differ: naive slicing gave 4 segments, and the sweep 4\n",
    }

    timed = run_command("bench -n 50 -i 1000 --rounds 1")
    expect (timed.exit_code, timed.stdout) == (1, "")
    expect timed.stderr.starts_with("contours: the outputs differ")
      and timed.stderr.lines().size == 1
  })
}

test "an interval has to be given, and has to be positive" with scenarios {
  with_tool(() => {
    for options in ["", "-i 0", "-i -5", "-i 2.5", "-i 5 --rounds 0"] {
      refused = run_command("trace pyramid.txt {options}")
      expect (refused.exit_code, refused.stdout) == (2, "")
    }
  })
}

test "bench has a line for each point count at each interval" with scenarios {
  with_tool(() => {
    timed = run_command("bench -n 10 -n 50 -i 5000 -i 1000 --rounds 1")
    expect (timed.exit_code, timed.stderr) == (0, "")

    rows = timed.stdout.lines().map(line => line.words().list())
    expect rows.map(row => "{row[0]} {row[2]}")
      == ["points interval", "10 5,000", "10 1,000", "50 5,000", "50 1,000"]
    expect run_command("bench -n 2").exit_code == 2
  })
}

// What a run that succeeds writes.
fn output_of(options: Str, survey: Str) -> Text {
  result = run_command("trace {options}", input: survey)
  expect result.exit_code == 0 and result.stderr.contains("speedup")
  result.stdout
}

const no_contours = "0 0 100\n1000 0 200\n0 1000 300\n"

test "a line goes anticlockwise round a hill, and repeats its first point" with scenarios {
  with_tool(() => {
    input = "0 0 0\n4000 0 0\n4000 4000 0\n0 4000 0\n2000 2000 1000\n"
    expect output_of("-i 500 --format lines", input) == """
      level,line,x,y
      500,1,1000,1000
      500,1,3000,1000
      500,1,3000,3000
      500,1,1000,3000
      500,1,1000,1000

      """
  })
}

test "lines go clockwise round a hollow, and are numbered through all the levels" with scenarios {
  with_tool(() => {
    input = "0 0 0\n4000 0 0\n4000 4000 0\n0 4000 0\n2000 2000 -1000\n"
    expect output_of("-i 500 --format lines", input) == """
      level,line,x,y
      -500,1,1000,1000
      -500,1,1000,3000
      -500,1,3000,3000
      -500,1,3000,1000
      -500,1,1000,1000
      0,2,0,0
      0,2,0,4000
      0,2,4000,4000
      0,2,4000,0
      0,2,0,0

      """
  })
}

test "open lines are spelled as segments are" with scenarios {
  with_tool(() => {
    input = "-1000 0 -300\n2000 0 600\n0 1000 0\n"
    expect output_of("-i 250 --format lines", input) == """
      level,line,x,y
      -250,1,-833.333333,166.666667
      -250,1,-833.333333,0
      0,2,0,1000
      0,2,0,0
      250,3,833.333333,583.333333
      250,3,833.333333,0
      500,4,1666.666667,166.666667
      500,4,1666.666667,0

      """
  })
}

test "lines touch at a saddle" with scenarios {
  with_tool(() => {
    input = "0 0 0\n4000 0 1000\n4000 4000 0\n0 4000 1000\n2000 2000 500\n"
    expect output_of("-i 500 --format lines", input) == """
      level,line,x,y
      500,1,0,2000
      500,1,2000,2000
      500,1,2000,0
      500,2,4000,2000
      500,2,2000,2000
      500,2,2000,4000

      """
  })
}

test "a ridge is a line of its own" with scenarios {
  with_tool(() => {
    input = "0 0 1000\n2000 0 500\n4000 0 500\n6000 0 500\n-2000 0 0\n0 2000 0\n"
      + "0 -2000 0\n3000 2000 0\n3000 -2000 0\n5000 2000 0\n5000 -2000 0\n8000 0 0\n"
    expect output_of("-i 500 --format lines", input) == """
      level,line,x,y
      500,1,-1000,0
      500,1,0,-1000
      500,1,2000,0
      500,1,0,1000
      500,1,-1000,0
      500,2,2000,0
      500,2,4000,0
      500,2,6000,0

      """
  })
}

test "a plateau on a level is outlined" with scenarios {
  with_tool(() => {
    input = "0 0 100\n9000 0 100\n4000 9000 100\n3000 2000 500\n5500 2000 500\n4000 5000 500\n"
    expect output_of("-i 500 --format lines", input) == """
      level,line,x,y
      500,1,3000,2000
      500,1,5500,2000
      500,1,4000,5000
      500,1,3000,2000

      """
  })
}

test "with no contours, the lines format has only its heading" with scenarios {
  with_tool(() => {
    expect output_of("-i 500 --format lines", no_contours) == "level,line,x,y\n"
  })
}

test "segments are the default format, and an unknown one is refused" with scenarios {
  with_tool(() => {
    expect output_of("-i 500 --format segments", pyramid) == pyramid_contours

    refused = run_command("trace pyramid.txt -i 500 --format svg")
    expect (refused.exit_code, refused.stdout) == (2, "") and refused.stderr.contains("--format")
  })
}

// Puts each of the words on a line of its own.
fn items(words: Str) -> Text { words.words().map(word => "{word}\n").join("") }

test "DXF has a polyline for each line, and a closed one doesn't repeat its first point"
    with scenarios {
  with_tool(() => {
    input = "0 0 0\n4000 0 0\n4000 4000 800\n0 4000 800\n2000 2000 1200\n"
    expected = """
      0 SECTION 2 ENTITIES
      0 POLYLINE 8 CONTOUR 66 1 10 0 20 0 30 500 70 0
      0 VERTEX 8 CONTOUR 10 0 20 2500 30 500
      0 VERTEX 8 CONTOUR 10 833.3333333 20 833.3333333 30 500
      0 VERTEX 8 CONTOUR 10 3166.6666667 20 833.3333333 30 500
      0 VERTEX 8 CONTOUR 10 4000 20 2500 30 500
      0 SEQEND
      0 POLYLINE 8 INDEX 66 1 10 0 20 0 30 1000 70 1
      0 VERTEX 8 INDEX 10 1000 20 3000 30 1000
      0 VERTEX 8 INDEX 10 1666.6666667 20 1666.6666667 30 1000
      0 VERTEX 8 INDEX 10 2333.3333333 20 1666.6666667 30 1000
      0 VERTEX 8 INDEX 10 3000 20 3000 30 1000
      0 SEQEND
      0 ENDSEC
      0 EOF
      """

    expect output_of("-i 500 --format dxf --index 1000", input) == items(expected)
    expect output_of("-i 500 --format dxf", input) == items(expected.replace("INDEX", "CONTOUR"))
  })
}

test "with no contours, DXF has only its first and last items" with scenarios {
  with_tool(() => {
    expect output_of("-i 500 --format dxf", no_contours)
      == "0\nSECTION\n2\nENTITIES\n0\nENDSEC\n0\nEOF\n"
  })
}

test "the index layer has the multiples, zero and negative ones too" with scenarios {
  with_tool(() => {
    ramp = "0 0 -25\n9 0 25\n0 9 25\n"
    for (index, expected) in [
      (20, "INDEX CONTOUR INDEX CONTOUR INDEX"),
      (10, "INDEX INDEX INDEX INDEX INDEX"),
      (1_000_000_000_000, "CONTOUR CONTOUR INDEX CONTOUR CONTOUR"),
    ] {
      polylines =
        output_of("-i 10 --format dxf --index {index}", ramp).split_text("POLYLINE\n8\n").list()
      expect polylines[1..].map(rest => rest.lines()[0]).join(" ") == expected
    }
  })
}

test "index contours at and below zero have their layer on every vertex" with scenarios {
  with_tool(() => {
    input = "0 0 -1100\n1200 0 100\n0 2400 100\n"
    expected = """
      0 SECTION 2 ENTITIES
      0 POLYLINE 8 INDEX 66 1 10 0 20 0 30 -1000 70 0
      0 VERTEX 8 INDEX 10 0 20 200 30 -1000
      0 VERTEX 8 INDEX 10 100 20 0 30 -1000
      0 SEQEND
      0 POLYLINE 8 CONTOUR 66 1 10 0 20 0 30 -500 70 0
      0 VERTEX 8 CONTOUR 10 0 20 1200 30 -500
      0 VERTEX 8 CONTOUR 10 600 20 0 30 -500
      0 SEQEND
      0 POLYLINE 8 INDEX 66 1 10 0 20 0 30 0 70 0
      0 VERTEX 8 INDEX 10 0 20 2200 30 0
      0 VERTEX 8 INDEX 10 1100 20 0 30 0
      0 SEQEND
      0 ENDSEC
      0 EOF
      """

    expect output_of("-i 500 --format dxf --index 1000", input) == items(expected)
  })
}

test "an index is refused unless it's for DXF, and a positive multiple of the interval"
    with scenarios {
  with_tool(() => {
    for options in [
      "--format dxf --index 750",
      "--format dxf --index 250",
      "--format dxf --index 0",
      "--format dxf --index -500",
      "--format dxf --index 1e3",
      "--format dxf --index",
      "--format lines --index 1000",
      "--format segments --index 1000",
      "--index 1000",
    ] {
      refused = run_command("trace -i 500 {options}", input: pyramid)
      expect (refused.exit_code, refused.stdout) == (2, "") and refused.stderr.contains("--index")
    }
  })
}

test "whole millimetres, in lines" with scenarios {
  with_tool(() => {
    input = "-1000 0 -300\n2000 0 600\n0 1000 0\n"
    expect output_of("-i 250 --format lines --decimals 0", input) == """
      level,line,x,y
      -250,1,-833,167
      -250,1,-833,0
      0,2,0,1000
      0,2,0,0
      250,3,833,583
      250,3,833,0
      500,4,1667,167
      500,4,1667,0

      """
  })
}

test "two decimals, in segments" with scenarios {
  with_tool(() => {
    input = "512000000 5400000000 100\n512007000 5400000000 1000\n512000000 5400011000 800\n"
    expect output_of("-i 250 --decimals 2", input) == """
      level,x1,y1,x2,y2
      250,512001166.67,5400000000,512000000,5400002357.14
      500,512003111.11,5400000000,512000000,5400006285.71
      750,512005055.56,5400000000,512000000,5400010214.29

      """
  })
}

test "one decimal, in DXF" with scenarios {
  with_tool(() => {
    input = "0 0 0\n4000 0 0\n4000 4000 800\n0 4000 800\n2000 2000 1200\n"
    expected = """
      0 SECTION 2 ENTITIES
      0 POLYLINE 8 CONTOUR 66 1 10 0 20 0 30 500 70 0
      0 VERTEX 8 CONTOUR 10 0 20 2500 30 500
      0 VERTEX 8 CONTOUR 10 833.3 20 833.3 30 500
      0 VERTEX 8 CONTOUR 10 3166.7 20 833.3 30 500
      0 VERTEX 8 CONTOUR 10 4000 20 2500 30 500
      0 SEQEND
      0 POLYLINE 8 INDEX 66 1 10 0 20 0 30 1000 70 1
      0 VERTEX 8 INDEX 10 1000 20 3000 30 1000
      0 VERTEX 8 INDEX 10 1666.7 20 1666.7 30 1000
      0 VERTEX 8 INDEX 10 2333.3 20 1666.7 30 1000
      0 VERTEX 8 INDEX 10 3000 20 3000 30 1000
      0 SEQEND
      0 ENDSEC
      0 EOF
      """

    expect output_of("-i 500 --format dxf --index 1000 --decimals 1", input) == items(expected)
  })
}

test "a half goes east or north" with scenarios {
  with_tool(() => {
    input = "-1001 -1001 0\n2002 -1000 1000\n1000 4000 1000\n"
    expect output_of("-i 500 --format lines --decimals 0", input) == """
      level,line,x,y
      500,1,0,1500
      500,1,501,-1000
      1000,2,1000,4000
      1000,2,2002,-1000

      """
  })
}

test "a coordinate is rounded once, from its exact position" with scenarios {
  with_tool(() => {
    input = "0 0 499\n3102 0 530\n0 24999 524\n"
    expect output_of("-i 500 --format lines --decimals 2", input) == """
      level,line,x,y
      500,1,0,999.96
      500,1,100.06,0

      """
  })
}

test "rounding leaves no trailing zeros and no bare point" with scenarios {
  with_tool(() => {
    input = "0 0 499\n3100 0 530\n0 24999 524\n"
    expect output_of("-i 500 --format lines --decimals 1", input) == """
      level,line,x,y
      500,1,0,1000
      500,1,100,0

      """
  })
}

test "--decimals never adds digits" with scenarios {
  with_tool(() => {
    input = "-1000 0 -300\n2000 0 600\n0 1000 0\n"
    expect output_of("-i 250 --format lines --decimals 17", input) == """
      level,line,x,y
      -250,1,-833.333333,166.666667
      -250,1,-833.333333,0
      0,2,0,1000
      0,2,0,0
      250,3,833.333333,583.333333
      250,3,833.333333,0
      500,4,1666.666667,166.666667
      500,4,1666.666667,0

      """
  })
}

test "decimals are refused unless they're a whole number from 0 to 17" with scenarios {
  with_tool(() => {
    for count in ["18", "-1", "1.5", "1e1", "two", "99999999999999999999", ""] {
      refused = run_command(
        "trace -i 250 --decimals {count}",
        input: "-1000 0 -300\n2000 0 600\n0 1000 0\n",
      )
      expect (refused.exit_code, refused.stdout) == (2, "")
        and refused.stderr.contains("--decimals")
    }

    expect run_command("bench --decimals 1").exit_code == 2
    expect run_command("trace --help").stdout.contains("--decimals N")
  })
}

test "a peak that rounds to a point draws nothing, in any format" with scenarios {
  with_tool(() => {
    input = "0 0 0\n40 0 0\n40 40 0\n0 40 0\n20 20 501\n"
    options = "-i 500 --format {each(Format.all).name}"
    expect output_of("{options} --decimals 0", input) == output_of(options, no_contours)
    expect output_of("{options} --decimals 2", input).contains("19.96")
  })
}

test "a wall that rounds to no width is drawn once, and such a ditch isn't drawn" with scenarios {
  with_tool(() => {
    wall = "0 0 501\n90 0 501\n45 99 1\n45 -99 1\n"
    expect output_of("-i 500 --decimals 0", wall) == "level,x1,y1,x2,y2\n500,90,0,0,0\n"
    expect output_of("-i 500 --decimals 0 --format lines", wall)
      == "level,line,x,y\n500,1,0,0\n500,1,90,0\n"

    ditch = "0 0 499\n90 0 499\n45 99 999\n45 -99 999\n"
    expect output_of("-i 500 --decimals 0", ditch) == "level,x1,y1,x2,y2\n"
    expect output_of("-i 500 --decimals 0 --format lines", ditch) == "level,line,x,y\n"
  })
}

test "two segments that round alike and run the same way are drawn, in any format" with scenarios {
  with_tool(() => {
    // A third passes between them, and is cut at their ends.
    input = "2 2 25\n3 3 15\n7 6 14\n4 4 27\n4 5 5\n"
    expect output_of("-i 20 --decimals 0", input) == "level,x1,y1,x2,y2\n20,4,4,3,3\n20,4,4,6,5\n"
    expect output_of("-i 20 --decimals 0 --format lines", input)
      == "level,line,x,y\n20,1,4,4\n20,1,6,5\n20,2,4,4\n20,2,3,3\n"
    expect output_of("-i 20 --decimals 0 --format dxf", input).contains("POLYLINE")
  })
}

test "a contour that zigzags along a turned grid's side is drawn in whole millimetres"
    with scenarios {
  with_tool(() => {
    input = "2188 0 100490\n1459 173 100656\n729 347 100832\n486 405 100871\n243 463 100936\n"
      + "0 521 100999\n1000 -3000 100700\n"
    expect output_of("-i 500 --format lines --decimals 0", input) == """
      level,line,x,y
      100500,1,2131,-143
      100500,1,2144,10
      100500,1,2145,10

      """

    expect output_of("-i 500 --format segments --decimals 0", input) == """
      level,x1,y1,x2,y2
      100500,2131,-143,2144,10
      100500,2145,10,2144,10

      """
  })
}

test "a contour that zigzags is drawn in tenths too" with scenarios {
  with_tool(() => {
    input = "96 29 488\n287 88 501\n573 176 544\n0 0 481\n900 -2900 400\n"
    expect output_of("-i 500 --format lines --decimals 1", input) == """
      level,line,x,y
      500,1,172.8,53.1
      500,1,272.3,83.5
      500,1,293.1,58.4
      500,1,672.9,-763.9

      """
  })
}

test "a contour skips a spur that it would cross, and the spur is a ridge" with scenarios {
  with_tool(() => {
    input = "149 581 546\n0 0 431\n50 194 506\n25 97 499\n2900 -700 300\n"
    expect output_of("-i 500 --format lines --decimals 0", input) == """
      level,line,x,y
      500,1,89,349
      500,1,29,111
      500,1,133,168
      500,1,663,341
      500,2,29,111
      500,2,28,107

      """

    expect output_of("-i 500 --format segments --decimals 0", input) == """
      level,x1,y1,x2,y2
      500,28,107,29,111
      500,89,349,29,111
      500,133,168,29,111
      500,663,341,133,168

      """
  })
}

test "a tiny hill that would go clockwise is an open ridge" with scenarios {
  with_tool(() => {
    input = "0 -100 100\n-200 -500 100\n200 1300 200\n0 0 501\n"
    expected = """
      0 SECTION 2 ENTITIES
      0 POLYLINE 8 CONTOUR 66 1 10 0 20 0 30 500 70 0
      0 VERTEX 8 CONTOUR 10 0 20 -1 30 500
      0 VERTEX 8 CONTOUR 10 0 20 0 30 500
      0 VERTEX 8 CONTOUR 10 1 20 4 30 500
      0 SEQEND
      0 ENDSEC
      0 EOF
      """

    expect output_of("-i 500 --format dxf --decimals 0", input) == items(expected)
  })
}

test "a half goes east or north in the middle of a segment too" with scenarios {
  with_tool(() => {
    input = "4 4 900\n6 1 400\n6 8 300\n7 14 900\n"
    expect output_of("-i 500 --format segments --decimals 0", input) == """
      level,x1,y1,x2,y2
      500,5,7,6,4
      500,6,4,6,2
      500,6,10,5,7
      500,6,10,6,4

      """
  })
}

test "a ditch that rounds to no width isn't drawn, however long it is" with scenarios {
  with_tool(() => {
    input = "0 0 19999\n10000 0 19999\n5000 6000 39000\n5000 -6000 39000\n"
    expect output_of("-i 20000 --format segments --decimals 0", input) == "level,x1,y1,x2,y2\n"
  })
}

// The `dxf` format, and its index layer.
import server/scenarios { run_command }
import ../main { hillside, items, no_contours, output_of, pyramid, with_tool }

test "DXF has a polyline for each line, and a closed one doesn't repeat its first point"
    with scenarios {
  with_tool(() => {
    expected = """
      0 SECTION 2 ENTITIES
      0 POLYLINE 8 CONTOUR 66 1 10 0 20 0 30 500 70 0
      0 VERTEX 8 CONTOUR 10 0 20 2500 30 500
      0 VERTEX 8 CONTOUR 10 833.3333333 20 833.3333333 30 500
      0 VERTEX 8 CONTOUR 10 3166.6666667 20 833.3333333 30 500
      0 VERTEX 8 CONTOUR 10 4000 20 2500 30 500
      0 SEQEND
      0 POLYLINE 8 INDEX 66 1 10 0 20 0 30 1000 70 1
      0 VERTEX 8 INDEX 10 1000 20 3000 30 1000
      0 VERTEX 8 INDEX 10 1666.6666667 20 1666.6666667 30 1000
      0 VERTEX 8 INDEX 10 2333.3333333 20 1666.6666667 30 1000
      0 VERTEX 8 INDEX 10 3000 20 3000 30 1000
      0 SEQEND
      0 ENDSEC
      0 EOF
      """

    expect output_of("-i 500 --format dxf --index 1000", hillside) == items(expected)
    expect output_of("-i 500 --format dxf", hillside) == items(expected.replace("INDEX", "CONTOUR"))
  })
}

test "with no contours, DXF has only its first and last items" with scenarios {
  with_tool(() => {
    expect output_of("-i 500 --format dxf", no_contours)
      == "0\nSECTION\n2\nENTITIES\n0\nENDSEC\n0\nEOF\n"
  })
}

test "the index layer has the multiples, zero and negative ones too" with scenarios {
  with_tool(() => {
    ramp = "0 0 -25\n9 0 25\n0 9 25\n"
    for (index, expected) in [
      (20, "INDEX CONTOUR INDEX CONTOUR INDEX"),
      (10, "INDEX INDEX INDEX INDEX INDEX"),
      (1_000_000_000_000, "CONTOUR CONTOUR INDEX CONTOUR CONTOUR"),
    ] {
      polylines =
        output_of("-i 10 --format dxf --index {index}", ramp).split_text("POLYLINE\n8\n").list()
      expect polylines[1..].map(rest => rest.lines()[0]).join(" ") == expected
    }
  })
}

test "index contours at and below zero have their layer on every vertex" with scenarios {
  with_tool(() => {
    input = "0 0 -1100\n1200 0 100\n0 2400 100\n"
    expected = """
      0 SECTION 2 ENTITIES
      0 POLYLINE 8 INDEX 66 1 10 0 20 0 30 -1000 70 0
      0 VERTEX 8 INDEX 10 0 20 200 30 -1000
      0 VERTEX 8 INDEX 10 100 20 0 30 -1000
      0 SEQEND
      0 POLYLINE 8 CONTOUR 66 1 10 0 20 0 30 -500 70 0
      0 VERTEX 8 CONTOUR 10 0 20 1200 30 -500
      0 VERTEX 8 CONTOUR 10 600 20 0 30 -500
      0 SEQEND
      0 POLYLINE 8 INDEX 66 1 10 0 20 0 30 0 70 0
      0 VERTEX 8 INDEX 10 0 20 2200 30 0
      0 VERTEX 8 INDEX 10 1100 20 0 30 0
      0 SEQEND
      0 ENDSEC
      0 EOF
      """

    expect output_of("-i 500 --format dxf --index 1000", input) == items(expected)
  })
}

test "an index is refused unless it's for DXF, and a positive multiple of the interval"
    with scenarios {
  with_tool(() => {
    for options in [
      "--format dxf --index 750",
      "--format dxf --index 250",
      "--format dxf --index 0",
      "--format dxf --index -500",
      "--format dxf --index 1e3",
      "--format dxf --index",
      "--format lines --index 1000",
      "--format segments --index 1000",
      "--index 1000",
    ] {
      refused = run_command("trace -i 500 {options}", input: pyramid)
      expect (refused.exit_code, refused.stdout) == (2, "") and refused.stderr.contains("--index")
    }
  })
}

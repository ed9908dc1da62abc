// How --decimals rounds a coordinate.
import server/scenarios { run_command }
import ../main { hillside, items, output_of, slope, slope_lines, with_tool }

test "two decimals, in segments" with scenarios {
  with_tool(() => {
    input = "512000000 5400000000 100\n512007000 5400000000 1000\n512000000 5400011000 800\n"
    expect output_of("-i 250 --decimals 2", input) == """
      level,x1,y1,x2,y2
      250,512001166.67,5400000000,512000000,5400002357.14
      500,512003111.11,5400000000,512000000,5400006285.71
      750,512005055.56,5400000000,512000000,5400010214.29

      """
  })
}

test "whole millimetres, in lines" with scenarios {
  with_tool(() => {
    expect output_of("-i 250 --format lines --decimals 0", slope) == """
      level,line,x,y
      -250,1,-833,167
      -250,1,-833,0
      0,2,0,1000
      0,2,0,0
      250,3,833,583
      250,3,833,0
      500,4,1667,167
      500,4,1667,0

      """
  })
}

test "one decimal, in DXF" with scenarios {
  with_tool(() => {
    expected = """
      0 SECTION 2 ENTITIES
      0 POLYLINE 8 CONTOUR 66 1 10 0 20 0 30 500 70 0
      0 VERTEX 8 CONTOUR 10 0 20 2500 30 500
      0 VERTEX 8 CONTOUR 10 833.3 20 833.3 30 500
      0 VERTEX 8 CONTOUR 10 3166.7 20 833.3 30 500
      0 VERTEX 8 CONTOUR 10 4000 20 2500 30 500
      0 SEQEND
      0 POLYLINE 8 INDEX 66 1 10 0 20 0 30 1000 70 1
      0 VERTEX 8 INDEX 10 1000 20 3000 30 1000
      0 VERTEX 8 INDEX 10 1666.7 20 1666.7 30 1000
      0 VERTEX 8 INDEX 10 2333.3 20 1666.7 30 1000
      0 VERTEX 8 INDEX 10 3000 20 3000 30 1000
      0 SEQEND
      0 ENDSEC
      0 EOF
      """

    expect output_of("-i 500 --format dxf --index 1000 --decimals 1", hillside) == items(expected)
  })
}

test "a coordinate is rounded once, from its exact position" with scenarios {
  with_tool(() => {
    input = "0 0 499\n3102 0 530\n0 24999 524\n"
    expect output_of("-i 500 --format lines --decimals 2", input) == """
      level,line,x,y
      500,1,0,999.96
      500,1,100.06,0

      """
  })
}

test "rounding leaves no trailing zeros and no bare point" with scenarios {
  with_tool(() => {
    input = "0 0 499\n3100 0 530\n0 24999 524\n"
    expect output_of("-i 500 --format lines --decimals 1", input) == """
      level,line,x,y
      500,1,0,1000
      500,1,100,0

      """
  })
}

test "--decimals never adds digits" with scenarios {
  with_tool(() => {
    expect output_of("-i 250 --format lines --decimals 17", slope) == slope_lines
  })
}

test "decimals are refused unless they're a whole number from 0 to 17" with scenarios {
  with_tool(() => {
    for count in ["18", "-1", "1.5", "1e1", "two", "99999999999999999999", ""] {
      refused = run_command("trace -i 250 --decimals {count}", input: slope)
      expect (refused.exit_code, refused.stdout) == (2, "")
        and refused.stderr.contains("--decimals")
    }

    expect run_command("bench --decimals 1").exit_code == 2
    expect run_command("trace --help").stdout.contains("--decimals N")
  })
}

test "a half goes east or north" with scenarios {
  with_tool(() => {
    input = "-1001 -1001 0\n2002 -1000 1000\n1000 4000 1000\n"
    expect output_of("-i 500 --format lines --decimals 0", input) == """
      level,line,x,y
      500,1,0,1500
      500,1,501,-1000
      1000,2,1000,4000
      1000,2,2002,-1000

      """
  })
}

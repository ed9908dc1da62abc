// The `lines` format.
import server/scenarios
import ../main { no_contours, output_of, pyramid, slope, slope_lines, with_tool }

test "a line goes anticlockwise round a hill, and repeats its first point" with scenarios {
  with_tool(() => {
    expect output_of("-i 500 --format lines", pyramid) == """
      level,line,x,y
      500,1,1000,1000
      500,1,3000,1000
      500,1,3000,3000
      500,1,1000,3000
      500,1,1000,1000

      """
  })
}

test "lines go clockwise round a hollow, and are numbered through all the levels" with scenarios {
  with_tool(() => {
    input = "0 0 0\n4000 0 0\n4000 4000 0\n0 4000 0\n2000 2000 -1000\n"
    expect output_of("-i 500 --format lines", input) == """
      level,line,x,y
      -500,1,1000,1000
      -500,1,1000,3000
      -500,1,3000,3000
      -500,1,3000,1000
      -500,1,1000,1000
      0,2,0,0
      0,2,0,4000
      0,2,4000,4000
      0,2,4000,0
      0,2,0,0

      """
  })
}

test "open lines are spelled as segments are" with scenarios {
  with_tool(() => {
    expect output_of("-i 250 --format lines", slope) == slope_lines
  })
}

test "lines touch at a saddle" with scenarios {
  with_tool(() => {
    input = "0 0 0\n4000 0 1000\n4000 4000 0\n0 4000 1000\n2000 2000 500\n"
    expect output_of("-i 500 --format lines", input) == """
      level,line,x,y
      500,1,0,2000
      500,1,2000,2000
      500,1,2000,0
      500,2,4000,2000
      500,2,2000,2000
      500,2,2000,4000

      """
  })
}

test "a ridge is a line of its own" with scenarios {
  with_tool(() => {
    input = "0 0 1000\n2000 0 500\n4000 0 500\n6000 0 500\n-2000 0 0\n0 2000 0\n"
      + "0 -2000 0\n3000 2000 0\n3000 -2000 0\n5000 2000 0\n5000 -2000 0\n8000 0 0\n"
    expect output_of("-i 500 --format lines", input) == """
      level,line,x,y
      500,1,-1000,0
      500,1,0,-1000
      500,1,2000,0
      500,1,0,1000
      500,1,-1000,0
      500,2,2000,0
      500,2,4000,0
      500,2,6000,0

      """
  })
}

test "a plateau on a level is outlined" with scenarios {
  with_tool(() => {
    input = "0 0 100\n9000 0 100\n4000 9000 100\n3000 2000 500\n5500 2000 500\n4000 5000 500\n"
    expect output_of("-i 500 --format lines", input) == """
      level,line,x,y
      500,1,3000,2000
      500,1,5500,2000
      500,1,4000,5000
      500,1,3000,2000

      """
  })
}

test "with no contours, the lines format has only its heading" with scenarios {
  with_tool(() => {
    expect output_of("-i 500 --format lines", no_contours) == "level,line,x,y\n"
  })
}

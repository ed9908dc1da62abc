// What --decimals draws where rounding brings segments together.
import server/scenarios
import ../main { each_format, items, no_contours, output_of, with_tool }

test "a peak that rounds to a point draws nothing, in any format" with scenarios {
  with_tool(() => {
    input = "0 0 0\n40 0 0\n40 40 0\n0 40 0\n20 20 501\n"
    options = "-i 500 --format {each_format()}"
    expect output_of("{options} --decimals 0", input) == output_of(options, no_contours)
    expect output_of("{options} --decimals 2", input).contains("19.96")
  })
}

test "a wall that rounds to no width is drawn once, and such a ditch isn't drawn" with scenarios {
  with_tool(() => {
    wall = "0 0 501\n90 0 501\n45 99 1\n45 -99 1\n"
    expect output_of("-i 500 --decimals 0", wall) == "level,x1,y1,x2,y2\n500,90,0,0,0\n"
    expect output_of("-i 500 --decimals 0 --format lines", wall)
      == "level,line,x,y\n500,1,0,0\n500,1,90,0\n"

    ditch = "0 0 499\n90 0 499\n45 99 999\n45 -99 999\n"
    expect output_of("-i 500 --decimals 0", ditch) == "level,x1,y1,x2,y2\n"
    expect output_of("-i 500 --decimals 0 --format lines", ditch) == "level,line,x,y\n"
  })
}

test "a ditch that rounds to no width isn't drawn, however long it is" with scenarios {
  with_tool(() => {
    input = "0 0 19999\n10000 0 19999\n5000 6000 39000\n5000 -6000 39000\n"
    expect output_of("-i 20000 --format segments --decimals 0", input) == "level,x1,y1,x2,y2\n"
  })
}

test "a tiny hill that would go clockwise is an open ridge" with scenarios {
  with_tool(() => {
    input = "0 -100 100\n-200 -500 100\n200 1300 200\n0 0 501\n"
    expected = """
      0 SECTION 2 ENTITIES
      0 POLYLINE 8 CONTOUR 66 1 10 0 20 0 30 500 70 0
      0 VERTEX 8 CONTOUR 10 0 20 -1 30 500
      0 VERTEX 8 CONTOUR 10 0 20 0 30 500
      0 VERTEX 8 CONTOUR 10 1 20 4 30 500
      0 SEQEND
      0 ENDSEC
      0 EOF
      """

    expect output_of("-i 500 --format dxf --decimals 0", input) == items(expected)
  })
}

test "two segments that round alike and run the same way are drawn, in any format" with scenarios {
  with_tool(() => {
    // A third passes between them, and is cut at their ends.
    input = "2 2 25\n3 3 15\n7 6 14\n4 4 27\n4 5 5\n"
    expect output_of("-i 20 --decimals 0", input) == "level,x1,y1,x2,y2\n20,4,4,3,3\n20,4,4,6,5\n"
    expect output_of("-i 20 --decimals 0 --format lines", input)
      == "level,line,x,y\n20,1,4,4\n20,1,6,5\n20,2,4,4\n20,2,3,3\n"
    expect output_of("-i 20 --decimals 0 --format dxf", input).contains("POLYLINE")
  })
}

test "a contour that zigzags along a turned grid's side is drawn in whole millimetres"
    with scenarios {
  with_tool(() => {
    input = "2188 0 100490\n1459 173 100656\n729 347 100832\n486 405 100871\n243 463 100936\n"
      + "0 521 100999\n1000 -3000 100700\n"
    expect output_of("-i 500 --format lines --decimals 0", input) == """
      level,line,x,y
      100500,1,2131,-143
      100500,1,2144,10
      100500,1,2145,10

      """

    expect output_of("-i 500 --format segments --decimals 0", input) == """
      level,x1,y1,x2,y2
      100500,2131,-143,2144,10
      100500,2145,10,2144,10

      """
  })
}

test "a contour that zigzags is drawn in tenths too" with scenarios {
  with_tool(() => {
    input = "96 29 488\n287 88 501\n573 176 544\n0 0 481\n900 -2900 400\n"
    expect output_of("-i 500 --format lines --decimals 1", input) == """
      level,line,x,y
      500,1,172.8,53.1
      500,1,272.3,83.5
      500,1,293.1,58.4
      500,1,672.9,-763.9

      """
  })
}

test "a contour skips a spur that it would cross, and the spur is a ridge" with scenarios {
  with_tool(() => {
    input = "149 581 546\n0 0 431\n50 194 506\n25 97 499\n2900 -700 300\n"
    expect output_of("-i 500 --format lines --decimals 0", input) == """
      level,line,x,y
      500,1,89,349
      500,1,29,111
      500,1,133,168
      500,1,663,341
      500,2,29,111
      500,2,28,107

      """

    expect output_of("-i 500 --format segments --decimals 0", input) == """
      level,x1,y1,x2,y2
      500,28,107,29,111
      500,89,349,29,111
      500,133,168,29,111
      500,663,341,133,168

      """
  })
}

test "a half goes east or north in the middle of a segment too" with scenarios {
  with_tool(() => {
    input = "4 4 900\n6 1 400\n6 8 300\n7 14 900\n"
    expect output_of("-i 500 --format segments --decimals 0", input) == """
      level,x1,y1,x2,y2
      500,5,7,6,4
      500,6,4,6,2
      500,6,10,5,7
      500,6,10,6,4

      """
  })
}

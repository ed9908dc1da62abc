// What a survey may hold, and which are refused.
import server/scenarios { CommandResult, run_command, write_file }
import ../main { output_of, with_tool }

fn refusal(message: Str) -> CommandResult {
  CommandResult { exit_code: 2, stderr: "contours: {message}\n" }
}

test "a spreadsheet's file is read, with its heading, comments and line ends" with scenarios {
  with_tool(() => {
    write_file(
      "site.csv",
      "\u{feff}# north field\r\nX,Y,Z\r\n0,0,100\r\n\r\n3000, 0, 700  # a peg\r\n0\t2000\t900",
    )
    expect output_of("site.csv --interval 400 --format lines", "") == """
      level,line,x,y
      400,1,0,750
      400,1,1500,0
      800,2,0,1750
      800,2,1500,1000

      """
  })
}

test "a point that's repeated counts once" with scenarios {
  with_tool(() => {
    input = "0 0 0\n2000 0 0\n0 2000 1000\n0 2000 1000\n2000 0 0\n0 0 0\n"
    expect output_of("-i 500 --rounds 1", input) == "level,x1,y1,x2,y2\n500,0,1000,1000,1000\n"
  })
}

test "a survey that can't be used is refused, with nothing written" with scenarios {
  with_tool(() => {
    expect run_command("trace x -i 1") == refusal("\"x\": no such file or folder")
    expect run_command("trace -i 1", input: "0 0 0\n1 2\n")
      == refusal("line 2: expected x, y and z in whole millimetres")
    expect run_command("trace -i 1", input: "0 0 0\n0 0 1\n")
      == refusal("line 2: line 1 gives this place a different height")
    for input in ["", "0 0 0\n1 1 5\n2 2 9\n"] {
      expect run_command("trace -i 1", input: input)
        == refusal("a surface needs three points that aren't on one line")
    }
  })
}

test "a height with a fraction is refused" with scenarios {
  with_tool(() => {
    expect run_command("trace -i 500", input: "0 0 0\n2000 0 0\n0 2000 1000.5\n")
      == refusal("line 3: expected x, y and z in whole millimetres")
  })
}

test "a second height for a place is refused, naming both lines of the file" with scenarios {
  with_tool(() => {
    expect run_command("trace -i 500", input: "# pegs\n0 0 0\n2000 0 0\n0 2000 1000\n2000 0 1\n")
      == refusal("line 5: line 3 gives this place a different height")
  })
}

test "points on one line are refused before any DXF is written" with scenarios {
  with_tool(() => {
    input = "0 0 0\n1000 500 700\n2000 1000 1400\n3000 1500 0\n"
    expect run_command("trace -i 500 --format dxf", input: input)
      == refusal("a surface needs three points that aren't on one line")
  })
}

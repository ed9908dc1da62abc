// The `segments` format, which is the default.
import server/scenarios { run_command }
import ../main { output_of, pyramid, with_tool }

const pyramid_contours = """
  level,x1,y1,x2,y2
  500,1000,1000,1000,3000
  500,1000,1000,3000,1000
  500,1000,3000,3000,3000
  500,3000,1000,3000,3000

  """

test "trace writes the segments, and reports on standard error" with scenarios {
  with_tool(() => {
    traced = run_command("trace pyramid.txt --interval 500")
    expect (traced.exit_code, traced.stdout) == (0, pyramid_contours)
    expect traced.stderr.lines()[1].words().list()[..5] == ["5", "4", "500", "2", "4"]
    expect run_command("trace -i 500", input: pyramid).stdout == pyramid_contours
  })
}

test "segments are the default format, and an unknown one is refused" with scenarios {
  with_tool(() => {
    expect output_of("-i 500 --format segments", pyramid) == pyramid_contours

    refused = run_command("trace pyramid.txt -i 500 --format svg")
    expect (refused.exit_code, refused.stdout) == (2, "") and refused.stderr.contains("--format")
  })
}

test "ground that no level crosses has only the heading" with scenarios {
  with_tool(() => {
    traced = run_command("trace -i 100", input: "0 0 100\n9 0 100\n0 9 100\n")
    expect (traced.exit_code, traced.stdout) == (0, "level,x1,y1,x2,y2\n")
  })
}

test "a valley floor on a level draws nothing" with scenarios {
  with_tool(() => {
    input = "0 0 500\n2000 0 500\n1000 3000 900\n1000 -3000 900\n"
    expect output_of("-i 500", input) == "level,x1,y1,x2,y2\n"
  })
}

// These tests run the real main on a simulated machine.
import server/scenarios { CommandResult, run_command }

// A pyramid whose base and peak are both exactly on a level.
const pyramid = "0 0 0\n4000 0 0\n4000 4000 0\n0 4000 0\n2000 2000 1000\n"

const pyramid_contours = """
  level,x1,y1,x2,y2
  500,1000,1000,1000,3000
  500,1000,1000,3000,1000
  500,1000,3000,3000,3000
  500,3000,1000,3000,3000

  """

fn with_tool(scene: fn()) {
  scenarios.run(main, autostart: false, files: [("pyramid.txt", pyramid)], scene)
}

fn refusal(message: Str) -> CommandResult {
  CommandResult { exit_code: 2, stderr: "contours: {message}\n" }
}

test "trace writes the segments, and reports on standard error" with scenarios {
  with_tool(() => {
    traced = run_command("trace pyramid.txt --interval 500")
    expect (traced.exit_code, traced.stdout) == (0, pyramid_contours)
    expect traced.stderr.lines()[1].words().list()[..5] == ["5", "4", "500", "2", "4"]
    expect run_command("trace -i 500", input: pyramid).stdout == pyramid_contours
  })
}

test "ground that no level crosses has only the heading" with scenarios {
  with_tool(() => {
    traced = run_command("trace -i 100", input: "0 0 100\n9 0 100\n0 9 100\n")
    expect (traced.exit_code, traced.stdout) == (0, "level,x1,y1,x2,y2\n")
  })
}

test "a survey that can't be used is refused, with nothing written" with scenarios {
  with_tool(() => {
    expect run_command("trace x -i 1") == refusal("\"x\": no such file or folder")
    expect run_command("trace -i 1", input: "0 0 0\n1 2\n")
      == refusal("line 2: expected x, y and z in whole millimetres")
    expect run_command("trace -i 1", input: "0 0 0\n0 0 1\n")
      == refusal("line 2: line 1 gives this place a different height")
    for input in ["", "0 0 0\n1 1 5\n2 2 9\n"] {
      expect run_command("trace -i 1", input: input)
        == refusal("a surface needs three points that aren't on one line")
    }
  })
}

// Finds as many segments as the real sweep, but names one triangle in place of all the others.
fn muddled_sweep(patches: [Patch], levels: Levels) -> List<Cuts> {
  sweep.contours(patches, levels).map(right => {
    var wrong = Cuts()
    for run in right.runs {
      wrong.add_level(run.level, List<u16>.filled(run.end - run.start, 0))
    }

    wrong
  })
}

test "if the sweep finds other segments, the exit code is 1 and nothing is written" with scenarios {
  scenarios.run(() => run_command_line(muddled_sweep), autostart: false, () => {
    expect run_command("trace -i 500", input: pyramid) == CommandResult {
      exit_code: 1,
      stderr: "contours: the outputs differ: naive slicing gave 4 segments, and the sweep 4\n",
    }

    timed = run_command("bench -n 50 -i 1000 --rounds 1")
    expect (timed.exit_code, timed.stdout) == (1, "")
    expect timed.stderr.starts_with("contours: the outputs differ")
      and timed.stderr.lines().size == 1
  })
}

test "an interval has to be given, and has to be positive" with scenarios {
  with_tool(() => {
    for options in ["", "-i 0", "-i -5", "-i 2.5", "-i 5 --rounds 0"] {
      refused = run_command("trace pyramid.txt {options}")
      expect (refused.exit_code, refused.stdout) == (2, "")
    }
  })
}

test "bench has a line for each point count at each interval" with scenarios {
  with_tool(() => {
    timed = run_command("bench -n 10 -n 50 -i 5000 -i 1000 --rounds 1")
    expect (timed.exit_code, timed.stderr) == (0, "")

    rows = timed.stdout.lines().map(line => line.words().list())
    expect rows.map(row => "{row[0]} {row[2]}")
      == ["points interval", "10 5,000", "10 1,000", "50 5,000", "50 1,000"]
    expect run_command("bench -n 2").exit_code == 2
  })
}

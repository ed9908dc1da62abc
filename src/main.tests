// These tests run the real main on a simulated machine. So do those in end_to_end/, which has a
// file for each topic, and shares the surveys and the helpers here.
import server/scenarios { CommandResult, run_command }

// A pyramid whose base and peak are both exactly on a level.
pub const pyramid = "0 0 0\n4000 0 0\n4000 4000 0\n0 4000 0\n2000 2000 1000\n"

// A hill on rising ground, which has an open contour at 500 and a closed one at 1000.
pub const hillside = "0 0 0\n4000 0 0\n4000 4000 800\n0 4000 800\n2000 2000 1200\n"

pub const no_contours = "0 0 100\n1000 0 200\n0 1000 300\n"

// One triangle, and its lines at an interval of 250, whose coordinates aren't whole.
pub const slope = "-1000 0 -300\n2000 0 600\n0 1000 0\n"

pub const slope_lines = """
  level,line,x,y
  -250,1,-833.333333,166.666667
  -250,1,-833.333333,0
  0,2,0,1000
  0,2,0,0
  250,3,833.333333,583.333333
  250,3,833.333333,0
  500,4,1666.666667,166.666667
  500,4,1666.666667,0

  """

pub fn with_tool(scene: fn()) {
  scenarios.run(main, autostart: false, files: [("pyramid.txt", pyramid)], scene)
}

// What a run that succeeds writes.
pub fn output_of(options: Str, survey: Str) -> Text {
  result = run_command("trace {options}", input: survey)
  expect result.exit_code == 0 and result.stderr.contains("speedup")
  result.stdout
}

// Runs the test once with the name of each format.
pub fn each_format() -> Text { each(Format.all).name }

// Puts each of the words on a line of its own, as DXF does.
pub fn items(words: Str) -> Text { words.words().map(word => "{word}\n").join("") }

test "an interval has to be given, and has to be positive" with scenarios {
  with_tool(() => {
    for options in ["", "-i 0", "-i -5", "-i 2.5", "-i 5 --rounds 0"] {
      refused = run_command("trace pyramid.txt {options}")
      expect (refused.exit_code, refused.stdout) == (2, "")
    }
  })
}

test "bench has a line for each point count at each interval" with scenarios {
  with_tool(() => {
    timed = run_command("bench -n 10 -n 50 -i 5000 -i 1000 --rounds 1")
    expect (timed.exit_code, timed.stderr) == (0, "")

    rows = timed.stdout.lines().map(line => line.words().list())
    expect rows.map(row => "{row[0]} {row[2]}")
      == ["points interval", "10 5,000", "10 1,000", "50 5,000", "50 1,000"]
    expect run_command("bench -n 2").exit_code == 2
  })
}

// Finds as many segments as the real sweep, but names one triangle in place of all the others.
fn muddled_sweep(patches: [Patch], levels: Levels) -> List<Cuts> {
  sweep.contours(patches, levels).map(right => {
    var wrong = Cuts()
    for run in right.runs {
      wrong.add_level(run.level, List<u16>.filled(run.end - run.start, 0))
    }

    wrong
  })
}

test "if the sweep finds other segments, the exit code is 1 and nothing is written" with scenarios {
  scenarios.run(() => run_command_line(muddled_sweep), autostart: false, () => {
    expect run_command("trace -i 500 --format {each_format()}", input: pyramid) == CommandResult {
      exit_code: 1,
      stderr: "contours: the outputs differ: naive slicing gave 4 segments, and the sweep 4\n",
    }

    timed = run_command("bench -n 50 -i 1000 --rounds 1")
    expect (timed.exit_code, timed.stdout) == (1, "")
    expect timed.stderr.starts_with("contours: the outputs differ")
      and timed.stderr.lines().size == 1
  })
}

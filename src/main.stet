// The command line. Only this module reads or writes anything.
import cli
import cores
import io
import ./reading/survey
import ./rounding/fixed_point { DecimalCount }
import ./slicing/cuts { Cuts }
import ./slicing/gathering { Contours }
import ./slicing/levels { Interval, Levels }
import ./slicing/patch { Patch }
import ./slicing/repeats
import ./slicing/sweep
import ./timing/race { Rounds }
import ./timing/terrain { PointCount }
import ./triangulating/mesh { Mesh }
import ./writing/line_output
import ./writing/segment_csv

// Draws contours by a sweep and by naive slicing, and times the two. All lengths are millimetres.
type Command =
  | trace(Trace)  // write a survey's contours
  | bench(Bench)  // time the two methods on made-up hills of several sizes

data Trace {
  file: cli.File?,             // lines of x, y and z (default: standard input)
  interval: Interval,          // the height between contours
  format: Format = :segments,  // loose segments or joined lines as CSV, or lines for CAD
  index: Interval?,            // in DXF, put the multiples of this height on the layer INDEX
  decimals: DecimalCount?,     // round x and y to at most this many decimals of a millimetre
  rounds: Rounds = 5,          // how many times to time each method
}
  where index is none or format is :dxf, "--index needs --format dxf",
    (index else interval) % interval == 0, "--index has to be a multiple of --interval"

type Format = segments | lines | dxf

data Bench {
  points: List<PointCount> = [1000, 10_000, 100_000],  // a number of points to try
  intervals: List<Interval> = [5000, 1000, 250, 50],   // a contour interval to try
  rounds: Rounds = 5,                                  // how many times to time each method
  seed: Int = 1,                                       // chooses where the points fall
}

Command is cli.Cli

Trace is cli.Cli {
  file as "FILE",
  interval as "-i --interval MM",
  format as "--format",
  index as "--index MM",
  decimals as "--decimals N"
}

Bench is cli.Cli { points as "-n --points", intervals as "-i --interval MM" }

fn run_trace(options: Trace, sweep_patches: fn([Patch], Levels) -> List<Cuts>) {
  site = survey.parse(io.reader_or_stdin(options.file?.path()), (edit reader) => reader.next())
  origin = site.origin
  ground = Mesh(take site.points)
  (found, score) = race.run(ground, options.interval, options.rounds, sweep_patches)
  (patches, points) = ground.into_parts()
  contours = Contours(found, patches, points)
  match options.format {
    :segments => segment_csv.write(
      contours,
      origin,
      options.decimals,
      (),
      (edit _, text) => write_stdout(text),
    )
    :lines => write_lines(contours, origin, :csv, options.decimals)
    :dxf => write_lines(contours, origin, :dxf(options.index), options.decimals)
  }

  write_stderr(race.report([score]))
}

fn write_lines(
  contours: Contours,
  origin: survey.Origin,
  layout: line_output.Layout,
  max_decimals: DecimalCount?,
) {
  line_output.write(
    contours,
    origin,
    layout,
    max_decimals,
    (),
    (edit _, text) => write_stdout(text),
  )
}

fn write_stdout(text: [u8]) { io.with_stdout(add => add(text)) }

fn write_stderr(text: Str) {
  if Stderr.write(text) is :failed(reason) { fail io.Error { path: "standard error", reason } }
}

fn run_bench(options: Bench, sweep_patches: fn([Patch], Levels) -> List<Cuts>) {
  var scores = List<race.Score>()
  for count in options.points {
    ground = Mesh(terrain.scatter(count, options.seed))
    for interval in options.intervals {
      scores.push(race.benchmark(ground, interval, options.rounds, sweep_patches))
    }
  }

  io.with_stdout(add => add(race.report(scores)))
}

fn run(command: Command, sweep_patches: fn([Patch], Levels) -> List<Cuts>) {
  // A run never succeeds after losing something that it wrote to standard error.
  claim if succeeds {
    every Stderr.write(_) returned outcome { outcome is :done }
  }

  // Log can't say whether a line was lost.
  claim never uses Log except [Stderr.write]

  match command {
    :trace(options) => run_trace(options, sweep_patches)
    :bench(options) => run_bench(options, sweep_patches)
  }
}

fn main() -> u8 {
  cores.use_huge_pages()
  run_command_line(sweep.contours)
}

// Returns the exit code.
fn run_command_line(sweep_patches: fn([Patch], Levels) -> List<Cuts>) -> u8 {
  command = cli.read<Command>("contours") catch e { return cli.report(e) }
  run(command, sweep_patches) catch e {
    exit_code: u8 = if e is race.Disagreement(_) | repeats.Repeated(_) { 1 } else { 2 }
    return io.report(exit_code, "contours: {e}")
  }

  0
}

// The command line. Only this module reads or writes anything.
import cli
import io
import ./levels { Interval }
import ./mesh { Mesh }
import ./race { Rounds }
import ./segment_csv
import ./survey

// Draws contours by a sweep and by naive slicing, and times the two. All lengths are millimetres.
type Command =
  | trace(Trace)  // write a survey's contour segments as CSV

data Trace {
  file: cli.File?,     // lines of x, y and z (default: standard input)
  interval: Interval,  // the height between contours
  rounds: Rounds = 5,  // how many times to time each method
}

Command is cli.Cli
Trace is cli.Cli { file as "FILE", interval as "-i --interval MM" }

fn trace_survey(options: Trace) {
  site = survey.parse(io.reader_or_stdin(options.file?.path()).read_all())
  (segments, score) = race.run(Mesh(site.points), options.interval, options.rounds)
  io.with_stdout(add => segment_csv.write(segments, site.origin, add))
  io.print_error(race.report([score]).trim_end())
}

fn run(command: Command) {
  match command {
    :trace(options) => trace_survey(options)
  }
}

fn main() -> u8 {
  command = cli.read<Command>("contours") catch e { return cli.report(e) }
  run(command) catch e {
    exit_code: u8 = if e is race.Disagreement(_) { 1 } else { 2 }
    return io.report(exit_code, "contours: {e}")
  }

  0
}

// Writes contour lines as CSV, in the surveyor's own coordinates.
import cores
import ./cuts
import ./gathering { Contours, PatchRun, Ridges, jobs_of }
import ./joining { Line }
import ./numerals { Notation, coordinate_room }
import ./repeats
import ./slicing { Position, Rise }
import ./survey { Origin }

// Passes the text to `add` in order, while other cores join the levels that follow. Returns
// `output`. It stops before any level that has a segment twice.
pub fn write<S: Owned, E: Copy>(
  contours: Contours,
  origin: Origin,
  take output: S,
  add: concurrent fn(edit S, [u8]) fails E,
) -> S {
  speller = Speller(contours, origin)
  (runs, ridges) = (contours.runs_by_level(), contours.ridges())
  add(edit output, "level,line,x,y\n")

  // A line's number depends on all the levels below it, so the text is made in order too.
  written = cores.fold(
    jobs_of(runs),
    :in_order,
    Written { output, line_count: 0 },
    job => lines_of(contours, runs[job.start..job.end], ridges),
    (edit so_far, take lines) => {
      var text = List<u8>()
      for line in lines {
        so_far.line_count += 1
        speller.add_rows(edit text, line, so_far.line_count)
      }

      add(edit so_far.output, text)
    },
  )

  take written.output
}

type Written<S> { output: S, line_count: Int }

fn lines_of(contours: Contours, runs: [PatchRun], ridges: Ridges) -> List<Line> {
  runs.chunks_by(item => item.run.level).flat_map(level => {
    strokes = contours.strokes(level, ridges)
    repeats.check(strokes.map(stroke => stroke.segment))
    joining.lines(strokes)
  })
}

type Speller { notation: Notation, greatest_scale: Rise }
  claim @notation.fractions.are_fine_enough(@greatest_scale)

fn Speller.new(contours: Contours, origin: Origin) -> Speller {
  greatest_scale = contours.greatest_scale
  Speller { notation: Notation(origin, greatest_scale, cuts.count(contours.found)), greatest_scale }
}

fn Speller.add_rows(self, edit text: List<u8>, line: Line, number: Int) {
  label = "{line.level},{number}"
  for point in line.points { @add_row(edit text, label, point) }
  if line.is_closed { @add_row(edit text, label, line.points[0]) }
}

fn Speller.add_row(self, edit text: List<u8>, label: Str, point: Position) {
  require point.scale <= @greatest_scale

  var fields = [u8(0); 2 * coordinate_room]
  size = @notation.put_position(edit fields, 0, point)
  text.extend(label)
  text.extend(fields[..size])
  text.push('\n')
}

// Writes contour lines as CSV or DXF, in the surveyor's own coordinates.
import cores
import ../geometry { Height }
import ../joining/joining { Line }
import ../reading/survey { Origin }
import ../rounding/fixed_point { DecimalCount }
import ../rounding/rounding { Rounding, snapped_lines }
import ../slicing/cuts
import ../slicing/gathering { Contours, PatchRun, Ridges, jobs_of }
import ../slicing/levels { Interval }
import ../slicing/repeats
import ../slicing/slicing { Position }
import ./decimals { room }
import ./numerals { Notation, fields_room }

// In DXF, the lines at the multiples of `index` go on a layer of their own.
pub type Layout = csv | dxf(index: Interval?)

// Passes the text to `add` in order, while other cores join the levels that follow. Returns
// `output`. It stops before any level that has a segment twice.
pub fn write<S: Owned, E: Copy>(
  contours: Contours,
  origin: Origin,
  layout: Layout,
  max_decimals: DecimalCount?,
  take output: S,
  add: concurrent fn(edit S, [u8]) fails E,
) -> S {
  rounding = Rounding(contours.greatest_scale, max_decimals)
  notation = Notation(origin, rounding, cuts.count(contours.found))
  (runs, ridges) = (contours.runs_by_level(), contours.ridges())
  add(edit output, layout.opening())

  // A line's number depends on all the levels below it, so the text is made in order too.
  var written = cores.fold(
    jobs_of(runs),
    :in_order,
    Written { output, line_count: 0 },
    job => lines_of(contours, runs[job.start..job.end], ridges, rounding),
    (edit so_far, take lines) => {
      var text = List<u8>()
      for line in lines {
        so_far.line_count += 1
        match layout {
          :csv => add_rows(edit text, line, so_far.line_count, notation)
          :dxf(index) => add_polyline(edit text, line, layer(line.level, index), notation)
        }
      }

      add(edit so_far.output, text)
    },
  )

  add(edit written.output, layout.closing())
  take written.output
}

type Written<S> { output: S, line_count: Int }

fn Layout.opening(self) -> Str {
  match self {
    :csv => "level,line,x,y\n"
    :dxf(_) => "0\nSECTION\n2\nENTITIES\n"
  }
}

fn Layout.closing(self) -> Str {
  match self {
    :csv => ""
    :dxf(_) => "0\nENDSEC\n0\nEOF\n"
  }
}

fn lines_of(
  contours: Contours,
  runs: [PatchRun],
  ridges: Ridges,
  rounding: Rounding,
) -> List<Line> {
  runs.chunks_by(item => item.run.level).flat_map(level => {
    strokes = contours.strokes(level, ridges)
    repeats.check(strokes.map(stroke => stroke.segment))
    exact = joining.lines(strokes)
    if rounding.is_coarse { snapped_lines(exact, rounding.unit) } else { exact }
  })
}

fn add_rows(edit text: List<u8>, line: Line, number: Int, notation: Notation) {
  label = "{line.level},{number}"
  for point in line.points { add_row(edit text, label, point, notation) }
  if line.is_closed { add_row(edit text, label, line.points[0], notation) }
}

fn add_row(edit text: List<u8>, label: Str, point: Position, notation: Notation) {
  require point.scale <= notation.rounding.greatest_scale

  var fields = [u8(0); fields_room]
  size = notation.put_fields(edit fields, 0, point)
  text.extend(label)
  text.extend(fields[..size])
  text.push('\n')
}

fn layer(level: Height, index: Interval?) -> Text {
  if index is some(step) and level % step == 0 { "INDEX" } else { "CONTOUR" }
}

fn add_polyline(edit text: List<u8>, line: Line, layer_name: Str, notation: Notation) {
  text.extend("0\nPOLYLINE\n8\n{layer_name}\n66\n1\n")
  text.extend("10\n0\n20\n0\n30\n{line.level}\n70\n{Int(line.is_closed)}\n")

  (vertex, height) = ("0\nVERTEX\n8\n{layer_name}\n", "30\n{line.level}\n")
  for point in line.points {
    text.extend(vertex)
    add_x_and_y(edit text, point, notation)
    text.extend(height)
  }

  text.extend("0\nSEQEND\n")
}

fn add_x_and_y(edit text: List<u8>, point: Position, notation: Notation) {
  require point.scale <= notation.rounding.greatest_scale

  var x = [u8(0); room], y = [u8(0); room]
  (x_size, y_size) = (notation.put_x(edit x, point), notation.put_y(edit y, point))
  text.extend("10\n")
  text.extend(x[..x_size])
  text.extend("\n20\n")
  text.extend(y[..y_size])
  text.push('\n')
}

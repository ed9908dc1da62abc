// Writes contour lines as CSV or DXF, in the surveyor's own coordinates.
import cores
import ./cuts
import ./decimals { DecimalCount, Unit }
import ./gathering { Contours, PatchRun, Ridges, jobs_of }
import ./geometry { Height }
import ./joining { Line }
import ./levels { Interval }
import ./numerals { Notation, Ruler, coordinate_room }
import ./repeats
import ./rounded_lines
import ./slicing { Position, Rise }
import ./survey { Origin }

// In DXF, the lines at the multiples of `index` go on a layer of their own.
pub type Layout = csv | dxf(index: Interval?)

// Passes the text to `add` in order, while other cores join the levels that follow. Returns
// `output`. It stops before any level that has a segment twice.
pub fn write<S: Owned, E: Copy>(
  contours: Contours,
  origin: Origin,
  layout: Layout,
  max_decimals: DecimalCount?,
  take output: S,
  add: concurrent fn(edit S, [u8]) fails E,
) -> S {
  speller = Speller(contours, origin, max_decimals)
  coarse_unit = speller.notation.fractions.coarse_unit
  (runs, ridges) = (contours.runs_by_level(), contours.ridges())
  add(edit output, layout.opening())

  // A line's number depends on all the levels below it, so the text is made in order too.
  var written = cores.fold(
    jobs_of(runs),
    :in_order,
    Written { output, line_count: 0 },
    job => lines_of(contours, runs[job.start..job.end], ridges, coarse_unit),
    (edit so_far, take lines) => {
      var text = List<u8>()
      for line in lines {
        so_far.line_count += 1
        match layout {
          :csv => speller.add_rows(edit text, line, so_far.line_count)
          :dxf(index) => speller.add_polyline(edit text, line, layer(line.level, index))
        }
      }

      add(edit so_far.output, text)
    },
  )

  add(edit written.output, layout.closing())
  take written.output
}

type Written<S> { output: S, line_count: Int }

fn Layout.opening(self) -> Str {
  match self {
    :csv => "level,line,x,y\n"
    :dxf(_) => "0\nSECTION\n2\nENTITIES\n"
  }
}

fn Layout.closing(self) -> Str {
  match self {
    :csv => ""
    :dxf(_) => "0\nENDSEC\n0\nEOF\n"
  }
}

fn lines_of(
  contours: Contours,
  runs: [PatchRun],
  ridges: Ridges,
  coarse_unit: Unit?,
) -> List<Line> {
  runs.chunks_by(item => item.run.level).flat_map(level => {
    strokes = contours.strokes(level, ridges)
    repeats.check(strokes.map(stroke => stroke.segment))
    exact = joining.lines(strokes)
    if coarse_unit is some(unit) { rounded_lines.lines(exact, unit) } else { exact }
  })
}

type Speller { notation: Notation, greatest_scale: Rise }
  claim @notation.fractions.suit(@greatest_scale)

fn Speller.new(contours: Contours, origin: Origin, max_decimals: DecimalCount?) -> Speller {
  greatest_scale = contours.greatest_scale
  notation = Notation(origin, greatest_scale, cuts.count(contours.found), max_decimals)
  Speller { notation, greatest_scale }
}

fn Speller.add_rows(self, edit text: List<u8>, line: Line, number: Int) {
  label = "{line.level},{number}"
  for point in line.points { @add_row(edit text, label, point) }
  if line.is_closed { @add_row(edit text, label, line.points[0]) }
}

fn Speller.add_row(self, edit text: List<u8>, label: Str, point: Position) {
  require point.scale <= @greatest_scale

  var fields = [u8(0); 2 * coordinate_room]
  size = @notation.put_position(edit fields, 0, point)
  text.extend(label)
  text.extend(fields[..size])
  text.push('\n')
}

fn layer(level: Height, index: Interval?) -> Text {
  if index is some(step) and level % step == 0 { "INDEX" } else { "CONTOUR" }
}

fn Speller.add_polyline(self, edit text: List<u8>, line: Line, layer_name: Str) {
  text.extend("0\nPOLYLINE\n8\n{layer_name}\n66\n1\n")
  text.extend("10\n0\n20\n0\n30\n{line.level}\n70\n{Int(line.is_closed)}\n")

  (vertex, height) = ("0\nVERTEX\n8\n{layer_name}\n", "30\n{line.level}\n")
  for point in line.points {
    text.extend(vertex)
    @add_coordinate(edit text, "10\n", @notation.east, point.x, point.scale)
    @add_coordinate(edit text, "20\n", @notation.north, point.y, point.scale)
    text.extend(height)
  }

  text.extend("0\nSEQEND\n")
}

fn Speller.add_coordinate(
  self,
  edit text: List<u8>,
  code: Str,
  ruler: Ruler,
  numerator: Int,
  scale: Rise,
) {
  require scale <= @greatest_scale

  var field = [u8(0); coordinate_room]
  size = ruler.put(edit field, numerator, scale, @notation.fractions)
  text.extend(code)
  text.extend(field[1..size])  // without its comma
  text.push('\n')
}

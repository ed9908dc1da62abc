// Writes segments as CSV, in the surveyor's own coordinates.
import cores
import ../reading/survey { Origin }
import ../rounding/fixed_point { DecimalCount }
import ../rounding/rounding { Rounding, stay_apart }
import ../slicing/cuts
import ../slicing/gathering { Contours, PatchRun, jobs_of }
import ../slicing/repeats { has_repeat }
import ../slicing/slicing { Segment }
import ./numerals { Notation, fields_room }
import ./segment_rows { Drawing }

// Passes the text to `add` in order, while other cores work on what follows. Returns `output`.
// It stops before any level that has a segment twice.
pub fn write<S: Owned, E: Copy>(
  contours: Contours,
  origin: Origin,
  max_decimals: DecimalCount?,
  take output: S,
  add: concurrent fn(edit S, [u8]) fails E,
) -> S {
  rounding = Rounding(contours.greatest_scale, max_decimals)
  notation = Notation(origin, rounding, cuts.count(contours.found))
  drawing = Drawing(contours, rounding)
  runs = contours.runs_by_level()
  add(edit output, "level,x1,y1,x2,y2\n")
  cores.fold(
    jobs_of(runs),
    :in_order,
    output,
    job => text_of(contours, runs[job.start..job.end], drawing, notation),
    (edit so_far, take text) => add(edit so_far, text),
  )
}

spec fn rows(notation: Notation, segments: [Segment], order: [u64]) -> [u8] {
  order.flat_map(index => if index < segments.size {
    row(notation, segments[Int(index)])
  } else {
    []
  })
}

spec fn row(notation: Notation, segment: Segment) -> [u8] {
  opaque
  signed_decimal(segment.level)
    + notation.fields(segment.start)
    + notation.fields(segment.end)
    + "\n"
}

fn text_of(contours: Contours, runs: [PatchRun], drawing: Drawing, notation: Notation) -> List<u8> {
  proved require notation.rounding.suits(contours.greatest_scale), drawing.is_for(notation.rounding)

  var text = List<u8>()
  for level in runs.chunks_by(item => item.run.level) {
    (segments, order) = drawing.rows(contours, level)
    add_rows(edit text, segments, order, notation)
  }

  text
}

const page_size = 4096

// Adds a row for each of one level's segments. If two are the same it fails, and the text mustn't
// be written.
simd fn add_rows(edit text: List<u8>, segments: [Segment], order: [u64], notation: Notation) {
  proved require every segment in segments { notation.rounding.suits(segment.scale()) }
  proved require every segment in segments { segment.level == segments[0].level }
  proved require if notation.rounding.is_coarse {
    stay_apart(segments, order, notation.rounding.unit)
  }

  claim text == old text + rows(notation, segments, order)
  claim fails == (not notation.rounding.is_coarse and has_repeat(segments, order))

  label = "{segments[0].level}"
  var level = [u8(0); 16]
  level[..label.size].copy_from(label)

  var page = [u8(0); page_size + row_room], size: Size = 0
  var prints = List<u32>.filled(order.size, 0)
  for done, index in order {
    // The rows so far are in the text, apart from the last few, which are in the page.
    invariant size < page_size
      and text + page[..size] == old text + rows(notation, segments, order[..done])

    if done + 8 < order.size { segments.prefetch(Int(order[done + 8])) }

    segment = segments[Int(index)]
    prints[done] = repeats.fingerprint(segment)
    size += put_row(notation, edit page[size..size + row_room], level, label.size, segment)
    if size < page_size { continue }

    // The first page shows about how long the rows are.
    if text.is_empty() { text.reserve((size / (done + 1) + 16) * order.size) }
    text.extend(page[..size])
    size = 0
  }

  text.extend(page[..size])

  // Snapped rows are proved to differ. Exact ones are checked here, and not in a pass of their own,
  // because a fingerprint takes the same divisions as a row's text.
  if not notation.rounding.is_coarse { repeats.check_rows(segments, order, prints) }
}

// Writing a row may overwrite this many bytes, which is more than it keeps.
const row_room = 16 + 2 * fields_room + 1

inline fn put_row(
  notation: Notation,
  edit out: [u8],
  level: [u8; 16],
  level_size: Size,
  segment: Segment,
) -> Size {
  require out.size == row_room, level_size <= 16
  proved require level[..level_size] == signed_decimal(segment.level),
    notation.rounding.suits(segment.scale())
  claim result <= row_room and out[..result] == row(notation, segment)

  out[..16].copy_from(level)
  var size = level_size
  size = notation.put_fields(edit out, size, segment.start)
  size = notation.put_fields(edit out, size, segment.end)
  out[size] = '\n'
  size + 1
}

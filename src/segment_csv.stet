// Writes segments as CSV, in the surveyor's own coordinates.
import cores
import parallel
import sorted/numbers
import ./cuts
import ./decimals { DecimalCount, Unit }
import ./gathering { Contours, PatchRun, Ridges, Stroke, jobs_of }
import ./merging { are_alike, has_length }
import ./numerals { Notation, fields_room }
import ./repeats { Repeated, are_fingerprints, has_repeat }
import ./rounding { Rounding }
import ./slicing { Position, Segment }
import ./snapping
import ./survey { Origin }

// Passes the text to `add` in order, while other cores work on what follows. Returns `output`.
// It stops before any level that has a segment twice.
pub fn write<S: Owned, E: Copy>(
  contours: Contours,
  origin: Origin,
  max_decimals: DecimalCount?,
  take output: S,
  add: concurrent fn(edit S, [u8]) fails E,
) -> S {
  rounding = Rounding(contours.greatest_scale, max_decimals)
  notation = Notation(origin, rounding, cuts.count(contours.found))
  ridges = if rounding.is_coarse { contours.ridges() } else { Ridges() }
  runs = contours.runs_by_level()
  add(edit output, "level,x1,y1,x2,y2\n")
  cores.fold(
    jobs_of(runs),
    :in_order,
    output,
    job => text_of(contours, runs[job.start..job.end], ridges, notation),
    (edit so_far, take text) => add(edit so_far, text),
  )
}

spec fn rows(notation: Notation, segments: [Segment], order: [u64]) -> [u8] {
  order.flat_map(index => if index < segments.size {
    row(notation, segments[Int(index)])
  } else {
    []
  })
}

spec fn row(notation: Notation, segment: Segment) -> [u8] {
  opaque
  signed_decimal(segment.level)
    + notation.fields(segment.start)
    + notation.fields(segment.end)
    + "\n"
}

fn text_of(contours: Contours, runs: [PatchRun], ridges: Ridges, notation: Notation) -> List<u8> {
  proved require notation.rounding.suits(contours.greatest_scale)

  var text = List<u8>()
  for level in runs.chunks_by(item => item.run.level) {
    segments = contours.segments(level)
    order = order_of(segments)
    if notation.rounding.is_coarse {
      unit = notation.rounding.unit
      (pieces, drawn) = drawn_rows(segments, order, unit, () => contours.strokes(level, ridges))
      add_rows(edit text, pieces, drawn, notation)
    } else {
      add_rows(edit text, segments, order, notation)
    }
  }

  text
}

// After rounding, every row has a length, and no two are the same.
spec fn stay_apart(segments: [Segment], order: [u64], unit: Int) -> Bool {
  every row, index in order {
    index < segments.size
      and has_length(segments[Int(index)], unit)
      and every earlier in order[..row] {
        earlier < segments.size
          and not are_alike(segments[Int(earlier)], segments[Int(index)], unit)
      }
  }
}

// The segments' pieces in order, and the indexes of those that are drawn after rounding.
fn drawn_rows(
  segments: [Segment],
  order: [u64],
  unit: Unit,
  find_strokes: fn() -> List<Stroke>,
) -> (List<Segment>, List<u64>) {
  proved require every segment in segments { segment.level == segments[0].level }
  claim if succeeds { stay_apart(result.0, result.1, unit) }
  claim if succeeds {
    every piece in result.0 { piece.level == segments[0].level }
  }

  // Merging mustn't hide a segment that was found twice.
  (_, pieces) = parallel.both_complete(
    () => repeats.check(segments),
    () => snapping.pieces(order.map(index => segments[Int(index)]), unit),
  )

  var strokes = List<Stroke>()
  merger = merging.merge(pieces.segments, unit, piece => {
    if strokes.is_empty() { strokes = find_strokes() }
    strokes[Int(order[pieces.sources[piece]])]
  })

  var drawn = List<u64>()
  for piece, fate in merger.fates {
    invariant every item in drawn { item < piece and merger.fates[Int(item)].is_row }

    if fate.is_row { drawn.push(u64(piece)) }
  }

  (take pieces.segments, drawn)
}

// The indexes that put one level's segments in order.
simd fn order_of(segments: [Segment]) -> List<u64> {
  var all_x: u64 = 0, all_y: u64 = 0
  for segment in segments {
    (all_x, all_y) = (all_x | u64(segment.start.x), all_y | u64(segment.start.y))
  }

  // A key has an index, below as many of the leading bits of the start's x and y as will fit.
  index_bits = u64(segments.size).bit_width()
  x_bits = min(all_x.bit_width(), 63 - index_bits)
  y_bits = min(all_y.bit_width(), 63 - index_bits - x_bits)
  (x_shift, y_shift) = (all_x.bit_width() - x_bits, all_y.bit_width() - y_bits)
  var keys = List.filled_by(segments.size, index => {
    Position { x, y, .. } = segments[index].start
    ((((u64(x) >> x_shift) << y_bits) | (u64(y) >> y_shift)) << index_bits) | u64(index)
  })

  numbers.sort_u64s(edit keys)

  // Storing every position and keeping those that tie with the next avoids a branch.
  index_mask: u64 = (1 << index_bits) - 1
  var ties = List.filled(keys.size, 0), tie_count: Size = 0
  for at in 0..keys.size - 1 {
    ties[tie_count] = at
    tie_count += Int((keys[at] ^ keys[at + 1]) <= index_mask)
  }

  for edit key in keys { key &= index_mask }

  // Segments whose keys tie are compared in full. Most ties are two that start on the same edge.
  var next: Size = 0
  while next < tie_count {
    (start, first_tie) = (ties[next], next)
    next += 1
    while next < tie_count and ties[next] == ties[next - 1] + 1 { next += 1 }

    if next - first_tie > 1 {
      keys[start..=start + next - first_tie].sort_by(index => segments[Int(index)])
    } else if segments[Int(keys[start + 1])] < segments[Int(keys[start])] {
      keys.swap(start, start + 1)
    }
  }

  keys
}

const page_size = 4096

// Adds a row for each of one level's segments. If two are the same it fails, and the text mustn't
// be written.
simd fn add_rows(edit text: List<u8>, segments: [Segment], order: [u64], notation: Notation) {
  proved require every segment in segments { notation.rounding.suits(segment.scale()) }
  proved require every segment in segments { segment.level == segments[0].level }
  proved require if notation.rounding.is_coarse {
    stay_apart(segments, order, notation.rounding.unit)
  }

  claim text == old text + rows(notation, segments, order)
  claim fails == has_repeat(segments, order)

  label = "{segments[0].level}"
  var level = [u8(0); 16]
  level[..label.size].copy_from(label)

  var page = [u8(0); page_size + row_room], size: Size = 0
  var prints = List<u32>.filled(order.size, 0)
  for done, index in order {
    // The rows so far are in the text, apart from the last few, which are in the page.
    invariant size < page_size
      and text + page[..size] == old text + rows(notation, segments, order[..done])

    if done + 8 < order.size { segments.prefetch(Int(order[done + 8])) }

    segment = segments[Int(index)]
    prints[done] = repeats.fingerprint(segment)
    size += put_row(notation, edit page[size..size + row_room], level, label.size, segment)
    if size < page_size { continue }

    // The first page shows about how long the rows are.
    if text.is_empty() { text.reserve((size / (done + 1) + 16) * order.size) }
    text.extend(page[..size])
    size = 0
  }

  text.extend(page[..size])
  if repeats.any_in(segments, order, prints) { fail Repeated { level: segments[0].level } }
}

// Writing a row may overwrite this many bytes, which is more than it keeps.
const row_room = 16 + 2 * fields_room + 1

inline fn put_row(
  notation: Notation,
  edit out: [u8],
  level: [u8; 16],
  level_size: Size,
  segment: Segment,
) -> Size {
  require out.size == row_room, level_size <= 16
  proved require level[..level_size] == signed_decimal(segment.level),
    notation.rounding.suits(segment.scale())
  claim result <= row_room and out[..result] == row(notation, segment)

  out[..16].copy_from(level)
  var size = level_size
  size = notation.put_fields(edit out, size, segment.start)
  size = notation.put_fields(edit out, size, segment.end)
  out[size] = '\n'
  size + 1
}

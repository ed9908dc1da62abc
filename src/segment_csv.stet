// Writes segments as CSV, in the surveyor's own coordinates.
import cores
import parallel
import sorted/numbers
import ./cuts { Cuts, Run }
import ./decimals { Precision, room }
import ./geometry { Point }
import ./patch { Patch }
import ./slicing { Position, Rise, Segment }
import ./survey { Origin }

// The segments that were found in each of a mesh's patches.
pub data Contours { found: [Cuts], patches: [Patch], points: [Point] }

// Passes the text to `add` in order, while other cores work on what follows. Returns `output`.
pub fn write<S: Owned, E: Copy>(
  contours: Contours,
  origin: Origin,
  take output: S,
  add: concurrent fn(edit S, [u8]) fails E,
) -> S {
  precision = Precision(decimals.unit_for(contours.greatest_scale()))
  runs = contours.runs_by_level()
  add(edit output, "level,x1,y1,x2,y2\n")
  cores.fold(
    jobs_of(runs),
    :in_order,
    output,
    job => text_of(contours, runs[job.start..job.end], origin, precision),
    (edit so_far, take text) => add(edit so_far, text),
  )
}

// A segment starts on its triangle's longest rise, so no end has a greater scale than that.
fn Contours.greatest_scale(self) -> Rise {
  scales = parallel.filled_by(@found.size, index => {
    @patches[index].greatest_rise(@found[index].triangles)
  })

  Rise(max(scales.max() else 1, 1))
}

type PatchRun { patch: Size, run: Run }

fn Contours.runs_by_level(self) -> List<PatchRun> {
  var runs = List<PatchRun>()
  for patch, cuts in @found {
    for run in cuts.runs { runs.push(PatchRun { patch, run }) }
  }

  runs.sort_by_int(item => item.run.level)
  runs
}

// The runs of one or more whole levels.
type Job { start: Size, end: Size }

const least_job_size = 2048  // segments

fn jobs_of(runs: [PatchRun]) -> List<Job> {
  var jobs = List<Job>(), start: Size = 0, size = 0
  for index, PatchRun { run, .. } in runs {
    size += run.end - run.start
    end = index + 1
    if end == runs.size or (size >= least_job_size and runs[end].run.level != run.level) {
      jobs.push(Job { start, end })
      (start, size) = (end, 0)
    }
  }

  jobs
}

fn text_of(contours: Contours, runs: [PatchRun], origin: Origin, precision: Precision) -> List<u8> {
  var text = List<u8>()
  for level in runs.chunks_by(item => item.run.level) {
    segments = contours.segments(level)
    add_rows(edit text, segments, order_of(segments), origin, precision)
  }

  text
}

simd fn Contours.segments(self, runs: [PatchRun]) -> List<Segment> {
  var segments = List<Segment>()
  segments.reserve(runs.sum(item => item.run.end - item.run.start))
  for PatchRun { patch, run } in runs {
    for index in @found[patch].triangles[run.start..run.end] {
      triangle = @patches[patch].triangle(index, @points)
      segments.push(triangle.slice(run.level) else panic("the level cuts this triangle"))
    }
  }

  segments
}

// The indexes that put one level's segments in order.
simd fn order_of(segments: [Segment]) -> List<u64> {
  var all_x: u64 = 0, all_y: u64 = 0
  for segment in segments {
    (all_x, all_y) = (all_x | u64(segment.start.x), all_y | u64(segment.start.y))
  }

  // A key has an index, below as many of the leading bits of the start's x and y as will fit.
  index_bits = u64(segments.size).bit_width()
  x_bits = min(all_x.bit_width(), 63 - index_bits)
  y_bits = min(all_y.bit_width(), 63 - index_bits - x_bits)
  (x_shift, y_shift) = (all_x.bit_width() - x_bits, all_y.bit_width() - y_bits)
  var keys = List.filled_by(segments.size, index => {
    Position { x, y, .. } = segments[index].start
    ((((u64(x) >> x_shift) << y_bits) | (u64(y) >> y_shift)) << index_bits) | u64(index)
  })

  numbers.sort_u64s(edit keys)

  // Segments whose keys tie are compared in full. Most ties are two that start on the same edge.
  index_mask: u64 = (1 << index_bits) - 1
  var start: Size = 0
  while start < keys.size {
    var end = start + 1
    while end < keys.size and (keys[end] ^ keys[start]) <= index_mask { end += 1 }

    if end - start == 2 {
      (first, second) = (keys[start] & index_mask, keys[start + 1] & index_mask)
      if segments[Int(second)] < segments[Int(first)] { keys.swap(start, start + 1) }
    } else if end - start > 2 {
      keys[start..end].sort_by(key => segments[Int(key & index_mask)])
    }

    start = end
  }

  for edit key in keys { key &= index_mask }

  keys
}

const page_size = 4096

// Adds a row for each of one level's segments.
simd fn add_rows(
  edit text: List<u8>,
  segments: [Segment],
  order: [u64],
  origin: Origin,
  precision: Precision,
) {
  var level = [u8(0); room], page = [u8(0); page_size + 5 * (room + 1)], size: Size = 0
  level_size = precision.put(edit level, segments[0].level, 0)
  for done, index in order {
    Segment { start, end, .. } = segments[Int(index)]
    page[size..size + 16].copy_from(level[..16])
    size += level_size
    size += put_coordinate(edit page[size..], origin.x, start.x, start.scale, precision)
    size += put_coordinate(edit page[size..], origin.y, start.y, start.scale, precision)
    size += put_coordinate(edit page[size..], origin.x, end.x, end.scale, precision)
    size += put_coordinate(edit page[size..], origin.y, end.y, end.scale, precision)
    page[size] = '\n'
    size += 1
    if size < page_size { continue }

    // The first page shows about how long the rows are.
    if text.is_empty() { text.reserve((size / (done + 1) + 16) * order.size) }
    text.extend(page[..size])
    size = 0
  }

  text.extend(page[..size])
}

inline fn put_coordinate(
  edit out: [u8],
  corner: Int,
  numerator: Int,
  scale: Rise,
  precision: Precision,
) -> Size {
  (whole, units) = decimals.split(numerator, scale, precision.unit)
  out[0] = ','
  1 + precision.put(edit out[1..1 + room], corner + whole, units)
}

// Writes segments as CSV, in the surveyor's own coordinates.
import cores
import parallel
import sorted/numbers
import ./cuts { Cuts, Run }
import ./geometry { Point }
import ./numerals { Fractions, Ruler, coordinate_room, field }
import ./patch { Patch, Triangles, all_describe }
import ./repeats { Repeated, are_fingerprints, has_repeat }
import ./slicing { Position, Rise, Segment }
import ./survey { Origin }

// The segments that were found in each of a mesh's patches.
pub type Contours {
  found: List<Cuts>,
  patches: List<Triangles>,
  points: List<Point>,
  greatest_scale: Rise,
}
  claim @found.size == @patches.size
  claim every index, cuts in @found {
    every triangle in cuts.triangles {
      @patches[index].rises_at_most(triangle, @points, @greatest_scale)
    }
  }

pub fn Contours.new(
  take found: List<Cuts>,
  take patches: List<Patch>,
  take points: List<Point>,
) -> Contours {
  require found.size == patches.size
  proved require all_describe(patches, points)

  // A segment starts on its triangle's longest rise, so no end has a greater scale than that.
  rises = parallel.filled_by(found.size, k => patches[k].greatest_rise(found[k].triangles))
  greatest_scale = Rise(max(rises.max() else 1, 1))

  var triangles = List<Triangles>()
  spec packed = patches
  for done, part in take patches {
    invariant triangles == packed[..done].map(each => each.triangles)

    triangles.push(part.into_triangles())
  }

  Contours { found, patches: triangles, points, greatest_scale }
}

// Passes the text to `add` in order, while other cores work on what follows. Returns `output`.
// It stops before any level that has a segment twice.
pub fn write<S: Owned, E: Copy>(
  contours: Contours,
  origin: Origin,
  take output: S,
  add: concurrent fn(edit S, [u8]) fails E,
) -> S {
  count = cuts.count(contours.found)
  notation = Notation {
    east: Ruler(origin.x, count),
    north: Ruler(origin.y, count),
    fractions: Fractions(contours.greatest_scale, count),
  }

  runs = contours.runs_by_level()
  add(edit output, "level,x1,y1,x2,y2\n")
  cores.fold(
    jobs_of(runs),
    :in_order,
    output,
    job => text_of(contours, runs[job.start..job.end], notation),
    (edit so_far, take text) => add(edit so_far, text),
  )
}

type Notation { east: Ruler, north: Ruler, fractions: Fractions }

spec fn Notation.rows(self, segments: [Segment], order: [u64]) -> [u8] {
  order.flat_map(index => if index < segments.size { @row(segments[Int(index)]) } else { [] })
}

spec fn Notation.row(self, segment: Segment) -> [u8] {
  opaque
  signed_decimal(segment.level) + @fields(segment.start) + @fields(segment.end) + "\n"
}

spec fn Notation.fields(self, position: Position) -> [u8] {
  field(@east.corner, position.x, position.scale, @fractions.unit())
    + field(@north.corner, position.y, position.scale, @fractions.unit())
}

type PatchRun { patch: Size, run: Run }

fn Contours.runs_by_level(self) -> List<PatchRun> {
  claim result.sorted((a, b) => a.run.level < b.run.level)

  var runs = List<PatchRun>()
  for patch, cuts in @found {
    for run in cuts.runs { runs.push(PatchRun { patch, run }) }
  }

  runs.sort_by_int(item => item.run.level)
  runs
}

// The runs of one or more whole levels.
type Job { start: Size, end: Size }

const least_job_size = 2048  // segments

fn jobs_of(runs: [PatchRun]) -> List<Job> {
  // Each run is in just one job, and no level is split between two, where a repeat could hide.
  claim follow_on(result, runs.size)
  claim every job in result { ends_a_level(runs, job.end) }

  var jobs = List<Job>(), start: Size = 0, size = 0
  for index, PatchRun { run, .. } in runs {
    size += run.end - run.start
    end = index + 1
    if end == runs.size or (size >= least_job_size and runs[end].run.level != run.level) {
      jobs.push(Job { start, end })
      (start, size) = (end, 0)
    }
  }

  jobs
}

// Each job starts where the last one ended, from 0 up to `end`.
spec fn follow_on(jobs: [Job], end: Int) -> Bool {
  (jobs.last()?.end else 0) == end and every index, job in jobs {
    job.start < job.end and job.start == if index == 0 { 0 } else { jobs[index - 1].end }
  }
}

spec fn ends_a_level(runs: [PatchRun], end: Int) -> Bool {
  end == runs.size or (0 < end < runs.size and runs[end - 1].run.level != runs[end].run.level)
}

fn text_of(contours: Contours, runs: [PatchRun], notation: Notation) -> List<u8> {
  proved require notation.fractions.are_fine_enough(contours.greatest_scale)

  var text = List<u8>()
  for level in runs.chunks_by(item => item.run.level) {
    segments = contours.segments(level)
    add_rows(edit text, segments, order_of(segments), notation)
  }

  text
}

simd fn Contours.segments(self, runs: [PatchRun]) -> List<Segment> {
  proved require every item in runs { item.run.level == runs[0].run.level }
  claim every segment in result {
    segment.scale() <= @greatest_scale and segment.level == runs[0].run.level
  }

  var segments = List<Segment>()
  segments.reserve(runs.sum(item => item.run.end - item.run.start))
  for number, item in runs {
    invariant every segment in segments {
      segment.scale() <= @greatest_scale and segment.level == runs[0].run.level
    }

    // Each run is in another part of memory, so ask for the next ones' data in good time.
    if runs.get(number + 2) is some(later) {
      for index in @triangles_of(later) { @patches[later.patch].corners.prefetch(index) }
    }

    if runs.get(number + 1) is some(next) {
      Triangles { first_point, corners, .. } = @patches[next.patch]
      for index in @triangles_of(next) {
        @points.prefetch(first_point + corners[index].low)
        @points.prefetch(first_point + corners[index].high)
      }
    }

    for index in @triangles_of(item) {
      triangle = @patches[item.patch].at(index, @points)
      segments.push(triangle.slice(item.run.level) else panic("the level cuts this triangle"))
    }
  }

  segments
}

fn Contours.triangles_of(self, item: PatchRun) -> [u16] {
  @found[item.patch].triangles[item.run.start..item.run.end]
}

// The indexes that put one level's segments in order.
simd fn order_of(segments: [Segment]) -> List<u64> {
  var all_x: u64 = 0, all_y: u64 = 0
  for segment in segments {
    (all_x, all_y) = (all_x | u64(segment.start.x), all_y | u64(segment.start.y))
  }

  // A key has an index, below as many of the leading bits of the start's x and y as will fit.
  index_bits = u64(segments.size).bit_width()
  x_bits = min(all_x.bit_width(), 63 - index_bits)
  y_bits = min(all_y.bit_width(), 63 - index_bits - x_bits)
  (x_shift, y_shift) = (all_x.bit_width() - x_bits, all_y.bit_width() - y_bits)
  var keys = List.filled_by(segments.size, index => {
    Position { x, y, .. } = segments[index].start
    ((((u64(x) >> x_shift) << y_bits) | (u64(y) >> y_shift)) << index_bits) | u64(index)
  })

  numbers.sort_u64s(edit keys)

  // Storing every position and keeping those that tie with the next avoids a branch.
  index_mask: u64 = (1 << index_bits) - 1
  var ties = List.filled(keys.size, 0), tie_count: Size = 0
  for at in 0..keys.size - 1 {
    ties[tie_count] = at
    tie_count += Int((keys[at] ^ keys[at + 1]) <= index_mask)
  }

  for edit key in keys { key &= index_mask }

  // Segments whose keys tie are compared in full. Most ties are two that start on the same edge.
  var next: Size = 0
  while next < tie_count {
    (start, first_tie) = (ties[next], next)
    next += 1
    while next < tie_count and ties[next] == ties[next - 1] + 1 { next += 1 }

    if next - first_tie > 1 {
      keys[start..=start + next - first_tie].sort_by(index => segments[Int(index)])
    } else if segments[Int(keys[start + 1])] < segments[Int(keys[start])] {
      keys.swap(start, start + 1)
    }
  }

  keys
}

const page_size = 4096

// Adds a row for each of one level's segments. If two are the same it fails, and the text mustn't
// be written.
simd fn add_rows(edit text: List<u8>, segments: [Segment], order: [u64], notation: Notation) {
  proved require every segment in segments { notation.fractions.are_fine_enough(segment.scale()) }
  proved require every segment in segments { segment.level == segments[0].level }
  claim text == old text + notation.rows(segments, order)
  claim fails == has_repeat(segments, order)

  label = "{segments[0].level}"
  var level = [u8(0); 16]
  level[..label.size].copy_from(label)

  var page = [u8(0); page_size + row_room], size: Size = 0
  var prints = List<u32>.filled(order.size, 0)
  for done, index in order {
    // The rows so far are in the text, apart from the last few, which are in the page.
    invariant size < page_size
      and text + page[..size] == old text + notation.rows(segments, order[..done])

    if done + 8 < order.size { segments.prefetch(Int(order[done + 8])) }

    segment = segments[Int(index)]
    prints[done] = repeats.fingerprint(segment)
    size += notation.put_row(edit page[size..size + row_room], level, label.size, segment)
    if size < page_size { continue }

    // The first page shows about how long the rows are.
    if text.is_empty() { text.reserve((size / (done + 1) + 16) * order.size) }
    text.extend(page[..size])
    size = 0
  }

  text.extend(page[..size])
  if repeats.any_in(segments, order, prints) { fail Repeated { level: segments[0].level } }
}

// Writing a row may overwrite this many bytes, which is more than it keeps.
const row_room = 16 + 4 * coordinate_room + 1

inline fn Notation.put_row(
  self,
  edit out: [u8],
  level: [u8; 16],
  level_size: Size,
  segment: Segment,
) -> Size {
  require out.size == row_room, level_size <= 16
  proved require level[..level_size] == signed_decimal(segment.level),
    @fractions.are_fine_enough(segment.scale())
  claim result <= row_room and out[..result] == @row(segment)

  out[..16].copy_from(level)
  var size = level_size
  size = @put_position(edit out, size, segment.start)
  size = @put_position(edit out, size, segment.end)
  out[size] = '\n'
  size + 1
}

// Returns where its text ends.
inline fn Notation.put_position(self, edit out: [u8], at: Size, position: Position) -> Size {
  proved require @fractions.are_fine_enough(position.scale)
  claim at <= result <= min(out.size, at + 2 * coordinate_room)
    and out[..result] == (old out)[..at] + @fields(position)

  Position { x, y, scale } = position
  middle = at + @east.put(edit out[at..at + coordinate_room], x, scale, @fractions)
  middle + @north.put(edit out[middle..middle + coordinate_room], y, scale, @fractions)
}

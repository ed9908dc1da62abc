// Reads spot heights: a line of x, y and z for each, in whole millimetres.
import cores
import parallel
import streams
import ./geometry { Height, Offset, Point, max_offset }
import ./ordering
import ./survey_lines { Batch, Invalid, Reading }

// The south-west corner of the site, in the surveyor's own coordinates.
pub data Origin { x: Int, y: Int }

// The points are measured from the origin and are in eastward order. No two have the same x and y.
pub data Survey { origin: Origin, points: List<Point> }

// A batch of this many bytes has fewer than 65,536 readings, so a u16 can count them.
pub type BatchSize = Int where 1 <= it <= 256 * 1024

// Reads the pieces that `next` returns, and parses them on every core as they come.
pub fn parse<S: Owned, E: Copy>(
  take source: S,
  batch_size: BatchSize = 256 * 1024,
  next: concurrent fn(edit S) -> List<u8>? fails E,
) -> Survey {
  (batches, _) = cores.fold_stream(
    Input { source, lines: streams.LineReader.new_batching(1 << 56, batch_size) },
    (edit input) => input.next(next),
    :in_order,
    List<Batch>(),
    (take lines) => Batch(if lines.is_first { without_mark(lines.text) } else { lines.text }),
    (edit batches, take batch) => batches.push(batch),
  )

  join(batches)
}

type Input<S> { source: S, lines: streams.LineReader }
type Lines { is_first: Bool, text: List<u8> }

fn Input.next<S, E>(edit self, next: fn(edit S) -> List<u8>? fails E) -> Lines? {
  is_first = @lines.number == 0
  if not @lines.next(() => next(edit @source)) { return none }
  Lines { is_first, text: @lines.take_line_with_ending() }
}

fn without_mark(text: [u8]) -> [u8] { text.strip_prefix(byte_order_mark) else text }

const byte_order_mark = "\u{feff}"

fn join(take batches: List<Batch>) -> Survey {
  check_lines(batches)
  if batches.all(batch => batch.spots.is_empty()) {
    return Survey { origin: Origin { x: 0, y: 0 }, points: [] }
  }

  (origin, width) = site_of(batches) else fail first_misfit(batches)
  points = in_order(edit batches, origin, width) else fail first_misfit(batches)
  Survey { origin, points }
}

// Fails at the first line that can't be read. A heading can't come after a reading.
fn check_lines(batches: [Batch]) {
  var lines_before = 0, has_readings = false
  for batch in batches {
    if has_readings and batch.heading is some(line) {
      fail Invalid { line: lines_before + line, problem: :malformed }
    }

    if batch.invalid is some(invalid) {
      fail Invalid { ..invalid, line: lines_before + invalid.line }
    }

    lines_before += batch.line_count
    has_readings = has_readings or not batch.spots.is_empty()
  }
}

// The site's corner and its width from west to east, or none if it's too large.
fn site_of(batches: [Batch]) -> (Origin, Offset)? {
  if batches.any(batch => not batch.strays.is_empty()) { return none }

  corners = parallel.map(batches, corners_of).flatten()
  (xs, ys) = (corners.map(corner => corner.0), corners.map(corner => corner.1))
  origin = Origin { x: try xs.min(), y: try ys.min() }
  _ = try offset(try ys.max(), origin.y)
  (origin, try offset(try xs.max(), origin.x))
}

// Two opposite corners of the box around a batch's spots, if it has any.
simd fn corners_of(batch: Batch) -> List<(Int, Int)> {
  if batch.spots.is_empty() { return [] }

  var west: i32 = 0, south: i32 = 0, east: i32 = 0, north: i32 = 0
  for spot in batch.spots {
    (west, east) = (min(west, spot.east), max(east, spot.east))
    (south, north) = (min(south, spot.north), max(north, spot.north))
  }

  (x, y) = batch.anchor
  [(x + west, y + south), (x + east, y + north)]
}

fn offset(coordinate: Int, origin: Int) -> Offset? { Offset.of(i128(coordinate) - origin) }

// The site is cut into strips that run from south to north, and each is sorted within one core's
// cache. A strip is 2^shift mm wide.
type Strips { shift: Int where 0 <= it <= 30, count: Size }

fn Strips.new(width: Offset, point_count: Size) -> Strips {
  wanted = (point_count / 4096).clamp(1, 1024)
  shift = u64(width / wanted).bit_width()
  Strips { shift, count: (Int(width) >> shift) + 1 }
}

// Sorts a batch's spots by strip. Returns where each strip starts, and where the last one ends.
fn Strips.deal(self, edit batch: Batch, origin: Origin) -> List<u16> {
  var starts = List<u16>.filled(@count + 1, 0)
  if batch.spots.is_empty() { return starts }

  (anchor, spots) = (Offset(batch.anchor.0 - origin.x), batch.spots.list())
  for spot in spots { starts[(anchor + spot.east) >> @shift] += 1 }
  for strip in 0..@count { starts[strip + 1] += starts[strip] }
  for spot in reverse spots {
    edit start = starts[(anchor + spot.east) >> @shift]
    start -= 1
    batch.spots[start] = spot
  }

  starts
}

// The different points in eastward order, or none if a place has two heights.
fn in_order(edit batches: [Batch], origin: Origin, width: Offset) -> List<Point>? {
  count = batches.sum(batch => Int(batch.spots.size))
  strips = Strips(width, count)
  var dealt = List.filled(batches.size, List<u16>())
  parallel.each_index(batches.size, k => { dealt[k] = strips.deal(edit batches[k], origin) })

  bounds = List.filled_by(strips.count + 1, strip => dealt.sum(starts => Int(starts[strip])))
  var points = List.filled(count, Point { x: 0, y: 0, z: 0 })
  sizes = parallel.map_parts(edit points, bounds, (strip, edit part) => {
    gather(edit part, strip, batches, dealt, origin)
    ordering.sort_eastward(edit part)
    drop_repeats(edit part)
  })

  var kept = 0
  for strip, distinct in sizes {
    size = try distinct
    if kept < bounds[strip] { points.copy_items(bounds[strip], kept, size) }
    kept += size
  }

  points.truncate(kept)
  points
}

fn gather(edit points: [Point], strip: Size, batches: [Batch], dealt: [List<u16>], origin: Origin) {
  var filled = 0
  for index, starts in dealt {
    batch = batches[index]
    spots = batch.spots[starts[strip]..starts[strip + 1]]
    if spots.is_empty() { continue }

    (x, y) = (Offset(batch.anchor.0 - origin.x), Offset(batch.anchor.1 - origin.y))
    for spot in spots {
      points[filled] = Point { x: x + spot.east, y: y + spot.north, z: spot.z }
      filled += 1
    }
  }
}

// Moves one of each sorted point to the front. Returns how many that is, or none for a conflict.
fn drop_repeats(edit points: [Point]) -> Size? {
  if points.is_empty() { return 0 }

  var kept = 1
  for at in 1..points.size {
    (last, point) = (points[kept - 1], points[at])
    if (point.x != last.x) | (point.y != last.y) {
      points[kept] = point
      kept += 1
    } else if point.z != last.z {
      return none
    }
  }

  kept
}

// The first reading that's too far from another, or that gives a place a second height. This is
// slow, so it's only called once it's known that there is one.
fn first_misfit(batches: [Batch]) -> Invalid {
  var readings = List<Reading>(), lines_before = 0
  for batch in batches {
    readings.append(batch.readings(lines_before))
    lines_before += batch.line_count
  }

  west = readings.min_by(reading => reading.x) else panic("there's a reading")
  south = readings.min_by(reading => reading.y) else panic("there's a reading")

  var seen = Map<(Offset, Offset), (Int, Height)>()
  for Reading { line, x, y, z } in readings {
    east = offset(x, west.x) else return Invalid { line, problem: :too_far_from(west.line) }
    north = offset(y, south.y) else return Invalid { line, problem: :too_far_from(south.line) }
    (first_line, first_z) = seen.get_or_insert((east, north), (line, z))
    if first_z != z {
      return Invalid { line, problem: :conflicts_with(first_line) }
    }
  }

  panic("a reading doesn't fit")
}

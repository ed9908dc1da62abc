// Reads spot heights: a line of x, y and z for each, in whole millimetres.
must only panic explicitly

import cores
import parallel
import streams
import ../geometry { Height, Offset, Point, max_offset }
import ../triangulating/ordering
import ./survey_lines { Batch, Invalid, Reading, line_after }

part proofs/survey

// The south-west corner of the site, in the surveyor's own coordinates.
pub data Origin { x: Int, y: Int }

// The points are measured from the origin and are in eastward order. No two have the same x and y.
pub data Survey { origin: Origin, points: List<Point> }

// A batch of this many bytes has fewer than 65,536 readings, so a u16 can count them.
pub type BatchSize = Int where 1 <= it <= 256 * 1024

// Reads the pieces that `next` returns, and parses them on every core as they come.
pub fn parse<S: Owned, E: Copy>(
  take source: S,
  batch_size: BatchSize = 256 * 1024,
  next: concurrent fn(edit S) -> List<u8>? fails E,
) -> Survey {
  (batches, _) = cores.fold_stream(
    Input { source, lines: streams.LineReader.new_batching(1 << 56, batch_size) },
    (edit input) => input.next(next),
    :in_order,
    List<Batch>(),
    (take lines) => Batch(if lines.is_first { without_mark(lines.text) } else { lines.text }),
    (edit batches, take batch) => batches.push(batch),
  )

  join(batches)
}

type Input<S> { source: S, lines: streams.LineReader }
type Lines { is_first: Bool, text: List<u8> }

fn Input.next<S, E>(edit self, next: fn(edit S) -> List<u8>? fails E) -> Lines? {
  is_first = @lines.number == 0
  if not @lines.next(() => next(edit @source)) { return none }
  Lines { is_first, text: @lines.take_line_with_ending() }
}

fn without_mark(text: [u8]) -> [u8] { text.strip_prefix(byte_order_mark) else text }

const byte_order_mark = "\u{feff}"

fn join(take batches: List<Batch>) -> Survey {
  check_lines(batches)
  if batches.all(batch => batch.packed.is_empty()) {
    return Survey { origin: Origin { x: 0, y: 0 }, points: [] }
  }

  (origin, width) = site_of(batches) else fail first_misfit(batches)
  points = in_order(edit batches, origin, width) else fail first_misfit(batches)
  Survey { origin, points }
}

// Fails at the first line that can't be read. A heading can't come after a reading.
fn check_lines(batches: [Batch]) {
  var lines_before = 0, has_readings = false
  for batch in batches {
    if has_readings and batch.heading is some(line) {
      fail Invalid { line: line_after(lines_before, line), problem: :malformed }
    }

    if batch.invalid is some(invalid) {
      fail Invalid { ..invalid, line: line_after(lines_before, invalid.line) }
    }

    lines_before = line_after(lines_before, batch.line_count)
    has_readings = has_readings or not batch.packed.is_empty()
  }
}

// The site's corner and its width from west to east, or none if it's too large.
fn site_of(batches: [Batch]) -> (Origin, Offset)? {
  claim if result is some((origin, width)) { are_on_site(batches, origin, width) }

  if batches.any(batch => not batch.strays.is_empty()) { return none }

  var site = nowhere
  boxes = parallel.map(batches, extent_of)
  for done, box in boxes {
    invariant every earlier in boxes[..done] { site.encloses(earlier) }

    site = Extent {
      west: min(site.west, box.west),
      south: min(site.south, box.south),
      east: max(site.east, box.east),
      north: max(site.north, box.north),
    }
  }

  _ = try offset(site.north, site.south)
  (Origin { x: site.west, y: site.south }, try offset(site.east, site.west))
}

// A box in the surveyor's own coordinates.
type Extent { west: Int, south: Int, east: Int, north: Int }

const nowhere = Extent {
  west: Int.max_value(),
  south: Int.max_value(),
  east: Int.min_value(),
  north: Int.min_value(),
}

simd fn extent_of(batch: Batch) -> Extent {
  claim result.holds(batch)

  if batch.packed.is_empty() { return nowhere }

  var west: i32 = 0, south: i32 = 0, east: i32 = 0, north: i32 = 0
  for reading in batch.packed {
    (west, east) = (min(west, reading.east), max(east, reading.east))
    (south, north) = (min(south, reading.north), max(north, reading.north))
  }

  (least, most) = (batch.coordinates(west, south), batch.coordinates(east, north))
  Extent { west: least.0, south: least.1, east: most.0, north: most.1 }
}

fn offset(coordinate: Int, origin: Int) -> Offset? { Offset.of(i128(coordinate) - origin) }

// The site is cut into strips that run from south to north, and each is sorted within one core's
// cache. A strip is 2^shift mm wide.
type Strips { shift: Int where 0 <= it <= 30, count: Int where 1 <= it <= max_offset + 1 }

fn Strips.new(width: Offset, point_count: Size) -> Strips {
  claim result.count == (Int(width) >> result.shift) + 1

  wanted = (point_count / 4096).clamp(1, 1024)
  shift = u64(width / wanted).bit_width()
  Strips { shift, count: (Int(width) >> shift) + 1 }
}

// Sorts a batch's readings by strip. Returns where each strip starts, and where the last one ends.
fn Strips.deal(self, edit batch: Batch, origin: Origin, width: Offset) -> List<u16> {
  proved require is_on_site(batch, origin, width), @count == (Int(width) >> @shift) + 1
  claim is_on_site(batch, origin, width) and batch.packed.size == old batch.packed.size
  claim are_starts(result, @count, batch.packed.size)

  var starts = List<u16>.filled(@count + 1, 0)
  if batch.packed.is_empty() { return starts }
  if batch.packed.size > u16.max_value() { panic("a u16 can count a batch's readings") }

  (anchor, readings) = (Offset(batch.anchor.0 - origin.x), batch.packed.list())
  spec strip_of = readings.map(reading => (Int(anchor) + reading.east) >> @shift)
  for reading in readings { starts[(anchor + reading.east) >> @shift] += 1 }

  proof counts_add_up(strip_of, @count)
  for strip in 0..@count {
    invariant every each, start in starts {
      start == if each <= strip { before(strip_of, each + 1) } else { strip_of.count_of(each) }
    }

    starts[strip + 1] += starts[strip]
  }

  for left, reading in reverse readings {
    // Each strip still has room for just those of its readings that are left.
    invariant every strip, each in starts {
      each == before(strip_of, strip) + strip_of[..left].count_of(strip)
    }

    edit start = starts[(anchor + reading.east) >> @shift]
    start -= 1
    batch.packed[start] = reading
  }

  starts
}

// The different points in eastward order, or none if a place has two heights.
fn in_order(edit batches: [Batch], origin: Origin, width: Offset) -> List<Point>? {
  proved require are_on_site(batches, origin, width)
  claim if result is some(points) { points.size <= (old batches).sum(batch => batch.packed.size) }

  count = reading_count(batches)
  strips = Strips(width, count)
  var dealt = List.filled(batches.size, List<u16>())
  parallel.each_index(batches.size, k => {
    invariant are_on_site(batches, origin, width) and dealt.size == batches.size
    invariant every index, batch in batches {
      batch.packed.size == (old batches)[index].packed.size
    }

    invariant every index in 0..k {
      are_starts(dealt[index], strips.count, batches[index].packed.size)
    }

    dealt[k] = strips.deal(edit batches[k], origin, width)
  })

  proof strips_fit(dealt, old batches, strips.count)
  bounds = List.filled_by(strips.count + 1, strip => start_of(strip, dealt))
  var points = List.filled(count, Point { x: 0, y: 0, z: 0 })
  prove every strip, bound in bounds { bound == total_before(dealt, strip) }
  prove every k in 1..bounds.size { 0 <= bounds[k - 1] <= bounds[k] <= points.size } by {
    prove total_in(dealt, k - 1) >= 0
  }

  sizes = parallel.map_parts(edit points, bounds, (strip, edit part) => {
    gather(edit part, strip, batches, dealt, origin)
    ordering.sort_eastward(edit part)
    drop_repeats(edit part)
  })

  var kept = 0
  prove every strip, distinct in sizes { (distinct else 0) <= bounds[strip + 1] - bounds[strip] }
  for strip, distinct in sizes {
    invariant 0 <= kept <= bounds[strip] and points.size == count

    size = try distinct
    if kept < bounds[strip] { points.copy_items(bounds[strip], kept, size) }
    kept += size
  }

  points.truncate(kept)
  points
}

fn reading_count(batches: [Batch]) -> Size {
  claim result == batches.sum(batch => batch.packed.size) and result <= Size.max_items()

  var count: Size = 0
  for batch in batches {
    count += batch.packed.size
    if count > Size.max_items() { panic("the readings fit in memory") }
  }

  count
}

// Where a strip starts among all of the points.
fn start_of(strip: Size, dealt: [List<u16>]) -> Int {
  proved require every starts in dealt { strip < starts.size },
    total_before(dealt, strip) <= Size.max_items()
  claim result == total_before(dealt, strip)

  var total = 0
  for starts in dealt { total += starts[strip] }

  total
}

fn gather(edit points: [Point], strip: Size, batches: [Batch], dealt: [List<u16>], origin: Origin) {
  proved require are_on_site(batches, origin, max_offset), dealt.size == batches.size
  proved require every index, starts in dealt {
    strip + 1 < starts.size and starts[strip] <= starts[strip + 1] <= batches[index].packed.size
  }

  proved require points.size == total_in(dealt, strip)

  var filled = 0
  for index, starts in dealt {
    invariant filled == total_in(dealt[..index], strip)

    proof totals_grow(dealt, index, strip)
    batch = batches[index]
    readings = batch.packed[starts[strip]..starts[strip + 1]]
    if readings.is_empty() { continue }

    (x, y) = (Offset(batch.anchor.0 - origin.x), Offset(batch.anchor.1 - origin.y))
    spec first = filled
    for done, reading in readings {
      invariant filled == first + done

      points[filled] = Point { x: x + reading.east, y: y + reading.north, z: reading.z }
      filled += 1
    }
  }
}

// Moves one of each sorted point to the front. Returns how many that is, or none for a conflict.
fn drop_repeats(edit points: [Point]) -> Size? {
  claim (result else 0) <= points.size

  if points.is_empty() { return 0 }

  var kept = 1
  for at in 1..points.size {
    (last, point) = (points[kept - 1], points[at])
    if (point.x != last.x) | (point.y != last.y) {
      points[kept] = point
      kept += 1
    } else if point.z != last.z {
      return none
    }
  }

  kept
}

// The first reading that's too far from another, or that gives a place a second height. This is
// slow, so it's only called once it's known that there is one.
fn first_misfit(batches: [Batch]) -> Invalid {
  var readings = List<Reading>(), lines_before = 0
  for batch in batches {
    readings.append(batch.readings(lines_before))
    lines_before = line_after(lines_before, batch.line_count)
  }

  west = readings.min_by(reading => reading.x) else panic("there's a reading")
  south = readings.min_by(reading => reading.y) else panic("there's a reading")

  var seen = Map<(Offset, Offset), (Int, Height)>()
  for Reading { line, x, y, z } in readings {
    east = offset(x, west.x) else return Invalid { line, problem: :too_far_from(west.line) }
    north = offset(y, south.y) else return Invalid { line, problem: :too_far_from(south.line) }
    (first_line, first_z) = seen.get_or_insert((east, north), (line, z))
    if first_z != z {
      return Invalid { line, problem: :conflicts_with(first_line) }
    }
  }

  panic("a reading doesn't fit")
}

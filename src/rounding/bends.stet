// Finds the rounded ends that each of a level's segments passes through. The level's area is halved
// until few segments are in each part, and only those that come close to an end are tried exactly.
import parallel
import ../geometry { max_offset }
import ../slicing/slicing { Position, Segment }
import ./fixed_point { Unit }
import ./spots { Spot, passes_through, spot_of }

// A segment passes through the spot that `at` rounds to, which isn't one of its own ends. It never
// turns back along either axis, so the spots come in the order of their distance from its start.
pub data Bend { source: Size, distance: i128, at: Position }

// They're in the order of their segments, and then along each.
// An area with `many` segments or more has its halves searched on two cores.
pub fn find(segments: [Segment], unit: Unit, many: Size = 200_000) -> List<Bend> {
  finder = Finder(segments, unit, many)
  var chords = parallel.filled_by(segments.size, source => Chord {
    start: finder.cell_of(segments[source].start),
    end: finder.cell_of(segments[source].end),
    source,
  })

  var found = List<Bend>()
  finder.search(edit chords, everywhere, true, edit found)
  found.sort_by(bend => (bend.source, bend.distance))
  found.dedup_by(bend => (bend.source, bend.distance))
  found
}

// The search goes by cells, whose coordinates fit in an Int. A cell is a spot, unless there are ten
// or more decimals, when it's a square of them that's 2^shift wide.
data Cell { x: Coordinate, y: Coordinate }
type Coordinate = Int where 0 <= it < 1 << 60

// What stays the same throughout the search of one level.
data Finder { segments: [Segment], unit: Unit, shift: Int, many: Size }

fn Finder.new(segments: [Segment], unit: Unit, many: Size) -> Finder {
  Finder { segments, unit, shift: u64((i128(max_offset) * unit) >> 60).bit_width(), many }
}

// If so, ends in the same cell round to the same spot, which allows some shortcuts. A larger cell
// has many spots, so a segment may pass through another end's spot without leaving its own cell.
inline fn Finder.cells_are_spots(self) -> Bool { @shift == 0 }

inline fn Finder.cell_of(self, position: Position) -> Cell {
  (x, y) = spot_of(position, @unit)
  Cell { x: Coordinate(x >> @shift), y: Coordinate(y >> @shift) }
}

// The straight line between the cells of a segment's ends.
data Chord { start: Cell, end: Cell, source: Size }

// A rectangle of cells, which includes its sides.
data Area { west: Coordinate, south: Coordinate, east: Coordinate, north: Coordinate }

const everywhere = Area { west: 0, south: 0, east: (1 << 60) - 1, north: (1 << 60) - 1 }

fn Area.around(a: Cell, b: Cell) -> Area {
  Area { west: min(a.x, b.x), south: min(a.y, b.y), east: max(a.x, b.x), north: max(a.y, b.y) }
}

inline fn Area.has(self, cell: Cell) -> Bool {
  (@west <= cell.x) & (cell.x <= @east) & (@south <= cell.y) & (cell.y <= @north)
}

// The least area that has the same ends in it, if it has any.
fn Area.shrunk_to(self, chords: [Chord]) -> Area? {
  var west = @east, south = @north, east = @west, north = @south, has_any = false
  for chord in chords {
    for cell in [chord.start, chord.end] {
      if not @has(cell) { continue }

      (west, east) = (min(west, cell.x), max(east, cell.x))
      (south, north) = (min(south, cell.y), max(north, cell.y))
      has_any = true
    }
  }

  if has_any { Area { west, south, east, north } } else { none }
}

// Each point of a segment is less than a cell, along both axes, from the line between its ends'
// cells. So it can only pass through an area that this line comes that close to.
inline fn Chord.comes_near(self, area: Area) -> Bool {
  (east, north) = (i128(@end.x - @start.x), i128(@end.y - @start.y))
  to_middle = (area.west + area.east - 2 * @start.x, area.south + area.north - 2 * @start.y)
  (east * to_middle.1 - north * to_middle.0).abs()
    <= east.abs() * (area.north - area.south + 2) + north.abs() * (area.east - area.west + 2)
}

// With this few segments in an area, each is compared with every end there.
const few = 16

// Adds the bends that are in the area, some more than once. `chords` has every segment that passes
// through it, and is overwritten. With `shrinks`, the area is first fitted to the ends in it.
fn Finder.search(self, edit chords: [Chord], given: Area, shrinks: Bool, edit found: List<Bend>) {
  if chords.size <= few {
    @search_few(chords, given, edit found)
    return
  }

  area = if shrinks { given.shrunk_to(chords) else return } else { given }
  if area.west == area.east and area.south == area.north {
    @search_cell(chords, area, edit found)
    return
  }

  (low, high) = area.halves()
  (middle, crossing) = if low.east < area.east {
    divide(edit chords, cell => cell.x > low.east)
  } else {
    divide(edit chords, cell => cell.y > low.north)
  }

  // After an uneven or ragged split, a half's ends may be all in one corner, or it may have none.
  (total, end) = (chords.size, chords.size - crossing.size)
  is_poor = 8 * crossing.size > total or 8 * min(middle, end - middle) < total
  high_end = put_near(edit chords, end, crossing, high)
  if total < @many {
    @search(edit chords[middle..high_end], high, is_poor, edit found)
    low_end = put_near(edit chords, middle, crossing, low)
    @search(edit chords[..low_end], low, is_poor, edit found)
    return
  }

  var apart = chords[middle..high_end].list(), more = List<Bend>()
  low_end = put_near(edit chords, middle, crossing, low)
  _ = parallel.both_complete(
    () => @search(edit chords[..low_end], low, is_poor, edit found),
    () => @search(edit apart, high, is_poor, edit more),
  )
  found.append(more)
}

fn Area.halves(self) -> (Area, Area) {
  if @east - @west >= @north - @south {
    middle = (@west + @east) / 2
    (Area { ..self, east: middle }, Area { ..self, west: middle + 1 })
  } else {
    middle = (@south + @north) / 2
    (Area { ..self, north: middle }, Area { ..self, south: middle + 1 })
  }
}

// Puts the chords that are low at both ends first, and then those that are high at both. Returns
// where the high ones start, and the other chords, whose room is left free at the end.
inline fn divide(edit chords: [Chord], is_high: fn(Cell) -> Bool) -> (Size, List<Chord>) {
  var middle: Size = 0, end: Size = 0, crossing = List<Chord>()
  for at in 0..chords.size {
    chord = chords[at]
    if is_high(chord.start) != is_high(chord.end) {
      crossing.push(chord)
      continue
    }

    // Moving every chord avoids a branch that the processor couldn't predict.
    chords[end] = chords[at]
    chords.swap(middle, end)
    middle += Int(not is_high(chord.start))
    end += 1
  }

  (middle, crossing)
}

// Stores the crossing chords that come near the half, from `start` on, and returns where they end.
fn put_near(edit chords: [Chord], start: Size, crossing: [Chord], half: Area) -> Size {
  var end = start
  for chord in crossing {
    chords[end] = chord
    end += Int(chord.comes_near(half))
  }

  end
}

simd fn Finder.search_few(self, chords: [Chord], area: Area, edit found: List<Bend>) {
  require chords.size <= few

  var xs = [-1; 2 * few], ys = [-1; 2 * few]
  for k, chord in chords {
    (xs[2 * k], ys[2 * k]) = (chord.start.x, chord.start.y)
    (xs[2 * k + 1], ys[2 * k + 1]) = (chord.end.x, chord.end.y)
  }

  for chord in chords {
    // Each bit stands for an end. Few are in the rectangle around a chord, apart from its own.
    Area { west, south, east, north } = Area.around(chord.start, chord.end)
    var inside: u32 = 0, own: u32 = 0
    for k in 0..2 * few {
      (x, y) = (xs[k], ys[k])
      is_inside = (west <= x) & (x <= east) & (south <= y) & (y <= north)
      is_own =
        ((x == chord.start.x) & (y == chord.start.y)) | ((x == chord.end.x) & (y == chord.end.y))
      inside |= if is_inside { u32(1) << k } else { 0 }
      own |= if is_own { u32(1) << k } else { 0 }
    }

    // A segment is never cut at the spot of one of its own ends.
    if @cells_are_spots() { inside &= ~own }
    while inside != 0 {
      k = inside.trailing_zeros()
      inside &= inside - 1
      cell = Cell { x: xs[k], y: ys[k] }
      if area.has(cell) and chord.comes_near(Area.around(cell, cell)) {
        segment = @segments[chords[k / 2].source]
        @try_end(chord.source, if k % 2 == 0 { segment.start } else { segment.end }, edit found)
      }
    }
  }
}

// Any number of segments may end at one spot, so each spot is only tried once.
fn Finder.search_cell(self, chords: [Chord], area: Area, edit found: List<Bend>) {
  var ends = Map<Spot, Position>()
  for chord in chords {
    segment = @segments[chord.source]
    for (cell, at) in [(chord.start, segment.start), (chord.end, segment.end)] {
      if area.has(cell) { ends[spot_of(at, @unit)] = at }
    }

    // The area is one cell. If that's one spot, the first end that's found stands for all the rest.
    if @cells_are_spots() and not ends.is_empty() { break }
  }

  for _, at in ends {
    for chord in chords {
      // An end in this cell is then at the spot that's being tried, so there's no cut to make.
      ends_there = @cells_are_spots() and (area.has(chord.start) or area.has(chord.end))
      if not ends_there { @try_end(chord.source, at, edit found) }
    }
  }
}

fn Finder.try_end(self, source: Size, at: Position, edit found: List<Bend>) {
  segment = @segments[source]
  if at == segment.start or at == segment.end { return }

  (spot, start) = (spot_of(at, @unit), spot_of(segment.start, @unit))
  if spot == start or spot == spot_of(segment.end, @unit) { return }
  if passes_through(segment, spot, @unit) {
    found.push(Bend { source, distance: (spot.0 - start.0).abs() + (spot.1 - start.1).abs(), at })
  }
}

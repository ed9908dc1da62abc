// Chooses which of a level's segments to draw when rounding brings their ends together, so that
// none has zero length and none is drawn twice.
import big { Integer }
import ./decimals { Unit, rounded }
import ./gathering { Stroke }
import ./geometry { Height }
import ./repeats
import ./slicing { Position, Segment }

// A rounded position, in units east and north of the site's corner.
pub type Spot = (i128, i128)

pub inline fn spot_of(position: Position, unit: Unit) -> Spot {
  claim result.0 == rounded(position.x, position.scale, unit)
    and result.1 == rounded(position.y, position.scale, unit)

  (x, x_units) = decimals.split(position.x, position.scale, unit)
  (y, y_units) = decimals.split(position.y, position.scale, unit)
  (i128(x) * unit + x_units, i128(y) * unit + y_units)
}

// The same whichever way the segment runs.
inline fn rounded_ends(segment: Segment, unit: Unit) -> (Spot, Spot) {
  (start, end) = (spot_of(segment.start, unit), spot_of(segment.end, unit))
  if start < end { (start, end) } else { (end, start) }
}

pub table Fate | is_drawn: Bool {
  kept         | true
  ridge        | true   // It stands for a strip of high ground that's rounded to no width.
  shrunk       | false  // Its ends round to one point.
  hidden       | false  // Another has the same rounded ends.
}

pub data Merger {
  fates: List<Fate>,              // one for each segment
  cancelled: List<(Size, Size)>,  // pairs that run opposite ways between the same rounded ends
}

pub data Crowded { level: Height }

pub Crowded is Shown {
  fn text(self) -> LogLine {
    "rounding would write a segment twice at level {@level}, so use more --decimals"
  }
}

// Where there's a choice, it draws the earliest. `stroke_at` gives a segment its direction, which
// is only needed if another has the same rounded ends.
pub fn merge(segments: [Segment], unit: Unit, stroke_at: fn(Size) -> Stroke) -> Merger {
  var merger = Merger { fates: [], cancelled: [] }, prints = List<u32>()
  for segment in segments {
    ends = rounded_ends(segment, unit)
    merger.fates.push(if ends.0 == ends.1 { :shrunk } else { :kept })
    prints.push(fingerprint(ends))
  }

  shared = repeats.shared_prints(prints)
  if shared.is_empty() { return merger }

  var bundles = Map<(Spot, Spot), List<Size>>()
  for index, print in prints {
    if merger.fates[index] is :kept and shared.has(print) {
      bundles.get_or_insert(rounded_ends(segments[index], unit), []).push(index)
    }
  }

  for ends, bundle in bundles {
    if bundle.size == 1 { continue }
    merger.settle(bundle.map(index => Strand(index, stroke_at(index), ends.0, unit)))
  }

  merger
}

inline fn fingerprint(ends: (Spot, Spot)) -> u32 {
  repeats.mixed(u64.wrap(ends.0.0 + ends.1.0), u64.wrap(ends.0.1 + ends.1.1))
}

// One of a bundle of segments with the same rounded ends, which are all turned to run one way.
data Strand { index: Size, segment: Segment, lower_ground: Side }
type Side = left | right | both

fn Strand.new(index: Size, stroke: Stroke, from: Spot, unit: Unit) -> Strand {
  is_turned = spot_of(stroke.segment.start, unit) != from
  Strand {
    index,
    segment: if is_turned { stroke.segment.reversed() } else { stroke.segment },
    lower_ground: if stroke.is_ridge { :both } else if is_turned { :left } else { :right },
  }
}

// Taking out strands in opposite pairs leaves as many arriving at each point as leaving it, so no
// line has to end there.
fn Merger.settle(edit self, strands: [Strand]) {
  along = strands.filter(strand => strand.lower_ground is :right)
  against = strands.filter(strand => strand.lower_ground is :left)
  (more, fewer) = if along.size < against.size { (against, along) } else { (along, against) }
  spare = more.size - fewer.size
  if spare > 1 { fail Crowded { level: strands[0].segment.level } }

  for strand in strands { @fates[strand.index] = :hidden }
  for k, strand in fewer { @cancelled.push((strand.index, more[spare + k].index)) }

  if spare == 1 {
    @fates[more[0].index] = :kept
  } else if has_lower_ground_on_both_sides(strands) {
    @fates[strands[0].index] = :ridge
  }
}

fn has_lower_ground_on_both_sides(strands: [Strand]) -> Bool {
  var leftmost = strands[0], rightmost = strands[0]
  for strand in strands[1..] {
    if is_left_of(strand.segment, leftmost.segment) { leftmost = strand }
    if is_left_of(rightmost.segment, strand.segment) { rightmost = strand }
  }

  leftmost.lower_ground is not :right and rightmost.lower_ground is not :left
}

// Strands don't cross, so two are opposite sides of a quadrilateral, and the turn between its
// diagonals says which way round it goes.
fn is_left_of(a: Segment, b: Segment) -> Bool {
  (first, second) = (offset(b.start, a.end), offset(b.end, a.start))
  first.0.mul(second.1).compare(first.1.mul(second.0)) > 0
}

// It's stretched by both scales.
fn offset(from: Position, to: Position) -> (Integer, Integer) {
  (
    Integer.from_i128(i128(to.x) * from.scale - i128(from.x) * to.scale),
    Integer.from_i128(i128(to.y) * from.scale - i128(from.y) * to.scale),
  )
}

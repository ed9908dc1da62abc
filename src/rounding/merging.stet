// Chooses which of a level's segments to draw when rounding brings their ends together, so that
// none has zero length and none is drawn twice. The segments here are the pieces from snapping.
import ../slicing/repeats
import ../slicing/slicing { Position, Segment, Side }
import ./fixed_point { Unit, rounded }
import ./line_sides { side_of }
import ./snapping { Pieces }
import ./spots { Spot, spot_of }

part proofs/merging

spec fn is_same_spot(a: Position, b: Position, unit: Int) -> Bool {
  rounded(a.x, a.scale, unit) == rounded(b.x, b.scale, unit)
    and rounded(a.y, a.scale, unit) == rounded(b.y, b.scale, unit)
}

pub spec fn has_length(segment: Segment, unit: Int) -> Bool {
  opaque
  not is_same_spot(segment.start, segment.end, unit)
}

// They round to the same ends, whichever way round they are.
pub spec fn are_alike(a: Segment, b: Segment, unit: Int) -> Bool {
  opaque
  (is_same_spot(a.start, b.start, unit) and is_same_spot(a.end, b.end, unit))
    or (is_same_spot(a.start, b.end, unit) and is_same_spot(a.end, b.start, unit))
}

// The same whichever way the segment runs.
inline fn rounded_ends(segment: Segment, unit: Unit) -> (Spot, Spot) {
  claim result == ends_of(segment, unit)

  (start, end) = (spot_of(segment.start, unit), spot_of(segment.end, unit))
  if start < end { (start, end) } else { (end, start) }
}

// Whether a segment gets a row in the `segments` format, and whether it's a step in a line. The two
// only differ among twins, since the earliest one's row is kept, but a line needs one that runs its
// way.
pub table Fate | is_row: Bool | is_step: Bool {
  kept         | true         | true
  ridge        | true         | true  // It stands for high ground that's rounded to no width.
  row_only     | true         | false
  step_only    | false        | true
  shrunk       | false        | false  // Its ends round to one point.
  hidden       | false        | false  // Another has the same rounded ends.
}

spec fn are_drawn_together(a: Fate, b: Fate) -> Bool {
  (a.is_row and b.is_row) or (a.is_step and b.is_step)
}

pub data Merger {
  fates: List<Fate>,              // one for each segment
  cancelled: List<(Size, Size)>,  // pairs that run opposite ways between the same rounded ends
}

// Nothing that's drawn has zero length or is drawn twice, and nothing is lost for any other reason.
pub spec fn are_sound(fates: [Fate], segments: [Segment], unit: Int) -> Bool {
  lose_only_twins(fates, segments, unit) and every a in 0..fates.size {
    every b in 0..fates.size {
      if are_twins(a, b, segments, unit) { not are_drawn_together(fates[a], fates[b]) }
    }
  }
}

pub spec fn lose_only_twins(fates: [Fate], segments: [Segment], unit: Int) -> Bool {
  fates.size == segments.size and every index, fate in fates {
    (fate is :shrunk) == not has_length(segments[index], unit)
      and (fate is :kept | :shrunk
        or any other in 0..fates.size { are_twins(index, other, segments, unit) })
  }
}

pub spec fn are_twins(a: Int, b: Int, segments: [Segment], unit: Int) -> Bool {
  a != b
    and 0 <= a < segments.size
    and 0 <= b < segments.size
    and has_length(segments[a], unit)
    and are_alike(segments[a], segments[b], unit)
}

// The pieces were cut from the `exact` segments, which have the lower ground on these sides.
pub fn merge(pieces: Pieces, exact: [Segment], lower_grounds: [Side], unit: Unit) -> Merger {
  claim are_sound(result.fates, pieces.segments, unit)

  Pieces { segments, sources } = pieces
  var merger = Merger { fates: [], cancelled: [] }, prints = List<u32>()
  for done, segment in segments {
    invariant merger.fates.size == done and prints.size == done
    invariant every index, fate in merger.fates {
      fate == if has_length(segments[index], unit) { Fate.kept } else { Fate.shrunk }
    }

    ends = rounded_ends(segment, unit)
    merger.fates.push(if ends.0 == ends.1 { :shrunk } else { :kept })
    prints.push(fingerprint(ends))
  }

  bundles = bundles_of(segments, prints, unit)
  for done, bundle in bundles {
    // Any twins that are both still drawn are in a bundle that's yet to be settled.
    invariant twins_wait_in(bundles[done..], merger.fates, segments, unit)

    spec before = merger.fates
    way = way_of(segments[bundle[0]], unit)
    strands = bundle.map(piece => {
      Strand(exact[sources[piece]], lower_grounds[sources[piece]], way, unit)
    })

    merger.settle(bundle, strands)
    proof settling_is_sound(bundles[done..], before, merger.fates, segments, unit)
  }

  merger
}

// Groups the segments that have a length, and the same rounded ends as another. Only those that
// share a fingerprint are compared exactly, and most levels have none.
fn bundles_of(segments: [Segment], prints: [u32], unit: Unit) -> List<List<Size>> {
  proved require prints.size == segments.size,
    every index, print in prints { print == fingerprint(ends_of(segments[index], unit)) }
  claim every bundle in result { is_bundle(bundle, segments, unit) }
  claim every a in 0..segments.size {
    every b in 0..segments.size {
      if are_twins(a, b, segments, unit) {
        any bundle in result { bundle.has(a) and bundle.has(b) }
      }
    }
  }

  shared = repeats.shared_prints(prints)
  proof twins_share_prints(segments, prints, unit)
  if shared.is_empty() { return [] }

  var groups = Map<(Spot, Spot), List<Size>>()
  for index, print in prints {
    invariant every ends, group in groups {
      ends.0 != ends.1
        and group.strictly_sorted((a, b) => a < b)
        and every member in group { member < index and ends == ends_of(segments[member], unit) }
    }

    invariant every earlier in 0..index {
      if has_length(segments[earlier], unit) and shared.has(prints[earlier]) {
        groups.get(ends_of(segments[earlier], unit)) is some(group) and group.has(earlier)
      }
    }

    if not shared.has(print) { continue }
    ends = rounded_ends(segments[index], unit)
    proof ends_are_exact(segments[index], segments[index], unit)
    if ends.0 != ends.1 { groups.get_or_insert(ends, []).push(index) }
  }

  bundles = groups.values().filter(group => group.size > 1)
  proof all_ends_are_exact(segments, unit)
  prove every a in 0..segments.size {
    every b in 0..segments.size {
      if are_twins(a, b, segments, unit) {
        groups.get(ends_of(segments[a], unit)) is some(group)
          and group.has(a)
          and group.has(b)
          and group.size > 1
          and bundles.has(group)
      }
    }
  }

  prove every ends, group in groups {
    if group.size > 1 { is_bundle(group, segments, unit) }
  } by {
    group_is_bundle(group, ends, segments, unit)
  }

  bundles
}

inline fn fingerprint(ends: (Spot, Spot)) -> u32 {
  repeats.mixed(u64.wrap(ends.0.0 + ends.1.0), u64.wrap(ends.0.1 + ends.1.1))
}

// The exact segment behind one of a bundle of twins. A bundle's are all turned to run one way.
data Strand { segment: Segment, lower_ground: Side }

// Whether a rounded segment runs east or west, and north or south, as 1, -1 or 0 for each.
type Way = (Int, Int)

fn way_of(segment: Segment, unit: Unit) -> Way {
  (start, end) = (spot_of(segment.start, unit), spot_of(segment.end, unit))
  (Int((end.0 - start.0).sign()), Int((end.1 - start.1).sign()))
}

fn Strand.new(segment: Segment, lower_ground: Side, way: Way, unit: Unit) -> Strand {
  own = way_of(segment, unit)
  if own.0 * way.0 + own.1 * way.1 >= 0 { return Strand { segment, lower_ground } }
  Strand { segment: segment.reversed(), lower_ground: opposite(lower_ground) }
}

table opposite(side: Side) -> Side {
  :left  => :right
  :right => :left
  :both  => :both
}

// Taking out strands in opposite pairs leaves as many arriving at each point as leaving it, so no
// line has to end there.
fn Merger.settle(edit self, bundle: [Size], strands: [Strand]) {
  claim is_settled(bundle, old @fates, @fates)

  var along = List<Size>(), against = List<Size>()
  for k, index in bundle {
    invariant every member in along + against { bundle.has(member) }
    invariant @fates.size == old @fates.size and every other, fate in @fates {
      fate == if bundle[..k].has(other) { Fate.hidden } else { (old @fates)[other] }
    }

    @fates[index] = :hidden
    match strands[k].lower_ground {
      :right => along.push(index)
      :left => against.push(index)
      :both => {}
    }
  }

  (more, fewer) = if along.size < against.size { (against, along) } else { (along, against) }
  spare = more.size - fewer.size
  if spare > 1 {
    panic("high and low ground take turns between a bundle's strands")
  }

  for k, index in fewer { @cancelled.push((index, more[spare + k])) }

  if spare == 1 and more[0] == bundle[0] {
    @fates[bundle[0]] = :kept
  } else if spare == 1 {
    (@fates[bundle[0]], @fates[more[0]]) = (:row_only, :step_only)
  } else if has_lower_ground_on_both_sides(strands) {
    @fates[bundle[0]] = :ridge
  }
}

fn has_lower_ground_on_both_sides(strands: [Strand]) -> Bool {
  var leftmost = strands[0], rightmost = strands[0]
  for strand in strands[1..] {
    if is_left_of(strand.segment, leftmost.segment) { leftmost = strand }
    if is_left_of(rightmost.segment, strand.segment) { rightmost = strand }
  }

  leftmost.lower_ground is not :right and rightmost.lower_ground is not :left
}

// Strands don't cross, so at least one of two is wholly on one side of the other's line.
fn is_left_of(a: Segment, b: Segment) -> Bool {
  if side_of_line(b, a) is some(side) { return side > 0 }
  (side_of_line(a, b) else panic("strands don't cross")) < 0
}

// Positive if the other segment is to the left, and none if it has an end on each side.
fn side_of_line(line: Segment, other: Segment) -> Int? {
  start = side_of(line, other.start.x, other.start.y, other.start.scale)
  end = side_of(line, other.end.x, other.end.y, other.end.scale)
  if start * end < 0 { none } else { start + end }
}

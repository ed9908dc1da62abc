// Checks that no segment is written twice. That's only true if the triangles don't overlap and just
// one of them draws each ridge, which isn't proved, so every run checks it.
import sorted/numbers
import ../geometry { Height }
import ./places { Place, place_of }
import ./slicing { Position, Segment, is_same_place }

part proofs/repeats

pub data Repeated { level: Height }

pub Repeated is Shown {
  fn text(self) -> LogLine { "two triangles gave the same segment at level {@level}" }
}

// Two segments of one level have the same ends, whichever way round they are.
pub spec fn is_same_segment(a: Segment, b: Segment) -> Bool {
  (is_same_place(a.start, b.start) and is_same_place(a.end, b.end))
    or (is_same_place(a.start, b.end) and is_same_place(a.end, b.start))
}

// `order` has the index of each row's segment.
pub spec fn has_repeat(segments: [Segment], order: [u64]) -> Bool {
  any later in 0..order.size {
    any earlier in 0..later {
      max(order[earlier], order[later]) < segments.size
        and is_same_segment(segments[Int(order[earlier])], segments[Int(order[later])])
    }
  }
}

// A number that's the same for the same segment, and nearly always differs for another. Writing a
// row makes the same divisions, so it costs little to work this out there.
pub inline fn fingerprint(segment: Segment) -> u32 {
  claim has_fingerprint(segment, result)

  Segment { start, end, .. } = segment
  east = u64(start.x) / u64(start.scale) + u64(end.x) / u64(end.scale)
  north = u64(start.y) / u64(start.scale) + u64(end.y) / u64(end.scale)
  mixed(east, north)
}

pub inline fn mixed(east: u64, north: u64) -> u32 {
  u32((east *% 0x9e37_79b9_7f4a_7c15 +% north *% 0xc2b2_ae3d_27d4_eb4f) >> 32)
}

pub spec fn are_fingerprints(prints: [u32], segments: [Segment], order: [u64]) -> Bool {
  prints.size == order.size and every row, index in order {
    index < segments.size and has_fingerprint(segments[Int(index)], prints[row])
  }
}

// Fails if two of one level's segments are the same.
pub fn check(segments: [Segment]) {
  claim fails == any later in 0..segments.size {
    any earlier in 0..later { is_same_segment(segments[earlier], segments[later]) }
  }

  order = List.filled_by(segments.size, index => u64(index))
  check_rows(segments, order, segments.map(segment => fingerprint(segment)))
}

// The same, for a caller that already has the fingerprints.
pub fn check_rows(segments: [Segment], order: [u64], prints: [u32]) {
  proved require are_fingerprints(prints, segments, order)
  claim fails == has_repeat(segments, order)

  if any_in(segments, order, prints) { fail Repeated { level: segments[0].level } }
}

// Only the rows that share a fingerprint are compared exactly, and most levels have none.
fn any_in(segments: [Segment], order: [u64], prints: [u32]) -> Bool {
  proved require are_fingerprints(prints, segments, order)
  claim result == has_repeat(segments, order)

  shared = shared_prints(prints)
  proof repeats_share_prints(segments, order, prints)
  if shared.is_empty() { return false }

  var seen = Map<(Place, Place), Size>()
  for row, index in order {
    invariant not has_repeat(segments, order[..row])
    invariant every ends, earlier in seen {
      earlier < row and ends == exact_ends(segments[Int(order[earlier])])
    }

    invariant every earlier in 0..row {
      if shared.has(prints[earlier]) { seen.has(exact_ends(segments[Int(order[earlier])])) }
    }

    if not shared.has(prints[row]) { continue }

    segment = segments[Int(index)]
    ends = exact_ends(segment)
    prove every earlier in 0..row {
      is_same_segment(segments[Int(order[earlier])], segment)
        == (exact_ends(segments[Int(order[earlier])]) == ends)
    } by {
      ends_are_exact(segments[Int(order[earlier])], segment)
    }

    if seen.has(ends) { return true }
    seen[ends] = row
  }

  false
}

pub fn shared_prints(prints: [u32]) -> Set<u32> {
  claim every later in 0..prints.size {
    every earlier in 0..later {
      if prints[earlier] == prints[later] { result.has(prints[later]) }
    }
  }

  if prints.is_empty() { return Set() }

  var sorted = prints.list(), shared = Set<u32>()
  numbers.sort_u32s(edit sorted)
  for at in 1..sorted.size {
    invariant every print: u32 {
      if sorted[..at].count_of(print) > 1 { shared.has(print) }
    }

    if sorted[at - 1] == sorted[at] { shared.add(sorted[at]) }
    proof if sorted[at - 1] != sorted[at] { prove not sorted[..at].has(sorted[at]) }
  }

  proof twice_is_counted(prints)
  shared
}

fn exact_ends(segment: Segment) -> (Place, Place) {
  (start, end) = (place_of(segment.start), place_of(segment.end))
  if start < end { (start, end) } else { (end, start) }
}

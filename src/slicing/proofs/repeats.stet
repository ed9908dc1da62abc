// The lemmas that show that the same segment has the same fingerprint and the same exact ends.
part of repeats

import ../places

pub spec fn has_fingerprint(segment: Segment, print: u32) -> Bool {
  opaque
  Segment { start, end, .. } = segment
  east = start.x.floor_div(start.scale) + end.x.floor_div(end.scale)
  north = start.y.floor_div(start.scale) + end.y.floor_div(end.scale)
  0 <= east <= u64.max_value()
    and 0 <= north <= u64.max_value()
    and print == mixed(u64(east), u64(north))
}

proof fn repeats_share_prints(segments: [Segment], order: [u64], prints: [u32]) {
  require are_fingerprints(prints, segments, order)
  claim every later in 0..order.size {
    every earlier in 0..later {
      if is_same_segment(segments[Int(order[earlier])], segments[Int(order[later])]) {
        prints[earlier] == prints[later]
      }
    }
  } by {
    same_fingerprint(
      segments[Int(order[earlier])],
      segments[Int(order[later])],
      prints[earlier],
      prints[later],
    )
  }
}

proof fn same_fingerprint(a: Segment, b: Segment, a_print: u32, b_print: u32) {
  require is_same_segment(a, b), has_fingerprint(a, a_print), has_fingerprint(b, b_print)
  claim a_print == b_print

  if is_same_place(a.start, b.start) and is_same_place(a.end, b.end) {
    same_millimetre(a.start, b.start)
    same_millimetre(a.end, b.end)
  } else {
    same_millimetre(a.start, b.end)
    same_millimetre(a.end, b.start)
  }
}

proof fn same_millimetre(a: Position, b: Position) {
  require is_same_place(a, b)
  claim a.x.floor_div(a.scale) == b.x.floor_div(b.scale)
    and a.y.floor_div(a.scale) == b.y.floor_div(b.scale)

  places.same_floor(a.x, a.scale, b.x, b.scale)
  places.same_floor(a.y, a.scale, b.y, b.scale)
}

proof fn ends_are_exact(a: Segment, b: Segment) {
  claim is_same_segment(a, b) == (exact_ends(a) == exact_ends(b))

  places.place_is_exact(a.start, b.start)
  places.place_is_exact(a.end, b.end)
}

proof fn twice_is_counted(prints: [u32]) {
  claim every later in 0..prints.size {
    every earlier in 0..later {
      if prints[earlier] == prints[later] { prints.count_of(prints[later]) > 1 }
    }
  }
}

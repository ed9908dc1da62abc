// The lemmas that show that the same segment has the same fingerprint and the same exact ends.
part of repeats

pub spec fn has_fingerprint(segment: Segment, print: u32) -> Bool {
  opaque
  Segment { start, end, .. } = segment
  east = start.x.floor_div(start.scale) + end.x.floor_div(end.scale)
  north = start.y.floor_div(start.scale) + end.y.floor_div(end.scale)
  0 <= east <= u64.max_value()
    and 0 <= north <= u64.max_value()
    and print == mixed(u64(east), u64(north))
}

proof fn repeats_share_prints(segments: [Segment], order: [u64], prints: [u32]) {
  require are_fingerprints(prints, segments, order)
  claim every later in 0..order.size {
    every earlier in 0..later {
      if is_same_segment(segments[Int(order[earlier])], segments[Int(order[later])]) {
        prints[earlier] == prints[later]
      }
    }
  } by {
    same_fingerprint(
      segments[Int(order[earlier])],
      segments[Int(order[later])],
      prints[earlier],
      prints[later],
    )
  }
}

proof fn same_fingerprint(a: Segment, b: Segment, a_print: u32, b_print: u32) {
  require is_same_segment(a, b), has_fingerprint(a, a_print), has_fingerprint(b, b_print)
  claim a_print == b_print

  if is_same_place(a.start, b.start) and is_same_place(a.end, b.end) {
    same_millimetre(a.start, b.start)
    same_millimetre(a.end, b.end)
  } else {
    same_millimetre(a.start, b.end)
    same_millimetre(a.end, b.start)
  }
}

proof fn same_millimetre(a: Position, b: Position) {
  require is_same_place(a, b)
  claim a.x.floor_div(a.scale) == b.x.floor_div(b.scale)
    and a.y.floor_div(a.scale) == b.y.floor_div(b.scale)

  same_floor(a.x, a.scale, b.x, b.scale)
  same_floor(a.y, a.scale, b.y, b.scale)
}

proof fn same_floor(a: Int, a_scale: Int, b: Int, b_scale: Int) {
  require a_scale > 0, b_scale > 0, a * b_scale == b * a_scale
  claim a.floor_div(a_scale) == b.floor_div(b_scale)

  whole = a.floor_div(a_scale)
  mul_monotonic(whole * a_scale, a, b_scale)
  mul_monotonic(a + 1, (whole + 1) * a_scale, b_scale)
}

proof fn ends_are_exact(a: Segment, b: Segment) {
  claim is_same_segment(a, b) == (exact_ends(a) == exact_ends(b))

  place_is_exact(a.start, b.start)
  place_is_exact(a.end, b.end)
}

proof fn place_is_exact(a: Position, b: Position) {
  claim is_same_place(a, b) == (place_of(a) == place_of(b))

  steps_are_exact(a.x, a.scale, b.x, b.scale)
  steps_are_exact(a.y, a.scale, b.y, b.scale)
}

proof fn steps_are_exact(a: Int, a_scale: Rise, b: Int, b_scale: Rise) {
  claim (a * b_scale == b * a_scale) == (steps(a, a_scale) == steps(b, b_scale))

  if a * b_scale == b * a_scale {
    same_floor(a * steps_per_mm, a_scale, b * steps_per_mm, b_scale)
  } else if a * b_scale < b * a_scale {
    steps_keep_apart(a, a_scale, b, b_scale)
  } else {
    steps_keep_apart(b, b_scale, a, a_scale)
  }
}

proof fn steps_keep_apart(a: Int, a_scale: Rise, b: Int, b_scale: Rise) {
  spec low = (a * steps_per_mm).floor_div(a_scale)
  spec high = (b * steps_per_mm).floor_div(b_scale)

  require a * b_scale < b * a_scale

  claim low < high

  mul_monotonic(low * a_scale, a * steps_per_mm, b_scale)
  mul_monotonic(b * steps_per_mm + 1, (high + 1) * b_scale, a_scale)
}

proof fn twice_is_counted(prints: [u32]) {
  claim every later in 0..prints.size {
    every earlier in 0..later {
      if prints[earlier] == prints[later] { prints.count_of(prints[later]) > 1 }
    }
  }
}

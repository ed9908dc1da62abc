// The lemmas that show that two positions have the same Place just when they coincide.
part of places

pub proof fn same_floor(a: Int, a_scale: Int, b: Int, b_scale: Int) {
  require a_scale > 0, b_scale > 0, a * b_scale == b * a_scale
  claim a.floor_div(a_scale) == b.floor_div(b_scale)

  whole = a.floor_div(a_scale)
  mul_monotonic(whole * a_scale, a, b_scale)
  mul_monotonic(a + 1, (whole + 1) * a_scale, b_scale)
}

pub proof fn place_is_exact(a: Position, b: Position) {
  claim is_same_place(a, b) == (place_of(a) == place_of(b))

  steps_are_exact(a.x, a.scale, b.x, b.scale)
  steps_are_exact(a.y, a.scale, b.y, b.scale)
}

proof fn steps_are_exact(a: Int, a_scale: Rise, b: Int, b_scale: Rise) {
  claim (a * b_scale == b * a_scale) == (steps(a, a_scale) == steps(b, b_scale))

  if a * b_scale == b * a_scale {
    same_floor(a * steps_per_mm, a_scale, b * steps_per_mm, b_scale)
  } else if a * b_scale < b * a_scale {
    steps_keep_apart(a, a_scale, b, b_scale)
  } else {
    steps_keep_apart(b, b_scale, a, a_scale)
  }
}

proof fn steps_keep_apart(a: Int, a_scale: Rise, b: Int, b_scale: Rise) {
  spec low = (a * steps_per_mm).floor_div(a_scale)
  spec high = (b * steps_per_mm).floor_div(b_scale)

  require a * b_scale < b * a_scale

  claim low < high

  mul_monotonic(low * a_scale, a * steps_per_mm, b_scale)
  mul_monotonic(b * steps_per_mm + 1, (high + 1) * b_scale, a_scale)
}

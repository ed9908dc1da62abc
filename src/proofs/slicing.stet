// The lemmas that show that a segment has a length.
part of slicing

// Two edges that leave a corner in different directions never meet again.
proof fn edges_part(corner: Point, a: Point, b: Point, on_a: Position, on_b: Position, along: Int) {
  require turn(corner, a, b) != 0, along > 0, on_b.scale > 0
  require on_a.x == corner.x * on_a.scale + (a.x - corner.x) * along
  require on_a.y == corner.y * on_a.scale + (a.y - corner.y) * along
  require on_b.x == corner.x * on_b.scale + (b.x - corner.x) * along
  require on_b.y == corner.y * on_b.scale + (b.y - corner.y) * along
  claim not is_same_place(on_a, on_b)

  (east, north) =
    (on_a.x * on_b.scale - on_b.x * on_a.scale, on_a.y * on_b.scale - on_b.y * on_a.scale)
  prove east * (b.y - corner.y) - north * (b.x - corner.x)
    == turn(corner, a, b) * along * on_b.scale
  product_is_not_zero(turn(corner, a, b), along, on_b.scale)
}

proof fn product_is_not_zero(a: Int, b: Int, c: Int) {
  require a != 0, b > 0, c > 0
  claim a * b * c != 0
}

// The lemmas that show that a segment has a length, and which side of it each corner is on.
part of slicing

// Two edges that leave a corner in different directions never meet again.
proof fn edges_part(corner: Point, a: Point, b: Point, on_a: Position, on_b: Position, along: Int) {
  require turn(corner, a, b) != 0, along > 0, on_b.scale > 0
  require on_a.x == corner.x * on_a.scale + (a.x - corner.x) * along
  require on_a.y == corner.y * on_a.scale + (a.y - corner.y) * along
  require on_b.x == corner.x * on_b.scale + (b.x - corner.x) * along
  require on_b.y == corner.y * on_b.scale + (b.y - corner.y) * along
  claim not is_same_place(on_a, on_b)

  (east, north) =
    (on_a.x * on_b.scale - on_b.x * on_a.scale, on_a.y * on_b.scale - on_b.y * on_a.scale)
  prove east * (b.y - corner.y) - north * (b.x - corner.x)
    == turn(corner, a, b) * along * on_b.scale
  product_is_not_zero(turn(corner, a, b), along, on_b.scale)
}

proof fn product_is_not_zero(a: Int, b: Int, c: Int) {
  require a != 0, b > 0, c > 0
  claim a * b * c != 0
}

// A segment that cuts off a corner has that corner on one side, and the other two beyond or on it.
proof fn sides_of_cut(corner: Point, a: Point, b: Point, cut: Segment, along: Int) {
  require along > 0
  require cut.start.x == corner.x * cut.start.scale + (a.x - corner.x) * along
  require cut.start.y == corner.y * cut.start.scale + (a.y - corner.y) * along
  require cut.end.x == corner.x * cut.end.scale + (b.x - corner.x) * along
  require cut.end.y == corner.y * cut.end.scale + (b.y - corner.y) * along
  claim has_sign_of_product(leftness(cut, corner), turn(corner, a, b), along)
  claim has_sign_of_product(leftness(cut, a), turn(corner, a, b), along - cut.start.scale)
  claim has_sign_of_product(leftness(cut, b), turn(corner, a, b), along - cut.end.scale)

  sign_of_product(leftness(cut, corner), turn(corner, a, b), along, along)
  sign_of_product(leftness(cut, a), turn(corner, a, b), along - cut.start.scale, along)
  sign_of_product(leftness(cut, b), turn(corner, a, b), along - cut.end.scale, along)
}

spec fn has_sign_of_product(number: Int, a: Int, b: Int) -> Bool {
  (number == 0) == (a == 0 or b == 0) and (number > 0) == ((a > 0 and b > 0) or (a < 0 and b < 0))
}

proof fn sign_of_product(number: Int, a: Int, b: Int, c: Int) {
  require c > 0, number == a * b * c
  claim has_sign_of_product(number, a, b)
}

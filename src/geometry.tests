fn at(x: Offset, y: Offset) -> Point { Point { x, y, z: 0 } }

test "a turn's sign is its direction" {
  expect turn(at(0, 0), at(4, 0), at(0, 3)) == 12
  expect turn(at(0, 0), at(0, 3), at(4, 0)) == -12
  expect turn(at(0, 0), at(2, 1), at(6, 3)) == 0
}

test "the thinnest triangle across the largest site isn't taken for a line" {
  far = at(max_offset, max_offset - 1)
  expect turn(at(0, 0), far, at(max_offset - 1, max_offset - 2)) == -1
}

test "a point on the circle isn't in it, and one a millimetre nearer is" {
  side: Offset = each(2, 1000, max_offset)
  (a, b, c) = (at(0, 0), at(side, 0), at(side, side))
  expect not is_in_circle(a, b, c, at(0, side))
  expect is_in_circle(a, b, c, at(1, side))
  expect not is_in_circle(a, b, at(1, side), c)
}

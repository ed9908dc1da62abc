import ../geometry { Point }

fn ramp(low: Height, high: Height) -> Triangle {
  Triangle {
    low: Point { x: 0, y: 0, z: low },
    middle: Point { x: 100, y: 0, z: low },
    high: Point { x: 0, y: 100, z: high },
  }
}

test "each triangle is cut once at each level that passes through it, from the lowest level up" {
  segments = contours([ramp(15, 45), ramp(0, 30), ramp(41, 49)], Levels(0, 49, 10))
  expect segments.map(segment => segment.level) == [10, 20, 20, 30, 40]
}

test "with no triangles or no levels, there are no segments" {
  expect contours([], Levels(0, 50, 10)).is_empty()
  expect contours([ramp(1, 9)], Levels(1, 9, 10)).is_empty()
}

import random
import ../fixtures
import ../geometry { Offset, Point, is_in_circle, max_offset, turn }
import ../plain/delaunay as plain
import ./mesh { Mesh, NoSurface }
import ./ordering { BlockSize }

// On so small a grid, many points share a line or a circle.
type Cell = i32 where 0 <= it <= 6

fn at(x: Int, y: Int) -> Point { Point { x: Offset(x), y: Offset(y), z: 0 } }

fn distinct(points: [Point]) -> List<Point> { Set.of(points).keys() }

// Each of the mesh's triangles, with its corners in anticlockwise order.
fn triangulate(points: [Point], block_size: BlockSize = 1 << 15) -> List<[Point; 3]> {
  ground = Mesh(points, block_size) catch NoSurface(_) { return [] }
  fixtures.triangles(ground.patches, ground.points).map(triangle => {
    (a, b, c) = (triangle.low, triangle.middle, triangle.high)
    if turn(a, b, c) > 0 { [a, b, c] } else { [a, c, b] }
  })
}

fn as_set(triangles: [[Point; 3]]) -> List<List<(Int, Int)>> {
  triangles.map(corners => corners.map(point => (Int(point.x), Int(point.y))).sorted()).sorted()
}

// Checks the definition, by brute force. If each edge has a triangle on both sides or has no point
// beyond it, and none is used twice, then the triangles cover the hull exactly once.
fn expect_delaunay(points: [Point]) {
  triangles = triangulate(points)
  expect as_set(triangles) == as_set(plain.triangulate(points))
  for block_size in [4, 7, 50] {
    expect as_set(triangulate(points, block_size)) == as_set(triangles)
  }

  if points.all(point => turn(points[0], points[points.size - 1], point) == 0) {
    expect triangles.is_empty()
    return
  }

  var sides = Set<(Point, Point)>(), corners = Set<Point>()
  for [a, b, c] in triangles {
    expect turn(a, b, c) > 0
    expect not points.any(point => is_in_circle(a, b, c, point))
    for side in [(a, b), (b, c), (c, a)] { expect sides.add(side) }
    corners.extend([a, b, c])
  }

  expect corners == Set.of(points)

  var hull_size = 0
  for (a, b) in sides {
    if sides.has((b, a)) { continue }
    expect points.all(point => turn(a, b, point) >= 0)
    hull_size += 1
  }

  expect triangles.size == 2 * points.size - 2 - hull_size  // Euler's formula
}

test "points on a small grid" (cells: List<(Cell, Cell)>) {
  expect_delaunay(distinct(cells.map(((x, y)) => at(x, y))))
}

test "points anywhere on the largest site" (places: List<(Offset, Offset)>) {
  expect_delaunay(distinct(places.map(((x, y)) => at(x, y))))
}

test "many points, crowded or sparse" {
  var rng = random.new(each(0..4))
  (width, depth) = each((15, 15), (200, 3), (2, 200), (max_offset, max_offset))
  expect_delaunay(distinct(List.filled_by(200, _ => at(rng.below(width), rng.below(depth)))))
}

test "a full grid" {
  (columns, rows) = (each(1, 2, 3, 11), each(1, 2, 5, 12))
  expect_delaunay(List.filled_by(columns * rows, i => at(i % columns, i / columns)))
}

test "a line, with and without one point beside it" {
  (east, north) = each((1, 0), (0, 1), (1, 1), (2, -1))
  line = List.filled_by(20, i => at(50 + i * east, 50 + i * north))
  expect triangulate(line).is_empty()
  expect_delaunay(line + [each(at(0, 1), at(99, 98), at(55, 54))])
}

test "a thin rhombus is split along its short diagonal" {
  triangles = triangulate([at(0, 5), at(20, 0), at(40, 5), at(20, 10)])
  expect triangles.size == 2
  expect triangles.all(corners => corners.has(at(20, 0)) and corners.has(at(20, 10)))
}

test "the order of the points doesn't matter" (cells: List<(Cell, Cell)>) {
  points = distinct(cells.map(((x, y)) => at(x, y)))
  expect triangulate(points) == triangulate(points.reversed())
}

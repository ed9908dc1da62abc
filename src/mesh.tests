import random
import ./fixtures
import ./geometry { Offset }
import ./naive
import ./slicing { Position, Segment }
import ./sweep

// Heights in rows from south to north, on a grid of 12 mm squares.
fn grid(rows: [List<Height>]) -> Mesh {
  var points = List<Point>()
  for y, row in rows {
    for x, z in row {
      points.push(Point { x: Offset(12 * x), y: Offset(12 * y), z })
    }
  }

  Mesh(points)
}

// A position in its lowest terms, so that the same place is always the same value.
type Place = (Int, Int, Int)

fn place(position: Position) -> Place {
  common = position.x.gcd(position.y).gcd(position.scale)
  (position.x / common, position.y / common, position.scale / common)
}

fn undirected(level: Int, a: Position, b: Position) -> (Int, Place, Place) {
  (level, min(place(a), place(b)), max(place(a), place(b)))
}

fn drawn(segments: [Segment]) -> List<(Int, Place, Place)> {
  segments.map(segment => undirected(segment.level, segment.start, segment.end)).sorted()
}

// The spec's rule read directly: cut each edge that has one end below the level and one that isn't,
// join a triangle's two cuts, and keep each segment that has a length, once.
fn model(mesh: Mesh, interval: Int) -> List<(Int, Place, Place)> {
  var found = Set<(Int, Place, Place)>()
  for level in Int(mesh.lowest) - 1..=Int(mesh.highest) + 1 {
    if level % interval != 0 { continue }
    for Triangle { low: a, middle: b, high: c, .. } in fixtures.triangles(
      mesh.patches, mesh.points,
    ) {
      ends = [(a, b), (b, c), (c, a)].filter_map(((from, to)) => model_cut(from, to, level))
      if ends is [p, q] and place(p) != place(q) { found.add(undirected(level, p, q)) }
    }
  }

  found.keys().sorted()
}

fn model_cut(a: Point, b: Point, level: Int) -> Position? {
  if (a.z >= level) == (b.z >= level) { return none }
  (part, whole) = ((level - a.z).abs(), (Int(b.z) - a.z).abs())
  Position {
    x: a.x * whole + (Int(b.x) - a.x) * part,
    y: a.y * whole + (Int(b.y) - a.y) * part,
    scale: whole,
  }
}

fn swept(mesh: Mesh, interval: Interval) -> List<(Int, Place, Place)> {
  drawn(
    fixtures.segments(
      sweep.contours(mesh.patches, mesh.levels(interval)),
      mesh.patches,
      mesh.points,
    )
  )
}

fn sliced(mesh: Mesh, interval: Interval) -> List<(Int, Place, Place)> {
  drawn(
    fixtures.segments(
      naive.contours(mesh.patches, mesh.levels(interval)),
      mesh.patches,
      mesh.points,
    )
  )
}

test "a peak on a level draws nothing" {
  expect swept(grid([[1, 1, 1], [1, 10, 1], [1, 1, 1]]), 10).is_empty()
}

test "a ridge on a level is drawn once" {
  expect swept(grid([[1, 1], [10, 10], [2, 3]]), 10) == [(10, (0, 12, 1), (12, 12, 1))]
}

test "a level edge across a slope, or at the top of the site, is drawn once" {
  mesh = grid([[0, 0], [10, 10], [20, 20]])
  expect swept(mesh, 10) == [(10, (0, 12, 1), (12, 12, 1)), (20, (0, 24, 1), (12, 24, 1))]
}

test "a valley floor on a level is above it, and draws nothing" {
  expect swept(grid([[19, 19], [10, 10], [19, 19]]), 10).is_empty()
}

test "a plateau on a level is outlined" {
  mesh = grid([[1, 1, 1, 1], [1, 10, 10, 1], [1, 10, 10, 1], [1, 1, 1, 1]])
  expect swept(mesh, 10).size == 4
}

test "fewer than three points, or a line, make no surface" {
  expect grid([each([], [1], [1, 2], [1, 2, 3, 4])]) fails NoSurface {}
}

type Side = Int where 2 <= it <= 7
type Relief = Int where 1 <= it <= 6
type SmallInterval = Int where 1 <= it <= 3

test "with many vertices on a level, both ways match a model" (
  seed: u32,
  side: Side,
  relief: Relief,
  interval: SmallInterval,
) {
  var rng = random.new(seed)
  mesh = grid(List.filled_by(side, _ => List.filled_by(side, _ => Height(rng.below(relief) - 2))))
  expected = model(mesh, interval)
  expect swept(mesh, interval) == expected
  expect sliced(mesh, interval) == expected
}

test "contours close, unless they reach the edge of the site" (seed: u32) {
  // Odd heights never sit on an even level, so each end inside the site joins exactly one other.
  var rng = random.new(seed), ends = Map<(Int, Place), Int>()
  mesh = grid(List.filled_by(5, _ => List.filled_by(5, _ => Height(2 * rng.below(6) + 1))))
  for (level, start, end) in swept(mesh, 2) {
    for at in [start, end] { ends.increment((level, at)) }
  }

  for (_, (x, y, scale)), count in ends {
    is_inside = 0 < x < 48 * scale and 0 < y < 48 * scale
    expect count == if is_inside { 2 } else { 1 }
  }
}

import random
import sim
import ../fixtures { LowestTerms, Undirected, any_points, grid, lowest_terms, undirected }
import ../plain/mesh as plain
import ../slicing/naive
import ../slicing/slicing { Position, Segment, Triangle }
import ../slicing/sweep

fn drawn(segments: [Segment]) -> List<Undirected> {
  segments.map(segment => undirected(segment.level, segment.start, segment.end)).sorted()
}

// The spec's rule read directly: cut each edge that has one end below the level and one that isn't,
// join a triangle's two cuts, and keep each segment that has a length, once.
fn model(mesh: Mesh, interval: Int) -> List<Undirected> {
  var found = Set<Undirected>()
  for level in Int(mesh.lowest) - 1..=Int(mesh.highest) + 1 {
    if level % interval != 0 { continue }
    for Triangle { low: a, middle: b, high: c, .. } in fixtures.triangles(
      mesh.patches, mesh.points,
    ) {
      ends = [(a, b), (b, c), (c, a)].filter_map(((from, to)) => model_cut(from, to, level))
      if ends is [p, q] and lowest_terms(p) != lowest_terms(q) {
        found.add(undirected(level, p, q))
      }
    }
  }

  found.keys().sorted()
}

fn model_cut(a: Point, b: Point, level: Int) -> Position? {
  if (a.z >= level) == (b.z >= level) { return none }
  (part, whole) = ((level - a.z).abs(), (Int(b.z) - a.z).abs())
  Position {
    x: a.x * whole + (Int(b.x) - a.x) * part,
    y: a.y * whole + (Int(b.y) - a.y) * part,
    scale: whole,
  }
}

fn swept(mesh: Mesh, interval: Interval) -> List<Undirected> {
  drawn(
    fixtures.segments(
      sweep.contours(mesh.patches, mesh.levels(interval)),
      mesh.patches,
      mesh.points,
    )
  )
}

fn sliced(mesh: Mesh, interval: Interval) -> List<Undirected> {
  drawn(
    fixtures.segments(
      naive.contours(mesh.patches, mesh.levels(interval)),
      mesh.patches,
      mesh.points,
    )
  )
}

test "a peak on a level draws nothing" {
  expect swept(grid([[1, 1, 1], [1, 10, 1], [1, 1, 1]]), 10).is_empty()
}

test "a ridge on a level is drawn once" {
  expect swept(grid([[1, 1], [10, 10], [2, 3]]), 10) == [(10, (0, 12, 1), (12, 12, 1))]
}

test "a level edge across a slope, or at the top of the site, is drawn once" {
  mesh = grid([[0, 0], [10, 10], [20, 20]])
  expect swept(mesh, 10) == [(10, (0, 12, 1), (12, 12, 1)), (20, (0, 24, 1), (12, 24, 1))]
}

test "a valley floor on a level is above it, and draws nothing" {
  expect swept(grid([[19, 19], [10, 10], [19, 19]]), 10).is_empty()
}

test "a plateau on a level is outlined" {
  mesh = grid([[1, 1, 1, 1], [1, 10, 10, 1], [1, 10, 10, 1], [1, 1, 1, 1]])
  expect swept(mesh, 10).size == 4
}

test "fewer than three points, or a line, make no surface" {
  expect grid([each([], [1], [1, 2], [1, 2, 3, 4])]) fails NoSurface {}
}

type Side = Int where 2 <= it <= 7
type Relief = Int where 1 <= it <= 6
type SmallInterval = Int where 1 <= it <= 3

test "with many vertices on a level, both ways match a model" (
  seed: u32,
  side: Side,
  relief: Relief,
  interval: SmallInterval,
) {
  var rng = random.new(seed)
  mesh = grid(List.filled_by(side, _ => List.filled_by(side, _ => Height(rng.below(relief) - 2))))
  expected = model(mesh, interval)
  expect swept(mesh, interval) == expected
  expect sliced(mesh, interval) == expected
}

test "contours close, unless they reach the edge of the site" (seed: u32) {
  // Odd heights never sit on an even level, so each end inside the site joins exactly one other.
  var rng = random.new(seed), ends = Map<(Int, LowestTerms), Int>()
  mesh = grid(List.filled_by(5, _ => List.filled_by(5, _ => Height(2 * rng.below(6) + 1))))
  for (level, start, end) in swept(mesh, 2) {
    for at in [start, end] { ends.increment((level, at)) }
  }

  for (_, (x, y, scale)), count in ends {
    is_inside = 0 < x < 48 * scale and 0 < y < 48 * scale
    expect count == if is_inside { 2 } else { 1 }
  }
}

fn in_order(triangles: [Triangle]) -> List<Triangle> {
  triangles.sorted_by(t => (t.low.x, t.low.y, t.middle.x, t.middle.y, t.high.x, t.high.y))
}

fn expect_plain_triangles(points: [Point], block_size: BlockSize) {
  expected = in_order(plain.triangles_of(points))
  mesh = Mesh(points, block_size) catch _ {
    expect expected.is_empty()
    return
  }

  expect in_order(fixtures.triangles(mesh.patches, mesh.points)) == expected
  expect (mesh.lowest, mesh.highest) == (points.map(p => p.z).min(), points.map(p => p.z).max())
}

test "a mesh has the plain version's triangles, and the same ones draw its ridges" (seed: u32) {
  (width, depth) =
    sim.one_of([(12, 12), (20, 20), (60, 5), (3, 900), (1000, 1000), (1 << 29, 1 << 29)])
  points = any_points(Sim.below(600), width, depth, sim.one_of([2, 3, 10, 100_000]), seed)
  expect_plain_triangles(points, sim.one_of([4, 9, 40, 150, 1000]))
}

test "blocks that are mostly settled" {
  side = each(40, 100_000)
  expect_plain_triangles(any_points(3000, side, side, 3, 1), 500)
}

test "seams that are numbered by 64 bits give the same triangles" {
  var points = any_points(300, 20, 20, 3, 1)
  blocks = ordering.cut_into_blocks(edit points, 80)
  margins = parallel.map_parts(
    edit points,
    blocks.bounds,
    (_, edit part) => triangulate_block(edit part, 0, blocks.axis).1,
  )

  var narrow = List<Point>(), wide = List<Point>()
  (narrow_patches, wide_patches) =
    (pack_seams<u32>(margins, edit narrow), pack_seams<u64>(margins, edit wide))
  expect fixtures.triangles(wide_patches, wide) == fixtures.triangles(narrow_patches, narrow)
}

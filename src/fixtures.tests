// Helpers that several modules' tests share.
import random
import sim
import ./geometry { Height, Offset, Point, max_height }
import ./slicing/cuts { Cuts, Run }
import ./slicing/gathering { Contours }
import ./slicing/levels { Interval }
import ./slicing/naive
import ./slicing/patch { Patch }
import ./slicing/slicing { Segment, Triangle }
import ./triangulating/mesh { Mesh }

pub fn triangles(patches: [Patch], points: [Point]) -> List<Triangle> {
  patches.flat_map(
    patch => List.filled_by(
      patch.triangles.corners.size,
      index => patch.triangles.at(index, points),
    )
  )
}

// A small triangle at x, whose corners have these heights.
pub fn triangle(x: u16, corners: [Height; 3], draws_top_edge: Bool = false) -> Triangle {
  heights = corners.sorted()
  Triangle {
    low: Point { x, y: 0, z: heights[0] },
    middle: Point { x: i32(x) + 1, y: 0, z: heights[1] },
    high: Point { x, y: 1, z: heights[2] },
    draws_top_edge,
  }
}

// Works out every segment's ends, and sorts them.
pub fn segments(found: [Cuts], patches: [Patch], points: [Point]) -> List<Segment> {
  var all = List<Segment>()
  for index, cuts in found {
    for Run { level, start, end } in cuts.runs {
      for triangle in cuts.triangles[start..end] {
        all.push(
          patches[index].triangles.at(triangle, points).slice(level) else panic("it was cut")
        )
      }
    }
  }

  all.sorted()
}

// Heights in rows from south to north, on a grid of 12 mm squares.
pub fn grid(rows: [List<Height>]) -> Mesh {
  var points = List<Point>()
  for y, row in rows {
    for x, z in row {
      points.push(Point { x: Offset(12 * x), y: Offset(12 * y), z })
    }
  }

  Mesh(points)
}

// Random places and heights. On a small site they fill a grid, and a low relief makes many ridges.
pub fn any_points(count: Size, width: Int, depth: Int, relief: Int, seed: Int) -> List<Point> {
  var rng = random.new(seed)
  places = Set.of(List.filled_by(count, _ => (Offset(rng.below(width)), Offset(rng.below(depth)))))
  places.map(((x, y)) => Point { x, y, z: Height(rng.below(relief) - 1) })
}

// A grid at any angle, in whole millimetres. Its sides are almost straight, so slivers line them.
fn turned_grid(columns: Size, rows: Size, spacing: Int, relief: Int, seed: Int) -> List<Point> {
  var rng = random.new(seed)
  (east, north) = (10 * spacing + rng.below(100 * spacing), rng.below(100 * spacing))
  List.filled_by(columns * rows, index => {
    (column, row) = (index % columns, index / columns)
    Point {
      x: Offset((column * east + (rows - row) * north) / 100),
      y: Offset((column * north + row * east) / 100),
      z: Height(rng.below(relief) - 1),
    }
  })
}

// Points so close, so steep or so nearly in line that rounding brings many segments together, and
// an interval for them.
pub fn crowded_survey(seed: Int) -> (List<Point>, Interval) {
  (relief, interval) = sim.one_of([(4, 1), (7, 2), (30, 10), (1000, 300), (max_height, 30_000_000)])
  if Sim.below(4) == 0 {
    (columns, rows) = (3 + Sim.below(12), 1 + Sim.below(3))
    return (turned_grid(columns, rows, sim.one_of([10, 30, 300]), relief, seed), interval)
  }

  (width, depth) = sim.one_of([(4, 4), (8, 8), (20, 20), (60, 3), (3, 1000), (1000, 1000)])
  (any_points(Sim.below(50), width, depth, relief, seed), interval)
}

pub fn contours(take ground: Mesh, interval: Interval) -> Contours {
  found = naive.contours(ground.patches, ground.levels(interval))
  (patches, points) = ground.into_parts()
  Contours(found, patches, points)
}

// Helpers that several modules' tests share.
import random
import sim
import ./geometry { Height, Offset, Point, max_height }
import ./plain/joining as plain
import ./reading/survey { Origin }
import ./rounding/fixed_point { DecimalCount }
import ./slicing/cuts { Cuts, Run }
import ./slicing/gathering { Contours }
import ./slicing/levels { Interval, Levels }
import ./slicing/naive
import ./slicing/patch { Patch }
import ./slicing/slicing { Position, Segment, Triangle }
import ./triangulating/mesh { Mesh }
import ./writing/line_output { Layout }
import ./writing/segment_csv

// A position's x, y and scale, which are always the same for the same place.
pub type LowestTerms = (Int, Int, Int)

pub fn lowest_terms(position: Position) -> LowestTerms {
  Position { x, y, scale } = plain.reduced(position)
  (x, y, scale)
}

// A segment's level and its ends, which are the same whichever way it runs.
pub type Undirected = (Int, LowestTerms, LowestTerms)

pub fn undirected(level: Int, a: Position, b: Position) -> Undirected {
  (level, min(lowest_terms(a), lowest_terms(b)), max(lowest_terms(a), lowest_terms(b)))
}

// The position of a point that's given in tenths of a millimetre.
pub fn in_tenths(point: (Int, Int)) -> Position { Position { x: point.0, y: point.1, scale: 10 } }

// A segment between two such points.
pub fn between(from: (Int, Int), to: (Int, Int)) -> Segment {
  Segment { level: 0, start: in_tenths(from), end: in_tenths(to) }
}

pub fn triangles(patches: [Patch], points: [Point]) -> List<Triangle> {
  patches.flat_map(
    patch => List.filled_by(
      patch.triangles.corners.size,
      index => patch.triangles.at(index, points),
    )
  )
}

// A small triangle at x, whose corners have these heights.
pub fn triangle(x: u16, corners: [Height; 3], draws_top_edge: Bool = false) -> Triangle {
  heights = corners.sorted()
  Triangle {
    low: Point { x, y: 0, z: heights[0] },
    middle: Point { x: i32(x) + 1, y: 0, z: heights[1] },
    high: Point { x, y: 1, z: heights[2] },
    draws_top_edge,
  }
}

// Works out every segment's ends, and sorts them.
pub fn segments(found: [Cuts], patches: [Patch], points: [Point]) -> List<Segment> {
  var all = List<Segment>()
  for index, cuts in found {
    for Run { level, start, end } in cuts.runs {
      for triangle in cuts.triangles[start..end] {
        all.push(
          patches[index].triangles.at(triangle, points).slice(level) else panic("it was cut")
        )
      }
    }
  }

  all.sorted()
}

// Heights in rows from south to north, on a grid of 12 mm squares.
pub fn grid(rows: [List<Height>]) -> Mesh {
  var points = List<Point>()
  for y, row in rows {
    for x, z in row {
      points.push(Point { x: Offset(12 * x), y: Offset(12 * y), z })
    }
  }

  Mesh(points)
}

// Random places and heights. On a small site they fill a grid, and a low relief makes many ridges.
pub fn any_points(count: Size, width: Int, depth: Int, relief: Int, seed: Int) -> List<Point> {
  var rng = random.new(seed)
  places = Set.of(List.filled_by(count, _ => (Offset(rng.below(width)), Offset(rng.below(depth)))))
  places.map(((x, y)) => Point { x, y, z: Height(rng.below(relief) - 1) })
}

// A grid at any angle, in whole millimetres. Its sides are almost straight, so slivers line them.
fn turned_grid(columns: Size, rows: Size, spacing: Int, relief: Int, seed: Int) -> List<Point> {
  var rng = random.new(seed)
  (east, north) = (10 * spacing + rng.below(100 * spacing), rng.below(100 * spacing))
  List.filled_by(columns * rows, index => {
    (column, row) = (index % columns, index / columns)
    Point {
      x: Offset((column * east + (rows - row) * north) / 100),
      y: Offset((column * north + row * east) / 100),
      z: Height(rng.below(relief) - 1),
    }
  })
}

// Points so close, so steep or so nearly in line that rounding brings many segments together, and
// an interval for them.
pub fn crowded_survey(seed: Int) -> (List<Point>, Interval) {
  (relief, interval) = sim.one_of([(4, 1), (7, 2), (30, 10), (1000, 300), (max_height, 30_000_000)])
  if Sim.below(4) == 0 {
    (columns, rows) = (3 + Sim.below(12), 1 + Sim.below(3))
    return (turned_grid(columns, rows, sim.one_of([10, 30, 300]), relief, seed), interval)
  }

  (width, depth) = sim.one_of([(4, 4), (8, 8), (20, 20), (60, 3), (3, 1000), (1000, 1000)])
  (any_points(Sim.below(50), width, depth, relief, seed), interval)
}

pub fn contours(take ground: Mesh, interval: Interval) -> Contours {
  found = naive.contours(ground.patches, ground.levels(interval))
  (patches, points) = ground.into_parts()
  Contours(found, patches, points)
}

// The contours of any triangles, which may overlap as no mesh's do.
pub fn loose_contours(loose: [Triangle], levels: Levels) -> Contours {
  var points = List<Point>()
  patches = patch.pack_loose(loose, edit points)
  Contours(naive.contours(patches, levels), patches, points)
}

// All that the writer of `segments` writes.
pub fn segments_text(found: Contours, origin: Origin, max_decimals: DecimalCount? = none) -> Text {
  segment_csv.write(found, origin, max_decimals, List<u8>(), collect).into_text_lossy()
}

// The same for the writer of `lines` and `dxf`.
pub fn lines_text(
  found: Contours,
  origin: Origin,
  layout: Layout = :csv,
  max_decimals: DecimalCount? = none,
) -> Text {
  line_output.write(found, origin, layout, max_decimals, List<u8>(), collect).into_text_lossy()
}

fn collect(edit all: List<u8>, text: [u8]) { all.extend(text) }

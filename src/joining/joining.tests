import sim
import ../fixtures { any_points, grid, undirected }
import ../geometry { Offset, Point, max_height, max_offset, turn }
import ../plain/joining as plain
import ../plain/mesh as plain_mesh
import ../slicing/naive
import ../slicing/slicing { Triangle }
import ../triangulating/mesh { Mesh }

fn lines_on(take ground: Mesh, interval: Int) -> List<Line> {
  contours = fixtures.contours(ground, interval)
  ridges = contours.ridges()
  contours.runs_by_level()
    .chunks_by(item => item.run.level)
    .flat_map(level => lines(contours.strokes(level, ridges)))
}

// The lines at the multiples of 10, in whole millimetres.
fn drawn(take ground: Mesh) -> List<Text> {
  lines_on(ground, 10).map(line => {
    points = line.points.map(at => "{at.x / at.scale},{at.y / at.scale}").join(" ")
    if line.is_closed { "closed {points}" } else { points }
  })
}

fn survey(points: [(Offset, Offset, Height)]) -> Mesh {
  Mesh(points.map(((x, y, z)) => Point { x, y, z }))
}

fn square_around(side: Height, middle: Height) -> Mesh {
  survey([(0, 0, side), (40, 0, side), (40, 40, side), (0, 40, side), (20, 20, middle)])
}

test "a line goes anticlockwise round a hill, and clockwise round a hollow" {
  expect drawn(square_around(5, 15)) == ["closed 10,10 30,10 30,30 10,30"]
  expect drawn(square_around(15, 5)) == ["closed 10,10 10,30 30,30 30,10"]
}

test "an open line runs with the lower ground on its right, and keeps every end" {
  expect drawn(grid([[1, 1, 1], [10, 10, 10], [19, 19, 19]])) == ["0,12 12,12 24,12"]
  expect drawn(grid([[19, 19, 19], [10, 10, 10], [1, 1, 1]])) == ["24,12 12,12 0,12"]
}

test "lines touch at a saddle, and each turns right" {
  saddle = survey([(0, 0, 5), (40, 0, 15), (40, 40, 5), (0, 40, 15), (20, 20, 10)])
  expect drawn(saddle) == ["0,20 20,20 20,0", "40,20 20,20 20,40"]
}

test "a line that passes its least point twice starts with the lesser step from there" {
  // Two hills to the east of a point on the site's edge, with a gully between them.
  hills = survey([
    (0, 40, 10),
    (20, 20, 15),
    (20, 60, 15),
    (20, 40, 5),
    (0, 0, 5),
    (0, 80, 5),
    (40, 0, 5),
    (40, 40, 5),
    (40, 80, 5),
  ])
  expect drawn(hills) == ["closed 0,40 10,10 30,10 30,30 20,30 0,40 20,50 30,50 30,70 10,70"]
}

test "a ridge is a line of its own, which starts at its lesser end" {
  expect drawn(grid([[1, 1, 1], [10, 10, 10], [1, 1, 1]])) == ["0,12 12,12 24,12"]
}

test "ridges don't join where a third segment meets them" {
  fork = survey([
    (20, 20, 10),
    (0, 20, 10),
    (40, 20, 10),
    (20, 40, 10),
    (20, 0, 1),
    (10, 30, 1),
    (30, 30, 1),
  ])
  expect drawn(fork) == ["0,20 20,20", "20,20 20,40", "20,20 40,20"]
}

test "a crater's rim is closed and starts at its least point, even if a spur meets it elsewhere" {
  rim: List<(Offset, Offset, Height)> = [(10, 20, 10), (20, 10, 10), (30, 20, 10), (20, 30, 10)]
  low: List<(Offset, Offset, Height)> = [
    (20, 20, 1),
    (0, 0, 1),
    (0, 40, 1),
    (40, 0, 1),
    (40, 40, 1),
  ]
  expect drawn(survey(rim + low + [(42, 20, 1)])) == ["closed 10,20 20,10 30,20 20,30"]
  expect drawn(survey(rim + low + [(42, 20, 10)]))
    == ["closed 10,20 20,10 30,20 20,30", "30,20 42,20"]
}

test "headings are told apart exactly, however long and close they are" {
  most = max_offset * 2 * max_height
  in_order = [
    (1, 0),
    (most, 1),
    (most - 1, most - 2),
    (most, most - 1),
    (0, 1),
    (-most, 1),
    (-1, 0),
    (-most, -1),
    (0, -1),
    (most, -1),
  ].map(((east, north)) => Heading { east, north })
  (a, b) = (each(0..10), each(0..10))
  expect in_order[a].is_before(in_order[b]) == (a < b)
}

// Few places and few heights make many saddles, ridges and flats. The largest sites and heights try
// the arithmetic. Returns the points and an interval.
fn any_survey(seed: Int) -> (List<Point>, Int) {
  (width, depth) = sim.one_of([(4, 4), (7, 7), (12, 3), (1000, 1000), (max_offset, max_offset)])
  (relief, interval) = sim.one_of([(2, 1), (3, 1), (4, 1), (6, 2), (20, 5)])
  stretch = sim.one_of([1, 7, max_height / 20])
  points = any_points(Sim.below(90), width, depth, relief, seed)
  (points.map(point => Point { ..point, z: Height(point.z * stretch) }), interval * stretch)
}

fn points_of(line: Line) -> List<Position> {
  points = line.points.map(at => plain.reduced(at))
  if line.is_closed { points + [points[0]] } else { points }
}

test "any survey's lines are the plain version's" (seed: u32) {
  (points, interval) = any_survey(seed)
  ground = Mesh(points, sim.one_of([4, 20, 1000])) catch _ { return }
  triangles = plain_mesh.triangles_of(points)
  expected = ground.levels(interval).heights.flat_map(level => {
    plain.lines(triangles, level).map(line => (level, line, line.first() == line.last()))
  })

  expect lines_on(ground, interval).map(line => (line.level, points_of(line), line.is_closed))
    == expected
}

fn steps_of(line: Line) -> List<(Position, Position)> {
  points = points_of(line)
  List.filled_by(points.size - 1, k => (points[k], points[k + 1]))
}

test "the lines' steps are the segments, each of them once" (seed: u32) {
  (points, interval) = any_survey(seed)
  ground = Mesh(points) catch _ { return }
  found = naive.contours(ground.patches, ground.levels(interval))
  segments = fixtures.segments(found, ground.patches, ground.points)
    .map(each => undirected(each.level, each.start, each.end))
  steps = lines_on(ground, interval)
    .flat_map(line => steps_of(line).map(((a, b)) => undirected(line.level, a, b)))
  expect steps.sorted() == segments.sorted()
}

// Positive if the position is to the left of the line from a to b, and 0 if it's on it.
fn side(a: Point, b: Point, at: Position) -> Int {
  (east, north) = (i128(at.x) - i128(a.x) * at.scale, i128(at.y) - i128(a.y) * at.scale)
  Int(((b.x - a.x) * north - (b.y - a.y) * east).sign())
}

// Whether the position is on a line through two of the points that has none of them to its right.
fn is_on_edge(points: [Point], at: Position) -> Bool {
  points.any(
    a => points.any(b => a != b and side(a, b, at) == 0 and points.all(c => turn(a, b, c) >= 0))
  )
}

test "a line that's open has both ends on the site's edge, unless it's a ridge" (seed: u32) {
  (points, interval) = any_survey(seed)
  ground = Mesh(points) catch _ { return }
  slices =
    plain_mesh.triangles_of(points).map(triangle => Triangle { ..triangle, draws_top_edge: true })
  for line in lines_on(ground, interval).filter(each => not each.is_closed) {
    (first, last) = (line.points[0], line.points[line.points.size - 1])
    sloping_sides = slices.filter_map(triangle => triangle.slice(line.level)).count(each => {
      undirected(line.level, each.start, each.end) == undirected(line.level, first, line.points[1])
    })

    expect sloping_sides == 2 or (is_on_edge(points, first) and is_on_edge(points, last))
  }
}

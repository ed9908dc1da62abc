import ./fixtures { grid }
import ./geometry { Offset, Point, max_height, max_offset }
import ./mesh { Mesh }

fn lines_on(take ground: Mesh, interval: Int) -> List<Line> {
  contours = fixtures.contours(ground, interval)
  ridges = contours.ridges()
  contours.runs_by_level()
    .chunks_by(item => item.run.level)
    .flat_map(level => lines(contours.strokes(level, ridges)))
}

// The lines at the multiples of 10, in whole millimetres.
fn drawn(take ground: Mesh) -> List<Text> {
  lines_on(ground, 10).map(line => {
    points = line.points.map(at => "{at.x / at.scale},{at.y / at.scale}").join(" ")
    if line.is_closed { "closed {points}" } else { points }
  })
}

fn survey(points: [(Offset, Offset, Height)]) -> Mesh {
  Mesh(points.map(((x, y, z)) => Point { x, y, z }))
}

fn square_around(side: Height, middle: Height) -> Mesh {
  survey([(0, 0, side), (40, 0, side), (40, 40, side), (0, 40, side), (20, 20, middle)])
}

test "a line goes anticlockwise round a hill, and clockwise round a hollow" {
  expect drawn(square_around(5, 15)) == ["closed 10,10 30,10 30,30 10,30"]
  expect drawn(square_around(15, 5)) == ["closed 10,10 10,30 30,30 30,10"]
}

test "an open line runs with the lower ground on its right, and keeps every end" {
  expect drawn(grid([[1, 1, 1], [10, 10, 10], [19, 19, 19]])) == ["0,12 12,12 24,12"]
  expect drawn(grid([[19, 19, 19], [10, 10, 10], [1, 1, 1]])) == ["24,12 12,12 0,12"]
}

test "lines touch at a saddle, and each turns right" {
  saddle = survey([(0, 0, 5), (40, 0, 15), (40, 40, 5), (0, 40, 15), (20, 20, 10)])
  expect drawn(saddle) == ["0,20 20,20 20,0", "40,20 20,20 20,40"]
}

test "a line that passes its least point twice starts with the lesser step from there" {
  // Two hills to the east of a point on the site's edge, with a gully between them.
  hills = survey([
    (0, 40, 10),
    (20, 20, 15),
    (20, 60, 15),
    (20, 40, 5),
    (0, 0, 5),
    (0, 80, 5),
    (40, 0, 5),
    (40, 40, 5),
    (40, 80, 5),
  ])
  expect drawn(hills) == ["closed 0,40 10,10 30,10 30,30 20,30 0,40 20,50 30,50 30,70 10,70"]
}

test "a ridge is a line of its own, which starts at its lesser end" {
  expect drawn(grid([[1, 1, 1], [10, 10, 10], [1, 1, 1]])) == ["0,12 12,12 24,12"]
}

test "ridges don't join where a third segment meets them" {
  fork = survey([
    (20, 20, 10),
    (0, 20, 10),
    (40, 20, 10),
    (20, 40, 10),
    (20, 0, 1),
    (10, 30, 1),
    (30, 30, 1),
  ])
  expect drawn(fork) == ["0,20 20,20", "20,20 20,40", "20,20 40,20"]
}

test "a crater's rim is closed and starts at its least point, even if a spur meets it elsewhere" {
  rim: List<(Offset, Offset, Height)> = [(10, 20, 10), (20, 10, 10), (30, 20, 10), (20, 30, 10)]
  low: List<(Offset, Offset, Height)> = [
    (20, 20, 1),
    (0, 0, 1),
    (0, 40, 1),
    (40, 0, 1),
    (40, 40, 1),
  ]
  expect drawn(survey(rim + low + [(42, 20, 1)])) == ["closed 10,20 20,10 30,20 20,30"]
  expect drawn(survey(rim + low + [(42, 20, 10)]))
    == ["closed 10,20 20,10 30,20 20,30", "30,20 42,20"]
}

test "headings are told apart exactly, however long and close they are" {
  most = max_offset * 2 * max_height
  in_order = [
    (1, 0),
    (most, 1),
    (most - 1, most - 2),
    (most, most - 1),
    (0, 1),
    (-most, 1),
    (-1, 0),
    (-most, -1),
    (0, -1),
    (most, -1),
  ].map(((east, north)) => Heading { east, north })
  (a, b) = (each(0..10), each(0..10))
  expect in_order[a].is_before(in_order[b]) == (a < b)
}

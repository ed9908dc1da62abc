import random
import sim
import ../fixtures { any_points, lines_text, loose_contours, segments_text }
import ../geometry { Point, max_height, max_offset }
import ../slicing/levels { Levels }
import ../slicing/repeats { Repeated }
import ../slicing/slicing { Triangle }
import ../triangulating/mesh { Mesh }

fn rows_of(csv: Str) -> List<List<Text>> {
  csv.lines()[1..].map(row => row.split(',').map(field => "{field}"))
}

// A step's text, which is the same whichever way it runs.
fn spelled_step(level: Str, a: [Text], b: [Text]) -> Text {
  "{level} {[a.join(","), b.join(",")].sorted()}"
}

// The rows that CSV would have for the same lines.
fn rows_in_dxf(dxf: Str) -> List<List<Text>> {
  var rows = List<List<Text>>()
  for index, polyline in dxf.split_text("POLYLINE\n").list()[1..] {
    first = rows.size
    for vertex in polyline.split_text("VERTEX\n").list()[1..] {
      ["8", _, "10", x, "20", y, "30", level, ..] = vertex.lines() else panic("it isn't a vertex")
      rows.push([level, "{index + 1}", x, y])
    }

    if polyline.contains("\n70\n1\n0\nVERTEX") { rows.push(rows[first]) }
  }

  rows
}

// The lines have to be numbered in turn, and their steps spelled just as the segments are.
fn expect_same_segments(contours: Contours, origin: Origin, max_decimals: DecimalCount? = none) {
  segments = segments_text(contours, origin, max_decimals)
  var steps = List<Text>()
  rows = rows_of(lines_text(contours, origin, :csv, max_decimals))
  expect rows_in_dxf(lines_text(contours, origin, :dxf(none), max_decimals)) == rows
  for index, line in rows.chunks_by(row => row[..2].join(",")) {
    expect line[0][1] == "{index + 1}"
    for k in 1..line.size {
      steps.push(spelled_step(line[k][0], line[k - 1][2..], line[k][2..]))
    }
  }

  expect steps.sorted()
    == rows_of(segments).map(row => spelled_step(row[0], row[1..3], row[3..])).sorted()
}

test "both layouts have the segments that are written loose" (seed: u32) {
  (width, relief) = (sim.one_of([5, 1000, max_offset]), sim.one_of([4, 1000, max_height]))
  ground = Mesh(any_points(Sim.below(40), width, width, relief, seed)) catch _ { return }
  corners = [0, -width / 2, 5_400_000_000, Int.min_value(), Int.max_value() - width]
  origin = Origin { x: sim.one_of(corners), y: sim.one_of(corners) }
  expect_same_segments(fixtures.contours(ground, relief / 4), origin)
}

test "with few decimals, any survey is drawn, and with the same segments in every format" (
  seed: u32,
) {
  (points, interval) = fixtures.crowded_survey(seed)
  contours = fixtures.contours(Mesh(points) catch _ { return }, interval)
  count = DecimalCount(sim.one_of([0, 0, 1, 2, Sim.below(18)]))
  expect_same_segments(contours, Origin { x: -3, y: 99_998 }, count)
}

test "enough lines for several jobs" {
  contours = fixtures.contours(Mesh(any_points(1500, 60, 60, 12, 1)), 2)
  expect jobs_of(contours.runs_by_level()).size > 1
  expect_same_segments(contours, Origin { x: 500_000_000, y: 5_400_000_000 })
}

test "the order of the points doesn't change the lines" (seed: u32) {
  var points = any_points(60, 8, 8, 4, seed), rng = random.new(seed)
  origin = Origin { x: 0, y: 0 }
  expected = lines_text(fixtures.contours(Mesh(points), 1), origin)
  rng.shuffle(edit points)
  expect lines_text(fixtures.contours(Mesh(points, 9), 1), origin) == expected
}

test "a segment that's drawn twice is refused" {
  (west, east) = (Point { x: 0, y: 5, z: 10 }, Point { x: 7, y: 5, z: 10 })
  slopes = [Point { x: 3, y: 0, z: 1 }, Point { x: 3, y: 9, z: 4 }].map(low => Triangle {
    low,
    middle: west,
    high: east,
  })

  contours = loose_contours(slopes, Levels(0, 10, 10))
  expect lines_text(
    contours,
    Origin { x: 0, y: 0 },
    each(Layout.csv, Layout.dxf(none)),
    each<DecimalCount?>(none, 0),
  ) fails Repeated { level: 10 }
}

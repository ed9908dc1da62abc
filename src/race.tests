import ./geometry { Height, Point }
import ./slicing { Position }

fn segment(level: Height, x: Int) -> Segment {
  Segment { level, start: Position { x, y: 0, scale: 1 }, end: Position { x, y: 1, scale: 1 } }
}

test "the same segments in another order agree" {
  (a, b, c) = (segment(0, 1), segment(0, 2), segment(5, 0))
  expect agreed([b, a, c], [a, c, b]) == [a, b, c]
}

test "a segment that's moved, missing or repeated is a disagreement" {
  (a, b) = (segment(0, 1), segment(0, 2))
  swept: List<Segment> = each([a, segment(0, 3)], [a, segment(1, 2)], [a], [a, a], [a, b, b])
  expect agreed([a, b], swept) fails Disagreement { naive_count: 2, .. }
}

test "a race counts what it worked on" {
  mesh = Mesh([Point { x: 0, y: 0, z: 0 }, Point { x: 9, y: 0, z: 0 }, Point { x: 0, y: 9, z: 30 }])
  (segments, score) = run(mesh, 10, 1)
  expect segments.map(found => found.level) == [10, 20]
  expect (score.points, score.triangles, score.levels, score.segments) == (3, 1, 3, 2)
}

test "the report gives naive slicing's time over the sweep's" {
  score = Score {
    points: 1000,
    triangles: 1980,
    interval: 250,
    levels: 80,
    segments: 12_345,
    naive_ns: 5e6,
    sweep_ns: 4e5,
  }

  expect report([score, Score { ..score, sweep_ns: 0.0 }]).lines() == [
    "points  triangles  interval  levels  segments  naive ms  sweep ms  speedup",
    " 1,000      1,980       250      80    12,345     5.000     0.400   12.50x",
    " 1,000      1,980       250      80    12,345     5.000     0.000        -",
  ]
}

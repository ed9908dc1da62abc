import sim
import tasks
import ../geometry { Height, Point }
import ../slicing/sweep

// Each segment is a level and a triangle, and they're listed from the lowest level up.
fn cuts_of(segments: [(Height, u16)]) -> Cuts {
  var found = Cuts()
  for run in segments.chunks_by(segment => segment.0) {
    found.add_level(run[0].0, run.map(segment => segment.1))
  }

  found
}

test "the same segments in another order agree" {
  sliced = [cuts_of([(0, 1), (0, 2), (5, 0)])]
  expect agreed(sliced, [cuts_of([(0, 2), (0, 1), (5, 0)])]) == sliced
}

test "a segment that's moved, missing or repeated is a disagreement" {
  (a, b): ((Height, u16), (Height, u16)) = ((0, 1), (0, 2))
  swept: List<(Height, u16)> = each([a, (0, 3)], [a, (1, 2)], [a], [a, a], [a, b, b])
  expect agreed([Cuts(), cuts_of([a, b])], [Cuts(), cuts_of(swept)]) fails Disagreement {
    naive_count: 2,
    ..,
  }
}

type Few = u16 where it < 3

fn by_level(segments: [(Few, Few)]) -> Cuts {
  cuts_of(segments.sorted_by(cut => cut.0).map(cut => (Height(cut.0), u16(cut.1))))
}

test "lists match just when they have the same segments" (
  a: List<(Few, Few)>,
  b: List<(Few, Few)>,
) {
  size = each(1, 2, 3, 100)
  (sliced, swept) = (a.first_items(size), b.first_items(size))
  expect by_level(sliced).matches(by_level(swept)) == (sliced.sorted() == swept.sorted())
  expect by_level(sliced).matches(by_level(sliced.reversed()))
}

fn slope(top: Height = 30) -> Mesh {
  Mesh([Point { x: 0, y: 0, z: 0 }, Point { x: 9, y: 0, z: 0 }, Point { x: 0, y: 9, z: top }])
}

test "a race counts what it worked on" {
  (found, score) = run(slope(), 10, each(1, 3), sweep.contours)
  expect found == [cuts_of([(10, 0), (20, 0)])]
  expect (score.points, score.triangles, score.levels, score.segments) == (3, 1, 3, 2)
}

fn slow_sweep(patches: [Patch], levels: Levels) -> List<Cuts> {
  _ = tasks.sleep(1s)
  sweep.contours(patches, levels)
}

test "each method is given its own time" {
  (mesh, rounds) = (slope(), each(1, 3))
  for score in [run(mesh, 10, rounds, slow_sweep).1, benchmark(mesh, 10, rounds, slow_sweep)] {
    // The clock is simulated, so only the sleep takes any time to speak of.
    expect ((score.naive_ns / 1e6).round(), (score.sweep_ns / 1e6).round()) == (0.0, 1000.0)
  }
}

test "a benchmark makes all its rounds, however long they take" {
  var calls = 0
  _ = benchmark(slope(), 10, 1000, (patches, levels) => {
    calls += 1
    slow_sweep(patches, levels)
  })

  expect calls >= 1000
}

type ColdCalls = Int where 0 <= it <= 8

// A fresh process has yet to touch its code and its memory, or to wake its other threads.
test "a short time doesn't depend on how slowly the run began, or on the rounds" (cold: ColdCalls) {
  sim.set_max_delay(0ms)
  var calls = 0
  (_, score) = run(slope(), 10, each(1, 2, 5, 101), (patches, levels) => {
    calls += 1
    _ = tasks.sleep(if calls <= cold { 9ms } else { 1ms })
    sweep.contours(patches, levels)
  })

  expect (score.sweep_ns / 1e6).round() == 1.0
}

test "warming up adds little to a run that has many levels" {
  var swept_levels = 0
  _ = run(slope(30_000), 1, 1, (patches, levels) => {
    swept_levels += levels.heights.size
    sweep.contours(patches, levels)
  })

  expect 30_000 <= swept_levels <= 30_400
}

test "the report gives naive slicing's time over the sweep's" {
  score = Score {
    points: 1000,
    triangles: 1980,
    interval: 250,
    levels: 80,
    segments: 12_345,
    naive_ns: 5e6,
    sweep_ns: 4e5,
  }

  expect report([score, Score { ..score, sweep_ns: 0.0 }]).lines() == [
    "points  triangles  interval  levels  segments  naive ms  sweep ms  speedup",
    " 1,000      1,980       250      80    12,345     5.000     0.400   12.50x",
    " 1,000      1,980       250      80    12,345     5.000     0.000        -",
  ]
}

test "the median of an even number of rounds is halfway between the middle two" {
  mesh = slope()
  score = score_of(mesh, mesh.levels(10), [], 4, [9.0, 1.0, 4.0, 2.0], [5.0, 5.0, 7.0, 100.0])
  expect (score.naive_ns, score.sweep_ns) == (3.0, 6.0)
}

import random
import sim
import ../fixtures { Undirected, loose_contours, segments_text, undirected }
import ../geometry { Height, Offset, Point, max_height, max_offset, turn }
import ../plain/merging as plain_merging
import ../plain/naive as plain_naive
import ../plain/segment_csv as plain
import ../slicing/levels { Levels }
import ../slicing/repeats { Repeated }
import ../slicing/slicing { Triangle }
import ../triangulating/mesh { Mesh }

fn csv(
  triangles: [Triangle],
  levels: Levels,
  origin: Origin,
  max_decimals: DecimalCount? = none,
) -> Text {
  segments_text(loose_contours(triangles, levels), origin, max_decimals)
}

// Leaves out each triangle that would draw a segment again.
fn without_repeats(triangles: [Triangle], levels: Levels) -> List<Triangle> {
  var kept = List<Triangle>(), drawn = Set<Undirected>()
  for triangle in triangles {
    own = plain_naive.contours([triangle], levels)
      .map(segment => undirected(segment.level, segment.start, segment.end))

    if own.any(segment => drawn.has(segment)) { continue }
    drawn.extend(own)
    kept.push(triangle)
  }

  kept
}

// Triangles that repeat a segment have to be refused, and the rest of them written.
fn expect_plain_text(given: [Triangle], levels: Levels, origin: Origin) {
  triangles = without_repeats(given, levels)
  if triangles.size < given.size { expect csv(given, levels, origin) fails Repeated { .. } }

  var expected = List<u8>()
  plain.write(
    plain_naive.contours(triangles, levels).sorted(),
    origin,
    text => expected.extend(text),
  )
  expect csv(triangles, levels, origin) == expected.into_text_lossy()
}

test "a row has the level and both ends, moved back to the surveyor's coordinates" {
  (ramp, origin) = (fixtures.triangle(2, [-51, -48, -43]), Origin { x: 1000, y: -1 })
  expect csv([ramp], Levels(-51, -43, 50), origin)
    == "level,x1,y1,x2,y2\n-50,1002,-0.87,1002.33,-1\n"
  expect csv([], Levels(0, 0, 1), origin) == "level,x1,y1,x2,y2\n"
}

test "the shortest of segments, at either end of the coordinates' range" {
  spike = Triangle {
    low: Point { x: 0, y: 0, z: -max_height },
    middle: Point { x: 0, y: 1, z: 1 - max_height },
    high: Point { x: 1, y: 0, z: max_height },
  }

  corner = each(Int.min_value(), -1, 0, Int.max_value() - 1)
  levels = Levels(-max_height, max_height, max_height - 1)
  expect_plain_text([spike], levels, Origin { x: corner, y: corner })
}

// The triangles share a few points, so many of their segments start in the same place.
test "any triangles are written as the plain version writes them" (count: u8) {
  (width, relief) = (sim.one_of([3, 1000, max_offset]), 10.pow(1 + Sim.below(8)))
  points = List.filled_by(4 + Sim.below(20), _ => Point {
    x: Offset(Sim.below(width)),
    y: Offset(Sim.below(width)),
    z: Height(Sim.below(2 * relief) - relief),
  })

  var triangles = List<Triangle>()
  for _ in 0..count {
    [low, middle, high] = List.filled_by(3, _ => sim.one_of(points)).sorted_by(point => point.z)
      else panic("there are three")
    if turn(low, middle, high) != 0 { triangles.push(Triangle { low, middle, high }) }
  }

  corners = [0, -width / 2, 5_400_000_000, -99_999_999, Int.min_value(), Int.max_value() - width]
  origin = Origin { x: sim.one_of(corners), y: sim.one_of(corners) }
  expect_plain_text(triangles, Levels(Height(-relief), Height(relief), relief / 2), origin)
}

test "a ridge that both of its triangles draw is refused, whichever way they run along it" {
  (west, east) = (Point { x: 0, y: 5, z: 10 }, Point { x: 7, y: 5, z: 10 })
  south = Triangle { low: Point { x: 3, y: 0, z: 1 }, middle: west, high: east }
  (middle, high) = each((west, east), (east, west))
  north = Triangle { low: Point { x: 3, y: 9, z: 4 }, middle, high }
  (levels, origin) = (Levels(0, 10, 10), Origin { x: 0, y: 0 })
  expect csv([south, north], levels, origin) fails Repeated { level: 10 }
  expect csv([south, north], levels, origin, 0) fails Repeated { level: 10 }
  expect csv([south, Triangle { ..north, draws_top_edge: false }], levels, origin)
    == "level,x1,y1,x2,y2\n10,7,5,0,5\n"
}

test "different segments within one millimetre aren't taken for repeats" {
  peak = Point { x: 1, y: 1, z: max_height }
  foot = List.filled_by(50, k => Point { x: Offset(2 + k), y: Offset(60 - k), z: -max_height })
  fan = List.filled_by(49, k => Triangle { low: foot[k], middle: foot[k + 1], high: peak })
  level: Height = max_height - 1
  expect csv(fan, Levels(0, level, level), Origin { x: 0, y: 0 }).lines().size == 1 + 49
}

test "enough segments for several jobs" {
  var rng = random.new(1)
  triangles = List.filled_by(1500, _ => {
    fixtures.triangle(u16(rng.below(900)), [Height(rng.below(30)), 40, Height(40 + rng.below(30))])
  })

  expect_plain_text(triangles, Levels(0, 70, 10), Origin { x: 500_000_000, y: 5_400_000_000 })
}

test "with few decimals, any survey's rows are the plain version's" (seed: u32) {
  (points, interval) = fixtures.crowded_survey(seed)
  ground = Mesh(points) catch _ { return }
  (triangles, levels) = (fixtures.triangles(ground.patches, ground.points), ground.levels(interval))
  width = ground.points.map(point => max(point.x, point.y)).max() else 0
  corners = [0, -3, 99_998, 5_400_000_000, Int.min_value(), Int.max_value() - width]
  origin = Origin { x: sim.one_of(corners), y: sim.one_of(corners) }
  count = DecimalCount(sim.one_of([0, 0, 0, 1, 2, 11, 17]))
  (exact, unit) = (plain_naive.contours(triangles, levels).sorted(), 10.pow(count))

  var expected = List<u8>()
  if unit < plain.unit_for(exact) {
    rows = levels.heights.flat_map(level => plain_merging.drawn(triangles, level, unit))
    plain.write_rounded(rows, origin, unit, text => expected.extend(text))
  } else {
    plain.write(exact, origin, text => expected.extend(text))
  }

  expect csv(triangles, levels, origin, count) == expected.into_text_lossy()
}

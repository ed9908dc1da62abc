import sim
import ../fixtures { between }
import ../geometry { max_height, max_offset }
import ../plain/snapping as plain
import ../slicing/slicing { Position }
import ../triangulating/mesh { Mesh }
import ./spots { Spot, spot_of }

// Each piece's source and rounded ends.
fn rounded_pieces(segments: [Segment], unit: Unit) -> List<(Size, Spot, Spot)> {
  cut = pieces(segments, unit)
  List.filled_by(cut.segments.size, k => {
    (cut.sources[k], spot_of(cut.segments[k].start, unit), spot_of(cut.segments[k].end, unit))
  })
}

test "a segment is drawn through the ends that it passes, even of one that has no length" {
  level = [between((90, 3), (0, 0)), between((30, 4), (30, 50)), between((60, 4), (61, 4))]
  expect rounded_pieces(level, 1) == [
    (0, (9, 0), (6, 0)),
    (0, (6, 0), (3, 0)),
    (0, (3, 0), (0, 0)),
    (1, (3, 0), (3, 5)),
    (2, (6, 0), (6, 0)),
  ]

  expect pieces(level, 10).segments == level
}

fn expect_plain_pieces(segments: [Segment], unit: Unit) {
  spots = plain.end_spots(segments, unit)
  var expected = List<(Size, Spot, Spot)>()
  for source, segment in segments {
    steps = plain.pieces(segment, spots, unit)
    only = spot_of(segment.start, unit)
    if steps.is_empty() { expected.push((source, only, only)) }
    for (from, to) in steps { expected.push((source, from, to)) }
  }

  expect rounded_pieces(segments, unit) == expected

  // The search finds the same when it's shared between cores, as it is on a large level.
  (alone, shared) = (bends.find(segments, unit), bends.find(segments, unit, many: 0))
  expect alone.map(bend => (bend.source, bend.distance))
    == shared.map(bend => (bend.source, bend.distance))
}

test "any survey's pieces are the plain version's" (seed: u32) {
  (points, interval) = fixtures.crowded_survey(seed)
  contours = fixtures.contours(Mesh(points) catch _ { return }, interval)
  unit = Unit(sim.one_of([1, 1, 10]))
  for level in contours.runs_by_level().chunks_by(item => item.run.level) {
    expect_plain_pieces(contours.segments(level), unit)
  }
}

// The ends are on a few lines, so that segments pass through other ends however fine the unit is.
test "long and short segments have the plain version's pieces, at any decimals" (count: u8) {
  steps = [1, 1000, max_height * (max_offset / 8)]
  ends = List.filled_by(2 + count / 8, _ => {
    step = sim.one_of(steps)
    Position { x: step * Sim.below(8), y: step * Sim.below(8), scale: max_height }
  })

  segments = List.filled_by(count / 4, _ => Segment {
    level: 0,
    start: sim.one_of(ends),
    end: sim.one_of(ends),
  })

  expect_plain_pieces(segments, Unit(10.pow(Sim.below(17))))
}

test "many segments that leave or cross one place have the plain version's pieces" (count: u8) {
  (unit, middle) = (Unit(10.pow(Sim.below(17))), 1000 * max_height)
  segments = List.filled_by(count / 4, _ => {
    reach = sim.one_of([1, 1000, max_height])
    (east, north) = (reach * (Sim.below(9) - 4), reach * (Sim.below(9) - 4))
    back = Sim.below(2)
    Segment {
      level: 0,
      start: Position { x: middle - back * east, y: middle - back * north, scale: max_height },
      end: Position { x: middle + east, y: middle + north, scale: max_height },
    }
  })

  expect_plain_pieces(segments, unit)
}

// The ends are along a few rays, and those on a ray are less than 10^-12 mm apart.
test "ends that only differ in their last decimals give the plain version's pieces" (count: u8) {
  ends = List.filled_by(2 + count / 4, _ => {
    Position { x: 1 + Sim.below(2), y: 1 + Sim.below(2), scale: max_height - 50 * Sim.below(20) }
  })

  segments = List.filled_by(count / 4, _ => Segment {
    level: 0,
    start: sim.one_of(ends),
    end: sim.one_of(ends),
  })

  expect_plain_pieces(segments, Unit(10.pow(13 + Sim.below(4))))
}

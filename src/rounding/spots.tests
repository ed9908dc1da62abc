import sim
import ../fixtures { between }
import ../geometry { max_height, max_offset }
import ../plain/snapping as plain

// The spots from (0, 0) to (2, 2) that it passes through, in whole millimetres.
fn passed(segment: Segment) -> List<Spot> {
  List.filled_by(9, k => (i128(k / 3), i128(k % 3))).filter(at => passes_through(segment, at, 1))
}

test "a point that's halfway between spots goes to the one that's east and north" {
  expect passed(between((0, 0), (20, 20))) == [(0, 0), (1, 1), (2, 2)]
  expect passed(between((0, 20), (20, 0))) == [(0, 2), (1, 1), (1, 2), (2, 0), (2, 1)]
  expect passed(between((0, 5), (14, 5))) == [(0, 1), (1, 1)]
}

fn any_position(width: Int, scales: [Int]) -> Position {
  scale = sim.one_of(scales)
  Position { x: Sim.below(width * scale), y: Sim.below(width * scale), scale }
}

test "a segment passes through a spot just if a point of it rounds there" (_seed: u16) {
  scales = [1, 2, 2, 4, 6, 1000]
  segment = Segment { level: 0, start: any_position(5, scales), end: any_position(5, scales) }
  for k in 0..36 {
    at = (i128(k / 6), i128(k % 6))
    expect passes_through(segment, at, 1) == (plain.point_at(segment, at, 1) is not none)
  }
}

test "the spots beside a long segment are told apart, at any number of decimals" (seed: u8) {
  (unit, scales) = (Unit(10.pow(seed % 17)), [1, 7, 2 * max_height])
  (start, end) = (any_position(max_offset, scales), any_position(max_offset, scales))
  (segment, a, b) = (Segment { level: 0, start, end }, spot_of(start, unit), spot_of(end, unit))
  for k in 0..9 {
    at = ((a.0 + b.0) / 2 + k / 3 - 1, (a.1 + b.1) / 2 + k % 3 - 1)
    expect passes_through(segment, at, unit) == (plain.point_at(segment, at, unit) is not none)
  }
}

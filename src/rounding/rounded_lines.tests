import sim
import ../fixtures { in_tenths }
import ../geometry { Offset, Point }
import ../plain/snapping as plain
import ../slicing/levels { Interval }
import ../triangulating/mesh { Mesh }
import ./rounding { snapped_lines }
import ./spots { Spot }

// A line through these points, which are in tenths of a millimetre.
fn line(points: [(Int, Int)], is_ridge: Bool = false) -> Line {
  is_closed = points.first() == points.last()
  Line {
    level: 0,
    points: points[..points.size - Int(is_closed)].map(in_tenths),
    is_closed,
    is_ridge,
    route: proof_only([]),
  }
}

// The lines in whole millimetres.
fn drawn(exact: [Line]) -> List<Text> {
  snapped_lines(exact, 1).map(each => {
    points = each.points.map(at => spot_of(at, 1)).map(((x, y)) => "{x},{y}").join(" ")
    if each.is_closed { "closed {points}" } else { points }
  })
}

test "a line carries on past a step with no length, and one with no other steps is left out" {
  expect drawn([
    line([(0, 0), (2, 0), (50, 0), (52, 1), (90, 0), (91, 0)]),
    line([(8, 48), (12, 48), (10, 52), (8, 48)]),
    line([(20, 80), (50, 80), (51, 80), (90, 80)], true),
  ]) == ["0,0 5,0 9,0", "2,8 5,8 9,8"]
}

test "lines keep their exact order and their exact starts" {
  // Once they're rounded, the second line's last point is the least of all.
  expect drawn([line([(1, 90), (50, 90)]), line([(2, 50), (4, 0), (40, 20), (2, 50)])])
    == ["0,9 5,9", "closed 0,5 0,0 4,2"]
}

test "an open line whose ends round to one point is closed" {
  expect drawn([line([(0, 48), (50, 0), (50, 90), (0, 52)])]) == ["closed 0,5 5,0 5,9"]
}

test "a spur with no width is a ridge of its own, and a gully with no width draws nothing" {
  expect drawn([line([(0, 90), (48, 90), (48, 50), (50, 0), (52, 50), (52, 90), (90, 90)])])
    == ["0,9 5,9 9,9", "5,9 5,5 5,0"]
  expect drawn([line([(0, 0), (48, 0), (48, 50), (50, 90), (52, 50), (52, 0), (90, 0)])])
    == ["0,0 5,0 9,0"]
}

test "a hill whose neck has no width is two hills and a ridge" {
  expect drawn([
    line([(0, 0), (30, 19), (60, 19), (90, 0), (90, 40), (60, 21), (30, 21), (0, 40), (0, 0)]),
  ]) == ["closed 0,0 3,2 0,4", "3,2 6,2", "closed 6,2 9,0 9,4"]
}

test "two hills with no gap between them are one" {
  expect drawn([
    line([(0, 20), (29, 0), (29, 40), (0, 20)]),
    line([(31, 0), (60, 20), (31, 40), (31, 0)]),
  ]) == ["closed 0,2 3,0 6,2 3,4"]
}

test "a line that zigzags between two points passes once" {
  expect drawn([line([(0, 0), (30, 28), (60, 29), (30, 31), (60, 32), (90, 60)])])
    == ["0,0 3,3 6,3 9,6"]
}

test "a line's pieces keep its direction, and a ridge's pieces are ridges" {
  exact = [line([(90, 3), (0, 0)], true), line([(60, 50), (60, 4)]), line([(30, 4), (30, 50)])]
  expect drawn(exact) == ["9,0 6,0 3,0 0,0", "6,5 6,0", "3,0 3,5"]
  expect snapped_lines(exact, 1).map(each => each.is_ridge) == [true, false, false]
}

test "a ridge stops where it's rounded onto another line" {
  expect drawn([
    line([(0, 0), (30, 28), (60, 28), (90, 0)], true),
    line([(0, 60), (30, 32), (60, 32), (90, 60)]),
  ]) == ["0,0 3,3", "6,3 9,0", "0,6 3,3 6,3 9,6"]
}

// In the order that CSV has them.
fn spots_of(each: Line, unit: Unit) -> List<Spot> {
  spots = each.points.map(at => spot_of(at, unit))
  if each.is_closed { spots + [spots[0]] } else { spots }
}

fn moves_of(each: Line, unit: Unit) -> List<(Spot, Spot)> {
  spots = spots_of(each, unit)
  List.filled_by(spots.size - 1, k => (spots[k], spots[k + 1]))
}

// The pieces that the plain version cuts an exact line into.
fn pieces_of(each: Line, ends: [Spot], unit: Unit) -> List<(Spot, Spot)> {
  steps_of([each]).segments.flat_map(segment => plain.pieces(segment, ends, unit))
}

test "any survey's rounded lines keep the rules" (seed: u32) {
  (points, interval) = fixtures.crowded_survey(seed)
  contours = fixtures.contours(Mesh(points) catch _ { return }, interval)
  (ridges, unit) = (contours.ridges(), Unit(sim.one_of([1, 1, 10])))
  for level in contours.runs_by_level().chunks_by(item => item.run.level) {
    exact = joining.lines(contours.strokes(level, ridges))
    (rounded, ends) = (snapped_lines(exact, unit), plain.end_spots(contours.segments(level), unit))

    // No step has zero length, and none is there twice.
    moves = rounded.flat_map(each => moves_of(each, unit))
    expect moves.all(((a, b)) => a != b)
    expect Set.of(moves.map(((a, b)) => (min(a, b), max(a, b)))).size == moves.size

    // Unless it's a ridge, a line runs as exact ones do, and can only end where they end.
    slopes = exact.filter(each => not each.is_ridge)
    downhill_right = Set.of(slopes.flat_map(each => pieces_of(each, ends, unit)))
    open = slopes.filter(each => not each.is_closed).map(each => spots_of(each, unit))
    for each in rounded.filter(each => not each.is_ridge) {
      spots = spots_of(each, unit)
      expect moves_of(each, unit).all(move => downhill_right.has(move))
      expect each.is_closed
        or (open.any(other => other.first() == spots.first())
          and open.any(other => other.last() == spots.last()))
    }

    // The lines that share no piece with any are just their pieces, and in the same order.
    cut = exact.map(each => pieces_of(each, ends, unit)).filter(own => not own.is_empty())
    all = cut.flatten()
    untouched = cut.filter(
      own => own.all(((a, b)) => all.count(move => move == (a, b) or move == (b, a)) == 1)
    )
    expect rounded.map(each => moves_of(each, unit)).filter(own => untouched.has(own)) == untouched
  }
}

// Each level's rounded lines.
fn rounded_levels(take ground: Mesh, interval: Interval, unit: Unit) -> List<List<Line>> {
  contours = fixtures.contours(ground, interval)
  (runs, ridges) = (contours.runs_by_level(), contours.ridges())
  runs
    .chunks_by(item => item.run.level)
    .map(level => snapped_lines(joining.lines(contours.strokes(level, ridges)), unit))
}

// 1 if the spot is to the left of the move, -1 if it's to the right, and 0 if it's in line.
fn side(move: (Spot, Spot), spot: Spot) -> i128 {
  (from, to) = move
  ((to.0 - from.0) * (spot.1 - from.1) - (to.1 - from.1) * (spot.0 - from.0)).sign()
}

fn parts_ends(move: (Spot, Spot), other: (Spot, Spot)) -> Bool {
  side(move, other.0) * side(move, other.1) < 0
}

fn is_inside(move: (Spot, Spot), spot: Spot) -> Bool {
  side(move, spot) == 0 and min(move.0, move.1) < spot < max(move.0, move.1)
}

test "two rounded steps of a level only meet at an end of both" (seed: u32) {
  (points, interval) = fixtures.crowded_survey(seed)
  unit = Unit(sim.one_of([1, 1, 10]))
  for level in rounded_levels(Mesh(points) catch _ { return }, interval, unit) {
    moves = level.flat_map(each => moves_of(each, unit))
    for a in moves {
      expect not moves.any(b => is_inside(a, b.0) or is_inside(a, b.1))
      expect not moves.any(b => parts_ends(a, b) and parts_ends(b, a))
    }
  }
}

// How many times the moves go anticlockwise round a spot that's on none of them.
fn times_round(moves: [(Spot, Spot)], spot: Spot) -> Int {
  moves.count(move => move.0.1 <= spot.1 < move.1.1 and side(move, spot) > 0)
    - moves.count(move => move.1.1 <= spot.1 < move.0.1 and side(move, spot) < 0)
}

test "on an island, every rounded line but a ridge goes anticlockwise round high ground" (
  seed: u32,
) {
  (inland, interval) = fixtures.crowded_survey(seed)
  var points = inland.map(point => Point { x: point.x + 1, y: point.y + 1, z: point.z })
  (east, north) = (points.map(at => at.x).max() else 0, points.map(at => at.y).max() else 0)
  for (x, y) in [(0, 0), (east + 1, 0), (0, north + 1), (east + 1, north + 1)] {
    points.push(Point { x: Offset(x), y: Offset(y), z: -1 })
  }

  // Magnified this much, no line passes between a step's middle and the spots beside it.
  zoom: i128 = 1 << 40
  for level in rounded_levels(Mesh(points), interval, 1) {
    moves = level.filter(each => not each.is_ridge).flat_map(each => moves_of(each, 1))
    magnified = moves.map(((a, b)) => ((a.0 * zoom, a.1 * zoom), (b.0 * zoom, b.1 * zoom)))
    for (a, b) in moves {
      (x, y) = ((a.0 + b.0) * zoom / 2, (a.1 + b.1) * zoom / 2)
      left = (x - (b.1 - a.1), y + (b.0 - a.0))
      right = (x + (b.1 - a.1), y - (b.0 - a.0))
      expect (times_round(magnified, left), times_round(magnified, right)) == (1, 0)
    }
  }
}

// The rules for which segments are drawn after rounding, read directly, which the tests compare the
// program with. It's far too slow for a real survey.
import ../geometry { Height }
import ../slicing/slicing { Segment, Triangle }
import ./joining { Step, cross, offset, step_of }
import ./segment_csv { Row, Spot }
import ./snapping

// One level's rows, in order.
pub fn drawn(triangles: [Triangle], level: Height, unit: Int) -> List<Row> {
  segments = triangles.filter_map(triangle => triangle.slice(level)).sorted()
  spots = snapping.end_spots(segments, unit)

  // The exact steps that have each piece. A ridge is here in both directions, so it cancels itself.
  var steps = Map<(Spot, Spot), List<Step>>()
  for step in triangles.filter_map(triangle => step_of(triangle, level)) {
    for piece in snapping.pieces(Segment { level, start: step.from, end: step.to }, spots, unit) {
      steps.get_or_insert(piece, []).push(step)
    }
  }

  var rows = List<Row>(), seen = Set<(Spot, Spot)>()
  for (a, b) in segments.flat_map(segment => snapping.pieces(segment, spots, unit)) {
    if not seen.add((min(a, b), max(a, b))) { continue }

    (there, back) = (copy (steps.get((a, b)) else []), copy (steps.get((b, a)) else []))
    if there.size != back.size
        or (faces_out(there, there + back) and faces_out(back, there + back)) {
      rows.push(Row { level, start: a, end: b })
    }
  }

  rows
}

// Whether one of the steps has none of the bundle on its right, where the lower ground is.
fn faces_out(steps: [Step], bundle: [Step]) -> Bool {
  steps.any(step => bundle.all(other => side(step, other, steps.has(other)) >= 0))
}

// Positive if the other step is to the left of this one, and 0 if they're in the same place.
fn side(step: Step, other: Step, is_same_way: Bool) -> Int {
  if side_of_line(step, other) is some(found) { return found }
  found = side_of_line(other, step) else panic("steps don't cross")
  if is_same_way { -found } else { found }
}

// It's none if the other step has an end on each side.
fn side_of_line(step: Step, other: Step) -> Int? {
  from = Int(cross(step.along, offset(step.from, other.from)).sign())
  to = Int(cross(step.along, offset(step.from, other.to)).sign())
  if from * to < 0 { none } else { from + to }
}

// The rules for which segments are drawn after rounding, read directly, which the tests compare the
// program with. It's far too slow for a real survey.
import ../geometry { Height }
import ../slicing { Position, Segment, Triangle }
import ./joining { Step, cross, offset, step_of }
import ./segment_csv { rounded }

// One level's rows, in order, or none if the run has to stop there.
pub fn drawn(triangles: [Triangle], level: Height, unit: Int) -> List<Segment>? {
  // A ridge is here twice, once in each direction, so it cancels itself.
  steps = triangles.filter_map(triangle => step_of(triangle, level))

  var rows = List<Segment>(), seen = Set<(Spot, Spot)>()
  for segment in triangles.filter_map(triangle => triangle.slice(level)).sorted() {
    (a, b) = (spot(segment.start, unit), spot(segment.end, unit))
    if a == b or not seen.add((min(a, b), max(a, b))) { continue }

    there = steps.filter(step => spot(step.from, unit) == a and spot(step.to, unit) == b)
    back = steps.filter(step => spot(step.from, unit) == b and spot(step.to, unit) == a)
    if (there.size - back.size).abs() > 1 { return none }
    if there.size != back.size
        or (faces_out(there, there + back) and faces_out(back, there + back)) {
      rows.push(segment)
    }
  }

  rows
}

type Spot = (i128, i128)

fn spot(position: Position, unit: Int) -> Spot {
  (rounded(position.x, position.scale, unit), rounded(position.y, position.scale, unit))
}

// Whether one of the steps has none of the bundle on its right, where the lower ground is.
fn faces_out(steps: [Step], bundle: [Step]) -> Bool {
  steps.any(step => bundle.all(other => side(step, other, steps.has(other)) >= 0))
}

// Positive if the other step is to the left of this one, and 0 if they're in the same place.
fn side(step: Step, other: Step, is_same_way: Bool) -> Int {
  if side_of_line(step, other) is some(found) { return found }
  found = side_of_line(other, step) else panic("steps don't cross")
  if is_same_way { -found } else { found }
}

// It's none if the other step has an end on each side.
fn side_of_line(step: Step, other: Step) -> Int? {
  from = Int(cross(step.along, offset(step.from, other.from)).sign())
  to = Int(cross(step.along, offset(step.from, other.to)).sign())
  if from * to < 0 { none } else { from + to }
}

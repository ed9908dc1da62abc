// The rules for joining, read directly, which the tests compare the program with. It works from the
// triangles alone, and takes directions from their slopes. It's far too slow for a real survey.
import ../geometry { Height, turn }
import ../slicing/slicing { Position, Triangle }

// A position in its lowest terms, so that the same place is always the same value.
pub fn reduced(position: Position) -> Position {
  common = position.x.gcd(position.y).gcd(position.scale)
  Position { x: position.x / common, y: position.y / common, scale: position.scale / common }
}

// Each line's points, in lowest terms. A closed line repeats its first point last.
pub fn lines(triangles: [Triangle], level: Height) -> List<List<Position>> {
  all = triangles.filter_map(triangle => step_of(triangle, level))

  // The triangles on both sides of a ridge give it, in opposite directions.
  ridges = all.filter(step => all.any(other => other.from == step.to and other.to == step.from))
  slopes = all.filter(step => not ridges.has(step))

  var found =
    chains(slopes, step => after_slope(step, slopes)).map(points => least(ways_round(points)))
  for points in chains(ridges, step => after_ridge(step, ridges, slopes)) {
    found.push_unique(least(ways_round(points) + ways_round(points.reversed())))
  }

  found.sort_with((a, b) => comes_first(a, b))
  found
}

pub type Vector = (i128, i128)

pub data Step { from: Position, to: Position, along: Vector }

pub fn cross(a: Vector, b: Vector) -> i128 { a.0 * b.1 - a.1 * b.0 }
fn negated(a: Vector) -> Vector { (-a.0, -a.1) }

pub fn offset(from: Position, to: Position) -> Vector {
  (
    i128(to.x) * from.scale - i128(from.x) * to.scale,
    i128(to.y) * from.scale - i128(from.y) * to.scale,
  )
}

pub fn step_of(triangle: Triangle, level: Height) -> Step? {
  segment = try Triangle { ..triangle, draws_top_edge: true }.slice(level)
  (a, b) = (reduced(segment.start), reduced(segment.end))

  // With uphill on the left, the lower ground is on the right.
  (east, north) = uphill(triangle)
  along = (north, -east)
  apart = offset(a, b)
  runs_along = apart.0.sign() == along.0.sign() and apart.1.sign() == along.1.sign()
  if runs_along { Step { from: a, to: b, along } } else { Step { from: b, to: a, along } }
}

fn uphill(triangle: Triangle) -> Vector {
  Triangle { low, middle, high, .. } = triangle
  (x1, y1, z1) = (i128(middle.x) - low.x, i128(middle.y) - low.y, i128(middle.z) - low.z)
  (x2, y2, z2) = (i128(high.x) - low.x, i128(high.y) - low.y, i128(high.z) - low.z)
  slope = (z1 * y2 - z2 * y1, z2 * x1 - z1 * x2)
  if turn(low, middle, high) > 0 { slope } else { negated(slope) }
}

fn after_slope(arriving: Step, slopes: [Step]) -> Step? {
  point = arriving.to
  var others = slopes.filter(step => step != arriving and (step.from == point or step.to == point))
  others.sort_with((a, b) => is_further_right(arriving.along, away(a, point), away(b, point)))
  sharpest = try others.first()
  if sharpest.from == point { sharpest } else { none }
}

fn away(step: Step, point: Position) -> Vector {
  if step.from == point { step.along } else { negated(step.along) }
}

// Right turns come before going straight on, and that comes before left turns.
fn is_further_right(ahead: Vector, a: Vector, b: Vector) -> Bool {
  (a_side, b_side) = (cross(ahead, a).sign(), cross(ahead, b).sign())
  if a_side != b_side { a_side < b_side } else { cross(a, b) > 0 }
}

fn after_ridge(arriving: Step, ridges: [Step], slopes: [Step]) -> Step? {
  point = arriving.to
  if slopes.any(step => step.from == point or step.to == point) { return none }
  [only] = ridges.filter(step => step.from == point and step.to != arriving.from) else return none
  only
}

fn chains(steps: [Step], after: fn(Step) -> Step?) -> List<List<Position>> {
  followers = steps.filter_map(step => after(step))
  var found = List<List<Position>>(), done = Set<Step>()
  for first in steps.filter(step => not followers.has(step)) + followers {
    var points: List<Position> = [first.from], step = first
    while done.add(step) {
      points.push(step.to)
      step = after(step) else break
    }

    if points.size > 1 { found.push(points) }
  }

  found
}

// The line from each point that it might start at.
fn ways_round(points: [Position]) -> List<List<Position>> {
  if points.first() != points.last() { return [points.list()] }
  List.filled_by(points.size - 1, start => points[start..] + points[1..=start])
}

fn least(take ways: List<List<Position>>) -> List<Position> {
  ways.sort_with((a, b) => comes_first(a, b))
  ways[0]
}

fn comes_first(a: [Position], b: [Position]) -> Bool {
  for index in 0..min(a.size, b.size) {
    if a[index] != b[index] { return offset(a[index], b[index]) > (0, 0) }
  }

  a.size < b.size
}

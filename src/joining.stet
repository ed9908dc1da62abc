// Joins one level's segments into contour lines.
import ./gathering { Stroke }
import ./geometry { Height }
import ./places { Place, place_of }
import ./slicing { Position }

// A closed line doesn't repeat its first point.
pub data Line { level: Height, points: List<Position>, is_closed: Bool }

// The strokes have to be of one level, and none may cross or overlap another.
pub fn lines(strokes: [Stroke]) -> List<Line> {
  var routes = routes_of(strokes, partners_of(strokes))
  for edit route in routes { arrange(edit route, strokes) }

  routes.sort_by(route => step_from(strokes, route[0]))
  routes.map(route => line_along(strokes, route))
}

// Stroke k starts at end 2k, and finishes at end 2k + 1.
type End = Size

fn is_start(end: End) -> Bool { end % 2 == 0 }

fn opposite(end: End) -> End {
  if is_start(end) { end + 1 } else { end - 1 }
}

fn is_ridge(strokes: [Stroke], end: End) -> Bool { strokes[end / 2].is_ridge }

fn position(strokes: [Stroke], end: End) -> Position {
  segment = strokes[end / 2].segment
  if is_start(end) { segment.start } else { segment.end }
}

fn place(strokes: [Stroke], end: End) -> Place { place_of(position(strokes, end)) }

// For each end, the other one that a line joins it to.
fn partners_of(strokes: [Stroke]) -> List<End?> {
  var firsts = Map<Place, End>()
  first_there =
    List.filled_by(2 * strokes.size, end => End(firsts.get_or_insert(place(strokes, end), end)))

  var ends = List.filled_by(2 * strokes.size, end => End(end))
  ends.sort_by_int(end => first_there[end])

  var partners = List<End?>.filled(ends.size, none)
  for meeting in ends.chunks_by(end => first_there[end]) {
    pair_up(edit partners, strokes, meeting)
  }

  partners
}

// `meeting` has all of the ends that are at one place.
fn pair_up(edit partners: [End?], strokes: [Stroke], meeting: [End]) {
  if meeting is [a, b] and is_ridge(strokes, a) and is_ridge(strokes, b) {
    (partners[a], partners[b]) = (b, a)
    return
  }

  // For a line that arrives by one stroke, the next one anticlockwise is the sharpest right turn.
  var around = meeting.filter(end => not is_ridge(strokes, end))
  if around.size > 2 {
    around.sort_with((a, b) => heading(strokes, a).is_before(heading(strokes, b)))
  }

  for index, end in around {
    next = around[(index + 1) % around.size]
    if not is_start(end) and is_start(next) { (partners[end], partners[next]) = (next, end) }
  }
}

// A direction on the plan, of any length.
data Heading { east: Int, north: Int }

// The way along a stroke from this end, where more than two meet.
fn heading(strokes: [Stroke], end: End) -> Heading {
  (from, to) = (position(strokes, end), position(strokes, opposite(end)))
  if from.x % from.scale != 0 or from.y % from.scale != 0 {
    panic("only a surveyed point can have more than two triangles around it")
  }

  Heading {
    east: to.x - from.x / from.scale * to.scale,
    north: to.y - from.y / from.scale * to.scale,
  }
}

// Whether this comes first, going anticlockwise from due east.
fn Heading.is_before(self, other: Heading) -> Bool {
  if @is_in_first_half() != other.is_in_first_half() { return @is_in_first_half() }
  i128(@east) * other.north > i128(@north) * other.east
}

fn Heading.is_in_first_half(self) -> Bool { @north > 0 or (@north == 0 and @east > 0) }

// A route has the end that a line enters each of its strokes by.
fn routes_of(strokes: [Stroke], partners: [End?]) -> List<List<End>> {
  var routes = List<List<End>>(), is_used = List.filled(strokes.size, false)
  for end, partner in partners {
    if partner is none and (is_start(end) or is_ridge(strokes, end)) and not is_used[end / 2] {
      routes.push(follow(end, partners, edit is_used))
    }
  }

  // The strokes that are left are in rings.
  for stroke in 0..strokes.size {
    if not is_used[stroke] { routes.push(follow(2 * stroke, partners, edit is_used)) }
  }

  routes
}

fn follow(first: End, partners: [End?], edit is_used: [Bool]) -> List<End> {
  var route = List<End>(), end = first
  while not is_used[end / 2] {
    is_used[end / 2] = true
    route.push(end)
    end = partners[opposite(end)] else break
  }

  route
}

fn is_closed(strokes: [Stroke], route: [End]) -> Bool {
  place(strokes, route[0]) == place(strokes, opposite(route[route.size - 1]))
}

// No two strokes have the same ends, so two lists of points compare as their first steps do.
fn step_from(strokes: [Stroke], end: End) -> (Place, Place) {
  (place(strokes, end), place(strokes, opposite(end)))
}

// Of the ways that the line might be written, chooses the one whose list of points comes first.
fn arrange(edit route: List<End>, strokes: [Stroke]) {
  start_at_least(edit route, strokes)
  if not is_ridge(strokes, route[0]) { return }

  var back = route.reversed().map(opposite)
  start_at_least(edit back, strokes)
  if step_from(strokes, back[0]) < step_from(strokes, route[0]) { route = back }
}

fn start_at_least(edit route: [End], strokes: [Stroke]) {
  if not is_closed(strokes, route) { return }
  route.rotate_left(
    route.find_min_by(end => step_from(strokes, end)) else panic("a route has a step")
  )
}

fn line_along(strokes: [Stroke], route: [End]) -> Line {
  var points = route.map(end => position(strokes, end))
  closes = is_closed(strokes, route)
  if not closes {
    points.push(position(strokes, opposite(route[route.size - 1])))
  }

  Line { level: strokes[route[0] / 2].segment.level, points, is_closed: closes }
}

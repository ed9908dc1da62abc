// Joins one level's segments into contour lines.
import ../geometry { Height }
import ../slicing/gathering { Stroke }
import ../slicing/places { Place, place_of }
import ../slicing/slicing { Position }

part proofs/joining

// A closed line doesn't repeat its first point.
pub data Line {
  level: Height,
  points: List<Position>,
  is_closed: Bool,
  is_ridge: Bool,
  route: ProofOnly<Route>,
}

// The end by which a line enters each of its strokes in turn.
type Route = List<End>

// The strokes have to be of one level, and none may cross or overlap another.
pub fn lines(strokes: [Stroke]) -> List<Line> {
  // Every stroke is in exactly one line, exactly once, and a line has no other steps.
  claim every stroke in 0..strokes.size { result.sum(line => times_in(line.route, stroke)) == 1 }
  claim every line in result { line.follows_its_route(strokes) }

  var routes = routes_of(strokes, partners_of(strokes))
  routes.sort_by(route => step_from(strokes, route[0]))
  joined = routes.map(route => line_along(strokes, route))
  prove every stroke in 0..strokes.size {
    joined.sum(line => times_in(line.route, stroke)) == routes.sum(route => times_in(route, stroke))
  }

  joined
}

spec fn times_in(route: [End], stroke: Int) -> Int { route.count(end => end / 2 == stroke) }

// It has a step along each of its route's strokes, and it's closed just if it ends where it began.
spec fn Line.follows_its_route(self, strokes: [Stroke]) -> Bool {
  @route.size > 0
    and @points.size == @route.size + Int(not @is_closed)
    and (@is_closed or place_of(@points[0]) != place_of(@points[@points.size - 1]))
    and every step, end in @route {
      next = if step + 1 < @points.size { step + 1 } else { 0 }
      end < 2 * strokes.size and is_step_along(strokes[end / 2], @points[step], @points[next])
    }
}

// Only a ridge may be taken backwards.
spec fn is_step_along(stroke: Stroke, from: Position, to: Position) -> Bool {
  (start, end) = (place_of(stroke.segment.start), place_of(stroke.segment.end))
  step = (place_of(from), place_of(to))
  step == (start, end) or (stroke.is_ridge and step == (end, start))
}

// Stroke k starts at end 2k, and finishes at end 2k + 1.
type End = Size

fn is_start(end: End) -> Bool { end % 2 == 0 }

fn opposite(end: End) -> End {
  if is_start(end) { end + 1 } else { end - 1 }
}

fn is_ridge(strokes: [Stroke], end: End) -> Bool { strokes[end / 2].is_ridge }

fn position(strokes: [Stroke], end: End) -> Position {
  segment = strokes[end / 2].segment
  if is_start(end) { segment.start } else { segment.end }
}

fn place(strokes: [Stroke], end: End) -> Place { place_of(position(strokes, end)) }

// For each end, the other one that a line joins it to.
fn partners_of(strokes: [Stroke]) -> List<End?> {
  claim are_partners(strokes, result)

  var firsts = Map<Place, End>()
  var first_there = List<End>()
  for end in 0..2 * strokes.size {
    invariant first_there.size == end
    invariant every at, first in firsts { first < 2 * strokes.size and place(strokes, first) == at }
    invariant every earlier, first in first_there { meet(strokes, earlier, first) }

    first_there.push(firsts.get_or_insert(place(strokes, end), end))
  }

  var ends = List.filled_by(2 * strokes.size, end => End(end))
  ends.sort_by_int(end => first_there[end])

  var partners = List<End?>.filled(ends.size, none)
  for meeting in ends.chunks_by(end => first_there[end]) {
    invariant are_partners(strokes, partners)

    pair_up(edit partners, strokes, meeting)
  }

  partners
}

// `meeting` has all of the ends that are at one place.
fn pair_up(edit partners: [End?], strokes: [Stroke], meeting: [End]) {
  proved require are_partners(strokes, partners),
    every a in meeting {
      every b in meeting { meet(strokes, a, b) }
    }

  claim are_partners(strokes, partners)

  if meeting is [a, b] and is_ridge(strokes, a) and is_ridge(strokes, b) {
    (partners[a], partners[b]) = (b, a)
    return
  }

  // For a line that arrives by one stroke, the next one anticlockwise is the sharpest right turn.
  var around = meeting.filter(end => not is_ridge(strokes, end))
  if around.size > 2 {
    around.sort_with((a, b) => heading(strokes, a).is_before(heading(strokes, b)))
  }

  for index, end in around {
    invariant are_partners(strokes, partners)

    next = around[(index + 1) % around.size]
    if not is_start(end) and is_start(next) { (partners[end], partners[next]) = (next, end) }
  }
}

// A direction on the plan, of any length.
data Heading { east: Int, north: Int }

// The way along a stroke from this end, where more than two meet.
fn heading(strokes: [Stroke], end: End) -> Heading {
  (from, to) = (position(strokes, end), position(strokes, opposite(end)))
  if from.x % from.scale != 0 or from.y % from.scale != 0 {
    panic("only a surveyed point can have more than two triangles around it")
  }

  Heading {
    east: to.x - from.x / from.scale * to.scale,
    north: to.y - from.y / from.scale * to.scale,
  }
}

// Whether this comes first, going anticlockwise from due east.
fn Heading.is_before(self, other: Heading) -> Bool {
  if @is_in_first_half() != other.is_in_first_half() { return @is_in_first_half() }
  i128(@east) * other.north > i128(@north) * other.east
}

fn Heading.is_in_first_half(self) -> Bool { @north > 0 or (@north == 0 and @east > 0) }

fn routes_of(strokes: [Stroke], partners: [End?]) -> List<Route> {
  proved require are_partners(strokes, partners)
  claim every route in result { is_route(strokes, route) }
  claim every stroke in 0..strokes.size { result.sum(route => times_in(route, stroke)) == 1 }

  var routes = List<Route>(), is_used = List.filled(strokes.size, false)
  for end, partner in partners {
    if partner is none and (is_start(end) or is_ridge(strokes, end)) and not is_used[end / 2] {
      routes.push(follow(strokes, end, partners, edit is_used))
    }
  }

  // The strokes that are left are in rings.
  for stroke in 0..strokes.size {
    invariant are_routes_of(strokes, routes, is_used) and every done in 0..stroke { is_used[done] }

    if not is_used[stroke] {
      routes.push(follow(strokes, 2 * stroke, partners, edit is_used))
    }
  }

  routes
}

// Marks the strokes from `first` on as used, and returns their line as it's to be written.
fn follow(strokes: [Stroke], first: End, partners: [End?], edit is_used: [Bool]) -> Route {
  proved require are_partners(strokes, partners),
    is_used.size == strokes.size,
    may_enter(strokes, first),
    not is_used[first / 2]
  claim is_route(strokes, result) and is_used[first / 2]
  claim every stroke in 0..strokes.size {
    Int(is_used[stroke]) == Int((old is_used)[stroke]) + times_in(result, stroke)
  }

  var route = List<End>(), end = first
  while not is_used[end / 2] {
    invariant may_enter(strokes, end) and is_ridge(strokes, end) == is_ridge(strokes, first)
    invariant if route.is_empty() {
      end == first
    } else {
      is_route(strokes, route)
        and is_used[first / 2]
        and meet(strokes, opposite(route[route.size - 1]), end)
    }

    invariant every stroke in 0..strokes.size {
      Int(is_used[stroke]) == Int((old is_used)[stroke]) + times_in(route, stroke)
    }

    is_used[end / 2] = true
    route.push(end)
    end = partners[opposite(end)] else break
  }

  arrange(edit route, strokes)
  route
}

fn is_closed(strokes: [Stroke], route: [End]) -> Bool {
  place(strokes, route[0]) == place(strokes, opposite(route[route.size - 1]))
}

// No two strokes have the same ends, so two lists of points compare as their first steps do.
fn step_from(strokes: [Stroke], end: End) -> (Place, Place) {
  (place(strokes, end), place(strokes, opposite(end)))
}

// Of the ways that the line might be written, chooses the one whose list of points comes first.
fn arrange(edit route: Route, strokes: [Stroke]) {
  proved require is_route(strokes, route)
  claim is_route(strokes, route) and has_same_strokes(route, old route)

  start_at_least(edit route, strokes)
  if not is_ridge(strokes, route[0]) { return }

  var back = route.reversed().map(opposite)
  proof ridges_turn_round(strokes, route, back)
  start_at_least(edit back, strokes)
  if step_from(strokes, back[0]) < step_from(strokes, route[0]) { route = back }
}

fn start_at_least(edit route: [End], strokes: [Stroke]) {
  proved require is_route(strokes, route)
  claim is_route(strokes, route) and has_same_strokes(route, old route)

  if not is_closed(strokes, route) { return }
  route.rotate_left(
    route.find_min_by(end => step_from(strokes, end)) else panic("a route has a step")
  )
}

fn line_along(strokes: [Stroke], route: [End]) -> Line {
  proved require is_route(strokes, route)
  claim result.route == route and result.follows_its_route(strokes)

  var points = route.map(end => position(strokes, end))
  closes = is_closed(strokes, route)
  if not closes {
    points.push(position(strokes, opposite(route[route.size - 1])))
  }

  Line {
    level: strokes[route[0] / 2].segment.level,
    points,
    is_closed: closes,
    is_ridge: is_ridge(strokes, route[0]),
    route: proof_only(route),
  }
}

// A triangulation in the making, kept as a ring of directed edges around each vertex. It's Guibas
// and Stolfi's quad-edge structure without the dual, and their way of merging two halves.
//
// Edges are numbered just as plain/edges numbers them. That matters, since the numbers choose which
// triangle draws a ridge, and so where its row comes in the output.
import ../geometry { Point, turn }
import ../integer_widths { Whole }

// Edges come in pairs, at an even index and the one after it, which point in opposite directions.
pub type Edge = Size
pub type Vertex = Size

pub fn reversed(edge: Edge) -> Edge { edge ^ 1 }

// `next` is the neighbour anticlockwise around the edge's origin, and `previous` the one clockwise.
pub data Link<I> { target: I, next: I, previous: I }

pub data Graph<I> {
  points: List<Point>,
  links: List<Link<I>>,
  count: Size = 0,  // how many of the links are in use

  // For each corner of a hull, the edge that leaves it with the outside on its right.
  hull: List<I>,
}

pub fn Graph.new<I: Whole>(vertex_count: Size, link_count: Size) -> Graph<I> {
  Graph {
    points: List.filled(vertex_count, Point { x: 0, y: 0, z: 0 }),
    links: List.filled(link_count, Link<I> { target: 0, next: 0, previous: 0 }),
    hull: List<I>.filled(vertex_count, 0),
  }
}

pub inline fn Graph.target<I: Whole>(self, edge: Edge) -> Vertex { @links[edge].target.int() }
pub inline fn Graph.origin<I: Whole>(self, edge: Edge) -> Vertex { @target(reversed(edge)) }
pub inline fn Graph.anticlockwise<I: Whole>(self, edge: Edge) -> Edge { @links[edge].next.int() }
pub inline fn Graph.clockwise<I: Whole>(self, edge: Edge) -> Edge { @links[edge].previous.int() }

// The edge that carries on from this one's target, around the face on its left.
pub inline fn Graph.along_left<I: Whole>(self, edge: Edge) -> Edge { @clockwise(reversed(edge)) }

// The edge that leads to this one's origin, around the face on its left.
pub inline fn Graph.before_left<I: Whole>(self, edge: Edge) -> Edge {
  reversed(@anticlockwise(edge))
}

pub inline fn Graph.end<I: Whole>(self, edge: Edge) -> Point { @points[@target(edge)] }

// An edge's origin and target, and the next corner of the face on its left.
pub inline fn Graph.corners<I: Whole>(self, edge: Edge) -> (Point, Point, Point) {
  (@end(reversed(edge)), @end(edge), @end(@along_left(edge)))
}

// Triangulates two or three vertices, which are in eastward order.
pub inline fn Graph.add_smallest<I: Whole>(edit self, a: Vertex, size: Size) {
  (b, c, ab, bc, ca) = (a + 1, a + 2, @count, @count + 2, @count + 4)
  (ba, cb, ac) = (ab + 1, bc + 1, ca + 1)
  if size == 2 {
    @set(ab, b, ab)
    @set(ba, a, ba)
    (@hull[a], @hull[b]) = (I.of(ab), I.of(ba))
    @count += 2
    return
  }

  bend = turn(@points[a], @points[b], @points[c])
  @set(ba, a, bc)
  @set(bc, c, ba)
  if bend == 0 {
    @set(ab, b, ab)
    @set(cb, b, cb)
    (@hull[a], @hull[c]) = (I.of(ab), I.of(cb))
    @count += 4
    return
  }

  @set(ab, b, ac)
  @set(ac, c, ab)
  @set(cb, b, ca)
  @set(ca, a, cb)
  @hull[a] = I.of(if bend > 0 { ab } else { ac })
  @hull[b] = I.of(if bend > 0 { bc } else { ba })
  @hull[c] = I.of(if bend > 0 { ca } else { cb })
  @count += 6
}

// Sets an edge whose origin has at most one other, which is `neighbour`.
inline fn Graph.set<I: Whole>(edit self, edge: Edge, target: Vertex, neighbour: Edge) {
  @links[edge] = Link { target: I.of(target), next: I.of(neighbour), previous: I.of(neighbour) }
}

// Joins two triangulated halves, given the last vertex of the left and the first of the right.
pub inline fn Graph.merge<I: Whole>(edit self, left_facing: Vertex, right_facing: Vertex) {
  edit links = @links[..]
  points = @points[..]

  // Walk down both hulls to their lower common tangent.
  var down_left = links[@hull[left_facing].int()].previous, down_right = @hull[right_facing]
  var left_foot = points[left_facing], right_foot = points[right_facing]
  loop {
    (below_left, below_right) =
      (points[links[down_left.int()].target.int()], points[links[down_right.int()].target.int()])
    if turn(left_foot, right_foot, below_left) < 0 {
      (left_foot, down_left) = (below_left, links[down_left.flipped().int()].previous)
    } else if turn(left_foot, right_foot, below_right) < 0 {
      (right_foot, down_right) = (below_right, links[down_right.flipped().int()].next)
    } else {
      break
    }
  }

  // The base points from right to left. `left` and `right` are the next edges up from its ends.
  var base = I.of(@count)
  var left = links[down_left.int()].next
  var right = links[down_right.int()].previous
  bottom = links[down_left.flipped().int()].target
  insert(edit links, base, bottom, right, down_right)
  insert(edit links, base.flipped(), links[down_right.flipped().int()].target, down_left, left)
  @hull[bottom.int()] = base.flipped()

  // Removed edges are used again, the latest first. Each one's `next` is the one before it.
  var unused = base + I.of(2), free = unused

  // Fill the gap with triangles, each standing on the edge that the last one added.
  loop {
    var left_angle = Angle(left_foot, right_foot, points[links[left.int()].target.int()])
    loop {
      next = links[left.int()].next
      rival = Angle(left_foot, right_foot, points[links[next.int()].target.int()])
      if not (left_angle.is_above() & rival.is_wider_than(left_angle)) { break }

      remove(edit links, left, free)
      (free, left, left_angle) = (left, next, rival)
    }

    var right_angle = Angle(left_foot, right_foot, points[links[right.int()].target.int()])
    loop {
      next = links[right.int()].previous
      rival = Angle(left_foot, right_foot, points[links[next.int()].target.int()])
      if not (right_angle.is_above() & rival.is_wider_than(right_angle)) { break }

      remove(edit links, right, free)
      (free, right, right_angle) = (right, next, rival)
    }

    if max(left_angle.cross, right_angle.cross) <= 0 { break }

    edge = free
    is_new = edge == unused
    unused += I.of(2 * Int(is_new))
    after = links[edge.int()].next
    free = if is_new { unused } else { after }

    goes_right =
      (not left_angle.is_above()) | (right_angle.is_above() & right_angle.is_wider_than(left_angle))
    if goes_right {
      (back, apex) = (right.flipped(), links[right.int()].target)
      (right_foot, right) = (points[apex.int()], links[back.int()].previous)
      insert(edit links, edge, links[base.int()].target, right, back)
      insert(edit links, edge.flipped(), apex, base.flipped(), left)
    } else {
      (back, apex) = (left.flipped(), links[left.int()].target)
      (left_foot, left) = (points[apex.int()], links[back.int()].next)
      insert(edit links, edge, apex, right, base)
      insert(edit links, edge.flipped(), links[base.flipped().int()].target, back, left)
    }

    base = edge
  }

  // No graph on these points has more edges than their triangulation, so none is left free.
  @hull[links[base.flipped().int()].target.int()] = base
  @count = unused.int()
}

// Puts an edge between two neighbours in its origin's ring.
inline fn insert<I: Whole>(edit links: [Link<I>], edge: I, target: I, previous: I, next: I) {
  links[edge.int()] = Link { target, next, previous }
  links[previous.int()].next = edge
  links[next.int()].previous = edge
}

inline fn remove<I: Whole>(edit links: [Link<I>], edge: I, free: I) {
  unlink(edit links, edge)
  unlink(edit links, edge.flipped())
  links[edge.int()].next = free
}

inline fn unlink<I: Whole>(edit links: [Link<I>], edge: I) {
  (next, previous) = (links[edge.int()].next, links[edge.int()].previous)
  links[previous.int()].next = next
  links[next.int()].previous = previous
}

// The angle between a base's two ends as seen from a third point, whose cotangent is dot / cross.
type Angle { dot: Int, cross: Int }

inline fn Angle.new(left: Point, right: Point, from: Point) -> Angle {
  (left_x, left_y) = (Int(left.x) - from.x, Int(left.y) - from.y)
  (right_x, right_y) = (Int(right.x) - from.x, Int(right.y) - from.y)
  Angle { dot: left_x * right_x + left_y * right_y, cross: left_x * right_y - left_y * right_x }
}

inline fn Angle.is_above(self) -> Bool { @cross > 0 }

// Whether this point is strictly inside the circle through the base and the other, which is above.
inline fn Angle.is_wider_than(self, other: Angle) -> Bool {
  Int((i128(@dot) * other.cross - i128(other.dot) * @cross) >> 64) < 0
}

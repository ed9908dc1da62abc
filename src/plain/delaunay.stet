// The plain triangulation, which the tests compare the fast one with, edge for edge.
//
// It's Delaunay's, by Guibas and Stolfi's divide and conquer. The cuts alternate in
// direction, as Dwyer's do, so that the halves stay compact and a merge removes few edges.
import random
import ../geometry { Point, is_in_circle, max_offset, turn }
import ./edges { Edge, Edges, reversed }

// Returns each triangle's corners in anticlockwise order, or no triangles if the points are all on
// one line. No two points may have the same x and y.
pub fn triangulate(points: [Point]) -> List<[Point; 3]> {
  if points.size < 3 { return [] }

  var builder = Builder { points: points.list(), edges: Edges(), pivots: random.new(0) }
  _ = builder.build(0, points.size, :eastward)
  builder.triangles()
}

// A direction in which to order the points. Each half of a cut is "left" or "right" along it.
type Axis = eastward | northward

fn Axis.other(self) -> Axis {
  if self is :eastward { :northward } else { :eastward }
}

// The other coordinate breaks ties, so each place has its own rank.
fn Axis.rank(self, point: Point) -> Int {
  match self {
    :eastward => Int(point.x) * (max_offset + 1) + point.y
    :northward => Int(point.y) * (max_offset + 1) - point.x
  }
}

// An edge's ends are indexes into `points`, so a point never moves once it has an edge.
type Builder { points: List<Point>, edges: Edges, pivots: random.Rng }

fn Builder.origin(self, edge: Edge) -> Point { @points[@edges.origin(edge)] }
fn Builder.target(self, edge: Edge) -> Point { @points[@edges.target(edge)] }

fn Builder.is_right_of(self, point: Point, edge: Edge) -> Bool {
  turn(@origin(edge), @target(edge), point) < 0
}

// Triangulates points[start..end]. Returns a hull edge: one that has the outside on its right.
fn Builder.build(edit self, start: Size, end: Size, axis: Axis) -> Edge {
  require end - start >= 2

  if end - start <= 3 { return @build_smallest(start, end) }

  middle = (start + end) / 2
  partition(edit @points[start..end], middle - start, axis, edit @pivots)
  left = @build(start, middle, axis.other())
  right = @build(middle, end, axis.other())
  base = @join_at_bottom(left, right, axis)
  @stitch_upward(base)
  reversed(base)
}

fn Builder.build_smallest(edit self, start: Size, end: Size) -> Edge {
  @points[start..end].sort_by(point => Axis.eastward.rank(point))
  first = @edges.add(start, start + 1)
  if end - start == 2 { return first }

  second = @edges.add(start + 1, start + 2)
  @edges.splice(reversed(first), second)
  bend = turn(@points[start], @points[start + 1], @points[start + 2])
  if bend != 0 { _ = @edges.connect(second, first) }
  if bend < 0 { reversed(first) } else { first }
}

// Adds the halves' lower common tangent, and returns it pointing from right to left.
fn Builder.join_at_bottom(edit self, left_hull: Edge, right_hull: Edge, axis: Axis) -> Edge {
  // These leave the halves' facing vertices, and walk down their hulls.
  var left = reversed(@least_on_hull(left_hull, edge => -axis.rank(@target(edge))))
  var right = @least_on_hull(right_hull, edge => axis.rank(@origin(edge)))
  loop {
    if @is_right_of(@origin(right), reversed(left)) {
      left = @edges.along_left(left)
    } else if @is_right_of(@origin(left), right) {
      right = @edges.along_right(right)
    } else {
      return @edges.connect(reversed(right), left)
    }
  }
}

fn Builder.least_on_hull(self, start: Edge, key: fn(Edge) -> Int) -> Edge {
  var least = start, edge = @edges.along_right(start)
  while edge != start {
    if key(edge) < key(least) { least = edge }
    edge = @edges.along_right(edge)
  }

  least
}

// Fills the gap between the halves with triangles, each standing on the edge that the last added.
fn Builder.stitch_upward(edit self, bottom: Edge) {
  var base = bottom
  loop {
    left = @candidate(base, reversed(base), (edges, edge) => edges.anticlockwise(edge))
    right = @candidate(base, base, (edges, edge) => edges.clockwise(edge))
    base = match (left, right) {
      (none, none) => return
      (some(kept), some(rival)) if @is_in_circle_on(base, kept, rival) =>
        @edges.connect(rival, reversed(base))
      (some(kept), _) => @edges.connect(reversed(base), reversed(kept))
      (none, some(kept)) => @edges.connect(kept, reversed(base))
    }
  }
}

// Turns about one end of the base, starting from `side`, and removes the edges that can't stay.
// Returns the first that can, if it leads above the base.
inline fn Builder.candidate(
  edit self,
  base: Edge,
  side: Edge,
  step: fn(Edges, Edge) -> Edge,
) -> Edge? {
  var edge = step(@edges, side)
  while @is_right_of(@target(edge), base) {
    next = step(@edges, edge)
    if not @is_in_circle_on(base, edge, next) { return edge }

    @edges.remove(edge)
    edge = next
  }

  none
}

// Whether `rival` ends inside the circle through the base and the end of `edge`.
fn Builder.is_in_circle_on(self, base: Edge, edge: Edge, rival: Edge) -> Bool {
  is_in_circle(@target(base), @origin(base), @target(edge), @target(rival))
}

fn Builder.triangles(self) -> List<[Point; 3]> {
  var triangles = List<[Point; 3]>()
  for first in 0..@edges.count() {
    second = @edges.along_left(first)
    third = @edges.along_left(second)
    if second < first or third < first { continue }  // Take each face once.

    // The outside never turns left, and nor does a removed edge.
    (a, b, c) = (@origin(first), @origin(second), @origin(third))
    if turn(a, b, c) > 0 { triangles.push([a, b, c]) }
  }

  triangles
}

// Moves the `count` points of least rank to the front, by quickselect.
fn partition(edit points: [Point], count: Size, axis: Axis, edit pivots: random.Rng) {
  var start = 0, end = points.size
  while start < count < end {
    points.swap(start + pivots.below(end - start), end - 1)
    pivot = axis.rank(points[end - 1])

    // Swapping every point avoids a branch that the processor couldn't predict.
    var split = start
    for at in start..end - 1 {
      is_lower = axis.rank(points[at]) < pivot
      points.swap(split, at)
      split += Int(is_lower)
    }

    points.swap(split, end - 1)
    if split < count { start = split + 1 } else { end = split }
  }
}

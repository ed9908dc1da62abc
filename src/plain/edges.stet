// A graph drawn on the plane, kept as a ring of directed edges around each vertex. It's Guibas and
// Stolfi's quad-edge structure without the dual, and knows nothing of coordinates.

// Edges come in pairs, at an even index and the one after it, which point in opposite directions.
pub type Edge = Size

// `next` is the neighbour anticlockwise around the origin, and `previous` the one clockwise.
type Link { origin: Size, next: Edge, previous: Edge }

pub type Edges { links: List<Link> = [], removed: List<Edge> = [] }

pub fn Edges.new() -> Edges { Edges {} }

// Removed edges count too. Each is left joined to nothing until it's used again.
pub fn Edges.count(self) -> Size { @links.size }

pub fn reversed(edge: Edge) -> Edge { edge ^ 1 }
pub fn Edges.origin(self, edge: Edge) -> Size { @links[edge].origin }
pub fn Edges.target(self, edge: Edge) -> Size { @origin(reversed(edge)) }
pub fn Edges.anticlockwise(self, edge: Edge) -> Edge { @links[edge].next }
pub fn Edges.clockwise(self, edge: Edge) -> Edge { @links[edge].previous }

// The edge that carries on from this one's target, around the face on its left or on its right.
pub fn Edges.along_left(self, edge: Edge) -> Edge { @clockwise(reversed(edge)) }
pub fn Edges.along_right(self, edge: Edge) -> Edge { @anticlockwise(reversed(edge)) }

// Adds an edge that's joined to no other.
pub fn Edges.add(edit self, origin: Size, target: Size) -> Edge {
  edge = @removed.pop() else @links.size
  back = reversed(edge)
  @links.grow_to(max(edge, back) + 1, Link { origin, next: edge, previous: edge })
  @links[edge] = Link { origin, next: edge, previous: edge }
  @links[back] = Link { origin: target, next: back, previous: back }
  edge
}

// Joins the rings around the origins of a and b, or splits them if they're one ring already.
pub fn Edges.splice(edit self, a: Edge, b: Edge) {
  (after_a, after_b) = (@anticlockwise(a), @anticlockwise(b))
  @links[a].next = after_b
  @links[b].next = after_a
  @links[after_a].previous = b
  @links[after_b].previous = a
}

// Adds an edge from a's target to b's origin, across the face that's on the left of both.
pub fn Edges.connect(edit self, a: Edge, b: Edge) -> Edge {
  edge = @add(@target(a), @origin(b))
  @splice(edge, @along_left(a))
  @splice(reversed(edge), b)
  edge
}

pub fn Edges.remove(edit self, edge: Edge) {
  for side in [edge, reversed(edge)] { @splice(side, @clockwise(side)) }
  @removed.push(edge)
}

test "connecting the ends of a path closes a face, and removing that edge opens it" {
  var edges = Edges()
  (first, second) = (edges.add(0, 1), edges.add(1, 2))
  edges.splice(reversed(first), second)
  closing = edges.connect(second, first)
  expect (edges.origin(closing), edges.target(closing)) == (2, 0)
  expect [first, second, closing].map(edge => edges.along_left(edge)) == [second, closing, first]

  edges.remove(closing)
  expect edges.along_left(second) == reversed(second)
  expect edges.add(3, 4) == closing
}

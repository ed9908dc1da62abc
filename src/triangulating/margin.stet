// The part of a block's triangulation that merging it with other blocks may change or look at.
import masks
import ../geometry { Point, squared_distance, turn }
import ./graph { Edge, Graph, Link, Vertex, reversed }
import ./ordering { Axis, Bounds }

// For each edge, whether the face on its left is unsettled. That's the outside, and each triangle
// whose circle may hold another block's point. Those are all reached from the outside, by way of
// each other. A triangle is also unsettled if its level top edge borders one of them, so that both
// sides of a ridge are always packed together. Also returns the list of those edges.
pub fn unsettled_edges(graph: Graph<u32>) -> (List<Bool>, List<Edge>) {
  var is_unsettled = List.filled(graph.count, false), found = List<Edge>()
  westmost =
    graph.points.find_min_by(point => Axis.eastward.rank(point)) else panic("a block has points")
  var outside = reversed(graph.hull[westmost])
  while not is_unsettled[outside] {
    is_unsettled[outside] = true
    found.push(outside)
    outside = graph.along_left(outside)
  }

  bounds = Bounds(graph.points)
  var next = 0
  while next < found.size {
    edge = reversed(found[next])
    next += 1
    if is_unsettled[edge] { continue }

    (a, b, c) = graph.corners(edge)
    if c.z < a.z == b.z or may_reach_outside(a, b, c, bounds) {
      for side in [edge, graph.along_left(edge), graph.before_left(edge)] {
        is_unsettled[side] = true
        found.push(side)
      }
    }
  }

  (is_unsettled, found)
}

// Other blocks' points are on or outside the bounds. A triangle's circle can't reach them if its
// diameter, the product of the sides over twice the area, is less than a corner's distance to them.
fn may_reach_outside(a: Point, b: Point, c: Point, bounds: Bounds) -> Bool {
  clearance = max(bounds.clearance(a), max(bounds.clearance(b), bounds.clearance(c)))
  sides = F64(squared_distance(a, b)) * F64(squared_distance(b, c)) * F64(squared_distance(c, a))
  limit = F64(clearance) * F64(turn(a, b, c))

  // Rounding is some 10^12 times less than this allows for.
  1.001 * sides >= limit * limit
}

// A merge only turns about the corners of unsettled faces, so only their edges are kept, in their
// order. At an edge's other end, it may be left out of the ring.
pub data Margin {
  graph: Graph<u32>,
  is_packed: List<Bool>,   // for each edge, whether the face on its left is in a patch already
  extremes: List<Vertex>,  // the first and the last along each axis
  room: Size,              // the most links that merging can add for this block
}

pub fn Margin.new(block: Graph<u32>, is_unsettled: [Bool], unsettled: [Edge]) -> Margin {
  var is_corner = List.filled(block.points.size, false)
  var pairs = Numbering(block.count / 2)
  var vertices = Numbering(block.points.size)
  for first in unsettled {
    corner = block.origin(first)
    if is_corner[corner] { continue }

    is_corner[corner] = true
    var edge = first
    loop {
      pairs.keep(edge / 2)
      vertices.keep(block.target(edge))
      edge = block.anticlockwise(edge)
      if edge == first { break }
    }
  }

  (kept_pairs, kept_vertices) = (pairs.finish(), vertices.finish())
  var links = List<Link<u32>>(), is_packed = List<Bool>()
  links.reserve_exact(2 * kept_pairs.size)
  for pair in kept_pairs {
    for edge in 2 * pair..2 * pair + 2 {
      has_ring = is_corner[block.origin(edge)]
      links.push(Link {
        target: vertices.numbers[block.target(edge)],
        next: pairs.edge(if has_ring { block.anticlockwise(edge) } else { edge }),
        previous: pairs.edge(if has_ring { block.clockwise(edge) } else { edge }),
      })

      is_packed.push(not is_unsettled[edge])
    }
  }

  graph = Graph {
    points: kept_vertices.map(vertex => block.points[vertex]),
    links,
    count: 2 * kept_pairs.size,
    hull: kept_vertices.map(vertex => pairs.edge(block.hull[vertex])),
  }

  var extremes = List<Vertex>()
  for axis in Axis.all {
    extremes.push(
      graph.points.find_min_by(point => axis.rank(point)) else panic("a margin has points")
    )
    extremes.push(
      graph.points.find_max_by(point => axis.rank(point)) else panic("a margin has points")
    )
  }

  Margin { graph, is_packed, extremes, room: 6 * block.points.size - block.count }
}

// New numbers for the items that are kept, in the same order as their old ones.
type Numbering { kept: List<u64>, numbers: List<u32> }

fn Numbering.new(count: Size) -> Numbering {
  Numbering { kept: List.filled(count.ceil_div(64), 0), numbers: List.filled(count, 0) }
}

fn Numbering.keep(edit self, item: Size) { @kept[item / 64] |= u64(1) << (item % 64) }

// Numbers the items, and returns their old numbers.
fn Numbering.finish(edit self) -> List<Size> {
  var items = List<Size>()
  for word, bits in @kept {
    var rest = bits
    while rest != 0 {
      item = 64 * word + masks.first_set_bit(rest)
      @numbers[item] = u32(items.size)
      items.push(item)
      rest = masks.clear_first_set_bit(rest)
    }
  }

  items
}

// An edge's new number, if the items are pairs of edges.
fn Numbering.edge(self, edge: Edge) -> u32 { 2 * @numbers[edge / 2] + u32(edge % 2) }

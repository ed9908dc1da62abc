// Triangulates one block of points, by divide and conquer with cuts that alternate in direction.
import ./geometry { Point }
import ./graph { Graph }
import ./ordering { Axis }

// The points are in eastward order, and the graph has them in another.
pub fn triangulate(points: [Point], axis: Axis) -> Graph<u32> {
  size = points.size
  var ranks = List<u32>.filled(3 * size, 0)
  for north, east in ordering.northward_order(points) {
    ranks[east] = (u32(north) << 16) | east
    ranks[size + north] = (u32(east) << 16) | u32(north)
  }

  var builder = Builder {
    graph: Graph<u32>.new(size, 6 * size),
    ranks,
    vertices: List.filled(size, 0),
  }

  (along, across) = if axis is :eastward { (0, size) } else { (size, 0) }
  builder.build(points, Part { start: 0, size, axis, along, across, spare: 2 * size })
  take builder.graph
}

// `ranks` holds three lists, in which each part of the block has its own stretch. One is in
// eastward order, one in northward order, and one is spare, so a cut never has to search for a
// median. An item has its point's rank in its own list's order in the low half, and the other rank
// above that.
type Builder {
  graph: Graph<u32>,
  ranks: List<u32>,
  vertices: List<u16>,  // the vertex that each point has become
}

// The vertices start..start + size, and where their lists begin in `ranks`.
type Part { start: Size, size: Size, axis: Axis, along: Size, across: Size, spare: Size }

simd fn Builder.build(edit self, points: [Point], part: Part) {
  Part { start, size, axis, along, across, spare } = part
  half = size / 2
  (last, first) = (@ranks[along + half - 1], @ranks[along + half])
  if size <= 3 {
    @build_smallest(points, start, size, if axis is :eastward { along } else { across })
    return
  }

  @ranks.edit_split(max(across, spare), (edit low, edit high) => {
    if across < spare {
      halve(low[across..across + size], first.rotate_left(16), edit high[..size])
    } else {
      halve(high[..size], first.rotate_left(16), edit low[spare..spare + size])
    }
  })

  other = axis.other()
  @build(points, Part {
    start,
    size: half,
    axis: other,
    along: spare,
    across: along,
    spare: across,
  })

  @build(points, Part {
    start: start + half,
    size: size - half,
    axis: other,
    along: spare + half,
    across: along + half,
    spare: across + half,
  })

  shift = if axis is :eastward { 0 } else { 16 }
  @graph.merge(@vertices[u16.wrap(last >> shift)], @vertices[u16.wrap(first >> shift)])
}

inline fn Builder.build_smallest(
  edit self,
  points: [Point],
  start: Size,
  size: Size,
  eastward: Size,
) {
  for k in 0..size {
    index = u16.wrap(@ranks[eastward + k])
    @graph.points[start + k] = points[index]
    @vertices[index] = u16(start + k)
  }

  @graph.add_smallest(start, size)
}

// Copies the items below the median to the first half, and the rest to the second, in their order.
inline fn halve(items: [u32], median: u32, edit halves: [u32]) {
  var lower: Size = 0, upper = items.size / 2
  for item in items {
    is_lower = item < median
    halves[if is_lower { lower } else { upper }] = item
    lower += Int(is_lower)
    upper += Int(not is_lower)
  }
}

// Triangulates one block of points, by divide and conquer with cuts that alternate in direction.
import ../geometry { Point }
import ./four_points { Fours }
import ./graph { Graph, Vertex }
import ./ordering { Axis }

// The points are in eastward order, and the graph has them in another.
pub fn triangulate(points: [Point], axis: Axis) -> Graph<u32> {
  size = points.size
  var ranks = List<u32>.filled(3 * size, 0)
  for north, east in ordering.northward_order(points) {
    ranks[east] = (u32(north) << 16) | east
    ranks[size + north] = (u32(east) << 16) | u32(north)
  }

  var builder = Builder {
    graph: Graph<u32>.new(size, 6 * size),
    ranks,
    vertices: List.filled(size, 0),
  }

  (along, across) = if axis is :eastward { (0, size) } else { (size, 0) }
  builder.build(points, Part { start: 0, size, axis, along, across, spare: 2 * size })
  take builder.graph
}

// `ranks` holds three lists, in which each part of the block has its own stretch. One is in
// eastward order, one in northward order, and one is spare, so a cut never has to search for a
// median. An item has its point's rank in its own list's order in the low half, and the other rank
// above that.
type Builder {
  graph: Graph<u32>,
  ranks: List<u32>,
  vertices: List<u16>,  // the vertex that each point has become
  fours: Fours = Fours(),
}

// The vertices start..start + size, and where their lists begin in `ranks`.
type Part {
  start: Count,
  size: Count,
  axis: Axis,
  along: RankIndex,
  across: RankIndex,
  spare: RankIndex,
}

type Count = Int where 0 <= it <= 1 << 15
type RankIndex = Int where 0 <= it <= 3 << 15

simd fn Builder.build(edit self, points: [Point], part: Part) {
  Part { start, size, axis, along, across, spare } = part
  if size <= 3 {
    @make_vertices(points, start, size, if axis is :eastward { along } else { across })
    @graph.add_smallest(start, size)
    return
  }

  half = size / 2
  (last, first) = (@ranks[along + half - 1], @ranks[along + half])
  if size == 4 {
    if axis is :northward { @halve(across, 4, first, spare) }
    @make_vertices(points, start, 4, if axis is :eastward { along } else { spare })
    @fours.add(edit @graph, start, @vertex(last, axis), @vertex(first, axis))
    return
  }

  @halve(across, size, first, spare)
  left = Part { start, size: half, axis: axis.other(), along: spare, across: along, spare: across }
  right = Part {
    start: start + half,
    size: size - half,
    axis: left.axis,
    along: left.along + half,
    across: left.across + half,
    spare: left.spare + half,
  }

  @build(points, left)
  @build(points, right)
  @graph.merge(@vertex(last, axis), @vertex(first, axis))
}

// Makes vertices of the points in a stretch of the eastward list.
inline fn Builder.make_vertices(
  edit self,
  points: [Point],
  start: Count,
  size: Count,
  eastward: RankIndex,
) {
  for k in 0..size {
    index = u16.wrap(@ranks[eastward + k])
    @graph.points[start + k] = points[index]
    @vertices[index] = u16(start + k)
  }
}

// The vertex for an item of the list that's in order along this axis.
inline fn Builder.vertex(self, item: u32, axis: Axis) -> Vertex {
  @vertices[u16.wrap(if axis is :eastward { item } else { item >> 16 })]
}

// Copies a stretch of one list, with the points that come before `median` in the other list first.
inline fn Builder.halve(edit self, from: RankIndex, size: Count, median: u32, to: RankIndex) {
  least_upper = median.rotate_left(16)
  var lower: Int = to, upper = to + size / 2
  for at in from..from + size {
    item = @ranks[at]
    is_lower = item < least_upper
    @ranks[if is_lower { lower } else { upper }] = item
    lower += Int(is_lower)
    upper += Int(not is_lower)
  }
}

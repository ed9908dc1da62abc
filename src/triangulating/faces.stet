// Packs a graph's faces into patches. A face is named by its least edge, which has it on the left.
import parallel
import ../geometry { Point, turn }
import ../integer_widths { Whole }
import ../slicing/patch { Corners, Patch, all_describe, all_describe_part, all_fit, max_size }
import ../slicing/slicing { Triangle }
import ./graph { Edge, Graph, Vertex, reversed }

// There's a face for every three edges, so this many edges nearly always fit in one patch.
const stretch = 11 * max_size / 4

// Packs the faces that are settled.
pub simd fn pack_block(graph: Graph<u32>, is_unsettled: [Bool], first_point: Size) -> List<Patch> {
  require graph.points.size <= 1 << 16
  claim all_describe_part(result, graph.points, first_point)

  var patches = List<Patch>(), drawing = List<Corners>()
  var firsts = List<u32>.filled(stretch, 0), corners = List<Corners>()
  for start in 0..graph.count by stretch {
    invariant all_describe_part(patches, graph.points, first_point)

    // Storing every edge avoids a branch that the processor couldn't predict.
    var count: Size = 0
    for pair in start / 2..min(start + stretch, graph.count) / 2 {
      (edge, back) = (u32(2 * pair), u32(2 * pair + 1))
      (out, home) = (graph.links[edge], graph.links[back])
      firsts[count] = edge
      count += Int((edge < min(home.previous, out.next ^ 1)) & (not is_unsettled[edge]))
      firsts[count] = back
      count += Int((back < min(out.previous, home.next ^ 1)) & (not is_unsettled[back]))
    }

    corners.clear()
    for first in firsts[..count] {
      if by_height_alone(graph, first) is some(sorted) {
        corners.push(sorted)
        continue
      }

      face = Face(graph, first, is_unsettled)
      sorted = face.corners(0) else panic("a u16 numbers a block's points")
      if face.draws_top_edge { drawing.push(sorted) } else { corners.push(sorted) }
    }

    patches.append(patch.pack(corners, graph.points, first_point, false))
  }

  patches + patch.pack(drawing, graph.points, first_point, true)
}

// Packs the faces that aren't packed yet, and adds their points to `points`.
pub fn pack_seams<I: Whole>(
  graph: Graph<I>,
  is_packed: [Bool],
  edit points: List<Point>,
) -> List<Patch> {
  claim (old points).is_prefix_of(points)
  claim all_describe(result, points)

  first_point = points.size
  points.extend(graph.points)

  parts = parallel.filled_by(graph.count.ceil_div(stretch), k => {
    pack_stretch(graph, is_packed, k * stretch, min((k + 1) * stretch, graph.count), first_point)
  })

  var patches = List<Patch>(), loose = List<Triangle>()
  prove every (packed, _) in parts { all_describe(packed, points) }
  for (packed, left_over) in take parts {
    patches.append(packed)
    loose.append(left_over)
  }

  patches + patch.pack_loose(loose, edit points)
}

// Also returns the triangles whose vertices are too far apart in the graph for a u16 to number.
fn pack_stretch<I: Whole>(
  graph: Graph<I>,
  is_packed: [Bool],
  start: Edge,
  end: Edge,
  first_point: Size,
) -> (List<Patch>, List<Triangle>) {
  claim every packed in result.0 {
    packed.describes(graph.points, packed.triangles.first_point - first_point)
  }

  window = max(graph.origin(start) - (1 << 15), 0)
  var others = List<Corners>(), drawing = List<Corners>(), loose = List<Triangle>()
  near = graph.points[window..]
  for edge in start..end {
    if is_packed[edge] | (not is_least(graph, edge)) { continue }

    // The outside never turns left.
    (a, b, c) = graph.corners(edge)
    if turn(a, b, c) <= 0 { continue }

    face = Face(graph, edge, is_packed)
    match face.corners(window) {
      some(corners) if face.draws_top_edge => drawing.push(corners)
      some(corners) => others.push(corners)
      none => loose.push(face.triangle(graph.points))
    }
  }

  first_near = first_point + window
  (patch.pack(others, near, first_near, false) + patch.pack(drawing, near, first_near, true), loose)
}

inline fn is_least<I: Whole>(graph: Graph<I>, edge: Edge) -> Bool {
  edge < min(graph.along_left(edge), graph.before_left(edge))
}

// A face's corners from lowest to highest, unless two of them are level.
inline fn by_height_alone(graph: Graph<u32>, edge: Edge) -> Corners? {
  proved require graph.points.size <= 1 << 16
  claim if result is some(corners) { corners.fit(graph.points, 0, false) }

  (a, b, c) = (graph.origin(edge), graph.target(edge), graph.target(graph.along_left(edge)))
  (key_a, key_b, key_c) = (height_key(graph, a), height_key(graph, b), height_key(graph, c))
  (lower, higher) = (min(key_a, key_b), max(key_a, key_b))
  (low, middle, high) = (min(lower, key_c), max(lower, min(higher, key_c)), max(higher, key_c))
  if low >> 16 == middle >> 16 or middle >> 16 == high >> 16 { return none }
  Corners { low: u16.wrap(low), middle: u16.wrap(middle), high: u16.wrap(high) }
}

inline fn height_key(graph: Graph<u32>, vertex: Vertex) -> Int {
  Int(graph.points[vertex].z) * 0x1_0000 + vertex
}

type Face { low: Vertex, middle: Vertex, high: Vertex, draws_top_edge: Bool }

// `is_apart` marks the faces that are packed at another time. None shares a ridge with this one.
fn Face.new<I: Whole>(graph: Graph<I>, first: Edge, is_apart: [Bool]) -> Face {
  claim max(result.low, max(result.middle, result.high)) < graph.points.size
  claim graph.points[result.low].z <= graph.points[result.middle].z <= graph.points[result.high].z
  claim if result.draws_top_edge { graph.points[result.middle].z == graph.points[result.high].z }

  // Each corner is the target of one side. Ties go by position, so that both triangles beside an
  // edge list its ends in the same order.
  var a = first, b = graph.along_left(first), c = graph.before_left(first)
  if is_lower(graph.end(b), graph.end(a)) { swap(edit a, edit b) }
  if is_lower(graph.end(c), graph.end(b)) { swap(edit b, edit c) }
  if is_lower(graph.end(b), graph.end(a)) { swap(edit a, edit b) }

  // Of two triangles that share a level top edge, the first draws it, so that a ridge is drawn
  // once.
  across = reversed(graph.before_left(a))
  draws_top_edge = graph.end(a).z < graph.end(b).z == graph.end(c).z
    and (is_apart[across] or not is_earlier_slope(graph, across, first))
  Face { low: graph.target(a), middle: graph.target(b), high: graph.target(c), draws_top_edge }
}

fn is_lower(a: Point, b: Point) -> Bool { (a.z, a.x, a.y) < (b.z, b.x, b.y) }

// Whether a triangle slopes down from the left of this level edge, and comes before another face.
fn is_earlier_slope<I: Whole>(graph: Graph<I>, edge: Edge, other: Edge) -> Bool {
  (a, b, c) = graph.corners(edge)
  c.z < a.z
    and turn(a, b, c) > 0
    and min(edge, min(graph.along_left(edge), graph.before_left(edge))) < other
}

// The corners, if a u16 can count them from `window`.
fn Face.corners(self, window: Vertex) -> Corners? {
  Corners {
    low: try u16.of(@low - window),
    middle: try u16.of(@middle - window),
    high: try u16.of(@high - window),
  }
}

fn Face.triangle(self, points: [Point]) -> Triangle {
  Triangle {
    low: points[@low],
    middle: points[@middle],
    high: points[@high],
    draws_top_edge: @draws_top_edge,
  }
}

// Triangulates four points without the branches of a merge, which the processor can't predict. Each
// test that a merge makes of them is the sign of one of five numbers, so it's enough to merge one
// set of points with each pattern of signs, and to copy its edges for the others.
import ../geometry { Point, squared_distance, turn }
import ./graph { Graph, Link, Vertex }

pub type Fours {
  shapes: List<Shape> = [],
  known: List<u16>,  // for each pattern, one more than the index of its shape, or 0
}

// A graph whose vertices and edges are counted from 0.
type Shape { links: [Link<u32>; 12], hull: [u32; 4], count: u32 }

pub fn Fours.new() -> Fours { Fours { known: List.filled(4 * 3.pow(5), 0) } }

// Does what adding two pairs of vertices from `start` and merging them would.
pub inline fn Fours.add(
  edit self,
  edit graph: Graph<u32>,
  start: Vertex,
  last: Vertex,
  first: Vertex,
) {
  points = graph.points[start..start + 4]
  pattern =
    4 * signs(points[0], points[1], points[2], points[3]) + 2 * (last - start) + (first - start - 2)
  if @known[pattern] == 0 {
    @shapes.push(Shape(points, last - start, first - start))
    @known[pattern] = u16(@shapes.size)
  }

  shape = @shapes[@known[pattern] - 1]
  (vertices, edges) = (u32(u16(start)), u32(graph.count))
  edit links = graph.links[edges..edges + 12]
  for k in 0..12 {
    Link { target, next, previous } = shape.links[k]
    links[k] = Link { target: vertices +% target, next: edges +% next, previous: edges +% previous }
  }

  edit hull = graph.hull[start..start + 4]
  for k in 0..4 { hull[k] = edges +% shape.hull[k] }

  graph.count += shape.count
}

fn Shape.new(points: [Point], last: Vertex, first: Vertex) -> Shape {
  var graph = Graph<u32>.new(4, 24)
  graph.points.copy_from(points)
  graph.add_smallest(0, 2)
  graph.add_smallest(2, 2)
  graph.merge(last, first)

  var shape = Shape { links: [graph.links[0]; 12], hull: [0; 4], count: u32(graph.count) }
  shape.links.copy_from(graph.links[..12])
  shape.hull.copy_from(graph.hull)
  shape
}

// The way that each three of the points turn, and whether d is in the others' circle, in base 3.
inline fn signs(a: Point, b: Point, c: Point, d: Point) -> Int {
  (without_a, without_b, without_c) = (turn(d, b, c), turn(d, c, a), turn(d, a, b))
  circle = i128(squared_distance(a, d)) * without_a
    + i128(squared_distance(b, d)) * without_b
    + i128(squared_distance(c, d)) * without_c

  turns = 27 * digit(without_a)
    + 9 * digit(without_b)
    + 3 * digit(without_c)
    + digit(without_a + without_b + without_c)
  3 * turns + digit(Int(circle >> 64) | Int(u64.wrap(circle) != 0))
}

inline fn digit(number: Int) -> Int { Int(number >= 0) + Int(number > 0) }

// The Delaunay triangulation. Blocks of points are triangulated on every core, and then merged.
import arrays
import parallel
import ./block
import ./geometry { Point, turn }
import ./graph { Graph, Link, Vertex }
import ./ordering { Axis, BlockSize }

// Returns each triangle's corners in anticlockwise order, or no triangles if the points are all on
// one line. No two points may have the same x and y.
pub fn triangulate(take points: List<Point>, block_size: BlockSize = 1 << 15) -> List<[Point; 3]> {
  if points.size < 3 { return [] }

  blocks = ordering.cut_into_blocks(edit points, block_size)
  graphs = parallel.map_parts(
    edit points,
    blocks.bounds,
    (_, edit part) => block.triangulate(part, blocks.axis),
  )

  var whole = Graph<u64>.new(points.size, 6 * points.size)
  join(edit whole, graphs, blocks.bounds, :eastward)

  var triangles = List<[Point; 3]>()
  for first in 0..whole.count {
    (second, third) = (whole.along_left(first), whole.before_left(first))
    if second < first or third < first { continue }  // Take each face once.

    // The outside never turns left.
    corners = arrays.map([third, first, second], edge => whole.points[whole.target(edge)])
    if turn(corners[0], corners[1], corners[2]) > 0 { triangles.push(corners) }
  }

  triangles
}

fn join(edit whole: Graph<u64>, graphs: [Graph<u32>], bounds: [Int], axis: Axis) {
  if graphs is [only] {
    (vertices, edges) = (u64(bounds[0]), u64(whole.count))
    whole.points[bounds[0]..bounds[1]].copy_from(only.points)
    for vertex, edge in only.hull { whole.hull[bounds[0] + vertex] = edges + edge }
    for Link { target, next, previous } in only.links[..only.count] {
      whole.links[whole.count] = Link {
        target: vertices + target,
        next: edges + next,
        previous: edges + previous,
      }

      whole.count += 1
    }

    return
  }

  half = graphs.size / 2
  join(edit whole, graphs[..half], bounds[..=half], axis.other())
  join(edit whole, graphs[half..], bounds[half..], axis.other())

  (start, middle, end) = (bounds[0], bounds[half], bounds[graphs.size])
  left = whole.points[start..middle].find_max_by(point => axis.rank(point))
    else panic("a half has points")
  right =
    whole.points[middle..end].find_min_by(point => axis.rank(point)) else panic("a half has points")
  whole.merge(start + left, middle + right)
}

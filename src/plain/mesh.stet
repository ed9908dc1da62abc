// The plain way to make triangles that are ready to slice, which the tests compare a Mesh with.
import ../geometry { Point }
import ../slicing/slicing { Triangle }
import ./delaunay

// No two points may have the same x and y.
pub fn triangles_of(points: [Point]) -> List<Triangle> {
  var triangles = List<Triangle>(), drawn = Set<(Point, Point)>()
  for corners in delaunay.triangulate(points) {
    (low, middle, high) = by_height(corners)

    // The first triangle to meet a level top edge draws it, so that a ridge is drawn once.
    has_level_top = low.z < middle.z == high.z
    draws_top_edge = has_level_top and drawn.add((middle, high))
    triangles.push(Triangle { low, middle, high, draws_top_edge })
  }

  triangles
}

// Ties go by position, so that both triangles beside an edge list its ends in the same order.
fn by_height(take corners: [Point; 3]) -> (Point, Point, Point) {
  corners.sort_by(point => (point.z, point.x, point.y))
  (corners[0], corners[1], corners[2])
}

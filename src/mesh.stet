// The ground as triangles that are ready to slice.
import ./delaunay
import ./geometry { Height, Point }
import ./levels { Interval, Levels }
import ./patch { Patch }
import ./slicing { Triangle }

pub type Mesh {
  pub readonly point_count: Size,
  pub readonly points: List<Point>,
  pub readonly patches: List<Patch>,
  pub readonly lowest: Height,
  pub readonly highest: Height,
}

pub type NoSurface {}

NoSurface is Shown {
  fn text(self) -> LogLine { "a surface needs three points that aren't on one line" }
}

// No two points may have the same x and y.
pub fn Mesh.new(points: [Point]) -> Mesh {
  var triangles = List<Triangle>(), drawn = Set<(Point, Point)>()
  for corners in delaunay.triangulate(points) {
    (low, middle, high) = by_height(corners)

    // The first triangle to meet a level top edge draws it, so that a ridge is drawn once.
    has_level_top = low.z < middle.z == high.z
    draws_top_edge = has_level_top and drawn.add((middle, high))
    triangles.push(Triangle { low, middle, high, draws_top_edge })
  }

  var corners = List<Point>()
  patches = patch.pack_loose(triangles, edit corners)
  lowest = patches.map(part => part.lowest).min() else fail NoSurface {}
  highest = patches.map(part => part.highest).max() else fail NoSurface {}
  Mesh { point_count: points.size, points: corners, patches, lowest, highest }
}

pub fn Mesh.triangle_count(self) -> Size { @patches.sum(part => Int(part.corners.size)) }

pub fn Mesh.levels(self, interval: Interval) -> Levels { Levels(@lowest, @highest, interval) }

// Ties go by position, so that both triangles beside an edge list its ends in the same order.
fn by_height(take corners: [Point; 3]) -> (Point, Point, Point) {
  corners.sort_by(point => (point.z, point.x, point.y))
  (corners[0], corners[1], corners[2])
}

// Helpers that several modules' tests share.
import ./geometry { Height, Point }
import ./patch { Patch }
import ./slicing { Triangle }

pub fn triangles(patches: [Patch], points: [Point]) -> List<Triangle> {
  patches.flat_map(
    patch => List.filled_by(patch.corners.size, index => patch.triangle(index, points))
  )
}

// A small triangle at x, whose corners have these heights.
pub fn triangle(x: u16, corners: [Height; 3], draws_top_edge: Bool = false) -> Triangle {
  heights = corners.sorted()
  Triangle {
    low: Point { x, y: 0, z: heights[0] },
    middle: Point { x: i32(x) + 1, y: 0, z: heights[1] },
    high: Point { x, y: 1, z: heights[2] },
    draws_top_edge,
  }
}

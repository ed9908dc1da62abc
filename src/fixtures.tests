// Helpers that several modules' tests share.
import ./cuts { Cuts, Run }
import ./geometry { Height, Point }
import ./patch { Patch }
import ./slicing { Segment, Triangle }

pub fn triangles(patches: [Patch], points: [Point]) -> List<Triangle> {
  patches.flat_map(
    patch => List.filled_by(
      patch.triangles.corners.size,
      index => patch.triangles.at(index, points),
    )
  )
}

// A small triangle at x, whose corners have these heights.
pub fn triangle(x: u16, corners: [Height; 3], draws_top_edge: Bool = false) -> Triangle {
  heights = corners.sorted()
  Triangle {
    low: Point { x, y: 0, z: heights[0] },
    middle: Point { x: i32(x) + 1, y: 0, z: heights[1] },
    high: Point { x, y: 1, z: heights[2] },
    draws_top_edge,
  }
}

// Works out every segment's ends, and sorts them.
pub fn segments(found: [Cuts], patches: [Patch], points: [Point]) -> List<Segment> {
  var all = List<Segment>()
  for index, cuts in found {
    for Run { level, start, end } in cuts.runs {
      for triangle in cuts.triangles[start..end] {
        all.push(
          patches[index].triangles.at(triangle, points).slice(level) else panic("it was cut")
        )
      }
    }
  }

  all.sorted()
}

// What the claims on the mesh and on the two methods come to, put together. Nothing here runs.
import ../geometry { Height }
import ../triangulating/mesh { Mesh }
import ./cuts { Cuts, are_exact }
import ./levels { Interval, Levels }
import ./naive
import ./patch { Patch }
import ./sweep

// The sweep gives naive slicing's segments, so a race between them never ends in a Disagreement.
pub proof fn methods_agree(patches: [Patch], levels: Levels) {
  spec sliced = naive.contours(patches, levels)
  spec swept = sweep.contours(patches, levels)
  claim sliced.size == swept.size
    and every index in 0..swept.size { sliced[index].is_same_as(swept[index]) }
}

// Whatever the spans and the levels are, a triangle is found once at each multiple of the interval
// where slicing its own points gives a segment, and at no other height.
pub proof fn found_are_slices(
  mesh: Mesh,
  interval: Interval,
  found: [Cuts],
  index: Size,
  triangle: u16,
  level: Height,
) {
  require are_exact(found, mesh.patches, mesh.levels(interval)), index < found.size

  spec triangles = mesh.patches[index].triangles
  spec times = found[index].at(level).count_of(triangle)
  claim if triangle >= triangles.corners.size { times == 0 }
  claim if triangles.at(triangle, mesh.points) returns own {
    times == Int(Int(level).floor_mod(interval) == 0 and own.slice(level) is not none)
  }

  patch.cuts_are_slices(mesh.patches[index], mesh.points, triangle, level)
}

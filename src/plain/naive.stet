// Naive slicing at its plainest, which the plain sweep is proved against.
must only panic explicitly

import ../geometry { Height }
import ../slicing/levels { Levels }
import ../slicing/slicing { Segment, Triangle }

// Slices every triangle at every level.
pub fn contours(triangles: [Triangle], levels: Levels) -> List<Segment> {
  claim result == all_segments(triangles, levels.heights)

  var segments = List<Segment>()
  for level in levels.heights { add_slices(edit segments, triangles, level) }

  segments
}

pub fn add_slices(edit segments: List<Segment>, triangles: [Triangle], level: Height) {
  claim segments == old segments + segments_at(triangles, level)

  for triangle in triangles {
    if triangle.slice(level) is some(segment) { segments.push(segment) }
  }
}

pub spec fn all_segments(triangles: [Triangle], heights: [Height]) -> [Segment] {
  heights.flat_map(level => segments_at(triangles, level))
}

// Each triangle contributes one segment or none.
pub spec fn segments_at(triangles: [Triangle], level: Height) -> [Segment] {
  triangles.filter_map(triangle => triangle.slice(level))
}

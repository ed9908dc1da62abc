// The lemmas behind the sweep's claims.
part of sweep

// Adding the triangles that the level has reached, and dropping those that it has passed, leaves
// the ones that span it.
proof fn rising_keeps_the_spanning(
  triangles: [Triangle],
  reached: Int,
  end: Int,
  before: Height,
  level: Height,
) {
  require before <= level, reached <= end
  require is_split_at(triangles, reached, before), is_split_at(triangles, end, level)
  claim (spanning(triangles, before) + triangles[reached..end]).filter(
    triangle => level <= triangle.high.z
  ) == spanning(triangles, level)

  prove every n in 0..triangles.size + 1 {
    (spanning(triangles[..n], before) + triangles[min(reached, n)..min(end, n)]).filter(
      triangle => level <= triangle.high.z
    ) == spanning(triangles[..n], level)
  }
}

proof fn others_add_nothing(triangles: [Triangle], level: Height) {
  claim segments_at(spanning(triangles, level), level) == segments_at(triangles, level)
}

// Leaving out the triangles that no level crosses changes no level's active set, and so no segment.
proof fn uncrossed_add_nothing(triangles: [Triangle], levels: Levels) {
  spec crossed = triangles.filter(triangle => is_crossed(triangle, levels.interval))
  claim every level in levels.heights { spanning(crossed, level) == spanning(triangles, level) }
  claim all_segments(crossed, levels.heights) == all_segments(triangles, levels.heights)

  prove every level in levels.heights {
    spanning(crossed, level) == spanning(triangles, level)
      and segments_at(crossed, level) == segments_at(triangles, level)
  } by {
    spanning_are_crossed(triangles, levels.interval, level)

    // In both lists, only the spanning triangles give segments.
    others_add_nothing(crossed, level)
    others_add_nothing(triangles, level)
  }
}

proof fn spanning_are_crossed(triangles: [Triangle], interval: Interval, level: Height) {
  require Int(level).floor_mod(interval) == 0
  claim spanning(triangles.filter(triangle => is_crossed(triangle, interval)), level)
    == spanning(triangles, level)
}

// Reordering the triangles only reorders their segments.
proof fn order_is_ignored(a: [Triangle], b: [Triangle], heights: [Height]) {
  require is_permutation(a, b)
  claim is_permutation(all_segments(a, heights), all_segments(b, heights))
  decreases heights.size

  if heights.last() is some(level) {
    lower = heights[..heights.size - 1]
    order_is_ignored(a, b, lower)
    order_is_ignored_at(a, b, level)
  }
}

proof fn order_is_ignored_at(a: [Triangle], b: [Triangle], level: Height) {
  require is_permutation(a, b)
  claim is_permutation(segments_at(a, level), segments_at(b, level))

  prove every segment: Segment {
    segments_at(a, level).count_of(segment) == segments_at(b, level).count_of(segment)
  } by {
    // Each count is the number of triangles that give this segment, which no order changes.
    count_sources(a, level, segment)
    count_sources(b, level, segment)
  }
}

proof fn count_sources(triangles: [Triangle], level: Height, segment: Segment) {
  claim segments_at(triangles, level).count_of(segment)
    == triangles.count(triangle => triangle.slice(level) == segment)
}

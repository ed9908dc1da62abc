// The sweep at its plainest, over one list of triangles.
must only panic explicitly

import ../geometry { Height, max_height }
import ../slicing/levels { Interval, Levels }
import ../slicing/slicing { Segment, Triangle }
import ./naive { all_segments, segments_at }

part proofs/sweep

// Within a level, the segments come in another order than naive slicing's.
pub fn contours(triangles: [Triangle], levels: Levels) -> List<Segment> {
  claim is_permutation(result, all_segments(triangles, levels.heights))

  // The sort is most of the work, and a triangle that lies between two levels is never active.
  var crossed = triangles.filter(triangle => is_crossed(triangle, levels.interval))
  proof uncrossed_add_nothing(triangles, levels)

  spec unsorted = crossed
  crossed.sort_by_int(triangle => triangle.low.z)
  proof order_is_ignored(crossed, unsorted, levels.heights)
  sweep_sorted(crossed, levels)
}

// Whether the triangle spans any multiple of the interval.
fn is_crossed(triangle: Triangle, interval: Interval) -> Bool {
  claim every level: Height {
    if Int(level).floor_mod(interval) == 0 and triangle.spans(level) { result }
  }

  Int(triangle.high.z).floor_mod(interval) < Int(triangle.high.z) - triangle.low.z
}

fn sweep_sorted(triangles: [Triangle], levels: Levels) -> List<Segment> {
  proved require is_lowest_first(triangles)
  claim same as naive.contours
  claim result == all_segments(triangles, levels.heights)

  var front = Front {}, segments = List<Segment>()
  for done, level in levels.heights {
    // After each level, the sweep has written just what naive slicing has.
    invariant segments == naive.contours.after(done).segments

    // The active set is right for the last level, so it only needs the changes since then.
    invariant front.follows(triangles)

    front.rise_to(level, triangles)
    proof others_add_nothing(triangles, level)
    naive.add_slices(edit segments, front.active, level)
  }

  segments
}

// The state of a sweep over triangles that are sorted by their lowest vertex.
type Front {
  level: Height = -max_height,
  reached: Size = 0,  // how many of the triangles start below the level
  active: List<Triangle> = [],
}

fn Front.rise_to(edit self, level: Height, triangles: [Triangle]) {
  proved require is_lowest_first(triangles), @follows(triangles), @level <= level
  claim @follows(triangles) and @level == level

  // The active set is exactly the triangles whose height range spans the level.
  claim @active == triangles.filter(triangle => triangle.low.z < level <= triangle.high.z)

  var end = @reached
  while end < triangles.size and triangles[end].low.z < level { end += 1 }

  @active.extend(triangles[@reached..end])
  @active.retain(triangle => level <= triangle.high.z)
  proof rising_keeps_the_spanning(triangles, @reached, end, @level, level)
  (@level, @reached) = (level, end)
}

spec fn Front.follows(self, triangles: [Triangle]) -> Bool {
  is_split_at(triangles, @reached, @level) and @active == spanning(triangles, @level)
}

spec fn is_split_at(triangles: [Triangle], reached: Int, level: Height) -> Bool {
  0 <= reached <= triangles.size
    and every i in 0..triangles.size { (triangles[i].low.z < level) == (i < reached) }
}

spec fn spanning(triangles: [Triangle], level: Height) -> [Triangle] {
  triangles.filter(triangle => triangle.low.z < level <= triangle.high.z)
}

spec fn is_lowest_first(triangles: [Triangle]) -> Bool {
  triangles.sorted((a, b) => a.low.z < b.low.z)
}

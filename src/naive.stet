// Extracts contours by slicing every triangle at every level. To be a fair rival to the sweep, it
// must never pass over a patch, a triangle or a level because of what it knows of their heights.
import masks
import parallel
import cpu/simd512
import ./cuts { Cuts }
import ./levels { Levels }
import ./patch { Patch, Spans, group_size, max_size }
import ./picked { Picked }
import ./whole { Lane }

// Returns the segments in each patch.
pub fn contours(patches: [Patch], levels: Levels) -> List<Cuts> {
  parallel.map(patches, patch => match patch.spans {
    :narrow(spans) => slice_all(patch, spans, levels)
    :wide(spans) => slice_all(patch, spans, levels)
  })
}

simd fn slice_all<L: Lane>(patch: Patch, spans: Spans<L>, levels: Levels) -> Cuts {
  simd512.enable()

  // How many heights give each triangle a segment, counting up from just above its lowest vertex.
  var reaches = spans.rises
  if not patch.triangles.draws_top_edges {
    for edit reach in reaches {
      reach = if reach == 0 { 0 } else { reach.wrapping_minus(L.of(1)) }
    }
  }

  // Heights are compared by their leading 8 bits first, since a vector holds most of those.
  shift = max(u64(patch.highest - patch.lowest + 1).bit_width() - 8, 0)
  lows = spans.lows[..reaches.size]
  var rough_lows = [u8(0); max_size], rough_reaches = [u8(0); max_size]
  for at, low in lows {
    rough_lows[at] = u8.wrap(low.int() >> shift)
    rough_reaches[at] = u8.wrap((low.int() + reaches[at].int()) >> shift) -% rough_lows[at]
  }

  var cuts = Cuts(), picked = Picked(lows.size), near_groups = [u8(0); max_size / group_size]
  for done, level in levels.heights {
    invariant every run in cuts.runs { done > 0 and run.level <= levels.heights[done - 1] }

    // A level that doesn't fit in a lane misses every triangle, and so does the greatest that does.
    below = Int(level) - 1 - patch.lowest
    probe = if 0 <= below <= L.most().int() { L.of(below) } else { L.most() }
    rough_probe = u8(min(probe.int() >> shift, 255))

    // Every group is stored and only the near ones are kept, which needs no branch.
    var near_count: Size = 0
    for group in 0..lows.size / group_size {
      at = group * group_size
      near = masks.bitmask_x64(k => rough_probe -% rough_lows[at + k] <= rough_reaches[at + k])
      near_groups[near_count] = u8(group)
      near_count += Int(near != 0)
    }

    picked.clear()
    for group in near_groups[..near_count] {
      at = Int(group) * group_size
      (group_lows, group_reaches) = (lows[at..at + group_size], reaches[at..at + group_size])
      picked.add(at, masks.bitmask_x64(k => probe.wrapping_minus(group_lows[k]) < group_reaches[k]))
    }

    cuts.add_level(level, picked.triangles[..picked.size])
  }

  cuts
}

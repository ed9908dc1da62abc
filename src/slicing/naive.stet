// Extracts contours by slicing every triangle at every level. To be a fair rival to the sweep, it
// must never pass over a patch, a triangle or a level because of what it knows of their heights.
must only panic explicitly

import masks
import parallel
import cpu/simd512
import ../integer_widths { Lane }
import ./cuts { Cuts, are_cut_at, are_exact }
import ./levels { Levels }
import ./patch { Patch, Spans, group_size, max_size }
import ./picked_triangles { Picked }

part proofs/naive

// Returns the segments in each patch.
pub fn contours(patches: [Patch], levels: Levels) -> List<Cuts> {
  claim are_exact(result, patches, levels)
  claim never panics

  parallel.map(patches, patch => slice_patch(patch, levels))
}

fn slice_patch(patch: Patch, levels: Levels) -> Cuts {
  claim result.is_exact(patch, levels.heights)

  // No level is passed over, even one that's outside the patch's heights.
  claim Rough.find_near.calls.size == levels.heights.size

  match patch.spans {
    :narrow(spans) => slice_all(patch, spans, levels)
    :wide(spans) => slice_all(patch, spans, levels)
  }
}

simd fn slice_all<L: Lane>(patch: Patch, spans: Spans<L>, levels: Levels) -> Cuts {
  proved require patch.has_spans(spans)
  claim result.is_exact(patch, levels.heights)
  claim Rough.find_near.calls.size == levels.heights.size
  claim before Rough.find_near(_, _, group_count, _) { group_count * group_size == spans.lows.size }

  simd512.enable()

  reaches = reaches_of(spans, patch.triangles.draws_top_edges)
  lows = spans.lows[..reaches.size]
  rough = Rough(lows, reaches, patch.highest - patch.lowest)

  var cuts = Cuts(), picked = Picked(lows.size), near_groups = [u8(0); max_groups]
  for done, level in levels.heights {
    invariant cuts.is_exact(patch, levels.heights[..done])
    invariant every run in cuts.runs { done > 0 and run.level <= levels.heights[done - 1] }

    // A level that doesn't fit in a lane misses every triangle, and so does the greatest that does.
    below = Int(level) - 1 - patch.lowest
    probe = if 0 <= below <= L.most().int() { L.of(below) } else { L.most() }
    prove every triangle: u16 {
      is_hit(lows, reaches, triangle, probe.int()) == patch.is_cut(triangle, level)
    }

    near_count = rough.find_near(edit near_groups, lows.size / group_size, probe.int())
    pick_hits(edit picked, near_groups[..near_count], lows, reaches, probe)
    prove are_cut_at(picked.items(), patch, level)
    cuts.add_level(level, picked.triangles[..picked.size])
  }

  cuts
}

// How many heights give each triangle a segment, counting up from just above its lowest vertex.
inline fn reaches_of<L: Lane>(spans: Spans<L>, draws_top_edges: Bool) -> List<L> {
  claim result.size == spans.rises.size
  claim every at, reach in result {
    reach.int() == max(spans.rises[at].int() - Int(not draws_top_edges), 0)
  }

  var reaches = spans.rises
  if not draws_top_edges {
    for edit reach in reaches {
      reach = if reach == 0 { 0 } else { reach.wrapping_minus(L.of(1)) }
    }
  }

  reaches
}

// A probe is 1 mm below its level, and is measured from the patch's lowest height.
spec fn is_hit<L: Lane>(lows: [L], reaches: [L], triangle: Int, probe: Int) -> Bool {
  0 <= triangle < min(lows.size, reaches.size)
    and lows[triangle].int() <= probe < lows[triangle].int() + reaches[triangle].int()
}

// Heights are compared by their leading 8 bits first, since a vector holds most of those.
type Rough { shift: Int where 0 <= it <= 32, lows: [u8; max_size], reaches: [u8; max_size] }

const max_groups = max_size / group_size

inline fn Rough.new<L: Lane>(lows: [L], reaches: [L], relief: Int) -> Rough {
  require lows.size == reaches.size <= max_size, 0 <= relief <= u32.max_value()
  proved require end_by(lows, reaches, relief)

  // The rough test never misses a triangle that the exact one would hit.
  claim every triangle: u16 {
    every probe: u32 {
      if is_hit(lows, reaches, triangle, probe) { result.is_near(triangle, probe) }
    }
  }

  // The loop isn't vectorized if it writes to a record's fields.
  shift = max(u64(relief + 1).bit_width() - 8, 0)
  var rough_lows = [u8(0); max_size], rough_reaches = [u8(0); max_size]
  for at, low in lows {
    rough_lows[at] = u8.wrap(low.int() >> shift)
    rough_reaches[at] = u8.wrap((low.int() + reaches[at].int()) >> shift) -% rough_lows[at]
  }

  rough = Rough { shift, lows: rough_lows, reaches: rough_reaches }
  prove relief >> shift <= 255
  prove every triangle: u16 {
    every probe: u32 {
      if is_hit(lows, reaches, triangle, probe) { rough.is_near(triangle, probe) }
    }
  } by {
    shifting_keeps_order(lows[triangle].int(), probe, shift)
    shifting_keeps_order(lows[triangle].int() + reaches[triangle].int(), relief, shift)
  }

  rough
}

spec fn Rough.is_near(self, triangle: Int, probe: u32) -> Bool {
  0 <= triangle < max_size
    and u8(min(Int(probe) >> @shift, 255)) -% @lows[triangle] <= @reaches[triangle]
}

// Lists the groups that pass the rough test, and returns how many there are.
inline fn Rough.find_near(
  self,
  edit groups: [u8; max_groups],
  group_count: Size,
  probe: Int,
) -> Size {
  require group_count <= max_groups, 0 <= probe <= u32.max_value()
  claim result <= group_count and are_rising(groups[..result], group_count)
  claim every triangle in 0..group_count * group_size {
    if @is_near(triangle, u32(probe)) { groups[..result].has(u8(triangle / group_size)) }
  }

  // No group is passed over.
  claim Rough.test_group.calls.size == group_count

  rough_probe = u8(min(probe >> @shift, 255))

  // Every group is stored and only the near ones are kept, which needs no branch.
  var count: Size = 0
  for group in 0..group_count {
    invariant count <= group and are_rising(groups[..count], group)

    near = @test_group(group, rough_probe)
    groups[count] = u8(group)
    count += Int(near != 0)
  }

  count
}

// A bit for each of a group's triangles, which is set if it passes the rough test.
inline fn Rough.test_group(self, group: Size, rough_probe: u8) -> u64 {
  require group < max_groups

  at = group * group_size
  masks.bitmask_x64(k => rough_probe -% @lows[at + k] <= @reaches[at + k])
}

inline fn pick_hits<L: Lane>(edit picked: Picked, groups: [u8], lows: [L], reaches: [L], probe: L) {
  proved require lows.size <= max_size, picked.triangles.size == lows.size + 64
  proved require end_by(lows, reaches, L.most().int()), are_rising(groups, lows.size / group_size)
  claim picked.triangles.size == old picked.triangles.size
  claim every triangle: u16 {
    picked.items().count_of(triangle)
      == Int(is_hit(lows, reaches, triangle, probe.int()) and groups.has(u8(triangle / group_size)))
  }

  picked.clear()
  for done, group in groups {
    invariant picked.size <= if done == 0 { 0 } else { (Int(groups[done - 1]) + 1) * group_size }

    at = Int(group) * group_size
    (group_lows, group_reaches) = (lows[at..at + group_size], reaches[at..at + group_size])
    hits = masks.bitmask_x64(k => probe.wrapping_minus(group_lows[k]) < group_reaches[k])
    picked.add(at, hits)
  }
}

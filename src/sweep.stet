// Extracts contours by raising a level through each patch's triangles, which are sorted by their
// lowest vertex, and slicing only those that span it.
import masks
import parallel
import cpu/simd512
import ./cuts { Cuts }
import ./levels { Interval, Levels }
import ./patch { Patch, Spans, group_size, max_size }
import ./picked { Picked }
import ./whole { Lane, SortKey }

// Returns each patch's segments. Within a level, they're in another order than naive slicing's.
pub fn contours(patches: [Patch], levels: Levels) -> List<Cuts> {
  parallel.map(patches, patch => match patch.spans {
    :narrow(spans) => sweep_patch(patch, spans, levels)
    :wide(spans) => sweep_patch(patch, spans, levels)
  })
}

simd fn sweep_patch<L: Lane>(patch: Patch, spans: Spans<L>, levels: Levels) -> Cuts {
  simd512.enable()

  first = levels.heights.partition_point(level => level <= patch.lowest)
  end = levels.heights.partition_point(level => level <= patch.highest)
  if first == end { return Cuts() }

  var front = front_of(spans, levels.heights[first] - patch.lowest, levels.interval)
  var cuts = Cuts(front.lows.size + front.lows.size / 4)
  var found = List<u16>.filled(front.lows.size, 0)
  for index in first..end {
    invariant every run in cuts.runs { index > 0 and run.level <= levels.heights[index - 1] }

    level = levels.heights[index]
    front.rise_to(key<L.Key>(level - patch.lowest, 0))

    // At a triangle's very top there's only a segment if it has an edge to draw.
    least = key<L.Key>(level - patch.lowest + Int(not patch.triangles.draws_top_edges), 0)
    var size: Size = 0
    for top in front.active {
      found[size] = triangle_of(top)
      size += Int(least <= top)
    }

    cuts.add_level(level, found[..size])
  }

  cuts
}

// A height above the patch's lowest and a triangle's index, as one number that's ordered by height.
inline fn key<K: SortKey>(height: Int, triangle: Int) -> K { K.of(height * max_size + triangle) }
inline fn triangle_of<K: SortKey>(key: K) -> u16 { u16(key.int() & (max_size - 1)) }

// The state of a sweep. Each of its lists holds keys.
type Front<K> {
  lows: List<K>,         // each triangle's lowest vertex, in order
  highs: List<K>,        // the same triangles' highest
  level: K,              // the least key at the level
  reached: Size = 0,     // how many of them start below the level
  active: List<K> = [],  // the highest vertex of each that spans the level
}

// The sort is most of the work, so it leaves out the triangles that lie between two levels.
inline fn front_of<L: Lane>(spans: Spans<L>, level: Int, interval: Interval) -> Front<L.Key> {
  crossed = crossed_of(spans, level, interval)
  var lows = List<L.Key>.filled(crossed.size, 0), highs = List<L.Key>.filled(crossed.size, 0)
  for index, triangle in crossed.triangles[..lows.size] {
    lows[index] = key<L.Key>(spans.lows[triangle].int(), triangle)
  }

  L.Key.sort(edit lows)
  for index, low in lows {
    highs[index] = low + key<L.Key>(spans.rises[triangle_of(low)].int(), 0)
  }

  Front { lows, highs, level: L.Key.of(0) }
}

// The triangles that span `level`, or another height that's a whole number of intervals from it.
inline fn crossed_of<L: Lane>(spans: Spans<L>, level: Int, interval: Interval) -> Picked {
  // An interval too large for a lane puts one level in the patch, as does the largest that fits.
  step = min(interval, L.most().int())
  (spacing, inverse, phase) = (L.of(step), L.of(L.most().int() / step), L.of(level % step))

  var crossed = Picked(spans.lows.size), at: Size = 0
  while at + group_size <= spans.lows.size {
    mask = masks.bitmask_x64(k => {
      rise = spans.rises[at + k]
      top = remainder(spans.lows[at + k].wrapping_plus(rise), spacing, inverse)
      past_level = top.wrapping_minus(phase)
      (if top < phase { past_level.wrapping_plus(spacing) } else { past_level }) < rise
    })

    crossed.add(at, mask)
    at += group_size
  }

  crossed
}

// Vectors can't divide, but multiplying by the inverse gives a quotient that's at most 1 too small.
inline fn remainder<L: Lane>(number: L, divisor: L, inverse: L) -> L {
  rest = number.wrapping_minus(number.high_times(inverse).wrapping_times(divisor))
  if rest < divisor { rest } else { rest.wrapping_minus(divisor) }
}

// Moves up to the level whose least key is `least`.
inline fn Front.rise_to<K: SortKey>(edit self, least: K) {
  require @reached <= @lows.size == @highs.size

  // The active set is exactly the triangles whose height range spans the level.
  tested claim if old @is_up_to_date() and old @level <= least { @is_up_to_date() }
  claim @level == least

  end = @reached + @lows[@reached..].partition_point(low => low < least)
  @active.extend(@highs[@reached..end])
  (@level, @reached) = (least, end)

  // Storing every triangle avoids a branch that the processor couldn't predict.
  var kept: Size = 0
  for at in 0..@active.size {
    top = @active[at]
    @active[kept] = top
    kept += Int(least <= top)
  }

  @active.truncate(kept)
}

spec fn Front.is_up_to_date<K: SortKey>(self) -> Bool {
  @reached <= @lows.size == @highs.size
    and @lows.is_sorted()
    and every i in 0..@lows.size { (@lows[i] < @level) == (i < @reached) }
    and @active == @highs[..@reached].filter(high => @level <= high)
}

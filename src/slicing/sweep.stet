// Extracts contours by raising a level through each patch's triangles, which are sorted by their
// lowest vertex, and slicing only those that span it.
must only panic explicitly

import masks
import parallel
import cpu/simd512
import ../integer_widths { Lane, SortKey }
import ./cuts { Cuts, are_cut_at, are_exact }
import ./levels { Interval, Levels }
import ./patch { Patch, Spans, group_size, max_size }
import ./picked_triangles { Picked }

part proofs/sweep

// Returns each patch's segments. Within a level, they're in another order than naive slicing's.
pub fn contours(patches: [Patch], levels: Levels) -> List<Cuts> {
  claim are_exact(result, patches, levels)
  claim never panics

  parallel.map(patches, patch => sweep_patch(patch, levels))
}

fn sweep_patch(patch: Patch, levels: Levels) -> Cuts {
  claim result.is_exact(patch, levels.heights)

  match patch.spans {
    :narrow(spans) => sweep_spans(patch, spans, levels)
    :wide(spans) => sweep_spans(patch, spans, levels)
  }
}

simd fn sweep_spans<L: Lane>(patch: Patch, spans: Spans<L>, levels: Levels) -> Cuts {
  proved require patch.has_spans(spans)
  claim result.is_exact(patch, levels.heights)

  simd512.enable()

  inside = levels.between(patch.lowest, patch.highest)
  if inside.is_empty() { return Cuts() }

  var front = front_of(spans, inside[0] - patch.lowest, levels.interval)
  var cuts = Cuts(front.lows.size + front.lows.size / 4)
  var found = List<u16>.filled(front.lows.size, 0)
  for done, level in inside {
    invariant cuts.is_exact(patch, inside[..done]) and cuts.triangles.size <= done * max_size
    invariant front.height == if done == 0 { 0 } else { inside[done - 1] - patch.lowest }

    height = level - patch.lowest
    front.rise_to(height)

    // At a triangle's very top there's only a segment if it has an edge to draw.
    least_top = height + Int(not patch.triangles.draws_top_edges)
    size = list_reaching(edit found, front.active, least_top)
    proof reaching_go_by_height(front.active, spans, least_top)
    prove are_cut_at(found[..size], patch, level)
    cuts.add_level(level, found[..size])
  }

  cuts
}

// Lists the triangles whose tops are at least this high, and returns how many there are.
inline fn list_reaching<K: SortKey>(edit found: [u16], tops: [K], height: Int) -> Size {
  proved require tops.size <= found.size, every top in tops { top.exact() <= Int.max_value() }
  claim result <= tops.size
  claim every triangle: u16 {
    found[..result].count_of(triangle) == times_in(not_below(tops, height), triangle)
  }

  least = key<K>(height, 0)
  var size: Size = 0
  for done, top in tops {
    invariant size <= done and size == not_below(tops[..done], height).size
    invariant every at, kept in not_below(tops[..done], height) {
      kept.exact() % max_size == found[at]
    }

    found[size] = triangle_of(top)
    size += Int(least <= top)
  }

  proof keys_name_triangles(not_below(tops, height), found[..size])
  size
}

// A height above the patch's lowest and a triangle's index, as one number that's ordered by height.
inline fn key<K: SortKey>(height: Int, triangle: Int) -> K { K.of(height * max_size + triangle) }
inline fn triangle_of<K: SortKey>(key: K) -> u16 { u16(key.int() & (max_size - 1)) }

// How many of the keys are this triangle's.
spec fn times_in<K: SortKey>(keys: [K], triangle: Int) -> Int {
  keys.count(key => key.exact() % max_size == triangle)
}

// The state of a sweep. Each of its lists holds keys.
type Front<L: Lane> {
  spans: ProofOnly<Spans<L>>,
  lows: List<L.Key>,         // each triangle's lowest vertex, in order
  highs: List<L.Key>,        // the same triangles' highest
  height: Int = 0,           // of the level, above the patch's lowest
  reached: Size = 0,         // how many of them start below the level
  active: List<L.Key> = [],  // the highest vertex of each that spans the level
}
  claim @active.size <= @reached <= @lows.size <= max_size
  claim are_keys_of(@lows, @highs, @spans)
  claim every at, low in @lows { (low.exact() < @height * max_size) == (at < @reached) }
  claim @active == @highs[..@reached].filter(high => @height * max_size <= high.exact())

// No triangle that spans this height was left out of the sort.
spec fn Front.covers<L: Lane>(self, height: Int) -> Bool {
  every triangle: u16 {
    if @spans.is_spanning(triangle, height) { times_in(@lows, triangle) == 1 }
  }
}

// The sort is most of the work, so it leaves out the triangles that lie between two levels.
inline fn front_of<L: Lane>(spans: Spans<L>, level: Int, interval: Interval) -> Front<L> {
  proved require spans.is_within(L.most().int()), 1 <= level <= L.most().int()
  claim result.spans == spans and result.height == 0
  claim every height: u32 {
    if is_level(height, level, interval) { result.covers(height) }
  }

  crossed = crossed_of(spans, level, interval)
  lows = sorted_lows(spans, crossed.triangles[..crossed.size])
  var highs = List<L.Key>.filled(lows.size, 0)
  for index, low in lows {
    highs[index] = low + key<L.Key>(spans.rises[triangle_of(low)].int(), 0)
  }

  Front { spans: proof_only(spans), lows, highs }
}

inline fn sorted_lows<L: Lane>(spans: Spans<L>, triangles: [u16]) -> List<L.Key> {
  proved require every triangle in triangles { triangle < spans.lows.size }
  claim result.size == triangles.size and are_low_keys(result, spans)
  claim every triangle: u16 { times_in(result, triangle) == triangles.count_of(triangle) }

  var lows = List<L.Key>.filled(triangles.size, 0)
  for index, triangle in triangles {
    invariant every at in 0..index { lows[at].exact() == low_key(spans, triangles[at]) }

    lows[index] = key<L.Key>(spans.lows[triangle].int(), triangle)
  }

  proof keys_name_triangles(lows, triangles)
  L.Key.sort(edit lows)
  lows
}

// The triangles that span `level`, or another height that's a whole number of intervals from it.
inline fn crossed_of<L: Lane>(spans: Spans<L>, level: Int, interval: Interval) -> Picked {
  proved require spans.is_within(L.most().int()), 1 <= level <= L.most().int()
  claim result.size <= spans.lows.size
  claim every triangle: u16 {
    result.items().count_of(triangle) <= Int(triangle < spans.lows.size)
  }

  claim every height: u32 {
    every triangle: u16 {
      if is_level(height, level, interval) and spans.is_spanning(triangle, height) {
        result.items().count_of(triangle) == 1
      }
    }
  }

  // An interval too large for a lane puts one level in the patch, as does the largest that fits.
  step = min(interval, L.most().int())
  (spacing, inverse, phase) = (L.of(step), L.of(L.most().int() / step), L.of(level % step))

  var crossed = Picked(spans.lows.size), at: Size = 0
  while at + group_size <= spans.lows.size {
    invariant at % group_size == 0 and crossed.size <= at <= spans.lows.size
    invariant every triangle: u16 {
      crossed.items().count_of(triangle)
        == Int(triangle < at and is_crossed(spans, triangle, level, step))
    }

    mask = masks.bitmask_x64(k => {
      rise = spans.rises[at + k]
      past_level(spans.lows[at + k].wrapping_plus(rise), spacing, inverse, phase) < rise
    })

    crossed.add(at, mask)
    at += group_size
  }

  proof spanning_are_crossed(spans, level, interval)
  crossed
}

spec fn is_level(height: Int, level: Int, interval: Interval) -> Bool {
  (height - level).floor_mod(interval) == 0
}

// How far a height is above the nearest level that isn't above it.
inline fn past_level<L: Lane>(height: L, spacing: L, inverse: L, phase: L) -> L {
  proved require phase.int() < spacing.int(), inverse.int() == L.most().int() / spacing.int()
  claim result.int() == above_phase(height.int(), phase.int(), spacing.int())

  rest = remainder(height, spacing, inverse)
  past = rest.wrapping_minus(phase)
  if rest < phase { past.wrapping_plus(spacing) } else { past }
}

// Vectors can't divide, but multiplying by the inverse gives a quotient that's at most 1 too small.
inline fn remainder<L: Lane>(number: L, divisor: L, inverse: L) -> L {
  proved require divisor.int() >= 1, inverse.int() == L.most().int() / divisor.int()
  claim result.int() == number.int() % divisor.int()

  quotient = number.high_times(inverse)
  proof quotient_is_close(number.int(), divisor.int(), L.most().int(), quotient.int())
  rest = number.wrapping_minus(quotient.wrapping_times(divisor))
  if rest < divisor { rest } else { rest.wrapping_minus(divisor) }
}

// Moves up to the level that's this far above the patch's lowest height.
inline fn Front.rise_to<L: Lane>(edit self, height: Int) {
  proved require @height <= height <= L.most().int(), 0 <= height, @covers(height)
  claim @height == height and @lows == old @lows and @spans == old @spans

  // The active set is exactly the triangles whose height range spans the level, each of them once.
  claim every triangle: u16 {
    times_in(@active, triangle) == Int(@spans.is_spanning(triangle, height))
  }

  claim every top in @active { top.exact() == high_key(@spans, top.exact() % max_size) }

  least = key<L.Key>(height, 0)
  end = @reached + @lows[@reached..].partition_point(low => low < least)
  prove every at, low in @lows { (low.exact() < height * max_size) == (at < end) }
  @active.extend(@highs[@reached..end])
  drop_below(edit @active, least)
  proof rising_keeps_the_spanning(@highs, @reached, end, @height, height)
  (@height, @reached) = (height, end)
  proof active_are_spanning(@lows, @highs, @spans, end, height)
}

// Storing every key avoids a branch that the processor couldn't predict.
inline fn drop_below<K: SortKey>(edit keys: List<K>, least: K) {
  claim keys == (old keys).filter(key => least <= key)

  var kept: Size = 0
  for at in 0..keys.size {
    invariant keys[..kept] == (old keys)[..at].filter(key => least <= key)
    invariant every later in at..keys.size { keys[later] == (old keys)[later] }

    top = keys[at]
    keys[kept] = top
    kept += Int(least <= top)
  }

  keys.truncate(kept)
}

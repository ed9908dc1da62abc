// The lemmas behind the sweep's claims.
part of sweep

spec fn above_phase(height: Int, phase: Int, step: Int) -> Int {
  if step < 1 { return 0 }
  if height % step < phase { height % step - phase + step } else { height % step - phase }
}

// The nearest level that isn't above the triangle's top is above its bottom.
spec fn is_crossed<L: Lane>(spans: Spans<L>, triangle: Int, level: Int, step: Int) -> Bool {
  step >= 1
    and above_phase(spans.high(triangle), level % step, step)
      < spans.high(triangle) - spans.low(triangle)
}

proof fn spanning_are_crossed<L: Lane>(spans: Spans<L>, level: Int, interval: Interval) {
  require spans.is_within(L.most().int()), 1 <= level <= L.most().int()

  spec step = min(interval, L.most().int())
  claim every height: u32 {
    every triangle: u16 {
      if is_level(height, level, interval) and spans.is_spanning(triangle, height) {
        is_crossed(spans, triangle, level, step)
      }
    }
  } by {
    prove height % step == level % step by { same_phase(height, level, interval, L.most().int()) }
  }
}

proof fn same_phase(height: Int, level: Int, interval: Interval, most: Int) {
  require 1 <= height <= most, 1 <= level <= most, is_level(height, level, interval)
  claim height % min(interval, most) == level % min(interval, most)

  // An interval that's too large for a lane leaves room for only one level.
  if interval > most { prove height == level } else { prove height % interval == level % interval }
}

proof fn quotient_is_close(number: Int, divisor: Int, most: Int, quotient: Int) {
  require 0 <= number <= most, 1 <= divisor <= most
  require quotient == number * (most / divisor) / (most + 1)

  spec rest = number - quotient * divisor
  claim 0 <= quotient * divisor <= number and rest < 2 * divisor
  claim number % divisor == if rest < divisor { rest } else { rest - divisor }

  inverse = most / divisor

  // The inverse is rounded down, so the quotient is never too great.
  prove inverse * divisor <= most and quotient * divisor <= number

  // It loses less than 1, which costs the quotient less than number / (most + 1).
  prove inverse * divisor > most - divisor and rest < 2 * divisor
}

spec fn low_key<L: Lane>(spans: Spans<L>, triangle: Int) -> Int {
  spans.low(triangle) * max_size + triangle
}

spec fn high_key<L: Lane>(spans: Spans<L>, triangle: Int) -> Int {
  spans.high(triangle) * max_size + triangle
}

spec fn are_low_keys<L: Lane>(lows: [L.Key], spans: Spans<L>) -> Bool {
  lows.sorted((a, b) => a < b) and every low in lows {
    low.exact() % max_size < spans.lows.size
      and low.exact() == low_key(spans, low.exact() % max_size)
  }
}

spec fn are_keys_of<L: Lane>(lows: [L.Key], highs: [L.Key], spans: Spans<L>) -> Bool {
  are_low_keys(lows, spans)
    and lows.size == highs.size
    and every at, high in highs { high.exact() == high_key(spans, lows[at].exact() % max_size) }
}

proof fn keys_name_triangles<K: SortKey>(keys: [K], triangles: [u16]) {
  require keys.size == triangles.size,
    every at, key in keys { key.exact() % max_size == triangles[at] }
  claim every triangle: u16 { times_in(keys, triangle) == triangles.count_of(triangle) }
}

// Dropping the keys that the level has passed leaves the same ones as filtering them all afresh.
proof fn rising_keeps_the_spanning<K: SortKey>(
  highs: [K],
  reached: Int,
  end: Int,
  before: Int,
  height: Int,
) {
  require 0 <= reached <= end <= highs.size, before <= height
  claim (not_below(highs[..reached], before) + highs[reached..end]).filter(
    high => height * max_size <= high.exact()
  ) == not_below(highs[..end], height)
}

spec fn not_below<K: SortKey>(keys: [K], height: Int) -> [K] {
  keys.filter(key => height * max_size <= key.exact())
}

proof fn active_are_spanning<L: Lane>(
  lows: [L.Key],
  highs: [L.Key],
  spans: Spans<L>,
  reached: Int,
  height: Int,
) {
  require are_keys_of(lows, highs, spans), 0 <= reached <= lows.size
  require every at, low in lows { (low.exact() < height * max_size) == (at < reached) }
  claim every triangle: u16 {
    times_in(not_below(highs[..reached], height), triangle)
      == if spans.is_spanning(triangle, height) { times_in(lows, triangle) } else { 0 }
  } by {
    kept_together(
      lows,
      highs,
      reached,
      height,
      triangle,
      spans.is_spanning(triangle, height),
      lows.size,
    )
  }
}

// If a triangle's keys are all kept or all dropped, so is its count among the first `size`.
proof fn kept_together<K: SortKey>(
  lows: [K],
  highs: [K],
  reached: Int,
  height: Int,
  triangle: Int,
  is_kept: Bool,
  size: Int,
) {
  require 0 <= size <= lows.size == highs.size, 0 <= reached
  require every at, low in lows { low.exact() % max_size == highs[at].exact() % max_size }
  require every at, low in lows {
    if low.exact() % max_size == triangle {
      is_kept == (at < reached and height * max_size <= highs[at].exact())
    }
  }

  claim times_in(not_below(highs[..min(size, reached)], height), triangle)
    == if is_kept { times_in(lows[..size], triangle) } else { 0 }
  decreases size

  if size == 0 { return }
  last = size - 1
  kept_together(lows, highs, reached, height, triangle, is_kept, last)
}

proof fn reaching_go_by_height<L: Lane>(tops: [L.Key], spans: Spans<L>, height: Int) {
  require every top in tops { top.exact() == high_key(spans, top.exact() % max_size) }
  claim every triangle: u16 {
    times_in(not_below(tops, height), triangle)
      == if height <= spans.high(triangle) { times_in(tops, triangle) } else { 0 }
  }
}

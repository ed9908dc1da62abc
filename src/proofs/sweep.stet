// The lemmas behind the sweep's claims.
part of sweep

spec fn above_phase(height: Int, phase: Int, step: Int) -> Int {
  if step < 1 { return 0 }
  if height % step < phase { height % step - phase + step } else { height % step - phase }
}

// The nearest level that isn't above the triangle's top is above its bottom.
spec fn is_crossed<L: Lane>(spans: Spans<L>, triangle: Int, level: Int, step: Int) -> Bool {
  step >= 1
    and above_phase(spans.high(triangle), level % step, step)
      < spans.high(triangle) - spans.low(triangle)
}

proof fn spanning_are_crossed<L: Lane>(spans: Spans<L>, level: Int, interval: Interval) {
  require spans.is_within(L.most().int()), 1 <= level <= L.most().int()

  spec step = min(interval, L.most().int())
  claim every height: u32 {
    every triangle: u16 {
      if is_level(height, level, interval) and spans.is_spanning(triangle, height) {
        is_crossed(spans, triangle, level, step)
      }
    }
  } by {
    prove spans.high(triangle) <= L.most().int()
    prove height % step == level % step by { same_phase(height, level, interval, L.most().int()) }
    nearest_is_nearest(spans.high(triangle), height, step)
  }
}

proof fn same_phase(height: Int, level: Int, interval: Interval, most: Int) {
  require 1 <= height <= most, 1 <= level <= most, is_level(height, level, interval)
  claim height % min(interval, most) == level % min(interval, most)

  if interval > most { prove height == level } else { prove height % interval == level % interval }
}

proof fn nearest_is_nearest(top: Int, height: Int, step: Int) {
  require 0 <= height <= top, step >= 1
  claim above_phase(top, height % step, step) <= top - height
}

proof fn quotient_is_close(number: Int, divisor: Int, most: Int, quotient: Int) {
  require 0 <= number <= most, 1 <= divisor <= most
  require quotient == number * (most / divisor) / (most + 1)

  spec rest = number - quotient * divisor
  claim 0 <= quotient * divisor <= number and rest < 2 * divisor
  claim number % divisor == if rest < divisor { rest } else { rest - divisor }

  inverse = most / divisor
  mul_monotonic(quotient * (most + 1), number * inverse, divisor)
  mul_monotonic(inverse * divisor, most + 1, number)
  prove quotient * divisor <= number
  mul_monotonic(number * inverse + 1, (quotient + 1) * (most + 1), divisor)
  mul_monotonic(most + 1 - divisor, inverse * divisor, number)
  mul_monotonic(number, most + 1, divisor)
  prove rest < 2 * divisor
}

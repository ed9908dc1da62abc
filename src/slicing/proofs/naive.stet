// What the proof of naive slicing needs on the way.
part of naive

// No triangle reaches above `top`.
spec fn end_by<L: Lane>(lows: [L], reaches: [L], top: Int) -> Bool {
  lows.size == reaches.size and every at, low in lows { low.int() + reaches[at].int() <= top }
}

spec fn are_rising(groups: [u8], end: Int) -> Bool {
  groups.strictly_sorted((a, b) => a < b) and every group in groups { group < end }
}

proof fn shifting_keeps_order(a: Int, b: Int, shift: Int) {
  require 0 <= a <= b <= u32.max_value(), 0 <= shift <= 32
  claim 0 <= a >> shift <= b >> shift
}

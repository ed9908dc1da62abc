// What shows that sorting the readings into strips stays within its lists and within the site.
part of survey

spec fn Extent.encloses(self, other: Extent) -> Bool {
  @west <= other.west and @south <= other.south and other.east <= @east and other.north <= @north
}

spec fn Extent.holds(self, batch: Batch) -> Bool {
  lies_within(batch, @west, @south, @east, @north)
}

// The batch's readings are in the box, and so is its anchor if it has any.
spec fn lies_within(batch: Batch, west: Int, south: Int, east: Int, north: Int) -> Bool {
  (x, y) = batch.anchor
  (batch.packed.size == 0 or (west <= x <= east and south <= y <= north))
    and every reading in batch.packed {
      west <= x + reading.east <= east and south <= y + reading.north <= north
    }
}

spec fn is_on_site(batch: Batch, origin: Origin, width: Int) -> Bool {
  lies_within(batch, origin.x, origin.y, origin.x + width, origin.y + max_offset)
}

spec fn are_on_site(batches: [Batch], origin: Origin, width: Int) -> Bool {
  every batch in batches { is_on_site(batch, origin, width) }
}

spec fn are_starts(starts: [u16], strip_count: Int, count: Int) -> Bool {
  starts.size == strip_count + 1
    and (every start in starts { start <= count })
    and every strip in 0..strip_count { starts[strip] <= starts[strip + 1] }
}

// How many readings are in the strips before this one.
spec fn before(strip_of: [Int], strip: Int) -> Int { strip_of.count(each => each < strip) }

proof fn counts_add_up(strip_of: [Int], strip_count: Int) {
  require every strip in strip_of { strip >= 0 }
  claim before(strip_of, 0) == 0
  claim every strip in 0..strip_count + 1 {
    before(strip_of, strip + 1) == before(strip_of, strip) + strip_of.count_of(strip)
  }
}

spec fn total_before(dealt: [List<u16>], strip: Int) -> Int {
  dealt.sum(starts => Int(starts.get(strip) else 0))
}

spec fn total_in(dealt: [List<u16>], strip: Int) -> Int {
  total_before(dealt, strip + 1) - total_before(dealt, strip)
}

proof fn totals_grow(dealt: [List<u16>], index: Int, strip: Int) {
  require 0 <= index < dealt.size, 0 <= strip
  require every starts in dealt {
    strip + 1 < starts.size and starts[strip] <= starts[strip + 1]
  }

  claim total_in(dealt[..index + 1], strip)
    == total_in(dealt[..index], strip) + dealt[index][strip + 1] - dealt[index][strip]
  claim 0 <= total_in(dealt[..index], strip)
    and total_in(dealt[..index + 1], strip) <= total_in(dealt, strip)
}

proof fn strips_fit(dealt: [List<u16>], batches: [Batch], strip_count: Int) {
  require dealt.size == batches.size
  require every index, starts in dealt {
    are_starts(starts, strip_count, batches[index].packed.size)
  }

  claim every strip in 0..strip_count { total_in(dealt, strip) >= 0 }
  claim every strip in 0..strip_count + 1 {
    0 <= total_before(dealt, strip) <= batches.sum(batch => batch.packed.size)
  }
}

// The heights at which contours are drawn.
must only panic explicitly

import ../geometry { Height }

pub type Interval = Int where it >= 1

pub type Levels { pub readonly interval: Interval, pub readonly heights: List<Height> }
  claim @heights.strictly_sorted((a, b) => a < b)
  claim every height in @heights { Int(height).floor_mod(@interval) == 0 }

// The multiples of the interval that ground from `lowest` to `highest` can cross. A level at the
// lowest height isn't one, since all the ground counts as above it.
pub fn Levels.new(lowest: Height, highest: Height, interval: Interval) -> Levels {
  claim result.interval == interval
  claim every height: Height {
    result.heights.has(height)
      == (lowest < height <= highest and Int(height).floor_mod(interval) == 0)
  }

  (first, last) = (Int(lowest).floor_div(interval) + 1, Int(highest).floor_div(interval))
  var heights = List<Height>()
  for step in first..last + 1 {
    invariant every earlier in first..step { heights.has(Height(earlier * interval)) }

    heights.push(Height(step * interval))
  }

  prove every height: Height {
    if lowest < height <= highest and Int(height).floor_mod(interval) == 0 {
      first <= Int(height).floor_div(interval) <= last
        and heights.has(Height(Int(height).floor_div(interval) * interval))
    }
  }

  Levels { interval, heights }
}

// The levels above `lowest`, up to `highest`.
pub inline fn Levels.between(self, lowest: Height, highest: Height) -> [Height] {
  require lowest <= highest
  claim result.strictly_sorted((a, b) => a < b)
  claim every height in result {
    lowest < height <= highest and Int(height).floor_mod(@interval) == 0
  }

  claim every height: Height {
    result.has(height) == (@heights.has(height) and lowest < height <= highest)
  }

  first = @heights.partition_point(height => height <= lowest)
  end = @heights.partition_point(height => height <= highest)
  @heights[first..end]
}

expect Levels(-250, 200, 100).heights == [-200, -100, 0, 100, 200]
expect Levels(100, 299, 100).heights == [200]
expect Levels(100, 100, 100).heights == []
expect Levels(-1, 1, Int.max_value()).heights == [0]

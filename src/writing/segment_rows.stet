// Chooses each level's rows for the `segments` format, and puts them in order.
import parallel
import sorted/numbers
import ../rounding/fixed_point { Unit }
import ../rounding/rounding { Rounding, snapped_rows, stay_apart }
import ../slicing/gathering { Contours, PatchRun, Ridges }
import ../slicing/repeats
import ../slicing/slicing { Position, Segment }

// Only snapping needs the ridges, and finding them takes a look at every triangle.
pub type Drawing = exact | snapped(unit: Unit, ridges: Ridges)

pub fn Drawing.new(contours: Contours, rounding: Rounding) -> Drawing {
  claim result.is_for(rounding)

  if rounding.is_coarse { :snapped(rounding.unit, contours.ridges()) } else { :exact }
}

pub spec fn Drawing.is_for(self, rounding: Rounding) -> Bool {
  match self {
    :exact => not rounding.is_coarse
    :snapped(unit, _) => rounding.is_coarse and unit == rounding.unit
  }
}

// One level's segments or their pieces, and for each row in turn, the index of the one that it has.
pub fn Drawing.rows(self, contours: Contours, level: [PatchRun]) -> (List<Segment>, List<u64>) {
  proved require level.size > 0, every item in level { item.run.level == level[0].run.level }
  claim if succeeds {
    every segment in result.0 { segment.level == level[0].run.level }
  }

  claim if succeeds {
    match self {
      :exact => every segment in result.0 { segment.scale() <= contours.greatest_scale }
      :snapped(unit, _) => stay_apart(result.0, result.1, unit)
    }
  }

  segments = contours.segments(level)
  :snapped(unit, ridges) = self else {
    order = order_of(segments)
    return (segments, order)
  }

  // Snapping mustn't hide a segment that was found twice.
  (lower_grounds, (order, sorted)) = parallel.both_complete(
    () => {
      repeats.check(segments)
      contours.lower_grounds(level, ridges)
    },
    () => {
      indexes = order_of(segments)
      (indexes, indexes.map(index => segments[Int(index)]))
    },
  )

  snapped_rows(sorted, order.map(index => lower_grounds[Int(index)]), unit)
}

// The indexes that put one level's segments in order.
simd fn order_of(segments: [Segment]) -> List<u64> {
  var all_x: u64 = 0, all_y: u64 = 0
  for segment in segments {
    (all_x, all_y) = (all_x | u64(segment.start.x), all_y | u64(segment.start.y))
  }

  // A key has an index, below as many of the leading bits of the start's x and y as will fit.
  index_bits = u64(segments.size).bit_width()
  x_bits = min(all_x.bit_width(), 63 - index_bits)
  y_bits = min(all_y.bit_width(), 63 - index_bits - x_bits)
  (x_shift, y_shift) = (all_x.bit_width() - x_bits, all_y.bit_width() - y_bits)
  var keys = List.filled_by(segments.size, index => {
    Position { x, y, .. } = segments[index].start
    ((((u64(x) >> x_shift) << y_bits) | (u64(y) >> y_shift)) << index_bits) | u64(index)
  })

  numbers.sort_u64s(edit keys)

  // Storing every position and keeping those that tie with the next avoids a branch.
  index_mask: u64 = (1 << index_bits) - 1
  var ties = List.filled(keys.size, 0), tie_count: Size = 0
  for at in 0..keys.size - 1 {
    ties[tie_count] = at
    tie_count += Int((keys[at] ^ keys[at + 1]) <= index_mask)
  }

  for edit key in keys { key &= index_mask }

  // Segments whose keys tie are compared in full. Most ties are two that start on the same edge.
  var next: Size = 0
  while next < tie_count {
    (start, first_tie) = (ties[next], next)
    next += 1
    while next < tie_count and ties[next] == ties[next - 1] + 1 { next += 1 }

    if next - first_tie > 1 {
      keys[start..=start + next - first_tie].sort_by(index => segments[Int(index)])
    } else if segments[Int(keys[start + 1])] < segments[Int(keys[start])] {
      keys.swap(start, start + 1)
    }
  }

  keys
}

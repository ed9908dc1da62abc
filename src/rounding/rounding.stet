// What --decimals does to a level. If it takes digits away, the level is snapped: its segments are
// cut into pieces at the rounded ends that they pass through, and pieces that round alike are
// merged. Every format snaps in the same way. Positions stay exact here, and are rounded to the
// run's unit as they're written.
import ../joining/joining { Line }
import ../slicing/slicing { Rise, Segment, Side }
import ./fixed_point { DecimalCount, Unit, is_fine_enough, is_power_of_ten }
import ./merging { Merger, are_alike, are_sound, has_length }
import ./rounded_lines
import ./snapping { Pieces, keep_levels }

// How finely a run writes x and y.
pub type Rounding {
  pub readonly unit: Unit,
  pub readonly is_coarse: Bool,       // --decimals takes digits away, so the levels are snapped
  pub readonly greatest_scale: Rise,  // of any position that the run writes
}
  claim is_power_of_ten(@unit) and @suits(@greatest_scale)

// Rounding keeps apart any two coordinates whose scales are no greater than this.
pub spec fn Rounding.keeps_apart(self, scale: Rise) -> Bool {
  every lesser in 1..scale + 1 { is_fine_enough(@unit, lesser) }
}

// Only the user's choice lets a coordinate be written too coarsely for its scale.
pub spec fn Rounding.suits(self, scale: Rise) -> Bool { @is_coarse or @keeps_apart(scale) }

pub fn Rounding.new(greatest_scale: Rise, max_decimals: DecimalCount?) -> Rounding {
  claim result.greatest_scale == greatest_scale
  claim if max_decimals is some(count) and not is_fine_enough(10.pow(count), greatest_scale) {
    result.is_coarse and result.unit == 10.pow(count)
  } else {
    not result.is_coarse and result.keeps_apart(greatest_scale)
  }

  if max_decimals is some(count) {
    unit = fixed_point.unit_with(count)
    if unit < greatest_scale * greatest_scale {
      return Rounding { unit, is_coarse: true, greatest_scale }
    }
  }

  Rounding { unit: fixed_point.unit_for(greatest_scale), is_coarse: false, greatest_scale }
}

// Cuts one level's segments into pieces, and chooses which of those are drawn.
fn snap(segments: [Segment], lower_grounds: [Side], unit: Unit) -> (Pieces, Merger) {
  claim keep_levels(result.0, segments) and are_sound(result.1.fates, result.0.segments, unit)

  pieces = snapping.pieces(segments, unit)
  merger = merging.merge(pieces, segments, lower_grounds, unit)
  (pieces, merger)
}

// The pieces of one level's loose segments in order, and the indexes of those that get a row.
pub fn snapped_rows(
  segments: [Segment],
  lower_grounds: [Side],
  unit: Unit,
) -> (List<Segment>, List<u64>) {
  proved require every segment in segments { segment.level == segments[0].level }
  claim stay_apart(result.0, result.1, unit)
  claim every piece in result.0 { piece.level == segments[0].level }

  (pieces, merger) = snap(segments, lower_grounds, unit)
  var drawn = List<u64>()
  for piece, fate in merger.fates {
    invariant every item in drawn { item < piece and merger.fates[Int(item)].is_row }

    if fate.is_row { drawn.push(u64(piece)) }
  }

  (take pieces.segments, drawn)
}

// After rounding, every row has a length, and no two are the same.
pub spec fn stay_apart(segments: [Segment], order: [u64], unit: Int) -> Bool {
  every row, index in order {
    index < segments.size
      and has_length(segments[Int(index)], unit)
      and every earlier in order[..row] {
        earlier < segments.size
          and not are_alike(segments[Int(earlier)], segments[Int(index)], unit)
      }
  }
}

// One level's lines, made again from the pieces of their steps.
pub fn snapped_lines(exact: [Line], unit: Unit) -> List<Line> {
  steps = rounded_lines.steps_of(exact)
  (pieces, merger) = snap(steps.segments, steps.lower_grounds, unit)
  rounded_lines.rejoin(steps.cut_into(pieces), merger, unit)
}

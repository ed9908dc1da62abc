// What --decimals does to a run.
import ./decimals { DecimalCount, Unit, is_fine_enough }
import ./slicing { Rise }
import ./spelling { is_power_of_ten }

// How finely a run writes x and y.
pub type Rounding {
  pub readonly unit: Unit,
  pub readonly is_coarse: Bool,       // --decimals takes digits away, so the levels are snapped
  pub readonly greatest_scale: Rise,  // of any position that the run writes
}
  claim is_power_of_ten(@unit) and @suits(@greatest_scale)

// Rounding keeps apart any two coordinates whose scales are no greater than this.
pub spec fn Rounding.keeps_apart(self, scale: Rise) -> Bool {
  every lesser in 1..scale + 1 { is_fine_enough(@unit, lesser) }
}

// Only the user's choice lets a coordinate be written too coarsely for its scale.
pub spec fn Rounding.suits(self, scale: Rise) -> Bool { @is_coarse or @keeps_apart(scale) }

pub fn Rounding.new(greatest_scale: Rise, max_decimals: DecimalCount?) -> Rounding {
  claim result.greatest_scale == greatest_scale
  claim if max_decimals is some(count) and not is_fine_enough(10.pow(count), greatest_scale) {
    result.is_coarse and result.unit == 10.pow(count)
  } else {
    not result.is_coarse and result.keeps_apart(greatest_scale)
  }

  if max_decimals is some(count) {
    unit = decimals.unit_with(count)
    if unit < greatest_scale * greatest_scale {
      return Rounding { unit, is_coarse: true, greatest_scale }
    }
  }

  Rounding { unit: decimals.unit_for(greatest_scale), is_coarse: false, greatest_scale }
}

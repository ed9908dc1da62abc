// Rounds an exact fraction of a millimetre to a whole number of units, such as tenths.
import ../slicing/slicing { Rise }

// The power of ten to divide a millimetre by.
pub type Unit = Int where 1 <= it <= 100_000_000_000_000_000

pub type DecimalCount = Int where 0 <= it <= 17

pub spec fn is_power_of_ten(number: Int) -> Bool {
  decreases number

  number == 1 or (number >= 10 and number % 10 == 0 and is_power_of_ten(number / 10))
}

pub fn unit_with(count: DecimalCount) -> Unit {
  claim result == 10.pow(count) and is_power_of_ten(result)

  Unit(10.pow(count))
}

// With any fixed, short precision, rounding could give a segment no length, or make two the same.
// This is fine enough to keep all places apart, if none has a greater scale.
pub fn unit_for(greatest_scale: Rise) -> Unit {
  claim every scale in 1..greatest_scale + 1 { is_fine_enough(result, scale) }
  claim is_power_of_ten(result)

  var unit = 1
  while unit < greatest_scale * greatest_scale { unit *= 10 }

  Unit(unit)
}

pub spec fn is_fine_enough(unit: Int, scale: Int) -> Bool { scale * scale <= unit }

// The nearest whole number of units to numerator / scale.
pub spec fn rounded(numerator: Int, scale: Int, unit: Int) -> Int {
  (2 * numerator * unit + scale).floor_div(2 * scale)
}

// Two coordinates that differ still differ after rounding.
pub proof fn rounding_keeps_apart(a: Int, a_scale: Int, b: Int, b_scale: Int, unit: Int) {
  require a_scale > 0, b_scale > 0, is_fine_enough(unit, a_scale), is_fine_enough(unit, b_scale)
  require a * b_scale < b * a_scale
  claim rounded(a, a_scale, unit) < rounded(b, b_scale, unit)

  // They're at least 1 / (a_scale * b_scale) apart, which is at least one unit.
  prove a_scale * b_scale <= unit

  (low, high) = (rounded(a, a_scale, unit), rounded(b, b_scale, unit))
  mul_monotonic(2 * a_scale * low, 2 * a * unit + a_scale, b_scale)
  mul_monotonic(2 * b * unit + b_scale + 1, 2 * b_scale * (high + 1), a_scale)
}

// Rounds numerator / scale to a whole number and a count of units.
pub inline fn split(numerator: Int, scale: Rise, unit: Unit) -> (Int, Int) {
  require numerator >= 0
  claim result.0 * unit + result.1 == rounded(numerator, scale, unit)
  claim result.0 == numerator / scale

  (whole, rest) = (numerator / scale, numerator % scale)
  if unit <= 10_000_000_000 { return (whole, (2 * rest * unit + scale) / (2 * scale)) }
  (whole, Int((2 * i128(rest) * unit + scale) / (2 * scale)))
}

// Whether rest / scale rounds up to 1, which takes a unit that isn't fine enough for the scale.
pub inline fn carries(rest: Int, scale: Rise, unit: Unit) -> Bool {
  require 0 <= rest < scale
  claim result == (rounded(rest, scale, unit) == unit)

  2 * i128(scale - rest) * unit <= scale
}

expect [1, 2, 3, 4, 10, 11, 200_000_000].map(scale => Int(unit_for(scale)))
  == [1, 10, 10, 100, 100, 1000, 100_000_000_000_000_000]

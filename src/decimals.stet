// Writes exact fractions as decimals, eight digits at a time.
import ./slicing { Rise }

// The power of ten to divide a millimetre by.
pub type Unit = Int where 1 <= it <= 100_000_000_000_000_000

// With any fixed, short precision, rounding could give a segment no length, or make two the same.
// This is fine enough to keep all places apart, if none has a greater scale.
pub fn unit_for(greatest_scale: Rise) -> Unit {
  claim every scale in 1..greatest_scale + 1 { is_fine_enough(result, scale) }

  var unit = 1
  while unit < greatest_scale * greatest_scale { unit *= 10 }

  Unit(unit)
}

pub spec fn is_fine_enough(unit: Int, scale: Int) -> Bool { scale * scale <= unit }

// The nearest whole number of units to numerator / scale.
spec fn rounded(numerator: Int, scale: Int, unit: Int) -> Int {
  (2 * numerator * unit + scale).floor_div(2 * scale)
}

// Two coordinates that differ still differ after rounding.
pub proof fn rounding_keeps_apart(a: Int, a_scale: Int, b: Int, b_scale: Int, unit: Int) {
  require a_scale > 0, b_scale > 0, is_fine_enough(unit, a_scale), is_fine_enough(unit, b_scale)
  require a * b_scale < b * a_scale
  claim rounded(a, a_scale, unit) < rounded(b, b_scale, unit)

  // They're at least 1 / (a_scale * b_scale) apart, which is at least one unit.
  prove a_scale * b_scale <= unit by { cases a_scale <= b_scale }

  (low, high) = (rounded(a, a_scale, unit), rounded(b, b_scale, unit))
  mul_monotonic(2 * a_scale * low, 2 * a * unit + a_scale, b_scale)
  mul_monotonic(2 * b * unit + b_scale + 1, 2 * b_scale * (high + 1), a_scale)
}

// Rounds numerator / scale to a whole number and a count of units.
pub inline fn split(numerator: Int, scale: Rise, unit: Unit) -> (Int, Int) {
  require numerator >= 0
  claim result.0 * unit + result.1 == rounded(numerator, scale, unit)

  (whole, rest) = (numerator / scale, numerator % scale)
  if unit <= 10_000_000_000 { return (whole, (2 * rest * unit + scale) / (2 * scale)) }
  (whole, Int((2 * i128(rest) * unit + scale) / (2 * scale)))
}

// Writing a number may overwrite this many bytes, which is more than it keeps.
pub const room = 48

// A unit, and what a count of them is multiplied by to fill 8 or 16 digits.
pub type Precision { pub readonly unit: Unit, stretch: u64 }

pub fn Precision.new(unit: Unit) -> Precision {
  Precision {
    unit,
    stretch: u64(max(if unit <= block { block } else { block * block }, unit) / unit),
  }
}

// Writes whole + units / unit, with no zeros at the end of its fraction. Returns its size.
pub inline fn Precision.put(self, edit out: [u8], whole: Int, units: Int) -> Size {
  require out.size == room, 0 <= units < @unit

  var size: Size = 0, magnitude = u64.wrap(whole), fraction = units
  if whole < 0 {
    out[0] = '-'
    size = 1
    magnitude = u64(-(whole + 1)) + u64(units == 0)
    fraction = if units == 0 { 0 } else { @unit - units }
  }

  size += put_whole(edit out[size..size + 24], magnitude)
  out[size] = '.'
  places = @put_fraction(edit out[size + 1..size + 18], u64(fraction))
  size + places + Int(places > 0)
}

const block = 100_000_000

inline fn put_whole(edit out: [u8], number: u64) -> Size {
  require out.size == 24
  claim result <= 24

  if number < block { return put_leading(edit out[..8], number) }

  upper = number / block
  var size = put_leading(edit out[..8], if upper < block { upper } else { upper / block })
  if upper >= block {
    out.store_le64(size, digits_of(upper % block) | zeros)
    size += 8
  }

  out.store_le64(size, digits_of(number % block) | zeros)
  size + 8
}

// Writes up to eight digits, with no zeros before them.
inline fn put_leading(edit out: [u8], number: u64) -> Size {
  require out.size == 8, number < block
  claim result <= 8

  digits = digits_of(number)
  skipped = (digits | (1 << 56)).trailing_zeros() / 8
  out.store_le64(0, (digits | zeros) >> (8 * skipped))
  8 - skipped
}

// Returns the number of digits up to the last that isn't zero.
inline fn Precision.put_fraction(self, edit out: [u8], units: u64) -> Size {
  require out.size == 17

  stretched = units * @stretch
  if @unit <= block { return put_trailing(edit out[..8], stretched) }
  if @unit <= block * block { return put_sixteen(edit out[..16], stretched) }

  first = stretched / (block * block)
  out[0] = '0' + u8(first)
  rest = put_sixteen(edit out[1..], stretched % (block * block))
  rest + Int(units != 0)
}

inline fn put_sixteen(edit out: [u8], number: u64) -> Size {
  require out.size == 16, number < block * block

  first = put_trailing(edit out[..8], number / block)
  second = put_trailing(edit out[8..], number % block)
  max(first, second + 8 * Int(second > 0))
}

inline fn put_trailing(edit out: [u8], number: u64) -> Size {
  require out.size == 8, number < block

  digits = digits_of(number)
  out.store_le64(0, digits | zeros)
  8 - digits.leading_zeros() / 8
}

const zeros: u64 = 0x3030_3030_3030_3030  // "00000000"

// A byte from 0 to 9 for each of eight digits, with the first in the lowest byte.
inline fn digits_of(number: u64) -> u64 {
  require number < block

  u64(four_digits[Int(number / 10_000)]) | (u64(four_digits[Int(number % 10_000)]) << 32)
}

pub const four_digits: [u32; 10_000] = four_digits_table()

fn four_digits_table() -> [u32; 10_000] {
  var digits = [u32(0); 10_000]
  for n in 0..10_000 {
    digits[n] = u32((n / 1000) | ((n / 100 % 10) << 8) | ((n / 10 % 10) << 16) | ((n % 10) << 24))
  }

  digits
}

// Writes rounded numbers as decimals, eight digits at a time.
import ../rounding/fixed_point { Unit, is_power_of_ten }
import ./spelling { digits, last_digit, point_and_fraction, spelled, without_last_zeros }

part proofs/decimals

// Writing a number may overwrite this many bytes, which is more than it keeps.
pub const room = 48

// A unit, and what a count of them is multiplied by to fill 8 or 16 digits.
pub type Precision { pub readonly unit: Unit, stretch: u64 }
  claim is_power_of_ten(@unit) and is_power_of_ten(@stretch)
  claim @unit * @stretch == if @unit <= block { block } else { max(block * block, @unit) }
  claim @unit <= block * block or @unit == 10 * block * block

pub fn Precision.new(unit: Unit) -> Precision {
  proved require is_power_of_ten(unit)
  claim result.unit == unit

  proof blocks_are_powers()
  proof powers_divide(max(if unit <= block { block } else { block * block }, unit), unit)
  Precision {
    unit,
    stretch: u64(max(if unit <= block { block } else { block * block }, unit) / unit),
  }
}

// Writes whole + units / unit, with no zeros at the end of its fraction. Returns its size.
pub inline fn Precision.put(self, edit out: [u8], whole: Int, units: Int) -> Size {
  require out.size == room, 0 <= units < @unit
  claim result <= room and out[..result] == spelled(whole * @unit + units, @unit)

  var size: Size = 0, magnitude = u64.wrap(whole), fraction = units
  if whole < 0 {
    out[0] = '-'
    size = 1
    magnitude = u64(-(whole + 1)) + u64(units == 0)
    fraction = if units == 0 { 0 } else { @unit - units }
  }

  proof spelled_in_parts(whole * @unit + units, @unit, magnitude, fraction)
  size += put_whole(edit out[size..size + 24], magnitude)
  out[size] = '.'
  digit_count = @put_fraction(edit out[size + 1..size + 18], u64(fraction))
  size + digit_count + Int(digit_count > 0)
}

const block = 100_000_000

inline fn put_whole(edit out: [u8], number: u64) -> Size {
  require out.size == 24
  claim result <= 24
  claim out[..result] == decimal(number)

  if number < block { return put_leading(edit out[..8], number) }

  upper = number / block
  var size = put_leading(edit out[..8], if upper < block { upper } else { upper / block })
  if upper >= block {
    put_eight(edit out[size..size + 8], digits_of(upper % block))
    proof decimal_ends_in_eight(upper)
    size += 8
  }

  put_eight(edit out[size..size + 8], digits_of(number % block))
  size + 8
}

// Writes up to eight digits, with no zeros before them.
inline fn put_leading(edit out: [u8], number: u64) -> Size {
  require out.size == 8, number < block
  claim result <= 8
  claim out[..result] == decimal(number)

  word = digits_of(number)
  skipped = (word | (1 << 56)).trailing_zeros() / 8
  out.store_le64(0, (word | zeros) >> (8 * skipped))
  proof {
    leading_bytes(word, skipped)
    prove every at in 0..8 { out[at] == byte_at((word | zeros) >> (8 * skipped), at) }
    prove out[..8 - skipped] == last_eight(number)[skipped..]
    digits_end_in_eight(number, block)
    prove digits(number, block) == last_eight(number)
    decimal_is_unpadded(number, block, skipped)
  }

  8 - skipped
}

// Returns the number of digits up to the last that isn't zero.
inline fn Precision.put_fraction(self, edit out: [u8], units: u64) -> Size {
  require out.size == 17
  proved require units < @unit
  claim result <= 17 and out[..result] == without_last_zeros(digits(units, @unit))

  stretched = units * @stretch
  proof stretching_adds_zeros(units, @unit, @stretch)
  size = if @unit <= block {
    put_trailing(edit out[..8], stretched)
  } else if @unit <= block * block {
    put_sixteen(edit out[..16], stretched)
  } else {
    put_seventeen(edit out, stretched)
  }

  spec width = if @unit <= block { 8 } else if @unit <= block * block { 16 } else { 17 }
  prove out[..width] == digits(stretched, @unit * @stretch) and is_last_nonzero(out[..width], size)
  proof trimming_stops(out[..width], size)
  size
}

inline fn put_seventeen(edit out: [u8], number: u64) -> Size {
  require out.size == 17
  claim if number < 10 * block * block {
    out == digits(number, 10 * block * block) and is_last_nonzero(out, result)
  }

  first = number / (block * block)
  out[0] = '0' + u8(first)
  rest = put_sixteen(edit out[1..], number % (block * block))
  proof {
    digits_end_in_eight(number, 10 * block * block)
    digits_end_in_eight(number / block, 10 * block)
    digits_end_in_eight(number % (block * block), block * block)
    digits_end_in_eight(number % (block * block) / block, block)
    blocks_are_powers()
    only_zero_is_all_zeros(number % (block * block), block * block)
  }

  rest + Int(number != 0)
}

inline fn put_sixteen(edit out: [u8], number: u64) -> Size {
  require out.size == 16, number < block * block
  claim out == digits(number, block * block) and is_last_nonzero(out, result)

  first = put_trailing(edit out[..8], number / block)
  second = put_trailing(edit out[8..], number % block)
  proof digits_end_in_eight(number % block, block)
  max(first, second + 8 * Int(second > 0))
}

inline fn put_trailing(edit out: [u8], number: u64) -> Size {
  require out.size == 8, number < block
  claim out == digits(number, block) and is_last_nonzero(out, result)

  word = digits_of(number)
  put_eight(edit out, word)
  proof digits_end_in_eight(number, block)
  proof trailing_bytes(word, 8 - word.leading_zeros() / 8)
  8 - word.leading_zeros() / 8
}

inline fn put_eight(edit out: [u8], word: u64) {
  require out.size == 8
  claim every at in 0..8 {
    if byte_at(word, at) <= 9 { out[at] == '0' + byte_at(word, at) }
  }

  out.store_le64(0, word | zeros)
}

const zeros: u64 = 0x3030_3030_3030_3030  // "00000000"

// A byte from 0 to 9 for each of eight digits, with the first in the lowest byte.
inline fn digits_of(number: u64) -> u64 {
  require number < block
  claim has_digits(result, last_eight(number))

  u64(four_digits_of(Int(number / 10_000))) | (u64(four_digits_of(Int(number % 10_000))) << 32)
}

// The same for four digits.
pub inline fn four_digits_of(number: Int) -> u32 {
  require 0 <= number < 10_000
  claim every at in 0..4 {
    byte_at(result, at) <= 9 and last_four(number)[at] == '0' + byte_at(result, at)
  }

  prove four_digits[number]
    == number / 1000
      + 0x100 * (number / 100 % 10)
      + 0x1_0000 * (number / 10 % 10)
      + 0x100_0000 * (number % 10)
  four_digits[number]
}

const four_digits: [u32; 10_000] = four_digits_table()

fn four_digits_table() -> [u32; 10_000] {
  var table = [u32(0); 10_000]
  for n in 0..10_000 {
    table[n] = u32((n / 1000) | ((n / 100 % 10) << 8) | ((n / 10 % 10) << 16) | ((n % 10) << 24))
  }

  table
}

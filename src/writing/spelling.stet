// How a number is to be written, said as plainly as it can be. Only claims use this.
import ../rounding/fixed_point { is_power_of_ten }

part proofs/spelling

// The text of count / unit, where the unit is a power of ten, as in "-12.05" or "7".
pub spec fn spelled(count: Int, unit: Int) -> [u8] {
  opaque
  if unit < 1 { return [] }
  sign: [u8] = if count < 0 { "-" } else { "" }
  magnitude = if count < 0 { -count } else { count }
  sign + decimal(magnitude / unit) + point_and_fraction(magnitude % unit, unit)
}

pub spec fn point_and_fraction(count: Int, unit: Int) -> [u8] {
  fraction = without_last_zeros(digits(count, unit))
  if fraction.size == 0 { [] } else { "." + fraction }
}

// The count's last digits, of which there are as many as the unit has zeros.
pub spec fn digits(count: Int, unit: Int) -> [u8] {
  decreases unit

  if unit < 10 { [] } else { digits(count / 10, unit / 10) + [last_digit(count)] }
}

pub spec fn last_digit(number: Int) -> u8 { u8(48 + number.floor_mod(10)) }

pub spec fn without_last_zeros(text: [u8]) -> [u8] {
  decreases text.size

  if text.size > 0 and text[text.size - 1] == '0' {
    without_last_zeros(text[..text.size - 1])
  } else {
    text
  }
}

// Different numbers are spelled differently.
pub proof fn spelling_keeps_apart(a: Int, b: Int, unit: Int) {
  require is_power_of_ten(unit), spelled(a, unit) == spelled(b, unit)
  claim a == b

  (a_size, b_size) = (if a < 0 { -a } else { a }, if b < 0 { -b } else { b })
  (a_whole, a_rest) = (decimal(a_size / unit), point_and_fraction(a_size % unit, unit))
  (b_whole, b_rest) = (decimal(b_size / unit), point_and_fraction(b_size % unit, unit))
  unfold spelled(a, unit)
  prove a_whole + a_rest == spelled(a, unit)[Int(a < 0)..]
    and b_whole + b_rest == spelled(b, unit)[Int(b < 0)..]
  fraction_keeps_apart(a_size % unit, b_size % unit, unit)
}

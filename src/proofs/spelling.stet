// The lemmas that show that a number can be read back from its text.
part of spelling

proof fn is_all_digits(number: Int) {
  require number >= 0
  claim decimal(number).size > 0 and every byte in decimal(number) { '0' <= byte <= '9' }
}

proof fn point_parts_text(a_whole: [u8], a_rest: [u8], b_whole: [u8], b_rest: [u8]) {
  require a_whole + a_rest == b_whole + b_rest, not a_whole.has('.'), not b_whole.has('.')
  require a_rest.size == 0 or a_rest[0] == '.', b_rest.size == 0 or b_rest[0] == '.'
  claim a_whole == b_whole and a_rest == b_rest

  if a_whole.size < b_whole.size {
    prove (a_whole + a_rest)[a_whole.size] == b_whole[a_whole.size]
  }

  if b_whole.size < a_whole.size {
    prove (b_whole + b_rest)[b_whole.size] == a_whole[b_whole.size]
  }

  prove a_whole.size == b_whole.size
  prove a_whole == (a_whole + a_rest)[..a_whole.size]
    and b_rest == (b_whole + b_rest)[b_whole.size..]
}

proof fn fraction_keeps_apart(a: Int, b: Int, unit: Int) {
  require is_power_of_ten(unit), 0 <= a < unit, 0 <= b < unit
  require point_and_fraction(a, unit) == point_and_fraction(b, unit)
  claim a == b

  only_zeros_are_dropped(digits(a, unit))
  only_zeros_are_dropped(digits(b, unit))
  digits_keep_apart(a, b, unit)
  prove without_last_zeros(digits(a, unit)) == without_last_zeros(digits(b, unit)) by {
    if without_last_zeros(digits(a, unit)).size > 0 {
      prove without_last_zeros(digits(a, unit)) == point_and_fraction(a, unit)[1..]
    }
  }

  prove digits(a, unit) == digits(b, unit)
}

proof fn only_zeros_are_dropped(text: [u8]) {
  spec kept = without_last_zeros(text)
  claim kept.size <= text.size and every at, byte in text {
    byte == if at < kept.size { kept[at] } else { '0' }
  }

  decreases text.size

  if text.size > 0 { only_zeros_are_dropped(text[..text.size - 1]) }
}

proof fn digits_keep_apart(a: Int, b: Int, unit: Int) {
  require is_power_of_ten(unit), 0 <= a < unit, 0 <= b < unit
  claim digits(a, unit).size == digits(b, unit).size
  claim if digits(a, unit) == digits(b, unit) { a == b }
  decreases unit

  if unit >= 10 { digits_keep_apart(a / 10, b / 10, unit / 10) }
}

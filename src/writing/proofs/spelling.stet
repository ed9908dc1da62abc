// The lemmas that show that a number can be read back from its text.
part of spelling

proof fn fraction_keeps_apart(a: Int, b: Int, unit: Int) {
  require is_power_of_ten(unit), 0 <= a < unit, 0 <= b < unit
  require point_and_fraction(a, unit) == point_and_fraction(b, unit)
  claim a == b

  only_zeros_are_dropped(digits(a, unit))
  only_zeros_are_dropped(digits(b, unit))
  digits_keep_apart(a, b, unit)
}

proof fn only_zeros_are_dropped(text: [u8]) {
  spec kept = without_last_zeros(text)
  claim kept.size <= text.size and every at, byte in text {
    byte == if at < kept.size { kept[at] } else { '0' }
  }

  decreases text.size

  if text.size > 0 { only_zeros_are_dropped(text[..text.size - 1]) }
}

proof fn digits_keep_apart(a: Int, b: Int, unit: Int) {
  require is_power_of_ten(unit), 0 <= a < unit, 0 <= b < unit
  claim digits(a, unit).size == digits(b, unit).size
  claim if digits(a, unit) == digits(b, unit) { a == b }
  decreases unit

  if unit >= 10 { digits_keep_apart(a / 10, b / 10, unit / 10) }
}

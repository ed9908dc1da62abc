// The lemmas that show that the digits which are written are the right ones.
part of decimals

const block_squared = block * block

pub spec fn last_four(number: Int) -> [u8] {
  [last_digit(number / 1000), last_digit(number / 100), last_digit(number / 10), last_digit(number)]
}

spec fn last_eight(number: Int) -> [u8] { last_four(number / 10_000) + last_four(number % 10_000) }

pub spec fn byte_at(word: u64, at: Int) -> Int {
  if 0 <= at < 8 { (word >> (8 * at)) & 255 } else { 0 }
}

// Each byte is from 0 to 9, and is the value of one of the text's digits.
spec fn has_digits(word: u64, text: [u8]) -> Bool {
  text.size == 8 and every at in 0..8 {
    byte_at(word, at) <= 9 and text[at] == '0' + byte_at(word, at)
  }
}

pub proof fn decimal_ends_in_four(number: Int) {
  require number >= 10_000
  claim decimal(number) == decimal(number / 10_000) + last_four(number % 10_000)
}

proof fn decimal_ends_in_eight(number: Int) {
  require number >= block
  claim decimal(number) == decimal(number / block) + last_eight(number % block)

  decimal_ends_in_four(number)
}

proof fn digits_end_in_four(number: Int, unit: Int) {
  require number >= 0, unit >= 10_000
  claim digits(number, unit) == digits(number / 10_000, unit / 10_000) + last_four(number % 10_000)
}

proof fn digits_end_in_eight(number: Int, unit: Int) {
  require number >= 0, unit >= block
  claim digits(number, unit) == digits(number / block, unit / block) + last_eight(number % block)

  digits_end_in_four(number, unit)
}

// A number's text is its padded digits, from the first that isn't a zero, or else from the last.
proof fn decimal_is_unpadded(number: Int, unit: Int, skipped: Int) {
  spec padded = digits(number, unit)

  require is_power_of_ten(unit), 0 <= number < unit, 0 <= skipped < padded.size
  require every at in 0..skipped { padded[at] == '0' }
  require skipped == padded.size - 1 or padded[skipped] != '0'

  claim padded[skipped..] == decimal(number)

  decreases unit

  only_zero_is_all_zeros(number / 10, unit / 10)
  if skipped < padded.size - 1 { decimal_is_unpadded(number / 10, unit / 10, skipped) }
}

proof fn only_zero_is_all_zeros(number: Int, unit: Int) {
  require is_power_of_ten(unit), 0 <= number < unit
  claim (number == 0) == every digit in digits(number, unit) { digit == '0' }
  decreases unit

  if unit >= 10 { only_zero_is_all_zeros(number / 10, unit / 10) }
}

spec fn is_last_nonzero(text: [u8], size: Int) -> Bool {
  0 <= size <= text.size
    and (size == 0 or text[size - 1] != '0')
    and every at in size..text.size { text[at] == '0' }
}

proof fn trimming_stops(text: [u8], size: Int) {
  require is_last_nonzero(text, size)
  claim without_last_zeros(text) == text[..size]
  decreases text.size

  if size < text.size { trimming_stops(text[..text.size - 1], size) }
}

proof fn stretching_adds_zeros(count: Int, unit: Int, stretch: Int) {
  require count >= 0, unit >= 1, is_power_of_ten(stretch)
  claim without_last_zeros(digits(count * stretch, unit * stretch))
    == without_last_zeros(digits(count, unit))
  decreases stretch

  if stretch == 1 { return }
  stretching_adds_zeros(count, unit, stretch / 10)
}

proof fn powers_divide(power: Int, lesser: Int) {
  require is_power_of_ten(power), is_power_of_ten(lesser), 1 <= lesser <= power
  claim is_power_of_ten(power / lesser) and lesser * (power / lesser) == power
  decreases lesser

  if lesser == 1 { return }
  powers_divide(power / 10, lesser / 10)
}

proof fn blocks_are_powers() {
  claim is_power_of_ten(block) and is_power_of_ten(block_squared)
}

pub proof fn spelled_in_parts(count: Int, unit: Int, whole: Int, fraction: Int) {
  require whole >= 0, 0 <= fraction < unit
  require count == whole * unit + fraction or -count == whole * unit + fraction
  claim spelled(count, unit)
    == (if count < 0 { "-" } else { "" }) + decimal(whole) + point_and_fraction(fraction, unit)
}

proof fn leading_bytes(word: u64, skipped: Int) {
  require skipped == (word | (1 << 56)).trailing_zeros() / 8
  claim 0 <= skipped < 8 and (skipped == 7 or byte_at(word, skipped) != 0)
  claim every at in 0..8 { at >= skipped or byte_at(word, at) == 0 }
  claim every at in 0..8 {
    if at + skipped < 8 and byte_at(word, at + skipped) <= 9 {
      byte_at((word | zeros) >> (8 * skipped), at) == '0' + byte_at(word, at + skipped)
    }
  }
}

proof fn trailing_bytes(word: u64, size: Int) {
  require size == 8 - word.leading_zeros() / 8
  claim size == 0 or byte_at(word, size - 1) != 0
  claim every at in 0..8 { at < size or byte_at(word, at) == 0 }
}

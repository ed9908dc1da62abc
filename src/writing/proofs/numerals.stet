// What the tables hold, and why joining their texts spells a coordinate.
part of numerals

spec fn is_fraction(text: Snippet, rest: Int, scale: Int, unit: Int) -> Bool {
  opaque
  scale >= 1 and text_in(text) == point_and_fraction(units_left(rest, scale, unit), unit)
}

// What's left of rest / scale after any carry.
spec fn units_left(rest: Int, scale: Int, unit: Int) -> Int {
  if scale < 1 or rounded(rest, scale, unit) == unit { 0 } else { rounded(rest, scale, unit) }
}

spec fn is_row(row: [Snippet], scale: Int, unit: Int) -> Bool {
  row.size == scale and every rest, text in row { is_fraction(text, rest, scale, unit) }
}

spec fn has_rows(texts: [Snippet], scale_count: Int, unit: Int) -> Bool {
  every scale in 1..scale_count + 1 {
    first = scale * (scale - 1) / 2
    0 <= first <= texts.size - scale and is_row(texts[first..first + scale], scale, unit)
  }
}

proof fn field_in_parts(corner: Int, numerator: Int, scale: Rise, unit: Int, fraction: Snippet) {
  spec carry = Int(rounded(numerator % scale, scale, unit) == unit)
  spec whole = corner + numerator / scale + carry

  require corner >= 10_000, numerator >= 0, unit >= 1
  require is_fraction(fraction, numerator % scale, scale, unit)

  claim field(corner, numerator, scale, unit)
    == decimal(whole / 10_000) + decimals.last_four(whole % 10_000) + text_in(fraction)

  units = units_left(numerator % scale, scale, unit)
  decimals.spelled_in_parts(corner * unit + rounded(numerator, scale, unit), unit, whole, units)
  decimals.decimal_ends_in_four(whole)
}

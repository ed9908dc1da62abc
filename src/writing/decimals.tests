import sim

fn decimal(whole: Int, units: Int, unit: Unit) -> Text {
  var out = [u8(0); room]
  size = Precision(unit).put(edit out, whole, units)
  out[..size].utf8_lossy()
}

expect [0, 7, 70, 1000, 12_500, -7, -1000, -12_034].map(
  units => decimal(units.floor_div(1000), units.floor_mod(1000), 1000)
) == ["0", "0.007", "0.07", "1", "12.5", "-0.007", "-1", "-12.034"]

test "a whole number of any length" {
  power = 10.pow(each(0..19))
  whole = each(power, power - 1, -power, 1 - power, Int.min_value(), Int.max_value())
  expect decimal(whole, 0, each(1, 1_000_000_000, 100_000_000_000_000_000)) == "{whole}"
}

test "a fraction has its leading zeros and no trailing ones, at any precision" (whole: u32) {
  digit_count = 1 + Sim.below(17)
  digits = List.filled_by(digit_count, _ => sim.one_of(["0", "0", "0", "1", "9"])).join("")
  units = digits.to_int() else panic("they're digits")
  expect decimal(whole, units, 10.pow(digit_count))
    == "{whole}.{digits}".trim_end_chars("0").trim_suffix(".")
}

import random
import sim
import ../rounding/fixed_point { DecimalCount }

test "the tables give the text that working out the digits does" (seed: u32) {
  greatest_scale = Rise(sim.one_of([1, 3, 40, 30_000, 10_000_000, 10_000_001, 200_000_000]))
  corner = sim.one_of([-1, 9999, 10_000, 99_990, 5_400_000_123, 10.pow(17) - 1, 10.pow(17)])
  max_decimals = sim.one_of<DecimalCount?>([none, 0, 1, 5])
  (ruler, fractions) = (Ruler(corner, 100), Fractions(Rounding(greatest_scale, max_decimals), 1600))

  // These reach a little past the end of both tables.
  var rng = random.new(seed), copied = [u8(0); room], worked = [u8(0); room]
  for _ in 0..100 {
    scale = Rise(1 + rng.below(min(greatest_scale, 22)))
    numerator = rng.below(70_000 * scale)
    copied_size = ruler.put(edit copied, numerator, scale, fractions)
    worked_size = ruler.put_digits(edit worked, numerator, scale, fractions.precision)
    expect copied[..copied_size] == worked[..worked_size]
  }
}

// The text of corner + numerator / scale, in a run whose greatest scale is 100.
fn text_of(corner: Int, numerator: Int, scale: Rise, max_decimals: DecimalCount?) -> Text {
  var out = [u8(0); room]
  fractions = Fractions(Rounding(100, max_decimals), 40_000)
  size = Ruler(corner, 40_000).put(edit out, numerator, scale, fractions)
  out[..size].utf8_lossy()
}

test "a half goes up, and zero has no sign" {
  expect [500, -1001, -1].map(corner => text_of(corner, 1, 2, 0)) == ["501", "-1000", "0"]
  expect text_of(-1, 19, 20, 1) == "0"
  expect text_of(-1, 17, 20, 1) == "-0.1"
}

test "rounding up carries into the whole millimetres, with the tables or without" {
  expect text_of(999, 24, 25, 1) == "1000"
  expect text_of(99_999, 24, 25, 1) == "100000"
  expect text_of(Int.max_value() - 1, 24, 25, 1) == "{Int.max_value()}"
}

test "a limit on the decimals never adds any" {
  expect text_of(0, 1, 3, each<DecimalCount?>(none, 4, 5, 17)) == "0.3333"
  expect text_of(0, 1, 3, 3) == "0.333"
}

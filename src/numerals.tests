import random
import sim

test "the tables give the text that working out the digits does" (seed: u32) {
  greatest_scale = Rise(sim.one_of([1, 3, 40, 30_000, 10_000_000, 10_000_001, 200_000_000]))
  corner = sim.one_of([-1, 9999, 10_000, 99_990, 5_400_000_123, 10.pow(17) - 1, 10.pow(17)])
  (ruler, fractions) = (Ruler(corner, 100), Fractions(greatest_scale, 1600))

  // These reach a little past the end of both tables.
  var rng = random.new(seed), copied = [u8(0); coordinate_room], worked = [u8(0); coordinate_room]
  for _ in 0..100 {
    scale = Rise(1 + rng.below(min(greatest_scale, 22)))
    numerator = rng.below(70_000 * scale)
    copied_size = ruler.put(edit copied, numerator, scale, fractions)
    worked_size = ruler.put_digits(edit worked, numerator, scale, fractions.precision)
    expect copied[..copied_size] == worked[..worked_size]
  }
}

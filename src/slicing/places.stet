// Gives each place on the plan one value, however its fractions are written.
import ./slicing { Position, Rise, is_same_place }

part proofs/places

// A position in steps of 2^-56 mm, which is less than any two can differ by.
pub type Place = (i128, i128)

const steps_per_mm = 1 << 56

pub fn place_of(position: Position) -> Place {
  (steps(position.x, position.scale), steps(position.y, position.scale))
}

fn steps(numerator: Int, scale: Rise) -> i128 { (i128(numerator) * steps_per_mm).floor_div(scale) }

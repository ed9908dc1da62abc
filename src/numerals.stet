// Writes coordinates by copying their text from tables, which is several times faster than working
// out their digits. A coordinate that the tables don't cover is left to decimals.
import parallel
import ./decimals { DecimalCount, Precision, Unit, is_fine_enough, room, rounded }
import ./slicing { Position, Rise }
import ./spelling { point_and_fraction, spelled }
import ./survey { Origin }

part proofs/numerals

// Up to 15 bytes of text, with their count in the last byte, so that one move copies them.
type Snippet = [u8; 16]

spec fn text_in(bytes: Snippet) -> [u8] { bytes[..bytes[15] & 15] }

fn snippet(text: [u8]) -> Snippet {
  require text.size < 16
  claim text_in(result) == text

  var bytes = [u8(0); 16]
  bytes[..text.size].copy_from(text)
  bytes[15] = u8(text.size)
  bytes
}

// The text of each rest / scale from its decimal point on, for each scale up to `greatest_scale`.
pub type Fractions {
  precision: Precision,
  pub readonly coarse_unit: Unit?,  // the unit, if the user asked for one that isn't fine enough
  greatest_scale: Size,
  texts: List<Snippet>,
}
  claim if @coarse_unit is some(unit) { unit == @precision.unit }
  claim has_rows(@texts, @greatest_scale, @precision.unit)

pub spec fn Fractions.unit(self) -> Int { @precision.unit }

// Rounding keeps apart any two coordinates whose scales are no greater than this.
pub spec fn Fractions.are_fine_enough(self, scale: Rise) -> Bool {
  every lesser in 1..scale + 1 { is_fine_enough(@precision.unit, lesser) }
}

// Only the user's choice lets a coordinate be written too coarsely for its scale.
pub spec fn Fractions.suit(self, scale: Rise) -> Bool {
  @coarse_unit is not none or @are_fine_enough(scale)
}

// A table's size is held to a part of the number of segments, so that it's worth its making.
pub fn Fractions.new(
  greatest_scale: Rise,
  segment_count: Size,
  max_decimals: DecimalCount?,
) -> Fractions {
  claim if max_decimals is some(count) and not is_fine_enough(10.pow(count), greatest_scale) {
    result.coarse_unit is some(unit) and unit == 10.pow(count)
  } else {
    result.coarse_unit is none and result.are_fine_enough(greatest_scale)
  }

  coarse_unit = coarse_unit_for(greatest_scale, max_decimals)
  precision = Precision(coarse_unit else decimals.unit_for(greatest_scale))
  covered = if precision.unit <= 10.pow(14) {
    min(greatest_scale, min((segment_count / 4).isqrt(), 512))
  } else {
    0
  }

  var texts = List.filled(first_of(covered + 1), snippet(""))
  bounds = List.filled_by(covered + 1, index => first_of(index + 1))
  parallel.parts(edit texts, bounds, (index, edit row) => {
    fill_row(edit row, Rise(index + 1), precision)
  })

  Fractions { precision, coarse_unit, greatest_scale: covered, texts }
}

fn coarse_unit_for(greatest_scale: Rise, max_decimals: DecimalCount?) -> Unit? {
  unit = decimals.unit_with(try max_decimals)
  if unit < greatest_scale * greatest_scale { unit } else { none }
}

fn fill_row(edit row: [Snippet], scale: Rise, precision: Precision) {
  require row.size == scale
  claim is_row(row, scale, precision.unit)

  var out = [u8(0); room]
  for rest in 0..scale {
    invariant every done in 0..rest { is_fraction(row[done], done, scale, precision.unit) }

    (whole, nearest) = decimals.split(rest, scale, precision.unit)
    units = if nearest == precision.unit { 0 } else { nearest }
    size = precision.put(edit out, 0, units)
    proof decimals.spelled_in_parts(units, precision.unit, 0, units)
    prove whole == 0 and out[1..size] == point_and_fraction(units, precision.unit)
    row[rest] = snippet(out[1..size])
  }
}

inline fn first_of(scale: Int) -> Int { scale * (scale - 1) / 2 }

// Writes the coordinates along one axis, which are measured from `corner`.
pub type Ruler {
  pub readonly corner: Int,
  phase: u32,            // how far the corner is past a multiple of 10,000
  leads: List<Snippet>,  // a comma and all but the last four digits, for each 10,000 from there
}
  claim @phase == @corner.floor_mod(10_000) and (@leads.is_empty() or @corner >= 10_000)
  claim every step, lead in @leads { text_in(lead) == "," + decimal(@corner / 10_000 + step) }

// A comma, and corner + numerator / scale to the nearest unit.
pub spec fn field(corner: Int, numerator: Int, scale: Rise, unit: Int) -> [u8] {
  opaque
  "," + spelled(corner * unit + rounded(numerator, scale, unit), unit)
}

// Two coordinates that differ are written differently.
pub proof fn fields_keep_apart(
  corner: Int,
  a: Int,
  a_scale: Rise,
  b: Int,
  b_scale: Rise,
  fractions: Fractions,
) {
  require fractions.are_fine_enough(a_scale), fractions.are_fine_enough(b_scale)
  require a * b_scale != b * a_scale

  spec unit = fractions.unit()
  claim field(corner, a, a_scale, unit) != field(corner, b, b_scale, unit)

  if a * b_scale < b * a_scale {
    decimals.rounding_keeps_apart(a, a_scale, b, b_scale, unit)
  } else {
    decimals.rounding_keeps_apart(b, b_scale, a, a_scale, unit)
  }

  (a_count, b_count) =
    (corner * unit + rounded(a, a_scale, unit), corner * unit + rounded(b, b_scale, unit))
  if spelled(a_count, unit) == spelled(b_count, unit) {
    spelling.spelling_keeps_apart(a_count, b_count, unit)
  }
}

pub fn Ruler.new(corner: Int, segment_count: Size) -> Ruler {
  claim result.corner == corner

  is_covered = 10_000 <= corner < 10.pow(17)
  count = if is_covered { min(segment_count / 16, 4096) } else { 0 }
  leads = List.filled_by(count, step => snippet(",{corner / 10_000 + step}"))
  Ruler { corner, phase: u32(corner.floor_mod(10_000)), leads }
}

// Writing a coordinate may overwrite this many bytes, which is more than it keeps.
pub const coordinate_room = 1 + room

// Returns the size of what it writes.
pub inline fn Ruler.put(
  self,
  edit out: [u8],
  numerator: Int,
  scale: Rise,
  fractions: Fractions,
) -> Size {
  require out.size == coordinate_room, numerator >= 0
  proved require fractions.suit(scale)
  claim result <= coordinate_room
    and out[..result] == field(@corner, numerator, scale, fractions.unit())

  (whole, rest) = (u64(numerator) / u64(scale), u64(numerator) % u64(scale))
  var marks = u32(whole + @phase)
  if fractions.coarse_unit is some(unit) { marks += u32(decimals.carries(Int(rest), scale, unit)) }
  if scale > fractions.greatest_scale or marks / 10_000 >= @leads.size {
    return @put_digits(edit out, numerator, scale, fractions.precision)
  }

  (lead, fraction) = (@leads[marks / 10_000], fractions.texts[first_of(scale) + Int(rest)])
  proof field_in_parts(@corner, numerator, scale, fractions.unit(), fraction)
  join(edit out, lead, marks % 10_000, fraction)
}

inline fn join(edit out: [u8], lead: Snippet, last_digits: Int, fraction: Snippet) -> Size {
  require out.size == coordinate_room, 0 <= last_digits < 10_000
  claim result <= coordinate_room
  claim out[..result] == text_in(lead) + decimals.last_four(last_digits) + text_in(fraction)

  lead_size = Int(lead[15] & 15)
  out[..16].copy_from(lead)
  out.store_le32(lead_size, decimals.four_digits_of(last_digits) | 0x3030_3030)
  prove out[lead_size..lead_size + 4] == decimals.last_four(last_digits)
  out[lead_size + 4..lead_size + 20].copy_from(fraction)
  lead_size + 4 + Int(fraction[15] & 15)
}

simd fn Ruler.put_digits(
  self,
  edit out: [u8],
  numerator: Int,
  scale: Rise,
  precision: Precision,
) -> Size {
  require out.size == coordinate_room, numerator >= 0
  claim result <= coordinate_room
    and out[..result] == field(@corner, numerator, scale, precision.unit)

  (whole, units) = decimals.split(numerator, scale, precision.unit)
  carries = units == precision.unit
  out[0] = ','
  1 + precision.put(edit out[1..], @corner + whole + Int(carries), if carries { 0 } else { units })
}

// How a run spells its coordinates, which is the same in every format.
pub data Notation { east: Ruler, north: Ruler, fractions: Fractions }

pub fn Notation.new(
  origin: Origin,
  greatest_scale: Rise,
  segment_count: Size,
  max_decimals: DecimalCount?,
) -> Notation {
  claim result.fractions.suit(greatest_scale)
  claim if max_decimals is none { result.fractions.are_fine_enough(greatest_scale) }

  Notation {
    east: Ruler(origin.x, segment_count),
    north: Ruler(origin.y, segment_count),
    fractions: Fractions(greatest_scale, segment_count, max_decimals),
  }
}

pub spec fn Notation.fields(self, position: Position) -> [u8] {
  field(@east.corner, position.x, position.scale, @fractions.unit())
    + field(@north.corner, position.y, position.scale, @fractions.unit())
}

// Returns where its text ends.
pub inline fn Notation.put_position(self, edit out: [u8], at: Size, position: Position) -> Size {
  proved require @fractions.suit(position.scale)
  claim at <= result <= min(out.size, at + 2 * coordinate_room)
    and out[..result] == (old out)[..at] + @fields(position)

  Position { x, y, scale } = position
  middle = at + @east.put(edit out[at..at + coordinate_room], x, scale, @fractions)
  middle + @north.put(edit out[middle..middle + coordinate_room], y, scale, @fractions)
}

// Writes coordinates by copying their text from tables, which is several times faster than working
// out their digits. A coordinate that the tables don't cover is left to decimals.
import parallel
import ../reading/survey { Origin }
import ../rounding/fixed_point { is_fine_enough, rounded }
import ../rounding/rounding { Rounding }
import ../slicing/slicing { Position, Rise }
import ./decimals { Precision, room }
import ./spelling { point_and_fraction, spelled }

part proofs/numerals

// Up to 15 bytes of text, with their count in the last byte, so that one move copies them.
type Snippet = [u8; 16]

spec fn text_in(bytes: Snippet) -> [u8] { bytes[..bytes[15] & 15] }

fn snippet(text: [u8]) -> Snippet {
  require text.size < 16
  claim text_in(result) == text

  var bytes = [u8(0); 16]
  bytes[..text.size].copy_from(text)
  bytes[15] = u8(text.size)
  bytes
}

// The text of each rest / scale from its decimal point on, for the scales from 1 to `scale_count`.
type Fractions {
  precision: Precision,
  scale_count: Size,
  may_carry: Bool,  // whether one of them might round up to 1, which is slow to test for
  texts: List<Snippet>,
}
  claim has_rows(@texts, @scale_count, @precision.unit)
  claim @may_carry or every scale in 1..@scale_count + 1 { is_fine_enough(@precision.unit, scale) }

// A table's size is held to a part of the number of segments, so that it's worth its making.
fn Fractions.new(rounding: Rounding, segment_count: Size) -> Fractions {
  claim result.precision.unit == rounding.unit

  precision = Precision(rounding.unit)
  scale_count = if precision.unit <= 10.pow(14) {
    min(rounding.greatest_scale, min((segment_count / 4).isqrt(), 512))
  } else {
    0
  }

  var texts = List.filled(first_of(scale_count + 1), snippet(""))
  bounds = List.filled_by(scale_count + 1, index => first_of(index + 1))
  parallel.parts(edit texts, bounds, (index, edit row) => {
    fill_row(edit row, Rise(index + 1), precision)
  })

  Fractions { precision, scale_count, may_carry: precision.unit < scale_count * scale_count, texts }
}

fn fill_row(edit row: [Snippet], scale: Rise, precision: Precision) {
  require row.size == scale
  claim is_row(row, scale, precision.unit)

  var out = [u8(0); room]
  for rest in 0..scale {
    invariant every done in 0..rest { is_fraction(row[done], done, scale, precision.unit) }

    (whole, nearest) = fixed_point.split(rest, scale, precision.unit)
    units = if nearest == precision.unit { 0 } else { nearest }
    size = precision.put(edit out, 0, units)
    proof decimals.spelled_in_parts(units, precision.unit, 0, units)
    prove whole == 0 and out[1..size] == point_and_fraction(units, precision.unit)
    row[rest] = snippet(out[1..size])
  }
}

inline fn first_of(scale: Int) -> Int { (scale * (scale - 1)) >> 1 }

// Writes the coordinates along one axis, which are measured from `corner`.
type Ruler {
  corner: Int,
  phase: u32,            // how far the corner is past a multiple of 10,000
  leads: List<Snippet>,  // all but the last four digits, for each 10,000 from there
}
  claim @phase == @corner.floor_mod(10_000) and (@leads.is_empty() or @corner >= 10_000)
  claim every step, lead in @leads { text_in(lead) == decimal(@corner / 10_000 + step) }

// The text of corner + numerator / scale to the nearest unit.
pub spec fn field(corner: Int, numerator: Int, scale: Rise, unit: Int) -> [u8] {
  opaque
  spelled(corner * unit + rounded(numerator, scale, unit), unit)
}

// Two coordinates that differ are written differently.
pub proof fn fields_keep_apart(
  corner: Int,
  a: Int,
  a_scale: Rise,
  b: Int,
  b_scale: Rise,
  rounding: Rounding,
) {
  require rounding.keeps_apart(a_scale), rounding.keeps_apart(b_scale)
  require a * b_scale != b * a_scale

  spec unit = rounding.unit
  claim field(corner, a, a_scale, unit) != field(corner, b, b_scale, unit)

  if a * b_scale < b * a_scale {
    fixed_point.rounding_keeps_apart(a, a_scale, b, b_scale, unit)
  } else {
    fixed_point.rounding_keeps_apart(b, b_scale, a, a_scale, unit)
  }

  (a_count, b_count) =
    (corner * unit + rounded(a, a_scale, unit), corner * unit + rounded(b, b_scale, unit))
  if spelled(a_count, unit) == spelled(b_count, unit) {
    spelling.spelling_keeps_apart(a_count, b_count, unit)
  }
}

fn Ruler.new(corner: Int, segment_count: Size) -> Ruler {
  claim result.corner == corner

  is_covered = 10_000 <= corner < 10.pow(17)
  count = if is_covered { min(segment_count / 16, 4096) } else { 0 }
  leads = List.filled_by(count, step => snippet("{corner / 10_000 + step}"))
  Ruler { corner, phase: u32(corner.floor_mod(10_000)), leads }
}

// Returns the size of what it writes.
inline fn Ruler.put(
  self,
  edit out: [u8],
  numerator: Int,
  scale: Rise,
  fractions: Fractions,
) -> Size {
  require out.size == room, numerator >= 0
  claim result <= room
    and out[..result] == field(@corner, numerator, scale, fractions.precision.unit)

  (whole, rest) = (u64(numerator) / u64(scale), u64(numerator) % u64(scale))
  var marks = u32(whole + @phase)
  if fractions.may_carry {
    marks += u32(fixed_point.carries(Int(rest), scale, fractions.precision.unit))
  }

  if scale > fractions.scale_count or marks / 10_000 >= @leads.size {
    return @put_digits(edit out, numerator, scale, fractions.precision)
  }

  (lead, fraction) = (@leads[marks / 10_000], fractions.texts[first_of(scale) + Int(rest)])
  proof field_in_parts(@corner, numerator, scale, fractions.precision.unit, fraction)
  join(edit out, lead, marks % 10_000, fraction)
}

inline fn join(edit out: [u8], lead: Snippet, last_digits: Int, fraction: Snippet) -> Size {
  require out.size == room, 0 <= last_digits < 10_000
  claim result <= room
  claim out[..result] == text_in(lead) + decimals.last_four(last_digits) + text_in(fraction)

  lead_size = Int(lead[15] & 15)
  out[..16].copy_from(lead)
  out.store_le32(lead_size, decimals.four_digits_of(last_digits) | 0x3030_3030)
  prove out[lead_size..lead_size + 4] == decimals.last_four(last_digits)
  out[lead_size + 4..lead_size + 20].copy_from(fraction)
  lead_size + 4 + Int(fraction[15] & 15)
}

simd fn Ruler.put_digits(
  self,
  edit out: [u8],
  numerator: Int,
  scale: Rise,
  precision: Precision,
) -> Size {
  require out.size == room, numerator >= 0
  claim result <= room and out[..result] == field(@corner, numerator, scale, precision.unit)

  (whole, units) = fixed_point.split(numerator, scale, precision.unit)
  carries = units == precision.unit
  precision.put(edit out, @corner + whole + Int(carries), if carries { 0 } else { units })
}

// How a run spells its coordinates, which is the same in every format.
pub type Notation {
  pub readonly rounding: Rounding,
  east: Ruler,
  north: Ruler,
  fractions: Fractions,
}
  claim @fractions.precision.unit == @rounding.unit

pub fn Notation.new(origin: Origin, rounding: Rounding, segment_count: Size) -> Notation {
  claim result.rounding == rounding

  Notation {
    rounding,
    east: Ruler(origin.x, segment_count),
    north: Ruler(origin.y, segment_count),
    fractions: Fractions(rounding, segment_count),
  }
}

pub spec fn Notation.x_field(self, position: Position) -> [u8] {
  field(@east.corner, position.x, position.scale, @rounding.unit)
}

pub spec fn Notation.y_field(self, position: Position) -> [u8] {
  field(@north.corner, position.y, position.scale, @rounding.unit)
}

// A position in CSV, where it comes after other fields.
pub spec fn Notation.fields(self, position: Position) -> [u8] {
  "," + @x_field(position) + "," + @y_field(position)
}

// This and `put_y` return the size of what they write.
pub inline fn Notation.put_x(self, edit out: [u8], position: Position) -> Size {
  require out.size == room
  proved require @rounding.suits(position.scale)
  claim result <= room and out[..result] == @x_field(position)

  @east.put(edit out, position.x, position.scale, @fractions)
}

pub inline fn Notation.put_y(self, edit out: [u8], position: Position) -> Size {
  require out.size == room
  proved require @rounding.suits(position.scale)
  claim result <= room and out[..result] == @y_field(position)

  @north.put(edit out, position.y, position.scale, @fractions)
}

// Writing a position's fields may overwrite this many bytes, which is more than it keeps.
pub const fields_room = 2 * (1 + room)

// Returns where its text ends.
pub inline fn Notation.put_fields(self, edit out: [u8], at: Size, position: Position) -> Size {
  proved require @rounding.suits(position.scale)
  claim at <= result <= min(out.size, at + fields_room)
    and out[..result] == (old out)[..at] + @fields(position)

  out[at] = ','
  middle = at + 1 + @put_x(edit out[at + 1..at + 1 + room], position)
  out[middle] = ','
  middle + 1 + @put_y(edit out[middle + 1..middle + 1 + room], position)
}

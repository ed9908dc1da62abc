// Writes coordinates by copying their text from tables, which is several times faster than working
// out their digits. A coordinate that the tables don't cover is left to decimals.
import parallel
import ./decimals { Precision, is_fine_enough, room }
import ./slicing { Rise }

// Up to 15 bytes of text, with their count in the last byte, so that one move copies them.
type Snippet = [u8; 16]

fn snippet(text: [u8]) -> Snippet {
  require text.size < 16

  var bytes = [u8(0); 16]
  bytes[..text.size].copy_from(text)
  bytes[15] = u8(text.size)
  bytes
}

// The text of each rest / scale from its decimal point on, for each scale up to `greatest_scale`.
pub type Fractions { precision: Precision, greatest_scale: Size, texts: List<Snippet> }

// Rounding keeps apart any two coordinates whose scales are no greater than this.
pub spec fn Fractions.are_fine_enough(self, scale: Rise) -> Bool {
  every lesser in 1..scale + 1 { is_fine_enough(@precision.unit, lesser) }
}

// A table's size is held to a part of the number of segments, so that it's worth its making.
pub fn Fractions.new(greatest_scale: Rise, segment_count: Size) -> Fractions {
  claim result.are_fine_enough(greatest_scale)

  precision = Precision(decimals.unit_for(greatest_scale))
  covered = if precision.unit <= 10.pow(14) {
    min(greatest_scale, min((segment_count / 4).isqrt(), 512))
  } else {
    0
  }

  var texts = List.filled(first_of(covered + 1), snippet(""))
  bounds = List.filled_by(covered + 1, index => first_of(index + 1))
  parallel.parts(edit texts, bounds, (index, edit row) => {
    var out = [u8(0); room]
    for rest, edit text in row {
      size = precision.put(edit out, 0, decimals.split(rest, Rise(index + 1), precision.unit).1)
      text = snippet(out[1..size])
    }
  })

  Fractions { precision, greatest_scale: covered, texts }
}

inline fn first_of(scale: Int) -> Int { scale * (scale - 1) / 2 }

// Writes the coordinates along one axis, which are measured from `corner`.
pub type Ruler {
  corner: Int,
  phase: u32,            // how far the corner is past a multiple of 10,000
  leads: List<Snippet>,  // a comma and all but the last four digits, for each 10,000 from there
}

pub fn Ruler.new(corner: Int, segment_count: Size) -> Ruler {
  is_covered = 10_000 <= corner < 10.pow(17)
  count = if is_covered { min(segment_count / 16, 4096) } else { 0 }
  leads = List.filled_by(count, step => snippet(",{corner / 10_000 + step}"))
  Ruler { corner, phase: u32(corner.floor_mod(10_000)), leads }
}

// Writing a coordinate may overwrite this many bytes, which is more than it keeps.
pub const coordinate_room = 1 + room

// Writes a comma and corner + numerator / scale, and returns their size.
pub inline fn Ruler.put(
  self,
  edit out: [u8],
  numerator: Int,
  scale: Rise,
  fractions: Fractions,
) -> Size {
  require out.size == coordinate_room, numerator >= 0
  proved require fractions.are_fine_enough(scale)

  (whole, rest) = (u64(numerator) / u64(scale), u64(numerator) % u64(scale))
  marks = u32(whole + @phase)
  if scale > fractions.greatest_scale or marks / 10_000 >= @leads.size {
    return @put_digits(edit out, numerator, scale, fractions.precision)
  }

  (lead, fraction) = (@leads[marks / 10_000], fractions.texts[first_of(scale) + Int(rest)])
  lead_size = Int(lead[15] & 15)
  out[..16].copy_from(lead)
  out.store_le32(lead_size, decimals.four_digits_of(marks % 10_000) | 0x3030_3030)
  out[lead_size + 4..lead_size + 20].copy_from(fraction)
  lead_size + 4 + Int(fraction[15] & 15)
}

simd fn Ruler.put_digits(
  self,
  edit out: [u8],
  numerator: Int,
  scale: Rise,
  precision: Precision,
) -> Size {
  require out.size == coordinate_room, numerator >= 0

  (whole, units) = decimals.split(numerator, scale, precision.unit)
  out[0] = ','
  1 + precision.put(edit out[1..], @corner + whole, units)
}

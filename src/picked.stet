// Lists the triangles that vector tests have picked, without a branch for each one.

// The first `size` triangles are the ones that were picked, and the rest is room for more.
pub type Picked { pub readonly triangles: List<u16>, pub readonly size: Size = 0 }

pub fn Picked.new(most: Size) -> Picked { Picked { triangles: List.filled(most + 64, 0) } }

pub fn Picked.clear(edit self) { @size = 0 }

// Adds triangle `first + k` for each bit k that's set.
pub inline fn Picked.add(edit self, first: Size, mask: u64) {
  edit room = @triangles[@size..@size + 64]
  var count = 0
  for byte in 0..8 {
    bits = u8.wrap(mask >> (8 * byte))
    (positions, start) = (set_bits[bits], u16(first + 8 * byte))
    for k in 0..8 { room[count + k] = start +% positions[k] }

    count += bits.count_ones()
  }

  @size += count
}

// The positions of each byte's set bits, followed by zeros.
const set_bits: [[u16; 8]; 256] = set_bits_table()

fn set_bits_table() -> [[u16; 8]; 256] {
  var rows = [[u16(0); 8]; 256]
  for byte in 0..256 {
    var count = 0
    for bit in 0..8 {
      if (byte >> bit) & 1 == 0 { continue }
      rows[byte][count] = u16(bit)
      count += 1
    }
  }

  rows
}

test "a triangle is added for each set bit" (first: u64, second: u64) {
  var picked = Picked(128)
  picked.add(0, first)
  picked.add(64, second)
  expected =
    List.filled_by(128, k => u16(k)).filter(k => ([first, second][k / 64] >> (k % 64)) & 1 == 1)
  expect picked.triangles[..picked.size] == expected
}

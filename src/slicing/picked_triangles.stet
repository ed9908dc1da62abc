// Lists the triangles that vector tests have picked, without a branch for each one.
must only panic explicitly

part proofs/picked_triangles

// The first `size` triangles are the ones that were picked, and the rest is room for more.
pub type Picked { pub readonly triangles: List<u16>, pub readonly size: Size = 0 }
  claim @size <= @triangles.size

pub spec fn Picked.items(self) -> [u16] { @triangles[..@size] }

pub fn Picked.new(most: Size) -> Picked {
  require most <= 1 << 16
  claim result.size == 0 and result.triangles.size == most + 64

  Picked { triangles: List.filled(most + 64, 0) }
}

pub fn Picked.clear(edit self) { @size = 0 }

// Adds triangle `first + k` for each bit k that's set.
pub inline fn Picked.add(edit self, first: Size, mask: u64) {
  require first + 64 <= 1 << 16, @size + 64 <= @triangles.size
  claim @size <= old @size + 64 and @triangles.size == old @triangles.size
  claim every triangle: u16 {
    @items().count_of(triangle)
      == (old self).items().count_of(triangle) + Int(has_bit(mask, triangle - first))
  }

  size = @size
  count = list_bits(edit @triangles[size..size + 64], first, mask)
  @size += count
  prove @items() == (old self).items() + @triangles[size..size + 64][..count]
}

// Returns how many bits are set, and may overwrite the rest of the room.
inline fn list_bits(edit room: [u16], first: Size, mask: u64) -> Size {
  require room.size == 64, first + 64 <= 1 << 16
  claim result <= 64
  claim every triangle: u16 {
    room[..result].count_of(triangle) == Int(has_bit(mask, triangle - first))
  }

  var count: Size = 0
  for byte in 0..8 {
    invariant count <= 8 * byte
    invariant every triangle: u16 {
      room[..count].count_of(triangle)
        == Int(triangle < first + 8 * byte and has_bit(mask, triangle - first))
    }

    bits = u8.wrap(mask >> (8 * byte))
    (positions, start) = (set_bits.of_byte(bits), u16(first + 8 * byte))
    spec before = room[..count]
    for k in 0..8 { room[count + k] = start +% positions[k] }

    spec added = room[count..count + bits.count_ones()]
    proof row_lists_bits(positions, bits, start, added)
    count += bits.count_ones()
    prove room[..count] == before + added
  }

  count
}

// The positions of each byte's set bits, followed by zeros.
type SetBits { rows: [[u16; 8]; 256] }
  claim every byte: u8 { lists_bits(@rows[byte], byte) }

const set_bits: SetBits = SetBits()

inline fn SetBits.of_byte(self, byte: u8) -> [u16; 8] {
  claim lists_bits(result, byte)

  @rows[byte]
}

fn SetBits.new() -> SetBits {
  var rows = [[u16(0); 8]; 256]
  for byte in 0..256 { rows[byte] = positions_in(u8(byte)) }

  SetBits { rows }
}

fn positions_in(byte: u8) -> [u16; 8] {
  claim lists_bits(result, byte)

  var row = [u16(0); 8], count: Size = 0
  for bit in 0..8 {
    invariant count <= bit and count + (u64(byte) >> bit).count_ones() == byte.count_ones()
    invariant every each in 0..8 {
      row[..count].count(position => position == each) == Int(each < bit and has_bit(byte, each))
    }

    if (byte >> bit) & 1 == 0 { continue }
    row[count] = u16(bit)
    count += 1
  }

  row
}

test "a triangle is added for each set bit" (first: u64, second: u64) {
  var picked = Picked(128)
  picked.add(0, first)
  picked.add(64, second)
  expected =
    List.filled_by(128, k => u16(k)).filter(k => ([first, second][k / 64] >> (k % 64)) & 1 == 1)
  expect picked.triangles[..picked.size] == expected
}

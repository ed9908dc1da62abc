// The lemmas that take a mask apart into bytes, and a byte into its bits.
part of picked_triangles

spec fn lists_bits(row: [u16; 8], byte: u8) -> Bool {
  opaque
  (every k in 0..8 { row[k] < 8 }) and every bit in 0..8 {
    row[..byte.count_ones()].count(position => position == bit) == Int(has_bit(byte, bit))
  }
}

proof fn row_lists_bits(row: [u16; 8], bits: u8, start: u16, added: [u16]) {
  require lists_bits(row, bits), start + 8 <= 1 << 16, added.size == bits.count_ones()
  require every k in 0..added.size { added[k] == start +% row[k] }
  claim every triangle: u16 {
    added.count_of(triangle) == Int(triangle < start + 8 and has_bit(bits, triangle - start))
  } by {
    prove every n in 0..added.size + 1 {
      added[..n].count_of(triangle) == row[..n].count(position => position == triangle - start)
    }
  }
}

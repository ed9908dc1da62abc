// Says exactly which side of a segment a place is on, however long the segment or fine the place.
import big { Integer }
import ../slicing/slicing { Segment }

// 1 if (x / scale, y / scale) is to the left of the segment's line, -1 if it's to the right, and 0
// if it's on it.
pub fn side_of(segment: Segment, x: i128, y: i128, scale: Int) -> Int {
  Segment { start, end, .. } = segment
  along_x = i128(end.x) * start.scale - i128(start.x) * end.scale
  along_y = i128(end.y) * start.scale - i128(start.y) * end.scale
  apart_x = x * start.scale - i128(start.x) * scale
  apart_y = y * start.scale - i128(start.y) * scale
  compare_products(along_x, apart_y, along_y, apart_x)
}

fn compare_products(a: i128, b: i128, c: i128, d: i128) -> Int {
  claim result == if a * b < c * d { -1 } else { Int(a * b > c * d) }

  if fits_int(a) and fits_int(b) and fits_int(c) and fits_int(d) {
    return Int((a * b - c * d).sign())
  }

  product(a, b).compare(product(c, d))
}

fn fits_int(number: i128) -> Bool { -Int.max_value() <= number <= Int.max_value() }

fn product(a: i128, b: i128) -> Integer { Integer.from_i128(a).mul(Integer.from_i128(b)) }

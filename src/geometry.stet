// Surveyed points, and exact tests of how they lie on the plan. Every length is in millimetres.
must only panic explicitly

// These limits let every test and every crossing be worked out exactly, in 128 bits at most.
pub const max_offset = 1_000_000_000  // 1,000 km
pub const max_height = 100_000_000    // 100 km

// A distance east or north of the site's south-west corner.
pub type Offset = i32 where 0 <= it <= max_offset
pub type Height = i32 where -max_height <= it <= max_height

pub data Point { x: Offset, y: Offset, z: Height }

// Twice the area of the triangle on the plan. It's positive if a, b and c run anticlockwise,
// negative if they run clockwise, and 0 if they're on one line.
pub fn turn(a: Point, b: Point, c: Point) -> Int {
  (Int(b.x) - a.x) * (Int(c.y) - a.y) - (Int(b.y) - a.y) * (Int(c.x) - a.x)
}

// Whether d is strictly inside the circle through a, b and c, which run anticlockwise.
pub fn is_in_circle(a: Point, b: Point, c: Point, d: Point) -> Bool {
  i128(squared_distance(a, d)) * turn(d, b, c)
      + i128(squared_distance(b, d)) * turn(d, c, a)
      + i128(squared_distance(c, d)) * turn(d, a, b)
    > 0
}

pub fn squared_distance(a: Point, b: Point) -> Int {
  (east, north) = (Int(a.x) - b.x, Int(a.y) - b.y)
  east * east + north * north
}

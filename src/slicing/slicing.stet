// Where one level cuts one triangle. Every segment that's written comes from `slice`.
must only panic explicitly

import ../geometry { Height, Point, max_height, turn }

part proofs/slicing

pub data Triangle {
  low: Point,
  middle: Point,
  high: Point,

  // A top edge that lies along a level can belong to two triangles, and only one may draw it.
  draws_top_edge: Bool = true,
} where low.z <= middle.z <= high.z, turn(low, middle, high) != 0

// How much higher one end of a cut edge is than the other.
pub type Rise = Int where 1 <= it <= 2 * max_height

// The exact place (x / scale, y / scale) on the plan.
pub data Position { x: Int, y: Int, scale: Rise }

pub data Segment { level: Height, start: Position, end: Position }

pub Position is Ordered
pub Segment is Ordered

// The greater of its ends' scales.
pub spec fn Segment.scale(self) -> Rise { max(@start.scale, @end.scale) }

pub fn Segment.reversed(self) -> Segment { Segment { level: @level, start: @end, end: @start } }

// A vertex exactly on the level counts as just above it.
pub fn Triangle.spans(self, level: Height) -> Bool { @low.z < level <= @high.z }

pub fn Triangle.slice(self, level: Height) -> Segment? {
  // There's a segment just when the level passes through the inside of the triangle, or along a top
  // edge that's this triangle's to draw.
  claim (result is not none)
    == (@low.z < level < @high.z
      or (@draws_top_edge and @low.z < level and @middle.z == level == @high.z))
  claim if result is some(segment) {
    segment.level == level
      and is_on_outline(segment.start, self, level)
      and is_on_outline(segment.end, self, level)
  }

  claim if result is some(segment) { not is_same_place(segment.start, segment.end) }

  if not @spans(level) { return none }

  // At the very top there's either a lone vertex, which has no length, or a whole edge.
  if level == @high.z and not (level == @middle.z and @draws_top_edge) { return none }

  (below, above) = if level <= @middle.z { (@low, @middle) } else { (@middle, @high) }
  (start, end) = (crossing(@low, @high, level), crossing(below, above, level))
  prove not is_same_place(start, end) by {
    if level <= @middle.z {
      edges_part(@low, @high, @middle, start, end, level - @low.z)
    } else {
      edges_part(@high, @low, @middle, start, end, @high.z - level)
    }
  }

  Segment { level, start, end }
}

// The same segment, running so that the triangle's lower ground is on its right.
pub fn Triangle.directed_slice(self, level: Height) -> Segment? {
  claim result == @slice(level) or result == @slice(level).map(segment => segment.reversed())
  claim if result is some(segment) {
    every corner in [@low, @middle, @high] { (corner.z < level) == (leftness(segment, corner) < 0) }
  }

  segment = try @slice(level)
  proof if level <= @middle.z {
    sides_of_cut(@low, @high, @middle, segment, level - @low.z)
  } else {
    sides_of_cut(@high, @low, @middle, segment, @high.z - level)
  }

  if @lower_ground() is :right { segment } else { segment.reversed() }
}

// Which side of a segment the lower ground is on. A ridge has it on both.
pub type Side = left | right | both

// The side of every segment from `slice` that has this triangle's lower ground.
pub fn Triangle.lower_ground(self) -> Side {
  if turn(@low, @middle, @high) > 0 { :right } else { :left }
}

fn crossing(below: Point, above: Point, level: Height) -> Position {
  proved require below.z < level <= above.z
  claim is_on_edge(result, below, above, level)

  (climbed, remaining) = (Int(level) - below.z, Int(above.z) - level)
  Position {
    x: below.x * remaining + above.x * climbed,
    y: below.y * remaining + above.y * climbed,
    scale: climbed + remaining,
  }
}

// The position is as far along the edge from a to b as the level is up it.
spec fn is_on_edge(position: Position, a: Point, b: Point, level: Int) -> Bool {
  a.z < level <= b.z
    and position.scale == b.z - a.z
    and position.x - a.x * position.scale == (b.x - a.x) * (level - a.z)
    and position.y - a.y * position.scale == (b.y - a.y) * (level - a.z)
}

pub spec fn is_on_outline(position: Position, triangle: Triangle, level: Int) -> Bool {
  is_on_edge(position, triangle.low, triangle.middle, level)
    or is_on_edge(position, triangle.middle, triangle.high, level)
    or is_on_edge(position, triangle.low, triangle.high, level)
}

// Positive if the point is to the left of the segment's line, and negative if it's to the right.
spec fn leftness(segment: Segment, point: Point) -> Int {
  Segment { start, end, .. } = segment
  (start.x - point.x * start.scale) * (end.y - point.y * end.scale)
    - (start.y - point.y * start.scale) * (end.x - point.x * end.scale)
}

pub spec fn is_same_place(a: Position, b: Position) -> Bool {
  a.x * b.scale == b.x * a.scale and a.y * b.scale == b.y * a.scale
}

// A few thousand triangles, packed so that their heights fit in a core's fastest cache.
import ../geometry { Height, Point }
import ../integer_widths { Lane }
import ./slicing { Triangle }

pub const max_size = 8192

// Indexes of a triangle's points, counted from its patch's first point.
pub data Corners { low: u16, middle: u16, high: u16 }

// Each triangle's lowest height above the patch's, and how far it rises from there. Flat triangles
// are added, which no level crosses, to fill the last group.
pub data Spans<L> { lows: List<L>, rises: List<L> }
  where lows.size == rises.size <= max_size, lows.size % group_size == 0

pub const group_size = 64

pub spec fn Spans.low<L: Lane>(self, triangle: Int) -> Int {
  if 0 <= triangle < @lows.size { @lows[triangle].int() } else { 0 }
}

pub spec fn Spans.high<L: Lane>(self, triangle: Int) -> Int {
  if 0 <= triangle < @lows.size { @lows[triangle].int() + @rises[triangle].int() } else { 0 }
}

// A vertex exactly at the height counts as just above it.
pub spec fn Spans.is_spanning<L: Lane>(self, triangle: Int, height: Int) -> Bool {
  @low(triangle) < height <= @high(triangle)
}

// No triangle is higher than this, and a lane can hold it.
pub spec fn Spans.is_within<L: Lane>(self, relief: Int) -> Bool {
  0 <= relief <= L.most().int() and every triangle in 0..@lows.size { @high(triangle) <= relief }
}

pub type AnySpans = narrow(Spans<u16>) | wide(Spans<u32>)

pub data Triangles {
  first_point: Size,
  corners: List<Corners>,
  draws_top_edges: Bool,  // Either all of them do, or none does.
}

pub type Patch {
  pub readonly triangles: Triangles,
  pub readonly lowest: Height,
  pub readonly highest: Height,
  pub readonly spans: AnySpans,
}
  claim every index in @triangles.corners.size..max_size { @low(index) == @high(index) }
  claim @triangles.corners.size <= max_size
  claim match @spans {
    :narrow(spans) => spans.is_within(@highest - @lowest)
    :wide(spans) => spans.is_within(@highest - @lowest)
  }

// The heights of a triangle's lowest and highest vertices, as the spans give them.
pub spec fn Patch.low(self, triangle: Int) -> Int {
  @lowest + match @spans {
    :narrow(spans) => spans.low(triangle)
    :wide(spans) => spans.low(triangle)
  }
}

pub spec fn Patch.high(self, triangle: Int) -> Int {
  @lowest + match @spans {
    :narrow(spans) => spans.high(triangle)
    :wide(spans) => spans.high(triangle)
  }
}

// These are the patch's own spans, whichever width they have.
pub spec fn Patch.has_spans<L: Lane>(self, spans: Spans<L>) -> Bool {
  spans.is_within(@highest - @lowest) and every triangle: u16 {
    @low(triangle) == @lowest + spans.low(triangle)
      and @high(triangle) == @lowest + spans.high(triangle)
  }
}

// Whether a triangle has a segment at this level. Both methods are proved to find just these.
pub spec fn Patch.is_cut(self, triangle: Int, level: Int) -> Bool {
  @low(triangle) < level < @high(triangle) + Int(@triangles.draws_top_edges)
}

// The spans say that a triangle is cut just when slicing its own points gives a segment.
pub proof fn cuts_are_slices(patch: Patch, points: [Point], triangle: u16, level: Height) {
  require patch.describes(points, patch.triangles.first_point)
  claim if triangle >= patch.triangles.corners.size { not patch.is_cut(triangle, level) }
  claim if patch.triangles.at(triangle, points) returns own {
    patch.is_cut(triangle, level) == (own.slice(level) is not none)
  }
}

// The corners are in order of height, and if they're to draw their top edge, it's level.
pub spec fn Corners.fit(self, points: [Point], first_point: Int, draws_top_edge: Bool) -> Bool {
  (low, middle, high) = (first_point + @low, first_point + @middle, first_point + @high)
  0 <= first_point
    and low < points.size
    and middle < points.size
    and high < points.size
    and points[low].z <= points[middle].z <= points[high].z
    and (not draws_top_edge or points[middle].z == points[high].z)
}

// The spans are the heights of the triangles' own points, which are counted from `first_point`.
pub spec fn Patch.describes(self, points: [Point], first_point: Int) -> Bool {
  every index, corners in @triangles.corners {
    corners.fit(points, first_point, @triangles.draws_top_edges)
      and @low(index) == points[first_point + corners.low].z
      and @high(index) == points[first_point + corners.high].z
  }
}

pub spec fn all_fit(corners: [Corners], points: [Point], draws_top_edges: Bool) -> Bool {
  every triangle in corners { triangle.fit(points, 0, draws_top_edges) }
}

// `points` are all of the mesh's.
pub spec fn all_describe(patches: [Patch], points: [Point]) -> Bool {
  every patch in patches { patch.describes(points, patch.triangles.first_point) }
}

// `points` are the mesh's from `first_point` on.
pub spec fn all_describe_part(patches: [Patch], points: [Point], first_point: Int) -> Bool {
  every patch in patches {
    patch.triangles.first_point == first_point and patch.describes(points, 0)
  }
}

// Packs triangles into as many patches as they need. `points` starts at `first_point`.
pub fn pack(
  corners: [Corners],
  points: [Point],
  first_point: Size,
  draws_top_edges: Bool,
) -> List<Patch> {
  proved require all_fit(corners, points, draws_top_edges)
  claim all_describe_part(result, points, first_point)

  corners.chunks(max_size).map(part => Patch(part, points, first_point, draws_top_edges))
}

// Packs triangles that have points of their own, which are added to `points`.
pub fn pack_loose(triangles: [Triangle], edit points: List<Point>) -> List<Patch> {
  claim (old points).is_prefix_of(points)
  claim all_describe(result, points)

  var patches = List<Patch>()
  for draws in [false, true] {
    invariant (old points).is_prefix_of(points) and all_describe(patches, points)

    for part in triangles.filter(triangle => has_edge_to_draw(triangle) == draws).chunks(max_size) {
      (corners, own_points) = unshared(part)
      patches.push(Patch(corners, own_points, points.size, draws))
      points.extend(own_points)
    }
  }

  patches
}

// Gives each triangle three points of its own.
fn unshared(triangles: [Triangle]) -> (List<Corners>, List<Point>) {
  claim are_unshared(result.0, result.1, triangles)

  var corners = List<Corners>(), points = List<Point>()
  for Triangle { low, middle, high, .. } in triangles {
    first = u16(points.size)
    corners.push(Corners { low: first, middle: first + 1, high: first + 2 })
    points.extend([low, middle, high])
  }

  (corners, points)
}

spec fn are_unshared(corners: [Corners], points: [Point], triangles: [Triangle]) -> Bool {
  corners.size == triangles.size and every index, own in corners {
    points.get(own.low) == triangles[index].low
      and points.get(own.middle) == triangles[index].middle
      and points.get(own.high) == triangles[index].high
  }
}

fn has_edge_to_draw(triangle: Triangle) -> Bool {
  triangle.draws_top_edge and triangle.middle.z == triangle.high.z
}

simd fn Patch.new(corners: [Corners], points: [Point], first_point: Size, draws: Bool) -> Patch {
  require 1 <= corners.size <= max_size
  proved require all_fit(corners, points, draws)
  claim result.triangles.first_point == first_point
  claim result.triangles.corners == corners and result.triangles.draws_top_edges == draws
  claim result.describes(points, 0)

  lows = corners.map(triangle => points[triangle.low].z)
  highs = corners.map(triangle => points[triangle.high].z)
  var lowest = lows[0], highest = highs[0]
  for low in lows { lowest = min(lowest, low) }
  for high in highs { highest = max(highest, high) }

  spans: AnySpans = if highest - lowest <= u16.max_value() {
    :narrow(spans_of<u16>(lows, highs, lowest))
  } else {
    :wide(spans_of<u32>(lows, highs, lowest))
  }

  triangles = Triangles { first_point, corners, draws_top_edges: draws }
  Patch { triangles, lowest, highest, spans }
}

inline fn spans_of<L: Lane>(lows: [Height], highs: [Height], lowest: Height) -> Spans<L> {
  require lows.size == highs.size
  claim every index in 0..lows.size {
    lowest + result.low(index) == lows[index] and lowest + result.high(index) == highs[index]
  }

  claim every index in lows.size..max_size { result.high(index) == 0 and result.low(index) == 0 }

  size = lows.size.round_up(group_size)
  var above = List<L>.filled(size, 0), rises = List<L>.filled(size, 0)
  for index, low in lows {
    above[index] = L.of(low - lowest)
    rises[index] = L.of(highs[index] - low)
  }

  Spans { lows: above, rises }
}

// Frees the spans, which only finding the segments needs.
pub fn Patch.into_triangles(take self) -> Triangles { take @triangles }

// `points` are all of the mesh's.
pub inline fn Triangles.at(self, index: Size, points: [Point]) -> Triangle {
  Corners { low, middle, high } = @corners[index]
  Triangle {
    low: points[@first_point + low],
    middle: points[@first_point + middle],
    high: points[@first_point + high],
    draws_top_edge: @draws_top_edges,
  }
}

// No segment of this triangle has an end whose scale is greater than `most`.
pub spec fn Triangles.rises_at_most(self, index: Int, points: [Point], most: Int) -> Bool {
  if not 0 <= index < @corners.size { return true }
  (low, high) = (@first_point + @corners[index].low, @first_point + @corners[index].high)
  max(low, high) < points.size and points[high].z - points[low].z <= most
}

// The most that any of these triangles rises, or 0 if there are none.
pub fn Patch.greatest_rise(self, triangles: [u16]) -> Int {
  claim every triangle in triangles { @high(triangle) - @low(triangle) <= result }

  match @spans {
    :narrow(spans) => spans.greatest_rise(triangles)
    :wide(spans) => spans.greatest_rise(triangles)
  }
}

fn Spans.greatest_rise<L: Lane>(self, triangles: [u16]) -> Int {
  claim every triangle in triangles { @high(triangle) - @low(triangle) <= result }

  var greatest = 0
  for triangle in triangles { greatest = max(greatest, @rises[triangle].int()) }

  greatest
}

// A few thousand triangles, packed so that their heights fit in a core's fastest cache.
import ./geometry { Height, Point }
import ./slicing { Triangle }
import ./whole { Lane }

pub const max_size = 8192

// Indexes of a triangle's points, counted from its patch's first point.
pub data Corners { low: u16, middle: u16, high: u16 }

// Each triangle's lowest height above the patch's, and how far it rises from there. Flat triangles
// are added, which no level crosses, to fill the last group.
pub data Spans<L> { lows: List<L>, rises: List<L> }
  where lows.size == rises.size <= max_size, lows.size % group_size == 0

pub const group_size = 64

pub type AnySpans = narrow(Spans<u16>) | wide(Spans<u32>)

pub data Triangles {
  first_point: Size,
  corners: List<Corners>,
  draws_top_edges: Bool,  // Either all of them do, or none does.
}

pub type Patch {
  pub readonly triangles: Triangles,
  pub readonly lowest: Height,
  pub readonly highest: Height,
  pub readonly spans: AnySpans,
}

// Packs triangles into as many patches as they need. `points` starts at `first_point`.
pub fn pack(
  corners: [Corners],
  points: [Point],
  first_point: Size,
  draws_top_edges: Bool,
) -> List<Patch> {
  corners.chunks(max_size).map(part => Patch(part, points, first_point, draws_top_edges))
}

// Packs triangles that have points of their own, which are added to `points`.
pub fn pack_loose(triangles: [Triangle], edit points: List<Point>) -> List<Patch> {
  var patches = List<Patch>()
  for draws in [false, true] {
    for part in triangles.filter(triangle => has_edge_to_draw(triangle) == draws).chunks(max_size) {
      first_point = points.size
      for triangle in part {
        points.extend([triangle.low, triangle.middle, triangle.high])
      }

      corners = List.filled_by(part.size, index => {
        Corners { low: u16(3 * index), middle: u16(3 * index + 1), high: u16(3 * index + 2) }
      })

      patches.push(Patch(corners, points[first_point..], first_point, draws))
    }
  }

  patches
}

fn has_edge_to_draw(triangle: Triangle) -> Bool {
  triangle.draws_top_edge and triangle.middle.z == triangle.high.z
}

simd fn Patch.new(corners: [Corners], points: [Point], first_point: Size, draws: Bool) -> Patch {
  require 1 <= corners.size <= max_size

  lows = corners.map(triangle => points[triangle.low].z)
  highs = corners.map(triangle => points[triangle.high].z)
  var lowest = lows[0], highest = highs[0]
  for low in lows { lowest = min(lowest, low) }
  for high in highs { highest = max(highest, high) }

  spans: AnySpans = if highest - lowest <= u16.max_value() {
    :narrow(spans_of<u16>(lows, highs, lowest))
  } else {
    :wide(spans_of<u32>(lows, highs, lowest))
  }

  triangles = Triangles { first_point, corners, draws_top_edges: draws }
  Patch { triangles, lowest, highest, spans }
}

inline fn spans_of<L: Lane>(lows: [Height], highs: [Height], lowest: Height) -> Spans<L> {
  require lows.size == highs.size

  size = lows.size.round_up(group_size)
  var above = List<L>.filled(size, 0), rises = List<L>.filled(size, 0)
  for index, low in lows {
    above[index] = L.of(low - lowest)
    rises[index] = L.of(highs[index] - low)
  }

  Spans { lows: above, rises }
}

// Frees the spans, which only finding the segments needs.
pub fn Patch.into_triangles(take self) -> Triangles { take @triangles }

// `points` are all of the mesh's.
pub inline fn Triangles.at(self, index: Size, points: [Point]) -> Triangle {
  Corners { low, middle, high } = @corners[index]
  Triangle {
    low: points[@first_point + low],
    middle: points[@first_point + middle],
    high: points[@first_point + high],
    draws_top_edge: @draws_top_edges,
  }
}

// The most that any of these triangles rises, or 0 if there are none.
pub fn Patch.greatest_rise(self, triangles: [u16]) -> Int {
  match @spans {
    :narrow(spans) => spans.greatest_rise(triangles)
    :wide(spans) => spans.greatest_rise(triangles)
  }
}

fn Spans.greatest_rise<L: Lane>(self, triangles: [u16]) -> Int {
  var greatest = 0
  for triangle in triangles { greatest = max(greatest, @rises[triangle].int()) }

  greatest
}

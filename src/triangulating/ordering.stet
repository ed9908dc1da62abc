// Puts points in the orders that the triangulation needs.
import parallel
import random
import sorted/numbers
import ../geometry { Offset, Point, max_offset }

// A direction in which to order the points. Each half of a cut is "left" or "right" along it.
pub type Axis = eastward | northward

pub fn Axis.other(self) -> Axis {
  if self is :eastward { :northward } else { :eastward }
}

// Each place has its own rank, since the other coordinate breaks ties.
pub fn Axis.rank(self, point: Point) -> Int {
  match self {
    :eastward => (Int(point.x) << 30) + point.y
    :northward => (Int(point.y) << 30) - point.x
  }
}

// The least rectangle that holds some points.
pub data Bounds { west: Offset, south: Offset, east: Offset, north: Offset }

pub simd fn Bounds.new(points: [Point]) -> Bounds {
  var west: Offset = max_offset, south: Offset = max_offset, east: Offset = 0, north: Offset = 0
  for point in points {
    (west, east) = (min(west, point.x), max(east, point.x))
    (south, north) = (min(south, point.y), max(north, point.y))
  }

  Bounds { west, south, east, north }
}

// How far a point that's within the bounds is from their nearest side.
pub fn Bounds.clearance(self, point: Point) -> Int {
  min(min(point.x - @west, @east - point.x), min(point.y - @south, @north - point.y))
}

pub fn sort_eastward(edit points: [Point]) {
  if points.is_empty() { return }

  // Plain numbers sort fastest, so pack each point's place and index into one if they fit.
  Bounds { west, south, east, north } = Bounds(points)
  (y_bits, index_bits) = (u64(north - south).bit_width(), u64(points.size).bit_width())
  if u64(east - west).bit_width() + y_bits + index_bits > 64 {
    points.sort_by_int(point => Axis.eastward.rank(point))
    return
  }

  var keys = List.filled_by(points.size, index => {
    place = (u64(points[index].x - west) << y_bits) | u64(points[index].y - south)
    (place << index_bits) | u64(index)
  })

  numbers.sort_u64s(edit keys)

  unsorted = points.list()
  for at, key in keys { points[at] = unsorted[Int(key & ((1 << index_bits) - 1))] }
}

// Points are halved, eastward and northward in turn, until the parts are small enough to be blocks.
// Block k is points[bounds[k]..bounds[k + 1]], and its own first cut is along `axis`.
pub data Blocks { bounds: List<Int>, axis: Axis }

// A u16 can number a block's points, and no block is left with fewer than two.
pub type BlockSize = Int where 4 <= it <= 1 << 15

// Moves the points into blocks, and leaves each block in eastward order.
pub fn cut_into_blocks(edit points: [Point], block_size: BlockSize) -> Blocks {
  if not is_eastward(points) { sort_eastward(edit points) }

  var bounds: List<Int> = [0, points.size], axis = Axis.eastward
  while points.size.ceil_div(bounds.size - 1) > block_size {
    if axis is :northward {
      parallel.parts(edit points, bounds, (_, edit part) => halve_northward(edit part))
    }

    bounds = List.filled_by(2 * bounds.size - 1, k => (bounds[k / 2] + bounds[(k + 1) / 2]) / 2)
    axis = axis.other()
  }

  Blocks { bounds, axis }
}

fn is_eastward(points: [Point]) -> Bool {
  stretch = 1 << 16
  not parallel
    .filled_by(points.size.ceil_div(stretch), k => {
      points[k * stretch..].first_items(stretch + 1)
        .is_sorted_by(point => Axis.eastward.rank(point))
    })
    .has(false)
}

// Moves the southern half of the points to the front, and keeps the order within each half.
simd fn halve_northward(edit points: [Point]) {
  half = points.size / 2
  median = northward_median(points)

  // Storing every point in both halves avoids a branch that the processor couldn't predict.
  var northern = List.filled(points.size - half + 1, Point { x: 0, y: 0, z: 0 }), southern: Size = 0
  for at in 0..points.size {
    point = points[at]
    points[southern] = point
    northern[at - southern] = point
    southern += Int(Axis.northward.rank(point) < median)
  }

  points[half..].copy_from(northern[..northern.size - 1])
}

// The least northward rank in the northern half. A sample nearly always gives a narrow band that
// holds it, and only that band has to be sorted.
simd fn northward_median(points: [Point]) -> Int {
  var rng = random.new(0)
  var sample =
    List.filled_by(points.size / 128 + 1, _ => Axis.northward.rank(points[rng.below(points.size)]))
  numbers.sort_ints(edit sample)

  var spread = 2 * sample.size.isqrt()
  loop {
    least = sample.get(sample.size / 2 - spread) else Int.min_value()
    most = sample.get(sample.size / 2 + spread) else Int.max_value()
    if median_within(points, least, most) is some(median) { return median }
    spread *= 4
  }
}

inline fn median_within(points: [Point], least: Int, most: Int) -> Int? {
  require least <= most

  var below = 0, band = List<Int>(), found = [0; 256]
  for part in points.chunks(found.size) {
    var count: Size = 0
    for point in part {
      rank = Axis.northward.rank(point)
      found[count] = rank
      below += Int(rank < least)
      count += Int(rank <= most) - Int(rank < least)
    }

    band.extend(found[..count])
  }

  numbers.sort_ints(edit band)
  try band.get(points.size / 2 - below)
}

// The indexes of a block's points in northward order. The points are in eastward order.
pub simd fn northward_order(points: [Point]) -> List<u16> {
  require points.size <= 1 << 16

  // Of two points with the same y, the later one comes first.
  var keys = List.filled_by(points.size, index => (u64(points[index].y) << 16) | u64(~u16(index)))
  numbers.sort_u64s(edit keys)
  keys.map(key => ~u16.wrap(key))
}

test "points are sorted by x and then y, on a site of any size" (points: List<Point>) {
  shift = each(0, 10, 27)
  var near = points.map(point => Point { x: point.x >> shift, y: point.y >> shift, z: point.z })
  expected = near.sorted_by(point => (point.x, point.y))
  sort_eastward(edit near)
  expect near == expected
}

test "a band gives the median if it holds it, and otherwise nothing" {
  points = List.filled_by(10, y => Point { x: 0, y: Offset(y), z: 0 })
  ranks = points.map(point => Axis.northward.rank(point))
  (least, most) = (each(0..10), each(0..10))
  found = median_within(points, ranks[least], ranks[max(least, most)])
  expect if least <= 5 <= max(least, most) { found == ranks[5] } else { found is none }
}

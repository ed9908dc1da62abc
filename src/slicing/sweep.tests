import random
import sim
import ../fixtures { triangle }
import ../geometry { Height, Point, max_height }
import ../plain/naive as plain
import ./naive
import ./slicing { Triangle }

// There are only a few heights, so that vertices often tie, and often sit on a level.
type FewHeights = i32 where 0 <= it <= 8
type SmallInterval = Int where 1 <= it <= 5

test "at each level, the active set is exactly the triangles that span it" (
  corners: List<(FewHeights, FewHeights)>,
  interval: SmallInterval,
) {
  var lows = corners.map(((a, b)) => u16(min(a, b)))
  var rises = corners.map(((a, b)) => u16(max(a, b) - min(a, b)))
  lows.grow_to(corners.size.round_up(group_size), 0)
  rises.grow_to(lows.size, 0)

  first = 1 + Sim.below(interval)
  var front = front_of(Spans { lows, rises }, first, interval)
  for step in 0..10 {
    level = first + step * interval
    front.rise_to(level)
    spanning = List.filled_by(lows.size, i => i).filter(i => lows[i] < level <= lows[i] + rises[i])
    expect front.active.map(top => Int(triangle_of(top))).sorted() == spanning
  }
}

fn expect_plain_segments(triangles: [Triangle], levels: Levels) {
  var points = List<Point>()
  patches = patch.pack_loose(triangles, edit points)
  expected = plain.contours(triangles, levels).sorted()
  expect fixtures.segments(contours(patches, levels), patches, points) == expected
  expect fixtures.segments(naive.contours(patches, levels), patches, points) == expected
}

test "both ways give plain slicing's segments, on gentle or steep ground" (size: u8) {
  (step, base) = (sim.one_of([1, 3, 8191, 8192, 10_000_000]), sim.one_of([0, -4, -9]))
  triangles = List.filled_by(size, x => {
    heights =
      List.filled_by(3, _ => Height((base + Sim.below(9)) * step + sim.one_of([0, 0, 1, -1])))
    triangle(u16(x), [heights[0], heights[1], heights[2]], Sim.below(2) == 0)
  })

  interval = step * (1 + Sim.below(5)) + sim.one_of([0, 0, 1])
  expect_plain_segments(triangles, Levels(Height(-10 * step), Height(9 * step), interval))
}

test "a patch's heights may just fit in 16 bits, or just not" {
  low = Height(each(-65_537, -65_536, -65_535, -65_534, -2, -1, 0))
  high = Height(low + each(65_534, 65_535, 65_536))
  triangles = [triangle(0, [low, high, high], true), triangle(1, [low, low, high])]
  expect_plain_segments(triangles, Levels(-200_000, 200_000, each(65_535, 65_536)))
}

test "the greatest heights and intervals" {
  triangles = [triangle(0, [-max_height, max_height, max_height], true), triangle(1, [-1, 0, 1])]
  interval = each(max_height - 1, max_height, 2 * max_height, Int.max_value())
  expect_plain_segments(triangles, Levels(-max_height, max_height, interval))
}

test "more triangles than one patch holds" {
  var rng = random.new(1)
  triangles = List.filled_by(max_size + 70, x => {
    low = Height(rng.below(300))
    triangle(u16(x), [low, low + 1, Height(low + 2 + rng.below(40))])
  })

  expect_plain_segments(triangles, Levels(0, 400, 100))
}

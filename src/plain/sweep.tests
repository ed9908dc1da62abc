import ../fixtures { triangle }

// There are only a few heights, so that vertices often tie, and often sit on a level.
type FewHeights = i32 where -4 <= it <= 4
type SmallInterval = Int where 1 <= it <= 5

test "a triangle is active from just above its lowest vertex up to its highest" {
  triangles = [triangle(0, [0, 5, 20]), triangle(1, [10, 10, 10]), triangle(2, [10, 15, 30])]
  var front = Front {}
  for (level, expected) in [(0, ""), (10, "0"), (20, "0 2"), (21, "2"), (30, "2"), (31, "")] {
    front.rise_to(Height(level), triangles)
    expect front.active.map(active => "{active.low.x}").join(" ") == expected
  }
}

test "the sweep gives naive slicing's segments" (
  corners: List<(u16, FewHeights, FewHeights, FewHeights)>,
  interval: SmallInterval,
) {
  triangles = corners.map(((x, a, b, c)) => triangle(x, [a, b, c], draws_top_edge: true))
  levels = Levels(-4, 4, interval)
  expect contours(triangles, levels).sorted() == naive.contours(triangles, levels).sorted()
}

import random
import ../geometry { Offset }
import ./ordering { Axis }

// Points with the same signs can have very different shapes, and on a small grid many signs are 0.
test "four points get the edges that merging them gives" {
  var rng = random.new(1), fours = Fours()
  for _ in 0..3000 {
    (axis, side) = (Axis.all[rng.below(2)], [3, 4, 1000][rng.below(3)])
    places = Set.of(List.filled_by(4, _ => (Offset(rng.below(side)), Offset(rng.below(side)))))
    if places.size < 4 { continue }

    along = places.map(((x, y)) => Point { x, y, z: 0 }).sorted_by(point => axis.rank(point))
    points = along.chunks(2).list().flat_map(pair => pair.sorted_by(point => (point.x, point.y)))
    (last, first) = (Int(points[1] == along[1]), 2 + Int(points[3] == along[2]))

    var copied = Graph<u32>.new(4, 24)
    copied.points.copy_from(points)
    fours.add(edit copied, 0, last, first)
    merged = Shape(points, last, first)
    expect (copied.links[..12], copied.hull[..]) == (merged.links[..], merged.hull[..])
    expect copied.count == merged.count
  }
}

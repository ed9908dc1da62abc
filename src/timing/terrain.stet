// Made-up surveys to time the two methods on.
import random
import ../geometry { Height, Offset, Point }

const site_width = 1_000_000  // 1 km

// The limit is far below the number of places on the site, so a free one is quick to find.
pub type PointCount = Int where 3 <= it <= 1_000_000_000

// Points at different, random places on a square of rolling hills.
pub fn scatter(count: PointCount, seed: Int) -> List<Point> {
  var rng = random.new(seed), places = Set<(Offset, Offset)>()
  while places.size < count {
    places.add((Offset(rng.below(site_width)), Offset(rng.below(site_width))))
  }

  places.map(((x, y)) => Point { x, y, z: height_at(x, y) })
}

// Heights are whole centimetres, as a surveyor's often are, so many fall exactly on a level.
fn height_at(x: Offset, y: Offset) -> Height {
  (east, north) = (F64(x) / 1000.0, F64(y) / 1000.0)
  hills = 15.0 * (east / 130.0).sin() * (north / 170.0).cos()
  ridges = 4.0 * ((east + 2.0 * north) / 90.0).sin()
  metres = 100.0 + 0.01 * east + hills + ridges
  Height(10 * ((100.0 * metres).round().to_int() else panic("the hills are low")))
}

test "a seed always gives the same survey, with some points on a level" {
  points = scatter(500, 1)
  expect points == scatter(500, 1) and points != scatter(500, 2)
  expect Set.of(points.map(point => (point.x, point.y))).size == 500
  expect points.any(point => point.z % 250 == 0)
}

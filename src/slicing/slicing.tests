// A right triangle with legs of 120, whose corners have these heights.
fn triangle(low: Height, middle: Height, high: Height) -> Triangle {
  Triangle {
    low: Point { x: 0, y: 0, z: low },
    middle: Point { x: 120, y: 0, z: middle },
    high: Point { x: 0, y: 120, z: high },
  }
}

fn ends(sliced: Segment?) -> Text {
  segment = sliced else return "none"
  [segment.start, segment.end]
    .map(end => "{F64(end.x) / F64(end.scale)},{F64(end.y) / F64(end.scale)}")
    .join(" to ")
}

test "a level cuts the two edges that cross it" {
  expect ends(triangle(0, 20, 40).slice(10)) == "0,30 to 60,0"
  expect ends(triangle(0, 20, 40).slice(30)) == "0,90 to 60,60"
  expect ends(triangle(-40, -20, 0).slice(-30)) == "0,30 to 60,0"
}

test "a level through the middle vertex ends at that vertex" {
  expect ends(triangle(0, 20, 40).slice(20)) == "0,60 to 120,0"
}

test "a level that misses the triangle, or touches only one vertex, gives nothing" {
  expect triangle(0, 20, 40).slice(each(-1, 0, 40, 41)) is none
}

test "a bottom edge or a whole triangle on the level is above it" {
  expect triangle(0, 0, each(0, 40)).slice(0) is none
}

test "a top edge on the level is drawn only by the triangle that has that job" {
  expect ends(triangle(0, 40, 40).slice(40)) == "0,120 to 120,0"

  neighbour = Triangle { ..triangle(0, 40, 40), draws_top_edge: false }
  expect neighbour.slice(40) is none
  expect ends(neighbour.slice(20)) == "0,60 to 60,0"
}

test "a directed slice has the lower ground on its right, whichever way the corners go round" {
  ramp = triangle(0, 20, 40)
  expect ends(ramp.directed_slice(10)) == "0,30 to 60,0"
  expect ends(ramp.directed_slice(30)) == "0,90 to 60,60"

  mirrored = Triangle {
    ..ramp,
    middle: Point { ..ramp.high, z: 20 },
    high: Point { ..ramp.middle, z: 40 },
  }

  expect ends(mirrored.directed_slice(10)) == "0,60 to 30,0"
  expect ends(mirrored.directed_slice(30)) == "60,60 to 90,0"
  expect mirrored.directed_slice(each(0, 40)) is none
}

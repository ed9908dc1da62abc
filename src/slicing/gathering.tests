import ../fixtures { grid }
import ../triangulating/mesh { Mesh }

// The strokes at the multiples of 10, on a grid of these heights. A ridge may run either way.
fn strokes_on(rows: [List<Height>]) -> List<Text> {
  contours = fixtures.contours(grid(rows), 10)
  contours.strokes(contours.runs_by_level(), contours.ridges())
    .map(stroke => {
      [start, end] = [stroke.segment.start, stroke.segment.end].map(
        at => "{at.x / at.scale},{at.y / at.scale}"
      ) else panic("a segment has two ends")
      if stroke.is_ridge {
        "ridge {min(start, end)} and {max(start, end)}"
      } else {
        "{start} to {end}"
      }
    })
    .sorted()
}

test "a level edge is a ridge if the ground is lower on both sides" {
  expect strokes_on([[1, 1], [10, 10], [2, 3]]) == ["ridge 0,12 and 12,12"]
}

test "a level edge isn't a ridge if the ground beyond it is level or higher" {
  beyond: Height = each(10, 19)
  expect strokes_on([[1, 1], [10, 10], [beyond, beyond]]) == ["0,12 to 12,12"]
  expect strokes_on([[beyond, beyond], [10, 10], [1, 1]]) == ["12,12 to 0,12"]
}

test "a level edge along the site's edge isn't a ridge" {
  expect strokes_on([[10, 10], [1, 1], [10, 10]]) == ["0,24 to 12,24", "12,0 to 0,0"]
}

test "a level that passes below a ridge runs round it" {
  expect strokes_on([[5, 5], [15, 15], [5, 5]])
    == ["0,6 to 6,6", "12,18 to 6,18", "6,18 to 0,18", "6,6 to 12,6"]
}

test "each loose segment has the lower ground where its stroke does" (seed: u32) {
  (points, interval) = fixtures.crowded_survey(seed)
  contours = fixtures.contours(Mesh(points) catch _ { return }, interval)
  (runs, ridges) = (contours.runs_by_level(), contours.ridges())
  for level in runs.chunks_by(item => item.run.level) {
    (segments, sides) = (contours.segments(level), contours.lower_grounds(level, ridges))
    for k, Stroke { segment, is_ridge } in contours.strokes(level, ridges) {
      expect sides[k]
        == if is_ridge { :both } else if segments[k] == segment { :right } else { :left }
    }
  }
}

import ../fixtures { between }
import ../geometry { max_height, max_offset }

fn slope(segment: Segment) -> Strand { Strand { segment, lower_ground: :right } }
fn eastward(y: Int) -> Strand { slope(between((0, y), (50, y))) }
fn westward(y: Int) -> Strand { slope(between((50, y), (0, y))) }
fn ridge(y: Int) -> Strand { Strand { ..eastward(y), lower_ground: :both } }

// Each strand is a piece by itself.
fn merged(strands: [Strand], unit: Unit = 1) -> Merger {
  segments = strands.map(each => each.segment)
  pieces = Pieces { segments, sources: List.filled_by(strands.size, source => Size(source)) }
  merge(pieces, segments, strands.map(each => each.lower_ground), unit)
}

test "a segment whose ends round to one point isn't drawn" {
  strands =
    [between((5, 5), (14, 14)), between((14, 14), (15, 14)), between((6, 5), (7, 5))].map(slope)
  expect merged(strands) == Merger { fates: [:shrunk, :kept, :shrunk], cancelled: [] }
  expect merged(strands, 10).fates == [:kept, :kept, :kept]
}

test "segments that only have the same middle are both drawn" {
  expect merged([between((0, 0), (50, 50)), between((0, 50), (50, 0))].map(slope)).fates
    == [:kept, :kept]
}

test "high ground with no width is drawn once, and low ground isn't drawn" {
  expect merged([eastward(1), westward(2)])
    == Merger { fates: [:ridge, :hidden], cancelled: [(1, 0)] }
  expect merged([westward(2), eastward(1)]).fates == [:ridge, :hidden]
  expect merged([westward(1), eastward(2)])
    == Merger { fates: [:hidden, :hidden], cancelled: [(1, 0)] }
}

test "the outermost of a bundle say whether it's a ridge" {
  expect merged([westward(2), eastward(3), eastward(1), westward(4)]).fates
    == [:ridge, :hidden, :hidden, :hidden]
  expect merged([ridge(2), westward(1), eastward(3)]).fates == [:hidden, :hidden, :hidden]
  expect merged([ridge(1), ridge(2)]) == Merger { fates: [:ridge, :hidden], cancelled: [] }
}

test "a line takes the twin that's left over" {
  expect merged([westward(2), eastward(1), eastward(3)])
    == Merger { fates: [:row_only, :step_only, :hidden], cancelled: [(0, 2)] }
  expect merged([ridge(1), westward(2)]) == Merger { fates: [:row_only, :step_only], cancelled: [] }
}

test "the earliest twin has the row, whichever way it runs" {
  expect merged([westward(2), eastward(1), eastward(3)]).fates.map(fate => fate.is_row)
    == [true, false, false]
  expect merged([ridge(1), westward(2)]).fates.map(fate => fate.is_row) == [true, false]
  expect merged([eastward(1), westward(2), eastward(3)]).fates == [:kept, :hidden, :hidden]
}

test "twins that are parts of longer segments are placed by where they run side by side" {
  // The first segment starts further west and south, and passes north of the second.
  exact = [between((900, 30), (0, 0)), between((600, 16), (700, 17))]
  twins = Pieces { segments: [exact[1].reversed(), exact[1]], sources: [0, 1] }
  expect merge(twins, exact, [:right, :right], 1).fates == [:ridge, :hidden]

  ditch = exact.map(segment => segment.reversed())
  expect merge(twins, ditch, [:right, :right], 1).fates == [:hidden, :hidden]
  expect merge(twins, exact, [:left, :left], 1).fates == [:hidden, :hidden]
}

test "strands are told apart exactly, however long and close they are" {
  scale = 2 * max_height
  (start, far) = (Position { x: 0, y: 0, scale }, max_offset * scale)
  left = Segment { level: 0, start, end: Position { x: far, y: far - 1, scale } }
  right = Segment { level: 0, start, end: Position { x: far - 1, y: far - 2, scale } }
  expect is_left_of(left, right) and not is_left_of(right, left)
}

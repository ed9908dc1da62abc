// Cuts each of a level's segments at every rounded end that it passes through, which is known as
// snap rounding. Once rounded, two pieces have the same ends, or only meet at an end of both.
import ../slicing/slicing { Segment }
import ./bends
import ./fixed_point { Unit }

// A piece's ends are exact ends of the level's segments, which round to the spots that it joins.
pub data Pieces {
  segments: List<Segment>,
  sources: List<Size>,  // for each piece, the index of the segment that it's a part of
}

// Each segment's pieces stand in for it, in order along it, and keep its direction.
pub fn pieces(segments: [Segment], unit: Unit) -> Pieces {
  claim keep_levels(result, segments)

  found = bends.find(segments, unit)
  var cut = Pieces { segments: [], sources: [] }, next: Size = 0
  cut.segments.reserve(segments.size + found.size)
  cut.sources.reserve(segments.size + found.size)
  for source, Segment { level, start, end } in segments {
    invariant keep_levels(cut, segments)

    var from = start
    while found.get(next) is some(bend) and bend.source == source {
      cut.add(Segment { level, start: from, end: bend.at }, source)
      from = bend.at
      next += 1
    }

    cut.add(Segment { level, start: from, end }, source)
  }

  cut
}

pub spec fn keep_levels(cut: Pieces, segments: [Segment]) -> Bool {
  cut.sources.size == cut.segments.size and every k, piece in cut.segments {
    cut.sources[k] < segments.size and piece.level == segments[cut.sources[k]].level
  }
}

fn Pieces.add(edit self, piece: Segment, source: Size) {
  @segments.push(piece)
  @sources.push(source)
}

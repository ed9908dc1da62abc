// Cuts each of a level's segments at every rounded end that it passes through, which is known as
// snap rounding. Once rounded, two pieces have the same ends, or only meet at an end of both.
import ./decimals { Unit }
import ./slicing { Position, Segment }
import ./spots { Spot, passes_through, spot_of }

// A piece's ends are exact ends of the level's segments, which round to the places that it joins.
pub data Pieces {
  segments: List<Segment>,
  sources: List<Size>,  // for each piece, the index of the segment that it's a part of
}

// Each segment's pieces take its place, in order along it, and keep its direction.
pub fn pieces(segments: [Segment], unit: Unit) -> Pieces {
  bends = bends_in(segments, unit)
  var cut = Pieces { segments: [], sources: [] }, next: Size = 0
  for source, Segment { level, start, end } in segments {
    var from = start
    while bends.get(next) is some(bend) and bend.source == source {
      cut.add(Segment { level, start: from, end: bend.at }, source)
      from = bend.at
      next += 1
    }

    cut.add(Segment { level, start: from, end }, source)
  }

  cut
}

fn Pieces.add(edit self, piece: Segment, source: Size) {
  @segments.push(piece)
  @sources.push(source)
}

// A segment passes through the spot that `at` rounds to, which isn't one of its own ends. It never
// turns back along either axis, so the spots come in the order of their distance from its start.
data Bend { source: Size, distance: i128, at: Position }

fn bends_in(segments: [Segment], unit: Unit) -> List<Bend> {
  spans = List.filled_by(segments.size, source => Span {
    start: spot_of(segments[source].start, unit),
    end: spot_of(segments[source].end, unit),
    source,
  })

  var bends = List<Bend>()
  Level { segments, unit }.search(spans, everywhere, edit bends)
  bends.sort_by(bend => (bend.source, bend.distance))
  bends
}

// A segment's rounded ends.
data Span { start: Spot, end: Spot, source: Size }

// A rectangle of spots, which includes its sides.
data Area { south_west: Spot, north_east: Spot }

const everywhere = Area { south_west: (0, 0), north_east: (i128.max_value(), i128.max_value()) }

fn Area.has(self, spot: Spot) -> Bool {
  @south_west.0 <= spot.0 <= @north_east.0 and @south_west.1 <= spot.1 <= @north_east.1
}

fn Area.around(a: Spot, b: Spot) -> Area {
  Area { south_west: (min(a.0, b.0), min(a.1, b.1)), north_east: (max(a.0, b.0), max(a.1, b.1)) }
}

fn Area.including(self, spot: Spot) -> Area {
  Area {
    south_west: Area.around(@south_west, spot).south_west,
    north_east: Area.around(@north_east, spot).north_east,
  }
}

fn Area.halves(self) -> [Area; 2] {
  ((west, south), (east, north)) = (@south_west, @north_east)
  if east - west >= north - south {
    middle = (west + east) / 2
    [Area { ..self, north_east: (middle, north) }, Area { ..self, south_west: (middle + 1, south) }]
  } else {
    middle = (south + north) / 2
    [Area { ..self, north_east: (east, middle) }, Area { ..self, south_west: (west, middle + 1) }]
  }
}

data Level { segments: [Segment], unit: Unit }

// With this few segments in an area, each is tried against every end there.
const few = 8

// Adds the bends that are in the area. `spans` has every segment that passes through it.
fn Level.search(self, spans: [Span], area: Area, edit bends: List<Bend>) {
  var found: Area? = none
  for span in spans {
    for spot in [span.start, span.end] {
      if area.has(spot) { found = (found else Area.around(spot, spot)).including(spot) }
    }
  }

  used = found else return
  if spans.size <= few or used.south_west == used.north_east {
    @try_all(spans, used, edit bends)
    return
  }

  for half in used.halves() {
    passing = spans.filter(
      span => passes_through(@segments[span.source], half.south_west, half.north_east, @unit)
    )
    @search(passing, half, edit bends)
  }
}

fn Level.try_all(self, spans: [Span], area: Area, edit bends: List<Bend>) {
  var tried = List<Spot>()
  for owner in spans {
    Segment { start, end, .. } = @segments[owner.source]
    for (spot, at) in [(owner.start, start), (owner.end, end)] {
      if not area.has(spot) or tried.has(spot) { continue }

      tried.push(spot)
      for span in spans {
        if spot == span.start or spot == span.end { continue }
        if passes_through(@segments[span.source], spot, spot, @unit) {
          distance = (spot.0 - span.start.0).abs() + (spot.1 - span.start.1).abs()
          bends.push(Bend { source: span.source, distance, at })
        }
      }
    }
  }
}

// The lemmas that show that every pair of twins is found, and that at most one of them is drawn.
part of merging

spec fn spot_at(position: Position, unit: Unit) -> Spot {
  (i128(rounded(position.x, position.scale, unit)), i128(rounded(position.y, position.scale, unit)))
}

spec fn ends_of(segment: Segment, unit: Unit) -> (Spot, Spot) {
  opaque
  (start, end) = (spot_at(segment.start, unit), spot_at(segment.end, unit))
  if start.0 < end.0 or (start.0 == end.0 and start.1 < end.1) {
    (start, end)
  } else {
    (end, start)
  }
}

proof fn ends_are_exact(a: Segment, b: Segment, unit: Unit) {
  claim are_alike(a, b, unit) == (ends_of(a, unit) == ends_of(b, unit))
  claim has_length(a, unit) == (ends_of(a, unit).0 != ends_of(a, unit).1)
}

proof fn all_ends_are_exact(segments: [Segment], unit: Unit) {
  claim every a in segments {
    every b in segments {
      are_alike(a, b, unit) == (ends_of(a, unit) == ends_of(b, unit))
        and has_length(a, unit) == (ends_of(a, unit).0 != ends_of(a, unit).1)
    }
  }
}

proof fn twins_share_prints(segments: [Segment], prints: [u32], unit: Unit) {
  require prints.size == segments.size,
    every index, print in prints { print == fingerprint(ends_of(segments[index], unit)) }
  claim every a in 0..segments.size {
    every b in 0..segments.size {
      if are_twins(a, b, segments, unit) { prints[a] == prints[b] }
    }
  }
}

// Each member has a twin, and all of its twins are members.
spec fn is_bundle(bundle: [Size], segments: [Segment], unit: Int) -> Bool {
  every member in bundle {
    (any other in 0..segments.size { are_twins(member, other, segments, unit) })
      and every other in 0..segments.size {
        if are_twins(member, other, segments, unit) or are_twins(other, member, segments, unit) {
          bundle.has(other)
        }
      }
  }
}

proof fn group_is_bundle(group: [Size], ends: (Spot, Spot), segments: [Segment], unit: Unit) {
  require group.size > 1, group[0] != group[1], ends.0 != ends.1
  require every member in group {
    member < segments.size and ends == ends_of(segments[member], unit)
  }

  require every a in group {
    every b in 0..segments.size {
      if are_twins(a, b, segments, unit) { group.has(b) }
    }
  }

  claim is_bundle(group, segments, unit)
}

// Twins that are both still drawn are in one of these bundles.
spec fn twins_wait_in(
  bundles: [List<Size>],
  fates: [Fate],
  segments: [Segment],
  unit: Int,
) -> Bool {
  every a in 0..fates.size {
    every b in 0..fates.size {
      if are_twins(a, b, segments, unit) and are_drawn_together(fates[a], fates[b]) {
        any bundle in bundles { bundle.has(a) and bundle.has(b) }
      }
    }
  }
}

// At most one of the bundle is drawn in each format, and nothing outside it has changed.
spec fn is_settled(bundle: [Size], before: [Fate], after: [Fate]) -> Bool {
  after.size == before.size and every a, fate in after {
    if bundle.has(a) {
      fate is not :shrunk and every b in 0..after.size {
        if bundle.has(b) and b != a { not are_drawn_together(fate, after[b]) }
      }
    } else {
      fate == before[a]
    }
  }
}

proof fn settling_is_sound(
  bundles: [List<Size>],
  before: [Fate],
  after: [Fate],
  segments: [Segment],
  unit: Int,
) {
  require bundles.size > 0,
    is_bundle(bundles[0], segments, unit),
    is_settled(bundles[0], before, after)
  require lose_only_twins(before, segments, unit), twins_wait_in(bundles, before, segments, unit)
  claim lose_only_twins(after, segments, unit)
    and twins_wait_in(bundles[1..], after, segments, unit)
}

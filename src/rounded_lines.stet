// Takes the segments that rounding leaves undrawn out of one level's exact lines, and closes the
// gaps.
import ./decimals { Unit }
import ./gathering { Stroke }
import ./joining { Line }
import ./merging { spot_of }
import ./slicing { Segment }

// The lines' points are still exact, and are rounded as they're written.
pub fn lines(exact: [Line], unit: Unit) -> List<Line> {
  Steps { segments, is_ridge, next } = steps_of(exact)
  merger = merging.merge(segments, unit, step => Stroke {
    segment: segments[step],
    is_ridge: is_ridge[step],
  })

  fates = merger.fates
  in_ridge = List.filled_by(
    fates.size,
    step => fates[step] is :ridge or (fates[step] is :kept and is_ridge[step]),
  )
  in_slope = List.filled_by(fates.size, step => fates[step] is :kept and not is_ridge[step])

  // A ridge may end anywhere, so it stops at a step that isn't its to draw.
  along_ridge = List.filled_by(fates.size, step => if in_ridge[step] or fates[step] is :shrunk {
    next[step]
  } else {
    none
  })

  // Any other line that reaches one of a cancelled pair carries on from the end of the other.
  var along_slope = next
  for (a, b) in merger.cancelled { along_slope.swap(a, b) }

  var chains = chains_of(along_slope, in_slope, false) + chains_of(along_ridge, in_ridge, true)
  chains.sort_by_int(chain => chain.first)
  chains.map(chain => line_along(segments, chain, unit))
}

// The lines' steps, numbered in the order that they come, each with the one that follows it.
type Steps { segments: List<Segment>, is_ridge: List<Bool>, next: List<Size?> }

fn steps_of(exact: [Line]) -> Steps {
  var steps = Steps { segments: [], is_ridge: [], next: [] }
  for line in exact {
    (first, count) = (steps.segments.size, line.points.size - Int(not line.is_closed))
    for k in 0..count {
      end = line.points[if k + 1 < line.points.size { k + 1 } else { 0 }]
      steps.segments.push(Segment { level: line.level, start: line.points[k], end })
      steps.is_ridge.push(line.is_ridge)
      steps.next.push(
        if k + 1 < count { first + k + 1 } else if line.is_closed { first } else { none }
      )
    }
  }

  steps
}

// The steps that are drawn, of those that follow on from `first`.
type Chain { first: Size, drawn: List<Size>, is_ridge: Bool }

fn chains_of(next: [Size?], is_drawn: [Bool], is_ridge: Bool) -> List<Chain> {
  var follows_another = List.filled(next.size, false)
  for follower in next {
    if follower is some(step) { follows_another[step] = true }
  }

  // The steps that are left after the first round are in rings.
  var chains = List<Chain>(), is_used = List.filled(next.size, false)
  for takes_rings in [false, true] {
    for first in 0..next.size {
      if follows_another[first] and not takes_rings { continue }
      drawn = follow(first, next, is_drawn, edit is_used)
      if not drawn.is_empty() { chains.push(Chain { first, drawn, is_ridge }) }
    }
  }

  chains
}

// Marks the steps from `first` on as used, and returns those that are drawn.
fn follow(first: Size, next: [Size?], is_drawn: [Bool], edit is_used: [Bool]) -> List<Size> {
  var drawn = List<Size>(), step = first
  while not is_used[step] {
    is_used[step] = true
    if is_drawn[step] { drawn.push(step) }
    step = next[step] else break
  }

  drawn
}

fn line_along(segments: [Segment], chain: Chain, unit: Unit) -> Line {
  var points = chain.drawn.map(step => segments[step].start)
  last = segments[chain.drawn[chain.drawn.size - 1]]
  is_closed = spot_of(last.end, unit) == spot_of(points[0], unit)
  if not is_closed { points.push(last.end) }

  Line {
    level: last.level,
    points,
    is_closed,
    is_ridge: chain.is_ridge,
    route: proof_only(chain.drawn),
  }
}

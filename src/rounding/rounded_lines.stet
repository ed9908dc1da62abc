// Takes one level's exact lines apart into steps for snapping, and makes lines again from the
// pieces that are drawn, closing the gaps that the others leave.
import ../joining/joining { Line }
import ../slicing/slicing { Segment, Side }
import ./fixed_point { Unit }
import ./merging { Merger }
import ./snapping { Pieces }
import ./spots { spot_of }

// The lines' steps, numbered in the order that they come, each with the one that follows it.
pub data Steps { segments: List<Segment>, lower_grounds: List<Side>, next: List<Size?> }

pub fn steps_of(exact: [Line]) -> Steps {
  var steps = Steps { segments: [], lower_grounds: [], next: [] }
  for line in exact {
    (first, count) = (steps.segments.size, line.points.size - Int(not line.is_closed))
    for k in 0..count {
      end = line.points[if k + 1 < line.points.size { k + 1 } else { 0 }]
      steps.segments.push(Segment { level: line.level, start: line.points[k], end })
      steps.lower_grounds.push(if line.is_ridge { :both } else { :right })
      steps.next.push(
        if k + 1 < count { first + k + 1 } else if line.is_closed { first } else { none }
      )
    }
  }

  steps
}

// The same lines, with a step for each of the pieces that their steps were cut into.
pub fn Steps.cut_into(take self, take pieces: Pieces) -> Steps {
  Pieces { segments, sources } = take pieces
  Steps {
    segments,
    lower_grounds: sources.map(source => @lower_grounds[source]),
    next: next_pieces(sources, @next),
  }
}

// The lines that are made of the steps which the merger has chosen.
pub fn rejoin(steps: Steps, merger: Merger, unit: Unit) -> List<Line> {
  drawn_chains(steps, merger).map(chain => line_along(steps.segments, chain, unit))
}

fn drawn_chains(steps: Steps, merger: Merger) -> List<Chain> {
  require steps.next.size == merger.fates.size

  // Every step that's drawn is in exactly one chain, exactly once, and the others are in none.
  claim every step, fate in merger.fates { times_in(result, step) == Int(fate.is_step) }

  Steps { lower_grounds, next, .. } = steps
  fates = merger.fates
  in_ridge = List.filled_by(
    fates.size,
    step => fates[step].is_step and (lower_grounds[step] is :both or fates[step] is :ridge),
  )
  in_slope = List.filled_by(fates.size, step => fates[step].is_step and not in_ridge[step])

  // A ridge may end anywhere, so it stops at a step that isn't its to draw.
  along_ridge = List.filled_by(fates.size, step => if in_ridge[step] or fates[step] is :shrunk {
    next[step]
  } else {
    none
  })

  // Any other line that reaches one of a cancelled pair carries on from the end of the other.
  var along_slope = next
  for (a, b) in merger.cancelled { along_slope.swap(a, b) }

  var chains = chains_of(along_slope, in_slope, false) + chains_of(along_ridge, in_ridge, true)
  chains.sort_by_int(chain => chain.first)
  chains
}

// The piece that follows each piece, given the step that follows each whole step.
fn next_pieces(sources: [Size], next: [Size?]) -> List<Size?> {
  var firsts = List<Size>.filled(next.size, 0)
  for piece, source in reverse sources { firsts[source] = piece }

  List.filled_by(sources.size, piece => if sources.get(piece + 1) == sources[piece] {
    piece + 1
  } else {
    next[sources[piece]].map(step => firsts[step])
  })
}

// The steps that are drawn, of those that follow on from `first`.
type Chain { first: Size, drawn: List<Size>, is_ridge: Bool }

fn chains_of(next: [Size?], is_drawn: [Bool], is_ridge: Bool) -> List<Chain> {
  proved require is_drawn.size == next.size
  claim every step in 0..next.size { times_in(result, step) == Int(is_drawn[step]) }

  var follows_another = List.filled(next.size, false)
  for follower in next {
    if follower is some(step) { follows_another[step] = true }
  }

  // The steps that are left after the first round are in rings.
  var chains = List<Chain>(), is_used = List.filled(next.size, false)
  for takes_rings in [false, true] {
    for first in 0..next.size {
      invariant is_used.size == next.size and every step in 0..next.size {
        times_in(chains, step) == Int(is_drawn[step] and is_used[step])
      }

      invariant if takes_rings {
        every done in 0..first { is_used[done] }
      }

      if follows_another[first] and not takes_rings { continue }
      drawn = follow(first, next, is_drawn, edit is_used)
      if not drawn.is_empty() { chains.push(Chain { first, drawn, is_ridge }) }
    }
  }

  chains
}

spec fn times_in(chains: [Chain], step: Size) -> Int {
  chains.sum(chain => chain.drawn.count_of(step))
}

spec fn are_newly_used(steps: [Size], is_drawn: [Bool], before: [Bool], after: [Bool]) -> Bool {
  before.size == is_drawn.size and after.size == is_drawn.size and every step in 0..is_drawn.size {
    (after[step] or not before[step])
      and steps.count_of(step) == Int(is_drawn[step] and after[step] and not before[step])
  }
}

// Marks the steps from `first` on as used, and returns those that are drawn.
fn follow(first: Size, next: [Size?], is_drawn: [Bool], edit is_used: [Bool]) -> List<Size> {
  proved require is_drawn.size == next.size, is_used.size == next.size, first < next.size
  claim is_used[first] and are_newly_used(result, is_drawn, old is_used, is_used)

  var drawn = List<Size>(), step = first
  while not is_used[step] {
    is_used[step] = true
    if is_drawn[step] { drawn.push(step) }
    step = next[step] else break
  }

  drawn
}

fn line_along(segments: [Segment], chain: Chain, unit: Unit) -> Line {
  var points = chain.drawn.map(step => segments[step].start)
  last = segments[chain.drawn[chain.drawn.size - 1]]
  is_closed = spot_of(last.end, unit) == spot_of(points[0], unit)
  if not is_closed { points.push(last.end) }

  Line {
    level: last.level,
    points,
    is_closed,
    is_ridge: chain.is_ridge,
    route: proof_only(chain.drawn.map(step => 2 * step)),
  }
}

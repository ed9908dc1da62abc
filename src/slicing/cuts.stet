// The segments that a method finds in one patch. A segment is fixed by its level and its triangle,
// so only those are kept, and its ends are worked out when it's written.
import ../geometry { Height }
import ./levels { Levels }
import ./patch { Patch }

part proofs/cuts

// Each run has one level's triangles, and begins where the last one ended. The levels rise.
pub type Cuts { pub readonly triangles: List<u16>, pub readonly runs: List<Run> }
  claim every run in @runs { run.start < run.end <= @triangles.size }
  claim every index, run in @runs { run.start == end_of(@runs, index) }
  claim @triangles.size == end_of(@runs, @runs.size)
  claim @runs.strictly_sorted((a, b) => a.level < b.level)

pub data Run { level: Height, start: Size, end: Size }

// Where the first `count` runs end.
spec fn end_of(runs: [Run], count: Int) -> Int {
  if 0 < count <= runs.size { runs[count - 1].end } else { 0 }
}

// The triangles that have a segment at this level.
pub spec fn Cuts.at(self, level: Height) -> [u16] {
  opaque
  index = @runs.find_where(run => run.level == level) else return []
  @triangles[@runs[index].start..@runs[index].end]
}

// Each triangle is here once at each of these levels that cuts it, and there's nothing else.
pub spec fn Cuts.is_exact(self, patch: Patch, levels: [Height]) -> Bool {
  every level: Height {
    if levels.has(level) { are_cut_at(@at(level), patch, level) } else { @at(level).size == 0 }
  }
}

pub spec fn are_cut_at(triangles: [u16], patch: Patch, level: Height) -> Bool {
  every triangle: u16 {
    triangles.count_of(triangle) == Int(patch.is_cut(triangle, level))
  }
}

pub spec fn are_exact(found: [Cuts], patches: [Patch], levels: Levels) -> Bool {
  found.size == patches.size
    and every index, cuts in found { cuts.is_exact(patches[index], levels.heights) }
}

// Each level has the same triangles in both, equally often.
pub spec fn Cuts.is_same_as(self, other: Cuts) -> Bool {
  every level: Height { is_permutation(@at(level), other.at(level)) }
}

pub fn Cuts.new(room: Size = 0) -> Cuts {
  claim result.runs.is_empty() and result.triangles.is_empty()
  claim every level: Height { result.at(level).size == 0 }

  var triangles = List<u16>()
  triangles.reserve(room)
  Cuts { triangles, runs: [] }
}

pub inline fn Cuts.add_level(edit self, level: Height, triangles: [u16]) {
  proved require every run in @runs { run.level < level }
  claim every other: Height {
    @at(other) == if other == level { triangles } else { (old self).at(other) }
  }

  claim every run in @runs { run.level <= level }
  claim @triangles.size == old @triangles.size + triangles.size

  if triangles.is_empty() { return }

  start = @triangles.size
  @triangles.extend(triangles)
  @runs.push(Run { level, start, end: @triangles.size })
}

pub fn Cuts.matches(self, other: Cuts) -> Bool {
  claim result == @is_same_as(other)

  proof compare_by_runs(self, other)
  if @runs != other.runs { return false }

  var unmatched =
    List<u32>.filled(Int(max(@triangles.max() else 0, other.triangles.max() else 0)) + 1, 0)
  for done, Run { start, end, .. } in @runs {
    invariant every index in 0..done { run_matches(self, other, index) }

    if not have_same_items(@triangles[start..end], other.triangles[start..end], edit unmatched) {
      return false
    }
  }

  true
}

// `unmatched` has a zero for each triangle, and is left that way if the answer is true.
inline fn have_same_items(ours: [u16], theirs: [u16], edit unmatched: [u32]) -> Bool {
  proved require ours.size == theirs.size, every tally in unmatched { tally == 0 }
  claim result == is_permutation(ours, theirs)
  claim if result {
    every tally in unmatched { tally == 0 }
  }

  for done, triangle in ours {
    invariant unmatched.sum() == done

    unmatched[triangle] += 1
  }

  for done, triangle in theirs {
    invariant every each, tally in unmatched {
      tally == ours.count(item => item == each) - theirs[..done].count(item => item == each)
    }

    invariant unmatched.sum() == ours.size - done

    // Each of theirs has a tally, so the tallies speak for every triangle in either list.
    invariant every item in theirs[..done] { item < unmatched.size }

    if unmatched[triangle] == 0 { return false }

    unmatched[triangle] -= 1
  }

  // The lists are equally long, so if no count goes below zero then each is back at zero.
  prove every tally in unmatched { tally == 0 }
  prove every triangle in ours + theirs {
    ours.count_of(triangle) == theirs.count_of(triangle)
  } by {
    prove triangle < unmatched.size and unmatched[triangle] == 0
  }

  true
}

pub fn count(found: [Cuts]) -> Size { found.sum(cuts => Int(cuts.triangles.size)) }

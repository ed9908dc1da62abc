// The lemmas that turn a fact about levels into one about runs, and back.
part of cuts

pub proof fn runs_are_levels(cuts: Cuts) {
  claim every run in cuts.runs { cuts.at(run.level) == cuts.triangles[run.start..run.end] }
  claim every level: Height {
    cuts.at(level).size == 0 or any run in cuts.runs { run.level == level }
  }
}

spec fn run_matches(a: Cuts, b: Cuts, index: Int) -> Bool {
  0 <= index < min(a.runs.size, b.runs.size)
    and is_permutation(
      a.triangles[a.runs[index].start..a.runs[index].end],
      b.triangles[b.runs[index].start..b.runs[index].end],
    )
}

proof fn compare_by_runs(a: Cuts, b: Cuts) {
  claim a.is_same_as(b)
    == (a.runs == b.runs and every index in 0..a.runs.size { run_matches(a, b, index) })

  runs_are_levels(a)
  runs_are_levels(b)
  if a.is_same_as(b) { same_first_runs(a, b, a.runs.size) }
}

// No run is empty and the levels rise, so there's only one way to lay out the same segments.
proof fn same_first_runs(a: Cuts, b: Cuts, size: Int) {
  require a.is_same_as(b), 0 <= size <= a.runs.size
  claim size <= b.runs.size and every index in 0..size { a.runs[index] == b.runs[index] }
  decreases size

  if size == 0 { return }
  last = size - 1
  same_first_runs(a, b, last)
  runs_are_levels(a)
  runs_are_levels(b)
}

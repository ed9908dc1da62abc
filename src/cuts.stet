// The segments that a method finds in one patch. A segment is fixed by its level and its triangle,
// so only those are kept, and its ends are worked out when it's written.
import ./geometry { Height }

// Each run has one level's triangles, and begins where the last one ended. The levels rise.
pub data Cuts { triangles: List<u16> = [], runs: List<Run> = [] }
pub data Run { level: Height, start: Size, end: Size }

// Makes a run of the triangles that have been added since the last one, if there are any.
pub fn Cuts.end_level(edit self, level: Height) {
  start = @runs.last()?.end else 0
  if start < @triangles.size { @runs.push(Run { level, start, end: @triangles.size }) }
}

// Whether each level has the same triangles in both, equally often.
pub fn Cuts.matches(self, other: Cuts) -> Bool {
  require @is_well_formed(), other.is_well_formed()
  tested claim result
    == (@runs == other.runs and every run in @runs {
      is_permutation(@triangles[run.start..run.end], other.triangles[run.start..run.end])
    })

  if @runs != other.runs { return false }

  // The runs are equally long, so if no count goes below zero then each is back at zero.
  var unmatched =
    List<u32>.filled(Int(max(@triangles.max() else 0, other.triangles.max() else 0)) + 1, 0)
  for Run { start, end, .. } in @runs {
    for triangle in @triangles[start..end] { unmatched[triangle] += 1 }
    for triangle in other.triangles[start..end] {
      if unmatched[triangle] == 0 { return false }
      unmatched[triangle] -= 1
    }
  }

  true
}

fn Cuts.is_well_formed(self) -> Bool { @runs.all(run => run.start <= run.end <= @triangles.size) }

pub fn count(found: [Cuts]) -> Size { found.sum(cuts => Int(cuts.triangles.size)) }

// Runs naive slicing and the sweep on one mesh, checks that they agree, and times them.
import unicode
import extra/timing
import ./levels { Interval }
import ./mesh { Mesh }
import ./naive
import ./slicing { Segment }
import ./sweep

pub type Rounds = Int where it >= 1

// One line of the report. The times are medians, in nanoseconds.
pub data Score {
  points: Size,
  triangles: Size,
  interval: Interval,
  levels: Size,
  segments: Size,
  naive_ns: F64,
  sweep_ns: F64,
}

pub data Disagreement { naive_count: Size, sweep_count: Size }

pub Disagreement is Shown {
  fn text(self) -> LogLine {
    "the outputs differ: naive slicing gave {@naive_count} segments, and the sweep {@sweep_count}"
  }
}

// Returns the segments that both ways gave, and how long each took. The sweep's time includes its
// sort, and neither's includes the triangulation.
pub fn run(mesh: Mesh, interval: Interval, rounds: Rounds) -> (List<Segment>, Score) {
  levels = mesh.levels(interval)
  segments = agreed(naive.contours(mesh.triangles, levels), sweep.contours(mesh.triangles, levels))

  inputs = timing.inputs([levels])
  report = timing.run(timing.Options { time_per_case: 100ms, rounds }, (edit bench) => {
    bench.time("naive", inputs, input => naive.contours(mesh.triangles, input))
    bench.time("sweep", inputs, input => sweep.contours(mesh.triangles, input))
  })

  [naive_case, sweep_case] = report.cases else panic("two cases were timed")
  score = Score {
    points: mesh.point_count,
    triangles: mesh.triangles.size,
    interval,
    levels: levels.heights.size,
    segments: segments.size,
    naive_ns: naive_case.median(),
    sweep_ns: sweep_case.median(),
  }

  (segments, score)
}

// Returns the segments in order, or fails unless both lists have the same ones equally often.
fn agreed(take sliced: List<Segment>, take swept: List<Segment>) -> List<Segment> {
  claim succeeds == is_permutation(old sliced, old swept)
  claim if succeeds { is_permutation(result, old sliced) }

  sliced.sort()
  swept.sort()
  if sliced != swept {
    fail Disagreement { naive_count: sliced.size, sweep_count: swept.size }
  }

  sliced
}

const headings: List<Text> = [
  "points", "triangles", "interval", "levels", "segments", "naive ms", "sweep ms", "speedup",
]

pub fn report(scores: [Score]) -> Text {
  unicode.format_table([headings] + scores.map(cells), headings.map(_ => unicode.Align.right))
}

fn cells(score: Score) -> List<Text> {
  counts = [score.points, score.triangles, score.interval, score.levels, score.segments]
  times = [score.naive_ns, score.sweep_ns].map(ns => (ns / 1e6).to_fixed(3))
  counts.map(count => count.with_commas()) + times + [speedup(score)]
}

// A clock that didn't advance gives no ratio.
fn speedup(score: Score) -> Text {
  if score.naive_ns == 0.0 or score.sweep_ns == 0.0 { return "-" }
  "{(score.naive_ns / score.sweep_ns).to_fixed(2)}x"
}

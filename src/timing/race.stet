// Runs naive slicing and the sweep on one mesh, checks that they agree, and times them.
import parallel
import unicode
import extra/timing
import ../slicing/cuts { Cuts, are_exact }
import ../slicing/levels { Interval, Levels }
import ../slicing/naive
import ../slicing/patch { Patch }
import ../triangulating/mesh { Mesh }

pub type Rounds = Int where it >= 1

// One line of the report. The times are medians, in nanoseconds.
pub data Score {
  points: Size,
  triangles: Size,
  interval: Interval,
  levels: Size,
  segments: Size,
  naive_ns: F64,
  sweep_ns: F64,
}

pub data Disagreement { naive_count: Size, sweep_count: Size }

pub Disagreement is Shown {
  fn text(self) -> LogLine {
    "the outputs differ: naive slicing gave {@naive_count} segments, and the sweep {@sweep_count}"
  }
}

// Returns the segments that both ways gave in each patch, and how long each way took. The sweep's
// time includes its sort, and neither's includes the triangulation. A round is one call of each.
//
// The sweep is a parameter so that a test can see what a wrong one does to a run.
pub fn run(
  mesh: Mesh,
  interval: Interval,
  rounds: Rounds,
  sweep_patches: fn([Patch], Levels) -> List<Cuts>,
) -> (List<Cuts>, Score) {
  claim if succeeds { are_exact(result.0, mesh.patches, mesh.levels(interval)) }

  levels = mesh.levels(interval)
  warm_up(mesh, levels, sweep_patches)
  Turns { sliced, swept, naive_ns, sweep_ns } =
    take take_turns(mesh.patches, levels, rounds, sweep_patches)

  found = agreed(sliced, swept)
  (found, score_of(mesh, levels, found, rounds, naive_ns, sweep_ns))
}

// Warming up slices at most this many levels, so that it adds only about 1% to a long run.
const warm_up_levels = 32

// On up to this many patches, or some 30,000 points, a call is short enough for a slow start to
// show in its time, and for repeating it to cost little.
const few_patches = 8

// A slow start can last for several calls. After this many, a small survey has the same winner at
// one timed round as at 101, which test/timing.sh checks.
const small_survey_rounds = 10

// A process's first few calls touch new code and memory, and wake its other threads, which would
// count against whichever method went first.
fn warm_up(mesh: Mesh, levels: Levels, sweep_patches: fn([Patch], Levels) -> List<Cuts>) {
  coarse = mesh.levels(levels.interval * (1 + levels.heights.size / warm_up_levels))
  rounds = if mesh.patches.size <= few_patches { small_survey_rounds } else { 1 }
  _ = take_turns(mesh.patches, coarse, rounds, sweep_patches)
}

// What each method found in the last round, and how long it took in each.
data Turns { sliced: List<Cuts>, swept: List<Cuts>, naive_ns: List<F64>, sweep_ns: List<F64> }

// Each call comes straight after the other method's, and can reuse the memory of its own last one.
fn take_turns(
  patches: [Patch],
  levels: Levels,
  rounds: Rounds,
  sweep_patches: fn([Patch], Levels) -> List<Cuts>,
) -> Turns {
  claim if succeeds { are_exact(result.sliced, patches, levels) }
  claim if succeeds {
    result.naive_ns.size == rounds and result.sweep_ns.size == rounds
  }

  var turns = Turns { sliced: [], swept: [], naive_ns: [], sweep_ns: [] }
  for done in 0..rounds {
    invariant done == 0 or are_exact(turns.sliced, patches, levels)

    turns.sliced.clear()
    turns.sliced = timed(edit turns.naive_ns, () => naive.contours(patches, levels))
    turns.swept.clear()
    turns.swept = timed(edit turns.sweep_ns, () => sweep_patches(patches, levels))
    use_results(turns.sliced, turns.swept)
  }

  turns
}

// Reading every round's results keeps the compiler from leaving out their work. This isn't the
// comparison of the methods, since equal counts show little. `agreed` makes that once, after the
// last round, where its own work can't disturb a time.
fn use_results(sliced: [Cuts], swept: [Cuts]) {
  (naive_count, sweep_count) = (cuts.count(sliced), cuts.count(swept))
  if naive_count != sweep_count { fail Disagreement { naive_count, sweep_count } }
}

// Like `run`, but makes many calls in a round, which is slower and steadier.
pub fn benchmark(
  mesh: Mesh,
  interval: Interval,
  rounds: Rounds,
  sweep_patches: fn([Patch], Levels) -> List<Cuts>,
) -> Score {
  levels = mesh.levels(interval)
  found = agreed(naive.contours(mesh.patches, levels), sweep_patches(mesh.patches, levels))

  inputs = timing.inputs([levels])
  var naive_ns = List<F64>(), sweep_ns = List<F64>()
  while naive_ns.size < rounds {
    // timing.run cuts a slow case short after six rounds, so it's never asked for more.
    batch = min(rounds - naive_ns.size, 6)
    options = timing.Options { time_per_case: 100ms * batch / rounds, rounds: batch }
    report = timing.run(options, (edit bench) => {
      bench.time("naive", inputs, input => naive.contours(mesh.patches, input))
      bench.time("sweep", inputs, input => sweep_patches(mesh.patches, input))
    })

    [naive_case, sweep_case] = report.cases else panic("two cases were timed")
    if not (naive_case.samples_ns.size == sweep_case.samples_ns.size <= batch) {
      panic("both cases were timed in the same rounds")
    }

    naive_ns.extend(naive_case.samples_ns)
    sweep_ns.extend(sweep_case.samples_ns)
  }

  score_of(mesh, levels, found, rounds, naive_ns, sweep_ns)
}

fn timed(edit times_ns: List<F64>, extract: fn() -> List<Cuts>) -> List<Cuts> {
  start = FineClock.nanos()
  found = extract()
  times_ns.push(F64(FineClock.nanos() - start))
  found
}

fn score_of(
  mesh: Mesh,
  levels: Levels,
  found: [Cuts],
  rounds: Rounds,
  naive_ns: [F64],
  sweep_ns: [F64],
) -> Score {
  // Each time in a report is the median of as many rounds as were asked for.
  proved require naive_ns.size == rounds, sweep_ns.size == rounds

  Score {
    points: mesh.point_count,
    triangles: mesh.triangle_count(),
    interval: levels.interval,
    levels: levels.heights.size,
    segments: cuts.count(found),
    naive_ns: timing.Case { name: "naive", samples_ns: naive_ns }.median(),
    sweep_ns: timing.Case { name: "sweep", samples_ns: sweep_ns }.median(),
  }
}

// This is the comparison of the methods. It returns the segments, or fails unless both ways found
// the same ones equally often.
fn agreed(take sliced: List<Cuts>, swept: [Cuts]) -> List<Cuts> {
  require sliced.size == swept.size
  claim succeeds == every index in 0..swept.size { (old sliced)[index].is_same_as(swept[index]) }
  claim if succeeds { result == old sliced }

  if parallel.filled_by(sliced.size, index => sliced[index].matches(swept[index])).has(false) {
    fail Disagreement { naive_count: cuts.count(sliced), sweep_count: cuts.count(swept) }
  }

  sliced
}

const headings: List<Text> = [
  "points", "triangles", "interval", "levels", "segments", "naive ms", "sweep ms", "speedup",
]

pub fn report(scores: [Score]) -> Text {
  unicode.format_table([headings] + scores.map(cells), headings.map(_ => unicode.Align.right))
}

fn cells(score: Score) -> List<Text> {
  counts = [score.points, score.triangles, score.interval, score.levels, score.segments]
  times = [score.naive_ns, score.sweep_ns].map(ns => (ns / 1e6).to_fixed(3))
  counts.map(count => count.with_commas()) + times + [speedup(score)]
}

// A clock that didn't advance gives no ratio.
fn speedup(score: Score) -> Text {
  if score.naive_ns == 0.0 or score.sweep_ns == 0.0 { return "-" }
  "{(score.naive_ns / score.sweep_ns).to_fixed(2)}x"
}

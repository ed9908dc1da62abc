// Gathers each level's segments from the patches, in jobs for the cores to share out.
import parallel
import ../geometry { Height, Point }
import ./cuts { Cuts, Run }
import ./patch { Patch, Triangles, all_describe }
import ./slicing { Rise, Segment, Side, Triangle }

// The segments that were found in each of a mesh's patches.
pub type Contours {
  pub readonly found: List<Cuts>,
  patches: List<Triangles>,
  points: List<Point>,
  pub readonly greatest_scale: Rise,
}
  claim @found.size == @patches.size
  claim every index, cuts in @found {
    every triangle in cuts.triangles {
      @patches[index].rises_at_most(triangle, @points, @greatest_scale)
    }
  }

pub fn Contours.new(
  take found: List<Cuts>,
  take patches: List<Patch>,
  take points: List<Point>,
) -> Contours {
  require found.size == patches.size
  proved require all_describe(patches, points)

  // A segment starts on its triangle's longest rise, so no end has a greater scale than that.
  rises = parallel.filled_by(found.size, k => patches[k].greatest_rise(found[k].triangles))
  greatest_scale = Rise(max(rises.max() else 1, 1))

  var triangles = List<Triangles>()
  spec packed = patches
  for done, part in take patches {
    invariant triangles == packed[..done].map(each => each.triangles)

    triangles.push(part.into_triangles())
  }

  Contours { found, patches: triangles, points, greatest_scale }
}

pub data PatchRun { patch: Size, run: Run }

pub fn Contours.runs_by_level(self) -> List<PatchRun> {
  claim result.sorted((a, b) => a.run.level < b.run.level)

  var runs = List<PatchRun>()
  for patch, cuts in @found {
    for run in cuts.runs { runs.push(PatchRun { patch, run }) }
  }

  runs.sort_by_int(item => item.run.level)
  runs
}

// The runs of one or more whole levels.
pub data Job { start: Size, end: Size }

const least_job_size = 2048  // segments

pub fn jobs_of(runs: [PatchRun]) -> List<Job> {
  // Each run is in just one job, and no level is split between two, where a repeat could hide.
  claim follow_on(result, runs.size)
  claim every job in result { ends_a_level(runs, job.end) }

  var jobs = List<Job>(), start: Size = 0, size = 0
  for index, PatchRun { run, .. } in runs {
    size += run.end - run.start
    end = index + 1
    if end == runs.size or (size >= least_job_size and runs[end].run.level != run.level) {
      jobs.push(Job { start, end })
      (start, size) = (end, 0)
    }
  }

  jobs
}

// Each job starts where the last one ended, from 0 up to `end`.
spec fn follow_on(jobs: [Job], end: Int) -> Bool {
  (jobs.last()?.end else 0) == end and every index, job in jobs {
    job.start < job.end and job.start == if index == 0 { 0 } else { jobs[index - 1].end }
  }
}

spec fn ends_a_level(runs: [PatchRun], end: Int) -> Bool {
  end == runs.size or (0 < end < runs.size and runs[end - 1].run.level != runs[end].run.level)
}

pub simd fn Contours.segments(self, runs: [PatchRun]) -> List<Segment> {
  proved require every item in runs { item.run.level == runs[0].run.level }
  claim every segment in result {
    segment.scale() <= @greatest_scale and segment.level == runs[0].run.level
  }

  var segments = List<Segment>()
  segments.reserve(runs.sum(item => item.run.end - item.run.start))
  for number, item in runs {
    invariant every segment in segments {
      segment.scale() <= @greatest_scale and segment.level == runs[0].run.level
    }

    // Each run is in another part of memory, so ask for the next ones' data in good time.
    if runs.get(number + 2) is some(later) {
      for index in @triangles_of(later) { @patches[later.patch].corners.prefetch(index) }
    }

    if runs.get(number + 1) is some(next) {
      Triangles { first_point, corners, .. } = @patches[next.patch]
      for index in @triangles_of(next) {
        @points.prefetch(first_point + corners[index].low)
        @points.prefetch(first_point + corners[index].high)
      }
    }

    for index in @triangles_of(item) {
      triangle = @patches[item.patch].at(index, @points)
      segments.push(triangle.slice(item.run.level) else panic("the level cuts this triangle"))
    }
  }

  segments
}

fn Contours.triangles_of(self, item: PatchRun) -> [u16] {
  @found[item.patch].triangles[item.run.start..item.run.end]
}

// A segment that runs with the lower ground on its right. A ridge has it on both sides.
pub data Stroke { segment: Segment, is_ridge: Bool }

// The level edges that have lower ground on both sides, as each one's `middle` and `high` corners.
// Both triangles beside an edge list its ends in the same order.
pub type Ridges { edges: Set<(Point, Point)> }

// Whether the triangle's segment at this level is a ridge.
inline fn Ridges.has(self, triangle: Triangle, level: Height) -> Bool {
  level == triangle.high.z and @edges.has((triangle.middle, triangle.high))
}

// A triangle only leaves its level top edge undrawn if the one across it slopes down too.
pub fn Contours.ridges(self) -> Ridges {
  undrawn = parallel.filled_by(@patches.size, k => undrawn_top_edges(@patches[k], @points))
  Ridges { edges: Set.of(undrawn.flatten()) }
}

fn undrawn_top_edges(triangles: Triangles, points: [Point]) -> List<(Point, Point)> {
  if triangles.draws_top_edges { return [] }

  own = points[triangles.first_point..]
  triangles.corners.filter_map(corners => {
    (low, middle, high) = (own[corners.low], own[corners.middle], own[corners.high])
    if low.z < middle.z == high.z { (middle, high) } else { none }
  })
}

// The segments that `segments` gives, each with its direction.
pub fn Contours.strokes(self, runs: [PatchRun], ridges: Ridges) -> List<Stroke> {
  var strokes = List<Stroke>()
  strokes.reserve(runs.sum(item => item.run.end - item.run.start))
  for item in runs {
    level = item.run.level
    for index in @triangles_of(item) {
      triangle = @patches[item.patch].at(index, @points)
      strokes.push(Stroke {
        segment: triangle.directed_slice(level) else panic("the level cuts this triangle"),
        is_ridge: ridges.has(triangle, level),
      })
    }
  }

  strokes
}

// Where the lower ground is, for each of the segments that `segments` gives.
pub fn Contours.lower_grounds(self, runs: [PatchRun], ridges: Ridges) -> List<Side> {
  var sides = List<Side>()
  sides.reserve(runs.sum(item => item.run.end - item.run.start))
  for item in runs {
    (triangles, level) = (@patches[item.patch], item.run.level)
    for index in @triangles_of(item) {
      triangle = triangles.at(index, @points)
      sides.push(if ridges.has(triangle, level) { :both } else { triangle.lower_ground() })
    }
  }

  sides
}

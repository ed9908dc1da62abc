// The ground as Delaunay triangles that are ready to slice. Each core triangulates a block at a
// time and packs the triangles that are final. Then the blocks' margins are merged into the seams.
import parallel
import ../geometry { Height, Point }
import ../integer_widths { Whole }
import ../slicing/levels { Interval, Levels }
import ../slicing/patch { Patch, all_describe, all_describe_part }
import ./block
import ./faces
import ./margin { Margin }
import ./ordering { Axis, BlockSize }
import ./seams

pub type Mesh {
  pub readonly point_count: Size,
  pub readonly points: List<Point>,  // Those in the seams are here more than once.
  pub readonly patches: List<Patch>,
  pub readonly lowest: Height,
  pub readonly highest: Height,
}
  claim all_describe(@patches, @points)
  claim every part in @patches { @lowest <= part.lowest and part.highest <= @highest }

pub type NoSurface {}

NoSurface is Shown {
  fn text(self) -> LogLine { "a surface needs three points that aren't on one line" }
}

// No two points may have the same x and y. The triangles don't depend on the size of the blocks.
pub fn Mesh.new(take points: List<Point>, block_size: BlockSize = 1 << 15) -> Mesh {
  point_count = points.size
  if point_count < 3 { fail NoSurface {} }

  blocks = ordering.cut_into_blocks(edit points, block_size)
  done = parallel.map_parts(edit points, blocks.bounds, (number, edit part) => {
    triangulate_block(edit part, blocks.bounds[number], blocks.axis)
  })

  prove every number in 0..done.size { all_describe(done[number].0, points) }

  var patches = List<Patch>(), margins = List<Margin>()
  for (final, rest) in take done {
    patches.append(final)
    margins.push(rest)
  }

  patches.append(
    if seams.link_count(margins) <= u32.max_value() {
      pack_seams<u32>(margins, edit points)
    } else {
      pack_seams<u64>(margins, edit points)
    }
  )

  lowest = patches.map(part => part.lowest).min() else fail NoSurface {}
  highest = patches.map(part => part.highest).max() else fail NoSurface {}
  Mesh { point_count, points, patches, lowest, highest }
}

// Leaves the points in the order that the patches number them by.
fn triangulate_block(edit points: [Point], first_point: Size, axis: Axis) -> (List<Patch>, Margin) {
  claim all_describe_part(result.0, points, first_point)

  graph = block.triangulate(points, axis)
  points.copy_from(graph.points)
  (is_unsettled, unsettled) = margin.unsettled_edges(graph)
  (faces.pack_block(graph, is_unsettled, first_point), Margin(graph, is_unsettled, unsettled))
}

fn pack_seams<I: Whole>(take margins: List<Margin>, edit points: List<Point>) -> List<Patch> {
  claim (old points).is_prefix_of(points) and all_describe(result, points)

  (graph, is_packed) = seams.join<I>(margins)
  faces.pack_seams(graph, is_packed, edit points)
}

pub fn Mesh.triangle_count(self) -> Size { @patches.sum(part => Int(part.triangles.corners.size)) }

pub fn Mesh.levels(self, interval: Interval) -> Levels {
  // They're multiples of the interval, and none that gives any triangle a segment is left out.
  claim result.interval == interval
  claim every part in @patches {
    every level: Height {
      every triangle: u16 {
        if part.is_cut(triangle, level) {
          result.heights.has(level) == (Int(level).floor_mod(interval) == 0)
        }
      }
    }
  }

  Levels(@lowest, @highest, interval)
}

pub fn Mesh.into_parts(take self) -> (List<Patch>, List<Point>) {
  claim all_describe(result.0, result.1) and result.0.size == (old self).patches.size

  (take @patches, take @points)
}

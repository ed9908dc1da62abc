// The lemmas that follow a patch's points into the mesh's list.
part of patch

pub proof fn more_points_change_nothing(patches: [Patch], points: [Point], more: [Point]) {
  require all_describe(patches, points), points.is_prefix_of(more)
  claim all_describe(patches, more)
}

proof fn moving_changes_nothing(patch: Patch, part: [Point], points: [Point], first_point: Int) {
  require patch.describes(part, 0), holds_at(points, part, first_point)
  claim patch.describes(points, first_point)
}

pub proof fn part_of_the_whole(patches: [Patch], part: [Point], points: [Point], first_point: Int) {
  require all_describe_part(patches, part, first_point), holds_at(points, part, first_point)
  claim all_describe(patches, points)

  prove every patch in patches { patch.describes(points, first_point) } by {
    moving_changes_nothing(patch, part, points, first_point)
  }
}

spec fn holds_at(points: [Point], part: [Point], at: Int) -> Bool {
  0 <= at <= points.size - part.size and points[at..at + part.size] == part
}

// What the steps of joining keep true.
part of joining

spec fn meet(strokes: [Stroke], a: End, b: End) -> Bool {
  max(a, b) < 2 * strokes.size and place(strokes, a) == place(strokes, b)
}

spec fn may_enter(strokes: [Stroke], end: End) -> Bool {
  end < 2 * strokes.size and (is_start(end) or is_ridge(strokes, end))
}

// Partners are at one place. Either both are ridges, or one arrives there and the other leaves.
spec fn are_partners(strokes: [Stroke], partners: [End?]) -> Bool {
  partners.size == 2 * strokes.size and every end, partner in partners {
    if partner is some(other) {
      meet(strokes, end, other)
        and is_ridge(strokes, end) == is_ridge(strokes, other)
        and (is_ridge(strokes, end) or is_start(end) != is_start(other))
    }
  }
}

// Each stroke is entered where the last one was left, and either all are ridges or none is.
spec fn is_route(strokes: [Stroke], route: [End]) -> Bool {
  route.size > 0
    and every end in route { may_enter(strokes, end) }
    and every end in route { is_ridge(strokes, end) == is_ridge(strokes, route[0]) }
    and every step in 1..route.size { meet(strokes, opposite(route[step - 1]), route[step]) }
}

spec fn are_routes_of(strokes: [Stroke], routes: [Route], is_used: [Bool]) -> Bool {
  is_used.size == strokes.size
    and every route in routes { is_route(strokes, route) }
    and every stroke in 0..strokes.size {
      routes.sum(route => times_in(route, stroke)) == Int(is_used[stroke])
    }
}

spec fn has_same_strokes(a: [End], b: [End]) -> Bool {
  every stroke: Int { times_in(a, stroke) == times_in(b, stroke) }
}

proof fn ridges_turn_round(strokes: [Stroke], route: [End], back: [End]) {
  require is_route(strokes, route), is_ridge(strokes, route[0]), back.size == route.size
  require every step, end in back { end == opposite(route[route.size - 1 - step]) }
  claim is_route(strokes, back) and has_same_strokes(back, route)

  prove back.map(end => end / 2) == route.map(end => end / 2).reversed()
  prove every stroke: Int { times_in(back, stroke) == times_in(route, stroke) } by {
    prove times_in(back, stroke) == back.map(end => end / 2).count_of(stroke)
  }
}

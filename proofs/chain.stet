// The terms and lemmas that prove the solver's claims.
part of chain

spec fn are_nearest(points: [Marker], index: Int, locks: Locks) -> Bool {
  0 <= locks.left <= index <= locks.right < points.size
    and points[locks.left].is_locked
    and points[locks.right].is_locked
    and (every i in locks.left + 1..index + 1 { not points[i].is_locked })
    and every i in index..locks.right { not points[i].is_locked }
}

// Whether the gaps between the points at `from` and `to` are all within their limits.
spec fn gaps_fit(points: [Marker], gaps: [Limits], from: Int, to: Int) -> Bool {
  every i in from..to { gaps[i].allows(points[i + 1].position - points[i].position) }
}

// Whether nothing changed but the positions of the points in `from..to`.
spec fn only_moved(before: [Marker], after: [Marker], from: Int, to: Int) -> Bool {
  after.size == before.size and every i, point in before {
    after[i].id == point.id
      and after[i].is_locked == point.is_locked
      and (from <= i < to or after[i].position == point.position)
  }
}

// Whether the points at `from` and `to` can be this far apart.
spec fn can_span(gaps: [Limits], from: Int, to: Int, distance: Int) -> Bool {
  gaps[from..to].sum(gap => gap.narrowest()) <= distance <= gaps[from..to].sum(gap => gap.widest())
}

proof fn fitting_gaps_span(points: [Marker], gaps: [Limits], from: Int, to: Int) {
  require points.size == gaps.size + 1, 0 <= from <= to < points.size
  require gaps_fit(points, gaps, from, to)
  claim can_span(gaps, from, to, points[to].position - points[from].position)
  claim points[from].position <= points[to].position
}

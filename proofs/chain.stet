// The terms and lemmas that prove the solver's claims.
part of chain

spec fn are_nearest(points: [Marker], from: Int, to: Int, locks: Locks) -> Bool {
  0 <= locks.left <= from <= to <= locks.right < points.size
    and points[locks.left].is_locked
    and points[locks.right].is_locked
    and (every i in locks.left + 1..from + 1 { not points[i].is_locked })
    and every i in to..locks.right { not points[i].is_locked }
}

// Whether the gaps between the points at `from` and `to` are all within their limits.
spec fn gaps_fit(points: [Marker], gaps: [Limits], from: Int, to: Int) -> Bool {
  every i in from..to { gaps[i].allows(points[i + 1].position - points[i].position) }
}

// Whether nothing changed but the positions of the points in `from..to`.
spec fn only_moved(before: [Marker], after: [Marker], from: Int, to: Int) -> Bool {
  after.size == before.size and every i, point in before {
    after[i].id == point.id
      and after[i].is_locked == point.is_locked
      and (from <= i < to or after[i].position == point.position)
  }
}

// Whether the points at `from` and `to` can be this far apart.
spec fn can_span(gaps: [Limits], from: Int, to: Int, distance: Int) -> Bool {
  gaps[from..to].sum(gap => gap.narrowest()) <= distance <= gaps[from..to].sum(gap => gap.widest())
}

proof fn fitting_gaps_span(points: [Marker], gaps: [Limits], from: Int, to: Int) {
  require points.size == gaps.size + 1, 0 <= from <= to < points.size
  require gaps_fit(points, gaps, from, to)
  claim can_span(gaps, from, to, points[to].position - points[from].position)
  claim points[from].position <= points[to].position
}

proof fn packed_gaps_span(points: [Marker], gaps: [Limits], from: Int, to: Int) {
  require points.size == gaps.size + 1, 0 <= from <= to < points.size
  claim if is_packed(points, gaps, from, to) {
    points[to].position - points[from].position == gaps[from..to].sum(gap => gap.narrowest())
  }

  decreases to - from

  if from < to { packed_gaps_span(points, gaps, from, to - 1) }
}

// Whether the point at `i` stayed put, or was only pushed or pulled by the one on its left.
spec fn is_forced_from_left(before: [Marker], after: [Marker], gaps: [Limits], i: Int) -> Bool {
  shift = after[i].position - before[i].position
  width = after[i].position - after[i - 1].position
  (shift <= 0 or width == gaps[i - 1].narrowest()) and (shift >= 0 or width == gaps[i - 1].widest())
}

spec fn is_forced_from_right(before: [Marker], after: [Marker], gaps: [Limits], i: Int) -> Bool {
  shift = after[i].position - before[i].position
  width = after[i + 1].position - after[i].position
  (shift >= 0 or width == gaps[i].narrowest()) and (shift <= 0 or width == gaps[i].widest())
}

spec fn are_all_forced(before: [Marker], after: [Marker], gaps: [Limits], index: Int) -> Bool {
  is_legal(before, gaps)
    and after.size == before.size
    and 0 <= index < before.size
    and (every i in 0..index { is_forced_from_right(before, after, gaps, i) })
    and every i in index + 1..before.size { is_forced_from_left(before, after, gaps, i) }
}

proof fn forced_moves_are_least(before: [Marker], after: [Marker], gaps: [Limits], index: Int) {
  require are_all_forced(before, after, gaps, index)
  claim moves_least(before, after, gaps, index)

  prove every other: List<Marker> {
    if is_legal(other, gaps) and other[index].position == after[index].position {
      every i, point in before {
        is_between(point.position, after[i].position, other[i].position)
      }
    }
  } by {
    prove every i, point in before {
      is_between(point.position, after[i].position, other[i].position)
    } by {
      forced_move_is_least(before, after, other, gaps, index, i)
    }
  }
}

// By induction outward from `index`: whatever forced a point in `after` forces it in `other` too.
proof fn forced_move_is_least(
  before: [Marker],
  after: [Marker],
  other: [Marker],
  gaps: [Limits],
  index: Int,
  i: Int,
) {
  require are_all_forced(before, after, gaps, index), 0 <= i < before.size
  require is_legal(other, gaps), other[index].position == after[index].position
  claim is_between(before[i].position, after[i].position, other[i].position)
  decreases max(i - index, index - i)

  if i > index {
    forced_move_is_least(before, after, other, gaps, index, i - 1)
  }

  if i < index {
    forced_move_is_least(before, after, other, gaps, index, i + 1)
  }
}

// Whether the gaps between a point and a lock have no slack left for going toward `target`.
spec fn is_taut(
  gaps: [Limits],
  index: Int,
  position: Int,
  target: Int,
  lock: Int,
  lock_position: Int,
) -> Bool {
  between = gaps[min(index, lock)..max(index, lock)]
  distance = if index < lock { lock_position - position } else { position - lock_position }
  if (index < lock) == (position < target) {
    distance == between.sum(gap => gap.narrowest())
  } else {
    distance == between.sum(gap => gap.widest())
  }
}

proof fn taut_gaps_block(points: [Marker], gaps: [Limits], index: Int, target: Int, lock: Int) {
  require is_legal(points, gaps), 0 <= index < points.size, 0 <= lock < points.size
  require points[index].position != target
  require is_taut(gaps, index, points[index].position, target, lock, points[lock].position)
  claim every other: List<Marker> {
    if is_legal(other, gaps) and other[lock].position == points[lock].position {
      is_between(other[index].position, points[index].position, target)
    }
  } by {
    fitting_gaps_span(other, gaps, min(index, lock), max(index, lock))
  }
}

// The terms and lemmas that prove the solver's claims.
part of chain

spec fn are_nearest(points: [Marker], from: Int, to: Int, locks: Locks) -> Bool {
  0 <= locks.left <= from <= to <= locks.right < points.size
    and points[locks.left].is_locked
    and points[locks.right].is_locked
    and (every i in locks.left + 1..from + 1 { not points[i].is_locked })
    and every i in to..locks.right { not points[i].is_locked }
}

// Whether the gaps between the points at `from` and `to` are all within their limits.
spec fn gaps_fit(points: [Marker], gaps: [Limits], from: Int, to: Int) -> Bool {
  every i in from..to { gaps[i].allows(points[i + 1].position - points[i].position) }
}

// Whether nothing changed but the positions of the points in `from..to`.
spec fn only_moved(before: [Marker], after: [Marker], from: Int, to: Int) -> Bool {
  after.size == before.size and every i, point in before {
    after[i].id == point.id
      and after[i].is_locked == point.is_locked
      and (from <= i < to or after[i].position == point.position)
  }
}

// Whether the points at `from` and `to` can be this far apart.
spec fn can_span(gaps: [Limits], from: Int, to: Int, distance: Int) -> Bool {
  gaps[from..to].sum(gap => gap.narrowest()) <= distance <= gaps[from..to].sum(gap => gap.widest())
}

// Whether `locks` are on each side of the point at `index` with no lock between them, the gaps
// between them can span them, and the only gaps that may not fit are those of them that it touches.
spec fn can_mend(points: [Marker], gaps: [Limits], index: Int, locks: Locks) -> Bool {
  Locks { left, right } = locks
  is_legal_outside(points, gaps, max(left, index - 1), min(right, index + 1))
    and 0 <= left <= index <= right < points.size
    and points[left].is_locked
    and points[right].is_locked
    and (every i in left + 1..right { not points[i].is_locked })
    and can_span(gaps, left, right, points[right].position - points[left].position)
}

// Whether a marker starts from a legal layout, between its own nearest locks.
spec fn is_plain_move(points: [Marker], gaps: [Limits], index: Int, locks: Locks) -> Bool {
  is_legal(points, gaps) and are_nearest(points, index, index, locks)
}

proof fn spans_add_up(gaps: [Limits], from: Int, middle: Int, to: Int) {
  require 0 <= from <= middle <= to <= gaps.size
  claim gaps[from..to].sum(gap => gap.narrowest())
    == gaps[from..middle].sum(gap => gap.narrowest()) + gaps[middle..to].sum(gap => gap.narrowest())
  claim gaps[from..to].sum(gap => gap.widest())
    == gaps[from..middle].sum(gap => gap.widest()) + gaps[middle..to].sum(gap => gap.widest())
}

// No layout is legal unless the gaps between two locks can span them.
proof fn layouts_span(points: [Marker], gaps: [Limits], index: Int, locks: Locks) {
  require 0 <= locks.left <= locks.right < points.size, points.size == gaps.size + 1
  require is_fixed(points, locks.left, index), is_fixed(points, locks.right, index)

  spec distance = points[locks.right].position - points[locks.left].position

  claim every other: List<Marker> {
    if is_rearrangement(points, other, gaps, index) {
      can_span(gaps, locks.left, locks.right, distance)
    }
  } by {
    fitting_gaps_span(other, gaps, locks.left, locks.right)
  }
}

proof fn fitting_gaps_span(points: [Marker], gaps: [Limits], from: Int, to: Int) {
  require points.size == gaps.size + 1, 0 <= from <= to < points.size
  require gaps_fit(points, gaps, from, to)
  claim can_span(gaps, from, to, points[to].position - points[from].position)
  claim points[from].position <= points[to].position
}

proof fn packed_gaps_span(points: [Marker], gaps: [Limits], from: Int, to: Int) {
  require points.size == gaps.size + 1, 0 <= from <= to < points.size
  require gaps_fit(points, gaps, from, to)
  claim is_packed(points, gaps, from, to)
    == (points[to].position - points[from].position == gaps[from..to].sum(gap => gap.narrowest()))

  decreases to - from

  if from < to {
    packed_gaps_span(points, gaps, from, to - 1)
    fitting_gaps_span(points, gaps, from, to - 1)
  }
}

// Whether the point at `i` stayed put, or was only pushed or pulled by the one on its left.
spec fn is_forced_from_left(before: [Marker], after: [Marker], gaps: [Limits], i: Int) -> Bool {
  shift = after[i].position - before[i].position
  width = after[i].position - after[i - 1].position
  (shift <= 0 or width == gaps[i - 1].narrowest()) and (shift >= 0 or width == gaps[i - 1].widest())
}

spec fn is_forced_from_right(before: [Marker], after: [Marker], gaps: [Limits], i: Int) -> Bool {
  shift = after[i].position - before[i].position
  width = after[i + 1].position - after[i].position
  (shift >= 0 or width == gaps[i].narrowest()) and (shift <= 0 or width == gaps[i].widest())
}

spec fn are_all_forced(before: [Marker], after: [Marker], gaps: [Limits], index: Int) -> Bool {
  is_legal_outside(before, gaps, max(0, index - 1), min(gaps.size, index + 1))
    and after.size == before.size
    and 0 <= index < before.size
    and (every i in 0..index { is_forced_from_right(before, after, gaps, i) })
    and every i in index + 1..before.size { is_forced_from_left(before, after, gaps, i) }
}

proof fn forced_moves_are_least(before: [Marker], after: [Marker], gaps: [Limits], index: Int) {
  require are_all_forced(before, after, gaps, index)
  claim moves_least(before, after, gaps, index)

  prove every other: List<Marker> {
    if is_legal(other, gaps) and other[index].position == after[index].position {
      every i, point in before {
        is_between(point.position, after[i].position, other[i].position)
      }
    }
  } by {
    prove every i, point in before {
      is_between(point.position, after[i].position, other[i].position)
    } by {
      forced_move_is_least(before, after, other, gaps, index, i)
    }
  }
}

// By induction outward from `index`: whatever forced a point in `after` forces it in `other` too.
proof fn forced_move_is_least(
  before: [Marker],
  after: [Marker],
  other: [Marker],
  gaps: [Limits],
  index: Int,
  i: Int,
) {
  require are_all_forced(before, after, gaps, index), 0 <= i < before.size
  require is_legal(other, gaps), other[index].position == after[index].position
  claim is_between(before[i].position, after[i].position, other[i].position)
  decreases max(i - index, index - i)

  if i > index {
    forced_move_is_least(before, after, other, gaps, index, i - 1)
  }

  if i < index {
    forced_move_is_least(before, after, other, gaps, index, i + 1)
  }
}

// Whether the gaps between a point and a lock have no slack left for going toward `target`.
spec fn is_taut(
  gaps: [Limits],
  index: Int,
  position: Int,
  target: Int,
  lock: Int,
  lock_position: Int,
) -> Bool {
  between = gaps[min(index, lock)..max(index, lock)]
  distance = if index < lock { lock_position - position } else { position - lock_position }
  if (index < lock) == (position < target) {
    distance == between.sum(gap => gap.narrowest())
  } else {
    distance == between.sum(gap => gap.widest())
  }
}

proof fn taut_gaps_block(points: [Marker], gaps: [Limits], index: Int, target: Int, lock: Int) {
  require is_legal(points, gaps), 0 <= index < points.size, 0 <= lock < points.size
  require points[index].position != target
  require is_taut(gaps, index, points[index].position, target, lock, points[lock].position)
  claim every other: List<Marker> {
    if is_legal(other, gaps) and other[lock].position == points[lock].position {
      is_between(other[index].position, points[index].position, target)
    }
  } by {
    fitting_gaps_span(other, gaps, min(index, lock), max(index, lock))
  }
}

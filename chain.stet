// The geometry of a track. A chain is a list of points, whose first and last are the boundaries,
// and a list of limits, where gaps[i] applies between points[i] and points[i + 1].
//
// The boundaries are kept as locked markers, so that they stop other points just as locks do. But a
// boundary moves if it's the point that's asked to.
part proofs/chain

import ./limits { Limits }

// Names a marker for as long as it's on its track. Use it only with the track that it came from.
pub type MarkerId = distinct Int

pub data Marker { id: MarkerId, position: Int, is_locked: Bool }

// Whether the boundaries are in place, and every gap is within its limits.
pub spec fn is_legal(points: [Marker], gaps: [Limits]) -> Bool {
  gaps.size >= 1
    and points.size == gaps.size + 1
    and points[0].is_locked
    and points[gaps.size].is_locked
    and every i, gap in gaps { gap.allows(points[i + 1].position - points[i].position) }
}

// Like `is_legal`, but says nothing of the gaps between the points at `from` and `to`.
pub spec fn is_legal_outside(points: [Marker], gaps: [Limits], from: Int, to: Int) -> Bool {
  gaps.size >= 1
    and 0 <= from <= to <= gaps.size
    and points.size == gaps.size + 1
    and points[0].is_locked
    and points[gaps.size].is_locked
    and gaps_fit(points, gaps, 0, from)
    and gaps_fit(points, gaps, to, gaps.size)
}

// Whether the point at `i` has to stay still when the one at `index` is asked to move.
spec fn is_fixed(points: [Marker], i: Int, index: Int) -> Bool {
  if i == 0 or i == points.size - 1 { i != index } else { points[i].is_locked }
}

// Whether `after` is a legal way to place the same points. It leaves the locked markers alone, and
// the boundaries too, unless one is the point at `index`.
pub spec fn is_rearrangement(
  before: [Marker],
  after: [Marker],
  gaps: [Limits],
  index: Int,
) -> Bool {
  is_legal(after, gaps) and after.size == before.size and every i, point in before {
    after[i].id == point.id
      and after[i].is_locked == point.is_locked
      and if is_fixed(before, i, index) { after[i].position == point.position }
  }
}

// Whether there's no legal way to place these points at all.
pub spec fn has_no_layout(points: [Marker], gaps: [Limits], index: Int) -> Bool {
  every other: List<Marker> { not is_rearrangement(points, other, gaps, index) }
}

// Whether `after` is what should come of asking the point at `index` to go to `target`.
pub spec fn is_best_move(
  before: [Marker],
  after: [Marker],
  gaps: [Limits],
  index: Int,
  target: Int,
) -> Bool {
  is_rearrangement(before, after, gaps, index)
    and goes_farthest(before, after, gaps, index, target)
    and moves_least(before, after, gaps, index)
}

// Whether no legal move would have got the point at `index` any nearer to `target`.
spec fn goes_farthest(
  before: [Marker],
  after: [Marker],
  gaps: [Limits],
  index: Int,
  target: Int,
) -> Bool {
  every other: List<Marker> {
    if is_rearrangement(before, other, gaps, index) {
      is_between(other[index].position, after[index].position, target)
    }
  }
}

// Whether every legal way to get the point at `index` to where it is would have moved each of the
// others at least as far, in the same direction.
spec fn moves_least(before: [Marker], after: [Marker], gaps: [Limits], index: Int) -> Bool {
  every other: List<Marker> {
    if is_legal(other, gaps) and other[index].position == after[index].position {
      every i, point in before {
        is_between(point.position, after[i].position, other[i].position)
      }
    }
  }
}

// Whether `blocker` is a lock that would keep the point at `index` from getting any nearer to
// `target` even if every other lock were gone, and there's no other lock between the two.
pub spec fn is_blocked_by(
  points: [Marker],
  gaps: [Limits],
  index: Int,
  target: Int,
  blocker: Int,
) -> Bool {
  0 <= blocker < points.size
    and is_fixed(points, blocker, index)
    and (every i in min(index, blocker)..=max(index, blocker) {
      i == blocker or not is_fixed(points, i, index)
    })
    and every other: List<Marker> {
      if is_legal(other, gaps) and other[blocker].position == points[blocker].position {
        is_between(other[index].position, points[index].position, target)
      }
    }
}

// Whether `blocker` is only ahead of the point at `index` if there's no slack before it, and only
// behind if there's slack before each lock ahead.
pub spec fn blames_ahead_first(
  points: [Marker],
  gaps: [Limits],
  index: Int,
  target: Int,
  blocker: Int,
) -> Bool {
  position = points[index].position
  is_ahead = if position < target { index < blocker } else { blocker < index }
  if is_ahead {
    return is_packed(points, gaps, min(index, blocker), max(index, blocker))
  }

  every lock, point in points {
    is_passed_over_on_right = position < target and blocker < index < lock
    is_passed_over_on_left = target < position and lock < index < blocker
    if point.is_locked and (is_passed_over_on_right or is_passed_over_on_left) {
      not is_packed(points, gaps, min(index, lock), max(index, lock))
    }
  }
}

// Whether the gaps between the points at `from` and `to` are all at their minimums.
spec fn is_packed(points: [Marker], gaps: [Limits], from: Int, to: Int) -> Bool {
  every i in from..to { points[i + 1].position - points[i].position == gaps[i].min }
}

spec fn is_between(a: Int, middle: Int, b: Int) -> Bool { a <= middle <= b or a >= middle >= b }

// The points after a move. If it fell short, `blocker` is the index of the lock that stopped it.
pub data Solution { points: List<Marker>, blocker: Int? }

// Whether this is the best move toward `target`, and blames the right lock if it falls short.
spec fn Solution.answers(self, before: [Marker], gaps: [Limits], index: Int, target: Int) -> Bool {
  is_best_move(before, @points, gaps, index, target)
    and (@blocker is none) == (@points[index].position == target)
    and if @blocker is some(blocker) {
      is_blocked_by(@points, gaps, index, target, blocker)
        and blames_ahead_first(@points, gaps, index, target, blocker)
    }
}

// Moves the point at `index` as near to `target` as it can get, and carries the others along.
pub fn solve(points: [Marker], gaps: [Limits], index: Int, target: Int) -> Solution {
  proved require is_legal(points, gaps) and 0 <= index < points.size
  claim result.answers(points, gaps, index, target)

  // A boundary isn't held by its own lock, so the search starts from the point beside it.
  locks = nearest_locks(points, min(index, gaps.size - 1), max(index, 1))
  solve_between(points, gaps, index, locks, target)
}

// Why no layout is legal: two locks are too close for the gaps between them, or else too far apart.
pub data NoRoom { locks: Locks, are_too_close: Bool }

// Whether this has the nearest locks to the gaps from `from` to `to`, and is true of them.
pub spec fn NoRoom.explains(self, points: [Marker], gaps: [Limits], from: Int, to: Int) -> Bool {
  if not are_nearest(points, from, to, @locks) { return false }
  between = gaps[@locks.left..@locks.right]
  distance = points[@locks.right].position - points[@locks.left].position
  if @are_too_close {
    distance < between.sum(gap => gap.narrowest())
  } else {
    distance > between.sum(gap => gap.widest())
  }
}

// Mends a chain in which the gaps between the points at `from` and `to` may break their limits.
// Those gaps touch the marker at `index`, which stays as near to where it is as it can.
pub fn make_room(points: [Marker], gaps: [Limits], index: Int, from: Int, to: Int) -> Solution
    fails NoRoom {
  proved require is_legal_outside(points, gaps, from, to) and 0 < index < gaps.size
  proved require index - 1 <= from <= index <= to <= index + 1
  proved require if from < index < to { not points[index].is_locked }
  spec target = points[index].position

  claim if succeeds { result.answers(points, gaps, index, target) }
  claim if fails reason { reason.explains(points, gaps, from, to) }
  claim if fails { has_no_layout(points, gaps, index) }

  locks = nearest_locks(points, from, to)
  proof layouts_span(points, gaps, index, locks)
  between = gaps[locks.left..locks.right]
  distance = i128(points[locks.right].position) - points[locks.left].position
  if distance < narrowest_span(between) { fail NoRoom { locks, are_too_close: true } }
  if distance > widest_span(between) { fail NoRoom { locks, are_too_close: false } }
  solve_between(points, gaps, index, locks, points[index].position)
}

// Lands the point at `index` as near to `target` as two locks allow, and mends the gaps between.
fn solve_between(
  points: [Marker],
  gaps: [Limits],
  index: Int,
  locks: Locks,
  target: Int,
) -> Solution {
  proved require can_mend(points, gaps, index, locks)
  proved require if index == 0 or index == gaps.size {
    locks.left < locks.right
  } else {
    target == points[index].position or is_plain_move(points, gaps, index, locks)
  }

  claim result.answers(points, gaps, index, target)

  Landing { position, blocker } = if index == 0 or index == gaps.size {
    find_boundary_landing(points, gaps, index, locks, target)
  } else {
    find_landing(points, gaps, index, locks, target)
  }

  var carried = copy points
  carried[index].position = position
  carry_right(edit carried, gaps, index, locks.right)
  carry_left(edit carried, gaps, index, locks.left)
  proof forced_moves_are_least(points, carried, gaps, index)
  proof if blocker is some(lock) { taut_gaps_block(carried, gaps, index, target, lock) }
  proof packed_gaps_span(carried, gaps, locks.left, index)
  proof packed_gaps_span(carried, gaps, index, locks.right)
  Solution { points: carried, blocker }
}

// The indexes of the nearest locked point on each side of a change. Nothing beyond them can move.
pub data Locks { left: Int, right: Int }

// Looks left from the point at `from` and right from the one at `to`, starting with those two.
fn nearest_locks(points: [Marker], from: Int, to: Int) -> Locks {
  proved require 0 <= from <= to < points.size
    and points[0].is_locked
    and points[points.size - 1].is_locked
  claim are_nearest(points, from, to, result)

  var left = from, right = to
  while not points[left].is_locked {
    decreases left

    left -= 1
  }

  while not points[right].is_locked {
    decreases points.size - right

    right += 1
  }

  Locks { left, right }
}

// Where a point ends up. If it fell short, `blocker` is the index of the lock that stopped it.
type Landing { position: Int, blocker: Int? }

// Finds the legal position that's nearest to `target`.
//
// The point stops when the gaps up to the lock ahead are all at their narrowest, or those back to
// the lock behind are all at their widest. If both happen at once, the lock ahead is blamed.
fn find_landing(
  points: [Marker],
  gaps: [Limits],
  index: Int,
  locks: Locks,
  target: Int,
) -> Landing {
  proved require can_mend(points, gaps, index, locks)
  proved require target == points[index].position or is_plain_move(points, gaps, index, locks)
  claim can_span(gaps, locks.left, index, result.position - points[locks.left].position)
  claim can_span(gaps, index, locks.right, points[locks.right].position - result.position)
  claim (result.blocker is none) == (result.position == target)
  claim if result.blocker is some(blocker) {
    (blocker == locks.left or blocker == locks.right)
      and is_taut(gaps, index, result.position, target, blocker, points[blocker].position)
  }

  // The lock behind is only blamed if there's slack before the one ahead.
  claim if result.blocker is some(blocker) and blocker != index {
    ahead = if result.position < target { locks.right } else { locks.left }
    blocker == ahead
      or not is_taut(gaps, index, result.position, target, ahead, points[ahead].position)
  }

  Locks { left, right } = locks
  proof spans_add_up(gaps, left, index, right)
  proof if target != points[index].position {
    fitting_gaps_span(points, gaps, left, index)
    fitting_gaps_span(points, gaps, index, right)
  }

  // A point that's asked to stay put may have to give way in either direction.
  if target >= points[index].position {
    pushed = points[right].position - narrowest_span(gaps[index..right])
    pulled = points[left].position + widest_span(gaps[left..index])
    if pushed < target and pushed <= pulled {
      return Landing { position: Int(pushed), blocker: right }
    }

    if pulled < target { return Landing { position: Int(pulled), blocker: left } }
  }

  if target <= points[index].position {
    pushed = points[left].position + narrowest_span(gaps[left..index])
    pulled = points[right].position - widest_span(gaps[index..right])
    if pushed > target and pushed >= pulled {
      return Landing { position: Int(pushed), blocker: left }
    }

    if pulled > target { return Landing { position: Int(pulled), blocker: right } }
  }

  Landing { position: target, blocker: none }
}

// Like `find_landing`, for a boundary. It's one of `locks` itself, so only the other can stop it.
fn find_boundary_landing(
  points: [Marker],
  gaps: [Limits],
  index: Int,
  locks: Locks,
  target: Int,
) -> Landing {
  proved require can_mend(points, gaps, index, locks) and locks.left < locks.right
  proved require index == locks.left or index == locks.right
  claim can_span(
    gaps,
    locks.left,
    locks.right,
    if index == locks.left {
      points[locks.right].position - result.position
    } else {
      result.position - points[locks.left].position
    },
  )
  claim (result.blocker is none) == (result.position == target)
  claim if result.blocker is some(blocker) {
    blocker == (if index == locks.left { locks.right } else { locks.left })
      and is_taut(gaps, index, result.position, target, blocker, points[blocker].position)
  }

  Locks { left, right } = locks
  narrowest = narrowest_span(gaps[left..right])
  widest = widest_span(gaps[left..right])
  (lock, low, high) = if index == left {
    (right, points[right].position - widest, points[right].position - narrowest)
  } else {
    (left, points[left].position + narrowest, points[left].position + widest)
  }

  if target < low { return Landing { position: Int(low), blocker: lock } }
  if target > high { return Landing { position: Int(high), blocker: lock } }
  Landing { position: target, blocker: none }
}

fn narrowest_span(gaps: [Limits]) -> i128 {
  claim 0 <= result <= gaps.size << 64

  gaps.sum(gap => gap.narrowest())
}

fn widest_span(gaps: [Limits]) -> i128 {
  claim 0 <= result <= gaps.size << 64

  gaps.sum(gap => gap.widest())
}

// Mends the gaps between the point at `index`, which has just moved, and the lock on its right.
// Working outward, each point goes to the nearest place that the one before it allows.
fn carry_right(edit points: [Marker], gaps: [Limits], index: Int, lock: Int) {
  proved require points.size == gaps.size + 1 and 0 <= index <= lock < points.size
  proved require gaps_fit(points, gaps, index + 1, lock)
  proved require can_span(gaps, index, lock, points[lock].position - points[index].position)
  claim only_moved(old points, points, index + 1, lock)
  claim gaps_fit(points, gaps, index, lock)
  claim every i in index + 1..lock { is_forced_from_left(old points, points, gaps, i) }

  for i in index + 1..lock {
    invariant only_moved(old points, points, index + 1, i)
    invariant gaps_fit(points, gaps, index, i - 1)
    invariant if index < lock {
      can_span(gaps, i - 1, lock, points[lock].position - points[i - 1].position)
    }

    proof fitting_gaps_span(old points, gaps, i, lock)

    low = points[i - 1].position + gaps[i - 1].narrowest()
    high = points[i - 1].position + gaps[i - 1].widest()
    points[i].position = Int(min(max(i128(points[i].position), low), high))
  }
}

// The mirror image of `carry_right`.
fn carry_left(edit points: [Marker], gaps: [Limits], index: Int, lock: Int) {
  proved require points.size == gaps.size + 1 and 0 <= lock <= index < points.size
  proved require gaps_fit(points, gaps, lock, index - 1)
  proved require can_span(gaps, lock, index, points[index].position - points[lock].position)
  claim only_moved(old points, points, lock + 1, index)
  claim gaps_fit(points, gaps, lock, index)
  claim every i in lock + 1..index { is_forced_from_right(old points, points, gaps, i) }

  for i in reverse lock + 1..index {
    invariant only_moved(old points, points, i, index)
    invariant gaps_fit(points, gaps, i, index)
    invariant if lock < index {
      can_span(gaps, lock, i, points[i].position - points[lock].position)
    }

    proof fitting_gaps_span(old points, gaps, lock, i)

    low = points[i + 1].position - gaps[i].widest()
    high = points[i + 1].position - gaps[i].narrowest()
    points[i].position = Int(min(max(i128(points[i].position), low), high))
  }
}

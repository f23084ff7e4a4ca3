// The definitions that the track's claims are written in. They're never compiled. Some look like
// the code that they check, and have to stay separate from it, so that one slip can't change both.
part of markers

// Whether this is a name for the gap between the points at `at` and `at + 1`.
spec fn Gap.names(self, points: [Marker], at: Int) -> Bool {
  match self {
    :before(id) => 0 <= at < points.size - 2 and points[at + 1].id == id
    :after(id) => 0 < at < points.size - 1 and points[at].id == id
  }
}

spec fn with_lock(markers: [Marker], id: MarkerId, is_locked: Bool) -> [Marker] {
  markers.map(marker => if marker.id == id { Marker { ..marker, is_locked } } else { marker })
}

// The gap that a new marker splits. It goes after any markers that are already at that position.
spec fn Track.gap_at(self, position: Int) -> Int {
  claim 0 <= result < @gaps.size

  @inner_points().count(marker => marker.position <= position)
}

// The limits on each side of a marker that splits the gap `at`. A half between two markers gets the
// track's spacing if the other half touches a boundary, and any other half keeps the gap's limits.
spec fn Track.halves(self, at: Int, before: Limits?, after: Limits?) -> (Limits, Limits) {
  require 0 <= at < @gaps.size

  kept = @gaps[at]
  match (at == 0, at == @gaps.size - 1) {
    (true, false) => (before else kept, after else @spacing)
    (false, true) => (before else @spacing, after else kept)
    else => (before else kept, after else kept)
  }
}

spec fn with_marker(points: [Marker], at: Int, marker: Marker) -> [Marker] {
  require 0 <= at < points.size

  points[..at + 1] + [marker] + points[at + 1..]
}

spec fn with_split(gaps: [Limits], at: Int, halves: (Limits, Limits)) -> [Limits] {
  require 0 <= at < gaps.size

  gaps[..at] + [halves.0, halves.1] + gaps[at + 1..]
}

// The limits that are left once the point at `index` is removed.
spec fn with_join(gaps: [Limits], index: Int, joined: Limits?) -> [Limits] {
  require 0 < index < gaps.size

  limits = joined else match (index == 1, index == gaps.size - 1) {
    (true, true) => Limits {}
    (false, true) => gaps[index]
    (_, false) => gaps[index - 1]
  }

  gaps[..index - 1] + [limits] + gaps[index + 1..]
}

// Where a marker came from, by its first entry in `moved`.
spec fn origin_in(moved: [Shift], id: MarkerId) -> Int? {
  moved.first_where(shift => shift.id == id)?.from
}

// The points with each listed marker where it came from. The others and the boundaries stay.
spec fn Track.with_origins(self, moved: [Shift]) -> [Marker] {
  markers = @inner_points().map(marker => {
    Marker { ..marker, position: origin_in(moved, marker.id) else marker.position }
  })

  [@points[0]] + markers + [@points[@gaps.size]]
}

// Whether every listed marker is on the track.
spec fn Track.has_all(self, moved: [Shift]) -> Bool {
  every shift in moved { @inner_points().any(marker => marker.id == shift.id) }
}

// Whether each locked point in `before` is at the same position in `after`.
spec fn keeps_locks(before: [Marker], after: [Marker]) -> Bool {
  require before.size <= after.size

  every i, point in before {
    if point.is_locked { after[i].position == point.position }
  }
}

// Whether the counter has passed an id, and no marker has it.
spec fn Track.has_retired(self, id: MarkerId) -> Bool { Int(id) <= @last_id and @get(id) is none }

// Why a request that names a marker is refused, if it isn't for a gap's limits.
spec fn Track.busy_or_unknown(self) -> Refusal {
  if @drag is none { :unknown_marker } else { :drag_in_progress }
}

// Whether this carries the limits of the first gap that breaks them, and says which way it does.
spec fn Refusal.is_first_misfit(self, points: [Marker], gaps: [Limits]) -> Bool {
  require points.size == gaps.size + 1

  any at, limits in gaps {
    width = points[at + 1].position - points[at].position
    not limits.allows(width)
      and self == (if width < limits.min { :too_narrow(limits) } else { :too_wide(limits) })
      and every i in 0..at { gaps[i].allows(points[i + 1].position - points[i].position) }
  }
}

// Whether this is the first reason not to go from one layout to another: a marker off the track,
// then the first locked one that would move, and then the first gap that would break its limits.
spec fn Refusal.is_first_fault(self, before: [Marker], after: [Marker], gaps: [Limits]) -> Bool {
  require before.size == after.size == gaps.size + 1

  is_on_track = every point in after {
    before[0].position <= point.position <= before[gaps.size].position
  }

  if not is_on_track { return self == :outside_track }
  if keeps_locks(before, after) { return @is_first_misfit(after, gaps) }
  any i in 1..gaps.size {
    self == :locked(before[i].id)
      and before[i].is_locked
      and after[i].position != before[i].position
      and keeps_locks(before[..i], after)
  }
}

// Whether this names the nearest lock or boundary on each side of the gaps from `from` to `to`, and
// says which way those gaps fail to span them.
spec fn Refusal.blames(self, points: [Marker], gaps: [Limits], from: Int, to: Int) -> Bool {
  :too_close(before, after) | :too_far_apart(before, after) = self else return false
  any reason: chain.NoRoom {
    reason.explains(points, gaps, from, to)
      and reason.are_too_close == (self is :too_close(_, _))
      and before.names(points, reason.locks.left)
      and after.names(points, reason.locks.right)
  }
}

// Whether an outcome tells the truth about sending the point at `index` toward `target`.
spec fn Outcome.reports(
  self,
  before: [Marker],
  after: [Marker],
  gaps: [Limits],
  index: Int,
  target: Int,
) -> Bool {
  @position == after[index].position
    and @moved == changes(before, after)
    and (@stopped_by is none) == (@position == target)
    and if @stopped_by is some(stop) {
      any blocker in 0..after.size {
        stop.names(after, blocker)
          and chain.is_blocked_by(after, gaps, index, target, blocker)
          and chain.blames_ahead_first(after, gaps, index, target, blocker)
      }
    }
}

spec fn Stop.names(self, points: [Marker], index: Int) -> Bool {
  match self {
    :start => index == 0
    :end => index == points.size - 1
    :lock(id) => 0 < index < points.size - 1 and points[index].id == id
  }
}

// One shift for each marker whose position differs, in order. The first and last of `before` are
// left out, as they're the boundaries.
spec fn changes(before: [Marker], after: [Marker]) -> [Shift] {
  if before.size <= 2 or after.size < before.size { return [] }
  last = before.size - 2
  shift = Shift { id: before[last].id, from: before[last].position, to: after[last].position }
  changes(before[..last + 1], after) + if shift.from == shift.to { [] } else { [shift] }
}

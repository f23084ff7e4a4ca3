// What the calls share: finding things on a track, refusing a request, and reporting what moved.
part of markers

fn boundary_at(position: Int) -> Marker { Marker { id: boundary_id, position, is_locked: true } }

// The markers, without the cost of a copy. No export may return this, since C would get a pointer
// that the next change can free.
fn Track.inner_points(self) -> [Marker] { @points[1..@gaps.size] }

// Where a marker is in `points`.
fn Track.index_of(self, id: MarkerId) -> Int? {
  claim never allocates
  claim (result is none) == @inner_points().all(marker => marker.id != id)
  claim if result is some(index) { 0 < index < @gaps.size and @points[index].id == id }

  1 + try @inner_points().find_where(marker => marker.id == id)
}

// Where a boundary is in `points`.
fn Track.boundary_index(self, boundary: Boundary) -> Int {
  match boundary {
    :start => 0
    :end => @gaps.size
  }
}

// Where a gap is in `gaps`.
fn Track.gap_index(self, gap: Gap) -> Int? {
  claim every at in 0..@gaps.size { (result == at) == gap.names(@points, at) }
  claim if result is some(at) { 0 <= at < @gaps.size }

  gap.beside(try @index_of(gap.marker()))
}

// The marker that names a gap.
fn Gap.marker(self) -> MarkerId {
  match self {
    :before(id) | :after(id) => id
  }
}

// Where a gap is in `gaps`, given where the marker that names it is in `points`.
fn Gap.beside(self, index: Int) -> Int {
  proved require index > 0

  match self {
    :before(_) => index - 1
    :after(_) => index
  }
}

// A gesture has to be able to go back to where it began, which a new marker, limit or lock could
// make illegal.
fn Track.refuse_during_drag(self) fails Refusal {
  if @drag is not none { fail :drag_in_progress }
}

fn check_gap(from: Int, to: Int, limits: Limits) fails Refusal {
  claim succeeds == limits.allows(to - from)

  width = i128(to) - from
  if width < limits.narrowest() { fail :too_narrow(limits) }
  if width > limits.widest() { fail :too_wide(limits) }
}

// Replaces `points` with a solution's, and reports that as a move of the point at `index`. It's
// inline so that sharing it costs a move no extra call.
inline fn adopt(edit points: List<Marker>, take solution: chain.Solution, index: Int) -> Outcome {
  proved require points.size == solution.points.size >= 2 and 0 <= index < points.size
  proved require if solution.blocker is some(blocker) { 0 <= blocker < points.size }

  outcome = Outcome {
    position: solution.points[index].position,
    moved: shifts(points, solution.points),
    stopped_by: solution.blocker.map(blocker => stop_at(points, blocker)),
  }

  points = take solution.points
  outcome
}

fn stop_at(points: [Marker], index: Int) -> Stop {
  proved require 0 <= index < points.size

  if index == 0 {
    :start
  } else if index == points.size - 1 {
    :end
  } else {
    :lock(points[index].id)
  }
}

// The markers that moved between two layouts. That leaves out the boundaries.
fn shifts(before: [Marker], after: [Marker]) -> List<Shift> {
  proved require before.size == after.size >= 2
  claim result == changes(before, after)

  var moved = List<Shift>()
  for i in 1..before.size - 1 {
    invariant moved == changes(before[..i + 1], after)

    point = before[i]
    if after[i].position != point.position {
      moved.push(Shift { id: point.id, from: point.position, to: after[i].position })
    }
  }

  moved
}

// Ordered markers on a line with minimum and maximum gaps, where moving one pushes or pulls the
// others only as far as it must.

pub module

part proofs/markers

must only panic explicitly
must terminate

import ./chain
import ./limits as gap_limits

pub type Limits = gap_limits.Limits
pub type Marker = chain.Marker
pub type MarkerId = chain.MarkerId

// The gap on one side of a marker. It reaches to the next marker, or else to the boundary.
pub type Gap = before(MarkerId) | after(MarkerId)

// One of a track's two ends.
pub type Boundary = start | end

// A marker's change of position.
pub data Shift { id: MarkerId, from: Int, to: Int }

// What kept a move from its target: a locked marker, which may be the one asked for, or a boundary.
pub type Stop = lock(MarkerId) | start | end

// What a move did.
pub data Outcome {
  // Where the marker or boundary is now.
  position: Int,
  // Every marker whose position changed, in order from the start.
  moved: List<Shift>,
  // This is none if the marker or boundary reached its target.
  stopped_by: Stop?,
}

// What an insert that made room did.
pub data Insertion {
  id: MarkerId,
  // Where the new marker landed.
  position: Int,
  // Every other marker whose position changed, in order from the start.
  moved: List<Shift>,
  // What would stop a move to the asked position. This is none if the marker landed there.
  stopped_by: Stop?,
}

// Why a request was refused. A refused request changes nothing.
pub type Refusal =
  | end_before_start
  | outside_track
  | unknown_marker
  | too_narrow(Limits)
  | too_wide(Limits)
  | drag_in_progress
  | no_drag
  // No room can be made. These hold the nearest lock or boundary before the gap, and after it.
  | too_close(Stop, Stop)
  | too_far_apart(Stop, Stop)
  // Putting back would move this marker, which is locked.
  | locked(MarkerId)

Refusal is Shown {
  fn text(self) -> Text {
    match self {
      :end_before_start => "the track would end before it starts"
      :outside_track => "the position is outside the track"
      :unknown_marker => "the marker isn't on the track"
      :too_narrow(limits) => "a gap would be narrower than its minimum of {limits.min}"
      :too_wide(limits) => "a gap would be wider than its maximum of {limits.widest()}"
      :drag_in_progress => "a marker or boundary is being dragged"
      :no_drag => "no marker is being dragged"
      :too_close(_, _) => "the locks or boundaries on each side of the gap are too close together"
      :too_far_apart(_, _) => "the locks or boundaries on each side of the gap are too far apart"
      :locked(_) => "a locked marker would have to move"
    }
  }
}

// No marker has this id, since theirs start at 1.
const boundary_id = MarkerId(0)

// A gesture that's under way: which point is held, and where every point was when it began.
type Drag { index: Int, origin: List<Marker> }

// A line with two boundaries, and the markers between them.
pub type Track {
  points: List<Marker>,
  gaps: List<Limits>,
  spacing: Limits,
  last_id: Size,
  drag: Drag? = none,
}
  claim chain.is_legal(@points, @gaps)
  claim if @drag is some(drag) {
    0 <= drag.index <= @gaps.size
      and chain.is_legal(drag.origin, @gaps)
      and chain.is_rearrangement(drag.origin, @points, @gaps, drag.index)
  }

  // No two markers share an id.
  claim every point in @points { Int(point.id) <= @last_id }
  claim every i in 1..@gaps.size {
    every j in 1..i { @points[i].id != @points[j].id }
  }

  // Once a marker has been removed, no call brings its id back.
  claim every pub method {
    every id: MarkerId {
      if (old self).has_retired(id) { @has_retired(id) }
    }
  }

  // No call moves a locked marker.
  claim every pub method {
    every was in (old self).markers() {
      every now in @markers() {
        if was.is_locked and now.id == was.id { now.position == was.position }
      }
    }
  }

  // A boundary only moves when it's asked to, or while it's held.
  claim every pub method except [move_boundary] {
    (@start() == (old self).start() or (old self).dragged_boundary() == :start)
      and (@end() == (old self).end() or (old self).dragged_boundary() == :end)
  }

// Makes an empty track from `start` to `end`, inclusive. `spacing` gives the limits that gaps
// between markers start with.
export fn Track.new(start: Int, end: Int, spacing: Limits = Limits {}) -> Track fails Refusal {
  claim if end < start { fails :end_before_start } else { succeeds }
  claim if succeeds { result.start() == start and result.end() == end }
  claim if succeeds {
    result.markers().is_empty() and result.all_limits() == [Limits {}]
  }

  claim if succeeds {
    result.spacing == spacing and result.last_id == 0 and result.drag is none
  }

  if end < start { fail :end_before_start }
  Track { points: [boundary_at(start), boundary_at(end)], gaps: [Limits {}], spacing, last_id: 0 }
}

fn boundary_at(position: Int) -> Marker { Marker { id: boundary_id, position, is_locked: true } }

export fn Track.start(self) -> Int { @points[0].position }
export fn Track.end(self) -> Int { @points[@gaps.size].position }

// The markers, in order from the start. The list is a copy, so no later call changes it.
export fn Track.markers(self) -> List<Marker> { copy @inner_points() }

// The limits of every gap, in order from the start. The first and last gaps touch the boundaries,
// so there's one more gap than there are markers. The list is a copy, so no later call changes it.
export fn Track.all_limits(self) -> List<Limits> { copy @gaps }

// The markers, without the cost of a copy. No export may return this, since C would get a pointer
// that the next change can free.
fn Track.inner_points(self) -> [Marker] { @points[1..@gaps.size] }

// Returns none if the marker isn't on the track.
export fn Track.get(self, id: MarkerId) -> Marker? {
  claim result == @markers().first_where(marker => marker.id == id)

  @points[try @index_of(id)]
}

// Adds an unlocked marker, after any that are already at that position. It moves no others.
//
// `before` and `after` are the limits of the gaps on each side of it. By default they're those of
// the gap that it splits, except that a boundary's limits stay at the boundary, and the other half
// gets the track's spacing.
export fn Track.insert(
  edit self,
  position: Int,
  before: Limits? = none,
  after: Limits? = none,
) -> MarkerId fails Refusal {
  // The track as it would be with the marker. Its id has no bearing on whether that's legal.
  spec at = (old self).gap_at(position)
  spec added = Marker { id: boundary_id, position, is_locked: false }
  spec points = with_marker(old @points, at, added)
  spec gaps = with_split(old @gaps, at, (old self).halves(at, before, after))

  claim succeeds == (old @drag is none and chain.is_legal(points, gaps))
  claim if fails reason {
    if old @drag is not none {
      reason == :drag_in_progress
    } else if not @start() <= position <= @end() {
      reason == :outside_track
    } else {
      reason.is_first_misfit(points, gaps)
    }
  }

  claim if fails { identical(self, old self) }
  claim if succeeds {
    @points == with_marker(old @points, at, Marker { ..added, id: result }) and @gaps == gaps
  }

  claim @spacing == old @spacing and @drag == old @drag
  claim if succeeds { @last_id == old @last_id + 1 }

  @refuse_during_drag()
  (split, limits_before, limits_after) = @plan_split(position, before, after)
  check_gap(@points[split].position, position, limits_before)
  check_gap(position, @points[split + 1].position, limits_after)

  id = issue_id(edit @last_id)
  @points.insert(split + 1, Marker { id, position, is_locked: false })
  @gaps[split] = limits_before
  @gaps.insert(split + 1, limits_after)
  id
}

// Like `insert`, with the same place in the order and the same limits, but it pushes or pulls other
// markers as far as it must. The new one lands as near to `position` as any legal layout allows.
export fn Track.insert_making_room(
  edit self,
  position: Int,
  before: Limits? = none,
  after: Limits? = none,
) -> Insertion fails Refusal {
  // The track as a plain insert would leave it, which may not be legal.
  spec at = (old self).gap_at(position)
  spec added = Marker { id: MarkerId(old @last_id + 1), position, is_locked: false }
  spec crowded = with_marker(old @points, at, added)
  spec split_gaps = with_split(old @gaps, at, (old self).halves(at, before, after))

  claim if old @drag is not none {
    fails :drag_in_progress
  } else if not @start() <= position <= @end() {
    fails :outside_track
  } else if fails reason {
    chain.has_no_layout(crowded, split_gaps, at + 1)
      and reason.blames(crowded, split_gaps, at, at + 2)
  }

  claim if fails { identical(self, old self) }
  claim if succeeds {
    result.id == added.id
      and @gaps == split_gaps
      and chain.is_best_move(crowded, @points, @gaps, at + 1, position)
  }

  // It's reported as a move would be, but for the new marker's own shift.
  claim if succeeds {
    Insertion { position: landed, moved, stopped_by, .. } = result
    others = with_marker(old @points, at, Marker { ..added, position: landed })
    Outcome { position: landed, moved, stopped_by }.reports(
      others,
      @points,
      @gaps,
      at + 1,
      position,
    )
  }

  claim @spacing == old @spacing and @drag == old @drag
  claim if succeeds { @last_id == old @last_id + 1 }

  @refuse_during_drag()
  (split, limits_before, limits_after) = @plan_split(position, before, after)
  index = split + 1

  // This works on copies, so that a refusal changes nothing.
  var points = copy @points, gaps = copy @gaps, last_id = @last_id
  id = issue_id(edit last_id)
  points.insert(index, Marker { id, position, is_locked: false })
  gaps[split] = limits_before
  gaps.insert(index, limits_after)
  prove points == crowded and gaps == split_gaps
  solution = chain.make_room(points, gaps, index, index - 1, index + 1) catch reason {
    fail refusal_for(reason, points)
  }

  // The new marker was never at the asked position, so it doesn't count as having moved from there.
  points[index].position = solution.points[index].position
  Outcome { position: landed, moved, stopped_by } = describe(points, solution, index)
  @points = take solution.points
  @gaps = gaps
  @last_id = last_id
  Insertion { id, position: landed, moved, stopped_by }
}

// Returns the index of the gap that a new marker splits, and the limits of its two halves.
fn Track.plan_split(self, position: Int, before: Limits?, after: Limits?) -> (Int, Limits, Limits)
    fails Refusal {
  claim never allocates
  claim if @start() <= position <= @end() { succeeds } else { fails :outside_track }
  claim if succeeds { 0 <= result.0 < @gaps.size }
  claim if succeeds {
    result.0 == @gap_at(position) and (result.1, result.2) == @halves(result.0, before, after)
  }

  if not @start() <= position <= @end() { fail :outside_track }
  split = @inner_points().partition_point(marker => marker.position <= position)
  proof @finds_gap(position, split)
  is_first = split == 0
  is_last = split == @gaps.size - 1
  limits_before = before else if is_last and not is_first { @spacing } else { @gaps[split] }
  limits_after = after else if is_first and not is_last { @spacing } else { @gaps[split] }
  (split, limits_before, limits_after)
}

fn issue_id(edit last_id: Size) -> MarkerId {
  last_id = Size.of(last_id + 1) else out_of_ids(last_id)
  MarkerId(last_id)
}

// This is the package's only panic.
internal fn out_of_ids(inserts: Size) -> never {
  proved require inserts == 1 << 56

  panic("the track has run out of ids, after {inserts} inserts")
}

// Removes a marker, even a locked one. It moves no others, and its id is never used again.
//
// `joined` is the limits of the gap that replaces the two beside it. By default they're those of
// the one that touches a boundary, or else of the one before it. An emptied track has none.
export fn Track.remove(edit self, id: MarkerId, joined: Limits? = none) fails Refusal {
  claim succeeds
    == (old @drag is none
      and (old self).index_of(id) is some(index)
      and chain.is_legal((old @points).without(index), with_join(old @gaps, index, joined)))
  claim if fails reason {
    if old @drag is none and (old self).index_of(id) is some(index) {
      reason.is_first_misfit((old @points).without(index), with_join(old @gaps, index, joined))
    } else {
      reason == (old self).busy_or_unknown()
    }
  }

  claim if fails { identical(self, old self) }
  claim if succeeds {
    (old self).index_of(id) is some(index)
      and @points == (old @points).without(index)
      and @gaps == with_join(old @gaps, index, joined)
  }

  claim identical(self, Track { ..old self, points: @points, gaps: @gaps })
  claim if succeeds { @has_retired(id) }

  @refuse_during_drag()
  index = @index_of(id) else fail :unknown_marker
  limits = joined else @joined_limits(index)
  check_gap(@points[index - 1].position, @points[index + 1].position, limits)

  _ = @points.remove(index)
  _ = @gaps.remove(index)
  @gaps[index - 1] = limits
}

fn Track.joined_limits(self, index: Int) -> Limits {
  proved require 0 < index < @gaps.size
  claim never allocates

  if @inner_points().size == 1 { return Limits {} }
  if index == @inner_points().size { @gaps[index] } else { @gaps[index - 1] }
}

// Returns none if the gap's marker isn't on the track.
export fn Track.limits(self, gap: Gap) -> Limits? {
  claim if @gap_index(gap) is some(index) { result == @all_limits()[index] } else { result is none }

  @gaps[try @gap_index(gap)]
}

// Replaces a gap's limits. It moves no markers, so the gap has to be within the new ones already.
export fn Track.set_limits(edit self, gap: Gap, limits: Limits) fails Refusal {
  claim succeeds
    == (old @drag is none
      and (old self).gap_index(gap) is some(index)
      and chain.is_legal(old @points, (old @gaps).with_item_at(index, limits)))
  claim if fails reason {
    if old @drag is none and (old self).gap_index(gap) is some(index) {
      reason.is_first_misfit(old @points, (old @gaps).with_item_at(index, limits))
    } else {
      reason == (old self).busy_or_unknown()
    }
  }

  claim if fails { identical(self, old self) } else { @limits(gap) == limits }
  claim identical(self, Track { ..old self, gaps: @gaps })
  claim if succeeds {
    (old self).gap_index(gap) is some(index) and @gaps == (old @gaps).with_item_at(index, limits)
  }

  @refuse_during_drag()
  index = @gap_index(gap) else fail :unknown_marker
  check_gap(@points[index].position, @points[index + 1].position, limits)
  @gaps[index] = limits
}

// Like `set_limits`, but pushes or pulls markers as far as it must for the gap to fit. The marker
// that names the gap stays still if it can, and otherwise moves the least that it can. The outcome
// is that marker's, and `stopped_by` is what would stop it from going back.
export fn Track.set_limits_making_room(edit self, gap: Gap, limits: Limits) -> Outcome
    fails Refusal {
  claim if old @drag is none
      and (old self).gap_index(gap) is some(at)
      and (old self).index_of(gap.marker()) is some(index) {
    gaps = (old @gaps).with_item_at(at, limits)
    home = (old @points)[index].position
    if succeeds {
      @gaps == gaps
        and chain.is_best_move(old @points, @points, @gaps, index, home)
        and result.reports(old @points, @points, @gaps, index, home)
    } else {
      fails reason
        and chain.has_no_layout(old @points, gaps, index)
        and reason.blames(old @points, gaps, at, at + 1)
    }
  } else {
    fails reason and reason == (old self).busy_or_unknown()
  }

  claim if fails { identical(self, old self) }
  claim identical(self, Track { ..old self, points: @points, gaps: @gaps })

  @refuse_during_drag()
  index = @index_of(gap.marker()) else fail :unknown_marker
  at = if gap is :before(_) { index - 1 } else { index }
  var gaps = copy @gaps
  gaps[at] = limits
  solution = chain.make_room(@points, gaps, index, at, at + 1) catch reason {
    fail refusal_for(reason, @points)
  }

  outcome = describe(@points, solution, index)
  @points = take solution.points
  @gaps = gaps
  outcome
}

fn Gap.marker(self) -> MarkerId {
  match self {
    :before(id) | :after(id) => id
  }
}

fn refusal_for(reason: chain.NoRoom, points: [Marker]) -> Refusal {
  proved require 0 <= reason.locks.left <= reason.locks.right < points.size

  before = stop_at(points, reason.locks.left)
  after = stop_at(points, reason.locks.right)
  if reason.are_too_close { :too_close(before, after) } else { :too_far_apart(before, after) }
}

// Holds a marker where it is, until it's unlocked.
export fn Track.lock(edit self, id: MarkerId) fails Refusal {
  claim fails == ((old self).get(id) is none or old @drag is not none)
  claim if fails reason { reason == (old self).busy_or_unknown() }
  claim if fails { identical(self, old self) } else { @get(id)?.is_locked == true }
  claim if succeeds { @markers() == with_lock((old self).markers(), id, true) }
  claim identical(self, Track { ..old self, points: @points })

  @set_locked(id, true)
}

export fn Track.unlock(edit self, id: MarkerId) fails Refusal {
  claim fails == ((old self).get(id) is none or old @drag is not none)
  claim if fails reason { reason == (old self).busy_or_unknown() }
  claim if fails { identical(self, old self) } else { @get(id)?.is_locked == false }
  claim if succeeds { @markers() == with_lock((old self).markers(), id, false) }
  claim identical(self, Track { ..old self, points: @points })

  @set_locked(id, false)
}

fn Track.set_locked(edit self, id: MarkerId, is_locked: Bool) fails Refusal {
  @refuse_during_drag()
  index = @index_of(id) else fail :unknown_marker
  @points[index].is_locked = is_locked
}

// Moves a marker as near to `target` as it can legally get, and pushes or pulls the others only as
// far as it must. Any target will do, even one that's off the track.
export fn Track.move_to(edit self, id: MarkerId, target: Int) -> Outcome fails Refusal {
  claim fails == ((old self).get(id) is none or old @drag is not none)
  claim if fails reason { reason == (old self).busy_or_unknown() }
  claim if fails { identical(self, old self) }
  claim identical(self, Track { ..old self, points: @points })
  claim if succeeds and (old self).index_of(id) is some(index) {
    chain.is_best_move(old @points, @points, @gaps, index, target)
      and result.reports(old @points, @points, @gaps, index, target)
  }

  @refuse_during_drag()
  @move_point(@index_of(id) else fail :unknown_marker, target)
}

// Moves a boundary, inward or outward, as near to `target` as it can legally get. It pushes or
// pulls markers only as far as it must. The other boundary stays, and the two may meet.
export fn Track.move_boundary(edit self, boundary: Boundary, target: Int) -> Outcome fails Refusal {
  spec index = (old self).boundary_index(boundary)

  claim if old @drag is none { succeeds } else { fails :drag_in_progress }
  claim if fails { identical(self, old self) }
  claim identical(self, Track { ..old self, points: @points })
  claim if succeeds {
    chain.is_best_move(old @points, @points, @gaps, index, target)
      and result.reports(old @points, @points, @gaps, index, target)
  }

  claim if succeeds {
    match boundary {
      :start => @start() == result.position and @end() == (old self).end()
      :end => @end() == result.position and @start() == (old self).start()
    }
  }

  @refuse_during_drag()
  @move_point(@boundary_index(boundary), target)
}

fn Track.move_point(edit self, index: Int, target: Int) -> Outcome {
  proved require @drag is none and 0 <= index < @points.size

  solution = chain.solve(@points, @gaps, index, target)
  outcome = describe(@points, solution, index)
  @points = take solution.points
  outcome
}

// Begins a gesture. Until `end_drag` or `cancel_drag`, only `drag_to` can change the track.
export fn Track.begin_drag(edit self, id: MarkerId) fails Refusal {
  claim fails == ((old self).get(id) is none or old @drag is not none)
  claim if fails reason { reason == (old self).busy_or_unknown() }
  claim if fails { identical(self, old self) }
  claim if succeeds {
    @dragged() == id and @drag is some(drag) and drag.origin == @points
  }

  claim identical(self, Track { ..old self, drag: @drag })

  @refuse_during_drag()
  index = @index_of(id) else fail :unknown_marker
  @drag = Drag { index, origin: @points }
}

// Like `begin_drag`, but the gesture holds a boundary.
export fn Track.begin_boundary_drag(edit self, boundary: Boundary) fails Refusal {
  claim if old @drag is none { succeeds } else { fails :drag_in_progress }
  claim if fails { identical(self, old self) }
  claim if succeeds {
    @dragged_boundary() == boundary and @drag is some(drag) and drag.origin == @points
  }

  claim identical(self, Track { ..old self, drag: @drag })

  @refuse_during_drag()
  @drag = Drag { index: @boundary_index(boundary), origin: @points }
}

// The marker that's being dragged, if there is one.
export fn Track.dragged(self) -> MarkerId? {
  claim if @drag is some(drag) and 0 < drag.index < @gaps.size {
    result == drag.origin[drag.index].id
  } else {
    result is none
  }

  if @dragged_boundary() is not none { return none }
  @points[try @drag?.index].id
}

// The boundary that's being dragged, if there is one.
export fn Track.dragged_boundary(self) -> Boundary? {
  claim (result == :start) == (@drag?.index == 0)
  claim (result == :end) == (@drag?.index == @gaps.size)

  index = try @drag?.index
  if index == 0 { :start } else if index == @gaps.size { :end } else { none }
}

// Like `move_to` or `move_boundary`, but worked out from where everything was when the gesture
// began, so that markers that were carried along go back as the pointer does. `moved` is what
// changed in this call.
export fn Track.drag_to(edit self, target: Int) -> Outcome fails Refusal {
  claim if old @drag is none { fails :no_drag } else { succeeds }
  claim if fails { identical(self, old self) }
  claim identical(self, Track { ..old self, points: @points })
  claim if succeeds and @drag is some(drag) {
    chain.is_best_move(drag.origin, @points, @gaps, drag.index, target)
      and result.reports(old @points, @points, @gaps, drag.index, target)
  }

  drag = @drag else fail :no_drag
  solution = chain.solve(drag.origin, @gaps, drag.index, target)
  outcome = describe(@points, solution, drag.index)
  @points = take solution.points
  outcome
}

// Ends the gesture and leaves everything where it is. Returns the markers that the gesture moved.
export fn Track.end_drag(edit self) -> List<Shift> fails Refusal {
  claim if old @drag is none { fails :no_drag } else { succeeds }
  claim identical(self, Track { ..old self, drag: none })
  claim if succeeds and old @drag is some(drag) { result == changes(drag.origin, @points) }

  drag = @drag.take() else fail :no_drag
  shifts(drag.origin, @points)
}

// Ends the gesture and puts everything back where it began. Returns the markers that went back.
export fn Track.cancel_drag(edit self) -> List<Shift> fails Refusal {
  claim if old @drag is none { fails :no_drag } else { succeeds }
  claim if fails { identical(self, old self) }
  claim identical(self, Track { ..old self, points: @points, drag: none })
  claim if succeeds and old @drag is some(drag) {
    @points == drag.origin and result == changes(old @points, @points)
  }

  drag = @drag.take() else fail :no_drag
  moved = shifts(@points, drag.origin)
  @points = take drag.origin
  moved
}

// Undoes a move, given the markers that it moved. Each goes back to the `from` of its first entry,
// all in one step, and nothing else moves. Returns the markers that went back, so putting those
// back is a redo.
//
// The track may have changed since the move, so this is refused if it would move a locked marker or
// leave a layout that isn't legal.
export fn Track.put_back(edit self, moved: [Shift]) -> List<Shift> fails Refusal {
  spec restored = (old self).with_origins(moved)
  spec is_idle_and_known = old @drag is none and (old self).has_all(moved)

  claim succeeds
    == (is_idle_and_known
      and chain.is_legal(restored, @gaps)
      and keeps_locks(old @points, restored))
  claim if fails reason {
    if is_idle_and_known {
      reason.is_first_fault(old @points, restored, @gaps)
    } else {
      reason == (old self).busy_or_unknown()
    }
  }

  claim if fails { identical(self, old self) }
  claim identical(self, Track { ..old self, points: @points })
  claim if succeeds {
    @points == restored and result == changes(old @points, @points)
  }

  @refuse_during_drag()
  points = @plan_put_back(moved)
  @check_layout(points)
  went_back = shifts(@points, points)
  @points = points
  went_back
}

// Returns the points with each listed marker where it came from, which may not be legal.
fn Track.plan_put_back(self, moved: [Shift]) -> List<Marker> fails Refusal {
  claim if @has_all(moved) { succeeds } else { fails :unknown_marker }
  claim if succeeds { result == @with_origins(moved) }

  // A search of the track for each entry would be too slow for a long list.
  var origins = Map<MarkerId, Int>()
  for done, shift in moved {
    invariant every id: MarkerId { origins.get(id) == origin_in(moved[..done], id) }

    if not origins.has(shift.id) { origins[shift.id] = shift.from }
  }

  var points = copy @points
  for i in 1..@gaps.size {
    invariant points == @with_origins(moved)[..i] + @points[i..]
    invariant every id: MarkerId {
      origins.get(id)
        == if @points[1..i].any(point => point.id == id) { none } else { origin_in(moved, id) }
    }

    if origins.swap_remove(points[i].id) is some(origin) { points[i].position = origin }
  }

  // What's left is the listed markers that aren't on the track.
  prove every shift in moved {
    origins.has(shift.id) == @inner_points().all(marker => marker.id != shift.id)
  }

  prove every id, _ in origins {
    origins.get(id) is not none and moved.any(shift => shift.id == id)
  }

  if not origins.is_empty() { fail :unknown_marker }
  points
}

// Refuses new positions for the track's points unless they're legal, and leave each lock in place.
fn Track.check_layout(self, points: [Marker]) fails Refusal {
  proved require points.size == @points.size
  proved require points[0] == @points[0] and points[@gaps.size] == @points[@gaps.size]
  claim succeeds == (chain.is_legal(points, @gaps) and keeps_locks(@points, points))
  claim if fails reason { reason.is_first_fault(@points, points, @gaps) }

  if points.any(point => not @start() <= point.position <= @end()) { fail :outside_track }
  for i, point in @points {
    if point.is_locked and points[i].position != point.position { fail :locked(point.id) }
  }

  for i, limits in @gaps {
    check_gap(points[i].position, points[i + 1].position, limits)
  }
}

// A gesture has to be able to go back to where it began, which a new marker, limit or lock could
// make illegal.
fn Track.refuse_during_drag(self) fails Refusal {
  if @drag is not none { fail :drag_in_progress }
}

// Says what will change if a solution replaces the points in `before`.
fn describe(before: [Marker], solution: chain.Solution, index: Int) -> Outcome {
  proved require before.size == solution.points.size >= 2 and 0 <= index < before.size
  proved require if solution.blocker is some(blocker) { 0 <= blocker < before.size }

  Outcome {
    position: solution.points[index].position,
    moved: shifts(before, solution.points),
    stopped_by: solution.blocker.map(blocker => stop_at(before, blocker)),
  }
}

fn stop_at(points: [Marker], index: Int) -> Stop {
  proved require 0 <= index < points.size

  if index == 0 {
    :start
  } else if index == points.size - 1 {
    :end
  } else {
    :lock(points[index].id)
  }
}

// The markers that moved between two layouts. That leaves out the boundaries.
fn shifts(before: [Marker], after: [Marker]) -> List<Shift> {
  proved require before.size == after.size >= 2
  claim result == changes(before, after)

  var moved = List<Shift>()
  for i in 1..before.size - 1 {
    invariant moved == changes(before[..i + 1], after)

    point = before[i]
    if after[i].position != point.position {
      moved.push(Shift { id: point.id, from: point.position, to: after[i].position })
    }
  }

  moved
}

// Where a marker is in `points`.
fn Track.index_of(self, id: MarkerId) -> Int? {
  claim never allocates
  claim (result is none) == @inner_points().all(marker => marker.id != id)
  claim if result is some(index) { 0 < index < @gaps.size and @points[index].id == id }

  1 + try @inner_points().find_where(marker => marker.id == id)
}

// Where a boundary is in `points`.
fn Track.boundary_index(self, boundary: Boundary) -> Int {
  match boundary {
    :start => 0
    :end => @gaps.size
  }
}

// Where a gap is in `gaps`.
fn Track.gap_index(self, gap: Gap) -> Int? {
  claim every i in 0..@gaps.size { (result == i) == gap.names(@points, i) }
  claim if result is some(index) { 0 <= index < @gaps.size }

  match gap {
    :before(id) => (try @index_of(id)) - 1
    :after(id) => @index_of(id)
  }
}

fn check_gap(from: Int, to: Int, limits: Limits) fails Refusal {
  claim succeeds == limits.allows(to - from)

  width = i128(to) - from
  if width < limits.narrowest() { fail :too_narrow(limits) }
  if width > limits.widest() { fail :too_wide(limits) }
}

// The claims above are written in terms of these definitions, which are never compiled.

// Whether this is a name for the gap between the points at `index` and `index + 1`.
spec fn Gap.names(self, points: [Marker], index: Int) -> Bool {
  match self {
    :before(id) => 0 <= index < points.size - 2 and points[index + 1].id == id
    :after(id) => 0 < index < points.size - 1 and points[index].id == id
  }
}

spec fn with_lock(markers: [Marker], id: MarkerId, is_locked: Bool) -> [Marker] {
  markers.map(marker => if marker.id == id { Marker { ..marker, is_locked } } else { marker })
}

// The gap that a new marker splits. It goes after any markers that are already at that position.
spec fn Track.gap_at(self, position: Int) -> Int {
  claim 0 <= result < @gaps.size

  @inner_points().count(marker => marker.position <= position)
}

// The limits on each side of a marker that splits the gap `at`. A half between two markers gets the
// track's spacing if the other half touches a boundary, and any other half keeps the gap's limits.
spec fn Track.halves(self, at: Int, before: Limits?, after: Limits?) -> (Limits, Limits) {
  require 0 <= at < @gaps.size

  kept = @gaps[at]
  match (at == 0, at == @gaps.size - 1) {
    (true, false) => (before else kept, after else @spacing)
    (false, true) => (before else @spacing, after else kept)
    else => (before else kept, after else kept)
  }
}

spec fn with_marker(points: [Marker], at: Int, marker: Marker) -> [Marker] {
  require 0 <= at < points.size

  points[..at + 1] + [marker] + points[at + 1..]
}

spec fn with_split(gaps: [Limits], at: Int, halves: (Limits, Limits)) -> [Limits] {
  require 0 <= at < gaps.size

  gaps[..at] + [halves.0, halves.1] + gaps[at + 1..]
}

// The limits that are left once the point at `index` is removed.
spec fn with_join(gaps: [Limits], index: Int, joined: Limits?) -> [Limits] {
  require 0 < index < gaps.size

  limits = joined else match (index == 1, index == gaps.size - 1) {
    (true, true) => Limits {}
    (false, true) => gaps[index]
    (_, false) => gaps[index - 1]
  }

  gaps[..index - 1] + [limits] + gaps[index + 1..]
}

// Where a marker came from, by its first entry in `moved`.
spec fn origin_in(moved: [Shift], id: MarkerId) -> Int? {
  moved.first_where(shift => shift.id == id)?.from
}

// The points with each listed marker where it came from. The others and the boundaries stay.
spec fn Track.with_origins(self, moved: [Shift]) -> [Marker] {
  markers = @inner_points().map(marker => {
    Marker { ..marker, position: origin_in(moved, marker.id) else marker.position }
  })

  [@points[0]] + markers + [@points[@gaps.size]]
}

// Whether every listed marker is on the track.
spec fn Track.has_all(self, moved: [Shift]) -> Bool {
  every shift in moved { @inner_points().any(marker => marker.id == shift.id) }
}

// Whether each locked point in `before` is at the same position in `after`.
spec fn keeps_locks(before: [Marker], after: [Marker]) -> Bool {
  require before.size <= after.size

  every i, point in before {
    if point.is_locked { after[i].position == point.position }
  }
}

// Whether the counter has passed an id, and no marker has it.
spec fn Track.has_retired(self, id: MarkerId) -> Bool { Int(id) <= @last_id and @get(id) is none }

// Why a request that names a marker is refused, if it isn't for a gap's limits.
spec fn Track.busy_or_unknown(self) -> Refusal {
  if @drag is none { :unknown_marker } else { :drag_in_progress }
}

// Whether this carries the limits of the first gap that breaks them, and says which way it does.
spec fn Refusal.is_first_misfit(self, points: [Marker], gaps: [Limits]) -> Bool {
  require points.size == gaps.size + 1

  any at, limits in gaps {
    width = points[at + 1].position - points[at].position
    not limits.allows(width)
      and self == (if width < limits.min { :too_narrow(limits) } else { :too_wide(limits) })
      and every i in 0..at { gaps[i].allows(points[i + 1].position - points[i].position) }
  }
}

// Whether this is the first reason not to go from one layout to another: a marker off the track,
// then the first locked one that would move, and then the first gap that would break its limits.
spec fn Refusal.is_first_fault(self, before: [Marker], after: [Marker], gaps: [Limits]) -> Bool {
  require before.size == after.size == gaps.size + 1

  is_on_track = every point in after {
    before[0].position <= point.position <= before[gaps.size].position
  }

  if not is_on_track { return self == :outside_track }
  if keeps_locks(before, after) { return @is_first_misfit(after, gaps) }
  any i in 1..gaps.size {
    self == :locked(before[i].id)
      and before[i].is_locked
      and after[i].position != before[i].position
      and keeps_locks(before[..i], after)
  }
}

// Whether this names the nearest lock or boundary on each side of the gaps from `from` to `to`, and
// says which way those gaps fail to span them.
spec fn Refusal.blames(self, points: [Marker], gaps: [Limits], from: Int, to: Int) -> Bool {
  :too_close(before, after) | :too_far_apart(before, after) = self else return false
  any reason: chain.NoRoom {
    reason.explains(points, gaps, from, to)
      and reason.are_too_close == (self is :too_close(_, _))
      and before.names(points, reason.locks.left)
      and after.names(points, reason.locks.right)
  }
}

// Whether an outcome tells the truth about sending the point at `index` toward `target`.
spec fn Outcome.reports(
  self,
  before: [Marker],
  after: [Marker],
  gaps: [Limits],
  index: Int,
  target: Int,
) -> Bool {
  @position == after[index].position
    and @moved == changes(before, after)
    and (@stopped_by is none) == (@position == target)
    and if @stopped_by is some(stop) {
      any blocker in 0..after.size {
        stop.names(after, blocker)
          and chain.is_blocked_by(after, gaps, index, target, blocker)
          and chain.blames_ahead_first(after, gaps, index, target, blocker)
      }
    }
}

spec fn Stop.names(self, points: [Marker], index: Int) -> Bool {
  match self {
    :start => index == 0
    :end => index == points.size - 1
    :lock(id) => 0 < index < points.size - 1 and points[index].id == id
  }
}

// One shift for each marker whose position differs, in order. The first and last of `before` are
// left out, as they're the boundaries.
spec fn changes(before: [Marker], after: [Marker]) -> [Shift] {
  if before.size <= 2 or after.size < before.size { return [] }
  last = before.size - 2
  shift = Shift { id: before[last].id, from: before[last].position, to: after[last].position }
  changes(before[..last + 1], after) + if shift.from == shift.to { [] } else { [shift] }
}

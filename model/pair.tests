// Makes each call on both a track and the model, and expects them to agree.
import markers { Insertion, Limits, Marker, MarkerId, Outcome, Refusal, Shift, Track }
import ./model { Held, Model, Side }

// Each edit is made to a copy of the model. The track has to accept it if that's legal, and
// otherwise say what's wrong with it.
pub type Pair { pub track: Track, pub model: Model, issued: Set<MarkerId> = Set() }

pub type Ending = drop | cancel

pub fn Pair.new(from: Int, to: Int, spacing: Limits) -> Pair {
  Pair { track: Track.new(from, to, spacing), model: Model { start: from, end: to, spacing } }
}

pub fn Pair.insert(edit self, position: Int, before: Limits?, after: Limits?) {
  var refusal: Refusal? = none, edited = copy @model
  id = some(@track.insert(position, before, after)) catch reason {
    refusal = reason
    none
  }

  _ = edited.insert(id else MarkerId(0), position, before, after)
  @agree(refusal, edited)
  if id is some(new) { @expect_unused(new) }
}

pub fn Pair.insert_making_room(edit self, position: Int, before: Limits?, after: Limits?) {
  var edited = copy @model, plain = copy @track
  at = edited.insert(MarkerId(0), position, before, after)
  fault = edited.fault()
  if (if fault == :outside_track { fault } else { edited.lack_of_room(at) }) is some(refusal) {
    expect @track.insert_making_room(position, before, after) fails refusal
    expect @track == plain
    return
  }

  Insertion { id, position: landed, moved, stopped_by } =
    @track.insert_making_room(position, before, after)
  if fault is none {
    expect plain.insert(position, before, after) == id and @track == plain
  }

  edited.markers[at].id = id
  expected = edited.settle(edited.best_layout(at, position), at, position)
  expect landed == expected.position and stopped_by == expected.stopped_by
  expect moved == expected.moved.filter(shift => shift.id != id)
  @model = edited
  @compare()
  @expect_unused(id)
  expect @track.move_to(id, position) == Outcome { ..expected, moved: [] }
}

pub fn Pair.remove(edit self, at: Int, joined: Limits?) {
  var refusal: Refusal? = none, edited = copy @model
  @track.remove(edited.markers.remove(at).id, joined) catch reason { refusal = reason }
  before = edited.gaps.remove(at)
  after = edited.gaps[at]
  edited.gaps[at] = joined else match (at == 0, at == edited.markers.size) {
    (true, true) => Limits {}
    (false, true) => after
    (_, false) => before
  }

  @agree(refusal, edited)
}

pub fn Pair.set_limits(edit self, index: Int, side: Side, limits: Limits) {
  var refusal: Refusal? = none, edited = copy @model
  (gap, at) = @model.gap_beside(index, side)
  @track.set_limits(gap, limits) catch reason { refusal = reason }
  edited.gaps[at] = limits
  @agree(refusal, edited)
}

pub fn Pair.set_limits_making_room(edit self, index: Int, side: Side, limits: Limits) {
  var edited = copy @model, plain = copy @track
  Marker { id, position, .. } = @model.markers[index]
  (gap, at) = @model.gap_beside(index, side)
  edited.gaps[at] = limits
  if edited.lack_of_room(at) is some(refusal) {
    expect @track.set_limits_making_room(gap, limits) fails refusal
    expect @track == plain
    return
  }

  outcome = @track.set_limits_making_room(gap, limits)
  if edited.fault() is none {
    plain.set_limits(gap, limits)
    expect @track == plain
  }

  expect outcome == edited.settle(edited.best_layout(index, position), index, position)
  @model = edited
  @compare()
  expect @track.move_to(id, position) == Outcome { ..outcome, moved: [] }
}

pub fn Pair.set_locked(edit self, index: Int, is_locked: Bool) {
  id = @model.markers[index].id
  if is_locked { @track.lock(id) } else { @track.unlock(id) }
  @model.markers[index].is_locked = is_locked
}

pub fn Pair.move(edit self, held: Held, target: Int) {
  outcome = match held {
    :marker(index) => @track.move_to(@model.markers[index].id, target)
    :boundary(boundary) => @track.move_boundary(boundary, target)
  }

  expect outcome == @model.move_from(copy @model, held, target)
}

// Each step of a gesture should end as a single move from the gesture's beginning would.
pub fn Pair.drag(edit self, held: Held, targets: [Int], ending: Ending) {
  var origin = copy @model
  match held {
    :marker(index) => @track.begin_drag(origin.markers[index].id)
    :boundary(boundary) => @track.begin_boundary_drag(boundary)
  }

  for target in targets {
    expect @track.drag_to(target) == @model.move_from(origin, held, target)
    expect @track.markers() == @model.markers
    expect @track.start() == @model.start and @track.end() == @model.end
  }

  match ending {
    :drop => expect @track.end_drag() == origin.place(@model.layout())
    :cancel => expect @track.cancel_drag() == @model.follow(origin)
  }
}

pub fn Pair.put_back(edit self, moved: [Shift]) {
  var edited = copy @model, before = copy @track
  went_back = edited.place(@model.markers.map(marker => {
    moved.first_where(shift => shift.id == marker.id)?.from else marker.position
  }))

  is_unknown = moved.any(shift => @model.markers.all(marker => marker.id != shift.id))
  locks = @model.markers.filter(marker => marker.is_locked).map(marker => marker.id)
  refusal: Refusal? = if is_unknown {
    :unknown_marker
  } else if edited.fault() != :outside_track
      and went_back.first_where(shift => locks.has(shift.id)) is some(shift) {
    :locked(shift.id)
  } else {
    edited.fault()
  }

  if refusal is some(reason) {
    expect @track.put_back(moved) fails reason
    expect @track == before
    return
  }

  expect @track.put_back(moved) == went_back
  @model = edited
  @compare()

  var redone = copy @track
  _ = redone.put_back(went_back)
  expect redone == before
}

// Reads the track in every way that a user can.
pub fn Pair.compare(self) {
  expect @track.markers() == @model.markers and @track.all_limits() == @model.gaps
  expect @track.start() == @model.start and @track.end() == @model.end
  expect @track.dragged() is none and @track.dragged_boundary() is none
  for i, marker in @model.markers {
    expect @track.get(marker.id) == marker
    expect @track.limits(:before(marker.id)) == @model.gaps[i]
    expect @track.limits(:after(marker.id)) == @model.gaps[i + 1]
  }
}

fn Pair.agree(edit self, refusal: Refusal?, take edited: Model) {
  expect refusal == edited.fault()
  if refusal is none { @model = edited }
  @compare()
}

fn Pair.expect_unused(edit self, id: MarkerId) {
  expect not @issued.has(id)
  @issued.add(id)
}

// Moving a marker

test "a marker moves alone while its gaps have slack" {
  var (track, ids) = track_with(elastic, [30, 45, 60])
  target = each(40, 50)
  expect track.move_to(ids[1], target)
    == Outcome { position: target, moved: [went(ids[1], 45, target)], stopped_by: none }
}

test "a marker pushes those ahead and pulls those behind, only as far as it must" {
  var (track, ids) = track_with(elastic, [15, 30, 45, 60, 75])
  expect track.move_to(ids[2], 53).moved.map(shift => shift.id) == ids[1..4]
  expect positions(track) == [15, 33, 53, 63, 75]
  _ = track.move_to(ids[2], 30)
  expect positions(track) == [10, 20, 30, 50, 70]
}

test "a marker carries both of its neighbors when the spacing is exact" {
  var (track, ids) = track_with(Limits { min: 10, max: 10 }, [30, 40, 50])
  expect track.move_to(ids[1], 95).stopped_by == :end
  expect positions(track) == [80, 90, 100]
}

test "a boundary stops the markers that are pushed into it" {
  var (track, ids) = track_with(elastic, [30, 45, 60])
  expect track.move_to(ids[0], 80).stopped_by is none
  expect track.move_to(ids[0], 81) == Outcome { position: 80, moved: [], stopped_by: :end }
  expect track.move_to(ids[2], -5).stopped_by == :start
  expect positions(track) == [0, 10, 20]
}

test "a boundary holds back the markers that are pulled from it" {
  var (track, ids) = track_with(elastic, [30, 45])
  track.set_limits(:before(ids[0]), Limits { max: 35 })
  expect track.move_to(ids[1], 90).stopped_by == :start
  expect positions(track) == [35, 55]
}

test "a lock stops a push and a pull" {
  var (track, ids) = track_with(elastic, [30, 45, 60])
  track.lock(ids[2])
  expect track.move_to(ids[0], 99).stopped_by == :lock(ids[2])
  expect positions(track) == [40, 50, 60]
  expect track.move_to(ids[0], 0).stopped_by == :lock(ids[2])
  expect positions(track) == [20, 40, 60]
}

test "a locked marker is stopped by its own lock" {
  var (track, ids) = track_with(elastic, [30, 45])
  track.lock(ids[0])
  expect track.move_to(ids[0], each(29, 31))
    == Outcome { position: 30, moved: [], stopped_by: :lock(ids[0]) }
  expect track.move_to(ids[0], 30).stopped_by is none
}

test "when two locks stop a marker at once, the one ahead is named" {
  var (track, ids) = track_with(elastic, [30, 45, 60])
  track.lock(ids[0])
  track.lock(ids[2])
  expect track.move_to(ids[1], 99).stopped_by == :lock(ids[2])
  expect track.move_to(ids[1], 0).stopped_by == :lock(ids[0])
}

test "markers can cross the whole range of an Int" {
  low = Int.min_value()
  high = Int.max_value()
  var track = Track.new(low, high, Limits { min: high })
  ids = [low, -1].map(position => track.insert(position))
  expect track.move_to(ids[0], high).stopped_by == :end
  expect positions(track) == [0, high]
  expect track.move_to(ids[1], low).stopped_by == :start
  expect positions(track) == [low, -1]
}

// Moving a boundary

test "a boundary pushes markers up to the other boundary, and leaves them there" {
  var (track, [a, b, c]) = three_markers()
  expect track.move_boundary(:end, 50)
    == Outcome { position: 50, moved: [went(b, 45, 40), went(c, 80, 50)], stopped_by: none }
  expect track.move_boundary(:end, -5) == Outcome {
    position: 20,
    moved: [went(a, 30, 0), went(b, 40, 10), went(c, 50, 20)],
    stopped_by: :start,
  }

  expect track.move_boundary(:end, 100) == Outcome { position: 100, moved: [], stopped_by: none }
  expect track.start() == 0 and positions(track) == [0, 10, 20] and track.end() == 100
}

test "a boundary that moves outward pulls markers until a lock holds it" {
  var (track, [a, b, _]) = three_markers()
  track.set_limits(:before(a), Limits { max: 30 })
  track.set_limits(:after(a), Limits { min: 10, max: 20 })
  track.lock(b)
  expect track.move_boundary(:start, -50)
    == Outcome { position: -5, moved: [went(a, 30, 25)], stopped_by: :lock(b) }
}

test "the boundaries may meet, but never cross" {
  var track = Track.new(0, 100)
  expect track.move_boundary(:start, 150) == Outcome { position: 100, moved: [], stopped_by: :end }
  expect track.start() == 100 and track.end() == 100
}

test "when a lock and the other boundary stop a boundary at once, the lock is named" {
  var (track, ids) = track_with(elastic, [100])
  track.lock(ids[0])
  expect track.move_boundary(:start, 150).stopped_by == :lock(ids[0])
}

test "a boundary can cross the whole range of an Int" {
  low = Int.min_value()
  high = Int.max_value()
  var track = Track.new(low, low)
  id = track.insert(low, after: Limits { max: high })
  expect track.move_boundary(:end, high)
    == Outcome { position: high, moved: [went(id, low, 0)], stopped_by: none }
  expect track.move_boundary(:start, high)
    == Outcome { position: high, moved: [went(id, 0, high)], stopped_by: none }
}

// Gestures

test "neighbors go back as a drag does, but stay put between separate moves" {
  var (track, ids) = track_with(elastic, [30, 45, 60])
  track.begin_drag(ids[0])
  expect track.drag_to(99).stopped_by == :end
  _ = track.drag_to(38)
  expect positions(track) == [38, 48, 60]
  expect track.drag_to(30).moved == [went(ids[0], 38, 30), went(ids[1], 48, 45)]
  expect track.end_drag().is_empty()

  for target in [99, 30] { _ = track.move_to(ids[0], target) }
  expect positions(track) == [30, 50, 70]
}

test "ending a drag keeps its moves, and canceling undoes them" {
  var (track, ids) = track_with(elastic, [30, 45])
  track.begin_drag(ids[1])
  for target in [90, 48] { _ = track.drag_to(target) }
  expect track.end_drag() == [went(ids[1], 45, 48)]

  track.begin_drag(ids[1])
  _ = track.drag_to(0)
  expect track.cancel_drag().map(shift => shift.to) == [30, 48]
  expect positions(track) == [30, 48] and track.dragged() is none
}

test "a locked marker can be held, but stays where it is" {
  var (track, [_, b, _]) = three_markers()
  track.lock(b)
  track.begin_drag(b)
  expect track.drag_to(60) == Outcome { position: 45, moved: [], stopped_by: :lock(b) }
  expect track.drag_to(45) == Outcome { position: 45, moved: [], stopped_by: none }
  expect track.end_drag().is_empty()
}

test "each step of a boundary's drag starts from where it began, and canceling restores it" {
  var (track, [a, b, c]) = three_markers()
  track.lock(a)
  before = copy track
  track.begin_boundary_drag(:end)
  expect track.drag_to(0)
    == Outcome { position: 50, moved: [went(b, 45, 40), went(c, 80, 50)], stopped_by: :lock(a) }
  expect track.insert_making_room(10) fails :drag_in_progress
  expect track.drag_to(100).moved == [went(b, 40, 45), went(c, 50, 80)]
  expect track.drag_to(60).moved == [went(c, 80, 60)]
  expect track.cancel_drag() == [went(c, 60, 80)]
  expect track.end() == 100 and track == before
}

test "ending a boundary's drag keeps it there, and reports only markers" {
  var (track, [a, _, _]) = three_markers()
  track.begin_boundary_drag(:start)
  for target in [90, 33] { _ = track.drag_to(target) }
  expect track.end_drag() == [went(a, 30, 33)]
  expect track.start() == 33 and track.dragged_boundary() is none
}

test "nothing else can change the track during a drag" {
  var (track, ids) = track_with(elastic, [30, 45])
  held: Boundary? = each(none, some(Boundary.start), some(Boundary.end))
  if held is some(boundary) {
    track.begin_boundary_drag(boundary)
  } else {
    track.begin_drag(ids[0])
  }

  before = copy track
  expect track.insert(60) fails :drag_in_progress
  expect track.insert_making_room(each(60, 101)) fails :drag_in_progress
  expect track.set_limits(:after(ids[0]), free) fails :drag_in_progress
  expect track.set_limits_making_room(:after(each(ids[0], boundary_id)), Limits {
    min: 500,
  }) fails :drag_in_progress

  expect track.remove(ids[1]) fails :drag_in_progress
  expect track.lock(ids[1]) fails :drag_in_progress
  expect track.unlock(ids[1]) fails :drag_in_progress
  expect track.move_to(ids[1], 50) fails :drag_in_progress
  expect track.move_boundary(each(Boundary.all), 50) fails :drag_in_progress
  expect track.put_back([went(ids[1], 50, 45)]) fails :drag_in_progress
  expect track.begin_drag(ids[1]) fails :drag_in_progress
  expect track.begin_boundary_drag(each(Boundary.all)) fails :drag_in_progress
  expect track == before and track.dragged_boundary() == held
  expect track.dragged() == if held is none { some(ids[0]) } else { none }
}

test "a drag has to begin before it can go on or end" {
  var (track, _) = track_with(elastic, [30])
  expect track.drag_to(5) fails :no_drag
  expect track.end_drag() fails :no_drag
  expect track.cancel_drag() fails :no_drag
}

import arrays

pub const free = Limits {}
pub const apart = Limits { min: 10 }
const elastic = Limits { min: 10, max: 20 }

// Returns a track from 0 to 100 with markers at these places, and their ids in the same order.
pub fn track_with<n>(spacing: Limits, places: [Int; n]) -> (Track, [MarkerId; n]) fails Refusal {
  var track = Track.new(0, 100, spacing)
  ids = arrays.map(places, position => track.insert(position))
  (track, ids)
}

pub fn three_markers() -> (Track, [MarkerId; 3]) fails Refusal { track_with(apart, [30, 45, 80]) }

pub fn positions(track: Track) -> List<Int> { track.markers().map(marker => marker.position) }

fn went(id: MarkerId, from: Int, to: Int) -> Shift { Shift { id, from, to } }

test "a track can't end before it starts" {
  expect Track.new(1, 0) fails :end_before_start
  expect Track.new(1, 1).markers().is_empty()
}

test "by default, a gap between markers has no limits" {
  var track = Track.new(0, 100)
  for position in [20, 40] { _ = track.insert(position) }
  expect track.limits(:after(track.markers()[0].id)) == Limits { min: 0, max: none }
}

test "markers are kept in order, whatever order they're inserted in" {
  var track = Track.new(-50, 50)
  ids = [50, -50, 7].map(position => track.insert(position))
  expect positions(track) == [-50, 7, 50]
  expect track.get(ids[2]) == Marker { id: ids[2], position: 7, is_locked: false }
  expect track.get(boundary_id) is none
}

test "a marker goes after those that share its position" {
  var track = Track.new(0, 10)
  position = each(0, 5, 10)
  ids = List.filled_by(3, _ => track.insert(position))
  expect track.markers().map(marker => marker.id) == ids
}

test "a marker that doesn't fit is refused" {
  spacing = Limits { min: 10, max: 20 }
  var track = Track.new(0, 100, spacing)
  _ = track.insert(50)
  expect track.insert(each(-1, 101)) fails :outside_track
  expect track.insert(each(41, 50, 59)) fails :too_narrow(spacing)
  expect track.insert(each(29, 71)) fails :too_wide(spacing)
  _ = track.insert(40)
  _ = track.insert(70)
  expect positions(track) == [40, 50, 70]
}

test "a boundary keeps its limits, and a gap between markers starts with the spacing" {
  first = Limits { min: 1 }
  last = Limits { min: 2 }
  var track = Track.new(0, 100, apart)
  _ = track.insert(50, before: first, after: last)
  _ = track.insert(1)
  _ = track.insert(98)
  expect track.all_limits() == [first, apart, apart, last]
}

test "both halves of a gap between markers keep its limits" {
  wide = Limits { min: 30 }
  var track = Track.new(0, 100, apart)
  _ = track.insert(0)
  _ = track.insert(100, before: wide)
  expect track.insert(20) fails :too_narrow(wide)
  _ = track.insert(30)
  expect track.all_limits() == [free, wide, wide, free]
}

test "when neither half of a split gap fits, the refusal is about the first" {
  narrow = Limits { max: 5 }
  wide = Limits { min: 60 }
  var track = Track.new(0, 100)
  expect track.insert(50, before: narrow, after: wide) fails :too_wide(narrow)
  expect track.insert(50, before: wide, after: narrow) fails :too_narrow(wide)
}

test "a refusal says which limit was in the way" {
  limits = Limits { min: 3, max: 8 }
  expect "{Refusal.too_narrow(limits)}" == "a gap would be narrower than its minimum of 3"
  expect "{Refusal.too_wide(limits)}" == "a gap would be wider than its maximum of 8"
}

test "the other refusals say what was wrong" {
  expect "{Refusal.end_before_start}" == "the track would end before it starts"
  expect "{Refusal.outside_track}" == "the position is outside the track"
  expect "{Refusal.unknown_marker}" == "the marker isn't on the track"
  expect "{Refusal.drag_in_progress}" == "a marker or boundary is being dragged"
  expect "{Refusal.no_drag}" == "no marker is being dragged"
  expect "{Refusal.too_close(:start, :end)}"
    == "the locks or boundaries on each side of the gap are too close together"
  expect "{Refusal.too_far_apart(:start, :end)}"
    == "the locks or boundaries on each side of the gap are too far apart"
  expect "{Refusal.locked(MarkerId(1))}" == "a locked marker would have to move"
}

test "a gap can be named from either side" {
  var track = Track.new(0, 100)
  left = track.insert(20)
  right = track.insert(50)
  track.set_limits(each(Gap.after(left), Gap.before(right)), apart)
  expect track.limits(:after(left)) == apart and track.limits(:before(right)) == apart
  expect track.all_limits() == [free, apart, free]
}

test "limits that a gap doesn't meet are refused" {
  wider = Limits { min: 21 }
  narrower = Limits { max: 79 }
  var track = Track.new(0, 100)
  id = track.insert(20)
  expect track.set_limits(:before(id), wider) fails :too_narrow(wider)
  expect track.set_limits(:after(id), narrower) fails :too_wide(narrower)
  expect track.all_limits() == [free, free]
  track.set_limits(:after(id), Limits { min: 80, max: 80 })
}

test "a gap can be wider than the largest Int" {
  var track = Track.new(Int.min_value(), Int.max_value())
  id = track.insert(Int.max_value())
  track.set_limits(:before(id), Limits { min: Int.max_value() })
  widest = Limits { max: Int.max_value() }
  expect track.set_limits(:before(id), widest) fails :too_wide(widest)
}

test "a marker can be locked and unlocked, but a boundary can't" {
  var track = Track.new(0, 100)
  id = track.insert(20)
  track.lock(id)
  expect track.get(id)?.is_locked == true
  track.unlock(id)
  expect track.get(id)?.is_locked == false
  expect track.unlock(boundary_id) fails :unknown_marker
}

test "a marker moves alone while its gaps have slack" {
  var (track, ids) = track_with(elastic, [30, 45, 60])
  target = each(40, 50)
  expect track.move_to(ids[1], target)
    == Outcome { position: target, moved: [went(ids[1], 45, target)], stopped_by: none }
}

test "a marker pushes those ahead and pulls those behind, only as far as it must" {
  var (track, ids) = track_with(elastic, [15, 30, 45, 60, 75])
  expect track.move_to(ids[2], 53).moved.map(shift => shift.id) == ids[1..4]
  expect positions(track) == [15, 33, 53, 63, 75]
  _ = track.move_to(ids[2], 30)
  expect positions(track) == [10, 20, 30, 50, 70]
}

test "a boundary stops the markers that are pushed into it" {
  var (track, ids) = track_with(elastic, [30, 45, 60])
  expect track.move_to(ids[0], 80).stopped_by is none
  expect track.move_to(ids[0], 81) == Outcome { position: 80, moved: [], stopped_by: :end }
  expect track.move_to(ids[2], -5).stopped_by == :start
  expect positions(track) == [0, 10, 20]
}

test "a boundary holds back the markers that are pulled from it" {
  var (track, ids) = track_with(elastic, [30, 45])
  track.set_limits(:before(ids[0]), Limits { max: 35 })
  expect track.move_to(ids[1], 90).stopped_by == :start
  expect positions(track) == [35, 55]
}

test "a lock stops a push and a pull" {
  var (track, ids) = track_with(elastic, [30, 45, 60])
  track.lock(ids[2])
  expect track.move_to(ids[0], 99).stopped_by == :lock(ids[2])
  expect positions(track) == [40, 50, 60]
  expect track.move_to(ids[0], 0).stopped_by == :lock(ids[2])
  expect positions(track) == [20, 40, 60]
}

test "a locked marker is stopped by its own lock" {
  var (track, ids) = track_with(elastic, [30, 45])
  track.lock(ids[0])
  expect track.move_to(ids[0], each(29, 31))
    == Outcome { position: 30, moved: [], stopped_by: :lock(ids[0]) }
  expect track.move_to(ids[0], 30).stopped_by is none
}

test "when two locks stop a marker at once, the one ahead is named" {
  var (track, ids) = track_with(elastic, [30, 45, 60])
  track.lock(ids[0])
  track.lock(ids[2])
  expect track.move_to(ids[1], 99).stopped_by == :lock(ids[2])
  expect track.move_to(ids[1], 0).stopped_by == :lock(ids[0])
}

test "markers can cross the whole range of an Int" {
  low = Int.min_value()
  high = Int.max_value()
  var track = Track.new(low, high, Limits { min: high })
  ids = [low, -1].map(position => track.insert(position))
  expect track.move_to(ids[0], high).stopped_by == :end
  expect positions(track) == [0, high]
  expect track.move_to(ids[1], low).stopped_by == :start
  expect positions(track) == [low, -1]
}

test "neighbors go back as a drag does, but stay put between separate moves" {
  var (track, ids) = track_with(elastic, [30, 45, 60])
  track.begin_drag(ids[0])
  expect track.drag_to(99).stopped_by == :end
  _ = track.drag_to(38)
  expect positions(track) == [38, 48, 60]
  expect track.drag_to(30).moved == [went(ids[0], 38, 30), went(ids[1], 48, 45)]
  expect track.end_drag().is_empty()

  for target in [99, 30] { _ = track.move_to(ids[0], target) }
  expect positions(track) == [30, 50, 70]
}

test "ending a drag keeps its moves, and canceling undoes them" {
  var (track, ids) = track_with(elastic, [30, 45])
  track.begin_drag(ids[1])
  for target in [90, 48] { _ = track.drag_to(target) }
  expect track.end_drag() == [went(ids[1], 45, 48)]

  track.begin_drag(ids[1])
  _ = track.drag_to(0)
  expect track.cancel_drag().map(shift => shift.to) == [30, 48]
  expect positions(track) == [30, 48] and track.dragged() is none
}

test "nothing else can change the track during a drag" {
  var (track, ids) = track_with(elastic, [30, 45])
  held: Boundary? = each(none, some(Boundary.start), some(Boundary.end))
  if held is some(boundary) {
    track.begin_boundary_drag(boundary)
  } else {
    track.begin_drag(ids[0])
  }

  before = copy track
  expect track.insert(60) fails :drag_in_progress
  expect track.insert_making_room(each(60, 101)) fails :drag_in_progress
  expect track.set_limits(:after(ids[0]), free) fails :drag_in_progress
  expect track.set_limits_making_room(:after(each(ids[0], boundary_id)), Limits {
    min: 500,
  }) fails :drag_in_progress

  expect track.remove(ids[1]) fails :drag_in_progress
  expect track.lock(ids[1]) fails :drag_in_progress
  expect track.unlock(ids[1]) fails :drag_in_progress
  expect track.move_to(ids[1], 50) fails :drag_in_progress
  expect track.move_boundary(each(Boundary.all), 50) fails :drag_in_progress
  expect track.put_back([went(ids[1], 50, 45)]) fails :drag_in_progress
  expect track.begin_drag(ids[1]) fails :drag_in_progress
  expect track.begin_boundary_drag(each(Boundary.all)) fails :drag_in_progress
  expect track == before and track.dragged_boundary() == held
  expect track.dragged() == if held is none { some(ids[0]) } else { none }
}

test "a drag has to begin before it can go on or end" {
  var (track, _) = track_with(elastic, [30])
  expect track.drag_to(5) fails :no_drag
  expect track.end_drag() fails :no_drag
  expect track.cancel_drag() fails :no_drag
}

test "removing a new marker puts the limits back as they were" {
  var track = Track.new(0, 100, apart)
  _ = track.insert(30, before: Limits { min: 1 }, after: Limits { min: 2 })
  _ = track.insert(70, before: Limits { min: 3 })
  before = copy track
  track.remove(track.insert(each(10, 50, 90)))
  expect track.markers() == before.markers() and track.all_limits() == before.all_limits()
}

test "a marker can't be removed if that leaves too wide a gap" {
  var (track, ids) = track_with(elastic, [30, 45, 60])
  inherited = Limits { max: 29 }
  wider = Limits { min: 31 }
  track.set_limits(:before(ids[1]), inherited)
  expect track.remove(ids[1]) fails :too_wide(inherited)
  expect track.remove(ids[1], joined: wider) fails :too_narrow(wider)
  track.remove(ids[1], joined: apart)
  expect positions(track) == [30, 60] and track.limits(:after(ids[0])) == apart
}

test "a removed marker's id names nothing, even after another takes its place" {
  var (track, ids) = track_with(elastic, [30])
  gone = ids[0]
  track.lock(gone)
  track.remove(gone)
  _ = track.insert(30)
  expect track.get(gone) is none and track.limits(:after(gone)) is none
  expect track.remove(gone) fails :unknown_marker
  expect track.set_limits(:before(gone), free) fails :unknown_marker
  expect track.set_limits_making_room(:before(gone), Limits { min: 500 }) fails :unknown_marker
  expect track.lock(gone) fails :unknown_marker
  expect track.move_to(gone, 40) fails :unknown_marker
  expect track.begin_drag(gone) fails :unknown_marker
}

test "a gap that's given only a maximum loses the spacing's minimum" {
  var (track, [a, _, _]) = three_markers()
  track.set_limits(:after(a), Limits { max: 20 })
  expect track.move_to(a, 45)
    == Outcome { position: 45, moved: [went(a, 30, 45)], stopped_by: none }
  expect positions(track) == [45, 45, 80]
}

test "removing a marker drops the limits of the gap after it" {
  var (track, [a, b, c]) = three_markers()
  track.set_limits(:after(b), Limits { min: 30 })
  track.remove(b)
  expect track.limits(:after(a)) == apart
  expect track.move_to(c, 40)
    == Outcome { position: 40, moved: [went(c, 80, 40)], stopped_by: none }
  expect positions(track) == [30, 40]
}

test "a marker carries both of its neighbors when the spacing is exact" {
  var (track, ids) = track_with(Limits { min: 10, max: 10 }, [30, 40, 50])
  expect track.move_to(ids[1], 95).stopped_by == :end
  expect positions(track) == [80, 90, 100]
}

test "a locked marker can be held, but stays where it is" {
  var (track, [_, b, _]) = three_markers()
  track.lock(b)
  track.begin_drag(b)
  expect track.drag_to(60) == Outcome { position: 45, moved: [], stopped_by: :lock(b) }
  expect track.drag_to(45) == Outcome { position: 45, moved: [], stopped_by: none }
  expect track.end_drag().is_empty()
}

test "a boundary pushes markers up to the other boundary, and leaves them there" {
  var (track, [a, b, c]) = three_markers()
  expect track.move_boundary(:end, 50)
    == Outcome { position: 50, moved: [went(b, 45, 40), went(c, 80, 50)], stopped_by: none }
  expect track.move_boundary(:end, -5) == Outcome {
    position: 20,
    moved: [went(a, 30, 0), went(b, 40, 10), went(c, 50, 20)],
    stopped_by: :start,
  }

  expect track.move_boundary(:end, 100) == Outcome { position: 100, moved: [], stopped_by: none }
  expect track.start() == 0 and positions(track) == [0, 10, 20] and track.end() == 100
}

test "a boundary that moves outward pulls markers until a lock holds it" {
  var (track, [a, b, _]) = three_markers()
  track.set_limits(:before(a), Limits { max: 30 })
  track.set_limits(:after(a), Limits { min: 10, max: 20 })
  track.lock(b)
  expect track.move_boundary(:start, -50)
    == Outcome { position: -5, moved: [went(a, 30, 25)], stopped_by: :lock(b) }
}

test "the boundaries may meet, but never cross" {
  var track = Track.new(0, 100)
  expect track.move_boundary(:start, 150) == Outcome { position: 100, moved: [], stopped_by: :end }
  expect track.start() == 100 and track.end() == 100
}

test "when a lock and the other boundary stop a boundary at once, the lock is named" {
  var (track, ids) = track_with(elastic, [100])
  track.lock(ids[0])
  expect track.move_boundary(:start, 150).stopped_by == :lock(ids[0])
}

test "a boundary can cross the whole range of an Int" {
  low = Int.min_value()
  high = Int.max_value()
  var track = Track.new(low, low)
  id = track.insert(low, after: Limits { max: high })
  expect track.move_boundary(:end, high)
    == Outcome { position: high, moved: [went(id, low, 0)], stopped_by: none }
  expect track.move_boundary(:start, high)
    == Outcome { position: high, moved: [went(id, 0, high)], stopped_by: none }
}

test "each step of a boundary's drag starts from where it began, and canceling restores it" {
  var (track, [a, b, c]) = three_markers()
  track.lock(a)
  before = copy track
  track.begin_boundary_drag(:end)
  expect track.drag_to(0)
    == Outcome { position: 50, moved: [went(b, 45, 40), went(c, 80, 50)], stopped_by: :lock(a) }
  expect track.insert_making_room(10) fails :drag_in_progress
  expect track.drag_to(100).moved == [went(b, 40, 45), went(c, 50, 80)]
  expect track.drag_to(60).moved == [went(c, 80, 60)]
  expect track.cancel_drag() == [went(c, 60, 80)]
  expect track.end() == 100 and track == before
}

test "ending a boundary's drag keeps it there, and reports only markers" {
  var (track, [a, _, _]) = three_markers()
  track.begin_boundary_drag(:start)
  for target in [90, 33] { _ = track.drag_to(target) }
  expect track.end_drag() == [went(a, 30, 33)]
  expect track.start() == 33 and track.dragged_boundary() is none
}

test "to make room for new limits, the gap's far side gives way" {
  var (track, [a, b, c]) = three_markers()
  var afresh = copy track
  expect track.set_limits_making_room(:after(a), Limits { min: 45 })
    == Outcome { position: 30, moved: [went(b, 45, 75), went(c, 80, 85)], stopped_by: none }
  expect afresh.set_limits_making_room(:before(b), Limits { min: 45 })
    == Outcome { position: 45, moved: [went(a, 30, 0)], stopped_by: none }
}

test "the marker that names a gap moves once the far side can't" {
  var (track, [a, b, c]) = three_markers()
  track.lock(c)
  expect track.set_limits_making_room(:after(a), Limits { min: 45 })
    == Outcome { position: 25, moved: [went(a, 30, 25), went(b, 45, 70)], stopped_by: :lock(c) }
}

test "a boundary doesn't give way to the limits of the gap beside it" {
  var (track, [_, _, c]) = three_markers()
  expect track.set_limits_making_room(:after(c), Limits { max: 5 })
    == Outcome { position: 95, moved: [went(c, 80, 95)], stopped_by: :end }
  expect track.end() == 100
}

test "limits that no layout meets are refused, with what's on each side of the gap" {
  var (track, [a, b, _]) = three_markers()
  expect track.set_limits_making_room(:after(a), Limits { min: 91 }) fails :too_close(:start, :end)
  for id in [a, b] { track.lock(id) }
  before = copy track
  expect track.set_limits_making_room(:after(a), Limits { min: 10, max: 12 }) fails :too_far_apart(
    :lock(a),
    :lock(b),
  )
  expect track == before
}

test "room can be made for limits that add up to more than an Int" {
  low = Int.min_value()
  high = Int.max_value()
  var track = Track.new(low, high)
  ids = [high, high].map(position => track.insert(position))
  _ = track.set_limits_making_room(:after(ids[1]), Limits { min: high })
  _ = track.set_limits_making_room(:after(ids[0]), Limits { min: high })
  expect positions(track) == [low + 1, 0]
  expect track.set_limits_making_room(:before(ids[0]), Limits { min: 2 }) fails :too_close(
    :start, :end,
  )
}

test "an insert that makes room pushes its neighbors, where a plain one is refused" {
  var (track, [a, b, _]) = three_markers()
  expect track.insert(38) fails :too_narrow(apart)
  insertion = track.insert_making_room(38)
  expect insertion == Insertion {
    id: track.markers()[1].id,
    position: 38,
    moved: [went(a, 30, 28), went(b, 45, 48)],
    stopped_by: none,
  }
}

test "a new marker lands short of its position when a lock is in the way" {
  var (track, [a, b, _]) = three_markers()
  track.lock(b)
  insertion = track.insert_making_room(38)
  expect insertion == Insertion {
    id: track.markers()[1].id,
    position: 35,
    moved: [went(a, 30, 25)],
    stopped_by: :lock(b),
  }
}

test "a new marker keeps its place in the order, after any that were at its position" {
  var (track, _) = three_markers()
  insertion = track.insert_making_room(30, after: Limits { min: 75 })
  expect positions(track) == [5, 15, 90, 100]
  expect insertion.id == track.markers()[1].id and insertion.stopped_by == :end
}

test "no room is made between locks that are too close, or off the track" {
  var (track, [a, b, _]) = three_markers()
  for id in [a, b] { track.lock(id) }
  before = copy track
  expect track.insert_making_room(38) fails :too_close(:lock(a), :lock(b))
  expect track.insert_making_room(each(-1, 101), Limits { min: 500 }) fails :outside_track
  expect track == before
}

test "a new marker isn't tried on the other side of a lock, even if there's room there" {
  var (track, [a, b, _]) = three_markers()
  for id in [a, b] { track.lock(id) }
  expect track.insert_making_room(44) fails :too_close(:lock(a), :lock(b))
  insertion = track.insert_making_room(45)
  expect insertion
    == Insertion { id: track.markers()[2].id, position: 55, moved: [], stopped_by: :lock(b) }
}

test "when a locked marker names a gap, only the far side gives way" {
  var (track, [a, _, _]) = three_markers()
  track.lock(a)
  expect track.set_limits_making_room(:after(a), Limits { min: 61 }) fails :too_close(
    :lock(a),
    :end,
  )
  expect track.set_limits_making_room(:after(a), Limits { min: 60 }).stopped_by is none
  expect positions(track) == [30, 90, 100]
}

test "putting back a move undoes it, and putting back that result redoes it" {
  var (track, [a, b, c]) = three_markers()
  before = copy track
  moved = track.move_to(a, 75).moved
  after = copy track
  undone = track.put_back(moved)
  expect undone == [went(a, 75, 30), went(b, 85, 45), went(c, 95, 80)] and track == before
  expect track.put_back(undone) == moved
  expect positions(track) == [75, 85, 95] and track == after
}

test "a whole gesture is put back, and reported in order whatever the list's order" {
  var (track, [a, b, c]) = three_markers()
  before = copy track
  track.begin_drag(c)
  for target in [90, 35] { _ = track.drag_to(target) }
  moved = track.end_drag()
  expect positions(track) == [15, 25, 35]
  expect track.put_back(moved.reversed()) == [went(a, 15, 30), went(b, 25, 45), went(c, 35, 80)]
  expect track == before
}

test "a listed marker goes back even if it has moved since, and the others stay" {
  var (track, [a, b, c]) = three_markers()
  first = track.move_to(a, 40).moved
  _ = track.move_to(c, 90)
  _ = track.move_to(b, 60)
  expect track.put_back(first) == [went(a, 40, 30), went(b, 60, 45)]
  expect track.put_back(first).is_empty() and track.put_back([]).is_empty()
  expect positions(track) == [30, 45, 90]
}

test "a marker's first entry counts, so lists that are joined oldest first undo every move" {
  var (track, [a, b, c]) = three_markers()
  first = track.move_to(a, 40).moved
  second = track.move_to(b, 75).moved
  expect track.put_back(first + second) == [went(a, 40, 30), went(b, 75, 45), went(c, 85, 80)]
  expect track.put_back([went(a, 20, 30), went(a, -1, 30)]) == [went(a, 30, 20)]
}

test "putting back leaves the boundaries where they are" {
  var (track, [_, b, c]) = three_markers()
  first = track.move_boundary(:end, 50).moved
  _ = track.move_boundary(:end, 120)
  expect track.put_back(first) == [went(b, 40, 45), went(c, 50, 80)]
  expect track.put_back([went(boundary_id, 100, 120)]) fails :unknown_marker
  expect track.start() == 0 and positions(track) == [30, 45, 80] and track.end() == 120
}

test "putting back is refused for a gesture, and then for a marker that's gone" {
  var (track, [a, b, c]) = three_markers()
  moved = track.move_to(a, 40).moved
  track.remove(b)
  expect track.put_back(moved) fails :unknown_marker
  expect positions(track) == [40, 80]
  track.begin_drag(c)
  expect track.put_back(moved) fails :drag_in_progress
  expect track.put_back([]) fails :drag_in_progress
}

test "putting back is refused if it would move a locked marker, but not if that's already there" {
  var (track, [a, b, c]) = three_markers()
  moved = track.move_to(a, 75).moved
  for id in [b, c] { track.lock(id) }
  before = copy track
  expect track.put_back(moved.reversed()) fails :locked(b)
  expect track == before
  expect track.put_back([went(a, 30, 75), went(b, 85, 90)]) == [went(a, 75, 30)]
}

test "putting back is refused if a boundary has since passed the place" {
  var (track, _) = three_markers()
  moved = track.move_boundary(each(Boundary.all), 50).moved
  before = copy track
  expect track.put_back(moved) fails :outside_track
  expect track == before
}

test "a boundary's drag is put back once the boundary has been moved back" {
  var (track, [_, b, c]) = three_markers()
  track.begin_boundary_drag(:end)
  for target in [10, 50] { _ = track.drag_to(target) }
  moved = track.end_drag()
  expect moved == [went(b, 45, 40), went(c, 80, 50)]
  expect track.put_back(moved) fails :outside_track
  _ = track.move_boundary(:end, 100)
  _ = track.put_back(moved)
  expect positions(track) == [30, 45, 80]
}

test "putting back is refused if a marker would crowd or pass one that isn't listed" {
  var (track, [_, _, c]) = three_markers()
  moved = track.move_to(c, 100).moved
  _ = track.insert(each(71, 80, 90))
  before = copy track
  expect track.put_back(moved) fails :too_narrow(apart)
  expect track == before
}

test "putting back is refused whole if a later move has carried a marker past its way back" {
  var (track, [a, b, _]) = three_markers()
  first = track.move_to(a, 32).moved
  _ = track.move_to(b, 10)
  expect track.put_back(first) fails :too_narrow(apart)
  expect positions(track) == [0, 10, 80]
}

test "markers with no minimum between them can be put back together, but not past each other" {
  var (track, ids) = track_with(free, [30, 45])
  expect track.put_back([went(ids[0], 46, 30)]) fails :too_narrow(free)
  expect track.put_back([went(ids[0], 45, 30)]) == [went(ids[0], 30, 45)]
}

test "putting back is refused if a gap's limits have since tightened" {
  var (track, [a, _, _]) = three_markers()
  tight = Limits { max: 14 }
  moved = track.move_to(a, 40).moved
  track.set_limits(:after(a), tight)
  before = copy track
  expect track.put_back(moved) fails :too_wide(tight)
  expect track == before
}

test "an unknown marker is reported first, then a place off the track, a lock and the limits" {
  var (track, [a, b, c]) = three_markers()
  track.lock(b)
  faults = [went(a, 44, 30), went(b, 46, 45), went(c, 101, 80), went(MarkerId(4), 0, 0)]
  expect track.put_back(faults) fails :unknown_marker
  expect track.put_back(faults[..3]) fails :outside_track
  expect track.put_back(faults[..2]) fails :locked(b)
  expect track.put_back(faults[..1]) fails :too_narrow(apart)
}

test "a marker can be put back across the whole range of an Int" {
  low = Int.min_value()
  high = Int.max_value()
  var track = Track.new(low, high)
  id = track.insert(low)
  expect track.put_back(track.move_to(id, high).moved) == [went(id, high, low)]
}

test "every marker is nudged from one reading of the list" {
  count = each(100, 5_000)
  var track = Track.new(0, 20 * (count + 1))
  for i in 1..=count { _ = track.insert(20 * i) }
  for marker in track.markers() { _ = track.move_to(marker.id, marker.position + 5) }
  expect positions(track) == List.filled_by(count, i => 25 + 20 * i)
}

test "lists that were read stay as they were when room is made" {
  var (track, [_, b, _]) = three_markers()
  markers = track.markers()
  limits = track.all_limits()
  _ = track.set_limits_making_room(:before(b), Limits { min: 20 })
  expect markers.map(marker => marker.position) == [30, 45, 80]
  expect limits.map(gap => gap.min) == [0, 10, 10, 0]
  expect positions(track) == [25, 45, 80]
  expect track.all_limits().map(gap => gap.min) == [0, 20, 10, 0]
}

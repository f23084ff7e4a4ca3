// Inserting a marker

test "markers are kept in order, whatever order they're inserted in" {
  var track = Track.new(-50, 50)
  ids = [50, -50, 7].map(position => track.insert(position))
  expect positions(track) == [-50, 7, 50]
  expect track.get(ids[2]) == Marker { id: ids[2], position: 7, is_locked: false }
  expect track.get(boundary_id) is none
}

test "a marker goes after those that share its position" {
  var track = Track.new(0, 10)
  position = each(0, 5, 10)
  ids = List.filled_by(3, _ => track.insert(position))
  expect track.markers().map(marker => marker.id) == ids
}

test "a marker that doesn't fit is refused" {
  spacing = Limits { min: 10, max: 20 }
  var track = Track.new(0, 100, spacing)
  _ = track.insert(50)
  expect track.insert(each(-1, 101)) fails :outside_track
  expect track.insert(each(41, 50, 59)) fails :too_narrow(spacing)
  expect track.insert(each(29, 71)) fails :too_wide(spacing)
  _ = track.insert(40)
  _ = track.insert(70)
  expect positions(track) == [40, 50, 70]
}

test "a boundary keeps its limits, and a gap between markers starts with the spacing" {
  first = Limits { min: 1 }
  last = Limits { min: 2 }
  var track = Track.new(0, 100, apart)
  _ = track.insert(50, before: first, after: last)
  _ = track.insert(1)
  _ = track.insert(98)
  expect track.all_limits() == [first, apart, apart, last]
}

test "both halves of a gap between markers keep its limits" {
  wide = Limits { min: 30 }
  var track = Track.new(0, 100, apart)
  _ = track.insert(0)
  _ = track.insert(100, before: wide)
  expect track.insert(20) fails :too_narrow(wide)
  _ = track.insert(30)
  expect track.all_limits() == [free, wide, wide, free]
}

test "when neither half of a split gap fits, the refusal is about the first" {
  narrow = Limits { max: 5 }
  wide = Limits { min: 60 }
  var track = Track.new(0, 100)
  expect track.insert(50, before: narrow, after: wide) fails :too_wide(narrow)
  expect track.insert(50, before: wide, after: narrow) fails :too_narrow(wide)
}

// Making room for a marker

test "an insert that makes room pushes its neighbors, where a plain one is refused" {
  var (track, [a, b, _]) = three_markers()
  expect track.insert(38) fails :too_narrow(apart)
  insertion = track.insert_making_room(38)
  expect insertion == Insertion {
    id: track.markers()[1].id,
    position: 38,
    moved: [went(a, 30, 28), went(b, 45, 48)],
    stopped_by: none,
  }
}

test "a new marker lands short of its position when a lock is in the way" {
  var (track, [a, b, _]) = three_markers()
  track.lock(b)
  insertion = track.insert_making_room(38)
  expect insertion == Insertion {
    id: track.markers()[1].id,
    position: 35,
    moved: [went(a, 30, 25)],
    stopped_by: :lock(b),
  }
}

test "a new marker keeps its place in the order, after any that were at its position" {
  var (track, _) = three_markers()
  insertion = track.insert_making_room(30, after: Limits { min: 75 })
  expect positions(track) == [5, 15, 90, 100]
  expect insertion.id == track.markers()[1].id and insertion.stopped_by == :end
}

test "no room is made between locks that are too close, or off the track" {
  var (track, [a, b, _]) = three_markers()
  for id in [a, b] { track.lock(id) }
  before = copy track
  expect track.insert_making_room(38) fails :too_close(:lock(a), :lock(b))
  expect track.insert_making_room(each(-1, 101), Limits { min: 500 }) fails :outside_track
  expect track == before
}

test "a new marker isn't tried on the other side of a lock, even if there's room there" {
  var (track, [a, b, _]) = three_markers()
  for id in [a, b] { track.lock(id) }
  expect track.insert_making_room(44) fails :too_close(:lock(a), :lock(b))
  insertion = track.insert_making_room(45)
  expect insertion
    == Insertion { id: track.markers()[2].id, position: 55, moved: [], stopped_by: :lock(b) }
}

// Removing a marker

test "removing a new marker puts the limits back as they were" {
  var track = Track.new(0, 100, apart)
  _ = track.insert(30, before: Limits { min: 1 }, after: Limits { min: 2 })
  _ = track.insert(70, before: Limits { min: 3 })
  before = copy track
  track.remove(track.insert(each(10, 50, 90)))
  expect track.markers() == before.markers() and track.all_limits() == before.all_limits()
}

test "removing a marker drops the limits of the gap after it" {
  var (track, [a, b, c]) = three_markers()
  track.set_limits(:after(b), Limits { min: 30 })
  track.remove(b)
  expect track.limits(:after(a)) == apart
  expect track.move_to(c, 40)
    == Outcome { position: 40, moved: [went(c, 80, 40)], stopped_by: none }
  expect positions(track) == [30, 40]
}

test "a marker can't be removed if that leaves too wide a gap" {
  var (track, ids) = track_with(elastic, [30, 45, 60])
  inherited = Limits { max: 29 }
  wider = Limits { min: 31 }
  track.set_limits(:before(ids[1]), inherited)
  expect track.remove(ids[1]) fails :too_wide(inherited)
  expect track.remove(ids[1], joined: wider) fails :too_narrow(wider)
  track.remove(ids[1], joined: apart)
  expect positions(track) == [30, 60] and track.limits(:after(ids[0])) == apart
}

test "a removed marker's id names nothing, even after another takes its place" {
  var (track, ids) = track_with(elastic, [30])
  gone = ids[0]
  track.lock(gone)
  track.remove(gone)
  _ = track.insert(30)
  expect track.get(gone) is none and track.limits(:after(gone)) is none
  expect track.remove(gone) fails :unknown_marker
  expect track.set_limits(:before(gone), free) fails :unknown_marker
  expect track.set_limits_making_room(:before(gone), Limits { min: 500 }) fails :unknown_marker
  expect track.lock(gone) fails :unknown_marker
  expect track.move_to(gone, 40) fails :unknown_marker
  expect track.begin_drag(gone) fails :unknown_marker
}

// Setting limits

test "a gap can be named from either side" {
  var track = Track.new(0, 100)
  left = track.insert(20)
  right = track.insert(50)
  track.set_limits(each(Gap.after(left), Gap.before(right)), apart)
  expect track.limits(:after(left)) == apart and track.limits(:before(right)) == apart
  expect track.all_limits() == [free, apart, free]
}

test "a gap that's given only a maximum loses the spacing's minimum" {
  var (track, [a, _, _]) = three_markers()
  track.set_limits(:after(a), Limits { max: 20 })
  expect track.move_to(a, 45)
    == Outcome { position: 45, moved: [went(a, 30, 45)], stopped_by: none }
  expect positions(track) == [45, 45, 80]
}

test "limits that a gap doesn't meet are refused" {
  wider = Limits { min: 21 }
  narrower = Limits { max: 79 }
  var track = Track.new(0, 100)
  id = track.insert(20)
  expect track.set_limits(:before(id), wider) fails :too_narrow(wider)
  expect track.set_limits(:after(id), narrower) fails :too_wide(narrower)
  expect track.all_limits() == [free, free]
  track.set_limits(:after(id), Limits { min: 80, max: 80 })
}

test "a gap can be wider than the largest Int" {
  var track = Track.new(Int.min_value(), Int.max_value())
  id = track.insert(Int.max_value())
  track.set_limits(:before(id), Limits { min: Int.max_value() })
  widest = Limits { max: Int.max_value() }
  expect track.set_limits(:before(id), widest) fails :too_wide(widest)
}

// Making room for limits

test "to make room for new limits, the gap's far side gives way" {
  var (track, [a, b, c]) = three_markers()
  var afresh = copy track
  expect track.set_limits_making_room(:after(a), Limits { min: 45 })
    == Outcome { position: 30, moved: [went(b, 45, 75), went(c, 80, 85)], stopped_by: none }
  expect afresh.set_limits_making_room(:before(b), Limits { min: 45 })
    == Outcome { position: 45, moved: [went(a, 30, 0)], stopped_by: none }
}

test "the marker that names a gap moves once the far side can't" {
  var (track, [a, b, c]) = three_markers()
  track.lock(c)
  expect track.set_limits_making_room(:after(a), Limits { min: 45 })
    == Outcome { position: 25, moved: [went(a, 30, 25), went(b, 45, 70)], stopped_by: :lock(c) }
}

test "when a locked marker names a gap, only the far side gives way" {
  var (track, [a, _, _]) = three_markers()
  track.lock(a)
  expect track.set_limits_making_room(:after(a), Limits { min: 61 }) fails :too_close(
    :lock(a),
    :end,
  )
  expect track.set_limits_making_room(:after(a), Limits { min: 60 }).stopped_by is none
  expect positions(track) == [30, 90, 100]
}

test "a boundary doesn't give way to the limits of the gap beside it" {
  var (track, [_, _, c]) = three_markers()
  expect track.set_limits_making_room(:after(c), Limits { max: 5 })
    == Outcome { position: 95, moved: [went(c, 80, 95)], stopped_by: :end }
  expect track.end() == 100
}

test "limits that no layout meets are refused, with what's on each side of the gap" {
  var (track, [a, b, _]) = three_markers()
  expect track.set_limits_making_room(:after(a), Limits { min: 91 }) fails :too_close(:start, :end)
  for id in [a, b] { track.lock(id) }
  before = copy track
  expect track.set_limits_making_room(:after(a), Limits { min: 10, max: 12 }) fails :too_far_apart(
    :lock(a),
    :lock(b),
  )
  expect track == before
}

test "room can be made for limits that add up to more than an Int" {
  low = Int.min_value()
  high = Int.max_value()
  var track = Track.new(low, high)
  ids = [high, high].map(position => track.insert(position))
  _ = track.set_limits_making_room(:after(ids[1]), Limits { min: high })
  _ = track.set_limits_making_room(:after(ids[0]), Limits { min: high })
  expect positions(track) == [low + 1, 0]
  expect track.set_limits_making_room(:before(ids[0]), Limits { min: 2 }) fails :too_close(
    :start, :end,
  )
}

// Locking

test "a marker can be locked and unlocked, but a boundary can't" {
  var track = Track.new(0, 100)
  id = track.insert(20)
  track.lock(id)
  expect track.get(id)?.is_locked == true
  track.unlock(id)
  expect track.get(id)?.is_locked == false
  expect track.unlock(boundary_id) fails :unknown_marker
}

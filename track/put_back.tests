// What goes back

test "putting back a move undoes it, and putting back that result redoes it" {
  var (track, [a, b, c]) = three_markers()
  before = copy track
  moved = track.move_to(a, 75).moved
  after = copy track
  undone = track.put_back(moved)
  expect undone == [went(a, 75, 30), went(b, 85, 45), went(c, 95, 80)] and track == before
  expect track.put_back(undone) == moved
  expect positions(track) == [75, 85, 95] and track == after
}

test "a whole gesture is put back, and reported in order whatever the list's order" {
  var (track, [a, b, c]) = three_markers()
  before = copy track
  track.begin_drag(c)
  for target in [90, 35] { _ = track.drag_to(target) }
  moved = track.end_drag()
  expect positions(track) == [15, 25, 35]
  expect track.put_back(moved.reversed()) == [went(a, 15, 30), went(b, 25, 45), went(c, 35, 80)]
  expect track == before
}

test "a listed marker goes back even if it has moved since, and the others stay" {
  var (track, [a, b, c]) = three_markers()
  first = track.move_to(a, 40).moved
  _ = track.move_to(c, 90)
  _ = track.move_to(b, 60)
  expect track.put_back(first) == [went(a, 40, 30), went(b, 60, 45)]
  expect track.put_back(first).is_empty() and track.put_back([]).is_empty()
  expect positions(track) == [30, 45, 90]
}

test "a marker's first entry counts, so lists that are joined oldest first undo every move" {
  var (track, [a, b, c]) = three_markers()
  first = track.move_to(a, 40).moved
  second = track.move_to(b, 75).moved
  expect track.put_back(first + second) == [went(a, 40, 30), went(b, 75, 45), went(c, 85, 80)]
  expect track.put_back([went(a, 20, 30), went(a, -1, 30)]) == [went(a, 30, 20)]
}

test "putting back leaves the boundaries where they are" {
  var (track, [_, b, c]) = three_markers()
  first = track.move_boundary(:end, 50).moved
  _ = track.move_boundary(:end, 120)
  expect track.put_back(first) == [went(b, 40, 45), went(c, 50, 80)]
  expect track.put_back([went(boundary_id, 100, 120)]) fails :unknown_marker
  expect track.start() == 0 and positions(track) == [30, 45, 80] and track.end() == 120
}

test "a boundary's drag is put back once the boundary has been moved back" {
  var (track, [_, b, c]) = three_markers()
  track.begin_boundary_drag(:end)
  for target in [10, 50] { _ = track.drag_to(target) }
  moved = track.end_drag()
  expect moved == [went(b, 45, 40), went(c, 80, 50)]
  expect track.put_back(moved) fails :outside_track
  _ = track.move_boundary(:end, 100)
  _ = track.put_back(moved)
  expect positions(track) == [30, 45, 80]
}

test "a marker can be put back across the whole range of an Int" {
  low = Int.min_value()
  high = Int.max_value()
  var track = Track.new(low, high)
  id = track.insert(low)
  expect track.put_back(track.move_to(id, high).moved) == [went(id, high, low)]
}

// What is refused

test "putting back is refused for a gesture, and then for a marker that's gone" {
  var (track, [a, b, c]) = three_markers()
  moved = track.move_to(a, 40).moved
  track.remove(b)
  expect track.put_back(moved) fails :unknown_marker
  expect positions(track) == [40, 80]
  track.begin_drag(c)
  expect track.put_back(moved) fails :drag_in_progress
  expect track.put_back([]) fails :drag_in_progress
}

test "putting back is refused if it would move a locked marker, but not if that's already there" {
  var (track, [a, b, c]) = three_markers()
  moved = track.move_to(a, 75).moved
  for id in [b, c] { track.lock(id) }
  before = copy track
  expect track.put_back(moved.reversed()) fails :locked(b)
  expect track == before
  expect track.put_back([went(a, 30, 75), went(b, 85, 90)]) == [went(a, 75, 30)]
}

test "putting back is refused if a boundary has since passed the place" {
  var (track, _) = three_markers()
  moved = track.move_boundary(each(Boundary.all), 50).moved
  before = copy track
  expect track.put_back(moved) fails :outside_track
  expect track == before
}

test "putting back is refused if a marker would crowd or pass one that isn't listed" {
  var (track, [_, _, c]) = three_markers()
  moved = track.move_to(c, 100).moved
  _ = track.insert(each(71, 80, 90))
  before = copy track
  expect track.put_back(moved) fails :too_narrow(apart)
  expect track == before
}

test "putting back is refused whole if a later move has carried a marker past its way back" {
  var (track, [a, b, _]) = three_markers()
  first = track.move_to(a, 32).moved
  _ = track.move_to(b, 10)
  expect track.put_back(first) fails :too_narrow(apart)
  expect positions(track) == [0, 10, 80]
}

test "markers with no minimum between them can be put back together, but not past each other" {
  var (track, ids) = track_with(free, [30, 45])
  expect track.put_back([went(ids[0], 46, 30)]) fails :too_narrow(free)
  expect track.put_back([went(ids[0], 45, 30)]) == [went(ids[0], 30, 45)]
}

test "putting back is refused if a gap's limits have since tightened" {
  var (track, [a, _, _]) = three_markers()
  tight = Limits { max: 14 }
  moved = track.move_to(a, 40).moved
  track.set_limits(:after(a), tight)
  before = copy track
  expect track.put_back(moved) fails :too_wide(tight)
  expect track == before
}

test "an unknown marker is reported first, then a place off the track, a lock and the limits" {
  var (track, [a, b, c]) = three_markers()
  track.lock(b)
  faults = [went(a, 44, 30), went(b, 46, 45), went(c, 101, 80), went(MarkerId(4), 0, 0)]
  expect track.put_back(faults) fails :unknown_marker
  expect track.put_back(faults[..3]) fails :outside_track
  expect track.put_back(faults[..2]) fails :locked(b)
  expect track.put_back(faults[..1]) fails :too_narrow(apart)
}

const free = Limits {}

fn positions(track: Track) -> List<Int> { track.markers().map(marker => marker.position) }

test "a rebuilt track has the same positions, locks, limits and spacing" {
  spacing = Limits { min: 10, max: 40 }
  first = Limits { min: 5 }
  last = Limits { max: 30 }
  var track = Track.new(0, 100, spacing)
  ids = [30, 45, 80].map(position => track.insert(position))
  track.lock(ids[1])
  track.set_limits(:before(ids[0]), first)
  track.set_limits(:after(ids[2]), last)

  var (rebuilt, _) = rebuild(save(track, spacing))
  expect positions(rebuilt) == [30, 45, 80]
  expect rebuilt.markers().map(marker => marker.is_locked) == [false, true, false]
  expect rebuilt.all_limits() == [first, spacing, spacing, last]
  added = rebuilt.insert(95)
  expect rebuilt.limits(:before(added)) == spacing and rebuilt.limits(:after(added)) == last
}

test "an empty track is rebuilt with the limits of its one gap" {
  var track = Track.new(0, 100)
  track.remove(track.insert(50), joined: Limits { min: 5 })
  (rebuilt, _) = rebuild(save(track, free))
  expect rebuilt.markers().is_empty() and rebuilt.all_limits() == [Limits { min: 5 }]
}

test "a list that's carried over puts back the marker that had moved" {
  var track = Track.new(0, 100)
  ids = [50, 30].map(position => track.insert(position))
  moved = track.move_to(ids[0], 80).moved

  var (rebuilt, new_ids) = rebuild(save(track, free))
  undone = rebuilt.put_back(carry_over(moved, new_ids) else panic("no marker was removed"))
  expect undone.map(shift => (shift.from, shift.to)) == [(80, 50)]
  expect positions(rebuilt) == [30, 50]
}

test "a list that names a removed marker isn't carried over" {
  var track = Track.new(0, 100)
  ids = [50, 30, 70].map(position => track.insert(position))
  moved = track.move_to(ids[0], 60).moved
  track.remove(ids[0])

  (rebuilt, new_ids) = rebuild(save(track, free))
  expect carry_over(moved, new_ids) is none
  expect positions(rebuilt) == [30, 70]
}

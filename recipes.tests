import ./markers { free, positions, three_markers, track_with }
import ./model/pair { Pair }
import ./model/steps { Position, SmallLimits, Step, apply, end, limits_of, start }

const small_spacing = Limits { min: 1, max: 2 }

// A test that calls this is run for every track of up to three markers, with each mix of locks and
// of these gaps. The markers are inserted from the middle, so their ids aren't in order.
fn each_small_track() -> Track {
  kinds = [(0, free), (0, Limits { max: 0 }), (2, free), (2, Limits { min: 2, max: 2 })]
  gaps = List.filled_by(each(1..=4), _ => each(kinds))
  var track = Track.new(0, gaps.sum(gap => gap.0), small_spacing)
  if gaps.size == 1 { track.remove(track.insert(0), joined: gaps[0].1) }
  for i in [2, 1, 3] {
    if i < gaps.size { _ = track.insert(gaps[..i].sum(gap => gap.0), free, free) }
  }

  for i, marker in track.markers() {
    track.set_limits(:before(marker.id), gaps[i].1)
    track.set_limits(:after(marker.id), gaps[i + 1].1)
    if each(false, true) { track.lock(marker.id) }
  }

  track
}

// Returns a track that has been through some steps, and every shift that they reported. It may have
// any number of markers up to five, or none.
fn track_after(spacing: SmallLimits, first: [Position], steps: [Step]) -> (Track, List<Shift>) {
  var pair = Pair.new(start, end, spacing.limits())
  for position in first { apply(edit pair, :insert_making_room(position, none, none)) }
  for step in steps { apply(edit pair, step) }
  (pair.track, pair.model.reported)
}

// All that a user can read from a track, apart from its ids.
fn without_ids(track: Track) -> (Int, Int, List<(Int, Bool)>, List<Limits>) {
  markers = track.markers().map(marker => (marker.position, marker.is_locked))
  (track.start(), track.end(), markers, track.all_limits())
}

// Saving and reopening

test "a rebuilt track has the same positions, locks, limits and spacing" {
  spacing = Limits { min: 10, max: 40 }
  first = Limits { min: 5 }
  last = Limits { max: 30 }
  var (track, ids) = track_with(spacing, [30, 45, 80])
  track.lock(ids[1])
  track.set_limits(:before(ids[0]), first)
  track.set_limits(:after(ids[2]), last)

  var (rebuilt, _) = rebuild(save(track, spacing))
  expect positions(rebuilt) == [30, 45, 80]
  expect rebuilt.markers().map(marker => marker.is_locked) == [false, true, false]
  expect rebuilt.all_limits() == [first, spacing, spacing, last]
  added = rebuilt.insert(95)
  expect rebuilt.limits(:before(added)) == spacing and rebuilt.limits(:after(added)) == last
}

test "an empty track is rebuilt with the limits of its one gap" {
  var track = Track.new(0, 100)
  track.remove(track.insert(50), joined: Limits { min: 5 })
  (rebuilt, _) = rebuild(save(track, free))
  expect rebuilt.markers().is_empty() and rebuilt.all_limits() == [Limits { min: 5 }]
}

test "a list that's carried over puts back the marker that had moved" {
  var (track, ids) = track_with(free, [50, 30])
  moved = track.move_to(ids[0], 80).moved

  var (rebuilt, new_ids) = rebuild(save(track, free))
  undone = rebuilt.put_back(carry_over(moved, new_ids) else panic("no marker was removed"))
  expect undone.map(shift => (shift.from, shift.to)) == [(80, 50)]
  expect positions(rebuilt) == [30, 50]
}

test "a list that names a removed marker isn't carried over" {
  var (track, ids) = track_with(free, [50, 30, 70])
  moved = track.move_to(ids[0], 60).moved
  track.remove(ids[0])

  (rebuilt, new_ids) = rebuild(save(track, free))
  expect carry_over(moved, new_ids) is none
  expect positions(rebuilt) == [30, 70]
}

test "every small track is rebuilt as it was, apart from its ids" {
  track = each_small_track()
  (rebuilt, new_ids) = rebuild(save(track, small_spacing))
  expect rebuilt.start() == track.start() and rebuilt.end() == track.end()
  expect rebuilt.all_limits() == track.all_limits()
  expect rebuilt.markers() == track.markers().map(marker => {
    Marker { ..marker, id: new_ids.get(marker.id) else panic("every marker has a new id") }
  })
}

test "whatever a track has been through, it's rebuilt, and its lists do what they would have" (
  spacing: SmallLimits,
  first: List<Position>,
  steps: List<Step>,
) {
  (track, reported) = track_after(spacing, first, steps)
  (rebuilt, new_ids) = rebuild(save(track, spacing.limits()))
  expect without_ids(rebuilt) == without_ids(track)

  for oldest in 0..reported.size {
    var saved = copy track, reopened = copy rebuilt
    carried = carry_over(reported[oldest..], new_ids) else {
      expect saved.put_back(reported[oldest..]) fails :unknown_marker
      continue
    }

    went_back = some(saved.put_back(reported[oldest..]).size) catch _ { none }
    expect went_back == (some(reopened.put_back(carried).size) catch _ { none })
    expect without_ids(reopened) == without_ids(saved)
  }
}

// Undoing an edit that made room

test "new limits that made room are undone" {
  spacing = Limits { min: 10, max: 40 }
  var (track, ids) = track_with(spacing, [60, 100])
  gap = Gap.after(ids[0])
  outcome = track.set_limits_making_room(gap, Limits { min: 50 })
  expect positions(track) == [50, 100]
  undo_limits(edit track, gap, spacing, outcome.moved)
  expect positions(track) == [60, 100] and track.all_limits() == [free, spacing, free]
}

test "an insert that made room is undone" {
  spacing = Limits { min: 10, max: 15 }
  var (track, ids) = track_with(spacing, [30, 45])
  split = note_split(track, 37)
  insertion = track.insert_making_room(37)
  expect positions(track) == [27, 37, 47]
  undo_insert(edit track, split, insertion)
  expect positions(track) == [30, 45] and track.markers().map(marker => marker.id) == ids
  expect track.all_limits() == [free, spacing, free]
}

test "an insert is undone even if it landed far from the position that was asked for" {
  var (track, _) = three_markers()
  split = note_split(track, 40)
  insertion = track.insert_making_room(40, before: Limits { min: 60 })
  expect insertion.position == 60 and insertion.stopped_by == :start
  expect positions(track) == [0, 60, 70, 80]
  undo_insert(edit track, split, insertion)
  expect positions(track) == [30, 45, 80]
  expect track.all_limits().map(gap => gap.min) == [0, 10, 10, 0]
}

// These two make room on a copy of a track, and if that's accepted, undo it.
fn expect_limits_are_undone(track: Track, gap: Gap, limits: Limits) {
  var edited = copy track
  old_limits = edited.limits(gap) else panic("the gap is on the track")
  outcome = edited.set_limits_making_room(gap, limits) catch _ { return }
  undo_limits(edit edited, gap, old_limits, outcome.moved)
  expect edited == track
}

fn expect_insert_is_undone(track: Track, position: Int, before: Limits?, after: Limits?) {
  var edited = copy track
  split = note_split(edited, position)
  insertion = edited.insert_making_room(position, before, after) catch _ { return }
  undo_insert(edit edited, split, insertion)
  expect edited.markers() == track.markers() and without_ids(edited) == without_ids(track)
}

test "making room is undone anywhere on every small track" {
  track = each_small_track()
  for limits in [Limits { max: 0 }, Limits { min: 1, max: 1 }, Limits { min: 3 }] {
    for marker in track.markers() {
      expect_limits_are_undone(track, :before(marker.id), limits)
      expect_limits_are_undone(track, :after(marker.id), limits)
    }

    for position in track.start()..=track.end() {
      expect_insert_is_undone(track, position, limits, none)
      expect_insert_is_undone(track, position, free, limits)
    }
  }
}

test "whatever a track has been through, making room on it is undone" (
  spacing: SmallLimits,
  first: List<Position>,
  steps: List<Step>,
  before: SmallLimits?,
  after: SmallLimits,
) {
  (track, _) = track_after(spacing, first, steps)
  for marker in track.markers() {
    expect_limits_are_undone(track, :before(marker.id), after.limits())
    expect_limits_are_undone(track, :after(marker.id), after.limits())
  }

  for position in track.start()..=track.end() {
    expect_insert_is_undone(track, position, none, none)
    expect_insert_is_undone(track, position, limits_of(before), after.limits())
  }
}

// The fixtures that the tests share, and the tests of making and reading a track. The calls that
// change one are tested beside their code, in track/.

pub const free = Limits {}
pub const apart = Limits { min: 10 }
const elastic = Limits { min: 10, max: 20 }

// Returns a track from 0 to 100 with markers at these places, and their ids in the same order.
pub fn track_with<n>(spacing: Limits, places: [Int; n]) -> (Track, [MarkerId; n]) fails Refusal {
  var track = Track.new(0, 100, spacing), ids = [boundary_id; n]
  for i, position in places { ids[i] = track.insert(position) }
  (track, ids)
}

pub fn three_markers() -> (Track, [MarkerId; 3]) fails Refusal { track_with(apart, [30, 45, 80]) }

pub fn positions(track: Track) -> List<Int> { track.markers().map(marker => marker.position) }

fn went(id: MarkerId, from: Int, to: Int) -> Shift { Shift { id, from, to } }

// Making a track

test "a track can't end before it starts" {
  expect Track.new(1, 0) fails :end_before_start
  expect Track.new(1, 1).markers().is_empty()
}

test "by default, a gap between markers has no limits" {
  var track = Track.new(0, 100)
  for position in [20, 40] { _ = track.insert(position) }
  expect track.limits(:after(track.markers()[0].id)) == Limits { min: 0, max: none }
}

// Lists that were read

test "every marker is nudged from one reading of the list" {
  count = each(100, 5_000)
  var track = Track.new(0, 20 * (count + 1))
  for i in 1..=count { _ = track.insert(20 * i) }
  for marker in track.markers() { _ = track.move_to(marker.id, marker.position + 5) }
  expect positions(track) == List.filled_by(count, i => 25 + 20 * i)
}

test "lists that were read stay as they were when room is made" {
  var (track, [_, b, _]) = three_markers()
  markers = track.markers()
  limits = track.all_limits()
  _ = track.set_limits_making_room(:before(b), Limits { min: 20 })
  expect markers.map(marker => marker.position) == [30, 45, 80]
  expect limits.map(gap => gap.min) == [0, 10, 10, 0]
  expect positions(track) == [25, 45, 80]
  expect track.all_limits().map(gap => gap.min) == [0, 20, 10, 0]
}

// The messages of refusals

test "a refusal says which limit was in the way" {
  limits = Limits { min: 3, max: 8 }
  expect "{Refusal.too_narrow(limits)}" == "a gap would be narrower than its minimum of 3"
  expect "{Refusal.too_wide(limits)}" == "a gap would be wider than its maximum of 8"
}

test "the other refusals say what was wrong" {
  expect "{Refusal.end_before_start}" == "the track would end before it starts"
  expect "{Refusal.outside_track}" == "the position is outside the track"
  expect "{Refusal.unknown_marker}" == "the marker isn't on the track"
  expect "{Refusal.drag_in_progress}" == "a marker or boundary is being dragged"
  expect "{Refusal.no_drag}" == "no marker is being dragged"
  expect "{Refusal.too_close(:start, :end)}"
    == "the locks or boundaries on each side of the gap are too close together"
  expect "{Refusal.too_far_apart(:start, :end)}"
    == "the locks or boundaries on each side of the gap are too far apart"
  expect "{Refusal.locked(MarkerId(1))}" == "a locked marker would have to move"
}

// The steps that README.md gives for jobs that take several calls. They aren't part of the package,
// since a user copies them. They're here to be tested and proved.
part proofs/recipes

import ./markers { Gap, Insertion, Limits, Marker, MarkerId, Outcome, Shift, Track }

pub data Saved {
  start: Int,
  end: Int,
  spacing: Limits,
  markers: List<Marker>,
  limits: List<Limits>,
}

// `spacing` is what the track was made with.
pub fn save(track: Track, spacing: Limits) -> Saved {
  Saved {
    start: track.start(),
    end: track.end(),
    spacing,
    markers: track.markers(),
    limits: track.all_limits(),
  }
}

// Returns the new track, and the new id for each saved one.
pub fn rebuild(saved: Saved) -> (Track, Map<MarkerId, MarkerId>) {
  proved require saved.is_legal()
  claim succeeds and saved.is_rebuilt_up_to(saved.markers.size, result.0, result.1)
  claim succeeds and result.0.all_limits() == saved.limits

  var track = Track.new(saved.start, saved.end, saved.spacing), new_ids = Map<MarkerId, MarkerId>()
  if saved.markers.is_empty() {
    stand_in = track.insert(saved.start)
    track.remove(stand_in, joined: saved.limits[0])
    return (track, new_ids)
  }

  for i, marker in saved.markers {
    invariant saved.is_rebuilt_up_to(i, track, new_ids)
    invariant track.all_limits()
      == if i == saved.markers.size { saved.limits } else { saved.limits[..i] + [Limits {}] }

    // The gap after a marker reaches to the end until the next one is there.
    after = if i == saved.markers.size - 1 { saved.limits[i + 1] } else { Limits {} }
    id = track.insert(marker.position, before: saved.limits[i], after: after)
    if marker.is_locked { track.lock(id) }
    new_ids[marker.id] = id
  }

  (track, new_ids)
}

// Returns none if the list names a marker that was removed.
pub fn carry_over(moved: [Shift], new_ids: Map<MarkerId, MarkerId>) -> List<Shift>? {
  var carried = List<Shift>()
  for shift in moved {
    carried.push(Shift { ..shift, id: try new_ids.get(shift.id) })
  }

  carried
}

// README.md has no steps for these two, so they undo the edit and then put back, as for a resize.
pub fn undo_limits(edit track: Track, gap: Gap, old_limits: Limits, outcome: Outcome) {
  _ = track.set_limits_making_room(gap, old_limits)
  _ = track.put_back(outcome.moved)
}

pub fn undo_insert(edit track: Track, insertion: Insertion) {
  track.remove(insertion.id)
  _ = track.put_back(insertion.moved)
}

// The steps that README.md gives for jobs that take several calls. They aren't part of the package,
// since a user copies them. They're here to be tested and proved, and test/readme.py checks that
// README.md has the same code.
part proofs/recipes

import ./markers { Gap, Insertion, Limits, Marker, MarkerId, Shift, Track }

pub data Saved {
  start: Int,
  end: Int,
  spacing: Limits,
  markers: List<Marker>,
  limits: List<Limits>,
}

// `spacing` is what the track was made with.
pub fn save(track: Track, spacing: Limits) -> Saved {
  Saved {
    start: track.start(),
    end: track.end(),
    spacing,
    markers: track.markers(),
    limits: track.all_limits(),
  }
}

// Returns the new track, and the new id for each saved one.
pub fn rebuild(saved: Saved) -> (Track, Map<MarkerId, MarkerId>) {
  proved require saved.is_legal()
  claim succeeds and saved.is_rebuilt_up_to(saved.markers.size, result.0, result.1)
  claim succeeds and result.0.all_limits() == saved.limits

  var track = Track.new(saved.start, saved.end, saved.spacing), new_ids = Map<MarkerId, MarkerId>()
  if saved.markers.is_empty() {
    // The only gap has no name, so it can only get its limits from a removal.
    stand_in = track.insert(saved.start)
    track.remove(stand_in, joined: saved.limits[0])
    return (track, new_ids)
  }

  for i, marker in saved.markers {
    invariant saved.is_rebuilt_up_to(i, track, new_ids)
    invariant track.all_limits()
      == if i == saved.markers.size { saved.limits } else { saved.limits[..i] + [Limits {}] }

    // The gap after a marker reaches to the end until the next one is there.
    after = if i == saved.markers.size - 1 { saved.limits[i + 1] } else { Limits {} }
    id = track.insert(marker.position, before: saved.limits[i], after: after)
    if marker.is_locked { track.lock(id) }
    new_ids[marker.id] = id
  }

  (track, new_ids)
}

// Returns none if the list names a marker that was removed.
pub fn carry_over(moved: [Shift], new_ids: Map<MarkerId, MarkerId>) -> List<Shift>? {
  var carried = List<Shift>()
  for shift in moved {
    carried.push(Shift { ..shift, id: try new_ids.get(shift.id) })
  }

  carried
}

// `old_limits` is what the gap had just before the edit, and `moved` is what the edit reported.
pub fn undo_limits(edit track: Track, gap: Gap, old_limits: Limits, moved: [Shift]) {
  spec fits = (old track).can_undo_limits(gap, old_limits, moved)

  claim if fits {
    succeeds and track.is_after_undo_limits(old track, gap, old_limits, moved)
  }

  track.set_limits(gap, Limits {})
  prove if fits { track.can_undo_limits(gap, Limits {}, moved) }
  _ = track.put_back(moved)

  // The markers are back, so the old limits fit with nothing more to move.
  prove if fits { track.can_undo_limits(gap, old_limits, []) }
  track.set_limits(gap, old_limits)
}

// The gap that an insert splits. It has no name if the track has no markers.
pub data Split { gap: Gap?, limits: Limits }

// Call this just before the insert, with the position that you'll ask for.
pub fn note_split(track: Track, position: Int) -> Split {
  claim track.is_split_at(position, result.gap, result.limits)

  markers = track.markers()
  index = markers.count(marker => marker.position <= position)
  limits = track.all_limits()[index]
  if markers.is_empty() { return Split { gap: none, limits } }
  if index == 0 { return Split { gap: :before(markers[0].id), limits } }
  Split { gap: :after(markers[index - 1].id), limits }
}

pub fn undo_insert(edit track: Track, split: Split, insertion: Insertion) {
  if split.gap is some(gap) {
    track.remove(insertion.id, joined: Limits {})
    undo_limits(edit track, gap, split.limits, insertion.moved)
  } else {
    track.remove(insertion.id, joined: split.limits)
  }
}

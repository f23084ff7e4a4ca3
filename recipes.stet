// The steps that README.md gives for jobs that take several calls. They aren't part of the package,
// since a user copies them. They're here to be tested and proved.
import ./markers { Limits, Marker, MarkerId, Shift, Track }

pub data Saved {
  start: Int,
  end: Int,
  spacing: Limits,
  markers: List<Marker>,
  limits: List<Limits>,
}

// `spacing` is what the track was made with.
pub fn save(track: Track, spacing: Limits) -> Saved {
  Saved {
    start: track.start(),
    end: track.end(),
    spacing,
    markers: track.markers(),
    limits: track.all_limits(),
  }
}

// Returns the new track, and the new id for each saved one.
pub fn rebuild(saved: Saved) -> (Track, Map<MarkerId, MarkerId>) {
  var track = Track.new(saved.start, saved.end, saved.spacing), new_ids = Map<MarkerId, MarkerId>()
  for i, marker in saved.markers {
    id = track.insert(marker.position, saved.limits[i], saved.limits[i + 1])
    if marker.is_locked { track.lock(id) }
    new_ids[marker.id] = id
  }

  (track, new_ids)
}

// README.md has no step for undo lists, so they're used as they were saved.
pub fn carry_over(moved: [Shift], _new_ids: Map<MarkerId, MarkerId>) -> List<Shift>? { copy moved }

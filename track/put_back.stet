// Undoing a move, from the list of markers that it moved.
part of markers

// Undoes a move, given the markers that it moved. Each goes back to the `from` of its first entry,
// all in one step, and nothing else moves. Returns the markers that went back, so putting those
// back is a redo.
//
// The track may have changed since the move, so this is refused if it would move a locked marker or
// leave a layout that isn't legal.
export fn Track.put_back(edit self, moved: [Shift]) -> List<Shift> fails Refusal {
  spec restored = (old self).with_origins(moved)
  spec is_idle_and_known = old @drag is none and (old self).has_all(moved)

  claim succeeds
    == (is_idle_and_known
      and chain.is_legal(restored, @gaps)
      and keeps_locks(old @points, restored))
  claim if fails reason {
    if is_idle_and_known {
      reason.is_first_fault(old @points, restored, @gaps)
    } else {
      reason == (old self).busy_or_unknown()
    }
  }

  claim if fails { identical(self, old self) }
  claim identical(self, Track { ..old self, points: @points })
  claim if succeeds {
    @points == restored and result == changes(old @points, @points)
  }

  @refuse_during_drag()
  points = @plan_put_back(moved)
  @check_layout(points)
  went_back = shifts(@points, points)
  @points = points
  went_back
}

// Returns the points with each listed marker where it came from, which may not be legal.
fn Track.plan_put_back(self, moved: [Shift]) -> List<Marker> fails Refusal {
  claim if @has_all(moved) { succeeds } else { fails :unknown_marker }
  claim if succeeds { result == @with_origins(moved) }

  // A search of the track for each entry would be too slow for a long list.
  var origins = Map<MarkerId, Int>()
  for done, shift in moved {
    invariant every id: MarkerId { origins.get(id) == origin_in(moved[..done], id) }

    if not origins.has(shift.id) { origins[shift.id] = shift.from }
  }

  var points = copy @points
  for i in 1..@gaps.size {
    invariant points == @with_origins(moved)[..i] + @points[i..]
    invariant every id: MarkerId {
      origins.get(id)
        == if @points[1..i].any(point => point.id == id) { none } else { origin_in(moved, id) }
    }

    if origins.swap_remove(points[i].id) is some(origin) { points[i].position = origin }
  }

  // What's left is the listed markers that aren't on the track.
  prove every shift in moved {
    origins.has(shift.id) == @inner_points().all(marker => marker.id != shift.id)
  }

  prove every id, _ in origins {
    origins.get(id) is not none and moved.any(shift => shift.id == id)
  }

  if not origins.is_empty() { fail :unknown_marker }
  points
}

// Refuses new positions for the track's points unless they're legal, and leave each lock in place.
fn Track.check_layout(self, points: [Marker]) fails Refusal {
  proved require points.size == @points.size
  proved require points[0] == @points[0] and points[@gaps.size] == @points[@gaps.size]
  claim succeeds == (chain.is_legal(points, @gaps) and keeps_locks(@points, points))
  claim if fails reason { reason.is_first_fault(@points, points, @gaps) }

  if points.any(point => not @start() <= point.position <= @end()) { fail :outside_track }
  for i, point in @points {
    if point.is_locked and points[i].position != point.position { fail :locked(point.id) }
  }

  for i, limits in @gaps {
    check_gap(points[i].position, points[i + 1].position, limits)
  }
}

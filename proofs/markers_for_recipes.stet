// The terms and lemmas that only recipes.stet and its laws use. They read a track's private fields,
// so they're a part of markers, and can't be in proofs/recipes.stet.
//
// The terms for undoing are named after the call that they're about. `can_…` is what it needs,
// `is_after_…` compares its result with the track that it was given, and `…_would_give` looks ahead
// from that track.
part of markers

// No call reads a track's spacing, so laws use this.
internal spec fn Track.has_spacing(self, spacing: Limits) -> Bool { @spacing == spacing }

// Whether two tracks are the same, apart from how many ids they've given out.
internal spec fn Track.is_same_but_for_used_ids(self, other: Track) -> Bool {
  identical(self, Track { ..other, last_id: @last_id })
}

// Whether these are the name and the limits of the gap that a new marker would split.
internal spec fn Track.is_split_at(self, position: Int, gap: Gap?, limits: Limits) -> Bool {
  at = @gap_at(position)
  limits == @gaps[at] and if gap is some(name) { @gap_index(name) == at } else { @gaps.size == 1 }
}

// Whether `undo_limits` would be accepted: the layout is legal with `moved` put back, once the gap
// has these limits.
internal spec fn Track.can_undo_limits(self, gap: Gap, limits: Limits, moved: [Shift]) -> Bool {
  @drag is none
    and @has_all(moved)
    and keeps_locks(@points, @with_origins(moved))
    and @gap_index(gap) is some(at)
    and chain.is_legal(@with_origins(moved), @gaps.with_item_at(at, limits))
}

// Whether this is what `undo_limits` makes of `edited`: `moved` is put back, and the gap has these
// limits.
internal spec fn Track.is_after_undo_limits(
  self,
  edited: Track,
  gap: Gap,
  limits: Limits,
  moved: [Shift],
) -> Bool {
  @points == edited.with_origins(moved)
    and edited.gap_index(gap) is some(at)
    and @gaps == edited.gaps.with_item_at(at, limits)
    and identical(self, Track { ..edited, points: @points, gaps: @gaps })
}

// Whether this is what `remove(id, joined)` makes of `edited`.
spec fn Track.is_after_remove(self, edited: Track, id: MarkerId, joined: Limits) -> Bool {
  edited.index_of(id) is some(index)
    and @points == edited.points.without(index)
    and @gaps == with_join(edited.gaps, index, joined)
    and identical(self, Track { ..edited, points: @points, gaps: @gaps })
}

// Whether `undo_insert`, which removes a marker and then calls `undo_limits`, would give this track
// the points and the limits of an earlier one.
internal spec fn Track.undo_insert_would_give(
  self,
  earlier: Track,
  id: MarkerId,
  gap: Gap,
  limits: Limits,
  moved: [Shift],
) -> Bool {
  every removed: Track {
    if removed.is_after_remove(self, id, Limits {}) {
      removed.can_undo_limits(gap, limits, moved)
        and removed.with_origins(moved) == earlier.points
        and removed.gap_index(gap) is some(at)
        and removed.gaps.with_item_at(at, limits) == earlier.gaps
    }
  }
}

// Once a new marker is removed again, putting back what its insert reported gives the earlier
// layout.
internal proof fn Track.insertion_leads_back(
  self,
  earlier: Track,
  position: Int,
  insertion: Insertion,
) {
  spec at = earlier.gap_at(position)
  spec added = Marker { id: insertion.id, position: insertion.position, is_locked: false }
  spec others = with_marker(earlier.points, at, added)

  require have_same_markers(others, @points), @points[at + 1] == added
  require insertion.moved == changes(others, @points)

  claim every removed: Track {
    if removed.points == @points.without(at + 1) {
      removed.has_all(insertion.moved) and removed.with_origins(insertion.moved) == earlier.points
    }
  }

  changes_give_origins(others, @points)
}

// The lemmas that help to prove the track's claims.
part of markers

// The markers are in order, so a binary search finds the gap that a position is in.
proof fn Track.finds_gap(self, position: Int, at: Int) {
  require 0 <= at < @gaps.size
  require at == 0 or @points[at].position <= position
  require at == @gaps.size - 1 or position < @points[at + 1].position
  claim at == @gap_at(position)

  prove @inner_points()[..at].count(marker => marker.position <= position) == at
}

// The shifts between two layouts name only markers of those layouts, and each says where its marker
// was. A marker that has none didn't move.
proof fn changes_give_origins(before: [Marker], after: [Marker]) {
  require 2 <= before.size <= after.size
  require every i in 1..before.size - 1 {
    every j in 1..i { before[i].id != before[j].id }
  }

  claim every shift in changes(before, after) {
    any i in 1..before.size - 1 {
      before[i].id == shift.id and before[i].position == shift.from
    }
  }

  claim every i in 1..before.size - 1 {
    (origin_in(changes(before, after), before[i].id) else after[i].position) == before[i].position
  }

  decreases before.size

  if before.size > 2 { changes_give_origins(before[..before.size - 1], after) }
}

// Whether two layouts differ only in their markers' positions.
spec fn have_same_markers(before: [Marker], after: [Marker]) -> Bool {
  before.size == after.size >= 2
    and before[0] == after[0]
    and before[before.size - 1] == after[before.size - 1]
    and every i, point in before {
      after[i].id == point.id and after[i].is_locked == point.is_locked
    }
}

// Putting back the shifts from an earlier layout gives that layout.
internal proof fn Track.changes_lead_back(self, earlier: Track) {
  require have_same_markers(earlier.points, @points)
  claim @has_all(changes(earlier.points, @points))
  claim @with_origins(changes(earlier.points, @points)) == earlier.points

  changes_give_origins(earlier.points, @points)
}

// Whether putting back `moved` would turn this track into an earlier one.
internal spec fn Track.goes_back_to(self, earlier: Track, moved: [Shift]) -> Bool {
  @has_all(moved)
    and @with_origins(moved) == earlier.points
    and have_same_markers(earlier.points, @points)
    and keeps_locks(@points, earlier.points)
    and (@gaps, @spacing, @last_id, @drag)
      == (earlier.gaps, earlier.spacing, earlier.last_id, earlier.drag)
}

// A list that led back to `first` still does, once the shifts of a later move are joined to it.
internal proof fn Track.joined_changes_lead_back(
  self,
  before: Track,
  first: Track,
  moved: [Shift],
) {
  require before.goes_back_to(first, moved), have_same_markers(before.points, @points)
  claim @has_all(moved + changes(before.points, @points))
  claim @with_origins(moved + changes(before.points, @points)) == first.points

  @changes_lead_back(before)
}

// No call reads a track's spacing, so laws use this.
internal spec fn Track.has_spacing(self, spacing: Limits) -> Bool { @spacing == spacing }

// Whether two tracks are the same, apart from how many ids they've given out.
internal spec fn Track.is_same_but_for_used_ids(self, other: Track) -> Bool {
  (@points, @gaps, @spacing, @drag) == (other.points, other.gaps, other.spacing, other.drag)
}

// Whether the layout would be legal with `moved` put back, if a gap had other limits.
internal spec fn Track.fits_once_undone(self, gap: Gap, limits: Limits, moved: [Shift]) -> Bool {
  @drag is none
    and @has_all(moved)
    and keeps_locks(@points, @with_origins(moved))
    and @gap_index(gap) is some(at)
    and chain.is_legal(@with_origins(moved), @gaps.with_item_at(at, limits))
}

// Whether this is `edited` with `moved` put back, and a gap's limits replaced.
internal spec fn Track.is_undone_from(
  self,
  edited: Track,
  gap: Gap,
  limits: Limits,
  moved: [Shift],
) -> Bool {
  @points == edited.with_origins(moved)
    and edited.gap_index(gap) is some(at)
    and @gaps == edited.gaps.with_item_at(at, limits)
    and (@spacing, @last_id, @drag) == (edited.spacing, edited.last_id, edited.drag)
}

// Whether these are the name and the limits of the gap that a new marker would split.
internal spec fn Track.is_split_at(self, position: Int, gap: Gap?, limits: Limits) -> Bool {
  at = @gap_at(position)
  limits == @gaps[at] and if gap is some(name) { @gap_index(name) == at } else { @gaps.size == 1 }
}

// Once a new marker is removed again, putting back what its insert reported gives the earlier
// layout.
internal proof fn Track.insertion_leads_back(
  self,
  earlier: Track,
  position: Int,
  insertion: Insertion,
) {
  spec at = earlier.gap_at(position)
  spec added = Marker { id: insertion.id, position: insertion.position, is_locked: false }
  spec others = with_marker(earlier.points, at, added)

  require have_same_markers(others, @points), @points[at + 1] == added
  require insertion.moved == changes(others, @points)

  claim every removed: Track {
    if removed.points == @points.without(at + 1) {
      removed.has_all(insertion.moved) and removed.with_origins(insertion.moved) == earlier.points
    }
  }

  changes_give_origins(others, @points)
}

// Whether this is `edited` without a marker, and with `joined` as the limits of the gap that's
// left.
internal spec fn Track.is_left_from(self, edited: Track, id: MarkerId, joined: Limits) -> Bool {
  edited.index_of(id) is some(index)
    and @points == edited.points.without(index)
    and @gaps == with_join(edited.gaps, index, joined)
    and (@spacing, @last_id, @drag) == (edited.spacing, edited.last_id, edited.drag)
}

// Whether removing a marker and then undoing `moved` would turn this track into an earlier one.
internal spec fn Track.undoes_to(
  self,
  earlier: Track,
  id: MarkerId,
  gap: Gap,
  limits: Limits,
  moved: [Shift],
) -> Bool {
  every removed: Track {
    if removed.is_left_from(self, id, Limits {}) {
      removed.fits_once_undone(gap, limits, moved)
        and removed.with_origins(moved) == earlier.points
        and removed.gap_index(gap) is some(at)
        and removed.gaps.with_item_at(at, limits) == earlier.gaps
    }
  }
}

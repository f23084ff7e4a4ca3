// The lemmas that help to prove the track's claims, and the laws on `put_back` in proved.stet.
part of markers

// The markers are in order, so a binary search finds the gap that a position is in.
proof fn Track.finds_gap(self, position: Int, at: Int) {
  require 0 <= at < @gaps.size
  require at == 0 or @points[at].position <= position
  require at == @gaps.size - 1 or position < @points[at + 1].position
  claim at == @gap_at(position)

  prove @inner_points()[..at].count(marker => marker.position <= position) == at
}

// The shifts between two layouts name only markers of those layouts, and each says where its marker
// was. A marker that has none didn't move.
proof fn changes_give_origins(before: [Marker], after: [Marker]) {
  require 2 <= before.size <= after.size
  require every i in 1..before.size - 1 {
    every j in 1..i { before[i].id != before[j].id }
  }

  claim every shift in changes(before, after) {
    any i in 1..before.size - 1 {
      before[i].id == shift.id and before[i].position == shift.from
    }
  }

  claim every i in 1..before.size - 1 {
    (origin_in(changes(before, after), before[i].id) else after[i].position) == before[i].position
  }

  decreases before.size

  if before.size > 2 { changes_give_origins(before[..before.size - 1], after) }
}

// Whether two layouts differ only in their markers' positions.
spec fn have_same_markers(before: [Marker], after: [Marker]) -> Bool {
  before.size == after.size >= 2
    and before[0] == after[0]
    and before[before.size - 1] == after[before.size - 1]
    and every i, point in before {
      after[i].id == point.id and after[i].is_locked == point.is_locked
    }
}

// The same, for two tracks. A law can't read their points itself.
internal spec fn Track.has_same_markers(self, earlier: Track) -> Bool {
  have_same_markers(earlier.points, @points)
}

// Putting back the shifts from an earlier layout gives that layout.
internal proof fn Track.changes_lead_back(self, earlier: Track) {
  require @has_same_markers(earlier)
  claim @has_all(changes(earlier.points, @points))
  claim @with_origins(changes(earlier.points, @points)) == earlier.points

  changes_give_origins(earlier.points, @points)
}

// Whether `put_back(moved)` would turn this track into an earlier one.
internal spec fn Track.put_back_would_give(self, earlier: Track, moved: [Shift]) -> Bool {
  @has_all(moved)
    and @with_origins(moved) == earlier.points
    and @has_same_markers(earlier)
    and keeps_locks(@points, earlier.points)
    and identical(self, Track { ..earlier, points: @points })
}

// A list that led back to `first` still does, once the shifts of a later move are joined to it.
internal proof fn Track.joined_changes_lead_back(
  self,
  before: Track,
  first: Track,
  moved: [Shift],
) {
  require before.put_back_would_give(first, moved), @has_same_markers(before)
  claim @has_all(moved + changes(before.points, @points))
  claim @with_origins(moved + changes(before.points, @points)) == first.points

  @changes_lead_back(before)
}

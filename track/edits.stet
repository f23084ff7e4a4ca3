// Inserting, removing and locking markers, and setting limits. An edit that makes room follows the
// plain one that it's like, and the helpers come last.
part of markers

// Adds an unlocked marker, after any that are already at that position. It moves no others.
//
// `before` and `after` are the limits of the gaps on each side of it. By default they're those of
// the gap that it splits, except that a boundary's limits stay at the boundary, and the other half
// gets the track's spacing.
export fn Track.insert(
  edit self,
  position: Int,
  before: Limits? = none,
  after: Limits? = none,
) -> MarkerId fails Refusal {
  // The track as it would be with the marker. Its id has no bearing on whether that's legal.
  spec at = (old self).gap_at(position)
  spec added = Marker { id: boundary_id, position, is_locked: false }
  spec points = with_marker(old @points, at, added)
  spec gaps = with_split(old @gaps, at, (old self).halves(at, before, after))

  claim succeeds == (old @drag is none and chain.is_legal(points, gaps))
  claim if fails reason {
    if old @drag is not none {
      reason == :drag_in_progress
    } else if not @start() <= position <= @end() {
      reason == :outside_track
    } else {
      reason.is_first_misfit(points, gaps)
    }
  }

  claim if fails { identical(self, old self) }
  claim if succeeds {
    @points == with_marker(old @points, at, Marker { ..added, id: result }) and @gaps == gaps
  }

  claim @spacing == old @spacing and @drag == old @drag
  claim if succeeds { @last_id == old @last_id + 1 }

  @refuse_during_drag()
  plan = @plan_split(position, before, after)
  check_gap(@points[plan.at].position, position, plan.before)
  check_gap(position, @points[plan.at + 1].position, plan.after)

  id = issue_id(edit @last_id)
  plan.apply(edit @points, edit @gaps, id)
  id
}

// Like `insert`, with the same place in the order and the same limits, but it pushes or pulls other
// markers as far as it must. The new one lands as near to `position` as any legal layout allows.
export fn Track.insert_making_room(
  edit self,
  position: Int,
  before: Limits? = none,
  after: Limits? = none,
) -> Insertion fails Refusal {
  // The track as a plain insert would leave it, which may not be legal.
  spec at = (old self).gap_at(position)
  spec added = Marker { id: MarkerId(old @last_id + 1), position, is_locked: false }
  spec crowded = with_marker(old @points, at, added)
  spec split_gaps = with_split(old @gaps, at, (old self).halves(at, before, after))

  claim if old @drag is not none {
    fails :drag_in_progress
  } else if not @start() <= position <= @end() {
    fails :outside_track
  } else if fails reason {
    chain.has_no_layout(crowded, split_gaps, at + 1)
      and reason.blames(crowded, split_gaps, at, at + 2)
  }

  claim if fails { identical(self, old self) }
  claim if succeeds {
    result.id == added.id
      and @gaps == split_gaps
      and chain.is_best_move(crowded, @points, @gaps, at + 1, position)
  }

  // It's reported as a move would be, but for the new marker's own shift.
  claim if succeeds {
    Insertion { position: landed, moved, stopped_by, .. } = result
    others = with_marker(old @points, at, Marker { ..added, position: landed })
    Outcome { position: landed, moved, stopped_by }.reports(
      others,
      @points,
      @gaps,
      at + 1,
      position,
    )
  }

  claim @spacing == old @spacing and @drag == old @drag
  claim if succeeds { @last_id == old @last_id + 1 }

  @refuse_during_drag()
  plan = @plan_split(position, before, after)
  index = plan.at + 1

  // This works on copies, so that a refusal changes nothing.
  var points = copy @points, gaps = copy @gaps, last_id = @last_id
  id = issue_id(edit last_id)
  plan.apply(edit points, edit gaps, id)
  prove points == crowded and gaps == split_gaps
  solution = chain.make_room(points, gaps, index, index - 1, index + 1) catch reason {
    fail refusal_for(reason, points)
  }

  // The new marker was never at the asked position, so it doesn't count as having moved from there.
  points[index].position = solution.points[index].position
  Outcome { position: landed, moved, stopped_by } = adopt(edit points, solution, index)
  @points = points
  @gaps = gaps
  @last_id = last_id
  Insertion { id, position: landed, moved, stopped_by }
}

// Removes a marker, even a locked one. It moves no others, and its id is never used again.
//
// `joined` is the limits of the gap that replaces the two beside it. By default they're those of
// the one that touches a boundary, or else of the one before it. An emptied track has none.
export fn Track.remove(edit self, id: MarkerId, joined: Limits? = none) fails Refusal {
  claim succeeds
    == (old @drag is none
      and (old self).index_of(id) is some(index)
      and chain.is_legal((old @points).without(index), with_join(old @gaps, index, joined)))
  claim if fails reason {
    if old @drag is none and (old self).index_of(id) is some(index) {
      reason.is_first_misfit((old @points).without(index), with_join(old @gaps, index, joined))
    } else {
      reason == (old self).busy_or_unknown()
    }
  }

  claim if fails { identical(self, old self) }
  claim if succeeds {
    (old self).index_of(id) is some(index)
      and @points == (old @points).without(index)
      and @gaps == with_join(old @gaps, index, joined)
  }

  claim identical(self, Track { ..old self, points: @points, gaps: @gaps })
  claim if succeeds { @has_retired(id) }

  @refuse_during_drag()
  index = @index_of(id) else fail :unknown_marker
  limits = joined else @joined_limits(index)
  check_gap(@points[index - 1].position, @points[index + 1].position, limits)

  _ = @points.remove(index)
  _ = @gaps.remove(index)
  @gaps[index - 1] = limits
}

// Replaces a gap's limits. It moves no markers, so the gap has to be within the new ones already.
export fn Track.set_limits(edit self, gap: Gap, limits: Limits) fails Refusal {
  claim succeeds
    == (old @drag is none
      and (old self).gap_index(gap) is some(at)
      and chain.is_legal(old @points, (old @gaps).with_item_at(at, limits)))
  claim if fails reason {
    if old @drag is none and (old self).gap_index(gap) is some(at) {
      reason.is_first_misfit(old @points, (old @gaps).with_item_at(at, limits))
    } else {
      reason == (old self).busy_or_unknown()
    }
  }

  claim if fails { identical(self, old self) } else { @limits(gap) == limits }
  claim identical(self, Track { ..old self, gaps: @gaps })
  claim if succeeds {
    (old self).gap_index(gap) is some(at) and @gaps == (old @gaps).with_item_at(at, limits)
  }

  @refuse_during_drag()
  at = @gap_index(gap) else fail :unknown_marker
  check_gap(@points[at].position, @points[at + 1].position, limits)
  @gaps[at] = limits
}

// Like `set_limits`, but pushes or pulls markers as far as it must for the gap to fit. The marker
// that names the gap stays still if it can, and otherwise moves the least that it can. The outcome
// is that marker's, and `stopped_by` is what would stop it from going back.
export fn Track.set_limits_making_room(edit self, gap: Gap, limits: Limits) -> Outcome
    fails Refusal {
  claim if old @drag is none
      and (old self).gap_index(gap) is some(at)
      and (old self).index_of(gap.marker()) is some(index) {
    gaps = (old @gaps).with_item_at(at, limits)
    home = (old @points)[index].position
    if succeeds {
      @gaps == gaps
        and chain.is_best_move(old @points, @points, @gaps, index, home)
        and result.reports(old @points, @points, @gaps, index, home)
    } else {
      fails reason
        and chain.has_no_layout(old @points, gaps, index)
        and reason.blames(old @points, gaps, at, at + 1)
    }
  } else {
    fails reason and reason == (old self).busy_or_unknown()
  }

  claim if fails { identical(self, old self) }
  claim identical(self, Track { ..old self, points: @points, gaps: @gaps })

  @refuse_during_drag()
  index = @index_of(gap.marker()) else fail :unknown_marker
  at = gap.beside(index)
  var gaps = copy @gaps
  gaps[at] = limits
  solution = chain.make_room(@points, gaps, index, at, at + 1) catch reason {
    fail refusal_for(reason, @points)
  }

  outcome = adopt(edit @points, solution, index)
  @gaps = gaps
  outcome
}

// Holds a marker where it is, until it's unlocked.
export fn Track.lock(edit self, id: MarkerId) fails Refusal {
  claim fails == ((old self).get(id) is none or old @drag is not none)
  claim if fails reason { reason == (old self).busy_or_unknown() }
  claim if fails { identical(self, old self) } else { @get(id)?.is_locked == true }
  claim if succeeds { @markers() == with_lock((old self).markers(), id, true) }
  claim identical(self, Track { ..old self, points: @points })

  @set_locked(id, true)
}

export fn Track.unlock(edit self, id: MarkerId) fails Refusal {
  claim fails == ((old self).get(id) is none or old @drag is not none)
  claim if fails reason { reason == (old self).busy_or_unknown() }
  claim if fails { identical(self, old self) } else { @get(id)?.is_locked == false }
  claim if succeeds { @markers() == with_lock((old self).markers(), id, false) }
  claim identical(self, Track { ..old self, points: @points })

  @set_locked(id, false)
}

// How a new marker at `position` splits the gap `at`, and the limits of the two halves.
type SplitPlan { at: Int, position: Int, before: Limits, after: Limits }

fn Track.plan_split(self, position: Int, before: Limits?, after: Limits?) -> SplitPlan
    fails Refusal {
  claim never allocates
  claim if @start() <= position <= @end() { succeeds } else { fails :outside_track }
  claim if succeeds { 0 <= result.at < @gaps.size and result.position == position }
  claim if succeeds {
    result.at == @gap_at(position)
      and (result.before, result.after) == @halves(result.at, before, after)
  }

  if not @start() <= position <= @end() { fail :outside_track }
  at = @inner_points().partition_point(marker => marker.position <= position)
  proof @finds_gap(position, at)
  is_first = at == 0
  is_last = at == @gaps.size - 1
  SplitPlan {
    at,
    position,
    before: before else if is_last and not is_first { @spacing } else { @gaps[at] },
    after: after else if is_first and not is_last { @spacing } else { @gaps[at] },
  }
}

// Adds the marker and splits its gap, whether or not the halves fit. It's inline so that sharing it
// costs an insert no extra call.
inline fn SplitPlan.apply(self, edit points: List<Marker>, edit gaps: List<Limits>, id: MarkerId) {
  proved require 0 <= @at < gaps.size and points.size == gaps.size + 1

  points.insert(@at + 1, Marker { id, position: @position, is_locked: false })
  gaps[@at] = @before
  gaps.insert(@at + 1, @after)
}

fn issue_id(edit last_id: Size) -> MarkerId {
  last_id = Size.of(last_id + 1) else out_of_ids(last_id)
  MarkerId(last_id)
}

// This is the package's only panic.
internal fn out_of_ids(inserts: Size) -> never {
  proved require inserts == 1 << 56

  panic("the track has run out of ids, after {inserts} inserts")
}

// The limits that are left by default when the point at `index` is removed.
fn Track.joined_limits(self, index: Int) -> Limits {
  proved require 0 < index < @gaps.size
  claim never allocates

  if @inner_points().size == 1 { return Limits {} }
  if index == @inner_points().size { @gaps[index] } else { @gaps[index - 1] }
}

// Tells why there's no room in the caller's terms, with locks and boundaries in place of indexes.
fn refusal_for(reason: chain.NoRoom, points: [Marker]) -> Refusal {
  proved require 0 <= reason.locks.left <= reason.locks.right < points.size

  before = stop_at(points, reason.locks.left)
  after = stop_at(points, reason.locks.right)
  if reason.are_too_close { :too_close(before, after) } else { :too_far_apart(before, after) }
}

fn Track.set_locked(edit self, id: MarkerId, is_locked: Bool) fails Refusal {
  @refuse_during_drag()
  index = @index_of(id) else fail :unknown_marker
  @points[index].is_locked = is_locked
}

// Laws of the package, in the terms that a user of the package sees. This file is only
// here for its proofs, and can't be imported.
//
// A law that compares the results of several calls returns whether it held. That's a plain Bool
// where it can be, since code can run that. It's a `ProofOnly<Bool>` only where the comparison
// needs `every` or a spec function, which code can't use.
import ./markers { Boundary, Gap, Limits, MarkerId, Refusal, Shift, Track }
import ./recipes

// On any track, each gap that a user can see is within the limits that they can see.
pub proof fn gaps_are_within_limits(track: Track) {
  spec edges = [track.start()] + track.markers().map(marker => marker.position) + [track.end()]

  claim track.all_limits().size == track.markers().size + 1
  claim every i, limits in track.all_limits() {
    width = edges[i + 1] - edges[i]
    limits.min <= width <= (limits.max else width)
  }
}

// On any track, no marker has passed another or left the track.
pub proof fn markers_are_in_order(track: Track, i: Int, j: Int) {
  require 0 <= i <= j < track.markers().size
  claim track.start() <= track.markers()[i].position <= track.markers()[j].position <= track.end()
}

// Whether no gesture is under way.
spec fn is_idle(track: Track) -> Bool {
  track.dragged() is none and track.dragged_boundary() is none
}

// Dragging away and back within one gesture restores every marker exactly, wherever the pointer
// went in between.
pub fn drag_away_and_back(edit track: Track, id: MarkerId, targets: [Int]) {
  claim if is_idle(old track) { succeeds }
  claim identical(track, old track)

  home = track.get(id)?.position else return
  track.begin_drag(id)
  for target in targets { _ = track.drag_to(target) }
  _ = track.drag_to(home)
  _ = track.end_drag()
}

// Canceling a gesture leaves no trace of it, wherever the pointer went.
pub fn drag_and_cancel(edit track: Track, id: MarkerId, targets: [Int]) {
  claim succeeds == (is_idle(old track) and (old track).get(id) is not none)
  claim identical(track, old track)

  track.begin_drag(id)
  for target in targets { _ = track.drag_to(target) }
  _ = track.cancel_drag()
}

// A gesture ends as one move to its last target would, wherever the pointer went before that.
pub fn drag_ends_as_move_does(track: Track, id: MarkerId, targets: [Int], last: Int) -> Bool {
  claim if is_idle(track) and track.get(id) is not none { succeeds and result }

  var dragged = copy track, moved = copy track
  dragged.begin_drag(id)
  for target in targets { _ = dragged.drag_to(target) }
  _ = dragged.drag_to(last)
  _ = dragged.end_drag()
  _ = moved.move_to(id, last)
  dragged == moved
}

// The same three laws hold when the gesture holds a boundary.
pub fn drag_boundary_away_and_back(edit track: Track, boundary: Boundary, targets: [Int]) {
  claim succeeds == is_idle(old track)
  claim identical(track, old track)

  home = if boundary == :start { track.start() } else { track.end() }
  track.begin_boundary_drag(boundary)
  for target in targets { _ = track.drag_to(target) }
  _ = track.drag_to(home)
  _ = track.end_drag()
}

pub fn drag_boundary_and_cancel(edit track: Track, boundary: Boundary, targets: [Int]) {
  claim succeeds == is_idle(old track)
  claim identical(track, old track)

  track.begin_boundary_drag(boundary)
  for target in targets { _ = track.drag_to(target) }
  _ = track.cancel_drag()
}

pub fn boundary_drag_ends_as_move_does(
  track: Track,
  boundary: Boundary,
  targets: [Int],
  last: Int,
) -> Bool {
  claim if is_idle(track) { succeeds and result }

  var dragged = copy track, moved = copy track
  dragged.begin_boundary_drag(boundary)
  for target in targets { _ = dragged.drag_to(target) }
  _ = dragged.drag_to(last)
  _ = dragged.end_drag()
  _ = moved.move_boundary(boundary, last)
  dragged == moved
}

// Where a plain insert is accepted, making room leaves the track just the same.
pub fn room_is_not_made_for_a_marker_that_fits(
  track: Track,
  position: Int,
  before: Limits?,
  after: Limits?,
) -> Bool {
  claim succeeds and result

  var plain = copy track, roomy = copy track
  id = plain.insert(position, before, after) catch _ { return true }
  roomy.insert_making_room(position, before, after).id == id and roomy == plain
}

// The same goes for a plain change of limits.
pub fn room_is_not_made_for_limits_that_fit(track: Track, gap: Gap, limits: Limits) -> Bool {
  claim succeeds and result

  var plain = copy track, roomy = copy track
  plain.set_limits(gap, limits) catch _ { return true }
  _ = roomy.set_limits_making_room(gap, limits)
  roomy == plain
}

// After making room, a move toward the marker's place is stopped by just what the result named.
pub fn insert_names_what_stops_a_move(
  edit track: Track,
  position: Int,
  before: Limits?,
  after: Limits?,
) -> Bool {
  claim succeeds and result

  added = track.insert_making_room(position, before, after) catch _ { return true }
  track.move_to(added.id, position).stopped_by == added.stopped_by
}

pub fn new_limits_name_what_stops_a_move(edit track: Track, gap: Gap, limits: Limits) -> Bool {
  claim succeeds and result

  :before(id) | :after(id) = gap
  home = track.get(id)?.position else return true
  outcome = track.set_limits_making_room(gap, limits) catch _ { return true }
  track.move_to(id, home).stopped_by == outcome.stopped_by
}

// Putting back what a move reported restores the track exactly, and putting back that result leaves
// it exactly as the move did.
pub fn undo_and_redo_a_move(track: Track, id: MarkerId, target: Int) -> Bool {
  claim if is_idle(track) and track.get(id) is not none { succeeds and result }

  var edited = copy track
  moved = edited.move_to(id, target).moved
  undoes_and_redoes(track, edited, moved)
}

// The same goes for a whole gesture, wherever the pointer went.
pub fn undo_and_redo_a_drag(track: Track, id: MarkerId, targets: [Int]) -> Bool {
  claim if is_idle(track) and track.get(id) is not none { succeeds and result }

  var edited = copy track
  edited.begin_drag(id)
  for target in targets { _ = edited.drag_to(target) }
  moved = edited.end_drag()
  undoes_and_redoes(track, edited, moved)
}

// Whether putting back `moved` turns `after` into `before`, and putting back that result turns it
// into `after` again.
fn undoes_and_redoes(before: Track, after: Track, moved: [Shift]) -> Bool {
  proved require after.has_same_markers(before)

  var edited = copy after
  proof edited.changes_lead_back(before)
  undone = edited.put_back(moved)
  if edited != before { return false }
  proof edited.changes_lead_back(after)
  _ = edited.put_back(undone)
  edited == after
}

// Whatever list was put back, putting back the result is accepted, and restores the track exactly.
pub fn redo_any_put_back(track: Track, moved: [Shift]) -> Bool {
  claim succeeds and result

  var edited = copy track
  undone = edited.put_back(moved) catch _ { return true }
  proof edited.changes_lead_back(track)
  _ = edited.put_back(undone)
  edited == track
}

// The lists from any number of moves, joined oldest first, undo them all.
pub fn undo_many_moves(track: Track, moves: [(MarkerId, Int)]) -> Bool {
  claim if is_idle(track) { succeeds and result }

  var edited = copy track, history = List<Shift>()
  for (id, target) in moves {
    invariant edited.put_back_would_give(track, history)

    spec before = edited
    outcome = edited.move_to(id, target) catch _ { continue }
    proof edited.joined_changes_lead_back(before, track, history)
    history.extend(outcome.moved)
  }

  _ = edited.put_back(history)
  edited == track
}

// Rebuilding any track by README.md's steps is never refused, and gives one that differs only in
// its ids. Each saved id leads to the marker in the same place in the order.
pub fn rebuild_a_saved_track(track: Track, spacing: Limits) -> ProofOnly<Bool> {
  proved require track.has_spacing(spacing)
  claim succeeds and result

  (rebuilt, new_ids) = recipes.rebuild(recipes.save(track, spacing))
  was = track.markers()
  now = rebuilt.markers()
  proof_only(
    is_idle(rebuilt)
      and (rebuilt.start(), rebuilt.end()) == (track.start(), track.end())
      and rebuilt.has_spacing(spacing)
      and rebuilt.all_limits() == track.all_limits()
      and now.size == was.size
      and every i in 0..was.size {
        (now[i].position, now[i].is_locked) == (was[i].position, was[i].is_locked)
          and new_ids.get(was[i].id) == now[i].id
      },
  )
}

// A list is dropped exactly if it names a marker that wasn't saved. Otherwise each of its entries
// comes to name the marker in the same place in the order, and is unchanged apart from that.
pub fn carry_over_a_saved_list(track: Track, spacing: Limits, moved: [Shift]) -> ProofOnly<Bool> {
  claim succeeds and result

  (rebuilt, new_ids) = recipes.rebuild(recipes.save(track, spacing))
  was = track.markers()
  now = rebuilt.markers()
  carried = recipes.carry_over(moved, new_ids)
    else return proof_only(moved.any(shift => was.all(marker => marker.id != shift.id)))

  proof_only(
    carried.size == moved.size and every k in 0..moved.size {
      any i, marker in was {
        marker.id == moved[k].id and carried[k] == Shift { ..moved[k], id: now[i].id }
      }
    },
  )
}

// Undoing new limits that made room by README.md's steps is never refused, and restores the track
// exactly.
pub fn undo_limits_that_made_room(track: Track, gap: Gap, limits: Limits) -> Bool {
  claim succeeds and result

  var edited = copy track
  old_limits = edited.limits(gap) else return true
  outcome = edited.set_limits_making_room(gap, limits) catch _ { return true }
  proof edited.changes_lead_back(track)
  recipes.undo_limits(edit edited, gap, old_limits, outcome.moved)
  edited == track
}

// The same goes for an insert that made room, except that the new marker's id stays used up.
pub fn undo_an_insert_that_made_room(
  track: Track,
  position: Int,
  before: Limits?,
  after: Limits?,
) -> ProofOnly<Bool> {
  claim succeeds and result

  var edited = copy track
  split = recipes.note_split(edited, position)
  insertion = edited.insert_making_room(position, before, after) catch _ { return proof_only(true) }
  proof edited.insertion_leads_back(track, position, insertion)
  prove if split.gap is some(gap) {
    edited.undo_insert_would_give(track, insertion.id, gap, split.limits, insertion.moved)
  }

  recipes.undo_insert(edit edited, split, insertion)

  // The markers are the hard part, and without this step the law needs a much longer search.
  prove edited.markers() == track.markers()
  proof_only(edited.is_same_but_for_used_ids(track))
}

// One case for each call that the package exports, with any arguments.
pub type Call =
  | new(Int, Int, Limits)
  | insert(Int, Limits?, Limits?)
  | insert_making_room(Int, Limits?, Limits?)
  | remove(MarkerId, Limits?)
  | set_limits(Gap, Limits)
  | set_limits_making_room(Gap, Limits)
  | lock(MarkerId)
  | unlock(MarkerId)
  | move_to(MarkerId, Int)
  | move_boundary(Boundary, Int)
  | begin_drag(MarkerId)
  | begin_boundary_drag(Boundary)
  | drag_to(Int)
  | end_drag
  | cancel_drag
  | put_back(List<Shift>)
  | get(MarkerId)
  | limits(Gap)
  | read_all
  | check_limits(Int, Int?)
  | explain(Refusal)

// Every call is answered or refused. The other claims say nothing about a call that panics. This
// one is made from outside, so that a `require` on an export can't narrow it.
pub fn no_call_panics(edit track: Track, call: Call) {
  claim never panics except [markers.out_of_ids]

  match call {
    :new(start, end, spacing) => _ = Track.new(start, end, spacing)
    :insert(position, before, after) => _ = track.insert(position, before, after)
    :insert_making_room(position, before, after) =>
      _ = track.insert_making_room(position, before, after)
    :remove(id, joined) => track.remove(id, joined)
    :set_limits(gap, limits) => track.set_limits(gap, limits)
    :set_limits_making_room(gap, limits) => _ = track.set_limits_making_room(gap, limits)
    :lock(id) => track.lock(id)
    :unlock(id) => track.unlock(id)
    :move_to(id, target) => _ = track.move_to(id, target)
    :move_boundary(boundary, target) => _ = track.move_boundary(boundary, target)
    :begin_drag(id) => track.begin_drag(id)
    :begin_boundary_drag(boundary) => track.begin_boundary_drag(boundary)
    :drag_to(target) => _ = track.drag_to(target)
    :end_drag => _ = track.end_drag()
    :cancel_drag => _ = track.cancel_drag()
    :put_back(moved) => _ = track.put_back(moved)
    :get(id) => _ = track.get(id)
    :limits(gap) => _ = track.limits(gap)
    :read_all => {
      _ = (track.start(), track.end(), track.markers(), track.all_limits())
      _ = (track.dragged(), track.dragged_boundary())
    }
    :check_limits(min, max) => _ = Limits.checked(min, max)
    :explain(refusal) => _ = "{refusal}"
  }
}

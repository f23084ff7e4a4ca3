// Ordered markers on a line with minimum and maximum gaps, where moving one pushes or pulls the
// others only as far as it must.

pub module

// This file has the types, the rules that every call keeps, and the calls that make or read a
// track. The calls that change one are in the first three of these parts.
part track/edits, track/moves, track/put_back, track/helpers, track/terms
part proofs/markers, proofs/markers_for_recipes

must only panic explicitly
must terminate

import ./chain
import ./limits as gap_limits

pub type Limits = gap_limits.Limits
pub type Marker = chain.Marker
pub type MarkerId = chain.MarkerId

// The gap on one side of a marker. It reaches to the next marker, or else to the boundary.
pub type Gap = before(MarkerId) | after(MarkerId)

// One of a track's two ends.
pub type Boundary = start | end

// A marker's change of position.
pub data Shift { id: MarkerId, from: Int, to: Int }

// What kept a move from its target: a locked marker, which may be the one asked for, or a boundary.
pub type Stop = lock(MarkerId) | start | end

// What a move did.
pub data Outcome {
  // Where the marker or boundary is now.
  position: Int,
  // Every marker whose position changed, in order from the start.
  moved: List<Shift>,
  // This is none if the marker or boundary reached its target.
  stopped_by: Stop?,
}

// What an insert that made room did.
pub data Insertion {
  id: MarkerId,
  // Where the new marker landed.
  position: Int,
  // Every other marker whose position changed, in order from the start.
  moved: List<Shift>,
  // What would stop a move to the asked position. This is none if the marker landed there.
  stopped_by: Stop?,
}

// Why a request was refused. A refused request changes nothing.
pub type Refusal =
  | end_before_start
  | outside_track
  | unknown_marker
  | too_narrow(Limits)
  | too_wide(Limits)
  | drag_in_progress
  | no_drag
  // No room can be made. These hold the nearest lock or boundary before the gap, and after it.
  | too_close(Stop, Stop)
  | too_far_apart(Stop, Stop)
  // Putting back would move this marker, which is locked.
  | locked(MarkerId)

Refusal is Shown {
  fn text(self) -> Text {
    match self {
      :end_before_start => "the track would end before it starts"
      :outside_track => "the position is outside the track"
      :unknown_marker => "the marker isn't on the track"
      :too_narrow(limits) => "a gap would be narrower than its minimum of {limits.min}"
      :too_wide(limits) => "a gap would be wider than its maximum of {limits.widest()}"
      :drag_in_progress => "a marker or boundary is being dragged"
      :no_drag => "no marker is being dragged"
      :too_close(_, _) => "the locks or boundaries on each side of the gap are too close together"
      :too_far_apart(_, _) => "the locks or boundaries on each side of the gap are too far apart"
      :locked(_) => "a locked marker would have to move"
    }
  }
}

// No marker has this id, since theirs start at 1.
const boundary_id = MarkerId(0)

// A gesture that's under way: which point is held, and where every point was when it began.
type Drag { index: Int, origin: List<Marker> }

// A line with two boundaries, and the markers between them.
pub type Track {
  // The start, the markers in order, and then the end. The boundaries are kept as locked markers
  // with `boundary_id`. A place in this list is called `index`.
  points: List<Marker>,
  // The limits of each gap. A place in this list is called `at`, and that gap lies between
  // `points[at]` and `points[at + 1]`. So the end is `points[gaps.size]`.
  gaps: List<Limits>,
  // The limits that a gap between two markers starts with.
  spacing: Limits,
  // The newest id that's been given out, or 0 if none has.
  last_id: Size,
  // This is none between gestures.
  drag: Drag? = none,
}
  claim chain.is_legal(@points, @gaps)
  claim if @drag is some(drag) {
    0 <= drag.index <= @gaps.size
      and chain.is_legal(drag.origin, @gaps)
      and chain.is_rearrangement(drag.origin, @points, @gaps, drag.index)
  }

  // No two markers share an id.
  claim every point in @points { Int(point.id) <= @last_id }
  claim every i in 1..@gaps.size {
    every j in 1..i { @points[i].id != @points[j].id }
  }

  // Once a marker has been removed, no call brings its id back.
  claim every pub method {
    every id: MarkerId {
      if (old self).has_retired(id) { @has_retired(id) }
    }
  }

  // No call moves a locked marker.
  claim every pub method {
    every was in (old self).markers() {
      every now in @markers() {
        if was.is_locked and now.id == was.id { now.position == was.position }
      }
    }
  }

  // A boundary only moves when it's asked to, or while it's held.
  claim every pub method except [move_boundary] {
    (@start() == (old self).start() or (old self).dragged_boundary() == :start)
      and (@end() == (old self).end() or (old self).dragged_boundary() == :end)
  }

// Makes an empty track from `start` to `end`, inclusive. `spacing` gives the limits that gaps
// between markers start with.
export fn Track.new(start: Int, end: Int, spacing: Limits = Limits {}) -> Track fails Refusal {
  claim if end < start { fails :end_before_start } else { succeeds }
  claim if succeeds { result.start() == start and result.end() == end }
  claim if succeeds {
    result.markers().is_empty() and result.all_limits() == [Limits {}]
  }

  claim if succeeds {
    result.spacing == spacing and result.last_id == 0 and result.drag is none
  }

  if end < start { fail :end_before_start }
  Track { points: [boundary_at(start), boundary_at(end)], gaps: [Limits {}], spacing, last_id: 0 }
}

export fn Track.start(self) -> Int { @points[0].position }
export fn Track.end(self) -> Int { @points[@gaps.size].position }

// The markers, in order from the start. The list is a copy, so no later call changes it.
export fn Track.markers(self) -> List<Marker> { copy @inner_points() }

// The limits of every gap, in order from the start. The first and last gaps touch the boundaries,
// so there's one more gap than there are markers. The list is a copy, so no later call changes it.
export fn Track.all_limits(self) -> List<Limits> { copy @gaps }

// Returns none if the marker isn't on the track.
export fn Track.get(self, id: MarkerId) -> Marker? {
  claim result == @markers().first_where(marker => marker.id == id)

  @points[try @index_of(id)]
}

// Returns none if the gap's marker isn't on the track.
export fn Track.limits(self, gap: Gap) -> Limits? {
  claim if @gap_index(gap) is some(at) { result == @all_limits()[at] } else { result is none }

  @gaps[try @gap_index(gap)]
}

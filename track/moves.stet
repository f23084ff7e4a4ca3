// Moving a marker or a boundary, in one step or in a gesture.
part of markers

// Moves a marker as near to `target` as it can legally get, and pushes or pulls the others only as
// far as it must. Any target will do, even one that's off the track.
export fn Track.move_to(edit self, id: MarkerId, target: Int) -> Outcome fails Refusal {
  claim fails == ((old self).get(id) is none or old @drag is not none)
  claim if fails reason { reason == (old self).busy_or_unknown() }
  claim if fails { identical(self, old self) }
  claim identical(self, Track { ..old self, points: @points })
  claim if succeeds and (old self).index_of(id) is some(index) {
    chain.is_best_move(old @points, @points, @gaps, index, target)
      and result.reports(old @points, @points, @gaps, index, target)
  }

  @refuse_during_drag()
  @move_point(@index_of(id) else fail :unknown_marker, target)
}

// Moves a boundary, inward or outward, as near to `target` as it can legally get. It pushes or
// pulls markers only as far as it must. The other boundary stays, and the two may meet.
export fn Track.move_boundary(edit self, boundary: Boundary, target: Int) -> Outcome fails Refusal {
  spec index = (old self).boundary_index(boundary)

  claim if old @drag is none { succeeds } else { fails :drag_in_progress }
  claim if fails { identical(self, old self) }
  claim identical(self, Track { ..old self, points: @points })
  claim if succeeds {
    chain.is_best_move(old @points, @points, @gaps, index, target)
      and result.reports(old @points, @points, @gaps, index, target)
  }

  claim if succeeds {
    match boundary {
      :start => @start() == result.position and @end() == (old self).end()
      :end => @end() == result.position and @start() == (old self).start()
    }
  }

  @refuse_during_drag()
  @move_point(@boundary_index(boundary), target)
}

// Begins a gesture. Until `end_drag` or `cancel_drag`, only `drag_to` can change the track.
export fn Track.begin_drag(edit self, id: MarkerId) fails Refusal {
  claim fails == ((old self).get(id) is none or old @drag is not none)
  claim if fails reason { reason == (old self).busy_or_unknown() }
  claim if fails { identical(self, old self) }
  claim if succeeds {
    @dragged() == id and @drag is some(drag) and drag.origin == @points
  }

  claim identical(self, Track { ..old self, drag: @drag })

  @refuse_during_drag()
  index = @index_of(id) else fail :unknown_marker
  @drag = Drag { index, origin: @points }
}

// Like `begin_drag`, but the gesture holds a boundary.
export fn Track.begin_boundary_drag(edit self, boundary: Boundary) fails Refusal {
  claim if old @drag is none { succeeds } else { fails :drag_in_progress }
  claim if fails { identical(self, old self) }
  claim if succeeds {
    @dragged_boundary() == boundary and @drag is some(drag) and drag.origin == @points
  }

  claim identical(self, Track { ..old self, drag: @drag })

  @refuse_during_drag()
  @drag = Drag { index: @boundary_index(boundary), origin: @points }
}

// Like `move_to` or `move_boundary`, but worked out from where everything was when the gesture
// began, so that markers that were carried along go back as the pointer does. `moved` is what
// changed in this call.
export fn Track.drag_to(edit self, target: Int) -> Outcome fails Refusal {
  claim if old @drag is none { fails :no_drag } else { succeeds }
  claim if fails { identical(self, old self) }
  claim identical(self, Track { ..old self, points: @points })
  claim if succeeds and @drag is some(drag) {
    chain.is_best_move(drag.origin, @points, @gaps, drag.index, target)
      and result.reports(old @points, @points, @gaps, drag.index, target)
  }

  drag = @drag else fail :no_drag
  solution = chain.solve(drag.origin, @gaps, drag.index, target)
  adopt(edit @points, solution, drag.index)
}

// Ends the gesture and leaves everything where it is. Returns the markers that the gesture moved.
export fn Track.end_drag(edit self) -> List<Shift> fails Refusal {
  claim if old @drag is none { fails :no_drag } else { succeeds }
  claim identical(self, Track { ..old self, drag: none })
  claim if succeeds and old @drag is some(drag) { result == changes(drag.origin, @points) }

  drag = @drag.take() else fail :no_drag
  shifts(drag.origin, @points)
}

// Ends the gesture and puts everything back where it began. Returns the markers that went back.
export fn Track.cancel_drag(edit self) -> List<Shift> fails Refusal {
  claim if old @drag is none { fails :no_drag } else { succeeds }
  claim if fails { identical(self, old self) }
  claim identical(self, Track { ..old self, points: @points, drag: none })
  claim if succeeds and old @drag is some(drag) {
    @points == drag.origin and result == changes(old @points, @points)
  }

  drag = @drag.take() else fail :no_drag
  moved = shifts(@points, drag.origin)
  @points = take drag.origin
  moved
}

// The marker that's being dragged, if there is one.
export fn Track.dragged(self) -> MarkerId? {
  claim if @drag is some(drag) and 0 < drag.index < @gaps.size {
    result == drag.origin[drag.index].id
  } else {
    result is none
  }

  if @dragged_boundary() is not none { return none }
  @points[try @drag?.index].id
}

// The boundary that's being dragged, if there is one.
export fn Track.dragged_boundary(self) -> Boundary? {
  claim (result == :start) == (@drag?.index == 0)
  claim (result == :end) == (@drag?.index == @gaps.size)

  index = try @drag?.index
  if index == 0 { :start } else if index == @gaps.size { :end } else { none }
}

fn Track.move_point(edit self, index: Int, target: Int) -> Outcome {
  proved require @drag is none and 0 <= index < @points.size

  solution = chain.solve(@points, @gaps, index, target)
  adopt(edit @points, solution, index)
}

// A slow, plain model of a track, which works out each move by trying every layout. It shares only
// types with the package, and has to stay that way, so that one slip can't change both.
import markers { Boundary, Gap, Limits, Marker, MarkerId, Outcome, Refusal, Shift, Stop }

pub data Model {
  start: Int,
  end: Int,
  spacing: Limits,
  markers: List<Marker> = [],
  gaps: List<Limits> = [Limits {}],
  // Past shifts, oldest first, as a caller might keep them for undo.
  reported: List<Shift> = [],
}

// Which of the two gaps beside a marker.
pub type Side = before | after

// What a move or a gesture holds. A marker is named by where it is in `markers`.
pub type Held = marker(Int) | boundary(Boundary)

fn fits(limits: Limits, width: Int) -> Bool { limits.min <= width <= (limits.max else width) }

fn Model.width_of(self, layout: [Int], gap: Int) -> Int {
  (if gap == layout.size { @end } else { layout[gap] })
    - (if gap == 0 { @start } else { layout[gap - 1] })
}

pub fn Model.layout(self) -> List<Int> { @markers.map(marker => marker.position) }

// The name of the gap on one side of a marker, and where it is in `gaps`.
pub fn Model.gap_beside(self, index: Int, side: Side) -> (Gap, Int) {
  id = @markers[index].id
  match side {
    :before => (:before(id), index)
    :after => (:after(id), index + 1)
  }
}

// What's wrong with the model, if anything is.
pub fn Model.fault(self) -> Refusal? {
  layout = @layout()
  if layout.any(position => not @start <= position <= @end) { return :outside_track }
  for i, limits in @gaps {
    width = @width_of(layout, i)
    if width < limits.min { return :too_narrow(limits) }
    if not fits(limits, width) { return :too_wide(limits) }
  }

  none
}

// Every legal layout that leaves the locked markers where they are.
fn Model.layouts(self) -> List<List<Int>> {
  var layouts: List<List<Int>> = [[]]
  for i, marker in @markers {
    var longer = List<List<Int>>()
    for layout in layouts {
      for position in @start..=@end {
        if marker.is_locked and position != marker.position { continue }
        if fits(@gaps[i], position - (layout.last() else @start)) {
          longer.push(layout + [position])
        }
      }
    }

    layouts = longer
  }

  layouts.filter(layout => fits(@gaps[@markers.size], @width_of(layout, @markers.size)))
}

// How far the markers would move in all, to get to a layout.
fn Model.travel(self, layout: [Int]) -> Int {
  List.filled_by(layout.size, i => (layout[i] - @markers[i].position).abs()).sum()
}

// The layout that gets a marker nearest to its target, with the least movement in all.
pub fn Model.best_layout(self, index: Int, target: Int) -> List<Int> {
  @layouts().min_by(layout => ((layout[index] - target).abs(), @travel(layout)))
    else panic("some layout is legal")
}

// Follows the gaps that have no slack left, first ahead of the marker and then behind it.
fn Model.stopper(self, index: Int, target: Int) -> Stop? {
  layout = @layout()
  ahead = (target - layout[index]).sign()
  if ahead == 0 { return none }
  for side in [ahead, -ahead] {
    var at = index
    loop {
      if at < 0 { return :start }
      if at == layout.size { return :end }
      if @markers[at].is_locked { return :lock(@markers[at].id) }
      gap = max(at, at + side)
      limit = if side == ahead { some(@gaps[gap].min) } else { @gaps[gap].max }
      if limit != @width_of(layout, gap) { break }
      at += side
    }
  }

  panic("a marker that falls short is stopped by something")
}

// Adds a marker whether or not it fits, and returns its index.
pub fn Model.insert(
  edit self,
  id: MarkerId,
  position: Int,
  before: Limits?,
  after: Limits?,
) -> Int {
  at = @markers.count(marker => marker.position <= position)
  split = @gaps[at]
  is_inner = 0 < at < @markers.size
  @gaps[at] = before else if is_inner or at == 0 { split } else { @spacing }
  @gaps.insert(at + 1, after else if is_inner or at == @markers.size { split } else { @spacing })
  @markers.insert(at, Marker { id, position, is_locked: false })
  at
}

pub fn Model.place(edit self, layout: [Int]) -> List<Shift> {
  var moved = List<Shift>()
  for i, to in layout {
    from = replace(edit @markers[i].position, to)
    if from != to { moved.push(Shift { id: @markers[i].id, from, to }) }
  }

  @reported.extend(moved)
  moved
}

pub fn Model.settle(edit self, layout: [Int], index: Int, target: Int) -> Outcome {
  moved = @place(layout)
  Outcome { position: layout[index], moved, stopped_by: @stopper(index, target) }
}

// Tries a boundary at each point from its target back to where it is, until a layout is legal.
fn Model.resized(self, boundary: Boundary, target: Int) -> Model {
  var resized = copy self, position = target
  step = (@edge(boundary) - target).sign()
  loop {
    if boundary == :start { resized.start = position } else { resized.end = position }
    if resized.layouts().min_by(layout => @travel(layout)) is some(best) {
      _ = resized.place(best)
      return resized
    }

    position += step
  }
}

pub fn Model.edge(self, boundary: Boundary) -> Int {
  if boundary == :start { @start } else { @end }
}

// The nearest lock or boundary before a gap, and the nearest after it.
fn Model.stops_around(self, gap: Int) -> (Stop, Stop) {
  before = @markers[..gap].last_where(marker => marker.is_locked)
  after = @markers[gap..].first_where(marker => marker.is_locked)
  (
    before.map(marker => Stop.lock(marker.id)) else :start,
    after.map(marker => Stop.lock(marker.id)) else :end,
  )
}

// Why no layout is legal once a gap has been edited, if none is. The stops beside the gap are too
// far apart if dropping every maximum would help, and otherwise too close.
pub fn Model.lack_of_room(self, gap: Int) -> Refusal? {
  if not @layouts().is_empty() { return none }
  (before, after) = @stops_around(gap)
  loose = Model { ..self, gaps: @gaps.map(limits => Limits { min: limits.min }) }
  if loose.layouts().is_empty() { :too_close(before, after) } else { :too_far_apart(before, after) }
}

// Takes another model's boundaries and layout.
pub fn Model.follow(edit self, other: Model) -> List<Shift> {
  @start = other.start
  @end = other.end
  @place(other.layout())
}

fn Model.settle_boundary(edit self, resized: Model, boundary: Boundary, target: Int) -> Outcome {
  moved = @follow(resized)
  position = @edge(boundary)
  stop = if boundary == :start { @stops_around(0).1 } else { @stops_around(@markers.size).0 }
  Outcome { position, moved, stopped_by: if position == target { none } else { stop } }
}

// Goes to where one move would take `origin`.
pub fn Model.move_from(edit self, origin: Model, held: Held, target: Int) -> Outcome {
  match held {
    :marker(index) => @settle(origin.best_layout(index, target), index, target)
    :boundary(boundary) => @settle_boundary(origin.resized(boundary, target), boundary, target)
  }
}

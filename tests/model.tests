// Compares a track with a model that works out each move by trying every layout. That takes a short
// track, but the other edits are compared on a long one too.
import markers {
  Boundary, Gap, Insertion, Limits, Marker, MarkerId, Outcome, Refusal, Shift, Stop, Track,
}

const start = -3
const end = 5

pub type Position = Int where start - 1 <= it <= end + 1
pub type Width = Int where 0 <= it <= 3
pub data SmallLimits { min: Width, slack: Width? }

// A u8 picks one of the markers, or one of the shifts that have been reported.
pub type Step =
  | insert(Position, SmallLimits?, SmallLimits?)
  | insert_making_room(Position, SmallLimits?, SmallLimits?)
  | remove(u8, SmallLimits?)
  | set_limits(u8, Side, SmallLimits)
  | set_limits_making_room(u8, Side, SmallLimits)
  | lock(u8)
  | unlock(u8)
  | move_to(u8, Position)
  | move_boundary(Boundary, Position)
  | drag(u8, List<Position>, Ending)
  | drag_boundary(Boundary, List<Position>, Ending)
  | put_back(List<(u8, Position)>)
  | put_back_reported(u8)

pub type Side = before | after
pub type Ending = drop | cancel

// What a move or a gesture holds. A marker is named by where it is in `markers`.
type Held = marker(Int) | boundary(Boundary)

type Model {
  start: Int,
  end: Int,
  spacing: Limits,
  markers: List<Marker> = [],
  gaps: List<Limits> = [Limits {}],
  // Past shifts, oldest first, as a caller might keep them for undo.
  reported: List<Shift> = [],
}

pub fn SmallLimits.limits(self) -> Limits {
  Limits { min: @min, max: @slack.map(slack => @min + slack) }
}

fn fits(limits: Limits, width: Int) -> Bool { limits.min <= width <= (limits.max else width) }

fn Model.width_of(self, layout: [Int], gap: Int) -> Int {
  (if gap == layout.size { @end } else { layout[gap] })
    - (if gap == 0 { @start } else { layout[gap - 1] })
}

fn Model.layout(self) -> List<Int> { @markers.map(marker => marker.position) }

// The name of the gap on one side of a marker, and where it is in `gaps`.
fn Model.gap_beside(self, index: Int, side: Side) -> (Gap, Int) {
  id = @markers[index].id
  match side {
    :before => (:before(id), index)
    :after => (:after(id), index + 1)
  }
}

// What's wrong with the model, if anything is.
fn Model.fault(self) -> Refusal? {
  layout = @layout()
  if layout.any(position => not @start <= position <= @end) { return :outside_track }
  for i, limits in @gaps {
    width = @width_of(layout, i)
    if width < limits.min { return :too_narrow(limits) }
    if not fits(limits, width) { return :too_wide(limits) }
  }

  none
}

// Every legal layout that leaves the locked markers where they are.
fn Model.layouts(self) -> List<List<Int>> {
  var layouts: List<List<Int>> = [[]]
  for i, marker in @markers {
    var longer = List<List<Int>>()
    for layout in layouts {
      for position in @start..=@end {
        if marker.is_locked and position != marker.position { continue }
        if fits(@gaps[i], position - (layout.last() else @start)) {
          longer.push(layout + [position])
        }
      }
    }

    layouts = longer
  }

  layouts.filter(layout => fits(@gaps[@markers.size], @width_of(layout, @markers.size)))
}

// How far the markers would move in all, to get to a layout.
fn Model.travel(self, layout: [Int]) -> Int {
  List.filled_by(layout.size, i => (layout[i] - @markers[i].position).abs()).sum()
}

// The layout that gets a marker nearest to its target, with the least movement in all.
fn Model.best_layout(self, index: Int, target: Int) -> List<Int> {
  @layouts().min_by(layout => ((layout[index] - target).abs(), @travel(layout)))
    else panic("some layout is legal")
}

// Follows the gaps that have no slack left, first ahead of the marker and then behind it.
fn Model.stopper(self, index: Int, target: Int) -> Stop? {
  layout = @layout()
  ahead = (target - layout[index]).sign()
  if ahead == 0 { return none }
  for side in [ahead, -ahead] {
    var at = index
    loop {
      if at < 0 { return :start }
      if at == layout.size { return :end }
      if @markers[at].is_locked { return :lock(@markers[at].id) }
      gap = max(at, at + side)
      limit = if side == ahead { some(@gaps[gap].min) } else { @gaps[gap].max }
      if limit != @width_of(layout, gap) { break }
      at += side
    }
  }

  panic("a marker that falls short is stopped by something")
}

// Adds a marker whether or not it fits, and returns its index.
fn Model.insert(edit self, id: MarkerId, position: Int, before: Limits?, after: Limits?) -> Int {
  at = @markers.count(marker => marker.position <= position)
  split = @gaps[at]
  is_inner = 0 < at < @markers.size
  @gaps[at] = before else if is_inner or at == 0 { split } else { @spacing }
  @gaps.insert(at + 1, after else if is_inner or at == @markers.size { split } else { @spacing })
  @markers.insert(at, Marker { id, position, is_locked: false })
  at
}

fn Model.place(edit self, layout: [Int]) -> List<Shift> {
  var moved = List<Shift>()
  for i, to in layout {
    from = replace(edit @markers[i].position, to)
    if from != to { moved.push(Shift { id: @markers[i].id, from, to }) }
  }

  @reported.extend(moved)
  moved
}

fn Model.settle(edit self, layout: [Int], index: Int, target: Int) -> Outcome {
  moved = @place(layout)
  Outcome { position: layout[index], moved, stopped_by: @stopper(index, target) }
}

// Tries a boundary at each point from its target back to where it is, until a layout is legal.
fn Model.resized(self, boundary: Boundary, target: Int) -> Model {
  var resized = copy self, position = target
  step = (@edge(boundary) - target).sign()
  loop {
    if boundary == :start { resized.start = position } else { resized.end = position }
    if resized.layouts().min_by(layout => @travel(layout)) is some(best) {
      _ = resized.place(best)
      return resized
    }

    position += step
  }
}

fn Model.edge(self, boundary: Boundary) -> Int {
  if boundary == :start { @start } else { @end }
}

// The nearest lock or boundary before a gap, and the nearest after it.
fn Model.stops_around(self, gap: Int) -> (Stop, Stop) {
  before = @markers[..gap].last_where(marker => marker.is_locked)
  after = @markers[gap..].first_where(marker => marker.is_locked)
  (
    before.map(marker => Stop.lock(marker.id)) else :start,
    after.map(marker => Stop.lock(marker.id)) else :end,
  )
}

// Why no layout is legal once a gap has been edited, if none is. The stops beside the gap are too
// far apart if dropping every maximum would help, and otherwise too close.
fn Model.lack_of_room(self, gap: Int) -> Refusal? {
  if not @layouts().is_empty() { return none }
  (before, after) = @stops_around(gap)
  loose = Model { ..self, gaps: @gaps.map(limits => Limits { min: limits.min }) }
  if loose.layouts().is_empty() { :too_close(before, after) } else { :too_far_apart(before, after) }
}

// Takes another model's boundaries and layout.
fn Model.follow(edit self, other: Model) -> List<Shift> {
  @start = other.start
  @end = other.end
  @place(other.layout())
}

fn Model.settle_boundary(edit self, resized: Model, boundary: Boundary, target: Int) -> Outcome {
  moved = @follow(resized)
  position = @edge(boundary)
  stop = if boundary == :start { @stops_around(0).1 } else { @stops_around(@markers.size).0 }
  Outcome { position, moved, stopped_by: if position == target { none } else { stop } }
}

// Goes to where one move would take `origin`.
fn Model.move_from(edit self, origin: Model, held: Held, target: Int) -> Outcome {
  match held {
    :marker(index) => @settle(origin.best_layout(index, target), index, target)
    :boundary(boundary) => @settle_boundary(origin.resized(boundary, target), boundary, target)
  }
}

// Each edit is made to a copy of the model. The track has to accept it if that's legal, and
// otherwise say what's wrong with it.
type Pair { track: Track, model: Model, issued: Set<MarkerId> = Set() }

fn Pair.new(from: Int, to: Int, spacing: Limits) -> Pair {
  Pair { track: Track.new(from, to, spacing), model: Model { start: from, end: to, spacing } }
}

fn Pair.insert(edit self, position: Int, before: Limits?, after: Limits?) {
  var refusal: Refusal? = none, edited = copy @model
  id = some(@track.insert(position, before, after)) catch reason {
    refusal = reason
    none
  }

  _ = edited.insert(id else MarkerId(0), position, before, after)
  @agree(refusal, edited)
  if id is some(new) { @expect_unused(new) }
}

fn Pair.insert_making_room(edit self, position: Int, before: Limits?, after: Limits?) {
  var edited = copy @model, plain = copy @track
  at = edited.insert(MarkerId(0), position, before, after)
  fault = edited.fault()
  if (if fault == :outside_track { fault } else { edited.lack_of_room(at) }) is some(refusal) {
    expect @track.insert_making_room(position, before, after) fails refusal
    expect @track == plain
    return
  }

  Insertion { id, position: landed, moved, stopped_by } =
    @track.insert_making_room(position, before, after)
  if fault is none {
    expect plain.insert(position, before, after) == id and @track == plain
  }

  edited.markers[at].id = id
  expected = edited.settle(edited.best_layout(at, position), at, position)
  expect landed == expected.position and stopped_by == expected.stopped_by
  expect moved == expected.moved.filter(shift => shift.id != id)
  @model = edited
  @compare()
  @expect_unused(id)
  expect @track.move_to(id, position) == Outcome { ..expected, moved: [] }
}

fn Pair.expect_unused(edit self, id: MarkerId) {
  expect not @issued.has(id)
  @issued.add(id)
}

fn Pair.remove(edit self, at: Int, joined: Limits?) {
  var refusal: Refusal? = none, edited = copy @model
  @track.remove(edited.markers.remove(at).id, joined) catch reason { refusal = reason }
  before = edited.gaps.remove(at)
  after = edited.gaps[at]
  edited.gaps[at] = joined else match (at == 0, at == edited.markers.size) {
    (true, true) => Limits {}
    (false, true) => after
    (_, false) => before
  }

  @agree(refusal, edited)
}

fn Pair.set_limits(edit self, index: Int, side: Side, limits: Limits) {
  var refusal: Refusal? = none, edited = copy @model
  (gap, at) = @model.gap_beside(index, side)
  @track.set_limits(gap, limits) catch reason { refusal = reason }
  edited.gaps[at] = limits
  @agree(refusal, edited)
}

fn Pair.set_limits_making_room(edit self, index: Int, side: Side, limits: Limits) {
  var edited = copy @model, plain = copy @track
  Marker { id, position, .. } = @model.markers[index]
  (gap, at) = @model.gap_beside(index, side)
  edited.gaps[at] = limits
  if edited.lack_of_room(at) is some(refusal) {
    expect @track.set_limits_making_room(gap, limits) fails refusal
    expect @track == plain
    return
  }

  outcome = @track.set_limits_making_room(gap, limits)
  if edited.fault() is none {
    plain.set_limits(gap, limits)
    expect @track == plain
  }

  expect outcome == edited.settle(edited.best_layout(index, position), index, position)
  @model = edited
  @compare()
  expect @track.move_to(id, position) == Outcome { ..outcome, moved: [] }
}

fn Pair.move(edit self, held: Held, target: Int) {
  outcome = match held {
    :marker(index) => @track.move_to(@model.markers[index].id, target)
    :boundary(boundary) => @track.move_boundary(boundary, target)
  }

  expect outcome == @model.move_from(copy @model, held, target)
}

// Each step of a gesture should end as a single move from the gesture's beginning would.
fn Pair.drag(edit self, held: Held, targets: [Int], ending: Ending) {
  var origin = copy @model
  match held {
    :marker(index) => @track.begin_drag(origin.markers[index].id)
    :boundary(boundary) => @track.begin_boundary_drag(boundary)
  }

  for target in targets {
    expect @track.drag_to(target) == @model.move_from(origin, held, target)
    expect @track.markers() == @model.markers
    expect @track.start() == @model.start and @track.end() == @model.end
  }

  match ending {
    :drop => expect @track.end_drag() == origin.place(@model.layout())
    :cancel => expect @track.cancel_drag() == @model.follow(origin)
  }
}

fn Pair.put_back(edit self, moved: [Shift]) {
  var edited = copy @model, before = copy @track
  went_back = edited.place(@model.markers.map(marker => {
    moved.first_where(shift => shift.id == marker.id)?.from else marker.position
  }))

  is_unknown = moved.any(shift => @model.markers.all(marker => marker.id != shift.id))
  locks = @model.markers.filter(marker => marker.is_locked).map(marker => marker.id)
  refusal: Refusal? = if is_unknown {
    :unknown_marker
  } else if edited.fault() != :outside_track
      and went_back.first_where(shift => locks.has(shift.id)) is some(shift) {
    :locked(shift.id)
  } else {
    edited.fault()
  }

  if refusal is some(reason) {
    expect @track.put_back(moved) fails reason
    expect @track == before
    return
  }

  expect @track.put_back(moved) == went_back
  @model = edited
  @compare()

  var redone = copy @track
  _ = redone.put_back(went_back)
  expect redone == before
}

fn Pair.agree(edit self, refusal: Refusal?, take edited: Model) {
  expect refusal == edited.fault()
  if refusal is none { @model = edited }
  @compare()
}

// Reads the track in every way that a user can.
fn Pair.compare(self) {
  expect @track.markers() == @model.markers and @track.all_limits() == @model.gaps
  expect @track.start() == @model.start and @track.end() == @model.end
  expect @track.dragged() is none and @track.dragged_boundary() is none
  for i, marker in @model.markers {
    expect @track.get(marker.id) == marker
    expect @track.limits(:before(marker.id)) == @model.gaps[i]
    expect @track.limits(:after(marker.id)) == @model.gaps[i + 1]
  }
}

fn Pair.pick(self, pick: u8) -> (Int, MarkerId)? {
  if @model.markers.is_empty() { return none }
  index = Int(pick) % @model.markers.size
  (index, @model.markers[index].id)
}

fn Pair.apply(edit self, step: Step) {
  match step {
    // More markers would leave the model too many layouts to try.
    :insert(position, before, after) => if @model.markers.size < 5 {
      @insert(position, before.map(small => small.limits()), after.map(small => small.limits()))
    }
    :insert_making_room(position, before, after) => if @model.markers.size < 5 {
      @insert_making_room(
        position,
        before.map(small => small.limits()),
        after.map(small => small.limits()),
      )
    }
    :remove(pick, joined) => if @pick(pick) is some((index, _)) {
      @remove(index, joined.map(small => small.limits()))
    }
    :set_limits(pick, side, small) => if @pick(pick) is some((index, _)) {
      @set_limits(index, side, small.limits())
    }
    :set_limits_making_room(pick, side, small) => if @pick(pick) is some((index, _)) {
      @set_limits_making_room(index, side, small.limits())
    }
    :lock(pick) => if @pick(pick) is some((index, id)) {
      @track.lock(id)
      @model.markers[index].is_locked = true
    }
    :unlock(pick) => if @pick(pick) is some((index, id)) {
      @track.unlock(id)
      @model.markers[index].is_locked = false
    }
    :move_to(pick, target) => if @pick(pick) is some((index, _)) { @move(:marker(index), target) }
    :move_boundary(boundary, target) => @move(:boundary(boundary), target)
    :drag(pick, targets, ending) => if @pick(pick) is some((index, _)) {
      @drag(:marker(index), targets, ending)
    }
    :drag_boundary(boundary, targets, ending) => @drag(:boundary(boundary), targets, ending)
    :put_back(entries) => @put_back(entries.filter_map(((pick, from)) => {
      Shift { id: (try @pick(pick)).1, from, to: end }
    }))
    :put_back_reported(pick) =>
      @put_back(copy @model.reported[Int(pick) % (@model.reported.size + 1)..])
  }

  @compare()
}

test "a track agrees with the model" (
  spacing: SmallLimits,
  first: [Position; 4],
  steps: List<Step>,
) {
  var pair = Pair.new(start, end, spacing.limits())
  for position in first { pair.apply(:insert(position, none, none)) }
  for step in steps { pair.apply(step) }
}

// Returns a track that has been through some steps, and every shift that they reported. It may have
// any number of markers up to five, or none.
pub fn track_after(spacing: SmallLimits, first: [Position], steps: [Step]) -> (Track, List<Shift>) {
  var pair = Pair.new(start, end, spacing.limits())
  for position in first { pair.apply(:insert_making_room(position, none, none)) }
  for step in steps { pair.apply(step) }
  (pair.track, pair.model.reported)
}

// A test that calls this is run for three markers with each mix of limits and locks.
fn each_short_pair() -> Pair {
  // Each gap starts 2 wide. These let it do anything, only shrink, only grow, or a little of each.
  choices = [Limits {}, Limits { max: 2 }, Limits { min: 2 }, Limits { min: 1, max: 3 }]
  var pair = Pair.new(start, end, Limits {})
  for position in [-1, 1, 3] { pair.insert(position, each(choices), none) }
  pair.set_limits(2, :after, each(choices))
  for pick in u8(0)..3 {
    if each(false, true) { pair.apply(:lock(pick)) }
  }

  pair
}

test "every move of three markers agrees with the model, whatever their limits and locks" {
  pair = each_short_pair()
  for pick in u8(0)..3 {
    for target in start - 1..=end + 1 {
      var trial = copy pair
      trial.apply(:move_to(pick, target))
    }
  }
}

test "every move of a boundary agrees with the model, whatever the limits and locks" {
  pair = each_short_pair()
  for boundary in Boundary.all {
    for target in start - 5..=end + 5 {
      var trial = copy pair
      trial.move(:boundary(boundary), target)
      trial.compare()
    }
  }
}

test "making room for a gap's limits agrees with the model, whatever the other limits and locks" {
  pair = each_short_pair()
  tried = [
    Limits { max: 0 },
    Limits { max: 1 },
    Limits { min: 2 },
    Limits { min: 3 },
    Limits { min: 5 },
  ]
  for index in 0..3 {
    for side in Side.all {
      for limits in tried {
        var trial = copy pair
        trial.set_limits_making_room(index, side, limits)
      }
    }
  }
}

test "making room for a marker agrees with the model, whatever the limits and locks" {
  pair = each_short_pair()
  given: [Limits?; 3] = [none, Limits { max: 0 }, Limits { min: 3, max: 4 }]
  for position in start - 1..=end + 1 {
    for before in given {
      for after in given {
        var trial = copy pair
        trial.insert_making_room(position, before, after)
      }
    }
  }
}

test "putting three markers back anywhere agrees with the model, whatever their limits and locks" {
  pair = each_short_pair()
  for first in [start - 1, start, -2, -1, 0, 2] {
    for second in [-2, 0, 1, 2, 4] {
      for third in [0, 2, 3, 4, end, end + 1] {
        var trial = copy pair
        trial.apply(:put_back([(2, third), (0, first), (1, second), (2, first)]))
      }
    }
  }
}

test "any moves are undone by putting back their lists, joined oldest first" (
  spacing: SmallLimits,
  first: [Position; 4],
  moves: List<(u8, Position)>,
) {
  var pair = Pair.new(start, end, spacing.limits())
  for position in first { pair.apply(:insert(position, none, none)) }
  before = copy pair.track
  for (pick, target) in moves { pair.apply(:move_to(pick, target)) }
  pair.apply(:put_back_reported(0))
  expect pair.track == before
}

test "a resize is undone by moving the boundary back, and then putting back the resize's list" {
  pair = each_short_pair()
  for boundary in Boundary.all {
    for target in start - 5..=end + 5 {
      var track = copy pair.track
      moved = track.move_boundary(boundary, target).moved
      _ = track.move_boundary(boundary, pair.model.edge(boundary))
      _ = track.put_back(moved)
      expect track == pair.track
    }
  }
}

// Returns 20 markers that are 1,000 apart, as are the boundaries beside them. No two gaps have the
// same limits, so it shows if any are dropped or swapped. Every third marker is locked.
fn long_pair() -> Pair {
  var pair = Pair.new(-10_000, 11_000, Limits { min: 50, max: 900 })
  for i in 0..20 {
    before = Limits { min: 100 + i, max: 1_990 + i }
    pair.insert(-9_000 + 1_000 * i, before, Limits { min: 200 })
    if i % 3 == 0 { pair.apply(:lock(u8(i))) }
  }

  expect pair.model.markers.size == 20
  pair
}

// A gap of the long track meets the first of these, and the other two are just too tight.
const long_limits = [Limits { min: 1_000, max: 1_000 }, Limits { min: 1_001 }, Limits { max: 999 }]

test "an insert anywhere on a long track agrees with the model" {
  pair = long_pair()
  gap = each(0..=20)
  given: [Limits?; 3] = [none, Limits {}, Limits { min: 500, max: 500 }]
  for offset in [-1, 0, 50, 110, 500, 890, 950, 1_000, 1_001] {
    for before in given {
      for after in given {
        var trial = copy pair
        trial.insert(-10_000 + 1_000 * gap + offset, before, after)
      }
    }
  }
}

test "a removal anywhere on a long track agrees with the model" {
  var pair = long_pair()
  joined: Limits? = each(none, some(Limits { min: 2_000 }), some(Limits { min: 2_001 }))
  pair.remove(each(0..20), joined)
}

test "new limits anywhere on a long track agree with the model" {
  var pair = long_pair()
  pair.set_limits(each(0..20), each(Side.all), each(long_limits))
}

test "a lock or an unlock anywhere on a long track agrees with the model" {
  var pair = long_pair()
  pick = u8(each(0..20))
  pair.apply(each(Step.lock(pick), Step.unlock(pick)))
}

test "putting back a marker anywhere on a long track agrees with the model" {
  var pair = long_pair()
  Marker { id, position, .. } = pair.model.markers[each(0..20)]
  offset = each(-1_001, -950, -500, 0, 500, 950, 1_001)
  pair.put_back([Shift { id, from: position + offset, to: position }])
}

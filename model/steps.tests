// Steps for tests to generate. They keep a track short enough for the model to try every layout.
import markers { Boundary, Limits, Shift }
import ./model { Side }
import ./pair { Ending, Pair }

pub const start = -3
pub const end = 5

pub type Position = Int where start - 1 <= it <= end + 1
pub type Width = Int where 0 <= it <= 3
pub data SmallLimits { min: Width, slack: Width? }

pub fn SmallLimits.limits(self) -> Limits {
  Limits { min: @min, max: @slack.map(slack => @min + slack) }
}

// A u8 picks one of the markers, or one of the shifts that have been reported.
pub type Step =
  | insert(Position, SmallLimits?, SmallLimits?)
  | insert_making_room(Position, SmallLimits?, SmallLimits?)
  | remove(u8, SmallLimits?)
  | set_limits(u8, Side, SmallLimits)
  | set_limits_making_room(u8, Side, SmallLimits)
  | lock(u8)
  | unlock(u8)
  | move_to(u8, Position)
  | move_boundary(Boundary, Position)
  | drag(u8, List<Position>, Ending)
  | drag_boundary(Boundary, List<Position>, Ending)
  | put_back(List<(u8, Position)>)
  | put_back_reported(u8)

// Takes a step on both the track and the model. It's skipped if it has no marker to pick.
pub fn apply(edit pair: Pair, step: Step) {
  match step {
    :insert(position, before, after) => if pair.has_room() {
      pair.insert(position, limits_of(before), limits_of(after))
    }
    :insert_making_room(position, before, after) => if pair.has_room() {
      pair.insert_making_room(position, limits_of(before), limits_of(after))
    }
    :remove(pick, joined) => if pair.pick(pick) is some(index) {
      pair.remove(index, limits_of(joined))
    }
    :set_limits(pick, side, small) => if pair.pick(pick) is some(index) {
      pair.set_limits(index, side, small.limits())
    }
    :set_limits_making_room(pick, side, small) => if pair.pick(pick) is some(index) {
      pair.set_limits_making_room(index, side, small.limits())
    }
    :lock(pick) => if pair.pick(pick) is some(index) { pair.set_locked(index, true) }
    :unlock(pick) => if pair.pick(pick) is some(index) { pair.set_locked(index, false) }
    :move_to(pick, target) => if pair.pick(pick) is some(index) {
      pair.move(:marker(index), target)
    }
    :move_boundary(boundary, target) => pair.move(:boundary(boundary), target)
    :drag(pick, targets, ending) => if pair.pick(pick) is some(index) {
      pair.drag(:marker(index), targets, ending)
    }
    :drag_boundary(boundary, targets, ending) => pair.drag(:boundary(boundary), targets, ending)
    :put_back(entries) => pair.put_back(entries.filter_map(((pick, from)) => {
      Shift { id: pair.model.markers[try pair.pick(pick)].id, from, to: end }
    }))
    :put_back_reported(pick) =>
      pair.put_back(copy pair.model.reported[Int(pick) % (pair.model.reported.size + 1)..])
  }

  pair.compare()
}

pub fn limits_of(given: SmallLimits?) -> Limits? { given.map(small => small.limits()) }

// More markers would leave the model too many layouts to try.
fn Pair.has_room(self) -> Bool { @model.markers.size < 5 }

// Where the picked marker is in the model's list, if there are any.
fn Pair.pick(self, pick: u8) -> Int? {
  if @model.markers.is_empty() { none } else { Int(pick) % @model.markers.size }
}

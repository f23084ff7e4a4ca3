// A program that uses the package. It drags one of a window's pane dividers about, resizes the
// window, squeezes in another divider and undoes a move, and draws each step.
import markers { Limits, MarkerId, Shift, Stop, Track }

type Window { track: Track, names: Map<MarkerId, Text> = Map() }

fn Window.add_divider(edit self, name: Str, position: Int) -> MarkerId {
  id = @track.insert(position)
  @names[id] = name
  id
}

fn Window.name(self, id: MarkerId) -> Str { @names.get(id) else panic("every divider has a name") }

// A locked divider is drawn as a capital.
fn Window.draw(self, caption: Str) {
  var cells = List<Text>.filled(@track.end() + 1, ".")
  for marker in @track.markers() {
    name = @name(marker.id)
    cells[marker.position] = if marker.is_locked { name.upper_ascii() } else { name }
  }

  Console.print("[{cells.join("")}] {caption}")
}

fn Window.describe(self, shifts: [Shift], stopped_by: Stop?) -> Text {
  moved = "moved {shifts.map(shift => @name(shift.id)).join(", ")}"
  match stopped_by else return moved {
    :lock(id) => "{moved}; stopped by the lock on {@name(id)}"
    :start => "{moved}; stopped by the left edge"
    :end => "{moved}; stopped by the right edge"
  }
}

fn main() {
  var window = Window { track: Track.new(0, 44, spacing: Limits { min: 4, max: 14 }) }
  a = window.add_divider("a", 8)
  b = window.add_divider("b", 17)
  _ = window.add_divider("c", 27)
  d = window.add_divider("d", 38)
  window.track.set_limits(:before(a), Limits { min: 3 })
  window.track.lock(d)
  window.draw("inner panes are 4 to 14 wide, and d is locked")

  window.track.begin_drag(b)
  for pointer in [21, 26, 44, 0, 17] {
    outcome = window.track.drag_to(pointer)
    window.draw("drag b to {pointer}: {window.describe(outcome.moved, outcome.stopped_by)}")
  }

  Console.print("The gesture left {window.track.end_drag().size} dividers out of place.")

  window.track.unlock(d)
  window.track.lock(a)
  window.draw("now a is locked instead")
  window.track.begin_boundary_drag(:end)
  for width in [10, 26] {
    outcome = window.track.drag_to(width)
    window.draw("resize to {width}: {window.describe(outcome.moved, outcome.stopped_by)}")
  }

  _ = window.track.end_drag()

  added = window.track.insert_making_room(20)
  window.names[added.id] = "e"
  window.draw("insert e at 20: {window.describe(added.moved, added.stopped_by)}")

  squeezed = window.track.move_to(d, 24)
  window.draw("move d to 24: {window.describe(squeezed.moved, squeezed.stopped_by)}")
  undone = window.track.put_back(squeezed.moved)
  window.draw("undo: {window.describe(undone, none)}")
  redone = window.track.put_back(undone)
  window.draw("redo: {window.describe(redone, none)}")
}

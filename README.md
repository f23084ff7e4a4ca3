# markers
This package keeps markers in order on a line, with a minimum and a maximum for each gap. When you move one, it pushes or pulls the others only as far as it must. It suits gradient stops, pane dividers and timed cues.

Add it to a Stet program with `stet add PATH/TO/THIS/FOLDER local/markers`. You can also call it from [other languages](#other-languages).

```stet
import local/markers { Limits, Track }

fn main() {
  // Markers on this track have to be at least 10 apart.
  var track = Track.new(0, 100, spacing: Limits { min: 10 })
  red = track.insert(20)
  green = track.insert(40)
  blue = track.insert(80)
  track.set_limits(:after(red), Limits { min: 10, max: 25 })
  track.lock(blue)

  // Red pushes green until green is up against blue.
  track.begin_drag(red)
  outcome = track.drag_to(95)
  Console.print("{outcome.position}")  // 60
  Console.print("{outcome.moved.map(shift => shift.id) == [red, green]}")  // true
  Console.print("{outcome.stopped_by == :lock(blue)}")  // true

  // Green comes back as red does.
  _ = track.drag_to(20)
  _ = track.end_drag()
  Console.print("{track.markers().map(marker => marker.position)}")  // [20, 40, 80]
}
```

demo/main.stet is a longer example, which drags a window's pane dividers and draws each step.

## Tracks, gaps and limits
A *track* runs from a start to an end, which are its *boundaries*. Positions can be any Ints, and a marker may stand on a boundary. There's a *gap* on each side of a marker, named `:before(id)` or `:after(id)`, which reaches to the next marker or else to the boundary. A layout is *legal* if the markers keep their order, every gap is within its limits, and the locked markers and the boundaries stay put, apart from a boundary that you're moving.

A gap's `Limits { min, max }` are inclusive, and either can be left out. Markers can share a position if the minimum between them is 0. A negative `min`, or a `max` below it, is a caller's bug and panics. So pass numbers that a user typed through `Limits.checked(min, max)`, which returns none for those.

**Limits that you give replace a gap's limits whole.** If you give only a maximum, the spacing's minimum no longer applies there. `Limits {}` means no limits, which isn't the same as leaving the argument out. Until you give any, these rules apply:
- A gap at a boundary has no limits, and a gap between two markers starts with the track's `spacing`.
- When an insert splits a gap, both halves keep its limits. But a boundary's limits stay at the boundary, and the half between two markers gets `spacing`.
- When a removal joins two gaps, the one that touched a boundary keeps its limits, or else the earlier one does. Removing the only marker leaves no limits.

**Use an id only with the track that it came from.** Every track numbers its markers from 1, so another track's id usually isn't refused, and names the wrong marker. Likewise, if you undo by going back to a copy of a track, forget the ids that were made since, as they'll be given out again.

## Calls
| Call | What it does |
|-|-|
| `Track.new(start, end, spacing)` | Makes an empty track. By default, `spacing` has no limits. |
| `insert(position, before, after)` | Adds a marker, after any that are at that position, and returns its id. `before` and `after` are optional limits for the gaps beside it. |
| `remove(id, joined)` | Removes a marker, even a locked one. `joined` is optional limits for the gap that's left. |
| `set_limits(gap, limits)` | Sets a gap's limits. |
| `insert_making_room(position, before, after)` | Inserts a marker as near to `position` as it can, and pushes or pulls the others. |
| `set_limits_making_room(gap, limits)` | Sets a gap's limits, and pushes or pulls markers until it fits. The gap's far side gives way first, and the marker that names it moves only if it must. |
| `lock(id)`, `unlock(id)` | Holds a marker in place, or lets it go. |
| `move_to(id, target)` | Moves a marker in one step, as for an arrow key. Neighbors stay where they're carried. |
| `move_boundary(boundary, target)` | Moves `:start` or `:end` in one step, inward or outward. The two may meet, but never cross. |
| `begin_drag(id)`, `begin_boundary_drag(boundary)`, `drag_to(target)` | Moves a marker or boundary in a *gesture*. Each step is worked out from where the gesture began, so neighbors go back as the pointer does. |
| `end_drag()`, `cancel_drag()` | Ends the gesture. `end_drag` returns the markers that the whole gesture moved. `cancel_drag` undoes it, boundary included, and returns the markers that moved back. |
| `put_back(moved)` | [Undoes a move](#undoing-a-move). |
| `markers()`, `all_limits()` | Returns a copy of the whole list, which no later call changes. Read it once before a loop, and you can move each marker as you go. |
| `get(id)`, `limits(gap)`, `start()`, `end()` | Reads one marker, gap or boundary. |
| `dragged()`, `dragged_boundary()` | Says what a gesture holds. Ask both to tell whether one is under way. |

`insert`, `remove` and `set_limits` are the *plain edits*, which never move a marker. Making room gives the same order and limits as the plain edit would. It never tries another place in the order, so it can be refused when there's room elsewhere.

### Results
`move_to`, `move_boundary`, `drag_to` and `set_limits_making_room` return an `Outcome`:
- `position` is where the marker or boundary ended up.
- `moved` has the `id`, `from` and `to` of each marker that this call moved, in order. It never lists a boundary.
- `stopped_by` is `:lock(id)`, `:start` or `:end`, or none if the target was reached. If you move or drag a locked marker, it stays put and is stopped by its own lock. For `set_limits_making_room`, the target is where the marker that names the gap stood.

`insert_making_room` returns an `Insertion`, which has those fields and the new marker's `id`. Its `moved` lists only the other markers.

### Refusals
A call that can't be carried out fails with a `Refusal`, which is the first of these that applies.

| Refusal | When |
|-|-|
| `:end_before_start` | A new track would end before it starts. |
| `:drag_in_progress` | During a gesture, you began another or asked for any other change, even by putting back an empty list. |
| `:no_drag` | You went on with a gesture, or ended one, when none was under way. |
| `:unknown_marker` | A marker that you named isn't on the track. |
| `:outside_track` | You asked to insert or put back a marker beyond a boundary. |
| `:locked(id)` | Putting back would move a locked marker. This is the first such marker from the start. |
| `:too_narrow(limits)`, `:too_wide(limits)` | A plain edit or putting back would break a gap's limits. These are the limits of the first such gap. Markers that would pass each other count as too narrow. |
| `:too_close(before, after)`, `:too_far_apart(before, after)` | No room can be made, since no legal layout exists. These are the nearest lock or boundary on each side of the gap, which are too close for the minimums between them, or too far apart for the maximums. |

### Undoing a move
The track keeps no history, so keep the list that a move or `end_drag` reported. `put_back(moved)` sends each listed marker to its `from`, all in one step, even if it has moved again since. Nothing else moves or changes. It returns the markers that went back, and putting those back is a redo. If the track has changed so that there's no legal way back, the whole list is refused.

The list may be in any order. A marker's first entry counts, so the lists from several moves, joined oldest first, undo them all. To undo a resize, move the boundary back first, and then put back the resize's list. An edit that made room has [its own steps](#undoing-an-edit-that-made-room).

## What's proved
These hold for every track, however long, and every request.

- **The layout is always legal.** Markers stay in order between the boundaries, and every gap stays within its limits. No call moves a locked marker, and a boundary is moved only by `move_boundary` for that boundary, or by a gesture that holds it.
- **A move goes as far as it can, and disturbs as little as it can.** A marker or boundary reaches its target if any legal layout allows it, and otherwise the nearest point that one does. No legal layout that puts it there moves any neighbor less. In a gesture, that's measured from where the gesture began. A move changes no lock and no limits.
- **A gesture can be taken back.** Dragging away and back restores the track exactly, and so does canceling. A gesture leaves the track just as one move to its last target would.
- **Edits do just what's described above.** Gaps get the limits that you give or else the default ones, and no other limits, id or lock changes. A plain edit moves no marker, and `lock` and `unlock` change only that marker's lock.
- **Making room moves markers as a move does,** as near to the target as it can and with the least disturbance. If the plain edit would be accepted, the track ends up just as it would after that edit.
- **Results are true.** `moved`, and the lists from ending or canceling a gesture and from putting back, have exactly the markers that moved. `stopped_by` is there exactly when the target was missed, and names a lock or boundary that would have stopped the move there by itself. If one ahead and one behind both would, it names the one ahead. After making room, it names what would stop a `move_to` to that target.
- **Refusals are true.** A call is refused exactly when the table above says so, for the reason that it gives, and then it changes nothing.
- **Putting back undoes a marker's move.** It moves just the markers described above, to just those places. Straight after a `move_to`, a marker's gesture or a `put_back`, putting back its list is accepted and restores the track exactly, and putting back that result redoes it. The joined lists of any number of `move_to` calls in a row undo them all. A list from moving a boundary or making room can be refused even straight away.
- **The steps below for undoing an edit that made room are never refused** straight after that edit. They restore every marker's id, position and lock, and every gap's limits, and leave the boundaries and the spacing alone.
- **The steps below for reopening a track are never refused.** They give the same boundaries, spacing, positions, locks and limits, in the same order. A list is thrown away exactly when it names a marker that wasn't saved. Otherwise each entry keeps its `from` and `to`, and names the marker that has the same place in the order.
- **Ids and reads can be trusted.** A removed marker's id never names a marker on that track again. `get` and `limits` read what they're asked for, and `Limits.checked` accepts exactly the valid limits.
- **Every call ends.** Given valid limits, none panics until a track runs out of ids, after 2^56 inserts. Invalid limits, and running out of ids, are checked for at run time.

The proofs stop at the package's Stet calls. They don't cover time and memory, or the code that passes values to and from other languages.

The documentation that's generated for other languages can label proved rules "not proved". `stet build` skips the proofs, so it says that of every rule. Even a release says it of the rules on locked markers, boundaries and removed ids. `stet prove --list-claims` gives the real verdicts.

## What's only tested
These are checked by tests, and have no proof:
- `spacing` has no limits by default, and each refusal's message has the right words.
- A resize is undone by moving the boundary back, and then putting back its list.
- A list that's carried over moves the same markers as it would have on the saved track.
- The demo and the examples on this page print what they should, and the steps below are the ones in recipes.stet, which the proofs are about.
- Putting back 20,000 markers takes under a second.
- A list stays as it was read, in Stet, Python, C, Go and Rust. From C, that's tested after every kind of change, under valgrind, and a script checks that no call's result points into the track.
- Calls work from Python, even among 200,000 markers, or when threads share a track. Other calls from C, Go and Rust, and calls from JavaScript and Wasm, have only been tried by hand.

In case a claim shares a mistake with the code, tests also compare the package with a separate model. For moves and making room it tries every layout of a short track. Plain edits and putting back are also tried at every place on a track of 20 markers.

## Speed
A call takes at most time in proportion to the number of markers, and for `put_back`, the length of its list. Finding a marker by its id takes a search, so a call for each marker adds up. Making room goes over the whole track even if nothing has to move. These times were measured by hand.

| Job | On a smaller track | On a larger one |
|-|-|-|
| A step of a drag | 5 µs for 1,000 markers | 7 ms for a million |
| Making room | Under 1 ms for 10,000 | 65 ms for a million |
| Setting every gap's limits | 0.04 s for 10,000 | 19 s for 200,000 |
| Putting back, from Python | 12 ms for 20,000 | 1 to 2 s for a million |
| Reopening with no locks, from Python | | Under 1 s for a million |
| Reopening with every marker locked, from Python | 0.1 s for 20,000 | 6 s for 200,000 |

## Undoing an edit that made room
The gap's new limits can stop the markers from going back, and its old ones may not fit until they have. So the steps are to clear the gap's limits, put the markers back, and then set the old limits. To undo an insert, remove the new marker first.

Copy these functions, or write the same calls in your language. Before the edit, note the gap and its limits, as `main` does. For an insert, go by the position that you ask for, since the new marker may land elsewhere.

```stet
import local/markers { Gap, Insertion, Limits, Shift, Track }

// `old_limits` is what the gap had just before the edit, and `moved` is what the edit reported.
fn undo_limits(edit track: Track, gap: Gap, old_limits: Limits, moved: [Shift]) {
  track.set_limits(gap, Limits {})
  _ = track.put_back(moved)
  track.set_limits(gap, old_limits)
}

// The gap that an insert splits. It has no name if the track has no markers.
data Split { gap: Gap?, limits: Limits }

// Call this just before the insert, with the position that you'll ask for.
fn note_split(track: Track, position: Int) -> Split {
  markers = track.markers()
  index = markers.count(marker => marker.position <= position)
  limits = track.all_limits()[index]
  if markers.is_empty() { return Split { gap: none, limits } }
  if index == 0 { return Split { gap: :before(markers[0].id), limits } }
  Split { gap: :after(markers[index - 1].id), limits }
}

fn undo_insert(edit track: Track, split: Split, insertion: Insertion) {
  if split.gap is some(gap) {
    track.remove(insertion.id, joined: Limits {})
    undo_limits(edit track, gap, split.limits, insertion.moved)
  } else {
    track.remove(insertion.id, joined: split.limits)
  }
}

fn main() {
  var track = Track.new(0, 100, spacing: Limits { min: 10, max: 15 })
  gap = Gap.after(track.insert(30))
  _ = track.insert(45)

  old_limits = track.limits(gap) else return
  outcome = track.set_limits_making_room(gap, Limits { min: 80 })
  Console.print("{track.markers().map(marker => marker.position)}")  // [20, 100]
  undo_limits(edit track, gap, old_limits, outcome.moved)
  Console.print("{track.markers().map(marker => marker.position)}")  // [30, 45]

  split = note_split(track, 37)
  insertion = track.insert_making_room(37)
  Console.print("{track.markers().map(marker => marker.position)}")  // [27, 37, 47]
  undo_insert(edit track, split, insertion)
  Console.print("{track.markers().map(marker => marker.position)}")  // [30, 45]
  Console.print("{track.limits(gap) == old_limits}")  // true
}
```

## Saving and reopening a track
End or cancel any gesture first. Then save what `save` reads, and your undo and redo lists, all at the same moment. No call reads the spacing back, so you have to keep it yourself.

`rebuild` makes another track, with its own ids, so a list that still has the old ones can silently move the wrong marker. Pass each saved list through `carry_over` just once each time you reopen, and look up any other saved ids in the same map. If a list names a removed marker, throw all of that list away, since the old track would have refused all of it too.

```stet
import local/markers { Limits, Marker, MarkerId, Shift, Track }

data Saved {
  start: Int,
  end: Int,
  spacing: Limits,
  markers: List<Marker>,
  limits: List<Limits>,
}

// `spacing` is what the track was made with.
fn save(track: Track, spacing: Limits) -> Saved {
  Saved {
    start: track.start(),
    end: track.end(),
    spacing,
    markers: track.markers(),
    limits: track.all_limits(),
  }
}

// Returns the new track, and the new id for each saved one.
fn rebuild(saved: Saved) -> (Track, Map<MarkerId, MarkerId>) {
  var track = Track.new(saved.start, saved.end, saved.spacing), new_ids = Map<MarkerId, MarkerId>()
  if saved.markers.is_empty() {
    // The only gap has no name, so it can only get its limits from a removal.
    stand_in = track.insert(saved.start)
    track.remove(stand_in, joined: saved.limits[0])
    return (track, new_ids)
  }

  for i, marker in saved.markers {
    // The gap after a marker reaches to the end until the next one is there.
    after = if i == saved.markers.size - 1 { saved.limits[i + 1] } else { Limits {} }
    id = track.insert(marker.position, before: saved.limits[i], after: after)
    if marker.is_locked { track.lock(id) }
    new_ids[marker.id] = id
  }

  (track, new_ids)
}

// Returns none if the list names a marker that was removed.
fn carry_over(moved: [Shift], new_ids: Map<MarkerId, MarkerId>) -> List<Shift>? {
  var carried = List<Shift>()
  for shift in moved {
    carried.push(Shift { ..shift, id: try new_ids.get(shift.id) })
  }

  carried
}

fn main() {
  spacing = Limits { min: 10, max: 40 }
  var track = Track.new(0, 100, spacing)
  red = track.insert(50)
  _ = track.insert(30)
  green = track.insert(90)
  var undo_lists = List<List<Shift>>()
  undo_lists.push(track.move_to(green, 80).moved)
  track.remove(green)
  undo_lists.push(track.move_to(red, 65).moved)
  saved = save(track, spacing)

  // Green was removed, so only red's list is carried over.
  var (reopened, new_ids) = rebuild(saved)
  carried = undo_lists.filter_map(moved => carry_over(moved, new_ids))
  Console.print("{carried.size}")  // 1
  Console.print("{reopened.markers().map(marker => marker.position)}")  // [30, 65]
  _ = reopened.put_back(carried[0])
  Console.print("{reopened.markers().map(marker => marker.position)}")  // [30, 50]
}
```

## Other languages
Build the package with `stet build --lib python markers.stet -o dist/python`, or with `c`, `rust`, `js` or `wasm` in place of `python`. Go uses the C library. The tests in test/python, test/c, test/go and test/rust show the calls.

### Python
- A shift's `from` is spelled `from_`.
- Only `too_narrow`, `too_wide`, `locked`, `too_close` and `too_far_apart` can be named in an `except`, and the last two have their stops in `error.args`. For other refusals, catch `Refusal` and compare it, as in `error == Refusal.no_drag`.
- Invalid limits raise `InvalidArgument`.
- A track can't be copied, so you can't undo by going back to a copy. Use `put_back`.

### C, C++ and Go
In a plain call, invalid limits abort the process. Use `markers_Limits_checked` on any that may be invalid.

Every list that a call returns is yours, and outlasts the track. You have to free each one yourself, once, which no other language needs.

| What a call returned | What frees it |
|-|-|
| The list from `markers()` | `markers_drop_MarkerList` |
| The list from `all_limits()` | `markers_drop_LimitsList` |
| The list from `end_drag`, `cancel_drag` or `put_back` | `markers_drop_ShiftList` |
| An `Outcome` or an `Insertion`, with its `moved` | `markers_drop_Outcome` or `markers_drop_Insertion` |

If you call through a `markers_Heap`, a list belongs to the heap that it was read with, and is lost if that heap is. So pass no heap, or another one, when you read or free a list that has to outlast the track's heap.

### JavaScript and Wasm
Keep positions and limits less than 2^53 from zero, or a call can change the track and then throw in place of its answer.

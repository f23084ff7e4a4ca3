# markers
Ordered markers on a line with minimum and maximum gaps, where moving one pushes or pulls the others only as far as it must. It suits gradient stops, pane dividers and timed cues.

Add it to a program with `stet add PATH/TO/THIS/FOLDER local/markers`.

```stet
import local/markers { Limits, Track }

fn main() {
  // Markers on this track have to be at least 10 apart.
  var track = Track.new(0, 100, spacing: Limits { min: 10 })
  red = track.insert(20)
  green = track.insert(40)
  blue = track.insert(80)
  track.set_limits(:after(red), Limits { min: 10, max: 25 })
  track.lock(blue)

  // Red pushes green until green is up against blue.
  track.begin_drag(red)
  outcome = track.drag_to(95)
  Console.print("{outcome.position}")  // 60
  Console.print("{outcome.moved.map(shift => shift.id) == [red, green]}")  // true
  Console.print("{outcome.stopped_by == :lock(blue)}")  // true

  // Green comes back as red does.
  _ = track.drag_to(20)
  _ = track.end_drag()
  Console.print("{track.markers().map(marker => marker.position)}")  // [20, 40, 80]
}
```

demo/main.stet drags a pane divider, resizes the window, squeezes in another divider and undoes a move, and draws each step:

    [........a........b.........c..........D......] inner panes are 4 to 14 wide, and d is locked
    [........a............b.....c..........D......] drag b to 21: moved b
    [............a.............b...c.......D......] drag b to 26: moved a, b, c
    [................a.............b...c...D......] drag b to 44: moved a, b, c; stopped by the lock on d
    [......a...b.............c.............D......] drag b to 0: moved a, b, c; stopped by the lock on d
    [........a........b.........c..........D......] drag b to 17: moved a, b, c
    The gesture left 0 dividers out of place.
    [........A........b.........c..........d......] now a is locked instead
    [........A...b...c...d] resize to 10: moved b, c, d; stopped by the lock on a
    [........A........b....c...d] resize to 26: moved b, c, d
    [........A.....b...e...c...d] insert e at 20: moved b; stopped by the right edge
    [........A...b...e...c...d..] move d to 24: moved b, e, c, d
    [........A.....b...e...c...d] undo: moved b, e, c, d
    [........A...b...e...c...d..] redo: moved b, e, c, d

For Python, build a wheel with `stet build --lib python -o dist/python`. test/python/test_markers.py shows the same calls there. A shift's `from` is spelled `from_`. Only `too_narrow`, `too_wide`, `locked`, `too_close` and `too_far_apart` can be named in an `except`, and the last two have their stops in `error.args`. For other refusals, catch `Refusal` and compare it, as in `error == Refusal.no_drag`.

## Who frees a list
Every list that a call returns is yours. It stays as it was whatever you then do to the track, even if you free the track. So you can read `markers()` once, and move each marker as you loop over it.

In C, C++ and Go, which use the C library, you have to free each list yourself, once. In every other language, it's freed for you.

| What a call returned | What frees it |
|-|-|
| The list from `markers()` | `markers_drop_MarkerList` |
| The list from `all_limits()` | `markers_drop_LimitsList` |
| The list from `end_drag`, `cancel_drag` or `put_back` | `markers_drop_ShiftList` |
| An `Outcome` or an `Insertion`, with its `moved` | `markers_drop_Outcome` or `markers_drop_Insertion` |

If you call through a `markers_Heap`, a list belongs to the heap that it was read with, and is lost if that heap is. So pass no heap, or another one, when you read or free a list that has to outlast the track's. test/c/test_markers.c shows the calls.

## Calls
| Call | What it does |
|-|-|
| `Track.new(start, end, spacing)` | Makes an empty track. The boundaries are inclusive, and can be any Ints. `spacing` is the limits that gaps between markers start with, and by default there are none. |
| `insert(position, before, after)` | Adds a marker and returns its id. `before` and `after` are optional limits for the gaps beside it. |
| `insert_making_room(position, before, after)` | Like `insert`, but pushes or pulls other markers. The new one lands as near to `position` as it can. |
| `remove(id, joined)` | Removes a marker, even a locked one. `joined` is optional limits for the gap that's left. |
| `set_limits(gap, limits)` | Sets the limits of the gap `:before(id)` or `:after(id)`, which may reach to a boundary. |
| `set_limits_making_room(gap, limits)` | Like `set_limits`, but pushes or pulls markers. The gap's far side gives way first, and the marker that names it moves only if it must. |
| `lock(id)`, `unlock(id)` | Holds a marker in place, or lets it go. |
| `move_to(id, target)` | Moves a marker in one step, as for an arrow key or a typed value. Neighbors stay where they're carried. |
| `move_boundary(boundary, target)` | Moves `:start` or `:end` in one step, inward or outward. The other boundary stays. They may meet, but never cross. |
| `begin_drag(id)`, `begin_boundary_drag(boundary)`, `drag_to(target)` | Moves a marker or boundary in a gesture. Each step is worked out from where the gesture began, so neighbors go back as the pointer does. |
| `end_drag()`, `cancel_drag()` | Ends the gesture. `end_drag` returns the markers that the whole gesture moved. `cancel_drag` undoes it, boundary included, and returns the markers that moved back. |
| `put_back(moved)` | Undoes a move, given the list that it or `end_drag` returned. Returns the markers that went back, and putting those back is a redo. |
| `markers()`, `get(id)`, `limits(gap)`, `all_limits()`, `start()`, `end()`, `dragged()`, `dragged_boundary()` | Read the track. `markers()` and `all_limits()` copy their whole lists, so read them before a loop and not inside it. While a boundary is held, `dragged()` is none, so ask both to tell whether a gesture is under way. |

`move_to`, `move_boundary`, `drag_to` and `set_limits_making_room` return an `Outcome`:
- `position` is where the marker or boundary ended up.
- `moved` has the `id`, `from` and `to` of each marker that this call moved, in order. It never lists a boundary.
- `stopped_by` is `:lock(id)`, `:start` or `:end`, or none if the target was reached. For `set_limits_making_room`, the target is where the marker that names the gap stood.

`insert_making_room` returns an `Insertion`, which has those fields and the new marker's `id`. Its `moved` lists only the other markers.

Making room never moves a boundary or a locked marker. If no legal layout exists, it fails with `:too_close(before, after)` or `:too_far_apart(before, after)`, which hold the nearest lock or boundary on each side of the gap.

`put_back` sends each listed marker to its `from`, all in one step, even if it has moved again since. The list may be in any order. A marker's first entry counts, so the lists from several moves, joined oldest first, undo them all. The track keeps no history, so keep the lists yourself. Nothing else moves or changes: to undo a resize, move the boundary back first, and then put back the resize's list. An edit that made room has its own steps, below.

If the track has changed since the move, there may be no legal way back. Then nothing moves, and `put_back` fails with the first of these that applies:
- `:drag_in_progress` during a gesture, even for an empty list.
- `:unknown_marker` if a listed marker isn't on the track.
- `:outside_track` if one would land beyond a boundary.
- `:locked(id)` if a locked marker would have to move.
- `:too_narrow` or `:too_wide` if a gap would break its limits. Markers that would pass each other count as too narrow.

A plain `insert`, `remove` or `set_limits` never pushes, and fails with a `Refusal` if a gap would break its limits. During a gesture every other change is refused. Unless you give other limits:
- Both halves of a split gap keep its limits. But a boundary's limits stay at the boundary, and the half between two markers gets `spacing`.
- A joined gap keeps the limits of the half that touched a boundary, or else of the earlier half. Removing the only marker leaves no limits.

Use an id only with the track that it came from. Every track numbers its markers from 1, so another track's id usually isn't refused, and names the wrong marker. Likewise, if you undo by going back to a copy of a track, forget the ids that were made since, as they'll be given out again.

`Limits { min, max }` are inclusive, and either can be left out. A negative `min`, or a `max` below it, is a caller's bug and panics, so pass numbers that a user typed through `Limits.checked(min, max)`, which returns none for those.

A call takes at most time in proportion to the number of markers, and for `put_back`, the length of its list. A drag step took 5 µs with 1,000 markers, and 7 ms with a million. Finding a marker by its id takes a search, so a call for each marker adds up: setting every gap's limits took 0.04 s with 10,000 markers, and 19 s with 200,000. The steps for reopening a track, below, only search for the markers that they lock. From Python, they took under 1 s for a million unlocked markers, 0.1 s for 20,000 locked ones and 6 s for 200,000 locked ones. Making room goes over the whole track even if nothing has to move, and took under 1 ms with 10,000 markers and 65 ms with a million. From Python, putting back took 12 ms for 20,000 markers, and 1 to 2 s for a million.

## Undoing an edit that made room
The gap's new limits can stop the markers from going back, and its old ones may not fit until they have. So the gap has to have no limits in between. These steps always work if you follow them straight after the edit.

Before `set_limits_making_room(gap, …)`, note `limits(gap)`. Keep the outcome's `moved`. To undo it:
1. Clear the gap's limits, with a plain `set_limits(gap, Limits {})`.
2. Call `put_back(moved)`.
3. Set the limits that you noted, with a plain `set_limits`.

Before `insert_making_room(position, …)`, note the gap that it will split, and that gap's limits. That's the gap after the last marker that's at or before `position`, or if there's no such marker, the gap before the first one. Go by the position that you ask for, since the new marker may land elsewhere. If the track has no markers, just note the one item of `all_limits()`. Keep the insertion's `id` and `moved`. To undo it:
1. If the track had no markers, call `remove(id)` with the limits that you noted as `joined`, and you're done.
2. Otherwise, call `remove(id, joined: Limits {})`. That means no limits, and isn't the same as leaving `joined` out.
3. Follow the three steps above, with the gap and the limits that you noted.

```stet
import local/markers { Gap, Insertion, Limits, Shift, Track }

// `old_limits` is what the gap had just before the edit, and `moved` is what the edit reported.
fn undo_limits(edit track: Track, gap: Gap, old_limits: Limits, moved: [Shift]) {
  track.set_limits(gap, Limits {})
  _ = track.put_back(moved)
  track.set_limits(gap, old_limits)
}

// The gap that an insert splits. It has no name if the track has no markers.
data Split { gap: Gap?, limits: Limits }

// Call this just before the insert, with the position that you'll ask for.
fn note_split(track: Track, position: Int) -> Split {
  markers = track.markers()
  index = markers.count(marker => marker.position <= position)
  limits = track.all_limits()[index]
  if markers.is_empty() { return Split { gap: none, limits } }
  if index == 0 { return Split { gap: :before(markers[0].id), limits } }
  Split { gap: :after(markers[index - 1].id), limits }
}

fn undo_insert(edit track: Track, split: Split, insertion: Insertion) {
  if split.gap is some(gap) {
    track.remove(insertion.id, joined: Limits {})
    undo_limits(edit track, gap, split.limits, insertion.moved)
  } else {
    track.remove(insertion.id, joined: split.limits)
  }
}

fn main() {
  var track = Track.new(0, 100, spacing: Limits { min: 10, max: 15 })
  gap = Gap.after(track.insert(30))
  _ = track.insert(45)

  old_limits = track.limits(gap) else return
  outcome = track.set_limits_making_room(gap, Limits { min: 80 })
  Console.print("{track.markers().map(marker => marker.position)}")  // [20, 100]
  undo_limits(edit track, gap, old_limits, outcome.moved)
  Console.print("{track.markers().map(marker => marker.position)}")  // [30, 45]

  split = note_split(track, 37)
  insertion = track.insert_making_room(37)
  Console.print("{track.markers().map(marker => marker.position)}")  // [27, 37, 47]
  undo_insert(edit track, split, insertion)
  Console.print("{track.markers().map(marker => marker.position)}")  // [30, 45]
  Console.print("{track.limits(gap) == old_limits}")  // true
}
```

## Saving and reopening a track
A rebuilt track is another track, with its own ids. A list can't show which track it came from, so one that still has the old ids can silently move the wrong marker. These steps work for every track outside a gesture, so end or cancel any gesture first.

Save all of these, at the same moment:
- `start()` and `end()`.
- The `spacing` that you gave `Track.new`. No call reads it back, so keep it yourself.
- `markers()`, in order, with each one's `id`, `position` and `is_locked`.
- `all_limits()`, in order.
- Your undo and redo lists.

To reopen it:
1. Make a new track with the saved boundaries and spacing.
2. Insert each marker with a plain `insert`, in the saved order. For `before`, pass the saved limits of the gap before it. For `after`, pass `Limits {}`, which means no limits and isn't the same as leaving it out. But for the last marker's `after`, pass the saved limits of the last gap. Lock the marker if it was locked, and note which new id its saved id has become.
3. If there are no markers, insert one at the start, and remove it with the one saved gap's limits as `joined`.
4. In each saved list, replace every entry's `id` with its new one, and leave `from` and `to` alone. Do this just once each time you reopen, and likewise for any other ids that you saved.
5. If a list names a marker that has no new id, that marker was removed. Throw the whole list away, and not just that entry, since the old track would have refused all of it too. Keep your other lists.

```stet
import local/markers { Limits, Marker, MarkerId, Shift, Track }

data Saved {
  start: Int,
  end: Int,
  spacing: Limits,
  markers: List<Marker>,
  limits: List<Limits>,
}

// `spacing` is what the track was made with.
fn save(track: Track, spacing: Limits) -> Saved {
  Saved {
    start: track.start(),
    end: track.end(),
    spacing,
    markers: track.markers(),
    limits: track.all_limits(),
  }
}

// Returns the new track, and the new id for each saved one.
fn rebuild(saved: Saved) -> (Track, Map<MarkerId, MarkerId>) {
  var track = Track.new(saved.start, saved.end, saved.spacing), new_ids = Map<MarkerId, MarkerId>()
  if saved.markers.is_empty() {
    stand_in = track.insert(saved.start)
    track.remove(stand_in, joined: saved.limits[0])
    return (track, new_ids)
  }

  for i, marker in saved.markers {
    // The gap after a marker reaches to the end until the next one is there.
    after = if i == saved.markers.size - 1 { saved.limits[i + 1] } else { Limits {} }
    id = track.insert(marker.position, before: saved.limits[i], after: after)
    if marker.is_locked { track.lock(id) }
    new_ids[marker.id] = id
  }

  (track, new_ids)
}

// Returns none if the list names a marker that was removed.
fn carry_over(moved: [Shift], new_ids: Map<MarkerId, MarkerId>) -> List<Shift>? {
  var carried = List<Shift>()
  for shift in moved {
    carried.push(Shift { ..shift, id: try new_ids.get(shift.id) })
  }

  carried
}

fn main() {
  spacing = Limits { min: 10, max: 40 }
  var track = Track.new(0, 100, spacing)
  red = track.insert(50)
  _ = track.insert(30)
  green = track.insert(90)
  var undo_lists = List<List<Shift>>()
  undo_lists.push(track.move_to(green, 80).moved)
  track.remove(green)
  undo_lists.push(track.move_to(red, 65).moved)
  saved = save(track, spacing)

  // Green was removed, so only red's list is carried over.
  var (reopened, new_ids) = rebuild(saved)
  carried = undo_lists.filter_map(moved => carry_over(moved, new_ids))
  Console.print("{carried.size}")  // 1
  Console.print("{reopened.markers().map(marker => marker.position)}")  // [30, 65]
  _ = reopened.put_back(carried[0])
  Console.print("{reopened.markers().map(marker => marker.position)}")  // [30, 50]
}
```

## What's proved
These hold for every track, however long, and every request. A layout is *legal* if the markers keep their order, every gap is within its limits, and the locked markers and the boundaries stay put, apart from a boundary that you're moving.

Any call:
- Markers stay in order between the boundaries, and every gap stays within its limits.
- No call moves a locked marker. A boundary is moved only by `move_boundary` for that boundary, or by a gesture that holds it.
- A refused call changes nothing. Its `Refusal` gives the true reason, and `:too_narrow` and `:too_wide` carry the limits of the first gap that would break them.
- A removed marker's id never names a marker on that track again.
- Every call ends. Given valid limits, none panics until a track runs out of ids, after 2^56 inserts.

Moves and gestures:
- A marker or boundary reaches its target if any legal layout allows it, and otherwise the nearest point that one does.
- No legal layout that puts it there moves any neighbor less. In a gesture, that's measured from where the gesture began.
- Dragging away and back within one gesture restores the track exactly, and so does canceling. A gesture leaves the markers and boundaries where one move to its last target would.
- `moved` lists exactly the markers that this call moved. `end_drag` lists those that the whole gesture did.
- `stopped_by` is there exactly when the move fell short. It names a lock or boundary that would have stopped it there by itself. If one ahead and one behind both would, it names the one ahead.
- A move changes no lock and no limits.
- `move_to` and `begin_drag` are refused only for an unknown marker or during a gesture, `move_boundary` and `begin_boundary_drag` only during a gesture, and `drag_to`, `end_drag` and `cancel_drag` only outside one.

Making room:
- A new marker gets the same place in the order as with the plain call. Only layouts with that order count, so it can be refused when there's room elsewhere on the track.
- The gaps get the same limits as with the plain call. No other limits change, and no id or lock does.
- A new marker aims for the asked position, and a marker whose gap gets new limits aims to stay where it is. It ends up at that target if any legal layout allows it, and otherwise at the nearest point that one does. No legal layout that puts it there moves any neighbor less.
- `moved` lists exactly the markers that moved, apart from a new one. `stopped_by` is there exactly when the marker missed its target, and names what would then stop a `move_to` there.
- If the plain call would be accepted, the track ends up just as it would after that call.
- It's refused for a gesture first, then for an unknown marker or a position off the track, and otherwise only if no legal layout exists. That last refusal names the nearest lock or boundary on each side. They really are too close for the minimums between them, or too far apart for the maximums.

Putting back:
- Each listed marker ends up at the `from` of its first entry, and nothing else changes. The result lists exactly the markers that moved, in order.
- It's accepted exactly when there's no gesture, every listed marker is on the track, and the layout would be legal. Refusals come in the order given above, and `:locked` names the first locked marker from the start that would move.
- Straight after you move or drag a marker, putting back the list from `move_to` or `end_drag` is accepted and restores the track exactly. Putting back that result leaves the track exactly as the move did. This doesn't hold for moving or dragging a boundary, or for making room, whose lists can be refused even straight away.
- Straight after any `put_back`, putting back its result is accepted and restores the track exactly.
- The lists from any number of `move_to` calls in a row, joined oldest first, undo them all.

Plain edits:
- Outside a gesture, `insert`, `remove` and `set_limits` are accepted exactly when any marker that they name is on the track, and every gap would be within its limits afterward. For `insert`, that's with the new marker after any others at its position.
- They move no marker and change no lock. The gaps that they split, join or name get the limits described above, and every other gap keeps its own.
- `lock` and `unlock` are refused only for an unknown marker or during a gesture, and change nothing but that marker's lock.
- `get` and `limits` read the marker or gap that they're asked for, and `Limits.checked` accepts exactly the valid limits.

Undoing an edit that made room, by the functions shown above:
- Straight after the edit, the undo is never refused. It restores every marker's id, position and lock, and every gap's limits, and leaves the boundaries and the spacing alone.

Saving and reopening, by the functions shown above:
- Rebuilding is never refused. It gives the same boundaries, spacing, positions, locks and limits, with the markers in the same order.
- A list is thrown away exactly when it names a marker that wasn't saved. Otherwise each entry keeps its `from` and `to`, and names the marker that has the same place in the order.

The proofs stop at the package's Stet calls. They don't cover time and memory, or the code that passes values to and from other languages. In JavaScript and Wasm, keep coordinates and limits less than 2^53 from zero, or a call can change the track and then throw in place of its answer.

## What's checked at run time
- That a `Limits` has no negative `min`, and no `max` below it.
- That a track hasn't run out of ids.

## What's only tested
- That `spacing` has no limits by default.
- The wording of a refusal's message, and the demo.
- That a resize is undone by moving the boundary back, and then putting back its list.
- That a list that's carried over moves the same markers as it would have on the saved track.
- That the examples on this page print what they say, and that their steps are the ones in recipes.stet, which the proofs are about.
- That putting back 20,000 markers takes under a second.
- That a list stays as it was read, in Stet, Python, C, Go and Rust. From C, that's tested after every kind of change, under valgrind, and a script checks that no call's result points into the track.
- Calls from Python, including a drag, a resize, making room and an undo among 200,000 markers, and threads that share a track. Other calls from C, Go and Rust, and calls from JavaScript and Wasm, have only been tried by hand.

The other times above were measured by hand, and no test checks them.

In case a claim shares a mistake with the code, tests also compare the package with a separate model. For moves and making room it tries every layout of a short track, and plain edits and putting back are tried at every place on a track of 20 markers too.

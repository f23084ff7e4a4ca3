# Reviews
The owner has since settled point 2 as built, and had points 3, 9, 10, 11 and 13 mended. README.md says what holds today.

## 2027-01-09, at 9e1193b
No bug found.

### What I tried
- 480,000 random requests of every kind, against a new model that works by narrowing each marker's range. They had ties, locks, fixed widths, stale and joined undo lists, and coordinates out to both ends of an Int. Every answer, refusal and layout matched from Python, C, Go and Rust. So did the 417,760 that fit a JavaScript number, from JavaScript and Wasm.
- README's example as a package that another program adds, and the demo.
- Bad arguments from Python and JavaScript, such as fractions, NaN, huge numbers and lists of the wrong thing. Each raised an error. Changing a result or an argument afterward didn't change the track in JavaScript or Wasm.
- Putting back long lists that were shuffled, repeated, all at one coordinate or full of unknown ids. 20,000 markers took under 40 ms from Python, JavaScript and Wasm, and a million about 2 s from Python. A track's memory didn't grow over 9,000 moves and undos.

### For the owner to decide
None of these breaks a stated rule, but each could hurt a user. Unless it says otherwise, each starts from a track from 0 to 100, with a minimum spacing of 10, and A, B and C at 30, 45 and 80.

1. **An undo list from another track silently moves the wrong marker.** Move C to 90, and put that list back on a second track, with no limits and markers at 5, 6 and 7. The one at 7 jumps to 80. A list that's kept after going back to a copy of a track does the same. README warns of this for ids, but an editor with one undo stack and several tracks could easily do it. Should ids be tied to their track?
2. **A listed marker doesn't always go back.** Move A to 32, and then B to 10, which carries A to 0. Putting back the first move is refused as `too_narrow`, since A would pass B. The ticket says that it goes back "even if it has been moved again since", but that would break the order here. This is the open question in NOTES.md.
3. **A resize, or making room, can't always be undone by its list alone, even straight away.** Move the end to 50 and put that back: `outside_track`. Insert at 35, making room, and put that back: `too_narrow`. The caller has to undo the boundary, insert or limits first. Should there be an undo for these?
4. **Making room can be refused when there's room one place along.** With only two markers, locked at 40 and 55, an insert at 54 that makes room fails as `too_close`, though 65 is free.
5. **Removing a marker can silently drop a limit.** With no spacing and markers at 20, 40, 60 and 80, give the gap from 40 to 60 a minimum of 15, and remove the marker at 40. The one at 60 can now be moved to 20.
6. **JavaScript and Wasm accept coordinates that they can't give back.** On `new Track(0, 2n ** 60n)`, moving a marker to `2n ** 53n` makes the move and then throws `AnswerLost`, so its undo list is lost. `markers()` throws too, until the marker is moved back. Times in nanoseconds since 1970 are that large.
7. **From C, invalid limits abort the process,** as in a plain `markers_Track_new` with a `min` of -5. Python and JavaScript raise an error instead. README says to pass typed numbers through `Limits.checked`.
8. **A call for each marker takes quadratic time.** Inserting 100,000 markers from the end took 8 s, and removing them took 5 s. With 20,000, which is the size that NOTES.md asks for, each took 0.2 s.

## 2027-01-09, at 8246018
No bug found. This second review looked where the one above didn't.

### What I tried
- Release builds, on 3,000 random tracks with coordinates out to just under 2^53. JavaScript and Wasm gave the same answers and refusal messages as Python in all 1.76 million calls, counting reads. The tests of markers.stet also pass as JavaScript and Wasm.
- Undo as an editor would use it: a stack undone and redone a step at a time, the joined lists of a gesture's steps, and README's way to undo a resize. Each restored the track exactly, in over 12,000 tries. So did the way to undo making room in 9 below, in over 11,000. A joined list of four million entries took under a second.
- Eight goroutines that moved, dragged and undid on one track, with Go's race detector, and 30,000 requests from C under valgrind. There was no race, leak or bad access, apart from 13 below.
- Saving an undo list as JSON from Stet, copying a track during a gesture, and pickling results and refusals in Python. Invalid limits in JSON are refused. So are the boundaries' hidden id of 0, and a write through `markers()` from Stet.
- Adding calls to a scratch copy that move a locked marker, move a boundary or reuse an id. The prover rejected each one.

### For the owner to decide
None of these breaks a stated rule. Each is on a track from 0 to 100, and the numbers go on from those above.

9. **Undoing the edit first, as 3 suggests, isn't enough if the gap has a maximum.** With a spacing of 10 to 40 and markers at 60 and 100, make room for a minimum of 50 between them, naming the gap by the first. That one goes to 50. Now `put_back` is refused, and so is setting the old limits. Making room for the old limits and then putting back is accepted, but silently leaves the markers at 60 and **90**. Likewise, with a spacing of 10 to 15 and markers at 30 and 45, insert at 37, making room, and both `remove` and `put_back` are refused. What works is to clear the gap's limits (for an insert, by `remove(id, joined: Limits {})`), put back, and then set the old ones. README doesn't say so.
10. **A track can't be saved, and rebuilding it renumbers its markers.** Insert at 50 and then 30, and move the first to 80. Rebuild the track from `markers()`, and put back the saved list. The marker at 30 jumps to 50, and the one at 80 stays. This is 1 again, but it only takes reopening a document. Python and JavaScript can't copy a track either, and no call reads its `spacing`.
11. **README's advice on loading a track fails if it's taken literally.** With a spacing of 10 to 40 and markers at 30, 45 and 80, insert each into a new track with its saved `before` and `after`. All three are refused as `too_wide`, since `after` reaches to the end until the next marker is there. It works if `after` is `Limits {}` for all but the last.
12. **Giving a gap only a maximum drops the track's minimum spacing there.** With a minimum spacing of 10 and markers at 30 and 45, set `Limits { max: 20 }` between them, and both can then stand at 45. In JavaScript, a misspelled field such as `{ minimum: 10 }` silently means no limit.
13. **From C, moving each marker in a loop over `markers()` reads freed memory.** The first move frees the list that the loop is reading, and the loop carries on with no error. The header's general rule on borrows forbids this, but README and the comment on `markers()` don't mention it.
14. **Released packages call three proved rules "not proved".** `Track`'s generated documentation says so of the rules that a locked marker never moves, a boundary moves only when asked, and a removed id never returns. They are proved, as the scratch copy showed, so the label seems to be the toolchain's mistake. A reader may still doubt README.

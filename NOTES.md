# Notes

## Open questions about the spec
None.

## Rules that must always hold
1. My markers stay in order between the boundaries, and every gap stays within its limits.
2. A marker that I locked never moves, and a boundary moves only when I move or drag that boundary.
3. A marker or boundary goes where I ask, or else to the nearest legal point, and each neighbor
   moves the least distance that makes that legal.
4. The result names exactly the markers that moved, and the lock or boundary that stopped them.
5. There's one gesture at a time, and during it every other change is refused. Dragging away and
   back within it, or canceling, restores the whole track exactly.
6. A request with valid limits is answered or refused, and never crashes my program. If it's
   refused, nothing changes, and I'm told the true reason.
7. Outside a gesture, a plain edit that fits is accepted, and making room then leaves the track just
   as that edit would. Making room is refused for its limits only when no legal layout exists.
8. A plain insert, change of limits or removal never pushes my markers, and no edit changes a lock
   or limits that it isn't about.
9. The id of a marker that I removed never names another on that track.
10. Putting back sends every listed marker to where its first entry came from, and moves nothing
    else, or it's refused whole. Straight after I move or drag a marker, putting back what that move
    or whole gesture reported restores the track exactly, and putting back that result redoes it.
11. Undoing an edit that made room by README.md's steps is never refused, and restores every
    marker's id, position and lock, and every gap's limits.
12. Rebuilding a track by README.md's steps is never refused, and gives the same boundaries,
    spacing, positions, locks and limits.
13. A list that I've read from a track never changes, and is safe to use, whatever I do to the track
    afterward.

## Other rules
- Room can be made for a gap's limits even if the marker that names the gap is locked. The gap's far
  side still gives way, and that marker counts as the nearest lock on its own side.
- If a lock and the other boundary stop a boundary at the same point, the lock is named.
- Tens of thousands of markers are enough, so a call may look at every marker.

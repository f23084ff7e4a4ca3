# Notes

## Open questions about the spec
None.

## Rules that must always hold
1. My markers stay in order between the boundaries, and every gap stays within its limits.
2. A marker that I locked never moves.
3. A marker or boundary goes where I ask, or else to the nearest legal point.
4. Each neighbor moves the least distance that makes my request legal.
5. Dragging a marker or boundary away and back within one gesture, or canceling, restores the whole
   track exactly.
6. The result names exactly the markers that moved, and the lock or boundary that stopped them.
7. A request that's refused changes nothing, and I'm told the true reason.
8. Outside a gesture, an edit that fits is accepted. Making room is refused for its limits only when
   no legal layout exists.
9. An edit leaves my other locks and limits alone. Plain inserts, plain changes of limits and
   removals never push my markers.
10. The id of a marker that I removed never names another on that track.
11. A request with valid limits is answered or refused, and never crashes my program.
12. A boundary moves only when I move or drag that boundary.
13. If a plain edit would be accepted, making room leaves the track just as that edit would.
14. There's one gesture at a time, and during it every other change is refused.
15. If I move or drag a marker, and straight away put back what that move or whole gesture reported,
    the track is exactly as it was. If I then put back that result, it's exactly as the move left
    it.
16. Putting back sends every listed marker to where its first entry came from, or else is refused
    whole. It moves nothing else.
17. A list that I've read from a track never changes, and is safe to use, whatever I do to the track
    afterward.
18. Rebuilding a track by README.md's steps is never refused, and gives the same boundaries,
    spacing, positions, locks and limits.
19. Undoing an edit that made room by README.md's steps is never refused, and restores every marker's
    id, position and lock, and every gap's limits.

## Other rules
- The space beside a boundary is a gap. It has no limits until the user sets some.
- Both halves of a split gap keep its limits, unless the caller gives others. But where a gap at a
  boundary is split, the half that lies between two markers gets the track's spacing.
- A marker can be removed even if it's locked. Unless the caller gives others, the joined gap keeps
  one half's limits (README.md says which), and the other half's are dropped.
- An id belongs to its own track, and keeping tracks' ids apart is the caller's job. Ids carry no
  tag, and README.md warns of it. A rebuilt track is another track, with its own ids.
- Tens of thousands of markers are enough, so a call may look at every marker.
- A marker may stand on a boundary, and the two boundaries may be at the same coordinate.
- Markers may share a coordinate where the gap's minimum is 0. A new one goes after those that are
  already there. Making room never tries another place in the order, even if there's room there.
- A marker that's moved or dragged while it's locked isn't refused. It stays put, and is named as
  the lock that stopped it.
- When room is made for a gap's limits, the marker that names the gap stays still if any legal
  layout allows that, and otherwise moves the least that it can. If it's locked, the gap's far side
  still gives way, and it counts as the nearest lock on its own side.
- Putting back is judged only by the layout that it would leave. A listed marker that's locked is no
  obstacle if it's already where it came from.
- Putting back 20,000 markers takes under a second. The track keeps no history.
- If there are several reasons to refuse a request, a gesture comes first, then an unknown marker, a
  position outside the track, a locked marker that would be put back, and last the limits. A refusal
  for a lock names the first from the start. One for a plain edit or for putting back carries the
  limits of the first gap from the start that would break them. One for making room carries the
  nearest lock or boundary on each side of the gap, the earlier one first.
- If the lock or boundary ahead and the one behind stop a marker at the same point, the one ahead is
  named. If a lock and the other boundary stop a boundary at the same point, the lock is named.
  Whatever lands exactly on its target wasn't stopped, even if it could go no farther.

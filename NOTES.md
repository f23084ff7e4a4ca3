# Notes

## Open questions about the spec
- **Should inserting a marker or tightening a gap push the neighbors?** The spec only has moves push
  them, and a tightened gap has no obvious side to give way. So such an edit is refused if it
  doesn't fit where the markers stand. The order of inserts can then matter: with a maximum spacing
  of 20, markers at 35, 50 and 65 are accepted in that order, but 65 is refused before 50 is there.
- **Is the space between a boundary and its nearest marker a gap?** Here it is, so that an outer
  pane can have limits too. It has none until the user sets some.
- **Which limits apply when a new marker splits a gap?** Both halves keep the gap's limits, unless
  the caller gives others. But where a gap at a boundary is split, the half that lies between two
  markers gets the track's spacing. So two markers that could be at most 30 apart can be 60 apart
  once there's one between them. The halves could instead share out the limits.
- **Can a marker be removed?** The spec doesn't say. Here it can, even if it's locked, since a lock
  only stops movement. The joined gap keeps one half's limits, and the other half's are dropped
  without warning. The alternative is to add the two together.
- **Should a track refuse another track's id?** Here it can't tell, since each numbers its markers
  from 1. A program that mixes up two tracks' ids moves or removes the wrong marker, without
  warning. To refuse them, `Track.new` would need a tag from its caller, or permission to use
  random numbers.
- **How many markers should a track hold?** The spec gives no size. Here a call may look at every
  marker, so editing each one in turn is slow beyond some tens of thousands (README.md has the
  times). An index by id would speed up `get`, `lock` and `set_limits`, but each insert and removal
  would have to update it.

## Rules that must always hold
1. My markers stay in order between the boundaries, and every gap stays within its limits.
2. A marker that I locked never moves.
3. A marker goes where I ask, or else to the farthest legal point on the way there.
4. Each neighbor moves the least distance that makes my request legal.
5. Dragging away and back within one gesture restores every marker exactly.
6. The result names exactly the markers that moved, and the lock or boundary that stopped them.
7. A request that's refused changes nothing, and I'm told the true reason.
8. Outside a gesture, an edit that fits is accepted.
9. An edit leaves my other markers, locks and limits alone.
10. The id of a marker that I removed never names another on that track.
11. A request with valid limits is answered or refused, and never crashes my program.

## Other rules
- A marker may stand on a boundary, and the two boundaries may be at the same coordinate.
- Markers may share a coordinate where the gap's minimum is 0. A new one goes after those that are
  already there.
- A marker that's moved or dragged while it's locked isn't refused. It stays put, and is named as
  the lock that stopped it.
- If there are several reasons to refuse a request, a gesture comes first, then an unknown marker or
  a position outside the track, and then the first gap from the start that would break its limits.
  That refusal carries the limits that the gap would have had.
- If the lock or boundary ahead and the one behind stop a marker at the same point, the one ahead is
  named. A marker that lands exactly on its target wasn't stopped, even if it could go no farther.

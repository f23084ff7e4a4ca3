// Laws that span several calls, in the terms that a user of the package sees. This file is only
// here for its proofs, and can't be imported.
import ./markers { MarkerId, Track }

// Dragging away and back within one gesture restores every marker exactly, wherever the pointer
// went in between.
pub fn drag_away_and_back(edit track: Track, id: MarkerId, targets: [Int]) {
  claim if (old track).dragged() is none { succeeds }
  claim track.markers() == (old track).markers()

  home = track.get(id)?.position else return
  track.begin_drag(id)
  for target in targets { _ = track.drag_to(target) }
  _ = track.drag_to(home)
  _ = track.end_drag()
}

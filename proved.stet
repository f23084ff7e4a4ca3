// Laws of the package, in the terms that a user of the package sees. This file is only
// here for its proofs, and can't be imported.
import ./markers { MarkerId, Track }

// On any track, each gap that a user can see is within the limits that they can see.
pub proof fn gaps_are_within_limits(track: Track) {
  spec edges = [track.start()] + track.markers().map(marker => marker.position) + [track.end()]

  claim track.all_limits().size == track.markers().size + 1
  claim every i, limits in track.all_limits() {
    width = edges[i + 1] - edges[i]
    limits.min <= width <= (limits.max else width)
  }
}

// On any track, no marker has passed another or left the track.
pub proof fn markers_are_in_order(track: Track, i: Int, j: Int) {
  require 0 <= i <= j < track.markers().size
  claim track.start() <= track.markers()[i].position <= track.markers()[j].position <= track.end()
}

// Dragging away and back within one gesture restores every marker exactly, wherever the pointer
// went in between.
pub fn drag_away_and_back(edit track: Track, id: MarkerId, targets: [Int]) {
  claim if (old track).dragged() is none { succeeds }
  claim track.markers() == (old track).markers()

  home = track.get(id)?.position else return
  track.begin_drag(id)
  for target in targets { _ = track.drag_to(target) }
  _ = track.drag_to(home)
  _ = track.end_drag()
}

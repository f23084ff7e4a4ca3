// The lemma that helps to prove the track's claims.
part of markers

// The markers are in order, so a binary search finds the gap that a position is in.
proof fn Track.finds_gap(self, position: Int, split: Int) {
  require 0 <= split < @gaps.size
  require split == 0 or @points[split].position <= position
  require split == @gaps.size - 1 or position < @points[split + 1].position
  claim split == @gap_at(position)

  prove @markers()[..split].count(marker => marker.position <= position) == split
}

// The geometry of a track. A chain is a list of points, whose first and last are the boundaries,
// and a list of limits, where gaps[i] applies between points[i] and points[i + 1].
//
// The boundaries are kept as locked markers, so that the ends of a chain need no special cases.
import ./limits { Limits }

// Names a marker for as long as it's on its track. Use it only with the track that it came from.
pub type MarkerId = distinct Int

pub data Marker { id: MarkerId, position: Int, is_locked: Bool }

// Whether the boundaries are in place, and every gap is within its limits.
pub spec fn is_legal(points: [Marker], gaps: [Limits]) -> Bool {
  gaps.size >= 1
    and points.size == gaps.size + 1
    and points[0].is_locked
    and points[gaps.size].is_locked
    and every i, gap in gaps { gap.allows(points[i + 1].position - points[i].position) }
}

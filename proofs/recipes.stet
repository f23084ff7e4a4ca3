// The terms that the claims on rebuilding are written in.
part of recipes

// Whether a track could have been saved as this.
pub spec fn Saved.is_legal(self) -> Bool {
  @limits.size == @markers.size + 1
    and (every i, limits in @limits { limits.allows(@edge(i + 1) - @edge(i)) })
    and (every marker in @markers { @start <= marker.position <= @end })
    and every i, marker in @markers {
      every j in 0..i {
        @markers[j].id != marker.id and @markers[j].position <= marker.position
      }
    }
}

// Where the gap at `at` begins. The end comes after the last gap.
spec fn Saved.edge(self, at: Int) -> Int {
  if at <= 0 { @start } else if at > @markers.size { @end } else { @markers[at - 1].position }
}

// Whether a track has just the first `count` saved markers, and `new_ids` leads to each of them.
pub spec fn Saved.is_rebuilt_up_to(
  self,
  count: Int,
  track: Track,
  new_ids: Map<MarkerId, MarkerId>,
) -> Bool {
  now = track.markers()
  (track.start(), track.end()) == (@start, @end)
    and track.has_spacing(@spacing)
    and track.dragged() is none
    and track.dragged_boundary() is none
    and now.size == count <= @markers.size
    and (every i in 0..count {
      (now[i].position, now[i].is_locked) == (@markers[i].position, @markers[i].is_locked)
        and new_ids.get(@markers[i].id) == now[i].id
    })
    and every id: MarkerId {
      if new_ids.has(id) {
        any i in 0..count { @markers[i].id == id }
      }
    }
}

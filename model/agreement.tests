// Compares a track with the model.
import markers { Boundary, Limits, Marker, Shift }
import ./model { Side }
import ./pair { Pair }
import ./steps { Position, SmallLimits, Step, apply, end, start }

// Generated steps on a short track

test "a track agrees with the model" (
  spacing: SmallLimits,
  first: [Position; 4],
  steps: List<Step>,
) {
  var pair = Pair.new(start, end, spacing.limits())
  for position in first { apply(edit pair, :insert(position, none, none)) }
  for step in steps { apply(edit pair, step) }
}

test "any moves are undone by putting back their lists, joined oldest first" (
  spacing: SmallLimits,
  first: [Position; 4],
  moves: List<(u8, Position)>,
) {
  var pair = Pair.new(start, end, spacing.limits())
  for position in first { apply(edit pair, :insert(position, none, none)) }
  before = copy pair.track
  for (pick, target) in moves { apply(edit pair, :move_to(pick, target)) }
  apply(edit pair, :put_back_reported(0))
  expect pair.track == before
}

// Every case on a short track

// A test that calls this is run for three markers with each mix of limits and locks.
fn each_short_pair() -> Pair {
  // Each gap starts 2 wide. These let it do anything, only shrink, only grow, or a little of each.
  choices = [Limits {}, Limits { max: 2 }, Limits { min: 2 }, Limits { min: 1, max: 3 }]
  var pair = Pair.new(start, end, Limits {})
  for position in [-1, 1, 3] { pair.insert(position, each(choices), none) }
  pair.set_limits(2, :after, each(choices))
  for pick in u8(0)..3 {
    if each(false, true) { apply(edit pair, :lock(pick)) }
  }

  pair
}

test "every move of three markers agrees with the model, whatever their limits and locks" {
  pair = each_short_pair()
  for pick in u8(0)..3 {
    for target in start - 1..=end + 1 {
      var trial = copy pair
      apply(edit trial, :move_to(pick, target))
    }
  }
}

test "every move of a boundary agrees with the model, whatever the limits and locks" {
  pair = each_short_pair()
  for boundary in Boundary.all {
    for target in start - 5..=end + 5 {
      var trial = copy pair
      trial.move(:boundary(boundary), target)
      trial.compare()
    }
  }
}

test "making room for a gap's limits agrees with the model, whatever the other limits and locks" {
  pair = each_short_pair()
  tried = [
    Limits { max: 0 },
    Limits { max: 1 },
    Limits { min: 2 },
    Limits { min: 3 },
    Limits { min: 5 },
  ]
  for index in 0..3 {
    for side in Side.all {
      for limits in tried {
        var trial = copy pair
        trial.set_limits_making_room(index, side, limits)
      }
    }
  }
}

test "making room for a marker agrees with the model, whatever the limits and locks" {
  pair = each_short_pair()
  given: [Limits?; 3] = [none, Limits { max: 0 }, Limits { min: 3, max: 4 }]
  for position in start - 1..=end + 1 {
    for before in given {
      for after in given {
        var trial = copy pair
        trial.insert_making_room(position, before, after)
      }
    }
  }
}

test "putting three markers back anywhere agrees with the model, whatever their limits and locks" {
  pair = each_short_pair()
  for first in [start - 1, start, -2, -1, 0, 2] {
    for second in [-2, 0, 1, 2, 4] {
      for third in [0, 2, 3, 4, end, end + 1] {
        var trial = copy pair
        apply(edit trial, :put_back([(2, third), (0, first), (1, second), (2, first)]))
      }
    }
  }
}

test "a resize is undone by moving the boundary back, and then putting back the resize's list" {
  pair = each_short_pair()
  for boundary in Boundary.all {
    for target in start - 5..=end + 5 {
      var track = copy pair.track
      moved = track.move_boundary(boundary, target).moved
      _ = track.move_boundary(boundary, pair.model.edge(boundary))
      _ = track.put_back(moved)
      expect track == pair.track
    }
  }
}

// Edits on a long track, where the model has no layouts to try

// Returns 20 markers that are 1,000 apart, as are the boundaries beside them. No two gaps have the
// same limits, so it shows if any are dropped or swapped. Every third marker is locked.
fn long_pair() -> Pair {
  var pair = Pair.new(-10_000, 11_000, Limits { min: 50, max: 900 })
  for i in 0..20 {
    before = Limits { min: 100 + i, max: 1_990 + i }
    pair.insert(-9_000 + 1_000 * i, before, Limits { min: 200 })
    if i % 3 == 0 { apply(edit pair, :lock(u8(i))) }
  }

  expect pair.model.markers.size == 20
  pair
}

// A gap of the long track meets the first of these, and the other two are just too tight.
const long_limits = [Limits { min: 1_000, max: 1_000 }, Limits { min: 1_001 }, Limits { max: 999 }]

test "an insert anywhere on a long track agrees with the model" {
  pair = long_pair()
  gap = each(0..=20)
  given: [Limits?; 3] = [none, Limits {}, Limits { min: 500, max: 500 }]
  for offset in [-1, 0, 50, 110, 500, 890, 950, 1_000, 1_001] {
    for before in given {
      for after in given {
        var trial = copy pair
        trial.insert(-10_000 + 1_000 * gap + offset, before, after)
      }
    }
  }
}

test "a removal anywhere on a long track agrees with the model" {
  var pair = long_pair()
  joined: Limits? = each(none, some(Limits { min: 2_000 }), some(Limits { min: 2_001 }))
  pair.remove(each(0..20), joined)
}

test "new limits anywhere on a long track agree with the model" {
  var pair = long_pair()
  pair.set_limits(each(0..20), each(Side.all), each(long_limits))
}

test "a lock or an unlock anywhere on a long track agrees with the model" {
  var pair = long_pair()
  pick = u8(each(0..20))
  apply(edit pair, each(Step.lock(pick), Step.unlock(pick)))
}

test "putting back a marker anywhere on a long track agrees with the model" {
  var pair = long_pair()
  Marker { id, position, .. } = pair.model.markers[each(0..20)]
  offset = each(-1_001, -950, -500, 0, 500, 950, 1_001)
  pair.put_back([Shift { id, from: position + offset, to: position }])
}

import system { FakeLog, FakeStdout }

test "the dividers are pushed, pulled, stopped and restored" {
  var stdout = FakeStdout.new()
  code = with Console = edit stdout, Log = FakeLog.new() { main() }
  expect code == 0
  expect stdout.out.utf8_lossy().lines() == [
    "[........a........b.........c..........D......] inner panes are 4 to 14 wide, and d is locked",
    "[........a............b.....c..........D......] drag b to 21: moved b",
    "[............a.............b...c.......D......] drag b to 26: moved a, b, c",
    "[................a.............b...c...D......] drag b to 44: moved a, b, c; stopped by the lock on d",
    "[......a...b.............c.............D......] drag b to 0: moved a, b, c; stopped by the lock on d",
    "[........a........b.........c..........D......] drag b to 17: moved a, b, c",
    "The gesture left 0 dividers out of place.",
    "[........A........b.........c..........d......] now a is locked instead",
    "[........A...b...c...d] resize to 10: moved b, c, d; stopped by the lock on a",
    "[........A........b....c...d] resize to 26: moved b, c, d",
    "[........A.....b...e...c...d] insert e at 20: moved b; stopped by the right edge",
    "[........A...b...e...c...d..] move d to 24: moved b, e, c, d",
    "[........A.....b...e...c...d] undo: moved b, e, c, d",
    "[........A...b...e...c...d..] redo: moved b, e, c, d",
  ]
}

test "a server is told once of what the others served, and never of its own" {
  var tracker = Tracker<Text>.new()
  tracker.record("west", :share)
  expect tracker.report_for("east") == Report {}
  tracker.record("east", :floor)
  tracker.record("west", :floor)
  tracker.record("west", :share)
  tracker.record("north", :share)
  expect tracker.report_for("east") == Report { by_floor: 1, by_share: 2 }
  expect tracker.report_for("east") == Report {}
  expect tracker.report_for("west") == Report { by_floor: 1, by_share: 1 }
}

test "a forgotten server starts afresh, and its service still counts" {
  var tracker = Tracker<Text>.new()
  tracker.record("east", :share)
  tracker.record("west", :share)
  tracker.forget("west")
  tracker.record("east", :share)
  expect tracker.report_for("east") == Report { by_share: 1 }
  expect tracker.report_for("west") == Report {}
}

test "what doesn't fit in a report goes in the next" {
  var tracker = Tracker<Text>.new()
  _ = tracker.report_for("east")
  tracker.total = Tally { by_floor: 1 << 32, by_share: (1 << 32) + 1 }
  expect tracker.report_for("east") == Report { by_floor: 0xffff_ffff, by_share: 0xffff_ffff }
  expect tracker.report_for("east") == Report { by_floor: 1, by_share: 2 }
}

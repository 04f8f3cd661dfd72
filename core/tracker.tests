test "a server is told once of what the others served, and never of its own" {
  var tracker = Tracker<Text>.new()
  tracker.record("west", :share)
  expect tracker.report_for("east") == Report {}
  tracker.record("east", :floor)
  tracker.record("west", :floor)
  tracker.record("west", :share)
  tracker.record("north", :share)
  expect tracker.report_for("east") == Report { by_floor: 1, by_share: 2 }
  expect tracker.report_for("east") == Report {}
  expect tracker.report_for("west") == Report { by_floor: 1, by_share: 1 }
}

test "a forgotten server starts afresh, and its service still counts" {
  var tracker = Tracker<Text>.new()
  tracker.record("east", :share)
  tracker.record("west", :share)
  tracker.forget("west")
  tracker.record("east", :share)
  expect tracker.report_for("east") == Report { by_share: 1 }
  expect tracker.report_for("west") == Report {}
}

test "what doesn't fit in a report is dropped" {
  var tracker = Tracker<Text>.new()
  _ = tracker.report_for("east")
  tracker.total = Tally { by_floor: i128(1) << 63, by_share: i128(1) << 64 }
  most = Int.max_value()
  expect tracker.report_for("east") == Report { by_floor: most, by_share: most }
  expect tracker.report_for("east") == Report {}
}

test "a report is in units" {
  var tracker = Tracker<Text>.new()
  _ = tracker.report_for("north")
  tracker.record("east", :floor, cost: 30)
  tracker.record("east", :share, cost: 7)
  tracker.record("north", :share, cost: 5)
  expect tracker.report_for("north") == Report { by_floor: 30, by_share: 7 }
}

test "the costliest requests are reported in full, however much has been served" {
  var tracker = Tracker<Text>.new()
  tracker.total = Tally { by_floor: i128(1) << 64, by_share: i128(1) << 64 }
  _ = tracker.report_for("east")
  for cost in [0xffff_ffff, 0xffff_ffff, 3] { tracker.record("west", :share, cost) }
  expect tracker.report_for("east") == Report { by_share: 2 * 0xffff_ffff + 3 }
  expect tracker.report_for("east") == Report {}
}

type Server = east | west | north
type Step = record(Server, Reason, Count) | report_for(Server) | forget(Server)

test "a Tracker agrees with a count of what each server hasn't been told" (steps: List<Step>) {
  var tracker = Tracker<Server>.new(), untold = Map<Server, Map<Reason, Int>>()
  for step in steps + Server.all.map(server => Step.report_for(server)) {
    match step {
      :record(server, reason, cost) => {
        tracker.record(server, reason, cost)
        if not untold.has(server) { untold[server] = Map() }
        for other in untold.keys() {
          if other != server { untold[other].get_or_insert(reason, 0) += cost }
        }
      }
      :report_for(server) => {
        report = tracker.report_for(server)
        edit units = untold.get_or_insert(server, Map())
        for (reason, told) in [(Reason.floor, report.by_floor), (Reason.share, report.by_share)] {
          expect told == units.get_or_insert(reason, 0)
          units[reason] -= told
        }
      }
      :forget(server) => {
        tracker.forget(server)
        _ = untold.swap_remove(server)
      }
    }
  }
}

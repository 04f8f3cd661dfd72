test "a server is told once of what the others served, and never of its own" {
  var tracker = Tracker<Text>.new()
  tracker.record("west", :share)
  expect tracker.report_for("east") == Report {}
  tracker.record("east", :floor)
  tracker.record("west", :floor)
  tracker.record("west", :share)
  tracker.record("north", :share)
  expect tracker.report_for("east") == Report { by_floor: 1, by_share: 2 }
  expect tracker.report_for("east") == Report {}
  expect tracker.report_for("west") == Report { by_floor: 1, by_share: 1 }
}

test "a forgotten server starts afresh, and its service still counts" {
  var tracker = Tracker<Text>.new()
  tracker.record("east", :share)
  tracker.record("west", :share)
  tracker.forget("west")
  tracker.record("east", :share)
  expect tracker.report_for("east") == Report { by_share: 1 }
  expect tracker.report_for("west") == Report {}
}

test "what doesn't fit in a report goes in the next" {
  var tracker = Tracker<Text>.new()
  _ = tracker.report_for("east")
  tracker.total = Tally { by_floor: 1 << 32, by_share: (1 << 32) + 1 }
  expect tracker.report_for("east") == Report { by_floor: 0xffff_ffff, by_share: 0xffff_ffff }
  expect tracker.report_for("east") == Report { by_floor: 1, by_share: 2 }
}

type Server = east | west | north
type Step = record(Server, Reason) | report_for(Server) | forget(Server)

test "a Tracker agrees with a list of what each server hasn't been told" (steps: List<Step>) {
  var tracker = Tracker<Server>.new(), untold = Map<Server, List<Reason>>()
  for step in steps + Server.all.map(server => Step.report_for(server)) {
    match step {
      :record(server, reason) => {
        tracker.record(server, reason)
        if not untold.has(server) { untold[server] = [] }
        for other in untold.keys() {
          if other != server { untold[other].push(reason) }
        }
      }
      :report_for(server) => {
        report = tracker.report_for(server)
        reasons = untold.get(server) else []
        expect report.by_floor == reasons.count(reason => reason == :floor)
        expect report.by_share == reasons.count(reason => reason == :share)
        untold[server] = []
      }
      :forget(server) => {
        tracker.forget(server)
        _ = untold.swap_remove(server)
      }
    }
  }
}

// The client's side of using several servers.
import ./profile { Count, Reason, Report, Units }

// These are units, which two billion of the costliest requests would take past an Int.
type Tally { by_floor: i128 = 0, by_share: i128 = 0 }

pub type Tracker<Server: Key + Copy + Owned> {
  total: Tally,
  // How much of the total each server knows of, because it served it or was told.
  known: Map<Server, Tally>,
}

pub fn Tracker.new() -> Tracker<Server> { Tracker { total: Tally {}, known: Map() } }

// Counts a request that a server has served, with the reason and the cost that it gave in its
// reply.
pub fn Tracker.record(edit self, server: Server, reason: Reason, cost: Count = 1) {
  @known.get_or_insert(server, @total).add(reason, cost)
  @total.add(reason, cost)
}

// Returns what the other servers have served since the last report to this one. A server's first
// report is empty. Whatever doesn't fit is dropped, since in a later report it would look recent.
pub fn Tracker.report_for(edit self, server: Server) -> Report {
  edit known = @known.get_or_insert(server, @total)
  report = Report {
    by_floor: Units(min(@total.by_floor - known.by_floor, Int.max_value())),
    by_share: Units(min(@total.by_share - known.by_share, Int.max_value())),
  }

  known = @total
  report
}

// Frees what's kept for a server that the client no longer uses. The others are still told what it
// served.
pub fn Tracker.forget(edit self, server: Server) { _ = @known.swap_remove(server) }

fn Tally.add(edit self, reason: Reason, cost: Count) {
  match reason {
    :floor => @by_floor += cost
    :share => @by_share += cost
  }
}

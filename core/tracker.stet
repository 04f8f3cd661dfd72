// The client's side of using several servers.
import ./profile { Count, Reason, Report }

// These are units, which a few million of the costliest requests would take past a Size.
type Tally { by_floor: i128 = 0, by_share: i128 = 0 }

pub type Tracker<Server: Key + Copy + Owned> {
  total: Tally,
  // How much of the total each server knows of, because it served it or was told.
  known: Map<Server, Tally>,
}

pub fn Tracker.new() -> Tracker<Server> { Tracker { total: Tally {}, known: Map() } }

// Counts a request that a server has served, with the reason and the cost that it gave in its
// reply.
pub fn Tracker.record(edit self, server: Server, reason: Reason, cost: Count = 1) {
  @known.get_or_insert(server, @total).add(reason, cost)
  @total.add(reason, cost)
}

// Returns what the other servers have served since the last report to this one. A server's first
// report is empty, and whatever doesn't fit in a report goes in the next.
pub fn Tracker.report_for(edit self, server: Server) -> Report {
  edit known = @known.get_or_insert(server, @total)
  report = Report {
    by_floor: u32(min(@total.by_floor - known.by_floor, 0xffff_ffff)),
    by_share: u32(min(@total.by_share - known.by_share, 0xffff_ffff)),
  }

  known.by_floor += report.by_floor
  known.by_share += report.by_share
  report
}

// Frees what's kept for a server that the client no longer uses. The others are still told what it
// served.
pub fn Tracker.forget(edit self, server: Server) { _ = @known.swap_remove(server) }

fn Tally.add(edit self, reason: Reason, cost: Count) {
  match reason {
    :floor => @by_floor += cost
    :share => @by_share += cost
  }
}

// Holds a client to its ceiling.
import ./pace { Pace, Time }
import ./profile { Ceiling, Count, Report }

pub type Limiter {
  burst: Count,
  // Counts this server's requests from when they're served. The paper counts from when they arrive,
  // so that after a stall all those that had queued up could go at once.
  here: Pace,
  // Counts other servers' too. It gives up unused turns only at a report, since until then they may
  // turn out to have been used elsewhere, and would be charged twice.
  everywhere: Pace,
}

pub fn Limiter.new(ceiling: Ceiling) -> Limiter {
  Limiter { burst: ceiling.burst, here: Pace.new(ceiling.rate), everywhere: Pace.new(ceiling.rate) }
}

// Returns the time from which the next request may be served.
pub fn Limiter.tag(self) -> i128 { max(@here.tag(), @everywhere.tag()) }

pub fn Limiter.serve(edit self, now: Time) {
  @here.forfeit(now, keep: @burst)
  @here.charge(1)
  @everywhere.charge(1)
}

pub fn Limiter.report(edit self, report: Report, now: Time) {
  @everywhere.charge(report.by_floor)
  @everywhere.charge(report.by_share)
  @everywhere.forfeit(now, keep: @burst)
}

// What the client has used of its burst stays used.
pub fn Limiter.set_ceiling(edit self, ceiling: Ceiling, now: Time) {
  @burst = ceiling.burst
  @here.set_rate(ceiling.rate, now)
  @everywhere.set_rate(ceiling.rate, now)
}

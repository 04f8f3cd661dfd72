// Holds a client to its ceiling.
import ./pace { Pace, Time, parts_per_request }
import ./profile { Ceiling, Count, Report }

pub type Limiter {
  pub readonly ceiling: Ceiling,
  // Counts this server's requests from when they're served. The paper counts from when they arrive,
  // so that after a stall all those that had queued up could go at once.
  here: Pace,
  // Counts other servers' too. It gives up unused turns only at a report, since until then they may
  // turn out to have been used elsewhere, and would be charged twice.
  everywhere: Pace,
  // When each request was served here, since the ceiling was last changed.
  pub readonly served: ProofOnly<List<Time>>,
}
  claim stays_under(@ceiling, @served)
  claim @here.rate == @ceiling.rate and @everywhere.rate == @ceiling.rate
  claim every i, time in @served {
    @here.spent
      >= @ceiling.rate.per_day * time + (@served.size - i + 1 - @ceiling.burst) * parts_per_request
  }

// From any request to any later one, the number beyond the burst is at most what the rate gives in
// that time. A day has 86,400,000,000 microseconds.
pub spec fn stays_under(ceiling: Ceiling, times: [Time]) -> Bool {
  every last in 0..times.size {
    every first in 0..=last {
      (last - first + 1 - ceiling.burst) * 86_400_000_000
        <= ceiling.rate.per_day * (times[last] - times[first])
    }
  }
}

pub spec fn Limiter.allows(self, time: Int) -> Bool { @here.allows(time) }

// Whether the client is as far ahead or behind as in `before`, both here and in total.
pub spec fn Limiter.is_level_with(self, before: Limiter, now: Int) -> Bool {
  @here.lead(now) == before.here.lead(now) and @everywhere.lead(now) == before.everywhere.lead(now)
}

pub fn Limiter.new(ceiling: Ceiling) -> Limiter {
  Limiter {
    ceiling,
    here: Pace.new(ceiling.rate),
    everywhere: Pace.new(ceiling.rate),
    served: proof_only([]),
  }
}

// Returns the time from which the next request may be served.
pub fn Limiter.tag(self) -> i128 {
  claim @allows(result)

  max(@here.tag(), @everywhere.tag())
}

pub fn Limiter.serve(edit self, now: Time) {
  proved require @allows(now)
  claim @served == old @served + [now] and @ceiling == old @ceiling

  @served = proof_only(@served + [now])
  @here.forfeit(now, keep: @ceiling.burst)
  @here.charge(1)
  @everywhere.charge(1)
}

pub fn Limiter.report(edit self, report: Report, now: Time) {
  @everywhere.charge(report.by_floor)
  @everywhere.charge(report.by_share)
  @everywhere.forfeit(now, keep: @ceiling.burst)
}

// What the client has used of its burst stays used.
pub fn Limiter.set_ceiling(edit self, ceiling: Ceiling, now: Time) {
  claim @ceiling == ceiling and @is_level_with(old self, now)

  if ceiling == @ceiling { return }
  @ceiling = ceiling
  @served = proof_only([])
  @here.set_rate(ceiling.rate, now)
  @everywhere.set_rate(ceiling.rate, now)
}

// Holds a client to its ceiling.
import ./pace { Pace }
import ./profile { Ceiling, Count, Report }
import ./scales { Time, never_earned, parts_per_unit }

// A request that was served.
pub data Service { time: Time, cost: Count }

pub type Limiter {
  pub readonly ceiling: Ceiling,
  // Counts this server's requests from when they're served. The paper counts from when they arrive,
  // so that after a stall all those that had queued up could go at once.
  here: Pace,
  // Counts other servers' too. It gives up unused turns only at a report, since until then they may
  // turn out to have been used elsewhere, and would be charged twice.
  everywhere: Pace,
  // The requests that were served here since the ceiling was last changed.
  pub readonly served: ProofOnly<List<Service>>,
}
  claim stays_under(@ceiling, @served)
  claim @here.rate == @ceiling.rate and @everywhere.rate == @ceiling.rate
  claim every i, first in @served {
    @here.spent
      >= @ceiling.rate.per_day * first.time
        + (units(@served[i..]) + 1 - @ceiling.burst) * parts_per_unit
  }

spec fn units(served: [Service]) -> Int { served.sum(each => each.cost) }

// From any request to any later one, the units beyond the burst are at most what the rate gives in
// that time. A day has 86,400,000,000 microseconds.
pub spec fn stays_under(ceiling: Ceiling, served: [Service]) -> Bool {
  every last in 0..served.size {
    every first in 0..=last {
      (units(served[first..last + 1]) - ceiling.burst) * 86_400_000_000
        <= ceiling.rate.per_day * (served[last].time - served[first].time)
    }
  }
}

pub spec fn Limiter.allows(self, time: Int, cost: Int) -> Bool {
  cost <= @ceiling.burst and @here.allows(time, cost)
}

// Whether the client is as far ahead or behind as in `before`, both here and in total.
pub spec fn Limiter.is_level_with(self, before: Limiter, now: Int) -> Bool {
  @here.lead(now) == before.here.lead(now) and @everywhere.lead(now) == before.everywhere.lead(now)
}

pub fn Limiter.new(ceiling: Ceiling) -> Limiter {
  Limiter {
    ceiling,
    here: Pace.new(ceiling.rate),
    everywhere: Pace.new(ceiling.rate),
    served: proof_only([]),
  }
}

// Returns the time from which a request of this cost may be served.
pub fn Limiter.tag(self, cost: Count) -> i128 {
  claim if cost <= @ceiling.burst { @allows(result, cost) }

  max(@here.tag(cost), @everywhere.tag(cost))
}

// How many parts the client has used or given up at all servers.
pub fn Limiter.spent_everywhere(self) -> i128 { @everywhere.spent }

// The same as `tag`, but without the reports that have come since `spent_everywhere` was this.
pub fn Limiter.tag_as_of(self, spent_everywhere: i128, cost: Count) -> i128 {
  claim if cost <= @ceiling.burst { @allows(result, cost) }

  var pace = @here
  pace.forfeit_parts(spent_everywhere)
  pace.tag(cost)
}

pub fn Limiter.serve(edit self, now: Time, cost: Count) {
  proved require @allows(now, cost)
  claim @served == old @served + [Service { time: now, cost }] and @ceiling == old @ceiling

  @served = proof_only(@served + [Service { time: now, cost }])
  @here.forfeit(now, keep: @ceiling.burst)
  @here.charge(cost)
  @everywhere.charge(cost)
}

pub fn Limiter.report(edit self, report: Report, now: Time) {
  if @everywhere.spent > never_earned { return }
  @everywhere.charge(report.by_floor)
  @everywhere.charge(report.by_share)
  @everywhere.forfeit(now, keep: @ceiling.burst)
}

// What the client has used of its burst stays used.
pub fn Limiter.set_ceiling(edit self, ceiling: Ceiling, now: Time) {
  claim @ceiling == ceiling and @is_level_with(old self, now)

  if ceiling == @ceiling { return }
  @ceiling = ceiling
  @served = proof_only([])
  @here.set_rate(ceiling.rate, now)
  @everywhere.set_rate(ceiling.rate, now)
}

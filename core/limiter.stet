// Holds a client to its ceiling.
//
// The paper counts from when requests arrive, so that after a stall all those that had queued up
// could go at once. This counts from when they're served.
import ./pace { Pace, Time }
import ./profile { Ceiling, Count }

pub type Limiter { burst: Count, here: Pace }

pub fn Limiter.new(ceiling: Ceiling) -> Limiter {
  Limiter { burst: ceiling.burst, here: Pace.new(ceiling.rate) }
}

// Returns the time from which the next request may be served.
pub fn Limiter.tag(self) -> i128 { @here.tag() }

pub fn Limiter.serve(edit self, now: Time) {
  @here.forfeit(now, keep: @burst)
  @here.charge(1)
}

// What the client has used of its burst stays used.
pub fn Limiter.set_ceiling(edit self, ceiling: Ceiling, now: Time) {
  @burst = ceiling.burst
  @here.set_rate(ceiling.rate, now)
}

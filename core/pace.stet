// Exact arithmetic on rates, from which the floor and ceiling tags come.
//
// Service is measured in parts, and a request has as many parts as a day has microseconds. So a
// rate in requests a day is also one in parts a microsecond, and no rounding error can build up.
import ./profile { Count, Rate }

pub const parts_per_request = 86_400_000_000

// Microseconds since `MonotonicTime.distant_past()`.
pub type Time = Int where 0 <= it <= 1 << 60

// Earlier than any Time, by more than any burst.
const long_ago: i128 = -(1 << 100)

// Spaces requests out at a rate. By a given time, `rate.per_day * time` parts have been earned, and
// the next request's turn comes when that reaches `spent`.
pub type Pace { pub readonly rate: Rate, pub readonly spent: i128 }

pub fn Pace.new(rate: Rate) -> Pace { Pace { rate, spent: long_ago } }

pub spec fn Pace.allows(self, time: Int) -> Bool { @spent <= @rate.per_day * time }

// By how many parts it's ahead of its rate at this time. That's negative if it's behind.
pub spec fn Pace.lead(self, time: Int) -> Int { @spent - @rate.per_day * time }

// Returns the first microsecond at which it's the next request's turn.
pub fn Pace.tag(self) -> i128 {
  claim @allows(result) and not @allows(result - 1)

  -(-@spent).floor_div(@rate.per_day)
}

pub fn Pace.charge(edit self, requests: u32) { @spent += i128(requests) * parts_per_request }

// Gives up unused turns, so that at most `keep` requests could go at once at `time`.
pub fn Pace.forfeit(edit self, time: Time, keep: Count = 1) {
  @forfeit_parts(@earned(time) - i128(keep - 1) * parts_per_request)
}

// Gives up whatever is unused of the first `parts` that were earned.
pub fn Pace.forfeit_parts(edit self, parts: i128) { @spent = max(@spent, parts) }

// Leaves it as many requests ahead or behind as it is at `now`.
pub fn Pace.set_rate(edit self, rate: Rate, now: Time) {
  ahead = @spent - @earned(now)
  @rate = rate
  @spent = @earned(now) + ahead
}

pub fn Pace.earned(self, time: Time) -> i128 { i128(@rate.per_day) * time }

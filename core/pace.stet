// Exact arithmetic on rates, from which the floor and ceiling tags come.
import ./profile { Count, Rate, Units }
import ./scales { Time, long_ago, parts_per_unit }

// Spaces units out at a rate. By a given time, `rate.per_day * time` parts have been earned, and
// the next unit's turn comes when that reaches `spent`.
pub type Pace { pub readonly rate: Rate, pub readonly spent: i128 }

pub fn Pace.new(rate: Rate) -> Pace { Pace { rate, spent: long_ago } }

pub spec fn Pace.allows(self, time: Int, units: Int) -> Bool {
  @spent + (units - 1) * parts_per_unit <= @rate.per_day * time
}

// By how many parts it's ahead of its rate at this time. That's negative if it's behind.
pub spec fn Pace.lead(self, time: Int) -> Int { @spent - @rate.per_day * time }

// Returns the first microsecond at which this many units could go at once.
pub fn Pace.tag(self, units: Count = 1) -> i128 {
  claim @allows(result, units) and not @allows(result - 1, units)

  @time_to_earn(@spent + i128(units - 1) * parts_per_unit)
}

// Returns the first microsecond by which this many parts have been earned.
pub fn Pace.time_to_earn(self, parts: i128) -> i128 { -(-parts).floor_div(@rate.per_day) }

pub fn Pace.charge(edit self, units: Units) { @spent += i128(units) * parts_per_unit }

// The same, but leaves out whatever would take the parts that are spent beyond `limit`.
pub fn Pace.charge_within(edit self, units: Units, limit: i128) {
  @spent = max(@spent, min(@spent + i128(units) * parts_per_unit, limit))
}

// Gives up unused turns, so that at most `keep` units could go at once at `time`.
pub fn Pace.forfeit(edit self, time: Time, keep: Count = 1) {
  @forfeit_parts(@earned(time) - i128(keep - 1) * parts_per_unit)
}

// Gives up whatever is unused of the first `parts` that were earned.
pub fn Pace.forfeit_parts(edit self, parts: i128) { @spent = max(@spent, parts) }

// Leaves it as many units ahead or behind as it is at `now`.
pub fn Pace.set_rate(edit self, rate: Rate, now: Time) {
  ahead = @spent - @earned(now)
  @rate = rate
  @spent = @earned(now) + ahead
}

pub fn Pace.earned(self, time: Time) -> i128 { i128(@rate.per_day) * time }

// A client's floor, which may be changed or taken away while its requests wait.
import ./pace { Pace }
import ./profile { Count, Rate, Units }
import ./scales { Time, parts_per_unit }

part floor_turn

// When a request arrived, and how many parts its client's floor had earned by then. The time alone
// wouldn't do, since the floor may have another rate by the time that the request is tagged.
pub data Arrival { time: Time, earned: i128 }

// Reports may put a floor off by this many microseconds, and this many requests more. A server
// can't tell when reported service was given, and it may have made up for turns that were given up
// here. The time covers a client that reports on a timer, and the requests cover the two that each
// of 16 servers may serve before it hears of the others'.
const longest_put_off = 2_000_000
const most_requests_ahead = 32

pub type Floor {
  pace: Pace?,
  // A Pace counts as if it had always had its present rate. Adding this gives a count that only
  // time moves, whatever the changes of rate.
  offset: i128,
  // Where the last turn that the client took ended, by that count. It's beyond what has been spent
  // if its ceiling has cost it turns, and the difference is its arrears.
  turns_end: i128,
  // The cost of the last request that was served by floor here, or 0 if none has been.
  pub readonly last_cost: Size,
  // The client has been without a floor since its last report, so its next may be of service from
  // before this floor was given.
  pub readonly skips_report: Bool,
}

pub spec fn Floor.rate(self) -> Rate? { @pace?.rate }

// How many parts have been used or given up.
pub spec fn Floor.spent(self) -> Int { @offset + (@pace?.spent else 0) }

// How many parts it has given by this time, if it keeps its rate.
pub spec fn Floor.given(self, time: Int) -> Int { @offset + (@rate()?.per_day else 0) * time }

// Whether the two give the same by any time.
pub spec fn Floor.earns_like(self, other: Floor) -> Bool {
  @offset == other.offset and @rate() == other.rate()
}

// Whether the next request's turn has come by this time.
pub spec fn Floor.allows(self, time: Int) -> Bool {
  @rate() is not none and @spent() <= @given(time)
}

// Whether this arrival is in the past, by the clock and by the floor's own count.
pub spec fn Floor.has_seen(self, arrival: Arrival, now: Int) -> Bool {
  arrival.time <= now and arrival.earned <= @given(now)
}

pub fn Floor.new(rate: Rate?) -> Floor {
  Floor {
    pace: rate.map(each => Pace.new(each)),
    offset: 0,
    turns_end: 0,
    last_cost: 0,
    skips_report: false,
  }
}

pub fn Floor.arrival(self, now: Time) -> Arrival {
  claim result.time == now and result.earned == @given(now)

  Arrival { time: now, earned: @earned(now) }
}

pub fn Floor.charge(edit self, cost: Count) {
  if edit @pace is some(pace) { pace.charge(cost) }
  @last_cost = cost
}

pub fn Floor.report(edit self, units: Units, now: Time) {
  if replace(edit @skips_report, false) { return }
  edit pace = @pace else return
  lead = pace.earned(longest_put_off) + i128(most_requests_ahead * @last_cost) * parts_per_unit
  pace.charge_within(units, limit: pace.earned(now) + lead)
}

// Leaves the client as many units ahead or behind as it is at `now`.
pub fn Floor.set_rate(edit self, rate: Rate?, now: Time) {
  claim @rate() == rate and @given(now) == (old self).given(now)
  claim if rate is not none {
    @spent() == if (old self).rate() is none { @given(now) } else { (old self).spent() }
  }

  earned = @earned(now)
  if @pace is none {
    @turns_end = earned
    @skips_report = true
  }

  @pace = rate.map(each => changed_pace(@pace, each, now))
  @offset += earned - @earned(now)
}

fn Floor.earned(self, time: Time) -> i128 { @offset + (@pace?.earned(time) else 0) }

fn changed_pace(before: Pace?, rate: Rate, now: Time) -> Pace {
  var pace = before else Pace.new(rate)
  pace.set_rate(rate, now)

  // Nothing is owed for the time that requests waited without a floor.
  if before is none { pace.forfeit(now) }
  pace
}

// The scales that tags are counted on, and why they fit in an i128, which holds up to 2^127. These
// numbers depend on each other, so each comes with a claim that says what it has to leave room for.
import ./profile { Count, Rate, Units }

// Floors and ceilings count parts, and a unit has as many parts as a day has microseconds. So a
// rate in units a day is also one in parts a microsecond, and no rounding error can build up.
//
// A cost or a burst is under 2^69 parts, a whole report is under 2^101, and all that a rate earns
// by the last Time is under 2^109.
pub const parts_per_unit = 86_400_000_000

// Microseconds since `MonotonicTime.distant_past()`.
pub type Time = Int where 0 <= it <= 1 << 60

// What a new Pace has spent. It still has a whole burst in hand after it's charged for all that its
// rate could ever give, and then for any report.
pub const long_ago: i128 = -(1 << 110)

claim every rate: Rate, time: Time, reported: Units, burst: Count {
  long_ago + rate.per_day * time + (2 * reported + burst) * parts_per_unit < 0
}

// No rate ever earns this, so a ceiling stops counting reports here, well before they overflow.
pub const never_earned: i128 = 1 << 120

claim every rate: Rate, time: Time, reported: Units {
  rate.per_day * time < never_earned
    and never_earned + rate.per_day * time + 2 * reported * parts_per_unit < 1 << 127
}

// Every turn under a floor is shorter than this many microseconds.
pub const longest_floor_turn: i128 = 1 << 70

claim every cost: Count, rate: Rate { cost * parts_per_unit / rate.per_day < longest_floor_turn }

// Later than the deadline of any turn that has started. Arrears are ranked by this plus a Time.
pub const after_deadlines: i128 = 1 << 100

claim every time: Time {
  time + longest_floor_turn < after_deadlines and after_deadlines + time < 1 << 127
}

// The share clock counts steps, and this is the longest, which a share of 1 takes for each unit.
// It's under 2^50. Everyday shares divide it exactly, and any other is off by less than six parts
// in a million.
pub const whole_step = 720_720 * 1_000_000_000

// How many units reports may put a client ahead of the share clock. Any one report fits, which is
// more than a client could ever wait out. But the clock jumps that far if nobody else is waiting,
// and some thousands of such jumps would overflow it. So once half of its range is gone, a lead is
// only as long as the costliest request, and the other half lasts for trillions of those.
pub const longest_early_lead: i128 = 1 << 63
pub const longest_late_lead: i128 = 1 << 32
pub const half_of_share_clock: i128 = 1 << 126

claim every reported: Units, cost: Count {
  reported < longest_early_lead and cost < longest_late_lead
}

claim 10_000 * longest_early_lead * whole_step < half_of_share_clock

claim half_of_share_clock
    + (longest_early_lead + 10_000_000_000_000 * longest_late_lead) * whole_step
  < 1 << 127

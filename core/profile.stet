// What a client is entitled to. Everything is counted in units, which are what requests cost.

pub type Count = Int where 1 <= it <= 0xffff_ffff

pub type Rate { pub readonly per_day: Int } where 1 <= per_day <= 0xffff_ffff * 86_400

pub Rate is Equal

pub fn Rate.per_second(units: Count) -> Rate { Rate { per_day: units * 86_400 } }

pub fn Rate.per_minute(units: Count) -> Rate { Rate { per_day: units * 1_440 } }

pub fn Rate.per_hour(units: Count) -> Rate { Rate { per_day: units * 24 } }

// In any stretch of time, the client gets at most what `rate` gives in that time, plus `burst`.
pub data Ceiling { rate: Rate, burst: Count }

pub data Profile {
  // The rate that the client is guaranteed while it has requests waiting.
  floor: Rate? = none,
  ceiling: Ceiling? = none,
  // The client's weight in dividing what the floors leave. Only the ratios between shares matter.
  share: Count = 1,
}

pub fn Profile.has_floor_above_ceiling(self) -> Bool {
  @floor is some(floor) and @ceiling is some(ceiling) and floor.per_day > ceiling.rate.per_day
}

// Whether a request of this cost could never be served under its ceiling.
pub fn Profile.has_burst_below(self, cost: Count) -> Bool {
  @ceiling is some(ceiling) and ceiling.burst < cost
}

// Why a request was served: it was due under its client's floor, or it was chosen by share.
pub type Reason = floor | share

// The highest rate would take 68 years to give more than this can hold.
pub type Units = Int where it >= 0

// How many units other servers have served for a client since its last report to this one.
pub data Report { by_floor: Units = 0, by_share: Units = 0 }

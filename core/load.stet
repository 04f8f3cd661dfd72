// Whether the server is keeping up with the floors. If it is, a client that falls behind on its
// floor was held back by its own ceiling, and mustn't make that up at the others' expense.
import ./profile { Count }
import ./scales { Time, parts_per_unit }

pub type Load {
  // When a pull last found the server on time, and how long that was before the last pull.
  pub readonly on_time: Time = 0,
  pub readonly late_for: Int = 0,
  // What the floors of the clients that are waiting add up to, in parts a microsecond.
  pub readonly floors: i128 = 0,
  // How many more parts than that it has served, since a pull last found no turn that had started.
  surplus: i128 = 0,
  // The last pull served something, so the time until the next is down to the server's speed.
  is_busy: Bool = false,
}

pub fn Load.new() -> Load { Load {} }

pub fn Load.add_floor(edit self, per_day: Int) { @floors += per_day }

pub fn Load.remove_floor(edit self, per_day: Int) { @floors -= per_day }

pub fn Load.pass_time(edit self, micros: Int) {
  if @is_busy { @surplus -= @floors * micros }
}

// `deadline` is the earliest of the turns that have started. Meeting it isn't enough, since a
// server that's too slow can meet a crowd's deadlines for as long as the others' turns are skipped.
pub fn Load.note_pull(edit self, deadline: i128?, now: Time) {
  if deadline is none { @surplus = 0 }
  if @surplus >= 0 and (deadline else now) >= now { @on_time = now }
  @late_for = now - @on_time
  @is_busy = false
}

pub fn Load.note_service(edit self, cost: Count) {
  @surplus += i128(cost) * parts_per_unit
  @is_busy = true
}

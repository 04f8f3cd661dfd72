// A request's turn under its client's floor: when it runs, and what using it or missing it does to
// the turns after it.
//
// A request should be served within one turn, which is the time that the floor takes to give its
// cost. The paper serves the most overdue first, so that a crowd of slow floors can go in a row,
// and hold up a fast one for many of its turns.
part of floor

pub data FloorTurn {
  // When the floor has paid for the client's earlier service, so that the request may go by floor.
  due: i128,
  // When the turn starts and ends. A request that's due before its turn starts is arrears.
  start: i128,
  deadline: i128,
  // For how many microseconds the server had been behind when the turn was first tagged.
  late_for: Int,
}

pub fn FloorTurn.has_started(self, now: Time) -> Bool { @start <= now }

// Whether the last turn that the client took has ended by this time.
pub spec fn Floor.is_between_turns(self, time: Int) -> Bool { @turns_end <= @given(time) }

// Returns the turn of the request that has reached the front, if there's a floor. `allowed` is when
// its ceiling lets it go. Its own cost doesn't put off when it's due, and is paid for afterward.
pub fn Floor.stamp(
  edit self,
  arrival: Arrival,
  cost: Count,
  allowed: i128,
  late_for: Int,
) -> FloorTurn? {
  edit pace = @pace else return none

  // A floor can't be saved up while the client has nothing waiting.
  pace.forfeit_parts(arrival.earned - @offset)
  due = max(pace.tag(), arrival.time)
  @next_turn(due, cost, allowed, late_for)
}

// The same, for a request that takes over a withdrawn one's turn. Whatever has been charged since
// that was tagged only puts off the turns after it.
pub fn Floor.hand_over(
  edit self,
  withdrawn: FloorTurn,
  arrival: Arrival,
  cost: Count,
  allowed: i128,
) -> FloorTurn? {
  edit pace = @pace else return none
  unowed = arrival.earned - @offset
  pace.forfeit_parts(unowed)
  due = max(withdrawn.due, max(pace.time_to_earn(unowed), arrival.time))
  @next_turn(due, cost, allowed, withdrawn.late_for)
}

// A client's turns don't overlap, so that however much it's owed, they take no more of the server
// than its floor. One starts only once the ceiling lets the request go, or a crowd that its
// ceilings keep overdue would all go first. But a server that's behind has to go by the floors
// alone, or those clients would wait for all the others to catch up.
fn Floor.next_turn(self, due: i128, cost: Count, allowed: i128, late_for: Int) -> FloorTurn? {
  pace = try @pace
  length = i128(cost) * parts_per_unit / pace.rate.per_day
  last_turn_ends = pace.time_to_earn(@turns_end - @offset)
  earliest = max(due, last_turn_ends)
  start = if late_for > length { earliest } else { max(earliest, allowed) }
  FloorTurn { due, start, deadline: start + length, late_for }
}

// Call it when a request is served by floor. Making up arrears takes no turn, or the client would
// later have to go without.
pub fn Floor.take_turn(edit self, turn: FloorTurn, cost: Count, now: Time) {
  if not turn.has_started(now) { return }
  @skip_turns(until: Time(turn.start))
  @turns_end += i128(cost) * parts_per_unit
}

// Call it when a request is served by floor or loses its tags. The turns that its ceiling kept it
// from aren't the server's to make up, as far as that has been on time since. So they become
// arrears.
pub fn Floor.skip_held_turns(edit self, allowed: i128, on_time: Time) {
  if allowed > 0 { @skip_turns(until: Time(min(allowed, on_time))) }
}

// What's owed for them is still owed. Tags are rounded up, so this stops a microsecond short, or
// each turn would start a little later than the last one ended.
fn Floor.skip_turns(edit self, until: Time) {
  if until > 0 { @turns_end = max(@turns_end, @earned(until - 1)) }
}

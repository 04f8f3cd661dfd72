// Share tags, which are times on a virtual clock that moves only as requests are served by share.
// Each such request moves its client's tag on by a turn, which is a step for each unit of its cost.
// A step is inversely proportional to the client's share.
import ./profile { Count, Units }
import ./scales { half_of_share_clock, longest_early_lead, longest_late_lead, whole_step }

// How many clients may take a turn out of phase at one reading of the clock. That lets a lone
// request go at once, and keeps a crowd that wakes together from going in a row.
const most_out_of_phase = 4

pub type ShareClock {
  // The highest tag that has been served.
  pub readonly now: i128,
  // How many clients have been moved up since `now` last changed.
  moved_up: Size,
  // How many clients have had a request tagged since the last lull, and their two shortest steps.
  entrants: Size,
  pub readonly shortest: Int,
  pub readonly second_shortest: Int,
  // The clock's reading after the last lull. Any client's tag from before that is lower.
  pub readonly since: i128,
  // No client's next tag is higher.
  pub readonly highest: i128,
}

// How far a client has been put off for its phase since it was last served, and how many units of
// its `phased_for` that was for.
pub data Delay { length: i128 = 0, units: Size = 0 }

// One client's place on the ShareClock.
pub type SharePosition {
  pub readonly step: Int,
  pub readonly next: i128,
  // How far into each of its turns its tags fall, in parts of 2^32.
  phase: u32 = 0,
  // The cost of the longest turn that it has been put off for, since it was last moved up.
  pub readonly phased_for: Size = 1,
  // It has been moved up, and takes its next turn before it moves to its phase.
  pub readonly is_out_of_phase: Bool = false,
  // What it gets back if its request is withdrawn.
  pub readonly delay: Delay = Delay {},
  // The clock's reading after it was last served by share.
  served_at: i128 = 0,
} where step >= 1
  claim 0 <= @delay.length <= @delay.units * @step and @delay.units <= @phased_for
  claim if @is_out_of_phase { @delay.units == 0 }

pub fn ShareClock.new() -> ShareClock { ShareClock.starting_at(1) }

fn ShareClock.starting_at(now: i128) -> ShareClock {
  ShareClock {
    now,
    moved_up: 0,
    entrants: 0,
    shortest: whole_step,
    second_shortest: whole_step,
    since: now,
    highest: now,
  }
}

pub fn SharePosition.new(share: Count) -> SharePosition {
  SharePosition { step: whole_step / share, next: 0 }
}

// This is rounded for each unit and not for each turn, so that ties fall alike in units of any
// size.
fn SharePosition.phase_per_unit(self) -> i128 { (i128(@step) * @phase) >> 32 }

// Call it when the client's request is served, for whatever reason.
pub fn SharePosition.keep_phase(edit self) { @delay = Delay {} }

// Returns the tag of the client's next request.
pub fn ShareClock.stamp(
  edit self,
  edit position: SharePosition,
  cost: Count,
  was_idle: Bool,
) -> i128 {
  earliest = @now - @allowance(position, cost, was_idle)
  if position.next < @since {
    position.phase = phase_of(@entrants)
    @entrants += 1
    @note_step(position.step)
  }

  if position.next < earliest {
    position.next = earliest
    position.delay = Delay {}
    position.is_out_of_phase = true
    @moved_up += 1
    if @moved_up > most_out_of_phase { @move_to_phase(edit position, cost) }
  } else if cost > position.phased_for and not position.is_out_of_phase {
    @stretch_phase(edit position, cost)
  }

  position.next
}

// How far behind the clock a client's next request may be tagged.
//
// A client that was idle while the clock moved has no claim to the turns that it missed. Any other
// missed them because of its ceiling, and may make up one turn of its own, or one of the largest
// other share if that's longer. With less, a large share would lose the turns that fall in a gap
// between the others' and don't fit in its burst. With more, it could shut out that other client.
//
// Both turns are at the cost of the request that's being tagged. So the size of a unit makes no
// difference, and neither does an earlier costly request or another client's.
fn ShareClock.allowance(self, position: SharePosition, cost: Count, was_idle: Bool) -> i128 {
  if position.next < @since or (was_idle and @now > position.served_at) { return 0 }
  i128(cost) * max(position.step, @second_shortest)
}

// With the same phase, a crowd's turns would all come in a row. So would a large share's, which
// would need a long line to take them. Multiples of the golden ratio are spread evenly, however
// many are taken. Two clients aren't a crowd, so the first two both have a phase of 0.
fn phase_of(entrant: Size) -> u32 { u32.wrap(max(entrant - 1, 0)) *% 0x9e37_79b9 }

fn ShareClock.note_step(edit self, step: Int) {
  @second_shortest = min(@second_shortest, max(@shortest, step))
  @shortest = min(@shortest, step)
}

// Counts a request that was served by share.
pub fn ShareClock.serve(edit self, edit position: SharePosition, tag: i128, cost: Count) {
  // It was tagged before the last lull, and a charge could leave its client behind the others.
  if tag < @since { return }
  position.next += i128(cost) * position.step
  if position.is_out_of_phase {
    @move_to_phase(edit position, cost)
  } else if cost > position.phased_for {
    // It took over a cheaper request's turn, so it wasn't put off itself.
    @stretch_phase(edit position, cost)
  }

  if tag > @now { @moved_up = 0 }
  @now = max(@now, tag)
  position.served_at = @now
  @highest = max(@highest, position.next)
}

// Puts the client's next turn off by less than a turn at this cost.
fn ShareClock.move_to_phase(edit self, edit position: SharePosition, cost: Count) {
  first_in_phase = @since + i128(cost) * position.phase_per_unit()
  length = (first_in_phase - position.next).floor_mod(i128(cost) * position.step)
  position.next += length
  position.is_out_of_phase = false
  position.phased_for = cost
  position.delay = Delay { length, units: cost }
  @highest = max(@highest, position.next)
}

// Gives a client its phase in a longer turn. Otherwise a crowd that began with cheap requests would
// be spread over one short turn, and its costly ones would all come in a row. Together with
// `move_to_phase`, this puts a client off by less than its longest turn.
fn ShareClock.stretch_phase(edit self, edit position: SharePosition, cost: Count) {
  proved require cost > position.phased_for and not position.is_out_of_phase

  units = cost - position.phased_for
  length = i128(units) * position.phase_per_unit()
  position.next += length
  position.phased_for = cost
  position.delay = Delay {
    length: position.delay.length + length,
    units: position.delay.units + units,
  }

  @highest = max(@highest, position.next)
}

// Returns the tag for a request of this cost that takes over a withdrawn one's. That's the same
// tag, less any delay that only the withdrawn one's cost called for. The cost is 0 if none is left.
//
// What the client has already waited stays part of its phase. Otherwise it could be put off afresh
// for each request that it withdrew, and fall behind without limit.
pub fn ShareClock.hand_over(self, edit position: SharePosition, tag: i128, cost: Size) -> i128 {
  spec before = old position

  // It only gives back delay, and never takes a tag behind the clock.
  claim min(tag, @now) <= result <= tag
  claim tag - result == before.next - position.next == before.delay.length - position.delay.length
  claim position.phased_for - position.delay.units == before.phased_for - before.delay.units
  claim position.phased_for <= before.phased_for
  claim if cost >= before.phased_for { result == tag }

  Delay { length, units } = position.delay
  spare = min(units, position.phased_for - cost)
  if spare <= 0 or length == 0 or tag <= @now { return tag }
  refund = min(length - length * (units - spare) / units, tag - @now)
  freed = Size(min(refund * units / length, spare))
  proof leaves_enough_units(length, units, position.step, refund, freed)
  position.next -= refund
  position.phased_for -= freed
  position.delay = Delay { length: length - refund, units: units - freed }
  tag - refund
}

// A delay of at most a step for each unit is still that, if its units shrink no faster than it
// does.
proof fn leaves_enough_units(length: Int, units: Int, step: Int, refund: Int, freed: Int) {
  require 0 < length <= units * step,
    0 <= freed <= units,
    freed * length <= refund * units,
    units > 0
  claim length - refund <= (units - freed) * step
}

// Counts units that other servers served by share. A client that hasn't competed here since the
// last lull isn't charged, or one that came back from a long time elsewhere would be shut out for
// service that nobody here was waiting for.
pub fn ShareClock.report(edit self, edit position: SharePosition, units: Units) {
  if position.next < @since { return }
  furthest = @now + @longest_lead() * position.step
  position.next = max(position.next, min(position.next + i128(units) * position.step, furthest))
  @highest = max(@highest, position.next)
}

// How many units reports may put a client ahead of the clock.
fn ShareClock.longest_lead(self) -> i128 {
  if @now < half_of_share_clock { longest_early_lead } else { longest_late_lead }
}

// Starts every client level again. Call it in a lull, when nobody is waiting for a turn.
pub fn ShareClock.restart(edit self) { self = ShareClock.starting_at(@highest + 1) }

// Leaves the client as many units ahead of the clock as it was.
pub fn ShareClock.set_share(edit self, edit position: SharePosition, share: Count) {
  claim if old position.next <= @now {
    position.next == old position.next
  } else {
    (position.next - @now) * old position.step <= (old position.next - @now) * position.step
  }

  claim position.delay.length * old position.step >= old position.delay.length * position.step

  step = SharePosition.new(share).step
  if step != position.step and position.next >= @since { @note_step(step) }
  if position.next > @now {
    lead =
      (position.next - @now).mul_div(step, position.step, :floor) else panic("a lead fits in a tag")
    position.next = @now + lead
    @highest = max(@highest, position.next)
  }

  position.delay.length =
    position.delay.length.mul_div(step, position.step, :ceiling) else panic("a delay fits in a tag")
  position.step = step
}

// Share tags, which are times on a virtual clock that moves only as requests are served by share.
// Each such request moves its client's tag on by a step that's inversely proportional to its share.
import ./profile { Count }

// The step of a share of 1. Everyday shares divide it exactly, and any other is off by less than
// six parts in a million.
const whole_step = 720_720 * 1_000_000_000

pub type ShareClock {
  // The highest tag that has been served.
  now: i128,
  // The longest step that has been served. Every waiting client has a turn in this long.
  round: Int,
  // The clock's reading after the last lull. Any client's tag from before that is lower.
  since: i128,
  // No client's next tag is higher.
  highest: i128,
}

// One client's place on the ShareClock.
pub type Turns { step: Int, next: i128 } where step >= 1

pub fn ShareClock.new() -> ShareClock { ShareClock { now: 1, round: 0, since: 1, highest: 1 } }

pub fn Turns.new(share: Count) -> Turns { Turns { step: whole_step / share, next: 0 } }

// Returns the tag of the client's next request.
//
// A client that was idle has no claim to the turns that it missed. One that kept waiting missed
// them because of its ceiling, and may make up one round of them. With less, a large share whose
// turns come in a row would lose all that don't fit in its burst. With no limit, a client that had
// long been at its ceiling could shut out the others once the server slowed down.
pub fn ShareClock.stamp(self, edit turns: Turns, was_idle: Bool) -> i128 {
  turns.next = max(turns.next, if was_idle { @now } else { max(@now - @round, @since) })
  turns.next
}

// Counts a request that was served by share.
pub fn ShareClock.serve(edit self, edit turns: Turns, tag: i128) {
  @round = max(@round, turns.step)

  // It was tagged before the last lull, and a charge could leave its client behind the others.
  if tag < @since { return }
  turns.next += turns.step
  @now = max(@now, tag)
  @highest = max(@highest, turns.next)
}

// Counts requests that other servers served by share. A client that hasn't competed here since the
// last lull isn't charged, or one that came back from a long time elsewhere would be shut out for
// service that nobody here was waiting for.
pub fn ShareClock.report(edit self, edit turns: Turns, requests: u32) {
  if turns.next < @since { return }
  turns.next += i128(requests) * turns.step
  @highest = max(@highest, turns.next)
}

// Starts every client level again. Call it in a lull, when nobody is waiting for a turn.
pub fn ShareClock.restart(edit self) {
  start = @highest + 1
  self = ShareClock { now: start, round: 0, since: start, highest: start }
}

// Leaves the client as many of its own turns ahead of the clock as it was.
pub fn ShareClock.set_share(edit self, edit turns: Turns, share: Count) {
  step = Turns.new(share).step
  if turns.next > @now {
    lead = (turns.next - @now).mul_div(step, turns.step, :floor) else panic("a lead fits in a tag")
    turns.next = @now + lead
    @highest = max(@highest, turns.next)
  }

  turns.step = step
}

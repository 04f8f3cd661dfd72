// Decides which client goes next. It knows each client by a slot number, and sees only the request
// at the front of its line.
import ./account { Account }
import ./pace { Time }
import ./profile { Profile, Reason, Report }
import ./ranking { Ranking }
import ./turns { ShareClock }

pub type Decision = serve(Size, Reason) | wait_until(i128) | empty

pub type Scheduler {
  // The latest time that it has been told.
  pub readonly now: Time,
  pub readonly accounts: List<Account>,
  share_clock: ShareClock,
  // A client that has a request is in `held` until its ceiling tag comes, and then in the others.
  held: Ranking,
  by_floor: Ranking,
  by_share: Ranking,
}

pub fn Scheduler.new() -> Scheduler {
  Scheduler {
    now: 0,
    accounts: [],
    share_clock: ShareClock.new(),
    held: Ranking.new(),
    by_floor: Ranking.new(),
    by_share: Ranking.new(),
  }
}

// Time never goes back, since callers who read the clock in one order may call in another.
pub fn Scheduler.advance(edit self, now: Time) { @now = max(@now, now) }

// Adds a client, whose slot is the number of clients before it.
pub fn Scheduler.add(edit self, profile: Profile) {
  @accounts.push(Account.new(profile))
  @held.add_slot()
  @by_floor.add_slot()
  @by_share.add_slot()
}

// Removes a client. The last one moves into its slot.
pub fn Scheduler.remove(edit self, slot: Size) {
  require slot < @accounts.size

  _ = @accounts.swap_remove(slot)
  @held.remove_last_slot()
  @by_floor.remove_last_slot()
  @by_share.remove_last_slot()
  if slot < @accounts.size { @rank(slot) }
}

// If the client has a request, the caller then offers it again.
pub fn Scheduler.set_profile(edit self, slot: Size, profile: Profile) {
  require slot < @accounts.size

  @accounts[slot].set_profile(edit @share_clock, profile, @now)
  @rank(slot)
}

pub fn Scheduler.report(edit self, slot: Size, report: Report) {
  require slot < @accounts.size

  @accounts[slot].report(edit @share_clock, report, @now)
}

// Call it when nobody is waiting for a turn.
pub fn Scheduler.note_lull(edit self) { @share_clock.restart() }

// Takes the request that has reached the front of a client's line.
pub fn Scheduler.offer(edit self, slot: Size, arrival: Time, was_idle: Bool) {
  require slot < @accounts.size

  @accounts[slot].stamp(edit @share_clock, arrival, was_idle)
  @rank(slot)
}

// Chooses a client, and charges it for its request. The caller then offers its next one.
pub fn Scheduler.decide(edit self) -> Decision {
  while @held.first() is some(first) and first.key <= @now { @rank(first.slot) }
  (slot, reason) = @choose() else {
    return if @held.first() is some(first) { :wait_until(first.key) } else { :empty }
  }

  @accounts[slot].serve(edit @share_clock, reason, @now)
  @rank(slot)
  :serve(slot, reason)
}

fn Scheduler.choose(self) -> (Size, Reason)? {
  if @by_floor.first() is some(first) and first.key <= @now { return (first.slot, :floor) }
  ((try @by_share.first()).slot, :share)
}

fn Scheduler.rank(edit self, slot: Size) {
  front = @accounts[slot].front
  is_held = front is some(tags) and tags.ceiling > @now
  @held.set(slot, if is_held { front?.ceiling } else { none })
  @by_floor.set(slot, if is_held { none } else { front?.floor })
  @by_share.set(slot, if is_held { none } else { front?.share })
}

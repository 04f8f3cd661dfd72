// Decides which client goes next. It knows each client by a slot number, and sees only the request
// at the front of its line.
import ./account { Account }
import ./floor { Arrival }
import ./limiter { Service }
import ./load { Load }
import ./profile { Count, Profile, Reason, Report }
import ./scales { Time }
import ./share_clock { ShareClock }
import ./standings { Standings }

pub type Decision = serve(Size, Reason) | wait_until(i128) | empty

pub type Scheduler {
  // The latest time that it has been told.
  pub readonly now: Time,
  load: Load,
  pub readonly accounts: List<Account>,
  share_clock: ShareClock,
  standings: Standings,
}
  claim @standings.match_up(@accounts, @now)
  claim @load.floors == @accounts.sum(account => account.waiting_floor())

pub fn Scheduler.new() -> Scheduler {
  Scheduler {
    now: 0,
    load: Load.new(),
    accounts: [],
    share_clock: ShareClock.new(),
    standings: Standings.new(),
  }
}

// Time never goes back, since callers who read the clock in one order may call in another.
pub fn Scheduler.advance(edit self, now: Time) {
  if now <= @now { return }
  @load.pass_time(now - @now)
  @now = now
}

// Adds a client, whose slot is the number of clients before it.
pub fn Scheduler.add(edit self, profile: Profile) {
  @accounts.push(Account.new(profile))
  @standings.add_slot()
}

// Removes a client. The last one moves into its slot.
pub fn Scheduler.remove(edit self, slot: Size) {
  require slot < @accounts.size

  removed = @accounts.swap_remove(slot)
  @load.remove_floor(removed.waiting_floor())
  @standings.remove_last_slot()
  if slot < @accounts.size { @standings.place(slot, @accounts[slot].front, @now) }
}

// If the client has a request, the caller then offers it again.
pub fn Scheduler.set_profile(edit self, slot: Size, profile: Profile) {
  require slot < @accounts.size

  (now, on_time) = (@now, @load.on_time)
  @change_front(slot, (account, clock) => account.set_profile(edit clock, profile, now, on_time))
}

pub fn Scheduler.report(edit self, slot: Size, report: Report) {
  require slot < @accounts.size

  @accounts[slot].report(edit @share_clock, report, @now)
}

// Call it when nobody is waiting for a turn.
pub fn Scheduler.note_lull(edit self) { @share_clock.restart() }

// Returns what to keep with a request that arrives now, until it's offered.
pub fn Scheduler.arrival(self, slot: Size) -> Arrival {
  require slot < @accounts.size

  @accounts[slot].floor.arrival(@now)
}

// Takes the request that has reached the front of a client's line.
pub fn Scheduler.offer(edit self, slot: Size, arrival: Arrival, cost: Count, was_idle: Bool) {
  require slot < @accounts.size
  proved require not @accounts[slot].profile.has_burst_below(cost)

  claim @now == old @now and @accounts.size == (old @accounts).size
  claim every other, account in old @accounts {
    other == slot or identical(@accounts[other], account)
  }

  claim @accounts[slot].front?.cost == cost
  claim if arrival.time <= @now { @accounts[slot].is_tagged_for(arrival, @now) }
  claim @accounts[slot].floor.earns_like((old @accounts)[slot].floor)
  claim @accounts[slot].profile.floor is none
    or @accounts[slot].floor.spent() == max((old @accounts)[slot].floor.spent(), arrival.earned)

  late_for = @load.late_for
  @change_front(
    slot,
    (account, clock) => account.stamp(edit clock, arrival, cost, was_idle, late_for),
  )
}

// Takes the request that has reached the front because those before it were withdrawn.
pub fn Scheduler.hand_over(edit self, slot: Size, arrival: Arrival, cost: Count) {
  require slot < @accounts.size
  proved require not @accounts[slot].profile.has_burst_below(cost)

  spec before = (old @accounts)[slot]

  claim @now == old @now and @accounts.size == (old @accounts).size
  claim every other, account in old @accounts {
    other == slot or identical(@accounts[other], account)
  }

  claim @accounts[slot].front?.cost == cost and @accounts[slot].is_uncharged_since(before, arrival)
  claim if before.floor.has_seen(arrival, @now) and before.is_on_turn(@now) {
    @accounts[slot].is_tagged_for(arrival, @now)
  }

  @change_front(slot, (account, clock) => account.hand_over(clock, arrival, cost))
}

// Call it when all of a client's requests have been withdrawn.
pub fn Scheduler.give_up_turn(edit self, slot: Size) {
  require slot < @accounts.size

  claim @now == old @now and @accounts.size == (old @accounts).size
  claim every other, account in old @accounts {
    other == slot or identical(@accounts[other], account)
  }

  claim @accounts[slot].front is none
  claim @accounts[slot].is_uncharged_since((old @accounts)[slot], none)

  @change_front(slot, (account, clock) => account.give_up_turn(clock))
}

// Chooses a client, and charges it for its request. The caller then offers its next one.
pub fn Scheduler.decide(edit self) -> Decision {
  spec before = old @accounts

  // The floor goes first, the earliest deadline before the others, and arrears last.
  claim (result is :serve(_, :floor)) == any account in before { account.is_due(@now) }
  claim if result is :serve(slot, :floor) {
    slot < before.size and before[slot].is_due(@now) and every other in before {
      if other.is_due(@now) { before[slot].may_go_before(other, @now) }
    }
  }

  // The rest goes to the lowest share tag among the clients that are under their ceilings.
  claim if result is :serve(slot, :share) {
    slot < before.size and before[slot].may_go(@now) and every other in before {
      if other.may_go(@now) { before[slot].share_tag() <= other.share_tag() }
    }
  }

  // The server is never kept idle while a request could go, or told to wait past that.
  claim (result is :empty) == every account in before { account.front is none }
  claim if result is :wait_until(time) {
    time > @now and every account in before {
      if account.front is some(tags) { time <= tags.ceiling }
    }
  }

  // Service by share uses up nobody's floor.
  claim if result is not :serve(_, :floor) {
    every slot, account in before { @accounts[slot].floor_moved_by(account, 0) }
  }

  // Whatever is served is counted against its client's ceiling.
  claim if result is :serve(slot, _) and before[slot].profile.ceiling is not none {
    @accounts[slot].served()
      == before[slot].served() + [Service { time: @now, cost: before[slot].front_cost() }]
  }

  // Only the client that's served changes.
  claim @now == old @now and @accounts.size == before.size
  claim every slot, account in before {
    if result is :serve(chosen, reason) and chosen == slot {
      @accounts[slot].front is none
        and @accounts[slot].profile == account.profile
        and @accounts[slot].floor_moved_by(account, Int(reason == :floor) * account.front_cost())
        and @accounts[slot].floor.earns_like(account.floor)
    } else {
      identical(@accounts[slot], account)
    }
  }

  @standings.release(@accounts, @now)
  @load.note_pull(@standings.first_deadline(), @now)
  (slot, reason) = @standings.choose() else {
    return if @standings.next_change() is some(time) { :wait_until(time) } else { :empty }
  }

  @load.note_service(@accounts[slot].front_cost())
  (now, on_time) = (@now, @load.on_time)
  @change_front(slot, (account, clock) => account.serve(edit clock, reason, now, on_time))
  :serve(slot, reason)
}

// Whatever tags a client's front request or takes it away goes through here, which keeps the load
// and the standings in step with the accounts.
fn Scheduler.change_front(edit self, slot: Size, change: fn(edit Account, edit ShareClock)) {
  require slot < @accounts.size

  @load.remove_floor(@accounts[slot].waiting_floor())
  change(edit @accounts[slot], edit @share_clock)
  @load.add_floor(@accounts[slot].waiting_floor())
  @standings.place(slot, @accounts[slot].front, @now)
}

// Starts loading the client that's likely to go next, and returns its slot. Turns by share are
// staggered, so with many clients it's seldom in the cache.
pub fn Scheduler.prefetch_next(self) -> Size? {
  (slot, _) = try @standings.choose()
  @accounts.prefetch(slot)
  @standings.prefetch(slot)
  slot
}

// Decides which client goes next. It knows each client by a slot number, and sees only the request
// at the front of its line.
import ./account { Account, Tags }
import ./floor { Arrival }
import ./limiter { Service }
import ./load { Load }
import ./pace { Time }
import ./profile { Count, Profile, Reason, Report }
import ./ranking { Ranking, one_key_fewer }
import ./share_clock { ShareClock }

pub type Decision = serve(Size, Reason) | wait_until(i128) | empty

pub type Scheduler {
  // The latest time that it has been told.
  pub readonly now: Time,
  load: Load,
  pub readonly accounts: List<Account>,
  share_clock: ShareClock,
  standings: Standings,
}
  claim @standings.match_up(@accounts, @now)
  claim @load.floors == @accounts.sum(account => account.waiting_floor())

// Later than the deadline of any turn that has started.
const after_deadlines: i128 = 1 << 100

// The clients that have a request.
type Standings {
  // Those whose ceiling tag is still to come, by that tag, or else those whose floor tag is, or
  // else those that are due before their turns start.
  upcoming: Ranking,
  // Those that are due: first those whose turns have started, by their deadlines, and then arrears.
  by_floor: Ranking,
  // Those that are under their ceilings, by their share tags.
  by_share: Ranking,
}

pub fn Scheduler.new() -> Scheduler {
  Scheduler {
    now: 0,
    load: Load.new(),
    accounts: [],
    share_clock: ShareClock.new(),
    standings: Standings {
      upcoming: Ranking.new(),
      by_floor: Ranking.new(),
      by_share: Ranking.new(),
    },
  }
}

// Time never goes back, since callers who read the clock in one order may call in another.
pub fn Scheduler.advance(edit self, now: Time) {
  if now <= @now { return }
  @load.pass_time(now - @now)
  @now = now
}

// Adds a client, whose slot is the number of clients before it.
pub fn Scheduler.add(edit self, profile: Profile) {
  @accounts.push(Account.new(profile))
  @standings.upcoming.add_slot()
  @standings.by_floor.add_slot()
  @standings.by_share.add_slot()
}

// Removes a client. The last one moves into its slot.
pub fn Scheduler.remove(edit self, slot: Size) {
  require slot < @accounts.size

  @load.remove_floor(@accounts.swap_remove(slot).waiting_floor())
  @standings.upcoming.remove_last_slot()
  @standings.by_floor.remove_last_slot()
  @standings.by_share.remove_last_slot()
  if slot < @accounts.size { @standings.place(slot, @accounts[slot].front, @now) }
}

// If the client has a request, the caller then offers it again.
pub fn Scheduler.set_profile(edit self, slot: Size, profile: Profile) {
  require slot < @accounts.size

  @load.remove_floor(@accounts[slot].waiting_floor())
  @accounts[slot].set_profile(edit @share_clock, profile, @now, @load.on_time)
  @standings.place(slot, @accounts[slot].front, @now)
}

pub fn Scheduler.report(edit self, slot: Size, report: Report) {
  require slot < @accounts.size

  @accounts[slot].report(edit @share_clock, report, @now)
}

// Call it when nobody is waiting for a turn.
pub fn Scheduler.note_lull(edit self) { @share_clock.restart() }

// Returns what to keep with a request that arrives now, until it's offered.
pub fn Scheduler.arrival(self, slot: Size) -> Arrival {
  require slot < @accounts.size

  @accounts[slot].floor.arrival(@now)
}

// Takes the request that has reached the front of a client's line.
pub fn Scheduler.offer(edit self, slot: Size, arrival: Arrival, cost: Count, was_idle: Bool) {
  require slot < @accounts.size
  proved require not @accounts[slot].profile.has_burst_below(cost)

  claim @now == old @now and @accounts.size == (old @accounts).size
  claim every other, account in old @accounts {
    other == slot or identical(@accounts[other], account)
  }

  claim @accounts[slot].front?.cost == cost
  claim if arrival.time <= @now { @accounts[slot].is_tagged_for(arrival, @now) }
  claim @accounts[slot].floor.earns_like((old @accounts)[slot].floor)
  claim @accounts[slot].profile.floor is none
    or @accounts[slot].floor.spent() == max((old @accounts)[slot].floor.spent(), arrival.earned)

  @load.remove_floor(@accounts[slot].waiting_floor())
  @accounts[slot].stamp(edit @share_clock, arrival, cost, was_idle, @load.late_for)
  @load.add_floor(@accounts[slot].waiting_floor())
  @standings.place(slot, @accounts[slot].front, @now)
}

// Takes the request that has reached the front because those before it were withdrawn.
pub fn Scheduler.hand_over(edit self, slot: Size, arrival: Arrival, cost: Count) {
  require slot < @accounts.size
  proved require not @accounts[slot].profile.has_burst_below(cost)

  spec before = (old @accounts)[slot]

  claim @now == old @now and @accounts.size == (old @accounts).size
  claim every other, account in old @accounts {
    other == slot or identical(@accounts[other], account)
  }

  claim @accounts[slot].front?.cost == cost and @accounts[slot].is_uncharged_since(before, arrival)
  claim if before.floor.has_seen(arrival, @now) and before.is_on_turn(@now) {
    @accounts[slot].is_tagged_for(arrival, @now)
  }

  @accounts[slot].hand_over(@share_clock, arrival, cost)
  @standings.place(slot, @accounts[slot].front, @now)
}

// Call it when all of a client's requests have been withdrawn.
pub fn Scheduler.give_up_turn(edit self, slot: Size) {
  require slot < @accounts.size

  claim @now == old @now and @accounts.size == (old @accounts).size
  claim every other, account in old @accounts {
    other == slot or identical(@accounts[other], account)
  }

  claim @accounts[slot].front is none
  claim @accounts[slot].is_uncharged_since((old @accounts)[slot], none)

  @load.remove_floor(@accounts[slot].waiting_floor())
  @accounts[slot].give_up_turn(@share_clock)
  @standings.place(slot, @accounts[slot].front, @now)
}

// Chooses a client, and charges it for its request. The caller then offers its next one.
pub fn Scheduler.decide(edit self) -> Decision {
  spec before = old @accounts

  // The floor goes first, the earliest deadline before the others, and arrears last.
  claim (result is :serve(_, :floor)) == any account in before { account.is_due(@now) }
  claim if result is :serve(slot, :floor) {
    slot < before.size and before[slot].is_due(@now) and every other in before {
      if other.is_due(@now) { before[slot].may_go_before(other, @now) }
    }
  }

  // The rest goes to the lowest share tag among the clients that are under their ceilings.
  claim if result is :serve(slot, :share) {
    slot < before.size and before[slot].may_go(@now) and every other in before {
      if other.may_go(@now) { before[slot].share_tag() <= other.share_tag() }
    }
  }

  // The server is never kept idle while a request could go, or told to wait past that.
  claim (result is :empty) == every account in before { account.front is none }
  claim if result is :wait_until(time) {
    time > @now and every account in before {
      if account.front is some(tags) { time <= tags.ceiling }
    }
  }

  // Service by share uses up nobody's floor.
  claim if result is not :serve(_, :floor) {
    every slot, account in before { @accounts[slot].floor_moved_by(account, 0) }
  }

  // Whatever is served is counted against its client's ceiling.
  claim if result is :serve(slot, _) and before[slot].profile.ceiling is not none {
    @accounts[slot].served()
      == before[slot].served() + [Service { time: @now, cost: before[slot].front_cost() }]
  }

  // Only the client that's served changes.
  claim @now == old @now and @accounts.size == before.size
  claim every slot, account in before {
    if result is :serve(chosen, reason) and chosen == slot {
      @accounts[slot].front is none
        and @accounts[slot].profile == account.profile
        and @accounts[slot].floor_moved_by(account, Int(reason == :floor) * account.front_cost())
        and @accounts[slot].floor.earns_like(account.floor)
    } else {
      identical(@accounts[slot], account)
    }
  }

  @standings.release(@accounts, @now)
  @load.note_pull(@standings.first_deadline(), @now)
  (slot, reason) = @standings.choose() else {
    return if @standings.upcoming.first() is some(first) { :wait_until(first.key) } else { :empty }
  }

  @load.remove_floor(@accounts[slot].waiting_floor())
  @load.note_service(@accounts[slot].front_cost())
  @accounts[slot].serve(edit @share_clock, reason, @now, @load.on_time)
  @standings.place(slot, @accounts[slot].front, @now)
  :serve(slot, reason)
}

// Starts loading the client that's likely to go next, and returns its slot. Turns by share are
// staggered, so with many clients it's seldom in the cache.
pub fn Scheduler.prefetch_next(self) -> Size? {
  (slot, _) = try @standings.choose()
  @accounts.prefetch(slot)
  @standings.by_share.prefetch(slot)
  slot
}

// Returns the earliest deadline of the turns that have started.
fn Standings.first_deadline(self) -> i128? {
  rank = (try @by_floor.first()).key
  if rank < after_deadlines { rank } else { none }
}

fn Standings.choose(self) -> (Size, Reason)? {
  if @by_floor.first() is some(first) { return (first.slot, :floor) }
  ((try @by_share.first()).slot, :share)
}

// Moves on the clients whose ceiling tags, floor tags or turns have come.
fn Standings.release(edit self, accounts: [Account], now: Time) {
  proved require @match_up(accounts, now)
  claim @match_up(accounts, now)
  claim every slot in 0..accounts.size {
    if @upcoming.key(slot) is some(key) { key > now }
  }

  while @upcoming.first() is some(first) and first.key <= now {
    decreases @upcoming.keys_up_to(now, accounts.size)

    spec before = @upcoming
    @place(first.slot, accounts[first.slot].front, now)
    proof one_key_fewer(before, @upcoming, first.slot, now, accounts.size)
  }
}

fn Standings.place(edit self, slot: Size, front: Tags?, now: Time) {
  keys = keys_for(front, now)
  @upcoming.set(slot, keys.upcoming)
  @by_floor.set(slot, keys.by_floor)
  @by_share.set(slot, keys.by_share)
}

// A client's key in each ranking that it's in.
data Keys { upcoming: i128? = none, by_floor: i128? = none, by_share: i128? = none }

// As time passes, a request goes through these stages in order, though it may skip any of them.
fn keys_for(front: Tags?, now: Time) -> Keys {
  tags = front else return Keys {}

  // Its ceiling holds it.
  if tags.ceiling > now { return Keys { upcoming: tags.ceiling } }

  // It may go by share, but isn't due.
  by_share = tags.share
  turn = tags.floor else return Keys { by_share }
  if turn.due > now { return Keys { upcoming: turn.due, by_share } }

  // It's arrears.
  if not turn.has_started(now) {
    return Keys { upcoming: turn.start, by_floor: after_deadlines + turn.due, by_share }
  }

  // It's in its turn.
  Keys { by_floor: turn.deadline, by_share }
}

// Every client is ranked by the tags of its front request, and one without a request isn't ranked.
spec fn Standings.match_up(self, accounts: [Account], now: Int) -> Bool {
  @upcoming.size() == accounts.size
    and @by_floor.size() == accounts.size
    and @by_share.size() == accounts.size
    and every slot in 0..accounts.size { @ranks(slot, accounts[slot].front, now) }
}

spec fn Standings.ranks(self, slot: Int, front: Tags?, now: Int) -> Bool {
  upcoming = @upcoming.key(slot)
  by_floor = @by_floor.key(slot)
  by_share = @by_share.key(slot)
  tags = front else return upcoming is none and by_floor is none and by_share is none
  if by_share is none { return upcoming == tags.ceiling and by_floor is none }
  if tags.ceiling > now or by_share != tags.share { return false }
  if by_floor is none { return upcoming == tags.floor?.due }
  turn = tags.floor else return false
  if turn.due > now { return false }
  if upcoming is none { return turn.start <= now and by_floor == turn.deadline }
  upcoming == turn.start and by_floor == after_deadlines + turn.due
}

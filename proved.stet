// Laws about several calls. This file is only here for its proofs, and users can't import it.
import ./core/account { Account }
import ./core/limiter { Service, stays_under }
import ./core/pace { Time }
import ./core/turns { ShareClock, Turns }
import ./mclock { Ceiling, Count, Profile, Queue, Report, Served }

// A call that a user may make. Its time is in microseconds, and may be earlier than the last one's.
pub type Call =
  | set_client(Int, Profile, Time)
  | remove_client(Int)
  | report(Int, Report, Time)
  | push(Int, Int, Count, Time)
  | pull(Time)

fn at(time: Time) -> MonotonicTime { MonotonicTime.distant_past() + time * 1us }

fn Call.time(self) -> Time {
  match self {
    :set_client(_, _, time) | :report(_, _, time) | :push(_, _, _, time) | :pull(time) => time
    :remove_client(_) => 0
  }
}

fn Call.ceiling_after(self, client: Int, before: Ceiling?) -> Ceiling? {
  match self {
    :set_client(who, profile, _) if who == client => profile.ceiling
    :remove_client(who) if who == client => none
    else => before
  }
}

// Returns the request that was served, if any.
fn Call.make(self, edit queue: Queue<Int, Int>) -> Served<Int, Int>? {
  claim if fails { identical(queue, old queue) }
  claim if succeeds { queue.time() == max((old queue).time(), @time()) }
  claim if succeeds {
    every client: Int {
      queue.profile(client)?.ceiling == @ceiling_after(client, (old queue).profile(client)?.ceiling)
    }
  }

  match self {
    :set_client(client, profile, time) => queue.set_client(client, profile, at(time))
    :remove_client(client) => _ = queue.remove_client(client)
    :report(client, report, time) => queue.report(client, report, at(time))
    :push(client, request, cost, time) => queue.push(client, request, at(time), cost)
    :pull(time) => if queue.pull(at(time)) is :serve(served) { return served }
  }

  none
}

// What has been pushed for a client, and what has been served or handed back.
pub data Traffic { pushed: List<Int>, returned: List<Int> }

// Whatever the calls, a client's requests come out in the order that they went in, once each, apart
// from those that are still waiting.
pub fn requests_come_out_once_and_in_order(
  edit queue: Queue<Int, Int>,
  client: Int,
  calls: [Call],
) -> Traffic {
  spec at_first = (old queue).requests(client)

  claim at_first + result.pushed == result.returned + queue.requests(client)

  var pushed = List<Int>(), returned = List<Int>()
  for call in calls {
    invariant at_first + pushed == returned + queue.requests(client)

    match call {
      :set_client(who, profile, time) => queue.set_client(who, profile, at(time)) catch _ {}
      :remove_client(who) => {
        requests = queue.remove_client(who) catch _ { continue }
        if who == client { returned.append(requests) }
      }
      :report(who, report, time) => queue.report(who, report, at(time)) catch _ {}
      :push(who, request, cost, time) => {
        queue.push(who, request, at(time), cost) catch _ { continue }
        if who == client { pushed.push(request) }
      }
      :pull(time) => if queue.pull(at(time)) is :serve(served) and served.client == client {
        returned.push(served.request)
      }
    }
  }

  Traffic { pushed, returned }
}

pub type ByShare = here(Count, Time) | elsewhere(u32, Time)

// If a client's floor has a turn for it at `due`, then a request that has arrived by then is due by
// then, however much the client is given by share in the meantime.
pub fn share_keeps_the_floor(
  edit account: Account,
  edit clock: ShareClock,
  service: [ByShare],
  due: Time,
  last_cost: Count,
) {
  require not account.profile.has_burst_below(last_cost)
  spec has_turn = (old account.floor).allows(due)

  claim if has_turn { account.front?.floor is some(tag) and tag <= due }

  for each in service {
    invariant if has_turn { account.floor.allows(due) }

    match each {
      :here(cost, now) => if now <= due and not account.profile.has_burst_below(cost) {
        account.stamp(edit clock, account.floor.arrival(now), cost, was_idle: false, late_for: 0)
        if account.front is some(tags) and tags.ceiling <= now {
          account.serve(edit clock, :share, now)
        }
      }
      :elsewhere(by_share, now) => account.report(edit clock, Report { by_share }, now)
    }
  }

  account.stamp(edit clock, account.floor.arrival(due), last_cost, was_idle: false, late_for: 0)
}

// What a client has been served since its ceiling last changed.
pub data History { ceiling: Ceiling?, served: List<Service> }

// Whatever the calls, the requests that `pull` hands out for a client stay under its ceiling. The
// history is kept here, from what a user sees.
pub fn no_client_exceeds_its_ceiling(client: Int, calls: [Call]) -> History {
  claim if result.ceiling is some(ceiling) { stays_under(ceiling, result.served) }

  var queue = Queue<Int, Int>.new(), history = History { ceiling: none, served: [] }
  var now: Time = 0
  for call in calls {
    invariant now == queue.time() and history.ceiling == queue.profile(client)?.ceiling
    invariant if history.ceiling is not none { history.served == queue.served(client) }

    served = call.make(edit queue) catch _ { continue }
    now = max(now, call.time())
    ceiling = call.ceiling_after(client, history.ceiling)
    if ceiling != history.ceiling { history = History { ceiling, served: [] } }
    if served is some(next) and next.client == client {
      history.served.push(Service { time: now, cost: next.cost })
    }
  }

  history
}

// Whether it removes the client, changes its profile or reports service by floor for it.
fn Call.touches_floor(self, client: Int) -> Bool {
  match self {
    :set_client(who, _, _) | :remove_client(who) => who == client
    :report(who, report, _) => who == client and report.by_floor > 0
    :push(_, _, _, _) | :pull(_) => false
  }
}

// If a client's floor has a turn for it by `due`, then it keeps that turn until it's served by
// floor, whatever it's given by share and whatever the other clients do. Returns whether it was.
pub fn the_floor_keeps_its_turn(
  edit queue: Queue<Int, Int>,
  client: Int,
  calls: [Call],
  due: Time,
) -> Bool {
  require every call in calls { call.time() <= due and not call.touches_floor(client) }
  spec has_turn = (old queue).time() <= due and (old queue).has_floor_turn(client, due)

  claim if has_turn and not result and queue.requests(client).size > 0 {
    queue.account(client)?.front?.floor is some(tag) and tag <= due
  }

  for call in calls {
    invariant if has_turn { queue.time() <= due and queue.has_floor_turn(client, due) }

    served = call.make(edit queue) catch _ { continue }
    if served?.client == client and served?.reason == :floor { return true }
  }

  false
}

// A client as the ShareClock sees it, with the tag of its front request if it has one.
pub type Rival { share: Count, turns: Turns, tag: i128? }
  claim @turns.step == turn_of(@share) and if @tag is some(tag) { tag <= @turns.next }

// How long one turn of a share is, rounded down.
spec fn turn_of(share: Count) -> Int { 720_720_000_000_000 / share }

pub fn Rival.new(share: Count) -> Rival { Rival { share, turns: Turns.new(share), tag: none } }

// What an Account does with the clock, apart from reports. `stamp` says whether the client was
// idle.
pub type Move = stamp(Bool) | serve | set_share(Count)

fn Rival.make(edit self, edit clock: ShareClock, move: Move) {
  claim if (old self).is_near(old clock)
      and (old clock).since <= (old clock).now <= (old clock).highest {
    @is_near(clock)
  }

  match move {
    :stamp(was_idle) => @tag = clock.stamp(edit @turns, 1, was_idle)
    :serve => if @tag.take() is some(tag) { clock.serve(edit @turns, tag, 1) }
    :set_share(share) => {
      @tag = none
      clock.set_share(edit @turns, share)
      @share = share
    }
  }
}

fn Rival.report(edit self, edit clock: ShareClock, requests: u32) {
  clock.report(edit @turns, requests)
}

// Whether it has a request, and the other's doesn't have a lower tag.
fn Rival.may_go_before(self, other: Rival) -> Bool {
  @tag is some(own) and other.tag is some(others) and own <= others
}

// Two clients are compared. Any other may be in any state, and do anything.
pub type Event = first(Move) | second(Move) | other(Rival, Move) | other_reports(Rival, u32) | lull

// No report has put it back, so it's at most two turns ahead of the clock. One that's out of
// phase is about to be put off by up to a turn.
spec fn Rival.is_near(self, clock: ShareClock) -> Bool {
  @turns.next <= clock.highest
    and (@tag is none or @tag == @turns.next)
    and @turns.next <= clock.now + if @turns.is_out_of_phase { 0 } else { 2 * @turns.step }
    and (@turns.next < clock.since or clock.shortest <= @turns.step)
}

// Both are near the clock, and it lets neither make up more than a turn of the smaller share.
spec fn are_close(clock: ShareClock, first: Rival, second: Rival) -> Bool {
  0 < clock.since <= clock.now <= clock.highest
    and first.is_near(clock)
    and second.is_near(clock)
    and (min(first.turns.next, second.turns.next) < clock.since
      or clock.second_shortest <= max(first.turns.step, second.turns.step))
}

// Returns the clock and the two clients, which begin with shares of 1, after any events.
fn after(history: [Event]) -> (ShareClock, Rival, Rival) {
  claim are_close(result.0, result.1, result.2)

  var clock = ShareClock.new(), first = Rival.new(1), second = Rival.new(1)
  for event in history {
    invariant are_close(clock, first, second)

    match event {
      :first(move) => first.make(edit clock, move)
      :second(move) => second.make(edit clock, move)
      :other(rival, move) => {
        var other = copy rival
        other.make(edit clock, move)
      }
      :other_reports(rival, requests) => {
        var other = copy rival
        other.report(edit clock, requests)
      }
      :lull => clock.restart()
    }
  }

  (clock, first, second)
}

// A client's share, and how many turns it has had.
pub data Score { share: Count, turns: Size }

// Whatever happened before, and whatever the others do, neither of two waiting clients gets ahead
// of the other by more than five turns of the smaller share. In the run, an event is left out if it
// would serve a higher tag than one of theirs, change one of their shares or be a lull.
pub fn waiting_clients_stay_within_five_turns(history: [Event], run: [Event]) -> (Score, Score) {
  claim result.0.turns * turn_of(result.0.share) - result.1.turns * turn_of(result.1.share)
    <= 5 * max(turn_of(result.0.share), turn_of(result.1.share))

  (at_start, first_at_start, second_at_start) = after(history)
  var clock = copy at_start, first = copy first_at_start, second = copy second_at_start
  if first.tag is none { first.make(edit clock, :stamp(true)) }
  if second.tag is none { second.make(edit clock, :stamp(true)) }

  var firsts: Size = 0, seconds: Size = 0
  spec start = clock.now
  spec first_turn = first.turns.step
  spec second_turn = second.turns.step
  spec longer = max(first_turn, second_turn)
  for event in run {
    invariant are_close(clock, first, second) and first.tag is not none and second.tag is not none
    invariant first.turns.step == first_turn and second.turns.step == second_turn
    invariant firsts * first_turn - seconds * second_turn <= 5 * longer

    // After one turn with whatever tag it had, the first starts at most a turn behind the clock.
    invariant if firsts > 0 {
      first.turns.next >= max(clock.since, start - longer + (firsts - 1) * first_turn)
    }

    // The second starts at most two turns ahead of the clock, which doesn't pass it.
    invariant start <= clock.now <= start + (seconds + 2) * second_turn
    invariant second.turns.next + Int(second.turns.is_out_of_phase) * second_turn
      <= start + (seconds + 2) * second_turn
    invariant if second.turns.next < clock.since { clock.now == start }

    match event {
      :first(:serve) => if first.may_go_before(second) {
        first.make(edit clock, :serve)
        first.make(edit clock, :stamp(false))
        firsts += 1
      }
      :second(:serve) => if second.may_go_before(first) {
        second.make(edit clock, :serve)
        second.make(edit clock, :stamp(false))
        seconds += 1
      }

      // It's served by floor, or its floor or its ceiling is changed.
      :first(_) => first.make(edit clock, :stamp(false))
      :second(_) => second.make(edit clock, :stamp(false))
      :other(rival, move) => {
        var other = copy rival
        if move != :serve or (other.may_go_before(first) and other.may_go_before(second)) {
          other.make(edit clock, move)
        }
      }
      :other_reports(rival, requests) => {
        var other = copy rival
        other.report(edit clock, requests)
      }
      :lull => {}
    }
  }

  (Score { share: first.share, turns: firsts }, Score { share: second.share, turns: seconds })
}

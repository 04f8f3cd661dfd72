// A request queue that gives each client a guaranteed rate (its floor), a maximum rate (its
// ceiling) and a weighted share of what is left, by the mClock method.

pub module

import ./core/account { Account }
import ./core/limiter { Service }
import ./core/line { Line, Waiting }
import ./core/profile as terms
import ./core/scales { Time, parts_per_unit }
import ./core/scheduler { Scheduler }
import ./core/tracker

// A whole number from 1 to 2^32 - 1. Check a number from outside with `Count.of(n)`.
pub type Count = terms.Count

// A whole number from 0 to 2^63 - 1, in a report. Check one from outside with `Units.of(n)`.
pub type Units = terms.Units

// Make one with `Rate.per_second(n)`, `Rate.per_minute(n)` or `Rate.per_hour(n)`.
pub type Rate = terms.Rate

// A maximum rate, and the number of units by which a client may exceed it.
pub type Ceiling = terms.Ceiling

// What a client is entitled to.
pub type Profile = terms.Profile

// Why a request was served: `:floor` or `:share`.
pub type Reason = terms.Reason

// What other servers have given a client since its last report to this one.
pub type Report = terms.Report

// A client that uses several servers keeps one of these, to work out its reports.
pub type Tracker<Server: Key + Copy + Owned> = tracker.Tracker<Server>

pub type Problem = unknown_client | floor_above_ceiling | cost_above_burst

Problem is Shown {
  fn text(self) -> Text {
    match self {
      :unknown_client => "the queue has no such client"
      :floor_above_ceiling => "a client's floor can't be above its ceiling"
      :cost_above_burst => "a request that costs more than its client's burst could never be served"
    }
  }
}

pub data Served<Client: Owned, Request: Owned> {
  client: Client,
  request: Request,
  reason: Reason,
  cost: Count = 1,
}

// `wait` means that every client with a request is at its ceiling. Pull again after that long, or
// after the next `push`, `withdraw` or `set_client` if that's sooner.
pub type Next<Client: Owned, Request: Owned> =
  | serve(Served<Client, Request>)
  | wait(Duration)
  | empty

// `Client` is whatever names a client, such as a Text or an Int.
pub type Queue<Client: Key + Copy + Owned, Request: Owned> {
  slots: Map<Client, Size>,
  // Each client's line is at its slot, as is its account in the scheduler.
  lines: List<Line<Client, Request>>,
  scheduler: Scheduler,
  // The number of requests that are waiting.
  pub readonly size: Size,
}
  claim @lines.size == @scheduler.accounts.size and @size == @lines.sum(line => line.waiting.size)
  claim every client, slot in @slots { slot < @lines.size and @lines[slot].client == client }
  claim every slot, line in @lines { @slots.get(line.client) == slot }

  // The scheduler overlooks no request, and knows of none that isn't there.
  claim every slot, line in @lines {
    (@scheduler.accounts[slot].front is none) == (line.waiting.size == 0)
  }

  // No request is too costly ever to be served, and the front one is tagged at its own cost.
  claim every slot, line in @lines { line.is_affordable(@scheduler.accounts[slot]) }

  // However the floor has changed, nothing about a waiting request puts it off beyond its turn.
  claim every slot, line in @lines { line.fits(@scheduler.accounts[slot], @scheduler.now) }

  // Only a change of ceiling clears the history that a client's ceiling is proved of, and only a
  // pull adds to it.
  claim every method except [pull] { @keeps_histories(old self) }
  claim every method except [set_client, remove_client] { @keeps_profiles(old self) }

pub fn Queue.new() -> Queue<Client, Request> {
  claim result.time() == 0 and every client: Client { result.account(client) is none }

  Queue { slots: Map(), lines: [], scheduler: Scheduler.new(), size: 0 }
}

// Adds a client, or changes its profile from `now` on. Setting the same profile changes nothing.
pub fn Queue.set_client(edit self, client: Client, profile: Profile, now: MonotonicTime)
    fails Problem {
  spec strands_a_request = any waiting in (old self).line(client) {
    profile.ceiling is some(ceiling) and waiting.cost > ceiling.burst
  }

  claim if profile.has_floor_above_ceiling() {
    fails :floor_above_ceiling
  } else if strands_a_request {
    fails :cost_above_burst
  } else {
    succeeds
  }

  claim if succeeds { @profile(client) == profile } else { identical(self, old self) }
  claim identical(@line(client), (old self).line(client))
  claim every other: Client { other == client or @leaves_alone(old self, other) }

  // It stays as far ahead or behind under its floor and its ceiling.
  claim if @account(client) is some(account) and (old self).account(client) is some(before) {
    account.is_level_with(before, @time())
  }

  if profile.has_floor_above_ceiling() { fail :floor_above_ceiling }
  if @would_strand(client, profile) { fail :cost_above_burst }
  @scheduler.advance(time_of(now))
  slot = @slots.get(client) else {
    @slots[client] = @lines.size
    @lines.push(Line.new(client))
    @scheduler.add(profile)
    return
  }

  if profile == @scheduler.accounts[slot].profile { return }
  @scheduler.set_profile(slot, profile)
  @lines[slot].offer_front(edit @scheduler, slot, was_idle: false)
}

// Forgets a client and what it has been given, and returns its waiting requests, oldest first.
pub fn Queue.remove_client(edit self, client: Client) -> List<Request> fails Problem {
  claim fails == ((old self).profile(client) is none) and @profile(client) is none
  claim if succeeds { identical(result, (old self).requests(client)) }
  claim every other: Client { other == client or @leaves_alone(old self, other) }

  slot = @slots.swap_remove(client) else fail :unknown_client
  var line = @lines.swap_remove(slot), requests = List<Request>()
  @scheduler.remove(slot)
  if slot < @lines.size { @slots[@lines[slot].client] = slot }
  @size -= line.waiting.size
  while line.pop() is some(front) { requests.push(take front.request) }
  requests
}

// Returns none if there's no such client.
pub fn Queue.profile(self, client: Client) -> Profile? {
  @scheduler.accounts[try @slots.get(client)].profile
}

// Returns how many requests a client has waiting, or none if there's no such client.
pub fn Queue.waiting(self, client: Client) -> Size? { @lines[try @slots.get(client)].waiting.size }

// Returns the total cost of a client's waiting requests, or none if there's no such client.
pub fn Queue.waiting_cost(self, client: Client) -> Int? {
  claim (result is none) == (@profile(client) is none)
  claim if result is some(total) { total == @line(client).sum(waiting => waiting.cost) }

  @lines[try @slots.get(client)].cost
}

// Charges a client for what other servers have given it. That applies to every request but the one
// at the front of its line, so call it before you push the request that the report came with.
pub fn Queue.report(edit self, client: Client, report: Report, now: MonotonicTime) fails Problem {
  claim fails == ((old self).profile(client) is none)
  claim identical(@line(client), (old self).line(client))
  claim every other: Client { other == client or @leaves_alone(old self, other) }

  // Only the service by floor is charged to the floor, up to its limit, and the front request keeps
  // its tags.
  claim if (old self).account(client) is some(before) {
    @account(client) is some(account)
      and account.floor_moved_by_report(before, report.by_floor, @time())
      and account.front == before.front
  }

  claim if report.by_floor == 0 { @keeps_floor_turn(old self, client) }

  slot = @slots.get(client) else fail :unknown_client
  @scheduler.advance(time_of(now))
  @scheduler.report(slot, report)
}

// Adds a request at the back of its client's line. Its cost is in the units that profiles count.
pub fn Queue.push(
  edit self,
  client: Client,
  take request: Request,
  now: MonotonicTime,
  cost: Count = 1,
) fails Problem {
  claim if (old self).profile(client) is none {
    fails :unknown_client
  } else if (old self).profile(client)?.ceiling is some(ceiling) and cost > ceiling.burst {
    fails :cost_above_burst
  } else {
    succeeds
  }

  claim if fails { identical(self, old self) }
  claim @keeps_floor_turn(old self, client)
  claim if succeeds {
    identical(@requests(client), (old self).requests(client) + [request])
      and @costs(client) == (old self).costs(client) + [cost]
  }

  claim every other: Client { other == client or @leaves_alone(old self, other) }

  slot = @slots.get(client) else fail :unknown_client
  if @scheduler.accounts[slot].profile.has_burst_below(cost) { fail :cost_above_burst }
  @scheduler.advance(time_of(now))
  @lines[slot].push(Waiting { request, cost, arrival: @scheduler.arrival(slot) })
  @size += 1
  if @lines[slot].waiting.size == 1 {
    @lines[slot].offer_front(edit @scheduler, slot, was_idle: true)
  }
}

// Takes out those of a client's waiting requests that pass the test, and returns them, oldest
// first. The client isn't charged for them, and keeps its turn if it has any left. The test is
// called once for each request in the line, oldest first.
pub fn Queue.withdraw(
  edit self,
  client: Client,
  is_unwanted: fn(Request) -> Bool,
  now: MonotonicTime,
) -> List<Request> fails Problem {
  spec line = (old self).line(client)
  spec loses_front = line.size > 0 and is_unwanted(line[0].request)

  claim if (old self).profile(client) is none { fails :unknown_client } else { succeeds }
  claim if fails { identical(self, old self) }
  claim if succeeds {
    @time() == max((old self).time(), time_of(now))
      and identical(result, (old self).requests(client).filter(request => is_unwanted(request)))
      and identical(
        @requests(client),
        (old self).requests(client).filter(request => not is_unwanted(request)),
      )
      and identical(@line(client), line.filter(waiting => not is_unwanted(waiting.request)))
  }

  claim every other: Client { other == client or @leaves_alone(old self, other) }
  claim if not loses_front { identical(@account(client), (old self).account(client)) }

  // Nothing is charged. The floor gives up only the turns from before the oldest that's left
  // arrived, and that request's turn by share is no later than the withdrawn one's.
  claim @keeps_floor_turn(old self, client)
  claim if (old self).account(client) is some(before) {
    @account(client) is some(account)
      and account.is_uncharged_since(before, @line(client).first()?.arrival)
  }

  slot = @slots.get(client) else fail :unknown_client
  @scheduler.advance(time_of(now))
  prove every other, each in @lines { each.fits(@scheduler.accounts[other], @scheduler.now) }
  (withdrawn, lost_front) = @lines[slot].withdraw(is_unwanted)
  spec left = @lines[slot].waiting.items()
  prove every each in left {
    @scheduler.accounts[slot].floor.has_seen(each.arrival, @scheduler.now)
  }

  prove if not lost_front { @lines[slot].fits(@scheduler.accounts[slot], @scheduler.now) }
  @size -= withdrawn.size
  if lost_front {
    if @lines[slot].waiting.first() is some(front) {
      spec floor = @scheduler.accounts[slot].floor
      prove front.arrival.earned <= floor.given(@scheduler.now)
      prove every time: Time {
        if time >= @scheduler.now { front.arrival.earned <= floor.given(time) }
      }

      @scheduler.hand_over(slot, front.arrival, front.cost)
      prove every time: Time {
        if time >= @scheduler.now and floor.allows(time) {
          @scheduler.accounts[slot].floor.allows(time)
        }
      }
    } else {
      @scheduler.give_up_turn(slot)
    }
  }

  prove every each in left {
    @scheduler.accounts[slot].floor.has_seen(each.arrival, @scheduler.now)
  }

  prove @lines[slot].fits(@scheduler.accounts[slot], @scheduler.now)
  withdrawn
}

// Removes and returns the request that should be served now. Call it when the server has room.
pub fn Queue.pull(edit self, now: MonotonicTime) -> Next<Client, Request> {
  spec accounts = old @scheduler.accounts

  claim @scheduler.now == max(old @scheduler.now, time_of(now))
  claim (result is :empty) == (old @size == 0)
  claim (result is :serve(_)) == any account in accounts { account.may_go(@scheduler.now) }
  claim if result is :serve(served) {
    (served.reason == :floor) == any account in accounts { account.is_due(@scheduler.now) }
  }

  // Of the clients that could have been chosen for that reason, it's the first of those that are
  // due, or has the lowest share tag.
  claim if result is :serve(served) and (old @slots).get(served.client) is some(slot) {
    every other in accounts {
      match served.reason {
        :floor =>
          not other.is_due(@scheduler.now) or accounts[slot].may_go_before(other, @scheduler.now)
        :share =>
          not other.may_go(@scheduler.now) or accounts[slot].share_tag() <= other.share_tag()
      }
    }
  }

  // The request is the oldest of the client that the scheduler charged for it.
  claim if result is :serve(served) {
    (old @slots).get(served.client) is some(slot)
      and identical(served.request, (old @lines)[slot].waiting[0].request)
      and @lines[slot].waiting.size == (old @lines)[slot].waiting.size - 1
      and accounts[slot].may_go(@scheduler.now)
      and (served.reason == :floor) == accounts[slot].is_due(@scheduler.now)
  }

  // It's added to its client's history.
  claim if result is :serve(served) and @profile(served.client)?.ceiling is not none {
    @served(served.client)
      == (old self).served(served.client) + [Service { time: @time(), cost: served.cost }]
  }

  // The floor is charged the whole cost of service by floor and nothing else, and gives up only the
  // turns from before the next request arrived.
  claim if result is :serve(served) and (old self).account(served.client) is some(before) {
    charged = before.floor.spent() + Int(served.reason == :floor) * served.cost * parts_per_unit
    forfeited = @line(served.client).first()?.arrival.earned else charged
    before.profile.floor is none
      or @account(served.client)?.floor.spent() == max(charged, forfeited)
  }

  claim if result is :serve(served) and served.reason == :share {
    @keeps_floor_turn(old self, served.client)
  }

  // That request leaves its line, and no other does.
  claim every client: Client {
    if result is :serve(served) and served.client == client {
      identical((old self).requests(client), [served.request] + @requests(client))
        and (old self).costs(client) == [served.cost] + @costs(client)
    } else {
      @leaves_alone(old self, client)
    }
  }

  @scheduler.advance(time_of(now))
  prove every slot, line in @lines { line.fits(@scheduler.accounts[slot], @scheduler.now) }
  next: Next<Client, Request> = match @scheduler.decide() {
    :serve(slot, reason) => {
      front = @lines[slot].pop() else panic("only a client with a request is chosen")
      @size -= 1
      @lines[slot].offer_front(edit @scheduler, slot, was_idle: false)
      prove @lines[slot].fits(@scheduler.accounts[slot], @scheduler.now)
      client = @lines[slot].client
      :serve(Served { client, cost: front.cost, request: take front.request, reason })
    }
    :wait_until(tag) => :wait(time_until(tag, now))
    :empty => :empty
  }

  if next is not :serve(_) or @size == 0 { @scheduler.note_lull() }
  if @scheduler.prefetch_next() is some(slot) { @lines.prefetch(slot) }
  next
}

// Whether a waiting request would cost more than this profile's burst.
fn Queue.would_strand(self, client: Client, profile: Profile) -> Bool {
  slot = @slots.get(client) else return false
  burst = profile.ceiling?.burst else return false

  // The line is only searched if the burst is new or lower.
  if @scheduler.accounts[slot].profile.ceiling is some(before) and before.burst <= burst {
    return false
  }

  @lines[slot].waiting.any(waiting => waiting.cost > burst)
}

fn time_of(time: MonotonicTime) -> Time { (time - MonotonicTime.distant_past()).micros() }

// A huge report can put a tag further off than a Duration reaches, which is as good as forever.
fn time_until(tag: i128, now: MonotonicTime) -> Duration {
  (Int.of(tag - time_of(now)) else Int.max_value()) * 1us
}

// The rest of this file defines the terms that the claims above, and those in laws/, are stated in.

// The time that the queue goes by, which is the latest that it has been given.
internal spec fn Queue.time(self) -> Time { @scheduler.now }

internal spec fn Queue.account(self, client: Client) -> Account? {
  @scheduler.accounts[try @slots.get(client)]
}

spec fn Queue.line(self, client: Client) -> [Waiting<Request>] {
  if @slots.get(client) is some(slot) { @lines[slot].waiting.items() } else { [] }
}

// A client's waiting requests, oldest first.
internal spec fn Queue.requests(self, client: Client) -> [Request] {
  @line(client).map(waiting => waiting.request)
}

// What each of those costs.
spec fn Queue.costs(self, client: Client) -> [Count] { @line(client).map(waiting => waiting.cost) }

// The requests that were served for a client, if it has a ceiling, since that was last changed.
internal spec fn Queue.served(self, client: Client) -> [Service] {
  if @account(client) is some(account) { account.served() } else { [] }
}

internal spec fn Queue.has_floor_turn(self, client: Client, time: Int) -> Bool {
  @account(client) is some(account) and account.floor.allows(time)
}

// Whether a client's next turn under its floor comes no later than it would have in `before`.
spec fn Queue.keeps_floor_turn(self, before: Queue<Client, Request>, client: Client) -> Bool {
  every time: Time {
    if time >= @time() and before.has_floor_turn(client, time) { @has_floor_turn(client, time) }
  }
}

spec fn Queue.keeps_profiles(self, before: Queue<Client, Request>) -> Bool {
  every client: Client { @profile(client) == before.profile(client) }
}

spec fn Queue.keeps_histories(self, before: Queue<Client, Request>) -> Bool {
  every client: Client {
    if @profile(client)?.ceiling == before.profile(client)?.ceiling {
      @served(client) == before.served(client)
    } else {
      @served(client).size == 0
    }
  }
}

// Whether a client has the same requests, profile, tags and history as in `before`.
spec fn Queue.leaves_alone(self, before: Queue<Client, Request>, client: Client) -> Bool {
  identical(@line(client), before.line(client))
    and identical(@account(client), before.account(client))
}

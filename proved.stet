// Laws about several calls. This file is only here for its proofs, and users can't import it.
import ./core/account { Account }
import ./core/limiter { stays_under }
import ./core/pace { Time }
import ./core/turns { ShareClock }
import ./mclock { Ceiling, Profile, Queue, Report, Served }

// A call that a user may make. Its time is in microseconds, and may be earlier than the last one's.
pub type Call =
  | set_client(Int, Profile, Time)
  | remove_client(Int)
  | report(Int, Report, Time)
  | push(Int, Int, Time)
  | pull(Time)

fn at(time: Time) -> MonotonicTime { MonotonicTime.distant_past() + time * 1us }

fn Call.time(self) -> Time {
  match self {
    :set_client(_, _, time) | :report(_, _, time) | :push(_, _, time) | :pull(time) => time
    :remove_client(_) => 0
  }
}

fn Call.ceiling_after(self, client: Int, before: Ceiling?) -> Ceiling? {
  match self {
    :set_client(who, profile, _) if who == client => profile.ceiling
    :remove_client(who) if who == client => none
    else => before
  }
}

// Returns the request that was served, if any.
fn Call.make(self, edit queue: Queue<Int, Int>) -> Served<Int, Int>? {
  claim if fails { identical(queue, old queue) }
  claim if succeeds { queue.time() == max((old queue).time(), @time()) }
  claim if succeeds {
    every client: Int {
      queue.profile(client)?.ceiling == @ceiling_after(client, (old queue).profile(client)?.ceiling)
    }
  }

  match self {
    :set_client(client, profile, time) => queue.set_client(client, profile, at(time))
    :remove_client(client) => _ = queue.remove_client(client)
    :report(client, report, time) => queue.report(client, report, at(time))
    :push(client, request, time) => queue.push(client, request, at(time))
    :pull(time) => if queue.pull(at(time)) is :serve(served) { return served }
  }

  none
}

// What has been pushed for a client, and what has been served or handed back.
pub data Traffic { pushed: List<Int>, returned: List<Int> }

// Whatever the calls, a client's requests come out in the order that they went in, once each, apart
// from those that are still waiting.
pub fn requests_come_out_once_and_in_order(
  edit queue: Queue<Int, Int>,
  client: Int,
  calls: [Call],
) -> Traffic {
  spec at_first = (old queue).requests(client)

  claim at_first + result.pushed == result.returned + queue.requests(client)

  var pushed = List<Int>(), returned = List<Int>()
  for call in calls {
    invariant at_first + pushed == returned + queue.requests(client)

    match call {
      :set_client(who, profile, time) => queue.set_client(who, profile, at(time)) catch _ {}
      :remove_client(who) => {
        requests = queue.remove_client(who) catch _ { continue }
        if who == client { returned.append(requests) }
      }
      :report(who, report, time) => queue.report(who, report, at(time)) catch _ {}
      :push(who, request, time) => {
        queue.push(who, request, at(time)) catch _ { continue }
        if who == client { pushed.push(request) }
      }
      :pull(time) => if queue.pull(at(time)) is :serve(served) and served.client == client {
        returned.push(served.request)
      }
    }
  }

  Traffic { pushed, returned }
}

pub type ByShare = here(Time) | elsewhere(u32, Time)

// If a client's floor has a turn for it at `due`, then a request that has arrived by then is due by
// then, however much the client is given by share in the meantime.
pub fn share_keeps_the_floor(
  edit account: Account,
  edit clock: ShareClock,
  service: [ByShare],
  due: Time,
) {
  spec has_turn = (old account.floor).allows(due)

  claim if has_turn { account.front?.floor is some(tag) and tag <= due }

  for each in service {
    invariant if has_turn { account.floor.allows(due) }

    match each {
      :here(now) => if now <= due {
        account.stamp(edit clock, account.floor.arrival(now), was_idle: false, late_for: 0)
        if account.front is some(tags) and tags.ceiling <= now {
          account.serve(edit clock, :share, now)
        }
      }
      :elsewhere(by_share, now) => account.report(edit clock, Report { by_share }, now)
    }
  }

  account.stamp(edit clock, account.floor.arrival(due), was_idle: false, late_for: 0)
}

// The times at which a client has been served since its ceiling last changed.
pub data History { ceiling: Ceiling?, times: List<Time> }

// Whatever the calls, the requests that `pull` hands out for a client stay under its ceiling. The
// history is kept here, from what a user sees.
pub fn no_client_exceeds_its_ceiling(client: Int, calls: [Call]) -> History {
  claim if result.ceiling is some(ceiling) { stays_under(ceiling, result.times) }

  var queue = Queue<Int, Int>.new(), history = History { ceiling: none, times: [] }
  var now: Time = 0
  for call in calls {
    invariant now == queue.time() and history.ceiling == queue.profile(client)?.ceiling
    invariant if history.ceiling is not none { history.times == queue.served(client) }

    served = call.make(edit queue) catch _ { continue }
    now = max(now, call.time())
    ceiling = call.ceiling_after(client, history.ceiling)
    if ceiling != history.ceiling { history = History { ceiling, times: [] } }
    if served?.client == client { history.times.push(now) }
  }

  history
}

// Whether it removes the client, changes its profile or reports service by floor for it.
fn Call.touches_floor(self, client: Int) -> Bool {
  match self {
    :set_client(who, _, _) | :remove_client(who) => who == client
    :report(who, report, _) => who == client and report.by_floor > 0
    :push(_, _, _) | :pull(_) => false
  }
}

// If a client's floor has a turn for it by `due`, then it keeps that turn until it's served by
// floor, whatever it's given by share and whatever the other clients do. Returns whether it was.
pub fn the_floor_keeps_its_turn(
  edit queue: Queue<Int, Int>,
  client: Int,
  calls: [Call],
  due: Time,
) -> Bool {
  require every call in calls { call.time() <= due and not call.touches_floor(client) }
  spec has_turn = (old queue).time() <= due and (old queue).has_floor_turn(client, due)

  claim if has_turn and not result and queue.requests(client).size > 0 {
    queue.account(client)?.front?.floor is some(tag) and tag <= due
  }

  for call in calls {
    invariant if has_turn { queue.time() <= due and queue.has_floor_turn(client, due) }

    served = call.make(edit queue) catch _ { continue }
    if served?.client == client and served?.reason == :floor { return true }
  }

  false
}

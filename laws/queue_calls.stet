// Laws that hold through any series of a Queue's calls: requests come out once and in order, no
// client exceeds its ceiling, and a floor keeps its turn.
import ../core/limiter { Service, stays_under }
import ../core/scales { Time }
import ../mclock { Ceiling, Count, Profile, Queue, Report, Served }

// A call that a user may make. Its time is in microseconds, and may be earlier than the last one's.
pub type Call =
  | set_client(Int, Profile, Time)
  | remove_client(Int)
  | report(Int, Report, Time)
  | push(Int, Int, Count, Time)
  // It withdraws the requests that are in the list.
  | withdraw(Int, List<Int>, Time)
  | pull(Time)

fn at(time: Time) -> MonotonicTime { MonotonicTime.distant_past() + time * 1us }

fn Call.time(self) -> Time {
  match self {
    :set_client(_, _, time) | :report(_, _, time) | :push(_, _, _, time) | :pull(time) => time
    :withdraw(_, _, time) => time
    :remove_client(_) => 0
  }
}

fn Call.ceiling_after(self, client: Int, before: Ceiling?) -> Ceiling? {
  match self {
    :set_client(who, profile, _) if who == client => profile.ceiling
    :remove_client(who) if who == client => none
    else => before
  }
}

// Returns the request that was served, if any.
fn Call.make(self, edit queue: Queue<Int, Int>) -> Served<Int, Int>? {
  claim if fails { identical(queue, old queue) }
  claim if succeeds { queue.time() == max((old queue).time(), @time()) }
  claim if succeeds {
    every client: Int {
      queue.profile(client)?.ceiling == @ceiling_after(client, (old queue).profile(client)?.ceiling)
    }
  }

  claim if succeeds {
    every client: Int {
      every due: Time {
        if queue.time() <= due
            and (old queue).has_floor_turn(client, due)
            and not @touches_floor(client) {
          queue.has_floor_turn(client, due)
            or (result?.client == client and result?.reason == :floor)
        }
      }
    }
  }

  match self {
    :set_client(client, profile, time) => queue.set_client(client, profile, at(time))
    :remove_client(client) => _ = queue.remove_client(client)
    :report(client, report, time) => queue.report(client, report, at(time))
    :push(client, request, cost, time) => queue.push(client, request, at(time), cost)
    :withdraw(client, unwanted, time) => _ = withdraw_listed(edit queue, client, unwanted, time)
    :pull(time) => if queue.pull(at(time)) is :serve(served) { return served }
  }

  none
}

fn withdraw_listed(
  edit queue: Queue<Int, Int>,
  client: Int,
  unwanted: [Int],
  time: Time,
) -> List<Int> {
  spec before = (old queue).requests(client)

  claim if succeeds {
    result == before.filter(request => unwanted.has(request))
      and queue.requests(client) == apart_from(before, unwanted)
  }

  claim if fails { identical(queue, old queue) }
  claim every other: Int {
    other == client or queue.requests(other) == (old queue).requests(other)
  }

  queue.withdraw(client, request => unwanted.has(request), at(time))
}

// What has been pushed for a client, what has been served or handed back, and what was withdrawn.
pub data Traffic { pushed: List<Int>, returned: List<Int>, withdrawn: List<Int> }

spec fn apart_from(requests: [Int], ignored: [Int]) -> [Int] {
  requests.filter(request => not ignored.has(request))
}

// Withdrawing splits a line in two, and leaves the order of the rest.
proof fn splits(line: [Int], unwanted: [Int], ignored: [Int]) {
  spec taken = line.filter(request => unwanted.has(request))

  claim every request: Int {
    line.count_of(request) == taken.count_of(request) + apart_from(line, unwanted).count_of(request)
  }

  claim if every request in taken { ignored.has(request) } {
    apart_from(apart_from(line, unwanted), ignored) == apart_from(line, ignored)
  }

  decreases line.size

  if line.size > 0 { splits(line[..line.size - 1], unwanted, ignored) }
}

// Whatever the calls, a client's requests come out once each, apart from those that are still
// waiting. Those that aren't withdrawn come out in the order that they went in, which is said of
// any list that has all the withdrawn ones.
pub fn requests_come_out_once_and_in_order(
  edit queue: Queue<Int, Int>,
  client: Int,
  calls: [Call],
  ignored: [Int],
) -> Traffic {
  spec at_first = (old queue).requests(client)

  claim every request: Int {
    (at_first + result.pushed).count_of(request)
      == (result.returned + result.withdrawn + queue.requests(client)).count_of(request)
  }

  claim if every request in result.withdrawn { ignored.has(request) } {
    apart_from(at_first + result.pushed, ignored)
      == apart_from(result.returned + queue.requests(client), ignored)
  }

  var pushed = List<Int>(), returned = List<Int>(), withdrawn = List<Int>()
  for call in calls {
    invariant every request: Int {
      at_first.count_of(request) + pushed.count_of(request)
        == returned.count_of(request)
          + withdrawn.count_of(request)
          + queue.requests(client).count_of(request)
    }

    invariant if every request in withdrawn { ignored.has(request) } {
      apart_from(at_first + pushed, ignored)
        == apart_from(returned + queue.requests(client), ignored)
    }

    spec before = queue.requests(client)
    match call {
      :set_client(who, profile, time) => queue.set_client(who, profile, at(time)) catch _ {}
      :remove_client(who) => {
        requests = queue.remove_client(who) catch _ { continue }
        if who == client { returned.append(requests) }
      }
      :report(who, report, time) => queue.report(who, report, at(time)) catch _ {}
      :push(who, request, cost, time) => {
        queue.push(who, request, at(time), cost) catch _ { continue }
        if who == client { pushed.push(request) }
      }
      :withdraw(who, unwanted, time) => {
        requests = withdraw_listed(edit queue, who, unwanted, time) catch _ { continue }
        proof splits(before, unwanted, ignored)
        if who == client { withdrawn.append(requests) }
        prove if who != client { queue.requests(client) == before }
      }
      :pull(time) => if queue.pull(at(time)) is :serve(served) and served.client == client {
        prove before == [served.request] + queue.requests(client)
        prove every request: Int {
          before.count_of(request)
            == Int(request == served.request) + queue.requests(client).count_of(request)
        }

        returned.push(served.request)
      }
    }
  }

  Traffic { pushed, returned, withdrawn }
}

// What a client has been served since its ceiling last changed.
pub data History { ceiling: Ceiling?, served: List<Service> }

// Whatever the calls, the requests that `pull` hands out for a client stay under its ceiling. The
// history is kept here, from what a user sees.
pub fn no_client_exceeds_its_ceiling(client: Int, calls: [Call]) -> History {
  claim if result.ceiling is some(ceiling) { stays_under(ceiling, result.served) }

  var queue = Queue<Int, Int>.new(), history = History { ceiling: none, served: [] }
  var now: Time = 0
  for call in calls {
    invariant now == queue.time() and history.ceiling == queue.profile(client)?.ceiling
    invariant if history.ceiling is not none { history.served == queue.served(client) }

    served = call.make(edit queue) catch _ { continue }
    now = max(now, call.time())
    ceiling = call.ceiling_after(client, history.ceiling)
    if ceiling != history.ceiling { history = History { ceiling, served: [] } }
    if served is some(next) and next.client == client {
      history.served.push(Service { time: now, cost: next.cost })
    }
  }

  history
}

// Whether it removes the client, changes its profile or reports service by floor for it.
fn Call.touches_floor(self, client: Int) -> Bool {
  match self {
    :set_client(who, _, _) | :remove_client(who) => who == client
    :report(who, report, _) => who == client and report.by_floor > 0
    :push(_, _, _, _) | :withdraw(_, _, _) | :pull(_) => false
  }
}

// If a client's floor has a turn for it by `due`, then it keeps that turn until it's served by
// floor, whatever it's given by share and whatever the other clients do. Returns whether it was.
pub fn the_floor_keeps_its_turn(
  edit queue: Queue<Int, Int>,
  client: Int,
  calls: [Call],
  due: Time,
) -> Bool {
  require every call in calls { call.time() <= due and not call.touches_floor(client) }
  spec has_turn = (old queue).time() <= due and (old queue).has_floor_turn(client, due)

  claim if has_turn and not result and queue.requests(client).size > 0 {
    queue.account(client)?.front?.floor is some(turn) and turn.due <= due
  }

  for call in calls {
    invariant if has_turn { queue.time() <= due and queue.has_floor_turn(client, due) }

    served = call.make(edit queue) catch _ { continue }
    if served?.client == client and served?.reason == :floor { return true }
  }

  false
}

// Withdraws by a test that edits a local, as an importer may. It's here so that the claims on Queue
// have to be proved for such a test too, without any claim that calls the test.
pub fn withdraw_oldest(
  edit queue: Queue<Int, Int>,
  client: Int,
  count: Size,
  time: Time,
) -> List<Int> {
  claim if succeeds { queue.size + result.size == old queue.size }

  var seen = 0
  queue.withdraw(client, _ => {
    seen += 1
    seen <= count
  }, at(time))
}

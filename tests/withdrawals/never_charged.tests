// Taking out requests that nobody is waiting for.
import mclock { Profile, Queue, Rate, Reason, Report, Served }
import ../helpers/rig { Rig, at_most }

const a = 0
const b = 1

// Each client's requests are numbered from 1 here.
fn rig_of(profiles: [Profile]) -> Rig {
  Rig { ..Rig.new(profiles), sent: List.filled(profiles.size, 1) }
}

fn Rig.next_request(edit self) -> (Int, Reason)? {
  @pull().map(served => (served.request, served.reason))
}

test "the requests that are left keep their order and their costs" {
  var rig = rig_of([Profile {}])
  for cost in [10, 20, 30, 40, 50] { rig.send(a, 1, cost) }
  expect rig.withdraw(a, number => number % 2 == 0) == [2, 4]
  expect rig.queue.waiting(a) == 3 and rig.queue.waiting_cost(a) == 90 and rig.queue.size == 3
  for request in [1, 3, 5] {
    expect rig.pull() == Served { client: a, request, reason: :share, cost: 10 * request }
  }

  expect rig.queue.pull(rig.now) == :empty
}

test "a stranger is refused, and a client that's left with nothing is kept" {
  var rig = rig_of([Profile {}, Profile {}])
  rig.send(a, 2)
  rig.send(b, 1)
  expect rig.withdraw(2, _ => true) fails :unknown_client
  expect rig.withdraw(a, number => number == 9) == []
  expect rig.withdraw(a, _ => true) == [1, 2]
  expect rig.pull() == Served { client: b, request: 1, reason: :share }
  expect rig.queue.pull(rig.now) == :empty
  rig.send(a, 1)
  expect rig.pull() == Served { client: a, request: 3, reason: :share }
}

test "withdrawn requests aren't charged to the ceiling" {
  var rig = rig_of([Profile { ceiling: at_most(10, burst: 1) }])
  rig.send(a, 4)
  expect rig.pull()?.request == 1
  rig.now += 50ms
  expect rig.withdraw(a, number => number is 2 | 3) == [2, 3]
  expect rig.queue.pull(rig.now) == :wait(50ms)
  rig.now += 50ms
  expect rig.pull()?.request == 4
}

test "nor are they charged to the floor" {
  var rig = rig_of([Profile { floor: Rate.per_second(100) }])
  for cost in [50, 10, 10, 10] { rig.send(a, 1, cost) }
  expect rig.withdraw(a, number => number == 1) == [1]
  expect rig.next_request() == (2, :floor)
  rig.now += 99ms
  expect rig.next_request() == (3, :share)
  rig.now += 1ms
  expect rig.next_request() == (4, :floor)
}

test "the oldest that's left takes over a turn by share, even after a report" {
  var rig = rig_of([Profile {}, Profile {}])
  rig.send(a, 3)
  rig.send(b, 3)
  rig.report(a, Report { by_share: 100 })
  expect rig.withdraw(a, number => number == 1) == [1]
  for (client, request) in [(a, 2), (b, 1), (b, 2), (b, 3), (a, 3)] {
    expect rig.pull() == Served { client, request, reason: :share }
  }
}

test "it takes over a turn of the floor too, and the report puts off the next" {
  var rig = rig_of([Profile { floor: Rate.per_second(10) }])
  rig.send(a, 3)
  rig.report(a, Report { by_floor: 100 })
  rig.now += 1s
  expect rig.withdraw(a, number => number == 1) == [1]
  expect rig.next_request() == (2, :floor) and rig.next_request() == (3, :share)
}

test "and one under the ceiling, which has to allow its own cost" {
  var rig = rig_of([Profile { ceiling: at_most(10, burst: 5) }])
  cost = each(1, 3, 5)
  for each_cost in [5, 3, cost, 1] { rig.send(a, 1, each_cost) }
  rig.report(a, Report {})
  expect rig.pull()?.request == 1
  rig.report(a, Report { by_share: 100 })
  expect rig.withdraw(a, number => number == 2) == [2]
  expect rig.queue.pull(rig.now) == :wait(cost * 100ms)
  rig.now += cost * 100ms
  expect rig.pull()?.request == 3 and rig.queue.pull(rig.now) == :wait(10.1s)
}

test "it's owed nothing under the floor for the time before it arrived" {
  var rig = rig_of([Profile { floor: Rate.per_second(10) }])
  rig.send(a, 100)
  rig.now += 10s
  rig.send(a, 3)
  expect rig.withdraw(a, number => number <= 100).size == 100
  expect rig.next_request() == (101, :floor)
  expect rig.next_request() == (102, :share) and rig.next_request() == (103, :share)
}

test "a client whose oldest request is always withdrawn still gets its share" {
  var rig = rig_of([Profile {}, Profile {}]), oldest = 1, got = [0, 0]
  for client in [a, b] { rig.send(client, 3_000) }
  for _ in 0..1_000 {
    expect rig.withdraw(a, number => number == oldest) == [oldest]
    client = rig.pull()?.client else panic("both are waiting")
    got[client] += 1
    oldest += 1 + Int(client == a)
  }

  expect got.all(count => (count - 500).abs() <= 5)
}

test "a client that sends twice its ceiling is served in time if it drops what has timed out" {
  start = Clock.monotonic()
  var queue = Queue<Text, MonotonicTime>.new(), served = 0
  queue.set_client("a", Profile { ceiling: at_most(100, burst: 2) }, start)
  for ms in 0..60_000 {
    now = start + ms * 1ms
    if ms % 5 == 0 { queue.push("a", now, now) }
    if ms % 100 == 0 { _ = queue.withdraw("a", sent => now - sent > 900ms, now) }
    if queue.pull(now) is :serve(next) {
      expect now - next.request <= 1s
      served += 1
    }
  }

  expect (served - 6_000).abs() <= 2
}

test "emptying the queue by withdrawing isn't a lull, and a client keeps what it was charged" {
  var rig = rig_of([Profile {}, Profile {}])
  rig.send(a, 2, cost: 40)
  expect rig.serve(1) == [40, 0]
  expect rig.withdraw(a, _ => true) == [2] and rig.queue.size == 0
  for client in [a, b] { rig.send(client, 100) }
  expect rig.serve(100) == [30, 70]
}

test "the test sees each request once, oldest first" {
  var rig = rig_of([Profile {}]), seen = List<Int>()
  rig.send(a, 4)
  withdrawn = rig.withdraw(a, number => {
    seen.push(number)
    seen.size <= 2
  })

  expect withdrawn == [1, 2] and seen == [1, 2, 3, 4]
}

unique type Ticket { number: Int }

test "a request that can't be copied can be withdrawn" {
  now = Clock.monotonic()
  var queue = Queue<Text, Ticket>.new()
  queue.set_client("a", Profile {}, now)
  for number in 1..=3 { queue.push("a", Ticket { number }, now) }
  expect queue.withdraw("a", ticket => ticket.number != 2, now).map(each => each.number) == [1, 3]
}

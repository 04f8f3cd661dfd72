// Requests that cost more than one unit.
import mclock { Ceiling, Count, Profile, Rate, Served }
import ./helpers/rig { Rig, at_most, greedy }

const most = 0xffff_ffff

test "a request comes out with its cost, which is 1 if none was given" {
  var rig = Rig.new([Profile {}])
  rig.queue.push(0, 7, rig.now, cost: 30)
  rig.queue.push(0, 8, rig.now)
  expect rig.pull() == Served { client: 0, request: 7, reason: :share, cost: 30 }
  expect rig.pull() == Served { client: 0, request: 8, reason: :share, cost: 1 }
}

test "a line has a total cost as well as a count" {
  var rig = Rig.new([Profile {}, Profile {}])
  rig.send(0, 3, cost: most)
  expect rig.queue.waiting(0) == 3 and rig.queue.size == 3
  expect rig.queue.waiting_cost(0) == 3 * most
  expect rig.queue.waiting_cost(1) == 0 and rig.queue.waiting_cost(2) is none
  expect rig.serve(1) == [most, 0] and rig.queue.waiting_cost(0) == 2 * most
  expect rig.queue.remove_client(0) == [1, 2] and rig.queue.waiting_cost(0) is none
}

const capped = Profile { ceiling: at_most(100, burst: 50) }

test "a request waits until its ceiling allows its whole cost, and holds up nobody else" {
  var rig = Rig.new([capped, Profile {}])
  for cost in [30, 30, 5, 50] { rig.send(0, 1, cost) }
  expect rig.queue.waiting(0) == 4 and rig.queue.waiting_cost(0) == 115
  expect rig.serve(1, pause: 0s) == [30, 0] and rig.queue.waiting_cost(0) == 85
  expect rig.queue.pull(rig.now) == :wait(100ms)
  rig.now += 10ms
  rig.send(1, 1)
  expect rig.serve(1, pause: 90ms) == [0, 1]
  expect rig.serve(1, pause: 0s) == [30, 0] and rig.queue.pull(rig.now) == :wait(50ms)
  rig.now += 50ms
  expect rig.serve(1, pause: 0s) == [5, 0] and rig.queue.pull(rig.now) == :wait(500ms)
  rig.now += 500ms
  expect rig.serve(1) == [50, 0]
}

test "neither a push nor a profile can leave a request above its client's burst" {
  var rig = Rig.new([capped, Profile {}])
  expect rig.send(0, 1, cost: 51) fails :cost_above_burst
  expect rig.queue.size == 0 and rig.queue.waiting_cost(0) == 0
  for cost in [1, 50] { rig.send(0, 1, cost) }
  expect rig.change(0, Profile { ceiling: at_most(100, burst: 49) }) fails :cost_above_burst
  expect rig.queue.profile(0) == capped
  rig.change(0, Profile { ceiling: at_most(10, burst: 50) })
  expect rig.serve(1, pause: 0s) == [1, 0] and rig.queue.pull(rig.now) == :wait(100ms)
  rig.now += 100ms
  expect rig.serve(1) == [50, 0]
  rig.change(0, Profile { ceiling: at_most(10, burst: 49) })

  rig.send(1, 1, cost: most)
  expect rig.change(1, Profile { ceiling: at_most(100, burst: 1_000) }) fails :cost_above_burst
}

test "the other refusals come first, and a refusal doesn't move the queue's time" {
  var rig = Rig.new([capped])
  rig.send(0, 2, cost: 50)
  expect rig.serve(1, pause: 0s) == [50]

  later = rig.now + 1h
  small = Profile { ceiling: at_most(100, burst: 1) }
  impossible = Profile { ..small, floor: Rate.per_second(101) }
  expect rig.queue.push(1, 0, later, cost: 51) fails :unknown_client
  expect rig.queue.push(0, 0, later, cost: 51) fails :cost_above_burst
  expect rig.queue.set_client(0, impossible, later) fails :floor_above_ceiling
  expect rig.queue.set_client(0, small, later) fails :cost_above_burst
  expect rig.queue.pull(rig.now) == :wait(500ms)
}

test "a new ceiling leaves a client as many units short of its next request" {
  var rig = Rig.new([capped])
  rig.send(0, 2, cost: 40)
  expect rig.serve(1, pause: 100ms) == [40]
  rig.change(0, Profile { ceiling: at_most(10, burst: each(40, 500)) })
  expect rig.queue.pull(rig.now) == :wait(2s)
}

type Millis = Int where 0 <= it <= 2_000

// It counts in millionths of a unit, and doesn't depend on the rules that model.tests shares with
// the code.
test "an idle server gives each request as soon as the ceiling and the burst allow, and no sooner" (
  rate: Count,
  burst: Count,
  requests: List<(Count, Millis)>,
) {
  var rig = Rig.new([Profile { ceiling: at_most(rate, burst) }])
  full = i128(burst) * 1_000_000
  var allowed = full
  for (size, rest) in requests {
    cost = 1 + (size - 1) % burst
    needed = i128(cost) * 1_000_000
    rig.now += rest * 1ms
    allowed = min(allowed + i128(rate) * rest * 1_000, full)
    rig.send(0, 1, cost)
    if allowed < needed {
      :wait(delay) = rig.queue.pull(rig.now) else panic("the ceiling was exceeded")
      rig.now += delay
      allowed += i128(rate) * delay.micros()
      expect needed <= allowed < needed + rate
    }

    expect rig.serve(1, pause: 0s) == [cost]
    allowed = min(allowed, full) - needed
  }
}

test "a request is due whatever its cost, and only service by floor is charged to the floor" {
  var rig = Rig.new([Profile { floor: Rate.per_second(100) }])
  for cost in [50, 10, 10] { rig.send(0, 1, cost) }
  expect rig.pull() == Served { client: 0, request: 0, reason: :floor, cost: 50 }
  rig.now += 499ms
  expect rig.pull() == Served { client: 0, request: 1, reason: :share, cost: 10 }
  rig.now += 1ms
  expect rig.pull() == Served { client: 0, request: 2, reason: :floor, cost: 10 }
}

test "a deadline leaves the time that the floor takes to give the request's cost" {
  (cost, first) = each((50, 1), (5, 0))
  var rig = Rig.new([100, 10].map(floor => Profile { floor: Rate.per_second(floor) }))
  rig.send(0, 1, cost)
  rig.send(1, 1)
  expect rig.pull()?.client == first
}

test "a client gets its floor beside much costlier requests, or much cheaper ones" {
  costs: [Count; 2] = each([1, 100], [100, 1])
  var rig = Rig.new([Profile { floor: Rate.per_second(200) }, greedy])
  rig.send(0, 100, costs[0])
  rig.send(1, 2, costs[1])
  expect (rig.work(100s, (client, _) => costs[client])[0] - 20_000).abs() <= 300
}

test "the costliest requests work under the slowest rates, at the end of time" {
  rate = Rate.per_hour(1)
  profile = Profile { floor: rate, ceiling: Ceiling { rate, burst: most } }
  var rig = Rig.starting_at(MonotonicTime.distant_future(), [profile])
  rig.send(0, 2, cost: most)
  expect rig.pull() == Served { client: 0, request: 0, reason: :floor, cost: most }
  expect rig.queue.pull(rig.now) == :wait((1 << 60) * 1us)
}

test "shares divide units, however large a client's requests are" {
  (share, first, slack) = each((1, 50_000, 350), (3, 75_000, 500))
  costs: [Count; 2] = [100, 1]
  var rig = Rig.new([Profile { share }, Profile {}])
  for client, cost in costs { rig.send(client, 2, cost) }
  got = rig.work(100s, (client, _) => costs[client])
  expect (got[0] - first).abs() <= slack and (got[1] - (100_000 - first)).abs() <= slack
}

test "a large share with one request out gets its part beside a crowd, in units of any size" {
  cost = each(1, 4_096)
  tenant = Profile { share: 100, ceiling: at_most(600 * cost, burst: 2 * cost) }
  var rig = Rig.new([tenant] + List.filled(100, Profile {}))
  rig.send(0, 1, cost)
  for job in 1..=100 { rig.send(job, 2, cost) }
  _ = rig.serve_and_resend(1_000)
  expect (rig.serve_and_resend(2_000)[0] - 1_000 * cost).abs() <= 20 * cost
}

test "a costly request that the others have caught up with doesn't let a held client save up" {
  sender = each(0..3)
  var rig = Rig.new([Profile { ceiling: at_most(100, burst: 1_000) }, Profile {}, Profile {}])
  rig.send(sender, 1, cost: 1_000)
  for client in 0..2 { rig.send(client, 2) }
  _ = rig.work(30s, (_, _) => 1)
  _ = rig.queue.remove_client(2)
  rig.change(0, Profile {})
  expect rig.work(3s, (_, _) => 1)[..2].all(units => (units - 1_500).abs() <= 5)
}

test "the costliest requests keep the ratio of the smallest shares, and of the largest" {
  share = each(1, most / 3)
  var rig = Rig.new([Profile { share: 3 * share }, Profile { share }])
  for client in 0..2 { rig.send(client, 2, cost: most) }
  expect rig.serve_and_resend(400) == [300 * most, 100 * most]
}

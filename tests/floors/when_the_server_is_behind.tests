// Floors after a stall or in an overload, when a ceiling doesn't put off a turn under the floor.
import mclock { Profile, Rate, Report }
import ../helpers/rig { Rig, at_most, greedy }

test "what a stall kept from a waiting client is made up first" {
  var rig = Rig.busy([greedy, Profile { floor: Rate.per_second(10) }])
  rig.now += 5s
  expect rig.serve(51, pause: 0s) == [0, 51]
  expect rig.pull()?.reason == :share
}

test "a stall is made up only for the requests that waited through it" {
  var rig = Rig.new([greedy, Profile { floor: Rate.per_second(100) }])
  for client in 0..2 { rig.send(client, 16) }
  rig.now += 5s
  expect rig.serve_and_resend(1_000) == [883, 117]  // A long line would have had 500 made up.
}

test "a server that's too slow for the floors is divided in proportion to them" {
  var rig = Rig.busy([
    greedy,
    Profile { floor: Rate.per_second(1_000) },
    Profile { floor: Rate.per_second(3_000) },
  ])
  expect rig.serve(1_000) == [0, 250, 750]
}

test "so it is when a client has a ceiling that holds each of its requests for a moment" {
  var rig = Rig.busy([
    Profile { floor: Rate.per_second(1_000), ceiling: at_most(1_000, burst: 1) },
    Profile { floor: Rate.per_second(3_000) },
  ])
  _ = rig.serve(1_000)
  expect rig.serve(1_000) == [250, 750]
}

test "a server that's too slow for the floors goes by arrival if lines are short" {
  var rig = Rig.new([1_000, 3_000].map(floor => Profile { floor: Rate.per_second(floor) }))
  for client in 0..2 { rig.send(client, 16) }
  _ = rig.serve_and_resend(1_000)
  expect rig.serve_and_resend(3_200) == [1_600, 1_600]
}

// Each time that its ceiling holds the first client, the crowd's deadlines have all been met.
test "a server that's too slow is divided in proportion beside a crowd that started together" {
  (floor, ceiling) = each((652, at_most(725, burst: 38)), (500, at_most(550, burst: 4)))
  crowd = List.filled(300, Profile { floor: Rate.per_second(2), ceiling: at_most(4, burst: 3) })
  var rig = Rig.keeping(50, [Profile { floor: Rate.per_second(floor), ceiling }] + crowd)
  rig.send(0, 20_000)

  // The run may end partway through a round of the crowd's turns.
  expect (rig.serve(20_000)[0] - 20_000 * floor / (floor + 600)).abs() <= 300
}

const a = 0
const b = 1

// A's ceiling holds a request of cost 10 for 300 ms, and that request's turn lasts 100 ms.
fn with_a_held() -> Rig {
  var rig = Rig.new([
    Profile { floor: Rate.per_second(100), ceiling: at_most(100, burst: 10) },
    Profile { floor: Rate.per_second(1_000) },
  ])
  rig.report(a, Report {})
  rig.report(a, Report { by_share: 30 })
  rig
}

// Returns who's served if B sends a request at this time. That's A only if its turn started
// without waiting for its ceiling.
fn Rig.winner_at(edit self, time: MonotonicTime) -> Int? {
  @now = time
  @send(b, 1)
  @pull()?.client
}

// Serves two of B's requests, with a stall between them.
fn Rig.fall_behind(edit self, stall: Duration) {
  @send(b, 2)
  expect @serve(1, pause: stall) == [0, 1] and @serve(1, pause: 0s) == [0, 1]
}

test "a turn waits for the ceiling, unless the server has been behind for more than that turn" {
  (stall, winner) = each((50ms, b), (100ms, b), (100ms + 1us, a), (150ms, a))
  var rig = with_a_held()
  end = rig.now + 300ms
  rig.fall_behind(stall)
  rig.send(a, 1, cost: 10)
  expect rig.winner_at(end) == winner
}

test "a turn that's taken over goes by how long the server had been behind when it was tagged" {
  (stall, winner) = each((50ms, b), (150ms, a))
  var rig = with_a_held()
  end = rig.now + 300ms
  rig.fall_behind(stall)
  rig.send(a, 2, cost: 10)
  expect rig.withdraw(a, number => number == 0) == [0]
  expect rig.winner_at(end) == winner
}

test "what was served before the floors fell due doesn't make the server on time" {
  (first_cost, winner) = each((1, a), (15, b))
  var rig = with_a_held()
  end = rig.now + 300ms
  c = rig.add(Profile { floor: Rate.per_second(100) })
  d = rig.add(Profile {})
  rig.send(d, 1, cost: 1_000)
  expect rig.pull()?.client == d and rig.queue.pull(rig.now) == :empty

  for cost in [first_cost, 100] { rig.send(c, 1, cost) }
  for pause in [0ms, 150ms] {
    rig.now += pause
    expect rig.pull() is some(served) and served.client == c and served.reason == :floor
  }

  rig.send(a, 1, cost: 10)
  expect rig.winner_at(end) == winner
}

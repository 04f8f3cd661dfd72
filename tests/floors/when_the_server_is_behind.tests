// Whether the server is behind, which decides whether a ceiling puts off a turn under the floor.
import mclock { Profile, Rate, Report }
import ../helpers/rig { Rig, at_most }

const a = 0
const b = 1

// A's ceiling holds a request of cost 10 for 300 ms, and that request's turn lasts 100 ms.
fn with_a_held() -> Rig {
  var rig = Rig.new([
    Profile { floor: Rate.per_second(100), ceiling: at_most(100, burst: 10) },
    Profile { floor: Rate.per_second(1_000) },
  ])
  rig.report(a, Report {})
  rig.report(a, Report { by_share: 30 })
  rig
}

// Returns who's served if B sends a request at this time. That's A only if its turn started
// without waiting for its ceiling.
fn Rig.winner_at(edit self, time: MonotonicTime) -> Int? {
  @now = time
  @send(b, 1)
  @pull()?.client
}

// Serves two of B's requests, with a stall between them.
fn Rig.fall_behind(edit self, stall: Duration) {
  @send(b, 2)
  expect @serve(1, pause: stall) == [0, 1] and @serve(1, pause: 0s) == [0, 1]
}

test "a turn waits for the ceiling, unless the server has been behind for more than that turn" {
  (stall, winner) = each((50ms, b), (100ms, b), (100ms + 1us, a), (150ms, a))
  var rig = with_a_held()
  end = rig.now + 300ms
  rig.fall_behind(stall)
  rig.send(a, 1, cost: 10)
  expect rig.winner_at(end) == winner
}

test "a turn that's taken over goes by how long the server had been behind when it was tagged" {
  (stall, winner) = each((50ms, b), (150ms, a))
  var rig = with_a_held()
  end = rig.now + 300ms
  rig.fall_behind(stall)
  rig.send(a, 2, cost: 10)
  expect rig.withdraw(a, number => number == 0) == [0]
  expect rig.winner_at(end) == winner
}

test "what was served before the floors fell due doesn't make the server on time" {
  (first_cost, winner) = each((1, a), (15, b))
  var rig = with_a_held()
  end = rig.now + 300ms
  c = rig.add(Profile { floor: Rate.per_second(100) })
  d = rig.add(Profile {})
  rig.send(d, 1, cost: 1_000)
  expect rig.pull()?.client == d and rig.queue.pull(rig.now) == :empty

  for cost in [first_cost, 100] { rig.send(c, 1, cost) }
  for pause in [0ms, 150ms] {
    rig.now += pause
    expect rig.pull() is some(served) and served.client == c and served.reason == :floor
  }

  rig.send(a, 1, cost: 10)
  expect rig.winner_at(end) == winner
}

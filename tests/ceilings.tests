// No client exceeds its ceiling by more than its burst, or is held for longer than it has to be.
import mclock { Ceiling, Count, Profile, Rate, Served }
import ./helpers/rig { Rig, at_most, greedy }

test "an idle server gives a client its burst, and then only its ceiling" {
  var rig = Rig.busy([Profile { ceiling: at_most(100, burst: 5) }])
  expect rig.serve(100, pause: 0s) == [5]
  expect rig.serve(1_001) == [100]
}

test "the server is told how long to wait" {
  var rig = Rig.new([Profile { ceiling: at_most(3, burst: 1) }])
  rig.send(0, 2)
  expect rig.serve(1) == [1]
  expect rig.queue.pull(rig.now) == :wait(332_334us)
  expect rig.queue.pull(rig.now + 332_333us) == :wait(1us)
  expect rig.queue.pull(rig.now) == :wait(332_334us)  // It counts from the time that it's given.
  expect rig.queue.pull(rig.now + 332_334us) is :serve(_)
  expect rig.queue.pull(rig.now + 332_334us) == :empty
}

test "a client at its ceiling doesn't hold up the others" {
  var rig = Rig.busy([Profile { ceiling: at_most(100, burst: 1), share: 1_000 }, Profile {}])
  expect rig.serve(1_000) == [100, 900]
}

test "neither a stall nor a rest lets a client past its burst" (is_stall: Bool) {
  var rig = Rig.new([Profile { floor: Rate.per_second(50), ceiling: at_most(100, burst: 5) }])
  rig.send(0, if is_stall { 1_000 } else { 1 })
  expect rig.serve(1) == [1]
  rig.now += 1h
  rig.send(0, 1_000)
  expect rig.serve(100, pause: 0s) == [5]
}

test "what a stall kept from a client is made up at its ceiling" {
  var rig =
    Rig.busy([Profile { floor: Rate.per_second(50), ceiling: at_most(100, burst: 1) }, greedy])
  rig.now += 2s
  expect rig.serve(2_000) == [200, 1_800]
  expect rig.serve(1_000) == [51, 949]
}

test "a burst that was served by share doesn't put off the floor" {
  var rig =
    Rig.new([Profile { floor: Rate.per_second(10), ceiling: at_most(10, burst: 500) }, greedy])
  rig.send(0, 1_000)
  expect rig.serve(1_000, pause: 0s) == [500, 0]
  rig.send(1, 2_000)
  expect rig.serve(1_001) == [10, 991]
}

test "a burst is whole at the earliest and the latest time" {
  now = each(MonotonicTime.distant_past(), MonotonicTime.distant_future())
  var rig =
    Rig.starting_at(now, [Profile { ceiling: Ceiling { rate: Rate.per_hour(1), burst: 3 } }])
  rig.send(0, 4)
  expect rig.serve(4, pause: 0s) == [3]
  expect rig.queue.pull(rig.now) == :wait(1h)
}

test "a request waits until its ceiling allows its whole cost, and holds up nobody else" {
  var rig = Rig.new([Profile { ceiling: at_most(100, burst: 50) }, Profile {}])
  for cost in [30, 30, 5, 50] { rig.send(0, 1, cost) }
  expect rig.queue.waiting(0) == 4 and rig.queue.waiting_cost(0) == 115
  expect rig.serve(1, pause: 0s) == [30, 0] and rig.queue.waiting_cost(0) == 85
  expect rig.queue.pull(rig.now) == :wait(100ms)
  rig.now += 10ms
  rig.send(1, 1)
  expect rig.serve(1, pause: 90ms) == [0, 1]
  expect rig.serve(1, pause: 0s) == [30, 0] and rig.queue.pull(rig.now) == :wait(50ms)
  rig.now += 50ms
  expect rig.serve(1, pause: 0s) == [5, 0] and rig.queue.pull(rig.now) == :wait(500ms)
  rig.now += 500ms
  expect rig.serve(1) == [50, 0]
}

type Millis = Int where 0 <= it <= 2_000

// It counts in millionths of a unit, and doesn't depend on the rules that model.tests shares with
// the code.
test "an idle server gives each request as soon as the ceiling and the burst allow, and no sooner" (
  rate: Count,
  burst: Count,
  requests: List<(Count, Millis)>,
) {
  var rig = Rig.new([Profile { ceiling: at_most(rate, burst) }])
  full = i128(burst) * 1_000_000
  var allowed = full
  for (size, rest) in requests {
    cost = 1 + (size - 1) % burst
    needed = i128(cost) * 1_000_000
    rig.now += rest * 1ms
    allowed = min(allowed + i128(rate) * rest * 1_000, full)
    rig.send(0, 1, cost)
    if allowed < needed {
      :wait(delay) = rig.queue.pull(rig.now) else panic("the ceiling was exceeded")
      rig.now += delay
      allowed += i128(rate) * delay.micros()
      expect needed <= allowed < needed + rate
    }

    expect rig.serve(1, pause: 0s) == [cost]
    allowed = min(allowed, full) - needed
  }
}

test "the costliest requests work under the slowest rates, at the end of time" {
  most = 0xffff_ffff
  rate = Rate.per_hour(1)
  profile = Profile { floor: rate, ceiling: Ceiling { rate, burst: most } }
  var rig = Rig.starting_at(MonotonicTime.distant_future(), [profile])
  rig.send(0, 2, cost: most)
  expect rig.pull() == Served { client: 0, request: 0, reason: :floor, cost: most }
  expect rig.queue.pull(rig.now) == :wait((1 << 60) * 1us)
}

// A new profile applies at once, and leaves its client as far ahead or behind as it was.
import mclock { Ceiling, Profile, Rate, Report }
import ./helpers/rig { Rig, at_most, greedy }

test "a new share applies to requests that are already waiting" {
  var rig = Rig.busy([Profile { share: 1_000 }, Profile { share: 1 }])
  expect rig.serve(2) == [1, 1]
  rig.change(1, Profile { share: 1_000 })
  expect rig.serve(100) == [50, 50]
}

test "a raised ceiling frees a request that was held" {
  var rig = Rig.busy([Profile { ceiling: at_most(1, burst: 1) }])
  expect rig.serve(2, pause: 0s) == [1]
  rig.change(0, Profile { ceiling: at_most(100, burst: 1) })
  expect rig.queue.pull(rig.now) == :wait(10ms)
  rig.change(0, Profile {})
  expect rig.serve(50, pause: 0s) == [50]
}

test "a lowered ceiling applies at once" {
  var rig = Rig.busy([Profile { ceiling: each(none, some(at_most(1_000, burst: 1_000))) }])
  expect rig.serve(10) == [10]
  rig.change(0, Profile { ceiling: at_most(10, burst: 2) })
  expect rig.serve(1_001) == [12]
}

test "changing a profile doesn't renew the burst or the floor" {
  profile = Profile { floor: Rate.per_second(5), ceiling: at_most(10, burst: 5) }
  var rig = Rig.busy([profile]), by_floor = 0, total = 0
  for step in 0..1_000 {
    rig.change(0, Profile { ..profile, share: 1 + step % 2 })
    if rig.pull() is some(served) {
      total += 1
      by_floor += Int(served.reason == :floor)
    }

    rig.now += 1ms
  }

  expect total == 14 and by_floor == 5
}

test "a new or raised floor isn't owed for the past" (had_floor: Bool) {
  floor: Rate? = if had_floor { Rate.per_hour(1) } else { none }
  var rig = Rig.new([greedy, Profile { floor }])
  rig.send(1, 1_000)
  expect rig.serve(2) == [0, 2]
  rig.send(0, 2_000)
  rig.now += 10s
  rig.change(1, Profile { floor: Rate.per_second(10) })

  // If it had a floor, it's still the one request ahead that it was.
  expect rig.serve(1_000) == if had_floor { [991, 9] } else { [990, 10] }
}

test "a new ceiling applies to the total of a client that reports" {
  (before, after) = each((100, 500), (500, 100))
  var rig = Rig.busy([Profile { ceiling: at_most(before, burst: 1) }])
  rig.report(0, Report {})
  rig.change(0, Profile { ceiling: at_most(after, burst: 1) })
  rig.report(0, Report { by_share: 40 })
  expect rig.serve(1_000) == [after - 40]
}

test "changing a ceiling doesn't renew the burst" {
  var rig = Rig.busy([Profile { ceiling: at_most(10, burst: 5) }])
  expect rig.serve(9, pause: 0s) == [5]
  rig.change(0, Profile { ceiling: at_most(each(10, 20), burst: each(4, 5, 50)) })
  expect rig.serve(9, pause: 0s) == [0]
}

test "a new ceiling leaves a client as many units short of its next request" {
  var rig = Rig.new([Profile { ceiling: at_most(100, burst: 50) }])
  rig.send(0, 2, cost: 40)
  expect rig.serve(1, pause: 100ms) == [40]
  rig.change(0, Profile { ceiling: at_most(10, burst: each(40, 500)) })
  expect rig.queue.pull(rig.now) == :wait(2s)
}

test "changing a ceiling doesn't forgive what was reported" {
  var rig = Rig.new([Profile { ceiling: at_most(10, burst: 1) }])
  rig.report(0, Report {})
  rig.report(0, Report { by_share: 40 })
  rig.change(0, Profile { ceiling: at_most(20, burst: each(1, 50)) })
  rig.send(0, 1)
  expect rig.queue.pull(rig.now) == :wait(2s)
}

test "a raised floor keeps what the client is owed" {
  var rig = Rig.busy([Profile { floor: Rate.per_second(10) }])
  rig.now += 10s
  expect rig.due(0) == 101
  rig.change(0, Profile { floor: Rate.per_second(50) })
  expect rig.due(0) == 101
}

test "a new share leaves a client as many of its own turns ahead" {
  var rig = Rig.busy([Profile { share: 4 }, Profile {}])
  rig.report(0, Report { by_share: 40 })
  rig.change(0, Profile {})
  expect rig.serve(100) == [30, 70]
}

test "a lowered floor keeps what the client is owed" {
  var rig = Rig.new([Profile { floor: Rate.per_second(10) }])
  rig.send(0, 500)
  rig.now += 10s
  expect rig.due(0) == 101
  rig.change(0, Profile { floor: Rate.per_second(1) })
  expect rig.due(0) == 101
  rig.now += 3s
  expect rig.due(0) == 104
}

test "a raised floor isn't owed for the time that requests have already waited" {
  var rig = Rig.new([Profile { floor: Rate.per_second(1) }])
  rig.send(0, 1)
  rig.now += 9.5s
  rig.send(0, 500)
  rig.now += 500ms
  expect rig.due(0) == 2
  rig.change(0, Profile { floor: Rate.per_second(10) })
  expect rig.due(0) == 2
}

test "a floor that's taken away and given back starts afresh" {
  var rig = Rig.busy([Profile { floor: Rate.per_second(1_000) }])
  rig.now += 10s
  rig.change(0, Profile {})
  rig.now += 10s
  rig.change(0, Profile { floor: Rate.per_second(1) })
  expect rig.due(0) == 1
  rig.now += 3s
  expect rig.due(0) == 4
}

type PerSecond = Int where 1 <= it <= 20
type Millis = Int where 0 <= it <= 3_000
type Batch = Int where 0 <= it <= 20
data Phase { sent: Batch, served: Batch, pause: Millis, floor: PerSecond }

test "no change of floor adds to or takes from the requests that are due" (phases: List<Phase>) {
  var rig = Rig.new([Profile { floor: Rate.per_second(10) }])
  for phase in phases {
    _ = rig.serve(phase.served, pause: 0s)
    rig.send(0, phase.sent)
    rig.now += phase.pause * 1ms
    due = rig.due(0)
    rig.change(0, Profile { floor: Rate.per_second(phase.floor) })
    expect rig.due(0) == due
  }
}

test "a share can be changed after the largest reports" {
  var rig = Rig.busy([Profile {}, Profile {}])
  for _ in 0..1_000 { rig.report(0, Report { by_share: Int.max_value() }) }
  for share in [2, 0xffff_ffff, 1] {
    rig.change(0, Profile { share })
    for _ in 0..30_000 { rig.report(0, Report { by_share: Int.max_value() }) }
  }

  expect rig.serve(100) == [0, 100]
}

test "the fastest and the slowest rates can be swapped at the end of time" {
  fastest = Rate.per_second(0xffff_ffff)
  slowest = Rate.per_hour(1)
  var rig = Rig.starting_at(MonotonicTime.distant_past(), [Profile { floor: fastest }])
  rig.send(0, 5)
  rig.now = MonotonicTime.distant_future()
  for rate in [slowest, fastest, slowest] {
    rig.change(0, Profile { floor: rate, ceiling: Ceiling { rate, burst: 3 } })
    expect rig.due(0) == 3
  }

  rig.change(0, Profile { floor: slowest })
  expect rig.due(0) == 5
}

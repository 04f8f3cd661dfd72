// What one server does with reports of service elsewhere.
import mclock { Ceiling, Count, Profile, Rate, Report }
import ../helpers/rig { Rig, at_most, greedy }

test "service by share elsewhere counts against the share" {
  var rig = Rig.busy([Profile {}, Profile {}])
  rig.report(0, Report { by_share: 40 })
  expect rig.serve(100) == [30, 70]
}

test "a report of many of the costliest requests counts against the share in full" {
  cost = 0xffff_ffff
  var rig = Rig.new([Profile {}, Profile {}])
  for client in 0..2 { rig.send(client, 100, cost) }
  rig.report(0, Report { by_share: 40 * cost })
  expect rig.serve(100, pause: 0s) == [30 * cost, 70 * cost]
}

test "service by floor elsewhere counts against the floor" {
  var rig = Rig.busy([Profile { floor: Rate.per_second(100) }, greedy])
  rig.report(0, Report { by_floor: 40 })
  expect rig.serve(1_000) == [61, 939]  // One of those is its first turn by share.
}

test "it puts the floor off by at most 2 seconds, and 32 of the last request served by floor" {
  costs: [Count; 2] = each([1, 1], [1, 5], [50, 1])
  var rig = Rig.new([Profile { floor: Rate.per_second(100) }])
  for cost in costs {
    rig.send(0, 1, cost)
    expect rig.pull()?.reason == :floor
    rig.now += 1s
  }

  for _ in 0..3 { rig.report(0, Report { by_floor: 1_000_000 }) }
  rig.send(0, 1)
  rig.now += 2s + 32 * costs[1] * 10ms - 1us
  expect rig.due(0) == 0
  rig.now += 1us
  expect rig.due(0) == 1
}

const floor_of_100 = Profile { floor: Rate.per_second(100) }

fn a_second_after_5_by_floor() -> Rig {
  var rig = Rig.new([floor_of_100])
  rig.send(0, 1, cost: 5)
  expect rig.pull()?.reason == :floor
  rig.now += 1s
  rig
}

// Sends a request, and expects it to go by floor after this long, and by share any sooner.
fn Rig.expect_due_after(edit self, time: Duration) {
  @send(0, 1)
  var earlier = copy self
  earlier.now += time - 1us
  @now += time
  expect earlier.pull()?.reason == :share and @pull()?.reason == :floor
}

test "the 32 requests keep their size when a floor is taken away and given back" {
  var rig = a_second_after_5_by_floor()
  rig.change(0, Profile {})
  rig.change(0, floor_of_100)
  rig.report(0, Report {})
  rig.report(0, Report { by_floor: 1_000_000 })
  rig.expect_due_after(3.6s)
}

test "a floor that reports have put off, and that's then lowered, stays as many units ahead" {
  var rig = a_second_after_5_by_floor()
  rig.report(0, Report { by_floor: 1_000_000 })
  rig.change(0, Profile { floor: Rate.per_second(10) })
  rig.expect_due_after(36s)
}

test "service by share elsewhere doesn't use up the floor" {
  var rig = Rig.busy([Profile { floor: Rate.per_second(100) }, greedy])
  rig.report(0, Report { by_share: 1_000_000 })
  expect rig.serve(1_000) == [100, 900]
}

test "service by floor elsewhere doesn't use up the share" {
  var rig = Rig.busy([Profile {}, Profile {}])
  rig.report(0, Report { by_floor: 40 })
  expect rig.serve(100) == [50, 50]
}

test "all service elsewhere counts against the ceiling" {
  var rig = Rig.busy([Profile { ceiling: at_most(100, burst: 1) }])
  rig.report(0, Report {})
  rig.report(0, Report { by_floor: 10, by_share: 30 })
  expect rig.serve(1_000) == [60]
}

test "service elsewhere during a stall here isn't charged to the time after it" {
  var rig = Rig.new([Profile { ceiling: at_most(100, burst: 1) }])
  rig.report(0, Report {})
  rig.send(0, 1)
  rig.now += 10s
  expect rig.serve(1, pause: 10ms) == [1]
  rig.report(0, Report { by_share: 900 })
  rig.send(0, 1)
  expect rig.serve(1) == [1]
}

test "a client that comes back from an hour elsewhere starts level" {
  profile = Profile { floor: Rate.per_second(100), ceiling: at_most(1_000, burst: 5) }
  var rig = Rig.new([profile, profile])
  rig.report(0, Report {})
  rig.send(0, 1)
  expect rig.serve(1) == [1, 0]
  rig.now += 1h
  rig.send(1, 1_000)
  rig.report(0, Report { by_floor: 360_000, by_share: 3_000_000 })
  rig.send(0, 1_000)
  expect rig.serve(1_000) == [500, 500]
}

test "a lull forgives what a client has had beyond its share" {
  var rig = Rig.new([Profile {}, Profile {}])
  rig.send(0, 1)
  rig.report(0, Report { by_share: 1_000 })
  expect rig.serve(1) == [1, 0]
  rig.send(1, 100)
  rig.send(0, 100)
  expect rig.serve(100) == [50, 50]
}

test "a stream of reports can't put off the request at the front" {
  var rig = Rig.busy([Profile {}, Profile {}])
  rig.report(0, Report { by_share: 10 })
  expect rig.serve(2) == [1, 1]
  for _ in 0..10 {
    rig.report(0, Report { by_share: 10 })
    expect rig.serve(1) == [0, 1]
  }

  expect rig.serve(1) == [1, 0]
}

test "the largest reports hurt only the client that sends them" {
  slow = Profile { floor: Rate.per_hour(1), ceiling: Ceiling { rate: Rate.per_hour(1), burst: 1 } }
  var rig = Rig.new([slow, Profile {}, Profile { share: 3 }])
  rig.send(0, 2)
  for _ in 0..10_000 {
    rig.report(0, Report { by_floor: Int.max_value(), by_share: Int.max_value() })
  }

  expect rig.serve(2) == [1, 0, 0]
  expect rig.queue.pull(rig.now) == :wait((1 << 60) * 1us)
  rig.send(1, 100)
  rig.send(2, 100)
  expect rig.serve(100) == [0, 25, 75]
}

// Each is followed by a lull, which moves the share clock past it.
test "a stream of the largest reports doesn't overflow the share clock" {
  var rig = Rig.new([Profile {}, Profile {}])
  for _ in 0..30_000 {
    rig.send(0, 1)
    rig.report(0, Report { by_share: Int.max_value() })
    expect rig.serve(1) == [1, 0]
  }

  for client in 0..2 { rig.send(client, 100) }
  rig.report(0, Report { by_share: 40 })
  expect rig.serve(100) == [30, 70]
}

// It may cover any length of time, as it does when a server has restarted.
test "the first report since a client had a ceiling doesn't count against it" {
  var rig = Rig.busy([Profile { ceiling: at_most(100, burst: 1) }])
  units = each(1_000, Int.max_value())
  rig.report(0, Report { by_floor: each(0, units), by_share: units })
  expect rig.serve(1_000) == [100]
}

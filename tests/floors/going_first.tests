// A request that's due under a floor goes first, and only service by floor uses a floor up.
import mclock { Count, Profile, Rate, Served }
import ../helpers/rig { Rig, greedy }

test "a client gets its floor, however small its share" {
  var rig = Rig.busy([greedy, Profile { floor: Rate.per_second(100) }])
  expect rig.serve(1_000) == [899, 101]  // One of those is its first turn by share.
  expect rig.serve(1_000) == [900, 100]
}

test "a client gets its floor and also its share of the rest" {
  var rig = Rig.busy([Profile { floor: Rate.per_second(400) }, Profile { share: 2 }])
  expect rig.serve(1_000) == [600, 400]
}

test "a request that's due goes before an older one with a better share" {
  var rig = Rig.new([greedy, Profile { floor: Rate.per_minute(1) }])
  rig.send(0, 10)
  rig.now += 1s
  rig.send(1, 1)
  expect rig.pull() is some(served) and served.client == 1 and served.reason == :floor
}

test "service by share doesn't use up the floor" {
  var rig = Rig.new([greedy, Profile { floor: Rate.per_second(10) }])
  rig.send(1, 2_000)
  expect rig.serve(1_000) == [0, 1_000]  // That's as much as 100 seconds of its floor.
  rig.send(0, 2_000)
  expect rig.serve(1_000) == [990, 10]
}

test "a floor isn't saved up while a client is idle" {
  var rig = Rig.new([greedy, Profile { floor: Rate.per_second(10) }])
  rig.send(1, 1)
  expect rig.serve(1) == [0, 1]
  rig.now += 1h
  rig.send(0, 2_000)
  rig.send(1, 2_000)
  expect rig.serve(1_000) == [989, 11]
}

test "a request is due whatever its cost, and only service by floor is charged to the floor" {
  var rig = Rig.new([Profile { floor: Rate.per_second(100) }])
  for cost in [50, 10, 10] { rig.send(0, 1, cost) }
  expect rig.pull() == Served { client: 0, request: 0, reason: :floor, cost: 50 }
  rig.now += 499ms
  expect rig.pull() == Served { client: 0, request: 1, reason: :share, cost: 10 }
  rig.now += 1ms
  expect rig.pull() == Served { client: 0, request: 2, reason: :floor, cost: 10 }
}

test "a deadline leaves the time that the floor takes to give the request's cost" {
  (cost, first) = each((50, 1), (5, 0))
  var rig = Rig.new([100, 10].map(floor => Profile { floor: Rate.per_second(floor) }))
  rig.send(0, 1, cost)
  rig.send(1, 1)
  expect rig.pull()?.client == first
}

test "a client gets its floor beside much costlier requests, or much cheaper ones" {
  costs: [Count; 2] = each([1, 100], [100, 1])
  var rig = Rig.new([Profile { floor: Rate.per_second(200) }, greedy])
  rig.send(0, 100, costs[0])
  rig.send(1, 2, costs[1])
  expect (rig.work(100s, (client, _) => costs[client])[0] - 20_000).abs() <= 300
}

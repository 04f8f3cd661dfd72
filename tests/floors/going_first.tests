import mclock { Profile, Rate }
import ../helpers/rig { Rig, at_most, greedy }

test "a client gets its floor, however small its share" {
  var rig = Rig.busy([greedy, Profile { floor: Rate.per_second(100) }])
  expect rig.serve(1_000) == [899, 101]  // One of those is its first turn by share.
  expect rig.serve(1_000) == [900, 100]
}

test "a client gets its floor and also its share of the rest" {
  var rig = Rig.busy([Profile { floor: Rate.per_second(400) }, Profile { share: 2 }])
  expect rig.serve(1_000) == [600, 400]
}

test "a request that's due goes before an older one with a better share" {
  var rig = Rig.new([greedy, Profile { floor: Rate.per_minute(1) }])
  rig.send(0, 10)
  rig.now += 1s
  rig.send(1, 1)
  expect rig.pull() is some(served) and served.client == 1 and served.reason == :floor
}

test "service by share doesn't use up the floor" {
  var rig = Rig.new([greedy, Profile { floor: Rate.per_second(10) }])
  rig.send(1, 2_000)
  expect rig.serve(1_000) == [0, 1_000]  // That's as much as 100 seconds of its floor.
  rig.send(0, 2_000)
  expect rig.serve(1_000) == [990, 10]
}

test "a floor isn't saved up while a client is idle" {
  var rig = Rig.new([greedy, Profile { floor: Rate.per_second(10) }])
  rig.send(1, 1)
  expect rig.serve(1) == [0, 1]
  rig.now += 1h
  rig.send(0, 2_000)
  rig.send(1, 2_000)
  expect rig.serve(1_000) == [989, 11]
}

test "what a stall kept from a waiting client is made up first" {
  var rig = Rig.busy([greedy, Profile { floor: Rate.per_second(10) }])
  rig.now += 5s
  expect rig.serve(51, pause: 0s) == [0, 51]
  expect rig.pull()?.reason == :share
}

test "a server that's too slow for the floors is divided in proportion to them" {
  var rig = Rig.busy([
    greedy,
    Profile { floor: Rate.per_second(1_000) },
    Profile { floor: Rate.per_second(3_000) },
  ])
  expect rig.serve(1_000) == [0, 250, 750]
}

test "so it is when a client has a ceiling that holds each of its requests for a moment" {
  var rig = Rig.busy([
    Profile { floor: Rate.per_second(1_000), ceiling: at_most(1_000, burst: 1) },
    Profile { floor: Rate.per_second(3_000) },
  ])
  _ = rig.serve(1_000)
  expect rig.serve(1_000) == [250, 750]
}

test "an earlier time counts as the latest one so far" {
  var rig = Rig.new([Profile { floor: Rate.per_second(1) }])
  rig.send(0, 1)
  rig.now -= 1h
  rig.send(0, 1)
  expect rig.pull()?.reason == :floor
  expect rig.pull()?.reason == :share
}

test "a stall is made up only for the requests that waited through it" {
  var rig = Rig.new([greedy, Profile { floor: Rate.per_second(100) }])
  for client in 0..2 { rig.send(client, 16) }
  rig.now += 5s
  expect rig.serve_and_resend(1_000) == [883, 117]  // A long line would have had 500 made up.
}

test "a server that's too slow for the floors goes by arrival if lines are short" {
  var rig = Rig.new([1_000, 3_000].map(floor => Profile { floor: Rate.per_second(floor) }))
  for client in 0..2 { rig.send(client, 16) }
  _ = rig.serve_and_resend(1_000)
  expect rig.serve_and_resend(3_200) == [1_600, 1_600]
}

// Each time that its ceiling holds the first client, the crowd's deadlines have all been met.
test "a server that's too slow is divided in proportion beside a crowd that started together" {
  (floor, ceiling) = each((652, at_most(725, burst: 38)), (500, at_most(550, burst: 4)))
  crowd = List.filled(300, Profile { floor: Rate.per_second(2), ceiling: at_most(4, burst: 3) })
  var rig = Rig.keeping(50, [Profile { floor: Rate.per_second(floor), ceiling }] + crowd)
  rig.send(0, 20_000)

  // The run may end partway through a round of the crowd's turns.
  expect (rig.serve(20_000)[0] - 20_000 * floor / (floor + 600)).abs() <= 300
}

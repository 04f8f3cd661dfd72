// What README.md's "Known gaps" warns of. These are today's answers, and not rules: if one gets
// better, change README.md too.
import mclock { Profile, Rate }
import ./helpers/cluster { Cluster, Habit, Tenant, east, west }
import ./helpers/rig { Rig, at_most, greedy }

const a = 0
const b = 1

test "two waiting requests don't keep a floor if eight workers pull together" {
  (depth, per_second) = each((2, 374), (6, 599))
  var rig = Rig.keeping(depth, [Profile { floor: Rate.per_second(600) }, greedy]), got = 0
  for _ in 0..1_250 {
    got += rig.serve_and_resend(8, pause: 0s)[a]
    rig.now += 8ms
  }

  expect got / 10 == per_second
}

test "after a stall, a client that withdraws gets nothing until the others have caught up" {
  var rig = Rig.new([100, 800].map(floor => Profile { floor: Rate.per_second(floor) }))
  rig.send(b, 50_000)
  var first_served: Int? = none
  for ms in 0..50_000 {
    // A sends 200 a second, and withdraws what has waited 900 ms. The stall lasts ten seconds.
    if ms % 5 == 0 { rig.send(a, 1) }
    if ms % 100 == 0 { _ = rig.withdraw(a, number => 5 * number < ms - 900) }
    if ms >= 10_000 and rig.pull()?.client == a { first_served = first_served else ms }
    rig.now += 1ms
  }

  expect first_served.map(ms => ms / 1_000) == 46
}

test "a burst is given once for each server" {
  profile = Profile { ceiling: at_most(10, burst: 1_000) }
  var cluster = Cluster.new(servers: 3, [Tenant { profile, habit: Habit { at_each_reply: true } }])
  for server in 0..3 {
    cluster.report(a, server)
    cluster.servers[server].now += 1h
  }

  for server in 0..3 {
    for _ in 0..2_000 {
      cluster.send(a, server)
      cluster.pull(server)
    }
  }

  expect cluster.totals() == [3_000]
}

test "one call with a time in the future stops the clock for everyone" {
  var rig = Rig.new([Profile { ceiling: at_most(100, burst: 5) }, Profile {}])
  _ = rig.queue.withdraw(b, _ => true, rig.now + 1h)
  rig.send(a, 100)
  expect rig.serve(10) == [5, 0] and rig.queue.pull(rig.now) == :wait(1h)
}

test "a client with a floor that's added afresh for each request takes every pull" {
  var rig = Rig.new([Profile {}, Profile { share: 1_000 }])
  rig.send(b, 2)
  for _ in 0..1_000 {
    _ = rig.queue.remove_client(a)
    rig.change(a, Profile { floor: Rate.per_second(1), ceiling: at_most(10, burst: 1) })
    rig.send(a, 1)
    expect rig.serve(1) == [1, 0]
  }
}

test "if the floors don't fit, a short line gets less and less beside a long one" {
  var rig = Rig.keeping(2, [100, 1_000].map(floor => Profile { floor: Rate.per_second(floor) }))
  rig.send(b, 100_000)
  got = [10_000, 80_000, 10_000].map(pulls => rig.serve_and_resend(pulls)[a])
  expect (got[0], got[2]) == (190, 33)
}

test "withdrawing a costly request holds up a floor that has too little waiting" {
  floor = Rate.per_second(100)
  var rig = Rig.new([
    Profile { floor: Rate.per_second(600) },
    Profile { floor, ceiling: at_most(100, burst: 1_000) },
  ])
  rig.send(b, 1)
  rig.send(b, 1, cost: 999)
  rig.send(b, 1, cost: 1_000)
  rig.send(b, 2_000)
  expect rig.serve(2, pause: 0s) == [0, 1_000]
  rig.send(a, 2)
  _ = rig.serve_and_resend(9_000)
  expect rig.withdraw(b, number => number == 2) == [2]
  expect rig.serve_and_resend(500) == [0, 500]
}

// In a second at the old rate, east gives what takes west a minute and a half at the new one.
test "a lower ceiling that reaches one server late is charged at the next failover" {
  (lag, got) = each((0s, 599), (1s, 0))
  profile = Profile { ceiling: at_most(900, burst: 3) }
  habit = Habit { at_each_reply: true, every_ms: 100 }
  var cluster = Cluster.new(servers: 2, [Tenant { profile, habit }], depth: 2)
  for (pause, server) in [(1s, west), (lag, east)] {
    cluster.run(pause)
    cluster.servers[server].change(a, Profile { ceiling: at_most(10, burst: 3) })
  }

  cluster.run(120s)
  cluster.run(60s, stopped: [east])
  expect cluster.totals() == [got]
}

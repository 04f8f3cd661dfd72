// The client A has a floor at several servers, each of which pulls once a millisecond. At each, B
// takes all that it can.
import mclock { Count, Profile, Rate, Report, Units }
import ../helpers/cluster { Cluster, Habit, Tenant, east, silent, west }
import ../helpers/crowd { Percent }
import ../helpers/rig { greedy }

const a = 0
const b = 1

// A keeps `depths` requests waiting at the servers.
fn cluster_of(floor: Count, depths: [Int], habit: Habit, costs: [Count; 2] = [1, 1]) -> Cluster {
  floored = Tenant { profile: Profile { floor: Rate.per_second(floor) }, habit, costs }
  var cluster =
    Cluster.new(depths.size, [floored, Tenant { profile: greedy, habit: silent }], depth: 2)
  cluster.depths[a] = depths
  cluster
}

test "a stall that was made up long ago doesn't cost a client its floor at a failover" {
  var cluster = cluster_of(100, depths: [10_000, 2], Habit { at_each_reply: true, every_ms: 100 })
  cluster.run(60s, stopped: [east, west])
  cluster.run(540s)
  expect (cluster.by_floor(a) - 60_000).abs() <= 5
  cluster.run(60s, stopped: [east])
  expect cluster.by_floor(a) >= 5_700
}

test "nor does one at another server, during which this one served a single request" {
  var cluster = cluster_of(100, depths: [10_000, 0], Habit {})
  cluster.report(a, west)
  cluster.run(59s, stopped: [east, west])
  cluster.send(a, west)
  cluster.run(1s, stopped: [east])
  expect cluster.by_floor(a) == 1
  cluster.run(540s, stopped: [west])
  cluster.depths[a][west] = 2
  cluster.run(60s, stopped: [east])
  expect cluster.by_floor(a) >= 5_700
}

// A sends all its requests at the start. Returns how many units it gets by floor in `time`.
fn from_backlogs(edit cluster: Cluster, backlog: Int, time: Duration) -> Int {
  cluster.send_backlog(a, backlog)
  cluster.run(time)
  cluster.by_floor(a)
}

test "a client that goes on reporting gets its floor once from twelve servers" {
  (floor, habit, most) = each(
    (100, Habit { at_each_reply: true }, 6_100),
    (100, Habit { every_ms: 100 }, 6_100),
    (1, Habit { at_each_reply: true }, 100),
  )
  var cluster = cluster_of(floor, depths: List.filled(12, 0), habit)
  expect 60 * floor <= from_backlogs(edit cluster, backlog: 7_000, 60s) <= most
}

test "so does one with a slow floor, from sixteen" {
  habit = each(Habit { at_each_reply: true }, Habit { every_ms: 133 })
  var cluster = cluster_of(1, depths: List.filled(16, 0), habit)
  expect 200 <= from_backlogs(edit cluster, backlog: 200, 200s) <= 200 + 2 * 16
}

type Floor = Int where 1 <= it <= 500
type Cost = Int where 1 <= it <= 20
type Millis = Int where 0 <= it <= 5_000
type Few = Int where 0 <= it <= 5

// What a server sees of A before it's the only one left.
data Spell { reported: Units, sent: Few, pulls: Few, pause: Millis }

// README.md gives this limit. A request that has its tags already may add one more, and the end of
// the run may cut off another.
test "whatever was reported, a client loses at most 2 seconds and 32 requests of its floor" (
  floor: Floor,
  cost: Cost,
  history: List<Spell>,
) {
  var cluster = cluster_of(floor, depths: [2], Habit {}, [cost, cost])
  cluster.top_up(b, east)
  for spell in history {
    edit rig = cluster.servers[east]
    rig.now += spell.pause * 1ms
    rig.report(a, Report { by_floor: spell.reported })
    rig.send(a, spell.sent, cost)
    for _ in 0..spell.pulls {
      cluster.pull(east)
      cluster.top_up(b, east)
    }
  }

  cluster.run(10s)
  expect cluster.by_floor(a) >= 8 * floor - (32 + 2) * cost
}

type Servers = Int where 2 <= it <= 16

// At the end, each server may have served two requests, and a period's worth, that the others
// haven't yet made up for.
test "a client that reports as README.md asks gets its floor just once" (
  floor: Floor,
  cost: Cost,
  servers: Servers,
  timer: Percent?,
) {
  period = timer.map(percent => 20 * percent / (servers - 1))
  habit = Habit { at_each_reply: period is none, every_ms: period }
  var cluster = cluster_of(floor, depths: List.filled(servers, 0), habit, [cost, cost])
  got = from_backlogs(edit cluster, backlog: 10 * floor / cost + 2, 10s)
  ahead = 2 * servers * cost + (servers - 1) * (period else 0) * floor / 1_000
  expect 10 * floor - cost <= got <= 10 * floor + ahead
}

test "so does one whose requests differ in cost" (floor: Floor, costs: [Cost; 2], most: Servers) {
  costliest = max(costs[0], costs[1])
  servers = min(most, (floor + 16 * min(costs[0], costs[1])) / costliest)
  if servers == 0 { return }
  habit = Habit { at_each_reply: true }
  var cluster = cluster_of(floor, List.filled(servers, 0), habit, [costs[0], costs[1]])
  got = from_backlogs(edit cluster, backlog: 20 * floor / costliest + 2, 10s)
  expect 10 * floor - costliest <= got <= 10 * floor + 2 * servers * costliest
}

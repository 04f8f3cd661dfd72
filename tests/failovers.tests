// The client A has a floor at several servers, each of which pulls once a millisecond. At each, B
// takes all that it can.
import mclock { Count, Profile, Rate, Report, Tracker, Units }
import ./helpers/rig { Rig, greedy }

const a = 0
const b = 1
const east = 0
const west = 1

// When A reports to a server, besides with each request.
data Habit { at_each_reply: Bool = false, every_ms: Int? = none }

data Cluster {
  rigs: List<Rig>,
  tracker: Tracker<Int>,
  habit: Habit,
  // Its requests have these costs by turns.
  costs: [Count; 2],
  // How many requests A keeps waiting at each server.
  depths: List<Int>,
  // How many units it has been served by floor.
  by_floor: Int = 0,
  ms: Int = 0,
}

fn Cluster.new(floor: Count, depths: [Int], habit: Habit, costs: [Count; 2] = [1, 1]) -> Cluster {
  var rig = Rig.new([Profile { floor: Rate.per_second(floor) }, greedy])
  rig.send(b, 2)
  Cluster { rigs: List.filled(depths.size, rig), tracker: Tracker.new(), habit, costs, depths }
}

fn Cluster.report(edit self, server: Int) { @rigs[server].report(a, @tracker.report_for(server)) }

fn Cluster.send(edit self, server: Int) {
  @report(server)
  @rigs[server].send(a, 1, @costs[@rigs[server].sent[a] % 2])
}

fn Cluster.pull(edit self, server: Int) {
  served = @rigs[server].pull() else panic("B is always waiting")
  if served.client == b { return @rigs[server].send(b, 1) }
  @tracker.record(server, served.reason, served.cost)
  if served.reason == :floor { @by_floor += served.cost }
  if @habit.at_each_reply { @report(server) }
}

// Only the servers in `working` pull. Returns how many units they give A by floor.
fn Cluster.run(edit self, time: Duration, working: [Int]) -> Int {
  before = @by_floor
  for _ in 0..time.ms() {
    for server in 0..@rigs.size {
      if @habit.every_ms is some(period) and @ms % period == 0 { @report(server) }
      while (@rigs[server].queue.waiting(a) else 0) < @depths[server] { @send(server) }
      if working.has(server) { @pull(server) }
      @rigs[server].now += 1ms
    }

    @ms += 1
  }

  @by_floor - before
}

test "a stall that was made up long ago doesn't cost a client its floor at a failover" {
  var cluster = Cluster.new(100, depths: [10_000, 2], Habit { at_each_reply: true, every_ms: 100 })
  _ = cluster.run(60s, working: [])
  expect (cluster.run(540s, working: [east, west]) - 60_000).abs() <= 5
  expect cluster.run(60s, working: [west]) >= 5_700
}

test "nor does one at another server, during which this one served a single request" {
  var cluster = Cluster.new(100, depths: [10_000, 0], Habit {})
  cluster.report(west)
  _ = cluster.run(59s, working: [])
  cluster.send(west)
  expect cluster.run(1s, working: [west]) == 1
  _ = cluster.run(540s, working: [east])
  cluster.depths[west] = 2
  expect cluster.run(60s, working: [west]) >= 5_700
}

// A sends all its requests at the start. Returns how many units it gets by floor in `time`.
fn from_backlogs(edit cluster: Cluster, backlog: Int, time: Duration) -> Int {
  servers = List.filled_by(cluster.rigs.size, server => server)
  for server in servers {
    for _ in 0..backlog { cluster.send(server) }
  }

  cluster.run(time, working: servers)
}

test "a client that goes on reporting gets its floor once from twelve servers" {
  (floor, habit, most) = each(
    (100, Habit { at_each_reply: true }, 6_100),
    (100, Habit { every_ms: 100 }, 6_100),
    (1, Habit { at_each_reply: true }, 100),
  )
  var cluster = Cluster.new(floor, depths: List.filled(12, 0), habit)
  expect 60 * floor <= from_backlogs(edit cluster, backlog: 7_000, 60s) <= most
}

test "so does one with a slow floor, from sixteen" {
  habit = each(Habit { at_each_reply: true }, Habit { every_ms: 133 })
  var cluster = Cluster.new(1, depths: List.filled(16, 0), habit)
  expect 200 <= from_backlogs(edit cluster, backlog: 200, 200s) <= 200 + 2 * 16
}

type Floor = Int where 1 <= it <= 500
type Cost = Int where 1 <= it <= 20
type Millis = Int where 0 <= it <= 5_000
type Few = Int where 0 <= it <= 5

// What a server sees of A before it's the only one left.
data Spell { reported: Units, sent: Few, pulls: Few, pause: Millis }

// README.md gives this limit. A request that has its tags already may add one more, and the end of
// the run may cut off another.
test "whatever was reported, a client loses at most 2 seconds and 32 requests of its floor" (
  floor: Floor,
  cost: Cost,
  history: List<Spell>,
) {
  var cluster = Cluster.new(floor, depths: [2], Habit {}, [cost, cost])
  for spell in history {
    edit rig = cluster.rigs[0]
    rig.now += spell.pause * 1ms
    rig.report(a, Report { by_floor: spell.reported })
    rig.send(a, spell.sent, cost)
    for _ in 0..spell.pulls { cluster.pull(0) }
  }

  expect cluster.run(10s, working: [0]) >= 8 * floor - (32 + 2) * cost
}

type Servers = Int where 2 <= it <= 16
type Percent = Int where 1 <= it <= 100

// At the end, each server may have served two requests, and a period's worth, that the others
// haven't yet made up for.
test "a client that reports as README.md asks gets its floor just once" (
  floor: Floor,
  cost: Cost,
  servers: Servers,
  timer: Percent?,
) {
  period = timer.map(percent => 20 * percent / (servers - 1))
  habit = Habit { at_each_reply: period is none, every_ms: period }
  var cluster = Cluster.new(floor, depths: List.filled(servers, 0), habit, [cost, cost])
  got = from_backlogs(edit cluster, backlog: 10 * floor / cost + 2, 10s)
  ahead = 2 * servers * cost + (servers - 1) * (period else 0) * floor / 1_000
  expect 10 * floor - cost <= got <= 10 * floor + ahead
}

test "so does one whose requests differ in cost" (floor: Floor, costs: [Cost; 2], most: Servers) {
  costliest = max(costs[0], costs[1])
  servers = min(most, (floor + 16 * min(costs[0], costs[1])) / costliest)
  if servers == 0 { return }
  habit = Habit { at_each_reply: true }
  var cluster = Cluster.new(floor, List.filled(servers, 0), habit, [costs[0], costs[1]])
  got = from_backlogs(edit cluster, backlog: 20 * floor / costliest + 2, 10s)
  expect 10 * floor - costliest <= got <= 10 * floor + 2 * servers * costliest
}

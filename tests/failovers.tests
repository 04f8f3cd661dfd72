// The client A has a floor at several servers, each of which pulls once a millisecond. At each, B
// takes all that it can.
import mclock { Count, Profile, Rate, Tracker }
import ./rig { Rig }

const a = 0
const b = 1
const east = 0
const west = 1

// When A reports to a server, besides with each request.
data Habit { at_each_reply: Bool = false, every_ms: Int? = none }

data Cluster {
  rigs: List<Rig>,
  tracker: Tracker<Int>,
  habit: Habit,
  cost: Count,
  // How many requests A keeps waiting at each server.
  depths: List<Int>,
  // How many of its requests have been served by floor.
  by_floor: Int = 0,
  ms: Int = 0,
}

fn Cluster.new(floor: Count, depths: [Int], habit: Habit, cost: Count = 1) -> Cluster {
  var rig = Rig.new([Profile { floor: Rate.per_second(floor) }, Profile { share: 1_000_000 }])
  rig.send(b, 2, cost)
  Cluster { rigs: List.filled(depths.size, rig), tracker: Tracker.new(), habit, cost, depths }
}

fn Cluster.report(edit self, server: Int) { @rigs[server].report(a, @tracker.report_for(server)) }

fn Cluster.send(edit self, server: Int) {
  @report(server)
  @rigs[server].send(a, 1, @cost)
}

fn Cluster.pull(edit self, server: Int) {
  served = @rigs[server].pull() else panic("B is always waiting")
  if served.client == b { return @rigs[server].send(b, 1, @cost) }
  @tracker.record(server, served.reason, served.cost)
  @by_floor += Int(served.reason == :floor)
  if @habit.at_each_reply { @report(server) }
}

// Only the servers in `working` pull. Returns how many of A's requests they serve by floor.
fn Cluster.run(edit self, time: Duration, working: [Int]) -> Int {
  before = @by_floor
  for _ in 0..time.ms() {
    for server in 0..@rigs.size {
      if @habit.every_ms is some(period) and @ms % period == 0 { @report(server) }
      while (@rigs[server].queue.waiting(a) else 0) < @depths[server] { @send(server) }
      if working.has(server) { @pull(server) }
      @rigs[server].now += 1ms
    }

    @ms += 1
  }

  @by_floor - before
}

test "a stall that was made up long ago doesn't cost a client its floor at a failover" {
  var cluster = Cluster.new(100, depths: [10_000, 2], Habit { at_each_reply: true, every_ms: 100 })
  _ = cluster.run(60s, working: [])
  expect (cluster.run(540s, working: [east, west]) - 60_000).abs() <= 5
  expect cluster.run(60s, working: [west]) >= 5_700
}

test "nor does one at another server, during which this one served a single request" {
  var cluster = Cluster.new(100, depths: [10_000, 0], Habit {})
  cluster.report(west)
  _ = cluster.run(59s, working: [])
  cluster.send(west)
  expect cluster.run(1s, working: [west]) == 1
  _ = cluster.run(540s, working: [east])
  cluster.depths[west] = 2
  expect cluster.run(60s, working: [west]) >= 5_700
}

// A sends all its requests at the start. Returns how many are served by floor in `time`.
fn from_backlogs(edit cluster: Cluster, backlog: Int, time: Duration) -> Int {
  servers = List.filled_by(cluster.rigs.size, server => server)
  for server in servers {
    for _ in 0..backlog { cluster.send(server) }
  }

  cluster.run(time, working: servers)
}

test "a client that goes on reporting gets its floor once from twelve servers" {
  (floor, habit, most) = each(
    (100, Habit { at_each_reply: true }, 6_100),
    (100, Habit { every_ms: 100 }, 6_100),
    (1, Habit { at_each_reply: true }, 100),
  )
  var cluster = Cluster.new(floor, depths: List.filled(12, 0), habit)
  expect 60 * floor <= from_backlogs(edit cluster, backlog: 7_000, 60s) <= most
}

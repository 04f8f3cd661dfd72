// A client that moves from the server "east" to "west". Each pulls once a millisecond.
import mclock { Count, Profile, Rate, Reason }
import ../helpers/cluster { Cluster, Tenant, east, silent, west }
import ../helpers/rig { at_most, greedy }

const a = 0
const b = 1

// A and B each keep two requests of this cost waiting at west, whenever that runs.
fn at_west(profile: Profile, cost: Count = 1, other: Profile = greedy) -> Cluster {
  mover = Tenant { profile, costs: [cost, cost], only_at: west }
  Cluster.new(servers: 2, [mover, Tenant { ..mover, profile: other, habit: silent }], depth: 2)
}

// East's queue doesn't matter here, so this only tells A's Tracker.
fn Cluster.serve_at_east(edit self, count: Int, reason: Reason, cost: Count = 1) {
  for _ in 0..count { @trackers[a].record(east, reason, cost) }
}

// A reports to west, and then spends an hour at east, which serves it 100 requests a second.
fn after_an_hour_at_east(profile: Profile, reason: Reason, cost: Count) -> Cluster {
  var cluster = at_west(profile, cost)
  cluster.report(a, west)
  cluster.serve_at_east(360_000, reason, cost)
  cluster.servers[west].now += 1h
  cluster
}

// Returns how many of A's requests west serves by floor in `time`.
fn Cluster.by_floor_in(edit self, time: Duration) -> Int {
  @run(time, stopped: [east])
  @replies.count(reply => reply.client == a and reply.reason == :floor)
}

test "a client keeps its ceiling after a move, in kilobytes or in bytes" {
  megabyte = each(1_000, 1_000_000)
  profile = Profile { ceiling: at_most(100 * megabyte, burst: 4 * megabyte) }
  var cluster = after_an_hour_at_east(profile, :share, megabyte)
  for _ in 0..100 { cluster.send(a, west) }
  expect cluster.servers[west].serve(100, pause: 0s)[a] == 4 * megabyte
  expect cluster.servers[west].queue.pull(cluster.servers[west].now) == :wait(10ms)
}

test "it keeps its floor too" {
  megabyte = each(1_000, 1_000_000)
  profile = Profile { floor: Rate.per_second(100 * megabyte) }
  var cluster = after_an_hour_at_east(profile, :floor, megabyte)
  expect (cluster.by_floor_in(60s) - 6_000).abs() <= 2
}

test "a floor that's taken away and given back isn't charged for the hour before" {
  profile = Profile { floor: Rate.per_second(100) }
  var cluster = after_an_hour_at_east(profile, :floor, cost: 1)
  cluster.servers[west].change(a, Profile {})
  cluster.servers[west].now += 1s
  cluster.servers[west].change(a, profile)
  expect (cluster.by_floor_in(60s) - 6_000).abs() <= 2
}

type Small = Int where 1 <= it <= 100
type Millis = Int where 0 <= it <= 5_000
type Scale = Int where 1 <= it <= 0xffff_ffff / 200

data Terms { floor: Small?, headroom: Small?, share: Small }

fn Terms.profile(self, scale: Scale) -> Profile {
  Profile {
    floor: @floor.map(floor => Rate.per_second(floor * scale)),
    ceiling: @headroom.map(more => at_most(((@floor else 0) + more) * scale, burst: 100 * scale)),
    share: @share,
  }
}

// East serves some requests of one cost, and time passes. A and B then each send west a request of
// that cost, and it pulls twice.
data Round { reason: Reason, count: Small, cost: Small, pause: Millis }

// Returns west's answers, with every amount multiplied by `scale`.
fn answers(terms: Terms, rounds: [Round], scale: Scale) -> List<Text> {
  var cluster = at_west(terms.profile(scale), other: Profile {})
  var given = List<Text>()
  for Round { reason, count, cost, pause } in rounds {
    cluster.serve_at_east(count, reason, cost * scale)
    cluster.servers[west].now += pause * 1ms
    cluster.report(a, west)
    edit rig = cluster.servers[west]
    for client in [a, b] { rig.send(client, 1, cost * scale) }
    for _ in 0..2 {
      given.push(match rig.queue.pull(rig.now) {
        :serve(served) => "{served.client} by {served.reason}"
        :wait(delay) => "wait {delay}"
        :empty => "empty"
      })
    }
  }

  given
}

test "the size of a unit makes no difference to what a server makes of a Tracker's reports" (
  terms: Terms,
  rounds: List<Round>,
  scale: Scale,
) {
  expect answers(terms, rounds, each(scale, 0xffff_ffff / 200)) == answers(terms, rounds, 1)
}

type Many = Int where 0 <= it <= 2_000

// What may happen before A is given a floor. East's service is by floor.
type Event = east(Many) | report | send | pull | pause(Millis) | set_floor(Small?)

test "whatever came before, a client gets a floor from the moment that it's given one" (
  history: List<Event>,
  without: List<Event>,
  floor: Small,
) {
  var cluster = at_west(Profile {})
  cluster.report(a, west)
  for event in history
      + [Event.set_floor(none)]
      + without.filter(each => each is not :set_floor(_)) {
    match event {
      :east(count) => cluster.serve_at_east(count, :floor)
      :report => cluster.report(a, west)
      :send => cluster.send(a, west)
      :pull => cluster.pull(west)
      :pause(ms) => cluster.servers[west].now += ms * 1ms
      :set_floor(rate) =>
        cluster.servers[west].change(a, Profile { floor: rate.map(each => Rate.per_second(each)) })
    }
  }

  profile = Profile { floor: Rate.per_second(floor) }
  cluster.servers[west].change(a, profile)
  expect cluster.by_floor_in(3s) == 3 * floor

  // What east gives it from then on still counts. With a long line, it may not have reported yet.
  cluster.report(a, west)
  cluster.serve_at_east(floor, :floor)
  cluster.report(a, west)
  expect cluster.by_floor_in(4s) <= 3 * floor + 2
}

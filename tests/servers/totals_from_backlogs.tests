// Clients that send all their requests at the start, to three servers that each serve 1,000 a
// second. They have no later requests to send reports with, so they have to send them alone.
import mclock { Count, Profile, Rate }
import ../helpers/cluster { Cluster, Habit, Tenant }
import ../helpers/rig { Rig, at_most, greedy }

const not_again = Habit {}
const at_each_reply = Habit { at_each_reply: true }
const on_a_timer = Habit { every_ms: 100 }

fn after_running(tenants: [Tenant], habit: Habit, time: Duration) -> Cluster {
  var cluster = Cluster.new(servers: 3, tenants.map(tenant => Tenant { ..tenant, habit }))
  for client in 0..tenants.size { cluster.send_backlog(client, time.ms()) }
  cluster.run(time)
  cluster
}

fn totals(tenants: [Tenant], habit: Habit) -> List<Int> {
  after_running(tenants, habit, 10s).totals()
}

const capped = Tenant { profile: Profile { ceiling: at_most(100, burst: 2) } }

test "a client that stops reporting gets its ceiling from each server" {
  expect totals([capped], not_again) == [3 * 1_001]
}

test "a client that goes on reporting gets its ceiling once" {
  expect totals([capped], at_each_reply) == [1_005]
  expect totals([capped], on_a_timer) == [1_015]
}

test "a client that goes on reporting gets its floor once" {
  tenants = [
    Tenant { profile: Profile { floor: Rate.per_second(100) } },
    Tenant { profile: greedy },
  ]
  expect totals(tenants, not_again) == [3_003, 26_997]
  expect totals(tenants, at_each_reply) == [1_007, 28_993]
  expect totals(tenants, on_a_timer) == [1_009, 28_991]
}

test "a client that goes on reporting gets its share once" {
  locals = [0, 1, 2].map(server => Tenant { profile: Profile {}, only_at: server })
  tenants = [Tenant { profile: Profile {} }] + locals
  expect totals(tenants, not_again) == [15_000, 5_000, 5_000, 5_000]
  expect totals(tenants, at_each_reply) == [7_503, 7_499, 7_499, 7_499]
  expect totals(tenants, on_a_timer) == [7_502, 7_499, 7_499, 7_500]
}

test "a client that goes on reporting gets its floor and its share once, in units" {
  costs: [Count; 2] = [1, 9]
  floored = Tenant { profile: Profile { floor: Rate.per_second(100) }, costs }

  // Each server may have served two requests that the others haven't heard of.
  slack = 3 * 2 * 9
  expect (totals([floored, Tenant { profile: greedy }], at_each_reply)[0] - 1_000).abs() <= slack

  locals = [0, 1, 2].map(server => Tenant { profile: Profile {}, only_at: server })
  got = totals([Tenant { profile: Profile {}, costs }] + locals, at_each_reply)
  expect got.all(units => (units - got[0]).abs() <= slack)
}

type PerSecond = Int where 1 <= it <= 300
type Burst = Int where 1 <= it <= 20
type Period = Int where 1 <= it <= 200

// README.md gives this limit. It's counted here in thousandths of a unit.
test "each server adds at most a burst, one request and one period to the ceiling" (
  rate: PerSecond,
  burst: Burst,
  period: Period,
  sizes: [Burst; 2],
) {
  costs: [Count; 2] = each([1, 1], [min(sizes[0], burst), min(sizes[1], burst)])
  tenant = Tenant { profile: Profile { ceiling: at_most(rate, burst) }, costs }
  cluster = after_running([tenant], Habit { every_ms: period }, 1s)
  allowance = 3 * ((burst + max(costs[0], costs[1])) * 1_000 + rate * period)

  // How far the client is over its rate, in the worst stretch that ends with each request.
  var excess = 0, previous = cluster.replies[0].time
  for reply in cluster.replies {
    excess = max(excess - rate * (reply.time - previous).ms(), 0) + 1_000 * reply.cost
    previous = reply.time
    expect excess <= allowance
  }
}

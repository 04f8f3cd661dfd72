// Clients that send all their requests at the start, to three servers that each serve 1,000 a
// second. They have no later requests to send reports with, so they have to send them alone.
import mclock { Count, Profile, Rate, Tracker }
import ./helpers/rig { Rig, at_most, greedy }

// When a client reports to a server, besides with each request.
type Reporting = not_again | at_each_reply | every_ms(Int)

// Its requests have these costs by turns.
data Tenant { profile: Profile, servers: List<Int> = [0, 1, 2], costs: [Count; 2] = [1, 1] }

// Returns the millisecond at which each unit was served, for each tenant.
fn run(tenants: [Tenant], reporting: Reporting, seconds: Int) -> List<List<Int>> {
  var rigs = List.filled(3, Rig.new(tenants.map(tenant => tenant.profile)))
  var trackers = List.filled(tenants.size, Tracker<Int>.new())
  for client, tenant in tenants {
    for server in tenant.servers {
      for request in 0..1_000 * seconds {
        rigs[server].report(client, trackers[client].report_for(server))
        rigs[server].send(client, 1, tenant.costs[request % 2])
      }
    }
  }

  var times = List.filled(tenants.size, List<Int>())
  for ms in 0..1_000 * seconds {
    for server, edit rig in rigs {
      if reporting is :every_ms(period) and ms % period == 0 {
        for client, edit tracker in trackers { rig.report(client, tracker.report_for(server)) }
      }

      if rig.pull() is some(served) {
        times[served.client].grow_by(served.cost, ms)
        edit tracker = trackers[served.client]
        tracker.record(server, served.reason, served.cost)
        if reporting == :at_each_reply { rig.report(served.client, tracker.report_for(server)) }
      }

      rig.now += 1ms
    }
  }

  times
}

fn totals(tenants: [Tenant], reporting: Reporting) -> List<Int> {
  run(tenants, reporting, seconds: 10).map(times => times.size)
}

const capped = Tenant { profile: Profile { ceiling: at_most(100, burst: 2) } }

test "a client that stops reporting gets its ceiling from each server" {
  expect totals([capped], :not_again) == [3 * 1_001]
}

test "a client that goes on reporting gets its ceiling once" {
  expect totals([capped], :at_each_reply) == [1_005]
  expect totals([capped], :every_ms(100)) == [1_015]
}

test "a client that goes on reporting gets its floor once" {
  tenants = [
    Tenant { profile: Profile { floor: Rate.per_second(100) } },
    Tenant { profile: greedy },
  ]
  expect totals(tenants, :not_again) == [3_003, 26_997]
  expect totals(tenants, :at_each_reply) == [1_007, 28_993]
  expect totals(tenants, :every_ms(100)) == [1_009, 28_991]
}

test "a client that goes on reporting gets its share once" {
  locals = [0, 1, 2].map(server => Tenant { profile: Profile {}, servers: [server] })
  tenants = [Tenant { profile: Profile {} }] + locals
  expect totals(tenants, :not_again) == [15_000, 5_000, 5_000, 5_000]
  expect totals(tenants, :at_each_reply) == [7_503, 7_499, 7_499, 7_499]
  expect totals(tenants, :every_ms(100)) == [7_502, 7_499, 7_499, 7_500]
}

test "a client that goes on reporting gets its floor and its share once, in units" {
  costs: [Count; 2] = [1, 9]
  floored = Tenant { profile: Profile { floor: Rate.per_second(100) }, costs }

  // Each server may have served two requests that the others haven't heard of.
  slack = 3 * 2 * 9
  expect (totals([floored, Tenant { profile: greedy }], :at_each_reply)[0] - 1_000).abs() <= slack

  locals = [0, 1, 2].map(server => Tenant { profile: Profile {}, servers: [server] })
  got = totals([Tenant { profile: Profile {}, costs }] + locals, :at_each_reply)
  expect got.all(units => (units - got[0]).abs() <= slack)
}

type PerSecond = Int where 1 <= it <= 300
type Burst = Int where 1 <= it <= 20
type Period = Int where 1 <= it <= 200

// README.md gives this limit. It's counted here in thousandths of a unit.
test "each server adds at most a burst, one request and one period to the ceiling" (
  rate: PerSecond,
  burst: Burst,
  period: Period,
  sizes: [Burst; 2],
) {
  costs: [Count; 2] = each([1, 1], [min(sizes[0], burst), min(sizes[1], burst)])
  tenant = Tenant { profile: Profile { ceiling: at_most(rate, burst) }, costs }
  times = run([tenant], :every_ms(period), seconds: 1)[0]
  allowance = 3 * ((burst + max(costs[0], costs[1])) * 1_000 + rate * period)

  // How far the client is over its rate, in the worst stretch that ends with each unit.
  var excess = 0, previous = 0
  for time in times {
    excess = max(excess - rate * (time - previous), 0) + 1_000
    previous = time
    expect excess <= allowance
  }
}

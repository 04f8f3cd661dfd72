// Three servers, each of which serves 1,000 requests a second.
import mclock { Profile, Rate, Served, Tracker }
import ./helpers/rig { Rig, at_most, greedy }

data Tenant { profile: Profile, servers: List<Int>, sends_reports: Bool = true }

// Each tenant keeps `depth` requests waiting at each of its servers. Returns how many requests each
// one got from all servers in ten seconds, after a second in which to settle.
fn totals(tenants: [Tenant], depth: Int) -> List<Int> {
  var rigs = List.filled(3, Rig.new(tenants.map(tenant => tenant.profile)))
  var trackers = List.filled(tenants.size, Tracker<Int>.new()), got = List.filled(tenants.size, 0)
  for ms in 0..11_000 {
    for server, edit rig in rigs {
      for client, tenant in tenants {
        while tenant.servers.has(server) and (rig.queue.waiting(client) else 0) < depth {
          if tenant.sends_reports { rig.report(client, trackers[client].report_for(server)) }
          rig.send(client, 1)
        }
      }

      if rig.pull() is some(served) {
        trackers[served.client].record(server, served.reason)
        if ms >= 1_000 { got[served.client] += 1 }
      }

      rig.now += 1ms
    }
  }

  got
}

// At either end of a run, each server may have a request that the others haven't heard of.
fn is_near(got: [Int], owed: [Int]) -> Bool {
  every i in 0..owed.size { (got[i] - owed[i]).abs() <= 6 }
}

test "a client that uses every server gets the same total as one that uses one" (is_deep: Bool) {
  local = [0, 1, 2].map(server => Tenant { profile: Profile {}, servers: [server] })
  roamer = Tenant { profile: Profile {}, servers: [0, 1, 2] }
  depth = if is_deep { 32 } else { 2 }
  expect is_near(totals([roamer] + local, depth), [7_500, 7_500, 7_500, 7_500])

  silent = Tenant { ..roamer, sends_reports: false }
  expect totals([silent] + local, depth) == [15_000, 5_000, 5_000, 5_000]
}

test "a floor is given once, and not by each server" {
  got = totals(
    [
      Tenant { profile: Profile { floor: Rate.per_second(300) }, servers: [0, 1, 2] },
      Tenant { profile: greedy, servers: [0, 1, 2] },
    ],
    each(2, 32),
  )
  expect is_near(got, [3_000, 27_000])
}

test "a ceiling holds for the total, on idle servers" {
  profile = Profile { ceiling: at_most(300, burst: 4) }
  expect is_near(totals([Tenant { profile, servers: [0, 1, 2] }], each(1, 2, 32)), [3_000])
}

test "a ceiling holds for the total in units, for a client that reports at each reply" {
  var rigs = List.filled(3, Rig.new([Profile { ceiling: at_most(300, burst: 100) }]))
  var tracker = Tracker<Int>.new(), total = 0
  for server, edit rig in rigs {
    rig.report(0, tracker.report_for(server))
    for request in 0..1_000 { rig.send(0, 1, cost: [10, 90][request % 2]) }
  }

  // Each server takes a millisecond for each unit, and its `now` is when it next replies or pulls.
  var serving: List<Served<Int, Int>?> = [none, none, none]
  end = rigs[0].now + 100s
  while rigs.find_min_by(rig => rig.now) is some(server) and rigs[server].now < end {
    edit rig = rigs[server]
    if serving[server].take() is some(served) {
      total += served.cost
      tracker.record(server, served.reason, served.cost)
      rig.report(0, tracker.report_for(server))
    }

    match rig.queue.pull(rig.now) {
      :serve(served) => {
        rig.now += served.cost * 1ms
        serving[server] = served
      }
      :wait(delay) => rig.now += delay
      :empty => panic("the client sent more than its ceiling allows")
    }
  }

  expect (total - 30_000).abs() <= 600
}

test "withdrawing doesn't get a client past its reports" {
  var rigs = List.filled(3, Rig.new([Profile { ceiling: at_most(300, burst: 4) }]))
  var tracker = Tracker<Int>.new(), total = 0
  withdrawn = each(1, 2)
  for _ in 0..10_000 {
    for server, edit rig in rigs {
      while (rig.queue.waiting(0) else 0) < 2 {
        rig.report(0, tracker.report_for(server))
        rig.send(0, 1)
      }

      // That's its oldest request, or all of them.
      newest = rig.sent[0] - 1
      expect rig.withdraw(0, number => withdrawn == 2 or number < newest).size == withdrawn
      rig.report(0, tracker.report_for(server))
      rig.send(0, 1)
      if rig.pull() is some(served) {
        tracker.record(server, served.reason)
        total += 1
      }

      rig.now += 1ms
    }
  }

  expect is_near([total], [3_000])
}

// Three servers, each of which serves 1,000 requests a second.
import mclock { Profile, Rate }
import ../helpers/cluster { Cluster, Habit, Tenant, silent }
import ../helpers/rig { Rig, at_most, greedy }

// Each tenant keeps `depth` requests waiting at each of its servers. Returns how many requests each
// one got from all servers in ten seconds, after a second in which to settle.
fn totals(tenants: [Tenant], depth: Int) -> List<Int> {
  var cluster = Cluster.new(servers: 3, tenants, depth)
  cluster.run(1s)
  cluster.run(10s)
  cluster.totals()
}

// At either end of a run, each server may have a request that the others haven't heard of.
fn is_near(got: [Int], owed: [Int]) -> Bool {
  every i in 0..owed.size { (got[i] - owed[i]).abs() <= 6 }
}

test "a client that uses every server gets the same total as one that uses one" (is_deep: Bool) {
  local = [0, 1, 2].map(server => Tenant { profile: Profile {}, only_at: server })
  roamer = Tenant { profile: Profile {} }
  depth = if is_deep { 32 } else { 2 }
  expect is_near(totals([roamer] + local, depth), [7_500, 7_500, 7_500, 7_500])

  unreported = Tenant { ..roamer, habit: silent }
  expect totals([unreported] + local, depth) == [15_000, 5_000, 5_000, 5_000]
}

test "a floor is given once, and not by each server" {
  got = totals(
    [Tenant { profile: Profile { floor: Rate.per_second(300) } }, Tenant { profile: greedy }],
    each(2, 32),
  )
  expect is_near(got, [3_000, 27_000])
}

test "a ceiling holds for the total, on idle servers" {
  profile = Profile { ceiling: at_most(300, burst: 4) }
  expect is_near(totals([Tenant { profile }], each(1, 2, 32)), [3_000])
}

test "a ceiling holds for the total in units, for a client that reports at each reply" {
  profile = Profile { ceiling: at_most(300, burst: 100) }
  tenant = Tenant { profile, habit: Habit { at_each_reply: true }, costs: [10, 90] }
  var cluster = Cluster.new(servers: 3, [tenant])
  cluster.send_backlog(0, 1_000)
  cluster.work(100s)
  expect (cluster.totals()[0] - 30_000).abs() <= 600
}

test "withdrawing doesn't get a client past its reports" {
  tenant = Tenant { profile: Profile { ceiling: at_most(300, burst: 4) } }
  var cluster = Cluster.new(servers: 3, [tenant], depth: 2)
  withdrawn = each(1, 2)
  cluster.run_with(10s, (running, server) => {
    // That's its oldest request, or all of them.
    edit rig = running.servers[server]
    newest = rig.sent[0] - 1
    expect rig.withdraw(0, number => withdrawn == 2 or number < newest).size == withdrawn
    running.send(0, server)
    running.pull(server)
  })

  expect is_near(cluster.totals(), [3_000])
}

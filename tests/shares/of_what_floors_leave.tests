// How floors, ceilings and shares together divide a busy server.
import mclock { Count, Profile, Rate, Report }
import ../helpers/rig { Rig, at_most }

// Its share alone would have it take 100 turns in a row, which its burst doesn't allow.
test "a client whose share is below its ceiling gets all of its share" {
  profiles =
    [Profile { ceiling: at_most(600, burst: 2), share: 100 }] + List.filled(100, Profile {})
  var rig = Rig.busy(profiles)
  _ = rig.serve(1_000)
  expect rig.serve(2_000)[0] == 1_000
}

test "a client that was long held at its ceiling can't then shut out the others" {
  var rig = Rig.busy([Profile { ceiling: at_most(100, burst: 1) }, Profile {}])
  expect rig.serve(3_000) == [300, 2_700]

  // The server slows to 100 a second, all of which the first client's ceiling would allow it. It's
  // ahead only by the request that had its tags already, and by one turn.
  expect rig.serve(100, pause: 10ms) == [52, 48]
}

test "a costly request that the others have caught up with doesn't let a held client save up" {
  sender = each(0..3)
  var rig = Rig.new([Profile { ceiling: at_most(100, burst: 1_000) }, Profile {}, Profile {}])
  rig.send(sender, 1, cost: 1_000)
  for client in 0..2 { rig.send(client, 2) }
  _ = rig.work(30s, (_, _) => 1)
  _ = rig.queue.remove_client(2)
  rig.change(0, Profile {})
  expect rig.work(3s, (_, _) => 1)[..2].all(units => (units - 1_500).abs() <= 5)
}

test "a client that long lived on its floor still gets its share" {
  var rig = Rig.busy([Profile { floor: Rate.per_second(100) }, Profile {}])
  expect rig.serve(1_000, pause: 10ms) == [1_000, 0]
  expect rig.serve(1_000) == [550, 450]
}

// Rates are in requests a second, and 0 is none. Four floors always fit in the server's 1,000.
type Floor = Int where 0 <= it <= 240
type Headroom = Int where 0 <= it <= 600
type Share = Int where 1 <= it <= 20
data Tenant { floor: Floor, headroom: Headroom, share: Share }

fn Tenant.profile(self) -> Profile {
  Profile {
    floor: Count.of(@floor).map(count => Rate.per_second(count)),
    ceiling: if @headroom == 0 { none } else { at_most(@floor + @headroom, burst: 8) },
    share: @share,
  }
}

// What a tenant is owed in three seconds, if each unit of share is worth `level` requests.
fn Tenant.owed_at(self, level: F64) -> F64 {
  by_share = F64(@share) * level
  F64(3 * @floor) + if @headroom == 0 { by_share } else { min(by_share, F64(3 * @headroom)) }
}

// Raises the level until the server is full, or every tenant is at its ceiling.
fn fair_amounts(tenants: [Tenant], capacity: F64) -> List<F64> {
  var low = 0.0, high = capacity
  for _ in 0..50 {
    level = (low + high) / 2.0
    var total = 0.0
    for tenant in tenants { total += tenant.owed_at(level) }
    if total > capacity { high = level } else { low = level }
  }

  tenants.map(tenant => tenant.owed_at(low))
}

test "every client gets its floor and its share of the rest, up to its ceiling" (
  tenants: [Tenant; 4],
) {
  var rig = Rig.busy(tenants.map(tenant => tenant.profile()))
  _ = rig.serve(1_000)  // At first, clients are spending the bursts that they began with.
  got = rig.serve(3_000)
  for client, owed in fair_amounts(tenants, 3_000.0) {
    // The run may end partway through a round of turns, in which a client has at most 20.
    expect (F64(got[client]) - owed).abs() <= 20.0
  }
}

test "without a lull, a client waits out all that it has reported by share" {
  var rig = Rig.busy([Profile {}, Profile {}])
  rig.report(0, Report { by_share: 60_000 })
  expect rig.serve_and_resend(60_000) == [1, 59_999]
}

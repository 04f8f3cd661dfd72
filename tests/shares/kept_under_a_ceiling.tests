// The client A has a ceiling that's a little above what its share gives, and the burst that
// README.md advises. The server takes a millisecond for each unit.
import mclock { Ceiling, Count, Profile, Rate }
import ../helpers/crowd { Percent, members_by_group }
import ../helpers/rig { Rig, at_most, greedy }

const a = 0
const b = 1
const capacity = 1_000

// A client beside A. Its requests have these costs by turns.
data Neighbor { profile: Profile, costs: [Count; 2] = [1, 1] }

fn Neighbor.costliest(self) -> Count { max(@costs[0], @costs[1]) }

// Its ceiling, or else its floor.
fn Neighbor.rate(self) -> Rate? { @profile.ceiling?.rate else @profile.floor }

// What those rates leave of the server, in units a second.
fn spare_speed(neighbors: [Neighbor]) -> Int {
  capacity - neighbors.sum(neighbor => neighbor.rate()?.per_day else 0).ceil_div(86_400)
}

// What "Keeping a share" advises for a ceiling of `rate`, if A's own requests have this cost.
fn advised_burst(rate: Count, cost: Count, neighbors: [Neighbor]) -> Count {
  costliest = max(cost, neighbors.map(neighbor => neighbor.costliest()).max() else 1)
  rush = neighbors.sum(neighbor => if neighbor.rate() is none { 0 } else { neighbor.costliest() })
  8 * costliest + (rush * rate).ceil_div(max(spare_speed(neighbors), rate))
}

test "a client keeps its share beside a crowd with ceilings or floors that started together" {
  (small, share) = each(
    (Profile { ceiling: at_most(1, burst: 8) }, 1),
    (Profile { floor: Rate.per_second(1) }, greedy.share),
  )
  neighbors =
    [Neighbor { profile: Profile { share } }] + List.filled(500, Neighbor { profile: small })
  burst = advised_burst(rate: 300, cost: 1, neighbors)
  expect burst == 308
  profile = Profile { ceiling: at_most(300, burst), share }
  var rig = Rig.keeping(2, [profile] + neighbors.map(neighbor => neighbor.profile))
  _ = rig.serve_and_resend(20_000)
  got = rig.serve_and_resend(60_000)
  for client in [a, b] { expect (got[client] - 60 * 250).abs() <= 60 * 5 }
}

// The crowd's requests would take a tenth of a second by themselves, and here take half of one.
test "so it does when a fast floor leaves the crowd little of the server" {
  others = [greedy, Profile { floor: Rate.per_second(800) }]
    + List.filled(100, Profile { floor: Rate.per_second(1) })
  burst = advised_burst(rate: 55, cost: 1, others.map(profile => Neighbor { profile }))
  var rig = Rig.keeping(2, [Profile { ..greedy, ceiling: at_most(55, burst) }] + others)
  _ = rig.serve_and_resend(20_000)
  got = rig.serve_and_resend(60_000)
  for client in [a, b] { expect (got[client] - 60 * 50).abs() <= 10 }
}

type Members = Int where 1 <= it <= 500
type Cost = Int where 1 <= it <= 10
type Share = Int where 1 <= it <= 5

// What sets a client's pace.
type Kind = ceiling | floor | both

// Clients that are alike, and that start together.
data Group {
  kind: Kind,
  // How much of the server they may take, of what the groups before them have left.
  part: Percent,
  members: Members,
  costs: [Cost; 2],
  // Their bursts, in their costliest requests.
  burst: Cost,
  // How long after the group before them they start, in hundredths of a second.
  pause: Percent,
}

fn Group.member(self, per_second: Count) -> Neighbor {
  floor = Rate.per_second(per_second)
  ceiling = at_most(per_second, @burst * max(@costs[0], @costs[1]))
  profile = match @kind {
    :ceiling => Profile { ceiling, share: greedy.share }
    :floor => Profile { floor }
    :both => Profile { floor: Rate.per_minute(30 * per_second), ceiling, share: greedy.share }
  }

  Neighbor { profile, costs: [@costs[0], @costs[1]] }
}

// A or B.
data Tenant { share: Share, cost: Cost }

fn Tenant.profile(self) -> Profile { Profile { share: @share * 1_000_000 } }

data Scene { a: Tenant, b: Tenant, groups: [Group; 3] }

// Returns each group's members. They leave at least a tenth of the server.
fn Scene.members(self) -> List<List<Neighbor>> {
  members_by_group(@groups, room: capacity * 9 / 10, group => (group.part, group.members))
    .map(alike => alike.map(each => each.group.member(each.rate)))
}

fn Scene.neighbors(self) -> List<Neighbor> {
  [Neighbor { profile: @b.profile(), costs: [@b.cost, @b.cost] }] + @members().join([])
}

// Returns how many units each client gets in a minute, after some time to spend its first burst.
fn Scene.served_under(self, ceiling: Ceiling) -> List<Int> {
  own = Neighbor { profile: Profile { ..@a.profile(), ceiling }, costs: [@a.cost, @a.cost] }
  clients = [own] + @neighbors()
  var rig = Rig.new(clients.map(client => client.profile)), started = 2
  for client in [a, b] { rig.send(client, 2, clients[client].costs[0]) }
  for at, members in @members() {
    _ = rig.work(@groups[at].pause * 10ms, (client, number) => clients[client].costs[number % 2])
    for member in members {
      for cost in member.costs { rig.send(started, 1, cost) }
      started += 1
    }
  }

  bursts = @neighbors().sum(neighbor => neighbor.profile.ceiling?.burst else 0)
  _ = rig.work(bursts * 10ms, (client, number) => clients[client].costs[number % 2])
  rig.work(60s, (client, number) => clients[client].costs[number % 2])
}

test "whatever the crowd, a ceiling just above a client's share costs it none of that share" (
  scene: Scene,
) {
  neighbors = scene.neighbors()
  owed = spare_speed(neighbors) * scene.a.share / (scene.a.share + scene.b.share)
  rate = (owed * 104).ceil_div(100)
  got = scene.served_under(at_most(rate, advised_burst(rate, scene.a.cost, neighbors)))

  // The run may end partway through a round of the others' turns. And any that are still spending
  // their first bursts leave less, of which A gets its part to within five turns.
  round = neighbors.sum(neighbor => neighbor.costliest()) + scene.a.cost
  part = (got[a] + got[b]) * scene.a.share / (scene.a.share + scene.b.share)
  expect got[a] >= min(60 * owed - round, part - 5 * max(scene.a.cost, scene.b.cost))
}

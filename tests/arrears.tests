// Floors beside clients that their ceilings have left behind on their own. The server takes a
// millisecond for each unit.
import mclock { Count, Profile, Rate, Report }
import ./rig { Rig, at_most }

const a = 0
const b = 1
const c = 2

fn beside_a_floor_of_600(ceiling: Count, burst: Count) -> Rig {
  Rig.new([
    Profile {},
    Profile { floor: Rate.per_second(300), ceiling: at_most(ceiling, burst) },
    Profile { floor: Rate.per_second(600) },
  ])
}

test "a client keeps its floor beside one whose small burst has left it behind" {
  (ceiling, burst) = each((900, 3), (600, 10))
  var rig = beside_a_floor_of_600(ceiling, burst)
  rig.send(a, 2, cost: 100)
  rig.send(b, 100_000)
  _ = rig.work(60s, (client, _) => if client == a { 100 } else { 1 })
  rig.send(c, 63)
  expect rig.work(10s, (client, _) => if client == a { 100 } else { 1 })[c] >= 5_850
}

test "so it does beside one that reports have left behind, which still gets all that it's owed" {
  var rig = beside_a_floor_of_600(ceiling: 1_000, burst: 100)
  rig.report(b, Report {})
  rig.send(b, 100_000)
  rig.report(b, Report { by_share: 20_000 })
  for client in [a, c] { rig.send(client, 2) }
  got = [20_000, 8_000, 72_000].map(pulls => rig.serve_and_resend(pulls))
  expect got[1][c] >= 4_750 and got[1][a] == 0
  expect got.sum(each => each[b]) >= 29_990
}

const capacity = 1_000

type Percent = Int where 1 <= it <= 100
type Members = Int where 1 <= it <= 30
type Headroom = Int where 0 <= it <= 700
type Cost = Int where 1 <= it <= 60
type Spare = Int where 0 <= it <= 10
type Millis = Int where 1 <= it <= 6_000

// Clients that are alike, have long lines, and take no advice.
data Careless {
  // How much of the server their floors take, of what the clients before them have left.
  part: Percent,
  members: Members,
  // How far their ceilings are above their floors, and their bursts above their cost.
  headroom: Headroom,
  spare: Spare,
  cost: Cost,
  // Once in each `period`, each reports as much by share as its ceiling gives in `reported`.
  period: Millis,
  reported: Millis?,
  // When their ceilings are taken away, if ever.
  freed: Millis?,
}

data Neighbor { floor: Count, group: Careless }

fn Neighbor.ceiling(self) -> Count { @floor + @group.headroom }

fn Neighbor.profile(self) -> Profile {
  Profile {
    floor: Rate.per_second(@floor),
    ceiling: at_most(@ceiling(), burst: @group.cost + @group.spare),
  }
}

// Does what it does in this millisecond.
fn Neighbor.act(self, edit rig: Rig, client: Int, ms: Int) {
  if @group.reported is some(time) and ms % @group.period == 0 {
    rig.report(client, Report {})
    rig.report(client, Report { by_share: during(time, @ceiling()) })
  }

  if ms == 0 { rig.send(client, 10 * @floor / @group.cost + 2, @group.cost) }
  if ms == @group.freed { rig.change(client, Profile { ..@profile(), ceiling: none }) }
}

fn neighbors_of(groups: [Careless], room: Int) -> List<Neighbor> {
  var neighbors = List<Neighbor>(), left = room
  for group in groups {
    total = Count.of(left * group.part / 100) else continue
    count = min(group.members, total)
    neighbors.grow_by(count, Neighbor { floor: total / count, group })
    left -= total / count * count
  }

  neighbors
}

// How many units a rate gives in this many milliseconds.
fn during(ms: Int, rate: Int) -> Int { (rate * ms).ceil_div(1_000) }

// A client that follows "Keeping a floor".
data Careful { part: Percent, headroom: Headroom?, cost: Cost }

fn Careful.floor(self) -> Count { 9 * @part }

// Runs it for ten seconds beside the neighbors, and a client that takes all that it can in requests
// of `bulk`. Returns the most units by which it fell short of its floor in any stretch of time.
fn Careful.worst_shortfall(self, neighbors: [Neighbor], bulk: Cost, hold_up: Int) -> Int {
  rate = @headroom.map(headroom => @floor() + headroom)
  profile = Profile {
    floor: Rate.per_second(@floor()),
    ceiling: rate.map(each => at_most(each, burst: 2 * @cost + during(hold_up, each))),
  }

  var rig = Rig.new([profile, Profile { share: 1_000_000 }] + neighbors.map(each => each.profile()))
  rig.send(1, 2, bulk)

  // These are in thousandths of a unit.
  var shortfall = 0, worst = 0, free_at = 0
  for ms in 0..10_000 {
    for at, neighbor in neighbors { neighbor.act(edit rig, 2 + at, ms) }
    while rig.queue.waiting_cost(0) is some(cost) and cost < @cost + during(hold_up, @floor()) {
      rig.send(0, 1, @cost)
    }

    if ms == free_at {
      served = rig.pull() else panic("a client without a ceiling is always waiting")
      if served.client == 0 {
        shortfall = max(shortfall - 1_000 * served.cost, -1_000 * @cost)
      } else {
        rig.send(served.client, 1, served.cost)
      }

      free_at += served.cost
    }

    worst = max(worst, shortfall)
    shortfall += @floor()
    rig.now += 1ms
  }

  worst.ceil_div(1_000)
}

// It may be waiting out a hold-up, and the turn of the request at its front.
test "a client that follows the advice gets its floor, whatever holds the others back" (
  careful: Careful,
  groups: [Careless; 2],
  bulk: Cost,
) {
  neighbors = neighbors_of(groups, room: capacity - careful.floor())
  costs = neighbors.map(neighbor => neighbor.group.cost)
  hold_up = max(max(bulk, careful.cost), costs.max() else 1)
    + costs.sum()
    + if careful.headroom is none { 0 } else { careful.cost }
  expect careful.worst_shortfall(neighbors, bulk, hold_up)
    <= during(hold_up, careful.floor()) + 2 * careful.cost
}

test "if every request costs 1, two waiting and a burst of 3 are enough for that" (
  careful: Careful,
  groups: [Careless; 2],
) {
  cheap = groups.map(group => Careless { ..group, cost: 1 })
  neighbors = neighbors_of(cheap, room: capacity - careful.floor())
  expect Careful { ..careful, cost: 1 }.worst_shortfall(neighbors, bulk: 1, hold_up: 1) <= 3
}

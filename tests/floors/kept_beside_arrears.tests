// Floors beside clients that their ceilings have left behind on their own. The server takes a
// millisecond for each unit.
import mclock { Count, Profile, Rate, Report }
import ../helpers/advice { Advised, Sender, during, hold_up_among }
import ../helpers/crowd { Member, Percent, members_of }
import ../helpers/rig { Rig, at_most, greedy }

const a = 0
const b = 1
const c = 2

fn beside_a_floor_of_600(ceiling: Count, burst: Count) -> Rig {
  Rig.new([
    Profile {},
    Profile { floor: Rate.per_second(300), ceiling: at_most(ceiling, burst) },
    Profile { floor: Rate.per_second(600) },
  ])
}

test "a client keeps its floor beside one whose small burst has left it behind" {
  (ceiling, burst) = each((900, 3), (600, 10))
  var rig = beside_a_floor_of_600(ceiling, burst)
  rig.send(a, 2, cost: 100)
  rig.send(b, 100_000)
  _ = rig.work(60s, (client, _) => if client == a { 100 } else { 1 })
  rig.send(c, 63)
  expect rig.work(10s, (client, _) => if client == a { 100 } else { 1 })[c] >= 5_850
}

test "so it does beside one that reports have left behind, which still gets all that it's owed" {
  var rig = beside_a_floor_of_600(ceiling: 1_000, burst: 100)
  rig.report(b, Report {})
  rig.send(b, 100_000)
  rig.report(b, Report { by_share: 20_000 })
  for client in [a, c] { rig.send(client, 2) }
  got = [20_000, 8_000, 72_000].map(pulls => rig.serve_and_resend(pulls))
  expect got[1][c] >= 4_750 and got[1][a] == 0
  expect got.sum(each => each[b]) >= 29_990
}

const capacity = 1_000

type Members = Int where 1 <= it <= 30
type Headroom = Int where 0 <= it <= 700
type Cost = Int where 1 <= it <= 60
type Spare = Int where 0 <= it <= 10
type Millis = Int where 1 <= it <= 6_000

// Clients that are alike, have long lines, and take no advice.
data Careless {
  // How much of the server their floors take, of what the clients before them have left.
  part: Percent,
  members: Members,
  // How far their ceilings are above their floors, and their bursts above their cost.
  headroom: Headroom,
  spare: Spare,
  cost: Cost,
  // Once in each `period`, each reports as much by share as its ceiling gives in `reported`.
  period: Millis,
  reported: Millis?,
  // When their ceilings are taken away, if ever.
  freed: Millis?,
}

fn Careless.profile(self, floor: Count) -> Profile {
  Profile {
    floor: Rate.per_second(floor),
    ceiling: at_most(floor + @headroom, burst: @cost + @spare),
  }
}

// Does what a member with this floor does in this millisecond.
fn Careless.act(self, edit rig: Rig, client: Int, floor: Count, ms: Int) {
  if @reported is some(time) and ms % @period == 0 {
    rig.report(client, Report {})
    rig.report(client, Report { by_share: during(time, floor + @headroom) })
  }

  if ms == 0 { rig.send(client, 10 * floor / @cost + 2, @cost) }
  if ms == @freed {
    rig.change(client, Profile { ..@profile(floor), ceiling: none })
  }
}

// A client that follows "Keeping a floor".
data Careful { part: Percent, headroom: Headroom?, cost: Cost }

fn Careful.floor(self) -> Count { 9 * @part }

fn Careful.advised(self) -> Advised {
  Advised { floor: @floor(), headroom: @headroom, costliest: @cost }
}

// Their floors fit in what its own leaves of the server.
fn Careful.neighbors(self, groups: [Careless]) -> List<Member<Careless>> {
  members_of(groups, room: capacity - @floor(), group => (group.part, group.members))
}

// Runs it for ten seconds beside the neighbors, and a client that takes all that it can in requests
// of `bulk`. Returns the most units by which it fell short of its floor in any stretch of time.
fn Careful.worst_shortfall(self, neighbors: [Member<Careless>], bulk: Cost, hold_up: Int) -> Int {
  others = neighbors.map(neighbor => neighbor.group.profile(neighbor.rate))
  var rig = Rig.new([@advised().profile(hold_up), greedy] + others)
  enough = @advised().enough_waiting(hold_up)
  rig.send(1, 2, bulk)

  // These are in thousandths of a unit.
  var shortfall = 0, worst = 0, free_at = 0
  for ms in 0..10_000 {
    for at, neighbor in neighbors { neighbor.group.act(edit rig, 2 + at, neighbor.rate, ms) }
    while rig.queue.waiting_cost(0) is some(cost) and cost < enough { rig.send(0, 1, @cost) }

    if ms == free_at {
      served = rig.pull() else panic("a client without a ceiling is always waiting")
      if served.client == 0 {
        shortfall = max(shortfall - 1_000 * served.cost, -1_000 * @cost)
      } else {
        rig.send(served.client, 1, served.cost)
      }

      free_at += served.cost
    }

    worst = max(worst, shortfall)
    shortfall += @floor()
    rig.now += 1ms
  }

  worst.ceil_div(1_000)
}

// It may be waiting out a hold-up, and the turn of the request at its front.
test "a client that follows the advice gets its floor, whatever holds the others back" (
  careful: Careful,
  groups: [Careless; 2],
  bulk: Cost,
) {
  neighbors = careful.neighbors(groups)
  others = neighbors.map(each => Sender { costliest: each.group.cost, may_be_overdue: true })
  hold_up = hold_up_among([careful.advised().sender(), Sender { costliest: bulk }] + others)
  expect careful.worst_shortfall(neighbors, bulk, hold_up)
    <= during(hold_up, careful.floor()) + 2 * careful.cost
}

test "if every request costs 1, two waiting and a burst of 3 are enough for that" (
  careful: Careful,
  groups: [Careless; 2],
) {
  cheap = groups.map(group => Careless { ..group, cost: 1 })
  neighbors = careful.neighbors(cheap)
  expect Careful { ..careful, cost: 1 }.worst_shortfall(neighbors, bulk: 1, hold_up: 1) <= 3
}

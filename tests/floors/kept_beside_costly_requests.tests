// Floors beside costly requests, for clients that do just what README.md asks. The server takes a
// millisecond for each unit.
import mclock { Count, Profile, Rate }
import ../helpers/advice { Advised, Sender, during, hold_up_among }
import ../helpers/crowd { Member, Percent, members_of }
import ../helpers/rig { Rig, at_most, greedy }

const capacity = 1_000
const seconds = 20

type Members = Int where 1 <= it <= 8
type Headroom = Int where 0 <= it <= 500
type Cost = Int where 1 <= it <= 100
type Period = Int where 1 <= it <= 50

// Clients that are alike. One request in each `period` has the first cost, and the rest the second.
data Group {
  // How much of the server their floors take, of what the groups before them have left.
  part: Percent,
  members: Members,
  // How far their ceilings are above their floors, if they have any.
  headroom: Headroom?,
  is_greedy: Bool,
  costs: [Cost; 2],
  period: Period,
}

fn advised(member: Member<Group>) -> Advised {
  Group { headroom, costs, .. } = member.group
  Advised { floor: member.rate, headroom, costliest: max(costs[0], costs[1]) }
}

// The last client has no floor, and takes all that it can.
fn rig_of(members: [Member<Group>], hold_up: Int) -> Rig {
  profiles = members.map(member => {
    advised(member).profile(hold_up, share: if member.group.is_greedy { greedy.share } else { 1 })
  })

  Rig.new(profiles + [greedy])
}

fn Rig.top_up(edit self, client: Int, member: Member<Group>, hold_up: Int) {
  enough = advised(member).enough_waiting(hold_up)
  while @queue.waiting_cost(client) is some(waiting) and waiting < enough {
    @send(client, 1, member.group.costs[Int(@sent[client] % member.group.period != 0)])
  }
}

// The run may end during a hold-up, and before the deadline of the request at the front.
fn expect_floors(got: [Int], members: [Member<Group>], hold_up: Int) {
  for client, member in members {
    Advised { floor, costliest, .. } = advised(member)
    expect got[client] >= seconds * floor - during(hold_up, floor) - costliest
  }
}

test "if the floors fit the server, every client that keeps enough waiting gets its own" (
  groups: [Group; 3],
  bulk: Cost,
) {
  members = members_of(groups, room: capacity, group => (group.part, group.members))
  bulk_cost = 3 * bulk
  senders = members.map(member => advised(member).sender())
  hold_up = hold_up_among(senders + [Sender { costliest: bulk_cost }])
  var rig = rig_of(members, hold_up)
  for client, member in members { rig.top_up(client, member, hold_up) }
  rig.send(members.size, 2, bulk_cost)

  start = rig.now
  var got = List.filled(members.size, 0)
  while rig.now < start + seconds * 1s {
    served = rig.pull() else panic("a client without a ceiling is always waiting")
    client = served.client
    if members.get(client) is some(member) {
      got[client] += served.cost
      rig.top_up(client, member, hold_up)
    } else {
      rig.send(client, 1, bulk_cost)
    }

    rig.now += served.cost * 1ms
  }

  expect_floors(got, members, hold_up)
}

// Whether a member means to withdraw this request, which then has the first of its costs.
fn Group.gives_up_on(self, number: Int) -> Bool { @period > 1 and number % @period == 0 }

// Returns how many units each member got. After each `sweep`, they withdraw what they've given up
// on, and they don't count that in what they keep waiting.
fn with_sweeps(members: [Member<Group>], hold_up: Int, sweep: Duration) -> List<Int> {
  var rig = rig_of(members, hold_up)
  var wanted = List.filled(members.size, 0), got = List.filled(members.size, 0)
  rig.send(members.size, 2)
  end = rig.now + seconds * 1s
  var next_sweep = rig.now + sweep
  while rig.now < end {
    for client, member in members {
      while wanted[client] < advised(member).enough_waiting(hold_up) {
        is_wanted = not member.group.gives_up_on(rig.sent[client])
        rig.send(client, 1, member.group.costs[Int(is_wanted)])
        if is_wanted { wanted[client] += member.group.costs[1] }
      }

      if rig.now >= next_sweep {
        _ = rig.withdraw(client, number => member.group.gives_up_on(number))
      }
    }

    if rig.now >= next_sweep { next_sweep = rig.now + sweep }
    served = rig.pull() else panic("a client without a ceiling is always waiting")
    client = served.client
    if members.get(client) is some(member) {
      got[client] += served.cost
      if not member.group.gives_up_on(served.request) { wanted[client] -= served.cost }
    } else {
      rig.send(client, 1)
    }

    rig.now += served.cost * 1ms
  }

  got
}

type Sweep = Int where 1 <= it <= 2_000

test "so does each that keeps enough that it doesn't withdraw" (groups: [Group; 3], sweep: Sweep) {
  members = members_of(groups, room: capacity, group => (group.part, group.members))
  senders = members.map(member => advised(member).sender(withdraws: member.group.period > 1))
  hold_up = hold_up_among(senders)
  expect_floors(with_sweeps(members, hold_up, sweep * 1ms), members, hold_up)
}

// Eight clients' costly requests wait for eight others' earlier deadlines, and are then withdrawn.
// With only the 21 waiting that it would need otherwise, the first client loses about 80 units.
test "a client keeps its floor when the requests behind withdrawn ones are suddenly overdue" {
  crowd = List.filled(16, Profile { floor: Rate.per_second(50) })
  var rig = Rig.new([Profile { floor: Rate.per_second(200) }] + crowd)
  rig.send(0, 1 + during(ms: 100 + 8 * 100, rate: 200))
  for client in 1..=8 {
    rig.send(client, 2, cost: 99)
    rig.send(8 + client, 1, cost: 100)
    rig.send(8 + client, 200)
  }

  start = rig.now
  before = rig.work(900ms, (client, _) => if client is 1..=8 { 99 } else { 1 })
  for client in 9..=16 { expect rig.withdraw(client, number => number == 0) == [0] }
  after = rig.work(start + 3.9s - rig.now, (client, _) => if client is 1..=8 { 99 } else { 1 })
  expect before[0] + after[0] >= 780 - during(ms: 100, rate: 200)
}

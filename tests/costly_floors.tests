// Floors beside costly requests, for clients that do just what README.md asks. The server takes a
// millisecond for each unit.
import mclock { Count, Profile, Rate }
import ./rig { Rig, at_most }

const capacity = 1_000
const seconds = 20

type Percent = Int where 1 <= it <= 100
type Members = Int where 1 <= it <= 8
type Headroom = Int where 0 <= it <= 500
type Cost = Int where 1 <= it <= 100
type Period = Int where 1 <= it <= 50

// Clients that are alike. One request in each `period` has the first cost, and the rest the second.
data Group {
  // How much of the server their floors take, of what the groups before them have left.
  part: Percent,
  members: Members,
  // How far their ceilings are above their floors, if they have any.
  headroom: Headroom?,
  is_greedy: Bool,
  costs: [Cost; 2],
  period: Period,
}

data Member { floor: Count, group: Group }

fn Member.costliest(self) -> Count { max(@group.costs[0], @group.costs[1]) }

// How many units a rate gives in the hold-up, which is in milliseconds.
fn during(hold_up: Int, rate: Int) -> Int { (rate * hold_up).ceil_div(1_000) }

fn Member.profile(self, hold_up: Int) -> Profile {
  rate = @group.headroom.map(headroom => @floor + headroom)
  Profile {
    floor: Rate.per_second(@floor),
    ceiling: rate.map(each => at_most(each, burst: 2 * @costliest() + during(hold_up, each))),
    share: if @group.is_greedy { 1_000_000 } else { 1 },
  }
}

fn Member.top_up(self, edit rig: Rig, client: Int, hold_up: Int) {
  enough = @costliest() + during(hold_up, @floor)
  while rig.queue.waiting_cost(client) is some(waiting) and waiting < enough {
    rig.send(client, 1, @group.costs[Int(rig.sent[client] % @group.period != 0)])
  }
}

fn members_of(groups: [Group]) -> List<Member> {
  var members = List<Member>(), left = capacity
  for group in groups {
    total = Count.of(left * group.part / 100) else continue
    count = min(group.members, total)
    members.grow_by(count, Member { floor: total / count, group })
    left -= total / count * count
  }

  members
}

test "if the floors fit the server, every client that keeps enough waiting gets its own" (
  groups: [Group; 3],
  bulk: Cost,
) {
  members = members_of(groups)

  // One more client has no floor, and takes all that it can in requests of this cost.
  bulk_cost = 3 * bulk
  hold_up = max(bulk_cost, members.map(member => member.costliest()).max() else 1)
    + members.sum(member => if member.group.headroom is none { 0 } else { member.costliest() })
  var rig = Rig.new(members.map(member => member.profile(hold_up)) + [Profile { share: 1_000_000 }])
  for client, member in members { member.top_up(edit rig, client, hold_up) }
  rig.send(members.size, 2, bulk_cost)

  start = rig.now
  var got = List.filled(members.size, 0)
  while rig.now < start + seconds * 1s {
    served = rig.pull() else panic("a client without a ceiling is always waiting")
    client = served.client
    if members.get(client) is some(member) {
      got[client] += served.cost
      member.top_up(edit rig, client, hold_up)
    } else {
      rig.send(client, 1, bulk_cost)
    }

    rig.now += served.cost * 1ms
  }

  // The run may end during a hold-up, and before the deadline of the request at the front.
  for client, member in members {
    expect got[client]
      >= seconds * member.floor - during(hold_up, member.floor) - member.costliest()
  }
}

// Whether it means to withdraw this request, which then has the first of its costs.
fn Member.gives_up_on(self, number: Int) -> Bool {
  @group.period > 1 and number % @group.period == 0
}

// Returns how many units each member got. After each `sweep`, they withdraw what they've given up
// on, and they don't count that in what they keep waiting.
fn with_sweeps(members: [Member], hold_up: Int, sweep: Duration) -> List<Int> {
  var rig = Rig.new(members.map(member => member.profile(hold_up)) + [Profile { share: 1_000_000 }])
  var wanted = List.filled(members.size, 0), got = List.filled(members.size, 0)
  rig.send(members.size, 2)
  end = rig.now + seconds * 1s
  var next_sweep = rig.now + sweep
  while rig.now < end {
    for client, member in members {
      while wanted[client] < member.costliest() + during(hold_up, member.floor) {
        is_wanted = not member.gives_up_on(rig.sent[client])
        rig.send(client, 1, member.group.costs[Int(is_wanted)])
        if is_wanted { wanted[client] += member.group.costs[1] }
      }

      if rig.now >= next_sweep {
        _ = rig.withdraw(client, number => member.gives_up_on(number))
      }
    }

    if rig.now >= next_sweep { next_sweep = rig.now + sweep }
    served = rig.pull() else panic("a client without a ceiling is always waiting")
    client = served.client
    if members.get(client) is some(member) {
      got[client] += served.cost
      if not member.gives_up_on(served.request) { wanted[client] -= served.cost }
    } else {
      rig.send(client, 1)
    }

    rig.now += served.cost * 1ms
  }

  got
}

type Sweep = Int where 1 <= it <= 2_000

test "so does each that keeps enough that it doesn't withdraw" (groups: [Group; 3], sweep: Sweep) {
  members = members_of(groups)
  overdue = members.filter(member => member.group.headroom is not none or member.group.period > 1)
  hold_up = (members.map(member => member.costliest()).max() else 1)
    + overdue.sum(member => member.costliest())
  got = with_sweeps(members, hold_up, sweep * 1ms)
  for client, member in members {
    expect got[client]
      >= seconds * member.floor - during(hold_up, member.floor) - member.costliest()
  }
}

// Eight clients' costly requests wait for eight others' earlier deadlines, and are then withdrawn.
// With only the 21 waiting that it would need otherwise, the first client loses about 80 units.
test "a client keeps its floor when the requests behind withdrawn ones are suddenly overdue" {
  crowd = List.filled(16, Profile { floor: Rate.per_second(50) })
  var rig = Rig.new([Profile { floor: Rate.per_second(200) }] + crowd)
  rig.send(0, 1 + during(hold_up: 100 + 8 * 100, rate: 200))
  for client in 1..=8 {
    rig.send(client, 2, cost: 99)
    rig.send(8 + client, 1, cost: 100)
    rig.send(8 + client, 200)
  }

  start = rig.now
  before = rig.work(900ms, (client, _) => if client is 1..=8 { 99 } else { 1 })
  for client in 9..=16 { expect rig.withdraw(client, number => number == 0) == [0] }
  after = rig.work(start + 3.9s - rig.now, (client, _) => if client is 1..=8 { 99 } else { 1 })
  expect before[0] + after[0] >= 780 - during(hold_up: 100, rate: 200)
}

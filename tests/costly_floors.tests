// Floors beside costly requests, for clients that do just what README.md asks. The server takes a
// millisecond for each unit.
import mclock { Count, Profile, Rate }
import ./rig { Rig, at_most }

const capacity = 1_000
const seconds = 20

type Percent = Int where 1 <= it <= 100
type Members = Int where 1 <= it <= 8
type Headroom = Int where 0 <= it <= 500
type Cost = Int where 1 <= it <= 100
type Period = Int where 1 <= it <= 50

// Clients that are alike. One request in each `period` has the first cost, and the rest the second.
data Group {
  // How much of the server their floors take, of what the groups before them have left.
  part: Percent,
  members: Members,
  // How far their ceilings are above their floors, if they have any.
  headroom: Headroom?,
  is_greedy: Bool,
  costs: [Cost; 2],
  period: Period,
}

data Member { floor: Count, group: Group }

fn Member.costliest(self) -> Count { max(@group.costs[0], @group.costs[1]) }

// How many units a rate gives in the hold-up, which is in milliseconds.
fn during(hold_up: Int, rate: Int) -> Int { (rate * hold_up).ceil_div(1_000) }

fn Member.profile(self, hold_up: Int) -> Profile {
  rate = @group.headroom.map(headroom => @floor + headroom)
  Profile {
    floor: Rate.per_second(@floor),
    ceiling: rate.map(each => at_most(each, burst: 2 * @costliest() + during(hold_up, each))),
    share: if @group.is_greedy { 1_000_000 } else { 1 },
  }
}

fn Member.top_up(self, edit rig: Rig, client: Int, hold_up: Int) {
  enough = @costliest() + during(hold_up, @floor)
  while rig.queue.waiting_cost(client) is some(waiting) and waiting < enough {
    rig.send(client, 1, @group.costs[Int(rig.sent[client] % @group.period != 0)])
  }
}

fn members_of(groups: [Group]) -> List<Member> {
  var members = List<Member>(), left = capacity
  for group in groups {
    total = Count.of(left * group.part / 100) else continue
    count = min(group.members, total)
    members.grow_by(count, Member { floor: total / count, group })
    left -= total / count * count
  }

  members
}

test "if the floors fit the server, every client that keeps enough waiting gets its own" (
  groups: [Group; 3],
  bulk: Cost,
) {
  members = members_of(groups)

  // One more client has no floor, and takes all that it can in requests of this cost.
  bulk_cost = 3 * bulk
  hold_up = max(bulk_cost, members.map(member => member.costliest()).max() else 1)
    + members.sum(member => if member.group.headroom is none { 0 } else { member.costliest() })
  var rig = Rig.new(members.map(member => member.profile(hold_up)) + [Profile { share: 1_000_000 }])
  for client, member in members { member.top_up(edit rig, client, hold_up) }
  rig.send(members.size, 2, bulk_cost)

  start = rig.now
  var got = List.filled(members.size, 0)
  while rig.now < start + seconds * 1s {
    served = rig.pull() else panic("a client without a ceiling is always waiting")
    client = served.client
    if members.get(client) is some(member) {
      got[client] += served.cost
      member.top_up(edit rig, client, hold_up)
    } else {
      rig.send(client, 1, bulk_cost)
    }

    rig.now += served.cost * 1ms
  }

  // The run may end during a hold-up, and before the deadline of the request at the front.
  for client, member in members {
    expect got[client]
      >= seconds * member.floor - during(hold_up, member.floor) - member.costliest()
  }
}

// Floors among many clients whose turns come together, and who send a request for each reply.
import mclock { Count, Profile, Rate }
import ../helpers/crowd { Member, Percent, members_of }
import ../helpers/rig { Rig, at_most, greedy }

// The floors add up to 900 of the server's 1,000 a second.
test "a crowd of small floors doesn't keep a client from its large one" {
  ceiling = each(none, some(at_most(400, burst: 3)))
  depth = each(1, 16, 5_000)
  crowd = List.filled(500, Profile { floor: Rate.per_second(1) })
  var rig = Rig.new([Profile { floor: Rate.per_second(400), ceiling }, greedy] + crowd)
  for client in 0..502 {
    rig.send(client, if client == 0 { depth } else { 2 })
  }

  _ = rig.serve_and_resend(8_000)
  got = rig.serve_and_resend(1_000)
  expect got[0] == 400
  expect got[2..].all(count => count == 1)
}

// Their ceilings never let them make up for the stall, so they stay overdue for good.
test "nor does a crowd that a stall has left behind" {
  crowd = List.filled(500, Profile { floor: Rate.per_second(1), ceiling: at_most(1, burst: 3) })
  var rig = Rig.new([Profile { floor: Rate.per_second(400) }, greedy] + crowd)
  for client in 0..502 { rig.send(client, 16) }
  rig.now += 10s
  _ = rig.serve_and_resend(8_000)
  got = rig.serve_and_resend(1_000)
  expect got[0] == 400
  expect got[2..].all(count => count == 1)
}

// The drawn clients share a server that serves 200 requests a second.
const capacity = 200
const pause = 5ms

type Members = Int where 1 <= it <= 200
type Headroom = Int where 0 <= it <= 20
type Burst = Int where 1 <= it <= 6
type Share = Int where 1 <= it <= 1_000
type Depth = Int where 2 <= it <= 6
type Start = Int where 0 <= it < capacity

// Clients that are alike, and that start at the same pull.
data Group {
  // How much of the server their floors take, of what the groups before them have left.
  part: Percent,
  members: Members,
  // How far their ceilings are above their floors, if they have any.
  headroom: Headroom?,
  burst: Burst,
  share: Share,
  // How many requests each one keeps waiting.
  depth: Depth,
  start: Start,
}

fn Group.profile(self, floor: Count) -> Profile {
  Profile {
    floor: Rate.per_second(floor),
    ceiling: @headroom.map(headroom => at_most(floor + headroom, @burst)),
    share: @share,
  }
}

// README.md promises no floor to a client whose ceiling has a smaller burst.
fn Group.is_guaranteed(self) -> Bool { @headroom is none or @burst >= 3 }

// Starts each member at its time in the first second, beside a client that takes all that it can.
fn start_up(members: [Member<Group>]) -> Rig {
  var rig = Rig.new(members.map(member => member.group.profile(member.rate)) + [greedy])
  rig.send(members.size, 2)
  for pull in 0..capacity {
    for client, member in members {
      if member.group.start == pull { rig.send(client, member.group.depth) }
    }

    _ = rig.serve_and_resend(1, pause)
  }

  rig
}

// Either end of the run may cut off a turn.
fn expect_floors(edit rig: Rig, members: [Member<Group>], seconds: Int) {
  got = rig.serve_and_resend(seconds * capacity, pause)
  for client, member in members {
    if member.group.is_guaranteed() { expect got[client] >= seconds * member.rate - 1 }
  }
}

test "if the floors fit the server, every client that keeps two waiting gets its own" (
  groups: [Group; 4],
) {
  members = members_of(groups, room: capacity, group => (group.part, group.members))
  var rig = start_up(members)
  expect_floors(edit rig, members, seconds: 5)
}

type Millis = Int where 0 <= it <= 3_000

// The floors leave a fifth of the server, which makes up for the longest stall in 12 seconds.
test "once the server has made up for a stall, every client gets its floor again" (
  groups: [Group; 4],
  stall: Millis,
) {
  members = members_of(groups, room: capacity * 4 / 5, group => (group.part, group.members))
  var rig = start_up(members)
  rig.now += stall * 1ms
  _ = rig.serve_and_resend(15 * capacity, pause)
  expect_floors(edit rig, members, seconds: 5)
}

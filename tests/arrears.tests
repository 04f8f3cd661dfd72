// Floors beside clients that their ceilings have left behind on their own. The server takes a
// millisecond for each unit.
import mclock { Count, Profile, Rate, Report }
import ./rig { Rig, at_most }

const a = 0
const b = 1
const c = 2

fn beside_a_floor_of_600(ceiling: Count, burst: Count) -> Rig {
  Rig.new([
    Profile {},
    Profile { floor: Rate.per_second(300), ceiling: at_most(ceiling, burst) },
    Profile { floor: Rate.per_second(600) },
  ])
}

test "a client keeps its floor beside one whose small burst has left it behind" {
  (ceiling, burst) = each((900, 3), (600, 10))
  var rig = beside_a_floor_of_600(ceiling, burst)
  rig.send(a, 2, cost: 100)
  rig.send(b, 100_000)
  _ = rig.work(60s, (client, _) => if client == a { 100 } else { 1 })
  rig.send(c, 63)
  expect rig.work(10s, (client, _) => if client == a { 100 } else { 1 })[c] >= 5_850
}

test "so it does beside one that reports have left behind, which still gets all that it's owed" {
  var rig = beside_a_floor_of_600(ceiling: 1_000, burst: 100)
  rig.report(b, Report {})
  rig.send(b, 100_000)
  rig.report(b, Report { by_share: 20_000 })
  for client in [a, c] { rig.send(client, 2) }
  got = [20_000, 8_000, 72_000].map(pulls => rig.serve_and_resend(pulls))
  expect got[1][c] >= 4_750 and got[1][a] == 0
  expect got.sum(each => each[b]) >= 29_990
}

// The client A has a ceiling that's a little above what its share gives, and the burst that
// README.md advises. The server takes a millisecond for each unit.
import mclock { Count, Profile, Rate }
import ./rig { Rig, at_most }

const a = 0
const b = 1

// A client beside A. Its requests have these costs by turns.
data Neighbor { profile: Profile, costs: [Count; 2] = [1, 1] }

fn Neighbor.costliest(self) -> Count { max(@costs[0], @costs[1]) }

// `cost` is that of A's own requests.
fn advised_burst(cost: Count, neighbors: [Neighbor]) -> Count {
  8 * max(cost, neighbors.map(neighbor => neighbor.costliest()).max() else 1)
}

test "a client keeps its share beside a crowd with ceilings or floors that started together" {
  (small, share) = each(
    (Profile { ceiling: at_most(1, burst: 8) }, 1),
    (Profile { floor: Rate.per_second(1) }, 1_000_000),
  )
  neighbors =
    [Neighbor { profile: Profile { share } }] + List.filled(500, Neighbor { profile: small })
  burst = advised_burst(cost: 1, neighbors)
  profile = Profile { ceiling: at_most(300, burst), share }
  var rig = Rig.keeping(2, [profile] + neighbors.map(neighbor => neighbor.profile))
  _ = rig.serve_and_resend(20_000)
  got = rig.serve_and_resend(60_000)
  for client in [a, b] { expect (got[client] - 60 * 250).abs() <= 60 * 5 }
}

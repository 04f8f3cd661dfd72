// A large share beside a crowd of small ones, for a tenant that has few requests out.
import mclock { Profile }
import ./rig { Rig, at_most }

// The first client replaces each served request `delay` pulls later, and the others at once.
// Returns what each client got of the last 2,000 pulls.
fn served_after_settling(edit rig: Rig, delay: Int) -> List<Int> {
  var got = List.filled(rig.sent.size, 0), replies = Deque<Int>()
  for pull in 0..3_000 {
    served = rig.pull() else panic("the crowd is always waiting")
    if pull >= 1_000 { got[served.client] += 1 }
    if served.client == 0 { replies.push_back(pull + delay) } else { rig.send(served.client, 1) }
    if replies.first() == pull {
      _ = replies.pop_front()
      rig.send(0, 1)
    }

    rig.now += 1ms
  }

  got
}

fn beside_a_hundred_jobs(tenant: Profile, depth: Int, delay: Int) -> List<Int> {
  var rig = Rig.new([tenant] + List.filled(100, Profile {}))
  rig.send(0, depth)
  for job in 1..=100 { rig.send(job, 2) }
  served_after_settling(edit rig, delay)
}

const half = Profile { share: 100, ceiling: at_most(600, burst: 2) }

test "a tenant that always has a request waiting gets its share, up to its ceiling" {
  expect (beside_a_hundred_jobs(half, depth: 2, delay: 0)[0] - 1_000).abs() <= 20

  most = Profile { share: 1_000, ceiling: at_most(900, burst: 4) }
  expect (beside_a_hundred_jobs(most, depth: 2, delay: 0)[0] - 1_800).abs() <= 20
}

test "so does one that never has more than one waiting" {
  expect (beside_a_hundred_jobs(half, depth: 1, delay: 0)[0] - 1_000).abs() <= 20
}

test "so does one that has two out, and replaces each after the following pull" {
  expect (beside_a_hundred_jobs(half, depth: 2, delay: 1)[0] - 1_000).abs() <= 20
}

test "a tenant that's waiting at every other pull at best gets at least half of those" {
  got = beside_a_hundred_jobs(Profile { share: 100 }, depth: 1, delay: 1)
  expect got[0] >= 500 and got[1..].all(count => count >= 8)
}

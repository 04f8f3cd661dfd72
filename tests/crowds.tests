// Floors among many clients whose turns come together, and who send a request for each reply.
import mclock { Profile, Rate }
import ./rig { Rig, at_most }

const greedy = Profile { share: 1_000_000 }

// The floors add up to 900 of the server's 1,000 a second.
test "a crowd of small floors doesn't keep a client from its large one" {
  ceiling = each(none, some(at_most(400, burst: 3)))
  depth = each(1, 16, 5_000)
  crowd = List.filled(500, Profile { floor: Rate.per_second(1) })
  var rig = Rig.new([Profile { floor: Rate.per_second(400), ceiling }, greedy] + crowd)
  for client in 0..502 {
    rig.send(client, if client == 0 { depth } else { 2 })
  }

  _ = rig.serve_and_resend(8_000)
  got = rig.serve_and_resend(1_000)
  expect got[0] == 400
  expect got[2..].all(count => count == 1)
}

// Their ceilings never let them make up for the stall, so they stay overdue for good.
test "nor does a crowd that a stall has left behind" {
  crowd = List.filled(500, Profile { floor: Rate.per_second(1), ceiling: at_most(1, burst: 3) })
  var rig = Rig.new([Profile { floor: Rate.per_second(400) }, greedy] + crowd)
  for client in 0..502 { rig.send(client, 16) }
  rig.now += 10s
  _ = rig.serve_and_resend(8_000)
  got = rig.serve_and_resend(1_000)
  expect got[0] == 400
  expect got[2..].all(count => count == 1)
}

// After a pull that serves nothing or empties the queue, all clients are level by share.
import mclock { Profile, Report }
import ../helpers/rig { Rig, at_most }

test "a pull that says to wait is a lull" {
  var rig = Rig.new([Profile {}, Profile {}, Profile { ceiling: at_most(1, burst: 1) }])
  rig.send(0, 1)
  rig.send(2, 2)
  rig.report(0, Report { by_share: 1_000 })
  expect rig.serve(2) == [1, 0, 1]
  expect rig.queue.pull(rig.now) is :wait(_)
  rig.send(0, 100)
  rig.send(1, 100)
  expect rig.serve(100) == [50, 50, 0]
}

test "a lull levels an idle client whose share was lowered while it was ahead" {
  var rig = Rig.new([Profile { share: 1_000 }, Profile {}])
  rig.send(0, 1)
  rig.send(1, 1)
  expect rig.serve(1) == [1, 0]
  rig.report(0, Report { by_share: 40 })
  rig.change(0, Profile {})
  expect rig.serve(1) == [0, 1]
  rig.send(0, 100)
  rig.send(1, 100)
  expect rig.serve(100) == [50, 50]
}

test "a small share from before a lull doesn't add to what a client makes up after it" {
  var rig = Rig.new([
    Profile { ceiling: at_most(100, burst: 1), share: 100 },
    Profile { share: 100 },
    Profile {},
  ])
  rig.send(2, 1)
  expect rig.serve(1) == [0, 0, 1]
  rig.send(0, 5_000)
  rig.send(1, 5_000)
  expect rig.serve(3_000) == [300, 2_700, 0]

  // The server slows down, and the first client makes up one turn, and not 100.
  expect rig.serve(100, pause: 10ms) == [52, 48, 0]
}

test "a request that was held through a lull doesn't put its client back after it" {
  var rig = Rig.new([Profile { ceiling: at_most(1_000, burst: 1) }, Profile {}])
  rig.send(0, 2)
  expect rig.serve(2, pause: 0s) == [1, 0]
  rig.now += 1ms
  rig.send(1, 100)
  expect rig.serve(1) == [1, 0]
  rig.report(0, Report { by_share: 40 })
  rig.send(0, 100)
  expect rig.serve(100) == [50, 50]
}

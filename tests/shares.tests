import mclock { Profile, Queue, Served }
import ./rig { Rig }

test "a client's requests come out once each, in order" {
  now = Clock.monotonic()
  var queue = Queue<Text, Text>.new()
  queue.set_client("ann", Profile {}, now)
  queue.push("ann", "first", now)
  queue.push("ann", "second", now)
  expect queue.size == 2
  expect queue.pull(now) == :serve(Served { client: "ann", request: "first", reason: :share })
  expect queue.pull(now) == :serve(Served { client: "ann", request: "second", reason: :share })
  expect queue.pull(now) == :empty and queue.size == 0
}

test "a request from an unknown client is refused" {
  now = Clock.monotonic()
  var queue = Queue<Text, Text>.new()
  expect queue.push("ann", "first", now) fails :unknown_client
  expect queue.pull(now) == :empty and queue.size == 0
}

test "busy clients are served in proportion to their shares" {
  var rig = Rig.busy([Profile { share: 1 }, Profile { share: 2 }, Profile { share: 3 }])
  expect rig.serve(600) == [100, 200, 300]
}

test "the largest shares keep their ratio" {
  var rig = Rig.busy([Profile { share: 0xffff_ffff }, Profile { share: 0x5555_5555 }])
  expect rig.serve(400) == [300, 100]
}

test "a client neither gains nor loses by having had the server to itself" {
  var rig = Rig.new([Profile {}, Profile {}])
  rig.send(0, 2_000)
  expect rig.serve(1_000) == [1_000, 0]
  rig.send(1, 1_000)
  expect rig.serve(11) == [5, 6]
}

test "an idle client doesn't save up a round of turns" {
  var rig = Rig.new([Profile {}, Profile { share: 10 }])
  rig.send(0, 1_000)
  expect rig.serve(100) == [100, 0]
  rig.send(1, 1_000)
  expect rig.serve(11) == [1, 10]
}

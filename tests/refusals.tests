// When a call is refused, and that it then changes nothing.
import mclock { Profile, Queue, Rate, Report }
import ./helpers/rig { Rig, at_most }

test "a report from an unknown client is refused" {
  var rig = Rig.new([])
  expect rig.report(0, Report {}) fails :unknown_client
}

test "a request from an unknown client is refused" {
  now = Clock.monotonic()
  var queue = Queue<Text, Text>.new()
  expect queue.push("ann", "first", now) fails :unknown_client
  expect queue.pull(now) == :empty and queue.size == 0
}

test "a floor above the ceiling is refused" {
  now = Clock.monotonic()
  var queue = Queue<Text, Int>.new()
  profile = Profile { floor: Rate.per_minute(61), ceiling: at_most(1, burst: 9) }
  expect queue.set_client("ann", profile, now) fails :floor_above_ceiling
  expect queue.push("ann", 1, now) fails :unknown_client
  queue.set_client("ann", Profile { ..profile, floor: Rate.per_minute(60) }, now)
}

test "a refused profile leaves the old one" {
  var rig = Rig.new([Profile { share: 7 }])
  impossible = Profile { floor: Rate.per_second(2), ceiling: at_most(1, burst: 1) }
  expect rig.change(0, impossible) fails :floor_above_ceiling
  expect rig.queue.profile(0) == Profile { share: 7 }
}

const capped = Profile { ceiling: at_most(100, burst: 50) }

test "neither a push nor a profile can leave a request above its client's burst" {
  var rig = Rig.new([capped, Profile {}])
  expect rig.send(0, 1, cost: 51) fails :cost_above_burst
  expect rig.queue.size == 0 and rig.queue.waiting_cost(0) == 0
  for cost in [1, 50] { rig.send(0, 1, cost) }
  expect rig.change(0, Profile { ceiling: at_most(100, burst: 49) }) fails :cost_above_burst
  expect rig.queue.profile(0) == capped
  rig.change(0, Profile { ceiling: at_most(10, burst: 50) })
  expect rig.serve(1, pause: 0s) == [1, 0] and rig.queue.pull(rig.now) == :wait(100ms)
  rig.now += 100ms
  expect rig.serve(1) == [50, 0]
  rig.change(0, Profile { ceiling: at_most(10, burst: 49) })

  rig.send(1, 1, cost: 0xffff_ffff)
  expect rig.change(1, Profile { ceiling: at_most(100, burst: 1_000) }) fails :cost_above_burst
}

test "the other refusals come first, and a refusal doesn't move the queue's time" {
  var rig = Rig.new([capped])
  rig.send(0, 2, cost: 50)
  expect rig.serve(1, pause: 0s) == [50]

  later = rig.now + 1h
  small = Profile { ceiling: at_most(100, burst: 1) }
  impossible = Profile { ..small, floor: Rate.per_second(101) }
  expect rig.queue.push(1, 0, later, cost: 51) fails :unknown_client
  expect rig.queue.push(0, 0, later, cost: 51) fails :cost_above_burst
  expect rig.queue.set_client(0, impossible, later) fails :floor_above_ceiling
  expect rig.queue.set_client(0, small, later) fails :cost_above_burst
  expect rig.queue.pull(rig.now) == :wait(500ms)
}

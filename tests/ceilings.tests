import mclock { Ceiling, Profile, Queue, Rate }
import ./helpers/rig { Rig, at_most, greedy }

test "an idle server gives a client its burst, and then only its ceiling" {
  var rig = Rig.busy([Profile { ceiling: at_most(100, burst: 5) }])
  expect rig.serve(100, pause: 0s) == [5]
  expect rig.serve(1_001) == [100]
}

test "the server is told how long to wait" {
  var rig = Rig.new([Profile { ceiling: at_most(3, burst: 1) }])
  rig.send(0, 2)
  expect rig.serve(1) == [1]
  expect rig.queue.pull(rig.now) == :wait(332_334us)
  expect rig.queue.pull(rig.now + 332_333us) == :wait(1us)
  expect rig.queue.pull(rig.now) == :wait(332_334us)  // It counts from the time that it's given.
  expect rig.queue.pull(rig.now + 332_334us) is :serve(_)
  expect rig.queue.pull(rig.now + 332_334us) == :empty
}

test "a client at its ceiling doesn't hold up the others" {
  var rig = Rig.busy([Profile { ceiling: at_most(100, burst: 1), share: 1_000 }, Profile {}])
  expect rig.serve(1_000) == [100, 900]
}

test "neither a stall nor a rest lets a client past its burst" (is_stall: Bool) {
  var rig = Rig.new([Profile { floor: Rate.per_second(50), ceiling: at_most(100, burst: 5) }])
  rig.send(0, if is_stall { 1_000 } else { 1 })
  expect rig.serve(1) == [1]
  rig.now += 1h
  rig.send(0, 1_000)
  expect rig.serve(100, pause: 0s) == [5]
}

test "what a stall kept from a client is made up at its ceiling" {
  var rig =
    Rig.busy([Profile { floor: Rate.per_second(50), ceiling: at_most(100, burst: 1) }, greedy])
  rig.now += 2s
  expect rig.serve(2_000) == [200, 1_800]
  expect rig.serve(1_000) == [51, 949]
}

test "a burst that was served by share doesn't put off the floor" {
  var rig =
    Rig.new([Profile { floor: Rate.per_second(10), ceiling: at_most(10, burst: 500) }, greedy])
  rig.send(0, 1_000)
  expect rig.serve(1_000, pause: 0s) == [500, 0]
  rig.send(1, 2_000)
  expect rig.serve(1_001) == [10, 991]
}

test "a burst is whole at the earliest and the latest time" {
  now = each(MonotonicTime.distant_past(), MonotonicTime.distant_future())
  var rig =
    Rig.starting_at(now, [Profile { ceiling: Ceiling { rate: Rate.per_hour(1), burst: 3 } }])
  rig.send(0, 4)
  expect rig.serve(4, pause: 0s) == [3]
  expect rig.queue.pull(rig.now) == :wait(1h)
}

test "a floor above the ceiling is refused" {
  now = Clock.monotonic()
  var queue = Queue<Text, Int>.new()
  profile = Profile { floor: Rate.per_minute(61), ceiling: at_most(1, burst: 9) }
  expect queue.set_client("ann", profile, now) fails :floor_above_ceiling
  expect queue.push("ann", 1, now) fails :unknown_client
  queue.set_client("ann", Profile { ..profile, floor: Rate.per_minute(60) }, now)
}

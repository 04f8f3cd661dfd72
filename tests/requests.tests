// Each request comes out once, in order and with its cost. Ties and earlier times are here too.
import mclock { Profile, Queue, Rate, Served }
import ./helpers/rig { Rig }

const most = 0xffff_ffff

test "a client's requests come out once each, in order" {
  now = Clock.monotonic()
  var queue = Queue<Text, Text>.new()
  queue.set_client("ann", Profile {}, now)
  queue.push("ann", "first", now)
  queue.push("ann", "second", now)
  expect queue.size == 2
  expect queue.pull(now) == :serve(Served { client: "ann", request: "first", reason: :share })
  expect queue.pull(now) == :serve(Served { client: "ann", request: "second", reason: :share })
  expect queue.pull(now) == :empty and queue.size == 0
}

test "a request comes out with its cost, which is 1 if none was given" {
  var rig = Rig.new([Profile {}])
  rig.queue.push(0, 7, rig.now, cost: 30)
  rig.queue.push(0, 8, rig.now)
  expect rig.pull() == Served { client: 0, request: 7, reason: :share, cost: 30 }
  expect rig.pull() == Served { client: 0, request: 8, reason: :share, cost: 1 }
}

test "a line has a total cost as well as a count" {
  var rig = Rig.new([Profile {}, Profile {}])
  rig.send(0, 3, cost: most)
  expect rig.queue.waiting(0) == 3 and rig.queue.size == 3
  expect rig.queue.waiting_cost(0) == 3 * most
  expect rig.queue.waiting_cost(1) == 0 and rig.queue.waiting_cost(2) is none
  expect rig.serve(1) == [most, 0] and rig.queue.waiting_cost(0) == 2 * most
  expect rig.queue.remove_client(0) == [1, 2] and rig.queue.waiting_cost(0) is none
}

test "a removed client's requests are handed back, and the others carry on" {
  var rig = Rig.new([Profile {}, Profile {}, Profile { share: 3 }])
  rig.send(0, 3)
  rig.send(1, 100)
  rig.send(2, 100)
  expect rig.queue.remove_client(0) == [0, 1, 2]
  expect rig.queue.profile(0) is none and rig.queue.waiting(0) is none
  expect rig.queue.remove_client(0) fails :unknown_client
  expect rig.serve(40) == [0, 10, 30]
  expect rig.queue.waiting(2) == 70 and rig.queue.size == 160
  expect rig.queue.remove_client(1).size == 90 and rig.queue.remove_client(2).size == 70
  expect rig.queue.pull(rig.now) == :empty and rig.queue.size == 0
}

unique type Ticket { number: Int }

test "a request needn't be copyable" {
  now = Clock.monotonic()
  var queue = Queue<Text, Ticket>.new()
  queue.set_client("ann", Profile {}, now)
  for number in 0..2 { queue.push("ann", Ticket { number }, now) }
  expect queue.pull(now) is :serve(served) and served.request.number == 0
  expect queue.remove_client("ann").map(ticket => ticket.number) == [1]
}

test "equal tags go in the order of the clients, and the last takes a removed one's place" {
  var rig = Rig.new(List.filled(4, Profile { floor: each(none, some(Rate.per_second(1))) }))
  _ = rig.queue.remove_client(0)
  for client in [2, 1, 3] { rig.send(client, 1) }
  for client in [3, 1, 2] { expect rig.pull()?.client == client }
}

test "an earlier time counts as the latest one so far" {
  var rig = Rig.new([Profile { floor: Rate.per_second(1) }])
  rig.send(0, 1)
  rig.now -= 1h
  rig.send(0, 1)
  expect rig.pull()?.reason == :floor
  expect rig.pull()?.reason == :share
}

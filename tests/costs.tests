// Requests that cost more than one unit.
import mclock { Profile, Served }
import ./rig { Rig }

const most = 0xffff_ffff

test "a request comes out with its cost, which is 1 if none was given" {
  var rig = Rig.new([Profile {}])
  rig.queue.push(0, 7, rig.now, cost: 30)
  rig.queue.push(0, 8, rig.now)
  expect rig.pull() == Served { client: 0, request: 7, reason: :share, cost: 30 }
  expect rig.pull() == Served { client: 0, request: 8, reason: :share, cost: 1 }
}

test "a line has a total cost as well as a count" {
  var rig = Rig.new([Profile {}, Profile {}])
  rig.send(0, 3, cost: most)
  expect rig.queue.waiting(0) == 3 and rig.queue.size == 3
  expect rig.queue.waiting_cost(0) == 3 * most
  expect rig.queue.waiting_cost(1) == 0 and rig.queue.waiting_cost(2) is none
  expect rig.serve(1) == [most, 0] and rig.queue.waiting_cost(0) == 2 * most
  expect rig.queue.remove_client(0) == [1, 2] and rig.queue.waiting_cost(0) is none
}

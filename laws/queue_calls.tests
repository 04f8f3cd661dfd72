// A law would also hold if its function ignored the calls. These show that each one makes them.
import ../mclock { Rate }

const second = 1_000_000

test "the law of order sees what's served, what's withdrawn and what's handed back" {
  var queue = Queue<Int, Int>.new()
  calls: List<Call> = [
    :set_client(7, Profile {}, 0),
    :push(7, 1, 1, 0),
    :push(7, 2, 9, 0),
    :push(7, 3, 1, 0),
    :withdraw(7, [3], 0),
    :pull(0),
    :remove_client(7),
  ]
  traffic = requests_come_out_once_and_in_order(edit queue, 7, calls, ignored: [3])
  expect traffic == Traffic { pushed: [1, 2, 3], returned: [1, 2], withdrawn: [3] }
}

test "the law of the ceiling sees when each request is served" {
  ceiling = Ceiling { rate: Rate.per_second(1), burst: 1 }
  calls: List<Call> = [
    :set_client(7, Profile { ceiling }, 5),
    :push(7, 1, 1, 5),
    :push(7, 2, 1, 5),
    :pull(0),
    :pull(second),
    :pull(2 * second),
  ]
  served = [5, 2 * second].map(time => Service { time, cost: 1 })
  expect no_client_exceeds_its_ceiling(7, calls) == History { ceiling, served }
}

test "the law of the ceiling sees what each request costs" {
  ceiling = Ceiling { rate: Rate.per_second(1), burst: 3 }
  calls: List<Call> = [:set_client(7, Profile { ceiling }, 5), :push(7, 1, 3, 5), :pull(5)]
  expect no_client_exceeds_its_ceiling(7, calls).served == [Service { time: 5, cost: 3 }]
}

test "the law of the floor sees service by share, and then by floor" {
  var queue = Queue<Int, Int>.new()
  queue.set_client(7, Profile { floor: Rate.per_second(1) }, at(0))
  for request in 0..4 { queue.push(7, request, at(0)) }
  expect the_floor_keeps_its_turn(edit queue, 7, [:pull(0)], due: 0)
  expect not the_floor_keeps_its_turn(edit queue, 7, [:pull(0), :pull(1)], due: second)
  expect queue.waiting(7) == 1
  expect the_floor_keeps_its_turn(edit queue, 7, [:pull(second)], due: second)
}

test "the test that edits a local withdraws the oldest requests" {
  var queue = Queue<Int, Int>.new()
  queue.set_client(7, Profile {}, at(0))
  for request in 1..=3 { queue.push(7, request, at(0)) }
  expect withdraw_oldest(edit queue, 7, count: 2, time: 0) == [1, 2]
}

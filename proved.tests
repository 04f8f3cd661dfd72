// A law would also hold if its function ignored the calls. These show that each one makes them.
import ./mclock { Rate }

const second = 1_000_000

test "the law of order sees what's served, what's withdrawn and what's handed back" {
  var queue = Queue<Int, Int>.new()
  calls: List<Call> = [
    :set_client(7, Profile {}, 0),
    :push(7, 1, 1, 0),
    :push(7, 2, 9, 0),
    :push(7, 3, 1, 0),
    :withdraw(7, [3], 0),
    :pull(0),
    :remove_client(7),
  ]
  traffic = requests_come_out_once_and_in_order(edit queue, 7, calls, ignored: [3])
  expect traffic == Traffic { pushed: [1, 2, 3], returned: [1, 2], withdrawn: [3] }
}

test "the law of the ceiling sees when each request is served" {
  ceiling = Ceiling { rate: Rate.per_second(1), burst: 1 }
  calls: List<Call> = [
    :set_client(7, Profile { ceiling }, 5),
    :push(7, 1, 1, 5),
    :push(7, 2, 1, 5),
    :pull(0),
    :pull(second),
    :pull(2 * second),
  ]
  served = [5, 2 * second].map(time => Service { time, cost: 1 })
  expect no_client_exceeds_its_ceiling(7, calls) == History { ceiling, served }
}

test "the law of the ceiling sees what each request costs" {
  ceiling = Ceiling { rate: Rate.per_second(1), burst: 3 }
  calls: List<Call> = [:set_client(7, Profile { ceiling }, 5), :push(7, 1, 3, 5), :pull(5)]
  expect no_client_exceeds_its_ceiling(7, calls).served == [Service { time: 5, cost: 3 }]
}

test "the law of the floor sees service by share, and then by floor" {
  var queue = Queue<Int, Int>.new()
  queue.set_client(7, Profile { floor: Rate.per_second(1) }, at(0))
  for request in 0..4 { queue.push(7, request, at(0)) }
  expect the_floor_keeps_its_turn(edit queue, 7, [:pull(0)], due: 0)
  expect not the_floor_keeps_its_turn(edit queue, 7, [:pull(0), :pull(1)], due: second)
  expect queue.waiting(7) == 1
  expect the_floor_keeps_its_turn(edit queue, 7, [:pull(second)], due: second)
}

test "the law of shares sees a client make up its turns, and then wait for the other" {
  cost = each(1, 4_096)

  // The second client is served alone, while the first has a request that isn't.
  turn: List<Event> = [:second(:stamp(cost, false)), :second(:serve)]
  history =
    [Event.first(:set_share(2)), Event.first(:stamp(cost, true))] + List.filled(9, turn).join([])
  run = List.filled(20, Event.first(:serve)) + [Event.second(:serve)]
  scores = waiting_clients_stay_within_five_turns(history, run.map(event => (event, cost)))
  expect scores.0 == Score { share: 2, units: 6 * cost, costliest: cost }
  expect scores.1 == Score { share: 1, units: cost, costliest: cost }
}

test "the law of shares forgets a cost at a lull, unless that request is held through it" {
  history: List<Event> = [
    :first(:stamp(50, true)),
    :second(:stamp(70, true)),
    :second(:serve),
    :lull,
  ]
  scores = waiting_clients_stay_within_five_turns(history, [])
  expect scores.0.costliest == 50 and scores.1.costliest == 1
}

test "the law of shares sees a request take over a withdrawn one's turn" {
  run: List<(Event, Count)> = [(:first(:withdraw(none)), 9), (:first(:serve), 1)]
  expect waiting_clients_stay_within_five_turns([], run).0
    == Score { share: 1, units: 9, costliest: 9 }
}

// The law would also hold if its function ignored the events. These show that it doesn't.

test "the law of shares sees a client make up its turns, and then wait for the other" {
  cost = each(1, 4_096)

  // The second client is served alone, while the first has a request that isn't.
  turn: List<Event> = [:second(:stamp(cost, false)), :second(:serve)]
  history =
    [Event.first(:set_share(2)), Event.first(:stamp(cost, true))] + List.filled(9, turn).join([])
  run = List.filled(20, Event.first(:serve)) + [Event.second(:serve)]
  scores = waiting_clients_stay_within_five_turns(history, run.map(event => (event, cost)))
  expect scores.0 == Score { share: 2, units: 6 * cost, costliest: cost }
  expect scores.1 == Score { share: 1, units: cost, costliest: cost }
}

test "the law of shares forgets a cost at a lull, unless that request is held through it" {
  history: List<Event> = [
    :first(:stamp(50, true)),
    :second(:stamp(70, true)),
    :second(:serve),
    :lull,
  ]
  scores = waiting_clients_stay_within_five_turns(history, [])
  expect scores.0.costliest == 50 and scores.1.costliest == 1
}

test "the law of shares sees a request take over a withdrawn one's turn" {
  run: List<(Event, Count)> = [(:first(:withdraw(none)), 9), (:first(:serve), 1)]
  expect waiting_clients_stay_within_five_turns([], run).0
    == Score { share: 1, units: 9, costliest: 9 }
}

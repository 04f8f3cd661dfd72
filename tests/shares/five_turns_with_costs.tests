// The rule of five_turns.tests, with costs and withdrawals.
import ../helpers/trial { Amount, Call, Past, Terms, Trial }

// Makes a call, but the first two clients keep their profiles, and never have an empty line.
fn Trial.make_during_run(edit self, call: Call) {
  match call {
    :set(0 | 1, _) => {}
    :withdraw(client, next_cost, count) if client < 2 => {
      for _ in 0..count { @send(client, next_cost?.value() else 1) }
      @make(:withdraw(client, none, count))
    }
    else => @make(call)
  }
}

test "whatever the costs, two waiting clients stay within five turns of the smaller share" (
  terms: [Terms; 5],
  history: [Past; 30],
  rivals: [Terms; 2],
  run: [(Call?, Amount); 100],
) {
  var trial = Trial.new(terms, unit: 1)
  trial.replay(history)
  for client, each in rivals {
    trial.make(:set(client, Terms { ..each, headroom: none }))
    for _ in 0..2 { trial.send(client, 1) }
  }

  // A unit of the first client adds `second` to its lead, and one of the second takes `first` off.
  first = rivals[0].share.value()
  second = rivals[1].share.value()
  var lead = 0, least = 0, most = 0
  for (between, next_cost) in run {
    if between is some(call) { trial.make_during_run(call) }
    served = trial.pull() else panic("two clients are waiting under their ceilings")
    if served.reason == :share {
      lead += served.cost * (Int(served.client == 0) * second - Int(served.client == 1) * first)
    }

    least = min(least, lead)
    most = max(most, lead)
    expect most - least <= 5 * max(trial.costliest[0], trial.costliest[1]) * max(first, second)
    trial.send(served.client, next_cost.value())
  }
}

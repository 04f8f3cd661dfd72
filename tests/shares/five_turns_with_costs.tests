// Drawn histories with costs. These don't look at tags, so they don't depend on the rules that
// model.tests shares with the code.
import mclock { Count, Profile, Rate, Report, Served }
import ../helpers/rig { Rig, at_most }

// Shares and costs are drawn far apart, close together and equal.
table Scale | unit: Int {
  ones      | 1
  tens      | 10
  thousands | 1_000
}

type Digit = Int where 1 <= it <= 9
data Amount { digit: Digit, scale: Scale }

fn Amount.value(self) -> Count { @digit * @scale.unit }

// Rates are in units a second, and a ceiling is that much above any floor.
data Terms { share: Amount, floor: Digit?, headroom: Amount? }

// The first two clients are the ones that are compared.
type Client = Int where 0 <= it <= 4
type Pulls = Int where 0 <= it <= 30
type Few = Int where 1 <= it <= 3

type Call =
  | set(Client, Terms)
  | send(Client, Amount)
  | report(Client, Amount)
  // It may send one more request, and then withdraws its oldest few.
  | withdraw(Client, Amount?, Few)

type Past = call(Call) | serve(Pulls, Bool)

// A queue in which every amount but a share is multiplied by `unit`.
data Trial {
  rig: Rig,
  unit: Count,
  lines: List<Deque<Count>>,
  // Each client's costliest waiting request since the last lull.
  costliest: List<Int>,
  served: List<Served<Int, Int>> = [],
}

fn Trial.new(terms: [Terms], unit: Count) -> Trial {
  var trial = Trial {
    rig: Rig.new(terms.map(_ => Profile {})),
    unit,
    lines: terms.map(_ => Deque<Count>()),
    costliest: terms.map(_ => 0),
  }

  for client, each in terms { trial.make(:set(client, each)) }
  trial
}

fn Trial.send(edit self, client: Int, cost: Count) {
  @rig.send(client, 1, cost * @unit)
  @lines[client].push_back(cost)
  @costliest[client] = max(@costliest[client], cost)
}

// Leaves out the reports that would put either of the first two back.
fn Trial.make(edit self, call: Call) {
  match call {
    :set(client, terms) => {
      floor = terms.floor.map(rate => Rate.per_second(rate * @unit))
      ceiling = terms.headroom.map(
        rate => at_most(((terms.floor else 0) + rate.value()) * @unit, burst: 9_000 * @unit)
      )
      @rig.change(client, Profile { floor, ceiling, share: terms.share.value() })
    }
    :send(client, cost) => @send(client, cost.value())
    :report(client, units) => if client >= 2 {
      @rig.report(client, Report { by_share: units.value() * @unit })
    }
    :withdraw(client, next_cost, count) => {
      if next_cost is some(cost) { @send(client, cost.value()) }
      var left = Int(count)
      withdrawn = @rig.withdraw(client, _ => replace(edit left, left - 1) > 0)
      for _ in withdrawn { _ = @lines[client].pop_front() }
    }
  }
}

// The same, but the first two keep their profiles, and never have an empty line.
fn Trial.make_during_run(edit self, call: Call) {
  match call {
    :set(0 | 1, _) => {}
    :withdraw(client, next_cost, count) if client < 2 => {
      for _ in 0..count { @send(client, next_cost?.value() else 1) }
      @make(:withdraw(client, none, count))
    }
    else => @make(call)
  }
}

// Returns what was served, with its cost as it was drawn.
fn Trial.pull(edit self) -> Served<Int, Int>? {
  @rig.now += 10ms
  served = @rig.pull().map(next => Served { ..next, cost: next.cost / @unit })
  if served is some(next) {
    expect @lines[next.client].pop_front() == next.cost
    @served.push(next)
  }

  if served is none or @rig.queue.size == 0 {
    @costliest = @lines.map(line => line.map(cost => Int(cost)).max() else 0)
  }

  served
}

fn Trial.replay(edit self, history: [Past]) {
  for past in history {
    match past {
      :call(call) => @make(call)
      :serve(pulls, resends) => for _ in 0..pulls {
        if @pull() is some(served) and resends { @send(served.client, served.cost) }
      }
    }
  }
}

test "whatever the costs, two waiting clients stay within five turns of the smaller share" (
  terms: [Terms; 5],
  history: [Past; 30],
  rivals: [Terms; 2],
  run: [(Call?, Amount); 100],
) {
  var trial = Trial.new(terms, unit: 1)
  trial.replay(history)
  for client, each in rivals {
    trial.make(:set(client, Terms { ..each, headroom: none }))
    for _ in 0..2 { trial.send(client, 1) }
  }

  // A unit of the first client adds `second` to its lead, and one of the second takes `first` off.
  first = rivals[0].share.value()
  second = rivals[1].share.value()
  var lead = 0, least = 0, most = 0
  for (between, next_cost) in run {
    if between is some(call) { trial.make_during_run(call) }
    served = trial.pull() else panic("two clients are waiting under their ceilings")
    if served.reason == :share {
      lead += served.cost * (Int(served.client == 0) * second - Int(served.client == 1) * first)
    }

    least = min(least, lead)
    most = max(most, lead)
    expect most - least <= 5 * max(trial.costliest[0], trial.costliest[1]) * max(first, second)
    trial.send(served.client, next_cost.value())
  }
}

// A change of share rounds the client's lead, which can break a tie either way.
fn Past.keeping_shares(self, terms: [Terms]) -> Past {
  :call(:set(client, changed)) = self else return self
  :call(:set(client, Terms { ..changed, share: terms[client].share }))
}

test "the size of a unit makes no difference to who's served" (
  terms: [Terms; 5],
  opening: [Call; 20],
  history: [Past; 70],
) {
  var plain = Trial.new(terms, unit: 1), scaled = Trial.new(terms, unit: 4_096)

  // What a client has waited of a delay is rounded to a unit, so withdrawals come before any pull.
  later = history.filter(past => past is not :call(:withdraw(_, _, _)))
  same_shares =
    (opening.map(call => Past.call(call)) + later).map(past => past.keeping_shares(terms))
  plain.replay(same_shares)
  scaled.replay(same_shares)
  expect plain.served == scaled.served
}

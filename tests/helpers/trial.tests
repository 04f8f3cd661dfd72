// Drawn histories with costs. These don't look at tags, so they don't depend on the rules that
// model.tests shares with the code.
import mclock { Count, Profile, Rate, Report, Served }
import ./rig { Rig, at_most }

// Shares and costs are drawn far apart, close together and equal.
pub table Scale | unit: Int {
  ones          | 1
  tens          | 10
  thousands     | 1_000
}

pub type Digit = Int where 1 <= it <= 9
pub data Amount { digit: Digit, scale: Scale }

pub fn Amount.value(self) -> Count { @digit * @scale.unit }

// Rates are in units a second, and a ceiling is that much above any floor.
pub data Terms { share: Amount, floor: Digit?, headroom: Amount? }

// The first two clients are the ones that are compared.
pub type Client = Int where 0 <= it <= 4
pub type Pulls = Int where 0 <= it <= 30
pub type Few = Int where 1 <= it <= 3

pub type Call =
  | set(Client, Terms)
  | send(Client, Amount)
  | report(Client, Amount)
  // It may send one more request, and then withdraws its oldest few.
  | withdraw(Client, Amount?, Few)

pub type Past = call(Call) | serve(Pulls, Bool)

// A queue in which every amount but a share is multiplied by `unit`.
pub data Trial {
  rig: Rig,
  unit: Count,
  lines: List<Deque<Count>>,
  // Each client's costliest waiting request since the last lull.
  costliest: List<Int>,
  served: List<Served<Int, Int>> = [],
}

pub fn Trial.new(terms: [Terms], unit: Count) -> Trial {
  var trial = Trial {
    rig: Rig.new(terms.map(_ => Profile {})),
    unit,
    lines: terms.map(_ => Deque<Count>()),
    costliest: terms.map(_ => 0),
  }

  for client, each in terms { trial.make(:set(client, each)) }
  trial
}

pub fn Trial.send(edit self, client: Int, cost: Count) {
  @rig.send(client, 1, cost * @unit)
  @lines[client].push_back(cost)
  @costliest[client] = max(@costliest[client], cost)
}

// Leaves out the reports that would put either of the first two back.
pub fn Trial.make(edit self, call: Call) {
  match call {
    :set(client, terms) => {
      floor = terms.floor.map(rate => Rate.per_second(rate * @unit))
      ceiling = terms.headroom.map(
        rate => at_most(((terms.floor else 0) + rate.value()) * @unit, burst: 9_000 * @unit)
      )
      @rig.change(client, Profile { floor, ceiling, share: terms.share.value() })
    }
    :send(client, cost) => @send(client, cost.value())
    :report(client, units) => if client >= 2 {
      @rig.report(client, Report { by_share: units.value() * @unit })
    }
    :withdraw(client, next_cost, count) => {
      if next_cost is some(cost) { @send(client, cost.value()) }
      var left = Int(count)
      withdrawn = @rig.withdraw(client, _ => replace(edit left, left - 1) > 0)
      for _ in withdrawn { _ = @lines[client].pop_front() }
    }
  }
}

// Returns what was served, with its cost as it was drawn.
pub fn Trial.pull(edit self) -> Served<Int, Int>? {
  @rig.now += 10ms
  served = @rig.pull().map(next => Served { ..next, cost: next.cost / @unit })
  if served is some(next) {
    expect @lines[next.client].pop_front() == next.cost
    @served.push(next)
  }

  if served is none or @rig.queue.size == 0 {
    @costliest = @lines.map(line => line.map(cost => Int(cost)).max() else 0)
  }

  served
}

pub fn Trial.replay(edit self, history: [Past]) {
  for past in history {
    match past {
      :call(call) => @make(call)
      :serve(pulls, resends) => for _ in 0..pulls {
        if @pull() is some(served) and resends { @send(served.client, served.cost) }
      }
    }
  }
}

// The share clock keeps two waiting clients within five turns of each other. The law is at the end,
// after the model of a client that it's stated for.
import ../core/profile { Count, Units }
import ../core/share_clock { ShareClock, SharePosition }

// A client as the ShareClock sees it.
pub type Rival {
  share: Count,
  position: SharePosition,
  // The tag of its front request, if it has one, and what that costs.
  tag: i128?,
  cost: Count,
  // The costliest request that it has had at the front since the last lull.
  costliest: Count,
}
  claim @position.step == step_of(@share) and if @tag is some(tag) { tag <= @position.next }
  claim @cost <= @costliest

// How long one unit of a share is, rounded down.
spec fn step_of(share: Count) -> Int { 720_720_000_000_000 / share }

pub fn Rival.new(share: Count) -> Rival {
  Rival { share, position: SharePosition.new(share), tag: none, cost: 1, costliest: 1 }
}

// What an Account does with the clock, apart from reports. `stamp` gives the request's cost, and
// says whether the client was idle. `withdraw` gives the cost of the oldest that's left, if any.
pub type Move = stamp(Count, Bool) | serve | serve_by_floor | withdraw(Count?) | set_share(Count)

// Between lulls, each of the clock's readings only moves one way.
spec fn follows(clock: ShareClock, before: ShareClock) -> Bool {
  clock.since == before.since
    and clock.now >= before.now
    and clock.highest >= before.highest
    and clock.shortest <= before.shortest
    and clock.second_shortest <= before.second_shortest
}

fn Rival.make(edit self, edit clock: ShareClock, move: Move) {
  claim if (old self).is_near(old clock) { @is_near(clock) }
  claim follows(clock, old clock)
  claim clock.now == old clock.now or (move == :serve and old @tag == clock.now)

  match move {
    :stamp(cost, was_idle) => @stamp(edit clock, cost, was_idle)
    :serve => @serve(edit clock)
    :serve_by_floor => @serve_by_floor()
    :withdraw(cost) => @withdraw(clock, cost)
    :set_share(share) => @set_share(edit clock, share)
  }
}

fn Rival.stamp(edit self, edit clock: ShareClock, cost: Count, was_idle: Bool) {
  spec before = old self

  claim if before.is_near(old clock) { @is_near(clock) }
  claim @tag is not none and @cost == cost and @costliest == max(before.costliest, cost)
  claim @position.step == before.position.step
    and follows(clock, old clock)
    and clock.now == old clock.now
  claim if before.position.next < clock.since {
    clock.second_shortest <= max((old clock).shortest, @position.step)
  }

  claim @position.next >= before.position.next and @undelayed() >= before.undelayed()
  claim if before.position.next < clock.since { @position.next >= clock.now }
  claim @position.next - @position.delay.length + before.position.delay.length
    >= clock.now - @costliest * max(@position.step, (old clock).second_shortest)
  claim @position.next - @reach() <= max(before.position.next - before.reach(), clock.now - @turn())
  claim if before.position.next >= clock.now {
    @position.next - @reach() <= before.position.next - before.reach()
  }

  @tag = clock.stamp(edit @position, cost, was_idle)
  @cost = cost
  @costliest = max(@costliest, cost)
}

fn Rival.serve(edit self, edit clock: ShareClock) {
  spec before = old self

  claim if before.is_near(old clock) { @is_near(clock) }
  claim @position.next - @reach() <= before.position.next - before.reach() + @cost * @position.step
  claim if before.tag is some(tag) and tag >= clock.since {
    @position.next >= before.position.next + @cost * @position.step
      and @undelayed() >= before.undelayed() + @cost * @position.step
  }

  claim if before.tag is not none { @position.delay.length == 0 }
  claim follows(clock, old clock) and (clock.now == old clock.now or before.tag == clock.now)

  proof mul_monotonic(@cost, @costliest, @position.step)
  if @tag.take() is some(tag) {
    clock.serve(edit @position, tag, @cost)
    @position.keep_phase()
  }
}

fn Rival.serve_by_floor(edit self) {
  claim every clock: ShareClock {
    if (old self).is_near(clock) { @is_near(clock) }
  }

  claim @undelayed() >= (old self).undelayed()
  claim @position.next == old @position.next and (old self).reach() <= @reach()

  if @tag.take() is not none { @position.keep_phase() }
}

fn Rival.withdraw(edit self, clock: ShareClock, cost: Count?) {
  spec before = old self

  claim if before.is_near(clock) { @is_near(clock) }
  claim if before.tag is not none and cost is some(next_cost) {
    @tag is not none and @costliest == max(before.costliest, next_cost)
  }

  claim @undelayed() == before.undelayed() and @position.step == before.position.step
  claim @position.next - @reach() <= before.position.next - before.reach()
  claim min(before.position.next, clock.now) <= @position.next <= before.position.next

  tag = @tag.take() else return
  handed = clock.hand_over(edit @position, tag, cost else 0)
  if cost is some(next_cost) {
    @tag = handed
    @cost = next_cost
    @costliest = max(@costliest, next_cost)
  }
}

fn Rival.set_share(edit self, edit clock: ShareClock, share: Count) {
  claim if (old self).is_near(old clock) { @is_near(clock) }

  spec before = old self
  @tag = none
  clock.set_share(edit @position, share)
  @share = share
  proof keeps_lead(
    before.undelayed() - clock.now,
    before.position.step,
    @undelayed() - clock.now,
    @position.step,
    @costliest + @position.phased_for - @position.delay.units,
  )
}

// A lead of at most so many units is still that after it's scaled to a new step.
proof fn keeps_lead(lead: Int, step: Int, new_lead: Int, new_step: Int, units: Int) {
  require step > 0, new_step > 0
  claim if lead <= units * step and new_lead * step <= lead * new_step {
    new_lead <= units * new_step
  }
}

fn Rival.report(edit self, edit clock: ShareClock, units: Units) {
  clock.report(edit @position, units)
}

// Forgets what its requests have cost, apart from one that's held through the lull.
fn Rival.note_lull(edit self) {
  if @tag is none { @cost = 1 }
  @costliest = @cost
}

// Whether it has a request, and the other's doesn't have a lower tag.
fn Rival.may_go_before(self, other: Rival) -> Bool {
  @tag is some(own) and other.tag is some(others) and own <= others
}

// Two clients are compared. Any other may be in any state, and do anything.
pub type Event =
  | first(Move)
  | second(Move)
  | other(Rival, Move)
  | other_reports(Rival, Units)
  | lull

// How long its longest turn is.
spec fn Rival.turn(self) -> Int { @costliest * @position.step }

// One turn, and the most that its phase has put it off by.
spec fn Rival.reach(self) -> Int {
  kept = (@position.phased_for - @position.delay.units) * @position.step
  @turn() + @position.delay.length + if @position.is_out_of_phase { 0 } else { kept }
}

// The earliest that withdrawals could make its next tag.
spec fn Rival.undelayed(self) -> Int { @position.next - @position.delay.length }

// No report has put it back, so it's at most two turns ahead of the clock. One that's out of
// phase is about to be put off by up to a turn.
spec fn Rival.is_near(self, clock: ShareClock) -> Bool {
  0 < clock.since <= clock.now <= clock.highest
    and @position.next <= clock.highest
    and (@tag is none or @tag == @position.next)
    and @position.next <= clock.now + if @position.is_out_of_phase { 0 } else { @reach() }
    and (@position.next < clock.since or @reach() <= 2 * @turn())
    and (@position.next < clock.since
      or (clock.shortest <= @position.step
        and (@position.is_out_of_phase or @position.phased_for <= @costliest)))
}

// Both are near the clock, and it lets neither make up more than a turn of the smaller share.
spec fn are_close(clock: ShareClock, first: Rival, second: Rival) -> Bool {
  first.is_near(clock)
    and second.is_near(clock)
    and (min(first.position.next, second.position.next) < clock.since
      or clock.second_shortest <= max(first.position.step, second.position.step))
}

// Returns the clock and the two clients, which begin with shares of 1, after any events.
fn after(history: [Event]) -> (ShareClock, Rival, Rival) {
  claim are_close(result.0, result.1, result.2)

  var clock = ShareClock.new(), first = Rival.new(1), second = Rival.new(1)
  for event in history {
    invariant are_close(clock, first, second)

    match event {
      :first(move) => first.make(edit clock, move)
      :second(move) => second.make(edit clock, move)
      :other(rival, move) => {
        var other = copy rival
        other.make(edit clock, move)
      }
      :other_reports(rival, units) => {
        var other = copy rival
        other.report(edit clock, units)
      }
      :lull => {
        clock.restart()
        first.note_lull()
        second.note_lull()
      }
    }
  }

  (clock, first, second)
}

// A client's share, how many units it has had, and its costliest request since the last lull.
pub data Score { share: Count, units: i128, costliest: Count }

// Whatever happened before, and whatever the others do, neither of two waiting clients gets ahead
// of the other by more than five turns of the smaller share. A turn is the costliest request that
// either has had since the last lull. In the run, an event is left out if it would serve a higher
// tag than one of theirs, change one of their shares or be a lull. Each comes with a cost, for any
// request of theirs that it brings to the front.
pub fn waiting_clients_stay_within_five_turns(
  history: [Event],
  run: [(Event, Count)],
) -> (Score, Score) {
  claim result.0.units * step_of(result.0.share) - result.1.units * step_of(result.1.share)
    <= 5 * max(result.0.costliest, result.1.costliest)
      * max(step_of(result.0.share), step_of(result.1.share))

  (at_start, first_at_start, second_at_start) = after(history)
  var clock = copy at_start, first = copy first_at_start, second = copy second_at_start
  if first.tag is none { first.stamp(edit clock, first.cost, was_idle: true) }
  if second.tag is none { second.stamp(edit clock, second.cost, was_idle: true) }
  prove first.is_near(clock) and second.is_near(clock)

  var firsts: i128 = 0, seconds: i128 = 0
  spec start = clock.now
  spec first_step = first.position.step
  spec second_step = second.position.step
  spec longer = max(first_step, second_step)
  for (event, cost) in run {
    invariant are_close(clock, first, second) and first.tag is not none and second.tag is not none
    invariant firsts >= 0 and seconds >= 0
    invariant firsts * first_step - seconds * second_step
      <= 3 * first.costliest * longer + 2 * second.turn()

    // After one turn with whatever tag it had, the first starts at most a turn behind the clock.
    invariant if firsts > 0 {
      first.position.next >= clock.since
        and first.undelayed() >= start + firsts * first_step - 2 * first.costliest * longer
    }

    // The second starts at most two turns ahead of the clock, which doesn't pass it.
    invariant start <= clock.now <= max(start, second.position.next)
    invariant second.position.next <= start + seconds * second_step + second.reach()

    spec costliest = first.costliest
    proof mul_monotonic(first.cost, costliest, first_step)
    proof product_grows(costliest, first_step, costliest, longer)
    proof mul_monotonic(costliest, max(costliest, cost), longer)
    proof mul_monotonic(second.costliest, max(second.costliest, cost), second_step)
    match event {
      :first(:serve) => if first.may_go_before(second) {
        spec had = firsts * first_step
        spec is_first_turn = firsts == 0
        firsts += first.cost
        prove if is_first_turn { had == 0 }
        first.serve(edit clock)
        first.stamp(edit clock, cost, was_idle: false)
        prove first.position.next >= clock.since
          and first.undelayed() >= start - first.costliest * longer
      }
      :second(:serve) => if second.may_go_before(first) {
        seconds += second.cost
        second.serve(edit clock)
        second.stamp(edit clock, cost, was_idle: false)
      }
      :first(:serve_by_floor) => {
        first.serve_by_floor()
        first.stamp(edit clock, cost, was_idle: false)
      }
      :second(:serve_by_floor) => {
        second.serve_by_floor()
        second.stamp(edit clock, cost, was_idle: false)
      }
      :first(:withdraw(_)) => first.withdraw(clock, cost)
      :second(:withdraw(_)) => second.withdraw(clock, cost)

      // Its floor or its ceiling is changed.
      :first(_) => first.stamp(edit clock, cost, was_idle: false)
      :second(_) => second.stamp(edit clock, cost, was_idle: false)
      :other(rival, move) => {
        var other = copy rival
        if move != :serve or (other.may_go_before(first) and other.may_go_before(second)) {
          other.make(edit clock, move)
        }
      }
      :other_reports(rival, units) => {
        var other = copy rival
        other.report(edit clock, units)
      }
      :lull => {}
    }
  }

  spec turn = max(first.costliest, second.costliest)
  proof mul_monotonic(first.costliest, turn, longer)
  (first.score(firsts), second.score(seconds))
}

fn Rival.score(self, units: i128) -> Score { Score { share: @share, units, costliest: @costliest } }

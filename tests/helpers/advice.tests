// The sums in README.md's "Keeping a floor", for a server that takes a millisecond for each unit.
import mclock { Count, Profile, Rate }
import ./rig { at_most }

// How many units a rate gives in this many milliseconds.
pub fn during(ms: Int, rate: Int) -> Int { (rate * ms).ceil_div(1_000) }

// A client as the hold-up counts it. It may be overdue if it has a floor, and either has a ceiling
// or withdraws requests.
pub data Sender { costliest: Count, may_be_overdue: Bool = false }

// Returns the hold-up in milliseconds.
pub fn hold_up_among(senders: [Sender]) -> Int {
  (senders.map(sender => sender.costliest).max() else 1)
    + senders.filter(sender => sender.may_be_overdue).sum(sender => sender.costliest)
}

// A client that follows the advice. Its ceiling, if it has one, is `headroom` above its floor.
pub data Advised { floor: Count, headroom: Int?, costliest: Count }

pub fn Advised.sender(self, withdraws: Bool = false) -> Sender {
  Sender { costliest: @costliest, may_be_overdue: withdraws or @headroom is not none }
}

// How many units it keeps waiting.
pub fn Advised.enough_waiting(self, hold_up: Int) -> Int { @costliest + during(hold_up, @floor) }

pub fn Advised.profile(self, hold_up: Int, share: Count = 1) -> Profile {
  rate = @headroom.map(headroom => @floor + headroom)
  Profile {
    floor: Rate.per_second(@floor),
    ceiling: rate.map(each => at_most(each, burst: 2 * @costliest + during(hold_up, each))),
    share,
  }
}

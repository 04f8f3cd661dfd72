// Decides which client goes next. It knows each client by a slot number, and sees only the request
// at the front of its line.
import ./account { Account }
import ./profile { Profile }
import ./ranking { Ranking }
import ./turns { ShareClock }

pub type Decision = serve(Size) | empty

pub type Scheduler {
  pub readonly accounts: List<Account>,
  share_clock: ShareClock,
  by_share: Ranking,
}

pub fn Scheduler.new() -> Scheduler {
  Scheduler { accounts: [], share_clock: ShareClock.new(), by_share: Ranking.new() }
}

// Adds a client, whose slot is the number of clients before it.
pub fn Scheduler.add(edit self, profile: Profile) {
  @accounts.push(Account.new(profile))
  @by_share.add_slot()
}

// Takes the request that has reached the front of a client's line.
pub fn Scheduler.offer(edit self, slot: Size) {
  require slot < @accounts.size

  @accounts[slot].stamp(edit @share_clock)
  @rank(slot)
}

// Chooses a client, and charges it for its request. The caller then offers its next one.
pub fn Scheduler.decide(edit self) -> Decision {
  first = @by_share.first() else return :empty
  @accounts[first.slot].serve(edit @share_clock)
  @rank(first.slot)
  :serve(first.slot)
}

fn Scheduler.rank(edit self, slot: Size) { @by_share.set(slot, @accounts[slot].front?.share) }

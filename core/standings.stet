// Ranks the clients that have a request by its tags, so that a pull needn't look at them all.
import ./account { Account, Tags }
import ./profile { Reason }
import ./ranking { Ranking, one_key_fewer }
import ./scales { Time, after_deadlines }

pub type Standings {
  // When each client's request reaches its next stage, and has to be placed again.
  by_next_stage: Ranking,
  // The clients that are due, in the order that they should go.
  by_floor: Ranking,
  // The clients that are under their ceilings, by their share tags.
  by_share: Ranking,
}

// A client's key in each ranking that it's in.
data Keys { next_stage: i128? = none, by_floor: i128? = none, by_share: i128? = none }

// As time passes, a request goes through these stages in order, though it may skip any of them.
fn keys_for(front: Tags?, now: Time) -> Keys {
  tags = front else return Keys {}

  // Its ceiling holds it.
  if tags.ceiling > now { return Keys { next_stage: tags.ceiling } }

  // It may go by share, but isn't due.
  by_share = tags.share
  turn = tags.floor else return Keys { by_share }
  if turn.due > now { return Keys { next_stage: turn.due, by_share } }

  // It's arrears. Those go after every turn that has started, and the most overdue goes first.
  if not turn.has_started(now) {
    return Keys { next_stage: turn.start, by_floor: after_deadlines + turn.due, by_share }
  }

  // Its turn has started, and the earliest deadline goes first.
  Keys { by_floor: turn.deadline, by_share }
}

pub fn Standings.new() -> Standings {
  Standings { by_next_stage: Ranking.new(), by_floor: Ranking.new(), by_share: Ranking.new() }
}

pub fn Standings.add_slot(edit self) {
  @by_next_stage.add_slot()
  @by_floor.add_slot()
  @by_share.add_slot()
}

pub fn Standings.remove_last_slot(edit self) {
  @by_next_stage.remove_last_slot()
  @by_floor.remove_last_slot()
  @by_share.remove_last_slot()
}

pub fn Standings.prefetch(self, slot: Size) { @by_share.prefetch(slot) }

// Returns the earliest time at which any request reaches its next stage.
pub fn Standings.next_change(self) -> i128? { @by_next_stage.first()?.key }

// Returns the earliest deadline of the turns that have started. There are none if the first of
// those that are due is arrears.
pub fn Standings.first_deadline(self) -> i128? {
  key = (try @by_floor.first()).key
  if key < after_deadlines { key } else { none }
}

pub fn Standings.choose(self) -> (Size, Reason)? {
  if @by_floor.first() is some(first) { return (first.slot, :floor) }
  ((try @by_share.first()).slot, :share)
}

// Moves on the clients whose requests have reached a new stage.
pub fn Standings.release(edit self, accounts: [Account], now: Time) {
  proved require @match_up(accounts, now)
  claim @match_up(accounts, now)
  claim every slot in 0..accounts.size {
    if @by_next_stage.key(slot) is some(key) { key > now }
  }

  while @by_next_stage.first() is some(first) and first.key <= now {
    decreases @by_next_stage.keys_up_to(now, accounts.size)

    spec before = @by_next_stage
    @place(first.slot, accounts[first.slot].front, now)
    proof one_key_fewer(before, @by_next_stage, first.slot, now, accounts.size)
  }
}

pub fn Standings.place(edit self, slot: Size, front: Tags?, now: Time) {
  keys = keys_for(front, now)
  @by_next_stage.set(slot, keys.next_stage)
  @by_floor.set(slot, keys.by_floor)
  @by_share.set(slot, keys.by_share)
}

// Every client is ranked by the tags of its front request, and one without a request isn't ranked.
pub spec fn Standings.match_up(self, accounts: [Account], now: Int) -> Bool {
  @by_next_stage.size() == accounts.size
    and @by_floor.size() == accounts.size
    and @by_share.size() == accounts.size
    and every slot in 0..accounts.size { @ranks(slot, accounts[slot].front, now) }
}

spec fn Standings.ranks(self, slot: Int, front: Tags?, now: Int) -> Bool {
  next_stage = @by_next_stage.key(slot)
  by_floor = @by_floor.key(slot)
  by_share = @by_share.key(slot)
  tags = front else return next_stage is none and by_floor is none and by_share is none
  if by_share is none { return next_stage == tags.ceiling and by_floor is none }
  if tags.ceiling > now or by_share != tags.share { return false }
  if by_floor is none { return next_stage == tags.floor?.due }
  turn = tags.floor else return false
  if turn.due > now { return false }
  if next_stage is none { return turn.start <= now and by_floor == turn.deadline }
  next_stage == turn.start and by_floor == after_deadlines + turn.due
}

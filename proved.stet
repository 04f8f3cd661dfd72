// Laws about several calls. This file is only here for its proofs, and users can't import it.
import ./core/account { Account }
import ./core/pace { Time }
import ./core/profile { Report }
import ./core/turns { ShareClock }

pub type ByShare = here(Time) | elsewhere(u32, Time)

// If a client's floor has a turn for it at `due`, then a request that has arrived by then is due by
// then, however much the client is given by share in the meantime.
pub fn share_keeps_the_floor(
  edit account: Account,
  edit clock: ShareClock,
  service: [ByShare],
  due: Time,
) {
  spec has_turn = (old account.floor).allows(due)

  claim if has_turn { account.front?.floor is some(tag) and tag <= due }

  for each in service {
    invariant if has_turn { account.floor.allows(due) }

    match each {
      :here(now) => if now <= due {
        account.stamp(edit clock, account.floor.arrival(now), was_idle: false)
        if account.front is some(tags) and tags.ceiling <= now {
          account.serve(edit clock, :share, now)
        }
      }
      :elsewhere(by_share, now) => account.report(edit clock, Report { by_share }, now)
    }
  }

  account.stamp(edit clock, account.floor.arrival(due), was_idle: false)
}

// What one client has been given, and the tags that follow from that.
import ./profile { Profile }
import ./turns { ShareClock, Turns }

// A request gets its tags when it reaches the front of its client's line.
pub data Tags { share: i128 }

pub type Account {
  pub readonly profile: Profile,
  // The tags of the client's oldest request, if it has one waiting.
  pub readonly front: Tags?,
  turns: Turns,
}

pub fn Account.new(profile: Profile) -> Account {
  Account { profile, front: none, turns: Turns.new(profile.share) }
}

// Tags the request that has reached the front.
pub fn Account.stamp(edit self, edit clock: ShareClock) {
  @front = Tags { share: clock.stamp(edit @turns) }
}

// Charges the client for the request at the front.
pub fn Account.serve(edit self, edit clock: ShareClock) {
  tags = @front.take() else panic("only a client with a request is served")
  clock.serve(edit @turns, tags.share)
}

// What one client has been given, and the tags that follow from that.
import ./floor { Arrival, Floor, FloorTurn }
import ./limiter { Limiter, Service, stays_under }
import ./profile { Ceiling, Count, Profile, Reason, Report }
import ./scales { Time, longest_floor_turn, parts_per_unit }
import ./share_clock { ShareClock, SharePosition }

// A request gets its tags when it reaches the front of its client's line.
pub data Tags {
  // Its turn under the floor, if its client has one.
  floor: FloorTurn?,
  // When it may be served at all. That's 0 if its client has no ceiling.
  ceiling: i128,
  // Its turn on the ShareClock.
  share: i128,
  // What its client will be charged for it.
  cost: Count,
  // What its client had used of its ceiling by then, for a request that takes over its turn.
  spent_everywhere: i128,
}

pub type Account {
  pub readonly profile: Profile,
  // The tags of the client's oldest request, if it has one waiting.
  pub readonly front: Tags?,
  pub readonly floor: Floor,
  limiter: Limiter?,
  position: SharePosition,
}
  claim @floor.rate() == @profile.floor and @limiter?.ceiling == @profile.ceiling
  claim if @front is some(tags) { (tags.floor is none) == (@profile.floor is none) }
  claim if @limiter is some(limiter) and @front is some(tags) {
    limiter.allows(tags.ceiling, tags.cost)
  }

  // A request has one turn of its floor. That starts once it's due and its client's last turn has
  // ended, or at the latest once it may go too.
  claim if @front is some(tags) and tags.floor is some(turn) and @profile.floor is some(rate) {
    turn.deadline == turn.start + tags.cost * 86_400_000_000 / rate.per_day
      and turn.deadline - turn.start < longest_floor_turn
      and 0 <= turn.due <= turn.start
      and @floor.is_between_turns(turn.start)
      and (turn.start <= max(turn.due, tags.ceiling) or not @floor.is_between_turns(turn.start - 1))
  }

  // However it has been called, the client has never been over its ceiling by more than its burst.
  claim if @profile.ceiling is some(ceiling) { stays_under(ceiling, @served()) }

// The requests that were served, if the client has a ceiling, since that was last changed.
pub spec fn Account.served(self) -> [Service] {
  if @limiter is some(limiter) { limiter.served } else { [] }
}

// Whether it has a request waiting, and is under its ceiling.
pub spec fn Account.may_go(self, now: Int) -> Bool { @front is some(tags) and tags.ceiling <= now }

pub spec fn Account.is_due(self, now: Int) -> Bool {
  @may_go(now) and @front?.floor is some(turn) and turn.due <= now
}

// Whether the request at the front was tagged for this arrival, and no later than its turn.
pub spec fn Account.is_tagged_for(self, arrival: Arrival, now: Int) -> Bool {
  @front?.floor is none or (arrival.earned <= @floor.spent() and @is_on_turn(now))
}

// Whether the request at the front is due by the floor's next turn.
pub spec fn Account.is_on_turn(self, now: Int) -> Bool {
  turn = @front?.floor else return true
  turn.due <= now or not @floor.allows(turn.due - 1)
}

// Whether its due request may go before the other's. Arrears never go before a turn that has
// started.
pub spec fn Account.may_go_before(self, other: Account, now: Int) -> Bool {
  own = @front?.floor else return false
  others = other.front?.floor else return true
  if others.start <= now { return own.start <= now and own.deadline <= others.deadline }
  own.start <= now or own.due <= others.due
}

pub spec fn Account.share_tag(self) -> i128 { @front?.share else 0 }

// Whether its floor has been charged for just this many more units than in `before`.
pub spec fn Account.floor_moved_by(self, before: Account, units: Int) -> Bool {
  if before.floor.rate() is none { return @floor.rate() is none }
  @floor.rate() is not none and @floor.spent() == before.floor.spent() + units * parts_per_unit
}

// Whether its floor has been charged for this many more units than in `before`, apart from any that
// would put it more than 2 seconds and 32 requests ahead, or that may be from before it was given.
pub spec fn Account.floor_moved_by_report(self, before: Account, units: Int, now: Int) -> Bool {
  if before.floor.rate() is none { return @floor.rate() is none }
  limit = before.floor.given(now + 2_000_000) + 32 * before.floor.last_cost * parts_per_unit
  room = if before.floor.skips_report { 0 } else { max(limit - before.floor.spent(), 0) }
  @floor.earns_like(before.floor)
    and not @floor.skips_report
    and @floor.spent() == before.floor.spent() + min(units * parts_per_unit, room)
}

// Whether it's as far ahead or behind as in `before`, under a floor or a ceiling that both have.
pub spec fn Account.is_level_with(self, before: Account, now: Int) -> Bool {
  keeps_floor = @floor.rate() is none
    or before.floor.rate() is none
    or (@floor.spent() == before.floor.spent() and @floor.given(now) == before.floor.given(now))
  keeps_floor
    and if @limiter is some(limiter) and before.limiter is some(earlier) {
      limiter.is_level_with(earlier, now)
    } else {
      true
    }
}

// Whether it has been charged nothing since `before`, and its turn by share is no later. Its floor
// may have given up the turns from before its oldest request arrived.
pub spec fn Account.is_uncharged_since(self, before: Account, oldest: Arrival?) -> Bool {
  spent = before.floor.spent()
  @profile == before.profile
    and identical(@limiter, before.limiter)
    and @floor.earns_like(before.floor)
    and (@profile.floor is none or @floor.spent() == max(spent, oldest?.earned else spent))
    and @position.next <= before.position.next
    and (@front is none or @share_tag() <= before.share_tag())
}

pub fn Account.new(profile: Profile) -> Account {
  Account {
    profile,
    front: none,
    floor: Floor.new(profile.floor),
    limiter: profile.ceiling.map(ceiling => Limiter.new(ceiling)),
    position: SharePosition.new(profile.share),
  }
}

pub fn Account.front_cost(self) -> Count { @front?.cost else 1 }

// Its floor in units a day, or 0 if it has no floor or nothing waiting.
pub fn Account.waiting_floor(self) -> Int {
  if @front is none { 0 } else { @profile.floor?.per_day else 0 }
}

// Tags the request that has reached the front. The server has been behind for `late_for`
// microseconds.
pub fn Account.stamp(
  edit self,
  edit clock: ShareClock,
  arrival: Arrival,
  cost: Count,
  was_idle: Bool,
  late_for: Int,
) {
  proved require not @profile.has_burst_below(cost)
  claim @front?.cost == cost

  // It's due as soon as it has arrived and the floor's turn has come.
  claim @front is some(tags) and (tags.floor is none) == (@profile.floor is none)
  claim if @front?.floor?.due is some(due) {
    @floor.spent() == max((old @floor).spent(), arrival.earned)
      and due >= arrival.time
      and @floor.allows(due)
      and (due == arrival.time or not @floor.allows(due - 1))
  }

  ceiling = @limiter?.tag(cost) else 0
  @front = Tags {
    floor: @floor.stamp(arrival, cost, ceiling, late_for),
    ceiling,
    share: clock.stamp(edit @position, cost, was_idle),
    cost,
    spent_everywhere: @limiter?.spent_everywhere() else 0,
  }
}

// Gives the turn of the request at the front, which is withdrawn, to the oldest one that's left.
pub fn Account.hand_over(edit self, clock: ShareClock, arrival: Arrival, cost: Count) {
  proved require not @profile.has_burst_below(cost)
  claim @front?.cost == cost and @is_uncharged_since(old self, arrival)

  // It's due when the withdrawn one was, or else as soon as it has arrived.
  claim if (old @front)?.floor?.due is some(was_due) {
    @front?.floor?.due is some(due)
      and due >= max(was_due, arrival.time)
      and @floor.given(due) >= arrival.earned
      and (due == was_due or due == arrival.time or @floor.given(due - 1) < arrival.earned)
  }

  tags = @front else panic("only a client with a request withdraws one")
  ceiling = @limiter?.tag_as_of(tags.spent_everywhere, cost) else 0
  floor = if tags.floor is some(turn) {
    @floor.hand_over(turn, arrival, cost, ceiling)
  } else {
    none
  }

  @front = Tags {
    ..tags,
    floor,
    ceiling,
    share: clock.hand_over(edit @position, tags.share, cost),
    cost,
  }
}

// Forgets the request at the front, which is withdrawn and has none behind it.
pub fn Account.give_up_turn(edit self, clock: ShareClock) {
  tags = @front.take() else panic("only a client with a request withdraws one")
  _ = clock.hand_over(edit @position, tags.share, cost: 0)
}

// Charges the client for the request at the front. The paper charges every request to the floor,
// and then refunds those that were served by share, which comes to the same. `on_time` is when a
// pull last found the server on time.
pub fn Account.serve(edit self, edit clock: ShareClock, reason: Reason, now: Time, on_time: Time) {
  proved require @may_go(now)
  claim @floor_moved_by(old self, Int(reason == :floor) * (old self).front_cost())
  claim @profile == old @profile and @front is none
  claim @floor.last_cost
    == if reason == :floor { (old self).front_cost() } else { old @floor.last_cost }

  // A turn that's taken lasts until its deadline, give or take the rounding to a microsecond.
  claim if reason == :floor and (old @front)?.floor is some(turn) and 0 < turn.start <= now {
    not @floor.is_between_turns(turn.deadline - 2)
  }

  claim if @profile.ceiling is not none {
    @served() == (old self).served() + [Service { time: now, cost: (old self).front_cost() }]
  }

  tags = @front.take() else panic("only a client with a request is served")
  if edit @limiter is some(limiter) { limiter.serve(now, tags.cost) }
  match reason {
    :floor => {
      @floor.charge(tags.cost)
      if tags.floor is some(turn) { @floor.take_turn(turn, tags.cost, now) }
      @floor.skip_held_turns(tags.ceiling, on_time)
    }
    :share => clock.serve(edit @position, tags.share, tags.cost)
  }

  @position.keep_phase()
}

// Charges the client for service elsewhere. A request at the front keeps its tags, so that a stream
// of reports can't put it off forever.
pub fn Account.report(edit self, edit clock: ShareClock, report: Report, now: Time) {
  claim @floor_moved_by_report(old self, report.by_floor, now) and @front == old @front

  @floor.report(report.by_floor, now)
  if edit @limiter is some(limiter) { limiter.report(report, now) }
  clock.report(edit @position, report.by_share)
}

// Any request at the front loses its tags, and has to be stamped again.
pub fn Account.set_profile(
  edit self,
  edit clock: ShareClock,
  profile: Profile,
  now: Time,
  on_time: Time,
) {
  claim @profile == profile and @front is none and @is_level_with(old self, now)
  claim if profile.ceiling == old @profile.ceiling { @served() == (old self).served() }

  if @front.take() is some(tags) { @floor.skip_held_turns(tags.ceiling, on_time) }
  @floor.set_rate(profile.floor, now)
  @limiter = profile.ceiling.map(ceiling => changed_limiter(@limiter, ceiling, now))
  clock.set_share(edit @position, profile.share)
  @profile = profile
}

fn changed_limiter(before: Limiter?, ceiling: Ceiling, now: Time) -> Limiter {
  var limiter = before else return Limiter.new(ceiling)
  limiter.set_ceiling(ceiling, now)
  limiter
}

// One client's waiting requests, oldest first.
import ./account { Account }
import ./floor { Arrival }
import ./profile { Count }
import ./scheduler { Scheduler }

pub type Line<Client: Owned, Request: Owned> {
  pub readonly client: Client,
  pub readonly waiting: Deque<Waiting<Request>>,
  pub readonly cost: Int = 0,
}
  claim @cost == @waiting.items().sum(each => each.cost)

pub data Waiting<Request: Owned> { request: Request, cost: Count, arrival: Arrival }

pub fn Line.new(take client: Client) -> Line<Client, Request> { Line { client, waiting: Deque() } }

pub fn Line.push(edit self, take waiting: Waiting<Request>) {
  @cost += waiting.cost
  @waiting.push_back(waiting)
}

pub fn Line.pop(edit self) -> Waiting<Request>? {
  front = try @waiting.pop_front()
  @cost -= front.cost
  front
}

// Has the scheduler tag the oldest request, if there is one.
pub fn Line.offer_front(self, edit scheduler: Scheduler, slot: Size, was_idle: Bool) {
  require slot < scheduler.accounts.size
  proved require if @waiting.first() is some(front) {
    not scheduler.accounts[slot].profile.has_burst_below(front.cost)
  }

  if @waiting.first() is some(front) { scheduler.offer(slot, front.arrival, front.cost, was_idle) }
}

// Takes out the requests that pass the test. Returns them, and whether the oldest was one of them.
pub fn Line.withdraw(edit self, is_unwanted: fn(Request) -> Bool) -> (List<Request>, Bool) {
  spec before = (old @waiting).items()

  claim @client == old @client
  claim identical(@waiting.items(), before.filter(waiting => not is_unwanted(waiting.request)))
  claim identical(
    result.0,
    before.map(waiting => waiting.request).filter(request => is_unwanted(request)),
  )
  claim identical(
    @waiting.items().map(waiting => waiting.request),
    before.map(waiting => waiting.request).filter(request => not is_unwanted(request)),
  )

  claim result.1 == (before.size > 0 and is_unwanted(before[0].request))

  // These two look redundant, but they have to stay, with the last four invariants that prove them.
  // A claim can't call a test that edits a local, so an importer that passes one gets none of the
  // four above. `withdraw_oldest` in laws/queue_calls.stet stands in for that importer.
  claim result.0.size + @waiting.size == before.size and are_among(@waiting.items(), before)
  claim if before.size == 0 {
    not result.1
  } else {
    result.1 or (@waiting.size > 0 and identical(@waiting[0], before[0]))
  }

  var withdrawn = List<Request>(), lost_front = false

  // The line goes round once, so that what's kept ends up in the same order.
  for at in 0..@waiting.size {
    invariant identical(
      @waiting.items(),
      before[at..] + before[..at].filter(waiting => not is_unwanted(waiting.request)),
    )
    invariant identical(
      withdrawn,
      before[..at].map(waiting => waiting.request).filter(request => is_unwanted(request)),
    )
    invariant identical(
      before[..at]
        .filter(waiting => not is_unwanted(waiting.request))
        .map(waiting => waiting.request),
      before[..at].map(waiting => waiting.request).filter(request => not is_unwanted(request)),
    )
    invariant lost_front == (at > 0 and is_unwanted(before[0].request))
    invariant withdrawn.size + @waiting.size == before.size and withdrawn.size <= at
    invariant every i in at..before.size { identical(@waiting.items()[i - at], before[i]) }
    invariant are_among(@waiting.items(), before)
    invariant if at == 0 {
      not lost_front
    } else {
      lost_front
        or (withdrawn.size < at and identical(@waiting.items()[before.size - at], before[0]))
    }

    waiting = @pop() else panic("each request is looked at once")
    if is_unwanted(waiting.request) {
      withdrawn.push(take waiting.request)
      if at == 0 { lost_front = true }
    } else {
      @push(waiting)
    }
  }

  (withdrawn, lost_front)
}

spec fn are_among<Request: Owned>(kept: [Waiting<Request>], all: [Waiting<Request>]) -> Bool {
  every each in kept {
    any other in all { identical(each, other) }
  }
}

pub spec fn Line.fits(self, account: Account, now: Int) -> Bool {
  waiting = @waiting.items()
  (waiting.size == 0 or account.is_tagged_for(waiting[0].arrival, now))
    and every each in waiting { account.floor.has_seen(each.arrival, now) }
}

pub spec fn Line.is_affordable(self, account: Account) -> Bool {
  waiting = @waiting.items()
  (waiting.size == 0 or account.front_cost() == waiting[0].cost)
    and every each in waiting { not account.profile.has_burst_below(each.cost) }
}

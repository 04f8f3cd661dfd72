// A request queue that gives each client a guaranteed rate (its floor), a maximum rate (its
// ceiling) and a weighted share of what is left, by the mClock method.

pub module

import ./core/profile as terms
import ./core/scheduler { Scheduler }

// A whole number from 1 to 2^32 - 1. Check a number from outside with `Count.of(n)`.
pub type Count = terms.Count

// What a client is entitled to.
pub type Profile = terms.Profile

pub type Problem = unknown_client

Problem is Shown {
  fn text(self) -> Text {
    match self {
      :unknown_client => "the queue has no such client"
    }
  }
}

pub data Served<Client: Owned, Request: Owned> { client: Client, request: Request }

pub type Next<Client: Owned, Request: Owned> = serve(Served<Client, Request>) | empty

// `Client` is whatever names a client, such as a Text or an Int.
pub type Queue<Client: Key + Copy + Owned, Request: Owned> {
  slots: Map<Client, Size>,
  // Each client's line is at its slot, as is its account in the scheduler.
  lines: List<Line<Client, Request>>,
  scheduler: Scheduler,
  // The number of requests that are waiting.
  pub readonly size: Size,
}

type Line<Client: Owned, Request: Owned> { client: Client, waiting: Deque<Request> }

pub fn Queue.new() -> Queue<Client, Request> {
  Queue { slots: Map(), lines: [], scheduler: Scheduler.new(), size: 0 }
}

// Adds a client.
pub fn Queue.set_client(edit self, take client: Client, profile: Profile) {
  require not @slots.has(client)

  @slots[client] = @lines.size
  @lines.push(Line { client, waiting: Deque() })
  @scheduler.add(profile)
}

// Adds a request at the back of its client's line.
pub fn Queue.push(edit self, client: Client, take request: Request) fails Problem {
  slot = @slots.get(client) else fail :unknown_client
  @lines[slot].waiting.push_back(request)
  @size += 1
  if @lines[slot].waiting.size == 1 { @scheduler.offer(slot) }
}

// Removes and returns the request that should be served now. Call it when the server has room.
pub fn Queue.pull(edit self) -> Next<Client, Request> {
  match @scheduler.decide() {
    :serve(slot) => {
      edit line = @lines[slot]
      request = line.waiting.pop_front() else panic("only a client with a request is chosen")
      @size -= 1
      if not line.waiting.is_empty() { @scheduler.offer(slot) }
      :serve(Served { client: line.client, request })
    }
    :empty => :empty
  }
}

// A queue on a simulated server. Clients are numbered from 0, and so are each one's requests.
import mclock { Ceiling, Count, Profile, Queue, Rate, Report, Served }

// A client with this share leaves next to nothing for one with a share of 1.
pub const greedy = Profile { share: 1_000_000 }

pub fn at_most(per_second: Count, burst: Count) -> Ceiling {
  Ceiling { rate: Rate.per_second(per_second), burst }
}

pub data Rig { queue: Queue<Int, Int>, sent: List<Int>, now: MonotonicTime }

pub fn Rig.new(profiles: [Profile]) -> Rig { Rig.starting_at(Clock.monotonic(), profiles) }

pub fn Rig.starting_at(now: MonotonicTime, profiles: [Profile]) -> Rig {
  var queue = Queue<Int, Int>.new()
  for client, profile in profiles { queue.set_client(client, profile, now) }
  Rig { queue, sent: List.filled(profiles.size, 0), now }
}

// Starts with more requests from each client than a test will serve.
pub fn Rig.busy(profiles: [Profile]) -> Rig { Rig.keeping(5_000, profiles) }

// Starts with `depth` requests from each client.
pub fn Rig.keeping(depth: Int, profiles: [Profile]) -> Rig {
  var rig = Rig.new(profiles)
  for client in 0..profiles.size { rig.send(client, depth) }
  rig
}

// Adds a client, and returns its number.
pub fn Rig.add(edit self, profile: Profile) -> Int {
  @change(@sent.size, profile)
  @sent.push(0)
  @sent.size - 1
}

pub fn Rig.change(edit self, client: Int, profile: Profile) {
  @queue.set_client(client, profile, @now)
}

pub fn Rig.report(edit self, client: Int, report: Report) { @queue.report(client, report, @now) }

pub fn Rig.send(edit self, client: Int, count: Int, cost: Count = 1) {
  for _ in 0..count {
    @queue.push(client, @sent[client], @now, cost)
    @sent[client] += 1
  }
}

pub fn Rig.withdraw(edit self, client: Int, is_unwanted: fn(Int) -> Bool) -> List<Int> {
  @queue.withdraw(client, is_unwanted, @now)
}

pub fn Rig.pull(edit self) -> Served<Int, Int>? {
  if @queue.pull(@now) is :serve(served) { served } else { none }
}

// Pulls `count` times, with `pause` after each, and returns how many units each client got.
pub fn Rig.serve(edit self, count: Int, pause: Duration = 1ms) -> List<Int> {
  var got = List.filled(@sent.size, 0)
  for _ in 0..count {
    if @pull() is some(served) { got[served.client] += served.cost }
    @now += pause
  }

  got
}

// The same, but a client sends another request of the same cost each time that it's served, and so
// keeps the same number waiting.
pub fn Rig.serve_and_resend(edit self, count: Int, pause: Duration = 1ms) -> List<Int> {
  var got = List.filled(@sent.size, 0)
  for _ in 0..count {
    if @pull() is some(served) {
      got[served.client] += served.cost
      @send(served.client, 1, served.cost)
    }

    @now += pause
  }

  got
}

// Returns how many of a client's requests would be served by floor now. It pulls from a copy.
pub fn Rig.due(self, client: Int) -> Int {
  var rig = copy self, count = 0
  while rig.pull() is some(served) and served.reason == :floor {
    count += Int(served.client == client)
  }

  count
}

// For `time`, the server takes a millisecond for each unit, and pulls when it's free or a wait
// ends. Straight after each request is served, its client sends another, whose cost is `cost_of`
// the client and that request's number. Returns how many units each client got.
pub fn Rig.work(edit self, time: Duration, cost_of: fn(Int, Int) -> Count) -> List<Int> {
  end = @now + time
  var got = List.filled(@sent.size, 0)
  while @now < end {
    match @queue.pull(@now) {
      :serve(served) => {
        got[served.client] += served.cost
        @send(served.client, 1, cost_of(served.client, @sent[served.client]))
        @now += served.cost * 1ms
      }
      :wait(delay) => @now += delay
      :empty => @now = end
    }
  }

  got
}

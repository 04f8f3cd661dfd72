// Checks every answer of the queue against the whole history of what each client has been given.
// It leaves the choice among shares to division.tests. Times are in microseconds.
import mclock { Ceiling, Count, Next, Profile, Queue, Rate, Reason, Report }

const second = 1_000_000

type Name = ann | bo | cy
type Few = Int where 0 <= it <= 7
type Some = Int where 1 <= it <= 4
type Pause = Int where -second <= it <= 2 * second

// Rates are in requests a second, and 0 is none.
data Terms { floor: Few, ceiling: Few, burst: Some, share: Some }

type Step =
  | join(Name, Terms)
  | leave(Name)
  | set_share(Name, Some)
  | push(Name, Some)
  | report(Name, Few, Few)
  | pull(Some)
  | pause(Pause)

fn Terms.profile(self) -> Profile {
  Profile {
    floor: Count.of(@floor).map(count => Rate.per_second(count)),
    ceiling: Count.of(@ceiling)
      .map(count => Ceiling { rate: Rate.per_second(count), burst: @burst }),
    share: @share,
  }
}

// How many requests a client has had from some time on.
data Stretch { start: Int, count: Int }

data Client {
  terms: Terms,
  // Each waiting request's number and arrival.
  line: List<(Int, Int)> = [],
  // One for each request served here, counting service here.
  local: List<Stretch> = [],
  // One for each report, counting service everywhere.
  global: List<Stretch> = [],
  // One for each request that has reached the front, from its arrival, counting service by floor.
  floored: List<Stretch> = [],
  // When the front request may go, and when it's due.
  allowed: Int = 0,
  due: Int? = none,
}

fn count_in(edit stretches: List<Stretch>, count: Int) {
  for edit stretch in stretches { stretch.count += count }
}

// The first time at which no stretch has more than `excess` beyond what the rate gives.
fn caught_up(stretches: [Stretch], rate: Int, excess: Int) -> Int {
  stretches.map(each => each.start + ((each.count - excess) * second).ceil_div(rate)).max() else 0
}

fn Client.tag_front(edit self) {
  (_, arrival) = @line.first() else return
  @floored.push(Stretch { start: arrival, count: 0 })
  if @terms.floor > 0 { @due = caught_up(@floored, @terms.floor, 0) }
  if @terms.ceiling > 0 {
    @allowed = caught_up(@local + @global, @terms.ceiling, @terms.burst - 1)
  }
}

fn Client.serve(edit self, reason: Reason, now: Int) {
  _ = @line.remove(0)
  @local.push(Stretch { start: now, count: 0 })
  count_in(edit @local, 1)
  count_in(edit @global, 1)
  if reason == :floor { count_in(edit @floored, 1) }
  @tag_front()
}

// `given` is the time that the call was given, and `now` is the latest that any call was.
fn check_pull(edit clients: Map<Name, Client>, next: Next<Name, Int>, given: Int, now: Int) {
  waiting = clients.values().filter(client => not client.line.is_empty())
  free = waiting.filter(client => client.allowed <= now)
  most_overdue = free.filter_map(client => client.due).filter(due => due <= now).min()
  match next {
    :empty => expect waiting.is_empty()
    :wait(delay) => {
      expect free.is_empty()
      expect given + delay.micros() == waiting.map(client => client.allowed).min()
    }
    :serve(served) => {
      edit client = clients.get(served.client) else panic("a stranger was served")
      expect served.request == client.line[0].0 and client.allowed <= now
      expect (served.reason == :share) == (most_overdue is none)
      if served.reason == :floor { expect client.due == most_overdue }
      client.serve(served.reason, now)
    }
  }
}

test "the queue keeps its rules at every step" (first: [Terms; 3], steps: List<Step>) {
  origin = Clock.monotonic()
  var queue = Queue<Name, Int>.new(), clients = Map<Name, Client>(), sent = 0

  // It starts late, so that 0 is before any time that a call is given.
  var given = 1_000_000 * second, now = 0
  for step in Name.all.map(name => Step.join(name, first[Int(name)])) + steps + steps + steps {
    time = origin + given * 1us
    match step {
      :join(name, terms) => if not clients.has(name) {
        if 0 < terms.ceiling < terms.floor {
          expect queue.set_client(name, terms.profile(), time) fails :floor_above_ceiling
          continue
        }

        now = max(now, given)
        queue.set_client(name, terms.profile(), time)
        clients[name] = Client { terms }
      }
      :leave(name) => if clients.swap_remove(name) is some(client) {
        expect queue.remove_client(name) == client.line.map(entry => entry.0)
      }
      :set_share(name, share) => if edit clients.get(name) is some(client) {
        now = max(now, given)
        if share != client.terms.share { client.tag_front() }
        client.terms.share = share
        queue.set_client(name, client.terms.profile(), time)
      }
      :push(name, count) => if edit clients.get(name) is some(client) {
        now = max(now, given)
        for _ in 0..count {
          sent += 1
          queue.push(name, sent, time)
          client.line.push((sent, now))
          if client.line.size == 1 { client.tag_front() }
        }
      }
      :report(name, by_floor, by_share) => if edit clients.get(name) is some(client) {
        now = max(now, given)
        queue.report(name, Report { by_floor: u32(by_floor), by_share: u32(by_share) }, time)
        count_in(edit client.floored, by_floor)
        count_in(edit client.global, by_floor + by_share)
        client.global.push(Stretch { start: now, count: 0 })
      }
      :pull(count) => {
        now = max(now, given)
        for _ in 0..count { check_pull(edit clients, queue.pull(time), given, now) }
      }
      :pause(micros) => given += micros
    }

    expect queue.size == clients.values().sum(client => client.line.size)
    for name in Name.all { expect queue.waiting(name) == clients.get(name)?.line.size }
  }
}

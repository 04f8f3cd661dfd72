// Checks every answer of the queue against the whole history of what each client has been given.
// Times are in microseconds.
import mclock { Ceiling, Count, Next, Profile, Queue, Rate, Reason, Report }

const second = 1_000_000

type Name = ann | bo | cy
type Few = Int where 0 <= it <= 7
type Some = Int where 1 <= it <= 4
type Pause = Int where -second <= it <= 2 * second

// Rates are in units a second, and 0 is none.
data Terms { floor: Few, ceiling: Few, burst: Some, share: Some }

const plain = Terms { floor: 0, ceiling: 0, burst: 1, share: 1 }

type Change = all(Terms) | floor(Few) | ceiling(Few) | burst(Some) | share(Some)

// Which requests to withdraw, by their places in the line. The pattern repeats.
type Choice = oldest(Few) | pattern([Bool; 4])

fn Choice.takes(self, at: Int) -> Bool {
  match self {
    :oldest(count) => at < count
    :pattern(takes) => takes[at % 4]
  }
}

type Step =
  | set(Name, Change)
  | leave(Name)
  // How many requests, and what each costs.
  | push(Name, Some, Some)
  | report(Name, Few, Few)
  | withdraw(Name, Choice)
  | pull(Some)
  | pause(Pause)

fn Terms.profile(self) -> Profile {
  Profile {
    floor: Count.of(@floor).map(count => Rate.per_second(count)),
    ceiling: Count.of(@ceiling)
      .map(count => Ceiling { rate: Rate.per_second(count), burst: @burst }),
    share: @share,
  }
}

fn Terms.refuses(self, cost: Int) -> Bool { @ceiling > 0 and cost > @burst }

fn Terms.after(self, change: Change) -> Terms {
  match change {
    :all(terms) => terms
    :floor(floor) => Terms { ..self, floor }
    :ceiling(ceiling) => Terms { ..self, ceiling }
    :burst(burst) => Terms { ..self, burst }
    :share(share) => Terms { ..self, share }
  }
}

// How many units a client has had from some time on, beyond any burst that it was allowed then,
// and how many millionths of them it isn't charged for.
data Stretch { start: Int, count: Int, forgiven: Int = 0 }

fn count_in(edit stretches: List<Stretch>, count: Int) {
  for edit stretch in stretches { stretch.count += count }
}

// A rate that a floor or a ceiling was given, and when.
data Setting { time: Int, rate: Int }

// How many millionths of a unit the settings have given from `start` to `now`.
fn given_since(settings: [Setting], start: Int, now: Int) -> Int {
  var given = 0
  for at, setting in settings {
    end = settings.get(at + 1)?.time else now
    given += setting.rate * max(end - max(setting.time, start), 0)
  }

  given
}

// The most millionths by which any stretch has had more than it has been given.
fn ahead_by(stretches: [Stretch], settings: [Setting], now: Int) -> Int? {
  stretches
    .map(each => each.count * second - each.forgiven - given_since(settings, each.start, now))
    .max()
}

// The time at which no stretch has more than it has been given, going by the latest rate.
fn caught_up(stretches: [Stretch], settings: [Setting], now: Int) -> Int {
  ahead = ahead_by(stretches, settings, now) else return 0
  now + ahead.ceil_div(settings[settings.size - 1].rate)
}

// How far a unit that's served by share moves its client on. It's on the queue's own scale,
// since the least rounding can decide whether a client is just before its phase or just past it.
fn stride(share: Int) -> i128 { 720_720_000_000_000 / share }

// The contest for shares, which starts again at each lull.
data Race {
  number: Int,
  entrants: Int = 0,
  // The furthest place from which a request has been served.
  lead: i128 = 0,
  // The lead at each time that a client was moved up.
  moves: List<i128> = [],
  // The share with which each client entered it, and each one that a client has changed to since.
  shares: List<Int> = [],
}

// How far behind the lead a waiting client may be: one turn of its own, or of the largest other
// share if that's longer, at the cost of its front request.
fn Race.allowance(self, share: Int, cost: Int) -> i128 {
  var others = copy @shares
  _ = others.remove(others.find(share) else panic("a waiting client has entered the race"))
  cost * stride(min(share, others.max() else 1))
}

data Turn { race: Int, place: i128 }

fn Turn.is_no_later(self, other: Turn) -> Bool {
  @race < other.race or (@race == other.race and @place <= other.place)
}

data Request { number: Int, cost: Int, arrival: Int }

// What a client had been given when a request reached the front, and for how long the server had
// been behind.
data Standing { floored: List<Stretch> = [], capped: List<Stretch> = [], late_for: Int = 0 }

data Pulls {
  // When the last one was, whether it served anything, and when one last found the server on time.
  last: Int = 0,
  has_served: Bool = false,
  on_time: Int = 0,
  // Since one last found no turn that had started: the units that were served, and how many
  // millionths the waiting clients' floors gave in the time after those that served something.
  served: Int = 0,
  floors_gave: Int = 0,
}

data Client {
  terms: Terms,
  floors: List<Setting>,
  ceilings: List<Setting>,
  line: List<Request> = [],
  // One for each request served here, counting service here.
  local: List<Stretch> = [],
  // One for each report, counting service everywhere.
  global: List<Stretch> = [],
  // One for each request that has reached the front, from its arrival, counting service by floor.
  floored: List<Stretch> = [],
  // The cost of its last request that was served by floor.
  last_by_floor: Int = 0,
  // It has been given a floor, where it had none, and hasn't reported since.
  has_new_floor: Bool = false,
  // How many millionths of a unit its floors will have given when its last turn ends.
  turns_end: Int = 0,
  // Its place in the last race in which it had a request tagged.
  place: i128 = 0,
  // How many entered that race before it, and whether its next turn is out of phase.
  entered_after: Int = 0,
  is_out_of_phase: Bool = false,
  // The costliest request that it has had tagged since it was last put in phase.
  costliest: Int = 0,
  // How far its phase has put it off since it was last served or moved up, and for what `costliest`
  // it would have been put off without that.
  delay: i128 = 0,
  costliest_served: Int = 0,
  // The race's lead after that turn, if it has had one in this race.
  last_lead: i128? = none,
  standing: Standing = Standing {},
  // When the front request may go, when it's due, when its turn under the floor starts and ends,
  // and its turn by share.
  allowed: Int = 0,
  due: Int? = none,
  start: Int = 0,
  deadline: Int = 0,
  turn: Turn = Turn { race: -1, place: 0 },
}

fn Client.new(terms: Terms, now: Int) -> Client {
  Client {
    terms,
    floors: [Setting { time: now, rate: terms.floor }],
    ceilings: [Setting { time: now, rate: terms.ceiling }],
  }
}

// Works out when the front request may go, when it's due and its deadline, from `standing`.
fn Client.time_front(edit self, now: Int) {
  Request { cost, arrival, .. } = @line[0]
  @floored.push(Stretch { start: arrival, count: 0 })
  floored = @standing.floored + [Stretch { start: arrival, count: 0 }]
  @due = if @terms.floor > 0 { max(caught_up(floored, @floors, now), arrival) } else { none }

  // Its ceiling has to allow all of its units, and not just the first.
  var capped = copy @standing.capped
  count_in(edit capped, cost - 1)
  @allowed = if @terms.ceiling > 0 { caught_up(capped, @ceilings, now) } else { 0 }
  if @due is some(due) {
    period = cost * second / @terms.floor
    @start = max(due, now + (@turns_end - given_since(@floors, 0, now)).ceil_div(@terms.floor))
    if @standing.late_for <= period { @start = max(@start, @allowed) }
    @deadline = @start + period
  }
}

// Its next turn under the floor starts no sooner than the microsecond before `time`.
fn Client.skip_turns(edit self, time: Int, now: Int) {
  @turns_end = max(@turns_end, given_since(@floors, 0, now) - @terms.floor * (now - time + 1))
}

// It loses the turns that its ceiling kept it from, up to when the server was last on time.
fn Client.skip_held_turns(edit self, pulls: Pulls, now: Int) {
  @skip_turns(min(@allowed, pulls.on_time), now)
}

fn Client.tag_front(edit self, edit race: Race, pulls: Pulls, now: Int, was_idle: Bool = false) {
  cost = @line.first()?.cost else return
  late_for = pulls.last - pulls.on_time
  @standing = Standing { floored: @floored, capped: @local + @global, late_for }
  @time_front(now)

  is_new = @turn.race != race.number
  if is_new {
    @entered_after = race.entrants
    @last_lead = none
    race.entrants += 1
    race.shares.push(@terms.share)
  }

  missed_turns = was_idle and @last_lead != race.lead
  least = race.lead - if is_new or missed_turns { 0 } else { race.allowance(@terms.share, cost) }
  var undelayed = @place - @delay
  if is_new or @place < least {
    @place = least
    undelayed = least
    @costliest_served = 0
    @is_out_of_phase = race.moves.count(lead => lead == race.lead) < 4
    if not @is_out_of_phase { @put_in_phase(cost) }
    race.moves.push(race.lead)
  }

  if not @is_out_of_phase { @stretch_phase(cost) }
  @delay = @place - undelayed
  @turn = Turn { race: race.number, place: @place }
}

fn Client.set_terms(edit self, terms: Terms, edit race: Race, pulls: Pulls, now: Int) {
  if terms.profile() == @terms.profile() { return }

  // A new floor isn't owed for the past, and a new ceiling starts with its whole burst.
  if @terms.floor == 0 {
    @floored = [Stretch { start: now, count: 0 }]
    @turns_end = given_since(@floors, 0, now)
    @has_new_floor = true
  } else if not @line.is_empty() {
    @skip_held_turns(pulls, now)
  }

  if @terms.ceiling == 0 {
    @local = []
    @global = []
  }

  if @place > race.lead {
    @place = race.lead + (@place - race.lead) * @terms.share / terms.share
  }

  @delay = (@delay * @terms.share + terms.share - 1) / terms.share
  if terms.share != @terms.share and @turn.race == race.number { race.shares.push(terms.share) }
  @terms = terms
  @floors.push(Setting { time: now, rate: terms.floor })
  @ceilings.push(Setting { time: now, rate: terms.ceiling })
  @tag_front(edit race, pulls, now)
}

fn Client.report(edit self, by_floor: Int, by_share: Int, now: Int) {
  // It may be put 2 seconds of its floor and 32 requests ahead, unless it's further already.
  most =
    max((2 * @terms.floor + 32 * @last_by_floor) * second, ahead_by(@floored, @floors, now) else 0)
  if not @has_new_floor { count_in(edit @floored, by_floor) }
  @has_new_floor = false
  excess = max((ahead_by(@floored, @floors, now) else 0) - most, 0)
  for edit stretch in @floored { stretch.forgiven += excess }

  count_in(edit @global, by_floor + by_share)
  @global.push(Stretch { start: now, count: 1 - @terms.burst })
  @place += by_share * stride(@terms.share)
}

// The oldest that's left is timed as if it had reached the front when the oldest of all did.
fn Client.withdraw(edit self, numbers: [Int], race: Race, now: Int) {
  front = @line.first()?.number else return
  @line.retain(request => not numbers.has(request.number))
  if not numbers.has(front) { return }
  if not @line.is_empty() { @time_front(now) }
  if @turn.race == race.number { @shorten_delay(@line.first()?.cost else 0, race.lead) }
}

// The delay shrinks in proportion to the units that it's for, but doesn't take the turn back past
// the lead.
fn Client.shorten_delay(edit self, cost: Int, lead: i128) {
  had = @costliest - @costliest_served
  needed = max(cost - @costliest_served, 0)
  if @delay == 0 or needed >= had { return }
  left = max(@delay * needed / had, @delay - max(@turn.place - lead, 0))
  @costliest = @costliest_served + max(needed, Int((left * had + @delay - 1) / @delay))
  @place -= @delay - left
  @turn.place -= @delay - left
  @delay = left
}

// After the first two, each entrant's phase is 0.618 of a turn on from that of the one before.
fn Client.phase_in(self, units: Int) -> i128 {
  phase = max(@entered_after - 1, 0) * 2_654_435_769 % (1 << 32)
  units * (stride(@terms.share) * phase / (1 << 32))
}

fn Client.put_in_phase(edit self, cost: Int) {
  turn = cost * stride(@terms.share)
  first = @phase_in(cost)
  @place = first + (@place - first + turn - 1) / turn * turn
  @costliest = cost
}

fn Client.stretch_phase(edit self, cost: Int) {
  @place += @phase_in(max(cost - @costliest, 0))
  @costliest = max(@costliest, cost)
}

fn Client.serve(edit self, reason: Reason, edit race: Race, pulls: Pulls, now: Int) {
  cost = @line.remove(0).cost
  @local.push(Stretch { start: now, count: 1 - @terms.burst })
  count_in(edit @local, cost)
  count_in(edit @global, cost)
  match reason {
    :floor => {
      count_in(edit @floored, cost)
      @last_by_floor = cost
      if @start <= now {
        @skip_turns(@start, now)
        @turns_end += cost * second
      }

      @skip_held_turns(pulls, now)
    }
    :share => {
      @place += cost * stride(@terms.share)
      if @is_out_of_phase { @put_in_phase(cost) }
      @is_out_of_phase = false
      @stretch_phase(cost)
      if @turn.race == race.number {
        race.lead = max(race.lead, @turn.place)
        @last_lead = race.lead
      }
    }
  }

  @delay = 0
  @costliest_served = @costliest
  @tag_front(edit race, pulls, now)
}

// `given` is the time that the call was given, and `now` is the latest that any call was.
fn check_pull(
  edit clients: Map<Name, Client>,
  edit race: Race,
  edit pulls: Pulls,
  next: Next<Name, Int>,
  given: Int,
  now: Int,
) {
  waiting = clients.values().filter(client => not client.line.is_empty())
  free = waiting.filter(client => client.allowed <= now)
  due = free.filter(client => client.due is some(time) and time <= now)
  in_turn = due.filter(client => client.start <= now)
  pulls.last = now
  pulls.has_served = next is :serve(_)
  if in_turn.is_empty() { pulls = Pulls { ..pulls, served: 0, floors_gave: 0 } }
  if in_turn.all(client => client.deadline >= now) and pulls.served * second >= pulls.floors_gave {
    pulls.on_time = now
  }

  match next {
    :empty => expect waiting.is_empty()
    :wait(delay) => {
      expect free.is_empty()
      expect given + delay.micros() == waiting.map(client => client.allowed).min()
    }
    :serve(served) => {
      edit client = clients.get(served.client) else panic("a stranger was served")
      expect served.request == client.line[0].number and served.cost == client.line[0].cost
      expect client.allowed <= now
      expect (served.reason == :share) == due.is_empty()
      match served.reason {
        :floor => {
          expect client.due is some(time) and time <= now
          if in_turn.is_empty() {
            expect due.all(other => (client.due else 0) <= (other.due else 0))
          } else {
            expect client.start <= now and in_turn.all(other => client.deadline <= other.deadline)
          }
        }
        :share => expect free.all(other => client.turn.is_no_later(other.turn))
      }

      pulls.served += served.cost
      client.serve(served.reason, edit race, pulls, now)
    }
  }

  if next is not :serve(_) or clients.all((_, client) => client.line.is_empty()) {
    race = Race { number: race.number + 1 }
  }
}

fn check_run(first: [Terms], steps: [Step]) {
  origin = Clock.monotonic()
  var queue = Queue<Name, Int>.new(), clients = Map<Name, Client>(), sent = 0
  var race = Race { number: 0 }, pulls = Pulls {}

  // It starts late, so that 0 is before any time that a call is given.
  var given = 1_000_000 * second, now = 0
  for step in Name.all.map(name => Step.set(name, :all(first[Int(name)]))) + steps {
    time = origin + given * 1us
    floors = clients.values().sum(client => Int(not client.line.is_empty()) * client.terms.floor)
    before = now
    if step is :pull(_) { now = max(now, given) }
    if pulls.has_served { pulls.floors_gave += floors * (now - before) }
    match step {
      :set(name, change) => {
        terms = (clients.get(name)?.terms else plain).after(change)
        if 0 < terms.ceiling < terms.floor {
          expect queue.set_client(name, terms.profile(), time) fails :floor_above_ceiling
          continue
        }

        if clients.get(name) is some(client) and client.line.any(each => terms.refuses(each.cost)) {
          expect queue.set_client(name, terms.profile(), time) fails :cost_above_burst
          continue
        }

        now = max(now, given)
        queue.set_client(name, terms.profile(), time)
        clients.get_or_insert(name, Client.new(terms, now)).set_terms(terms, edit race, pulls, now)
      }
      :leave(name) => if clients.swap_remove(name) is some(client) {
        expect queue.remove_client(name) == client.line.map(request => request.number)
      }
      :push(name, count, cost) => if edit clients.get(name) is some(client) {
        if client.terms.refuses(cost) {
          expect queue.push(name, 0, time, cost) fails :cost_above_burst
          continue
        }

        now = max(now, given)
        for _ in 0..count {
          sent += 1
          queue.push(name, sent, time, cost)
          client.line.push(Request { number: sent, cost, arrival: now })
          if client.line.size == 1 { client.tag_front(edit race, pulls, now, was_idle: true) }
        }
      }
      :report(name, by_floor, by_share) => if edit clients.get(name) is some(client) {
        now = max(now, given)
        queue.report(name, Report { by_floor, by_share }, time)
        client.report(by_floor, by_share, now)
      }
      :withdraw(name, choice) => {
        edit client = clients.get(name) else {
          expect queue.withdraw(name, _ => true, time) fails :unknown_client
          continue
        }

        now = max(now, given)
        var numbers = List<Int>()
        for at, request in client.line {
          if choice.takes(at) { numbers.push(request.number) }
        }

        expect queue.withdraw(name, number => numbers.has(number), time) == numbers
        client.withdraw(numbers, race, now)
      }
      :pull(count) => for _ in 0..count {
        check_pull(edit clients, edit race, edit pulls, queue.pull(time), given, now)
      }
      :pause(micros) => given += micros
    }

    if pulls.has_served and step is not :pull(_) { pulls.floors_gave += floors * (now - before) }
    expect queue.size == clients.values().sum(client => client.line.size)
    for name in Name.all {
      expect queue.waiting(name) == clients.get(name)?.line.size
      expect queue.waiting_cost(name) == clients.get(name)?.line.sum(request => request.cost)
      expect queue.profile(name) == clients.get(name)?.terms.profile()
    }
  }
}

fn Step.without_cost(self) -> Step {
  if self is :push(name, count, _) { :push(name, count, 1) } else { self }
}

// Costs can get pushes refused, and withdrawals keep lines short, so each run is also made without
// each of them.
fn check_each_way(first: [Terms], steps: [Step]) {
  check_run(first, steps)
  check_run(first, steps.map(step => step.without_cost()))
  check_run(first, steps.filter(step => step is not :withdraw(_, _)))
}

test "the queue keeps its rules at every step" (first: [Terms; 3], steps: List<Step>) {
  check_each_way(first, steps + steps + steps)
}

// Floors, and long waits under a ceiling, leave little to be chosen by share in the runs above.
fn Step.without_floors(self) -> Step {
  match self {
    :set(name, :all(terms)) => :set(name, :all(Terms { ..terms, floor: 0 }))
    :set(name, :floor(number)) => :set(name, :share(1 + number % 4))
    :leave(_) => :pull(4)
    :pause(_) => :pause(second / 2)
    else => self
  }
}

test "the queue keeps its rules over a long run by share" (steps: [Step; 150]) {
  check_each_way([plain; 3], steps.map(step => step.without_floors()))
}

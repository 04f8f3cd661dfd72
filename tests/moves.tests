// A client that moves from the server "east" to "west". Each pulls once a millisecond.
import mclock { Count, Profile, Rate, Reason, Tracker }
import ./helpers/rig { Rig, at_most, greedy }

const a = 0
const b = 1

// A server, and the client A's count of what all servers have given it.
data Move { west: Rig, tracker: Tracker<Text> }

// A reports to west, and then spends an hour at east, which serves it 100 requests a second.
fn after_an_hour_at_east(profile: Profile, reason: Reason, cost: Count) -> Move {
  var move = Move { west: Rig.new([profile, greedy]), tracker: Tracker.new() }
  move.report()
  for _ in 0..360_000 { move.tracker.record("east", reason, cost) }
  move.west.now += 1h
  move
}

fn Move.report(edit self) { @west.report(a, @tracker.report_for("west")) }

fn Move.send(edit self, cost: Count) {
  @report()
  @west.send(a, 1, cost)
}

// A and B each keep two waiting at west. Returns how many of A's it serves by floor in `time`.
fn Move.by_floor_in(edit self, time: Duration, cost: Count) -> Int {
  var count = 0
  for _ in 0..time.ms() {
    while (@west.queue.waiting(a) else 0) < 2 { @send(cost) }
    while (@west.queue.waiting(b) else 0) < 2 { @west.send(b, 1, cost) }
    if @west.pull() is some(served) and served.client == a {
      @tracker.record("west", served.reason, served.cost)
      count += Int(served.reason == :floor)
    }

    @west.now += 1ms
  }

  count
}

test "a client keeps its ceiling after a move, in kilobytes or in bytes" {
  megabyte = each(1_000, 1_000_000)
  profile = Profile { ceiling: at_most(100 * megabyte, burst: 4 * megabyte) }
  var move = after_an_hour_at_east(profile, :share, megabyte)
  for _ in 0..100 { move.send(megabyte) }
  expect move.west.serve(100, pause: 0s)[a] == 4 * megabyte
  expect move.west.queue.pull(move.west.now) == :wait(10ms)
}

test "it keeps its floor too" {
  megabyte = each(1_000, 1_000_000)
  profile = Profile { floor: Rate.per_second(100 * megabyte) }
  var move = after_an_hour_at_east(profile, :floor, megabyte)
  expect (move.by_floor_in(60s, megabyte) - 6_000).abs() <= 2
}

test "a floor that's taken away and given back isn't charged for the hour before" {
  profile = Profile { floor: Rate.per_second(100) }
  var move = after_an_hour_at_east(profile, :floor, cost: 1)
  move.west.change(a, Profile {})
  move.west.now += 1s
  move.west.change(a, profile)
  expect (move.by_floor_in(60s, cost: 1) - 6_000).abs() <= 2
}

type Small = Int where 1 <= it <= 100
type Millis = Int where 0 <= it <= 5_000
type Scale = Int where 1 <= it <= 0xffff_ffff / 200

data Terms { floor: Small?, headroom: Small?, share: Small }

fn Terms.profile(self, scale: Scale) -> Profile {
  Profile {
    floor: @floor.map(floor => Rate.per_second(floor * scale)),
    ceiling: @headroom.map(more => at_most(((@floor else 0) + more) * scale, burst: 100 * scale)),
    share: @share,
  }
}

// East serves some requests of one cost, and time passes. A and B then each send west a request of
// that cost, and it pulls twice.
data Round { reason: Reason, count: Small, cost: Small, pause: Millis }

// Returns west's answers, with every amount multiplied by `scale`.
fn answers(terms: Terms, rounds: [Round], scale: Scale) -> List<Text> {
  var move = Move { west: Rig.new([terms.profile(scale), Profile {}]), tracker: Tracker.new() }
  var given = List<Text>()
  for Round { reason, count, cost, pause } in rounds {
    for _ in 0..count { move.tracker.record("east", reason, cost * scale) }
    move.west.now += pause * 1ms
    move.send(cost * scale)
    move.west.send(b, 1, cost * scale)
    for _ in 0..2 {
      given.push(match move.west.queue.pull(move.west.now) {
        :serve(served) => "{served.client} by {served.reason}"
        :wait(delay) => "wait {delay}"
        :empty => "empty"
      })
    }
  }

  given
}

test "the size of a unit makes no difference to what a server makes of a Tracker's reports" (
  terms: Terms,
  rounds: List<Round>,
  scale: Scale,
) {
  expect answers(terms, rounds, each(scale, 0xffff_ffff / 200)) == answers(terms, rounds, 1)
}

type Many = Int where 0 <= it <= 2_000

// What may happen before A is given a floor. East's service is by floor.
type Event = east(Many) | report | send | pull | pause(Millis) | set_floor(Small?)

test "whatever came before, a client gets a floor from the moment that it's given one" (
  history: List<Event>,
  without: List<Event>,
  floor: Small,
) {
  var move = Move { west: Rig.new([Profile {}, greedy]), tracker: Tracker.new() }
  move.report()
  for event in history
      + [Event.set_floor(none)]
      + without.filter(each => each is not :set_floor(_)) {
    match event {
      :east(count) => for _ in 0..count { move.tracker.record("east", :floor) }
      :report => move.report()
      :send => move.send(cost: 1)
      :pull => if move.west.pull() is some(served) { move.tracker.record("west", served.reason) }
      :pause(ms) => move.west.now += ms * 1ms
      :set_floor(rate) =>
        move.west.change(a, Profile { floor: rate.map(each => Rate.per_second(each)) })
    }
  }

  profile = Profile { floor: Rate.per_second(floor) }
  move.west.change(a, profile)
  expect move.by_floor_in(3s, cost: 1) == 3 * floor

  // What east gives it from then on still counts. With a long line, it may not have reported yet.
  move.report()
  for _ in 0..floor { move.tracker.record("east", :floor) }
  move.report()
  expect move.by_floor_in(4s, cost: 1) <= 3 * floor + 2
}

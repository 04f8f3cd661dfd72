// Two clients that stay waiting and under their ceilings are served by share in proportion, to
// within five turns of the smaller share.
import mclock { Count, Profile, Rate, Report }
import ../helpers/rig { Rig, at_most }

const tenant = Profile { share: 1_000 }
const capped = Profile { ..tenant, ceiling: at_most(100, burst: 2) }
const job = Profile {}

// Returns how many of 3,000 pulls the first two clients got, and how far apart they ever were.
fn contest(edit rig: Rig, pause: Duration = 1ms) -> (Int, Int, Int) {
  var first = 0, second = 0, widest = 0
  for _ in 0..3_000 {
    got = rig.serve_and_resend(1, pause)
    first += got[0]
    second += got[1]
    widest = max(widest, (first - second).abs())
  }

  (first, second, widest)
}

test "a tenant whose ceiling is lifted doesn't shut out its equal" {
  var rig = Rig.keeping(2, [capped, tenant, job])
  _ = rig.serve_and_resend(5_000)
  _ = rig.queue.remove_client(2)
  _ = rig.serve_and_resend(5_000)
  rig.change(0, tenant)

  var early = copy rig
  (first, second, _) = contest(edit rig)
  expect (first - 1_500).abs() <= 2 and (second - 1_500).abs() <= 2
  expect early.serve_and_resend(6)[1] >= 1
}

test "nor does one whose ceiling no longer holds it, because the server has slowed" {
  share = 1_000_000
  var rig = Rig.keeping(2, [Profile { ..capped, share }, Profile { share }, job])
  _ = rig.serve_and_resend(10_000)
  (first, second, _) = contest(edit rig, pause: 10ms)
  expect (first - 1_500).abs() <= 5 and (second - 1_500).abs() <= 5
}

test "nor does it shut out an equal that has just been added" {
  var rig = Rig.keeping(2, [capped, tenant, job])
  _ = rig.queue.remove_client(1)
  _ = rig.serve_and_resend(10_000)
  rig.change(0, tenant)
  rig.change(1, tenant)
  rig.send(1, 2)
  (first, second, widest) = contest(edit rig)
  expect (first - 1_500).abs() <= 6 and (second - 1_500).abs() <= 6 and widest <= 5
}

test "nor does one that lived on a floor equal to its ceiling" {
  floor = Rate.per_second(100)
  var rig =
    Rig.keeping(2, [Profile { ..tenant, floor, ceiling: at_most(100, burst: 4) }, tenant, job])
  _ = rig.serve_and_resend(10_000)
  rig.change(0, Profile { ..tenant, floor })
  (first, second, _) = contest(edit rig)
  expect (first - 1_650).abs() <= 10 and (second - 1_350).abs() <= 10
}

// Shares are drawn far apart, close together and equal.
table Scale | unit: Int {
  ones      | 1
  tens      | 10
  thousands | 1_000
  millions  | 1_000_000
  largest   | 0xffff_ffff / 9
}

type Digit = Int where 1 <= it <= 9
type Floor = Int where 0 <= it <= 20
type Limit = Int where 100 <= it <= 300

// Rates are in requests a second. No ceiling holds a client at one pull in every 10 ms.
data Terms { scale: Scale, digit: Digit, floor: Floor?, ceiling: Limit?, burst: Digit }

fn Terms.profile(self) -> Profile {
  Profile {
    floor: Count.of(@floor else 0).map(count => Rate.per_second(count)),
    ceiling: @ceiling.map(count => at_most(count, @burst)),
    share: @digit * @scale.unit,
  }
}

// The first two clients are the ones that are compared.
type Client = Int where 0 <= it <= 4
type Few = Int where 0 <= it <= 9
type Pulls = Int where 0 <= it <= 200

type Call = set(Client, Terms) | rejoin(Client) | send(Client, Few) | report(Client, Few)
type Past = call(Call) | serve(Pulls) | serve_and_resend(Pulls)

// Leaves out the reports that would put either of the first two back.
fn Call.make(self, edit rig: Rig) {
  match self {
    :set(client, terms) => rig.change(client, terms.profile())
    :rejoin(client) => {
      profile = rig.queue.profile(client) else panic("every client is added again")
      _ = rig.queue.remove_client(client)
      rig.change(client, profile)
    }
    :send(client, count) => rig.send(client, count)
    :report(client, count) => if client >= 2 { rig.report(client, Report { by_share: count }) }
  }
}

// The same, but the first two keep their shares and their lines.
fn Call.make_during_run(self, edit rig: Rig) {
  match self {
    :set(client, terms) if client < 2 =>
      rig.change(client, Profile { ..terms.profile(), share: share_of(rig, client) })
    :rejoin(client) if client < 2 => {}
    else => @make(edit rig)
  }
}

fn share_of(rig: Rig, client: Int) -> Count {
  rig.queue.profile(client)?.share else panic("every client is added again")
}

// This doesn't look at tags, so it doesn't depend on the rules that model.tests shares with the
// code.
test "whatever happened before, two waiting clients stay within five turns of the smaller share" (
  terms: [Terms; 5],
  history: [Past; 12],
  run: [Call?; 60],
) {
  var rig = Rig.keeping(2, terms.map(each => each.profile()))
  for past in history {
    match past {
      :call(call) => call.make(edit rig)
      :serve(pulls) => _ = rig.serve(pulls / 10)
      :serve_and_resend(pulls) => _ = rig.serve_and_resend(pulls)
    }
  }

  for client in 0..2 { rig.send(client, 2) }
  first = share_of(rig, 0)
  second = share_of(rig, 1)

  // A turn of the first client adds `second` to its lead, and one of the second takes `first` off.
  var lead = 0, least = 0, most = 0
  for between in run {
    if between is some(call) { call.make_during_run(edit rig) }
    rig.now += 10ms
    served = rig.pull() else panic("two clients are waiting under their ceilings")
    rig.send(served.client, 1)
    if served.reason == :share {
      lead += Int(served.client == 0) * second - Int(served.client == 1) * first
    }

    least = min(least, lead)
    most = max(most, lead)
    expect most - least <= 5 * max(first, second)
  }
}

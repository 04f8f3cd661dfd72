// Two clients that stay waiting and under their ceilings are served by share in proportion, to
// within five turns of the smaller share.
import mclock { Profile, Rate }
import ./rig { Rig, at_most }

const tenant = Profile { share: 1_000 }
const capped = Profile { ..tenant, ceiling: at_most(100, burst: 2) }
const job = Profile {}

// Returns how many of 3,000 pulls the first two clients got, and how far apart they ever were.
fn contest(edit rig: Rig, pause: Duration = 1ms) -> (Int, Int, Int) {
  var first = 0, second = 0, widest = 0
  for _ in 0..3_000 {
    got = rig.serve_and_resend(1, pause)
    first += got[0]
    second += got[1]
    widest = max(widest, (first - second).abs())
  }

  (first, second, widest)
}

test "a tenant whose ceiling is lifted doesn't shut out its equal" {
  var rig = Rig.keeping(2, [capped, tenant, job])
  _ = rig.serve_and_resend(5_000)
  _ = rig.queue.remove_client(2)
  _ = rig.serve_and_resend(5_000)
  rig.change(0, tenant)

  var early = copy rig
  (first, second, _) = contest(edit rig)
  expect (first - 1_500).abs() <= 2 and (second - 1_500).abs() <= 2
  expect early.serve_and_resend(6)[1] >= 1
}

test "nor does one whose ceiling no longer holds it, because the server has slowed" {
  share = 1_000_000
  var rig = Rig.keeping(2, [Profile { ..capped, share }, Profile { share }, job])
  _ = rig.serve_and_resend(10_000)
  (first, second, _) = contest(edit rig, pause: 10ms)
  expect (first - 1_500).abs() <= 5 and (second - 1_500).abs() <= 5
}

test "nor does it shut out an equal that has just been added" {
  var rig = Rig.keeping(2, [capped, tenant, job])
  _ = rig.queue.remove_client(1)
  _ = rig.serve_and_resend(10_000)
  rig.change(0, tenant)
  rig.change(1, tenant)
  rig.send(1, 2)
  (first, second, widest) = contest(edit rig)
  expect (first - 1_500).abs() <= 6 and (second - 1_500).abs() <= 6 and widest <= 5
}

test "nor does one that lived on a floor equal to its ceiling" {
  floor = Rate.per_second(100)
  var rig =
    Rig.keeping(2, [Profile { ..tenant, floor, ceiling: at_most(100, burst: 4) }, tenant, job])
  _ = rig.serve_and_resend(10_000)
  rig.change(0, Profile { ..tenant, floor })
  (first, second, _) = contest(edit rig)
  expect (first - 1_650).abs() <= 10 and (second - 1_350).abs() <= 10
}

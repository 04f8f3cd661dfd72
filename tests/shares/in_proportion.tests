// Busy clients get units in proportion to their shares, and an idle one saves nothing up.
import mclock { Count, Profile, Report }
import ../helpers/rig { Rig, at_most, greedy }

test "busy clients are served in proportion to their shares" {
  var rig = Rig.busy([Profile { share: 1 }, Profile { share: 2 }, Profile { share: 3 }])
  expect rig.serve(600) == [100, 200, 300]
}

test "the largest shares keep their ratio" {
  var rig = Rig.busy([Profile { share: 0xffff_ffff }, Profile { share: 0x5555_5555 }])
  expect rig.serve(400) == [300, 100]
}

test "shares divide units, however large a client's requests are" {
  (share, first, slack) = each((1, 50_000, 350), (3, 75_000, 500))
  costs: [Count; 2] = [100, 1]
  var rig = Rig.new([Profile { share }, Profile {}])
  for client, cost in costs { rig.send(client, 2, cost) }
  got = rig.work(100s, (client, _) => costs[client])
  expect (got[0] - first).abs() <= slack and (got[1] - (100_000 - first)).abs() <= slack
}

test "the costliest requests keep the ratio of the smallest shares, and of the largest" {
  most = 0xffff_ffff
  share = each(1, most / 3)
  var rig = Rig.new([Profile { share: 3 * share }, Profile { share }])
  for client in 0..2 { rig.send(client, 2, cost: most) }
  expect rig.serve_and_resend(400) == [300 * most, 100 * most]
}

test "a client neither gains nor loses by having had the server to itself" {
  var rig = Rig.new([Profile {}, Profile {}])
  rig.send(0, 2_000)
  expect rig.serve(1_000) == [1_000, 0]
  rig.send(1, 1_000)
  expect rig.serve(11) == [5, 6]
}

test "an idle client doesn't save up a round of turns" {
  var rig = Rig.new([Profile {}, Profile { share: 10 }])
  rig.send(0, 1_000)
  expect rig.serve(100) == [100, 0]
  rig.send(1, 1_000)
  expect rig.serve(11) == [1, 10]
}

test "nor does it beside a crowd, or gain from what a client at its ceiling is owed" {
  capped = Profile { share: 1_000, ceiling: at_most(100, burst: 1) }
  var rig = Rig.new([Profile { share: 100 }, capped] + List.filled(100, Profile {}))
  for client in 1..102 { rig.send(client, 200) }
  rig.send(0, each(0, 1))
  _ = rig.serve(1_000 + each(0..20))
  rig.send(0, 100)

  got = rig.serve(40)
  expect got[1] == 4 and (got[0] - 18).abs() <= 2
}

test "a lone request with a small share doesn't wait for its phase" {
  var rig = Rig.busy(List.filled(each(1..6), greedy))
  _ = rig.serve(100)
  job = rig.add(Profile {})
  rig.send(job, 1)
  expect rig.serve(rig.sent.size)[job] == 1
}

type Share = Int where 1 <= it <= 9
type Few = Int where 0 <= it <= 9
type Event = pull | send(Few) | report(Few) | set_share(Share) | rejoin

// This doesn't look at tags, so it doesn't depend on the rules that model.tests shares with the
// code.
test "whatever a third client does, two busy ones stay within a turn each of their shares" (
  first: Share,
  second: Share,
  events: [Event; 100],
) {
  var rig = Rig.new([Profile { share: first }, Profile { share: second }, Profile {}])
  rig.send(0, 100)
  rig.send(1, 100)

  // A turn of the first client adds `second` to its lead, and one of the second takes `first` off.
  var lead = 0, least = 0, most = 0
  for event in events {
    match event {
      :pull => {}
      :send(count) => rig.send(2, count)
      :report(count) => rig.report(2, Report { by_share: count })
      :set_share(share) => rig.change(2, Profile { share })
      :rejoin => {
        _ = rig.queue.remove_client(2)
        rig.change(2, Profile {})
      }
    }

    got = rig.serve(1)
    lead += got[0] * second - got[1] * first
    least = min(least, lead)
    most = max(most, lead)
    expect got.sum() == 1 and most - least <= first + second
  }
}

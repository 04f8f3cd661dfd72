// In a crowd, a request is put off by a part of its own cost, which is its client's phase.
import mclock { Profile, Rate, Report, Served }
import ../helpers/rig { Rig, at_most }

const last = 7

// The last of eight equal clients has a request of this cost at its front, and nothing behind it.
// It either woke with the others, or has been served beside them.
fn crowd_with(cost: Int, has_been_served: Bool) -> Rig {
  var rig = Rig.new(List.filled(last + 1, Profile {}))
  for client in 0..last { rig.send(client, 5_000) }
  if has_been_served { rig.send(last, 1) }
  rig.send(last, 1, cost)
  while rig.queue.waiting(last) != 1 { _ = rig.pull() }
  rig
}

test "a client isn't put off for a costly request that it has withdrawn" {
  var rig = crowd_with(cost: 1_000_000, has_been_served: each(false, true))
  costly = rig.sent[last] - 1
  _ = rig.serve(each(0, 700))
  share = each(1, 3)
  rig.change(last, Profile { share })
  rig.send(last, each(0, 1))
  expect rig.withdraw(last, number => number == costly) == [costly]
  rig.send(last, 5_000)
  expect (rig.serve(100 * (last + share))[last] - 100 * share).abs() <= 2
}

test "one that's left with nothing keeps none of the delay, so its next request goes at once" {
  var rig = Rig.new(List.filled(last, Profile { share: 1_000 }) + [Profile {}])
  for client in 0..=last { rig.send(client, 100) }
  _ = rig.withdraw(last, _ => true)
  _ = rig.serve(20)
  rig.send(last, 1, cost: 1_000)
  expect rig.serve(1)[last] == 1_000
}

test "what it gets back doesn't include its reports, or the phase of a request that was served" {
  var rig = crowd_with(cost: 1_000, has_been_served: true)
  rig.report(last, Report { by_share: 50 })
  _ = rig.withdraw(last, _ => true)
  rig.send(last, 5_000)
  expect (rig.serve(750)[last] - 50).abs() <= 2

  var served = crowd_with(cost: 100, has_been_served: true)
  while served.queue.waiting(last) != 0 { _ = served.pull() }
  served.send(last, 1, cost: 100)
  _ = served.withdraw(last, _ => true)
  served.send(last, 5_000)
  expect (served.serve(1_100)[last] - 50).abs() <= 2
}

test "a withdrawal doesn't give back the phase of a request that was served by floor" {
  var rig = Rig.keeping(1_000, List.filled(last, Profile {}))
  expect rig.add(Profile { floor: Rate.per_second(1) }) == last
  rig.send(last, 1, cost: 100)
  expect rig.pull() == Served { client: last, request: 0, reason: :floor, cost: 100 }
  if each(false, true) {
    rig.send(last, 1, cost: 100)
    expect rig.withdraw(last, _ => true) == [1]
  }

  rig.send(last, 1_000)
  expect rig.serve(800, pause: 0s)[last] == 38
}

test "a request that costs as much as the withdrawn one goes just when that would have" {
  var kept = crowd_with(cost: 100, has_been_served: each(false, true))
  costly = kept.sent[last] - 1
  kept.send(last, 1, cost: each(100, 1_000))
  var rig = copy kept
  _ = rig.withdraw(last, number => number == costly)
  while kept.pull()?.client is some(client) {
    expect rig.pull()?.client == client
    if client == last { return }
  }

  panic("the last client is served")
}

// If it were put off afresh each time, it would fall further and further behind.
test "a client that waits for costly requests, and then withdraws them, stays within five turns" {
  var rig = crowd_with(cost: 20, has_been_served: true), lead = 0
  for _ in 0..300 {
    costly = rig.sent[last] - 1
    rig.send(last, 1)
    got = rig.serve(21)
    lead += got[0] - got[last]
    _ = rig.withdraw(last, number => number == costly)
    rig.send(last, 1, cost: 20)
    while rig.queue.waiting(last) != 1 {
      more = rig.serve(1)
      lead += more[0] - more[last]
    }

    expect lead.abs() <= 5 * 20
    for client in 0..last { rig.send(client, 20) }
  }
}

// Each job's requests are served at a cost of 100, but the one before each is withdrawn.
test "a tenant with one request out gets its half beside a crowd that withdraws" {
  withdrawn_cost = each(1, 100, 10_000)
  leaves_nothing = each(false, true)
  var rig = Rig.new(List.filled(101, Profile {})), got = 0
  rig.change(0, Profile { share: 100, ceiling: at_most(600, burst: 200) })
  for job in 1..=100 { rig.send(job, 1) }
  rig.send(0, 1)

  // The server takes a millisecond for each unit, and the first 20 seconds are for settling.
  start = rig.now
  while rig.now < start + 40s {
    served = rig.pull() else panic("the crowd is always waiting")
    client = served.client
    if client == 0 {
      if rig.now >= start + 20s { got += 1 }
      rig.send(0, 1)
    } else {
      unwanted = rig.sent[client]
      rig.send(client, 1, withdrawn_cost)
      if not leaves_nothing { rig.send(client, 1, cost: 100) }
      expect rig.withdraw(client, number => number == unwanted) == [unwanted]
      if leaves_nothing { rig.send(client, 1, cost: 100) }
    }

    rig.now += served.cost * 1ms
  }

  expect (got - 10_000).abs() <= 300
}

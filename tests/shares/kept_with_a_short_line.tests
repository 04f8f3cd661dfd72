// A large share beside a crowd of small ones, for a tenant that has few requests out.
import mclock { Ceiling, Count, Profile }
import ../helpers/rig { Rig, at_most }

// The first `tenants` clients replace each served request `delay` pulls later, and the others at
// once. Returns what each client got of the last 2,000 pulls.
fn served_after_settling(edit rig: Rig, tenants: Int, delay: Int) -> List<Int> {
  var got = List.filled(rig.sent.size, 0), replies = Deque<(Int, Int)>()
  for pull in 0..3_000 {
    client = rig.pull()?.client else panic("the crowd is always waiting")
    if pull >= 1_000 { got[client] += 1 }
    if client < tenants { replies.push_back((pull + delay, client)) } else { rig.send(client, 1) }
    if replies.first() is some((due, tenant)) and due == pull {
      _ = replies.pop_front()
      rig.send(tenant, 1)
    }

    rig.now += 1ms
  }

  got
}

fn beside_a_hundred_jobs(tenant: Profile, depth: Int, delay: Int) -> List<Int> {
  var rig = Rig.new([tenant] + List.filled(100, Profile {}))
  rig.send(0, depth)
  for job in 1..=100 { rig.send(job, 2) }
  served_after_settling(edit rig, tenants: 1, delay)
}

const half = Profile { share: 100, ceiling: at_most(600, burst: 2) }

test "a tenant that always has a request waiting gets its share, up to its ceiling" {
  expect (beside_a_hundred_jobs(half, depth: 2, delay: 0)[0] - 1_000).abs() <= 20

  most = Profile { share: 1_000, ceiling: at_most(900, burst: 4) }
  expect (beside_a_hundred_jobs(most, depth: 2, delay: 0)[0] - 1_800).abs() <= 20
}

test "so does one that never has more than one waiting" {
  expect (beside_a_hundred_jobs(half, depth: 1, delay: 0)[0] - 1_000).abs() <= 20
}

test "so does one that has two out, and replaces each after the following pull" {
  expect (beside_a_hundred_jobs(half, depth: 2, delay: 1)[0] - 1_000).abs() <= 20
}

test "a tenant that's waiting at every other pull at best gets at least half of those" {
  got = beside_a_hundred_jobs(Profile { share: 100 }, depth: 1, delay: 1)
  expect got[0] >= 500 and got[1..].all(count => count >= 8)
}

test "a large share with one request out gets its part beside a crowd, in units of any size" {
  cost = each(1, 4_096)
  tenant = Profile { share: 100, ceiling: at_most(600 * cost, burst: 2 * cost) }
  var rig = Rig.new([tenant] + List.filled(100, Profile {}))
  rig.send(0, 1, cost)
  for job in 1..=100 { rig.send(job, 2, cost) }
  _ = rig.serve_and_resend(1_000)
  expect (rig.serve_and_resend(2_000)[0] - 1_000 * cost).abs() <= 20 * cost
}

type Members = Int where 1 <= it <= 60
type Share = Int where 1 <= it <= 9
type Gap = Int where 0 <= it <= 3

// Jobs that are alike, and that start `gap` pulls apart.
data Group { members: Members, share: Share, gap: Gap }

// Starts a crowd beside `tenants` equal clients, whose shares together are as large as its own.
fn start_up(groups: [Group], tenants: Int, ceiling: Ceiling?, depth: Int) -> Rig {
  share = groups.sum(group => group.members * group.share)
  var rig = Rig.keeping(depth, List.filled(tenants, Profile { share, ceiling }))
  for group in groups {
    for _ in 0..group.members {
      job = rig.add(Profile { share: group.share * tenants })
      rig.send(job, 2)
      _ = rig.serve_and_resend(group.gap)
    }
  }

  rig
}

// How many requests a tenant has out, and how many pulls it takes to replace one.
table Habit   | depth: Int | delay: Int {
  long_line   | 50         | 0
  one_at_once | 1          | 0
  two_late    | 2          | 1
}

test "whatever the crowd, a tenant gets its half however few requests it has out" (
  groups: [Group; 3],
  habit: Habit,
  has_ceiling: Bool,
) {
  ceiling: Ceiling? = if has_ceiling { at_most(600, burst: 2) } else { none }
  var rig = start_up(groups, tenants: 1, ceiling, habit.depth)
  expect served_after_settling(edit rig, tenants: 1, habit.delay)[0] >= 980
}

// Neither may make up much, or it could shut out the other.
test "two equal tenants each get nearly their quarter" (groups: [Group; 3], habit: Habit) {
  var rig = start_up(groups, tenants: 2, at_most(300, burst: 2), habit.depth)
  expect served_after_settling(edit rig, tenants: 2, habit.delay)[..2].all(count => count >= 475)
}

test "whatever the crowd, a tenant that misses every other pull still gets a quarter" (
  groups: [Group; 3],
) {
  var rig = start_up(groups, tenants: 1, ceiling: none, depth: 1)
  got = served_after_settling(edit rig, tenants: 1, delay: 1)
  expect got[0] >= 500
}

type Limit = Int where 400 <= it <= 700

// Jobs that leave make gaps between the others' turns, in which the ceiling holds the tenant back.
test "a tenant that has a request waiting at every pull gets just what a long line would" (
  stays: [Bool; 200],
  limit: Limit,
) {
  share = 1 + stays.count(does_stay => does_stay)
  tenant = Profile { share, ceiling: at_most(limit, burst: 2) }
  [long, one, two] = Habit.all.map(habit => {
    var rig = Rig.keeping(habit.depth, [tenant] + List.filled(201, Profile {}))
    for job, does_stay in stays {
      if not does_stay { _ = rig.queue.remove_client(2 + job) }
    }

    served_after_settling(edit rig, tenants: 1, habit.delay)[0]
  }) else panic("there are three habits")

  expect one == long and two == long
}

type Crowd = Int where 1 <= it <= 1_000

test "a crowd that wakes all at once doesn't hold a tenant up" (jobs: Crowd, is_long: Bool) {
  var rig = Rig.new([Profile { ..half, share: jobs }] + List.filled(jobs, Profile {}))
  rig.send(0, if is_long { 50 } else { 1 })
  for job in 1..=jobs { rig.send(job, 2) }
  for _ in 0..20 { expect (rig.serve_and_resend(100)[0] - 50).abs() <= 5 }
}

// What a client's first request costs, and then its later ones by turns.
table Costs   | first: Count | odd: Count | even: Count {
  cheap       | 1            | 1          | 1
  costly      | 100          | 100        | 100
  mixed       | 1            | 100        | 1
  cheap_first | 1            | 100        | 100
  cheap_later | 100          | 1          | 1
}

fn Costs.of_request(self, number: Int) -> Count {
  if number == 0 { @first } else if number % 2 == 1 { @odd } else { @even }
}

test "a tenant with one request out gets its half, whatever its costs and the crowd's" {
  costs = [each(Costs.all)] + List.filled(100, each(Costs.all))
  tenant = Profile { share: 100, ceiling: at_most(600, burst: 200) }
  var rig = Rig.new([tenant] + List.filled(100, Profile {}))
  for job in 1..=100 {
    for number in 0..2 { rig.send(job, 1, costs[job].of_request(number)) }
  }

  // The jobs' first turns and their phases can each take ten seconds.
  _ = rig.work(20s, (client, number) => costs[client].of_request(number))
  rig.send(0, 1, costs[0].first)
  got = rig.work(20s, (client, number) => costs[client].of_request(number))
  expect (got[0] - 10_000).abs() <= 300
}

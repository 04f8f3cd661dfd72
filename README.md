# mclock
This package is a request queue for a server that several clients share, such as the tenants of a store. It decides whose request to serve next, by three things that you give each client:

- Its **floor** is a rate that it's guaranteed.
- Its **ceiling** is a rate that it can't exceed by more than a **burst** allowance, even on an idle server.
- Its **share** is its weight in dividing what the floors leave.

Requests that are due under a floor go first, and the rest of the server is divided by share among the clients that are under their ceilings. Each request has a **cost**, in units that you choose, and floors, ceilings and shares all count those units. The method is mClock (Gulati, Merchant and Varman, OSDI 2010).

## Getting started
Add the package to your project with `stet add PATH/TO/THIS/FOLDER qos/mclock`. The queue is a plain value that reads no clock and never waits. You pass it the time, push requests as they arrive, and pull one whenever your server has room. Put this in src/main.stet, and run it with `stet run src/main.stet`.

```stet
import qos/mclock { Ceiling, Profile, Queue, Rate }
import tasks

fn main() {
  var queue = Queue<Text, Int>.new()  // Clients are named by Texts, and a request is an Int.
  now = Clock.monotonic()
  ceiling = Ceiling { rate: Rate.per_second(500), burst: 200 }  // The unit here is a kilobyte.
  queue.set_client("web", Profile { floor: Rate.per_second(2), share: 2 }, now)
  queue.set_client("backup", Profile { ceiling }, now)
  for block in 1..=4 {
    queue.push("backup", block, now, cost: 100)
    queue.push("web", block, now, cost: 4)
  }

  loop {
    match queue.pull(Clock.monotonic()) {
      :serve(next) => Console.print("{next.client} {next.request}, {next.cost} kB by {next.reason}")
      :wait(delay) => if tasks.sleep(delay) != :woke { return }
      :empty => return
    }
  }
}
```

It prints these lines, and pauses before each of the last two, since the backup has used up its burst.

```text
web 1, 4 kB by floor
web 2, 4 kB by share
backup 1, 100 kB by share
web 3, 4 kB by share
web 4, 4 kB by share
backup 2, 100 kB by share
backup 3, 100 kB by share
backup 4, 100 kB by share
```

In a server, a call of `push`, `withdraw` or `set_client` should also end a `:wait`, since a request may then be able to go. In demo/main.stet, tenants and workers are tasks that share a queue. To try that, run `stet build demo/main.stet -o tmp/demo && tmp/demo` in this folder.

| Call | What it does |
|-|-|
| `set_client(client, profile, now)` | Adds a client, or changes its profile. It fails with `:floor_above_ceiling`, or else with `:cost_above_burst` if a waiting request costs more than the new burst. |
| `push(client, request, now, cost)` | Adds a request to its client's line. The cost is 1 if you leave it out. It fails with `:cost_above_burst` if the ceiling could never let it go. |
| `pull(now)` | Returns `:serve` with a request and its cost, `:wait` until some client's ceiling allows its next request, or `:empty`. |
| `withdraw(client, is_unwanted, now)` | Takes out a client's waiting requests that pass a test, and returns them, oldest first. |
| `report(client, report, now)` | Charges a client for service at other servers. |
| `remove_client(client)` | Forgets a client, and returns its waiting requests. |
| `profile(client)`, `waiting(client)`, `waiting_cost(client)` | Return a client's profile, its number of waiting requests, and their total cost. |
| `size` | Holds the number of everyone's waiting requests. |

`remove_client`, `push`, `withdraw` and `report` fail with `:unknown_client` until the client has been set. A call that fails changes nothing. Lines have no limit, so test `waiting` or `waiting_cost` before a push if you need one.

**It's proved** that a request that's due goes before any that's chosen by share, that no client exceeds its ceiling at one server, that service by share never uses up a floor, and that no request is lost. **It's only tested** that clients get the rates that their floors and shares promise, and that their totals over several servers are fair. The last two sections give the details.

## Choosing a unit
Pick a unit that follows your server's time, so that a request that takes twice as long costs twice as much. Kilobytes suit a store that's limited by bandwidth. If each request also has a fixed overhead, add that in, as in `16 + bytes.ceil_div(1_024)`. Use the same unit for every client, on every server.

Make it small enough that rounding up doesn't overcharge your cheapest requests, and large enough that your largest cost, rate and burst are under 2^32. In bytes, no rate could be above 4.3 GB a second. Within that, its size doesn't matter, apart from rounding at a change of share or a withdrawal.

Split very large jobs before you push them. A request is never split, and never overtakes another in its line. None may cost more than its client's burst, and everyone may have to wait while the costliest is served.

## Choosing a profile
`Profile {}` has no floor, no ceiling and a share of 1. A rate is `Rate.per_second(n)`, `per_minute(n)` or `per_hour(n)`, and counts units. Costs, rates, bursts and shares are from 1 to 2^32 - 1, and `Count.of(n)` checks a number from outside.

- **A busy client gets its floor plus its share of the rest,** up to its ceiling. In the paper it gets the greater of the two. With 300 units a second, equal shares and one floor of 100, this queue gives 200 and 100, and the paper gives 150 and 150.
- **Keep the sum of the floors below your server's speed,** which the queue doesn't know. To be sure of its floor, a client also has to keep enough waiting, as "Keeping a floor" says.
- **In any `t` seconds, a client gets at most `rate × t + burst` units.** Make the burst at least the client's costliest request plus what the rate gives between two pulls. With less, a late pull costs the client turns, which can take it below a floor that's near its ceiling. "Keeping a floor" and "Keeping a share" may ask for more.
- **Shares may be any distance apart.** A client needs no long line to get its share, only a request waiting at each pull.

## Dropping requests that have timed out
Keep each caller's deadline in its request, and withdraw the late ones on a timer. A withdrawn request is never served, and its client isn't charged for it.

```stet
import qos/mclock { Profile, Queue }

data Job { id: Int, deadline: MonotonicTime }

const sweep = 100ms

// Call this once in each `sweep`. It also drops what could time out before the next call.
fn drop_late(edit queue: Queue<Text, Job>, tenants: [Text], now: MonotonicTime) {
  for tenant in tenants {
    for job in queue.withdraw(tenant, job => job.deadline < now + sweep, now) {
      Console.print("{tenant} {job.id} timed out")
    }
  }
}

fn main() {
  var queue = Queue<Text, Job>.new()
  start = Clock.monotonic()
  queue.set_client("web", Profile {}, start)
  queue.push("web", Job { id: 1, deadline: start + 1s }, start)
  queue.push("web", Job { id: 2, deadline: start + 5s }, start)
  drop_late(edit queue, ["web"], start + 950ms)
}
```

```text
web 1 timed out
```

To cancel one request, test for its id. Each call looks through the client's whole line, so with long lines, sweep on a timer and not before every pull.

If the oldest request is withdrawn, the oldest that's left takes over its turn, even if reports have come since. Its ceiling still has to allow its own cost, and it's owed nothing under the floor for the time before it arrived. A client that's left with nothing is idle, and keeps its profile and what it has been charged.

## Several servers
Give a client the same profile on each server. The client keeps a `Tracker`, and reports to each server what the others have given it, so that its floor, ceiling and share apply to its total. It sends a report with each request, and **goes on reporting while it has requests waiting there**, even if it has no more to send. It can do that at each reply, as here, or on a timer. "Limits on reports" says how often.

```stet
import qos/mclock { Profile, Queue, Tracker }

fn main() {
  var tracker = Tracker<Text>.new()  // The client keeps this, with a name for each server.
  var east = Queue<Text, Int>.new()
  now = Clock.monotonic()
  east.set_client("web", Profile {}, now)

  // The client sends a report's two numbers with its request, and the server passes them on first.
  east.report("web", tracker.report_for("east"), now)
  east.push("web", 1, now, cost: 4)

  // The reply tells the client why it was served and what that cost, and the client reports again.
  if east.pull(now) is :serve(next) {
    tracker.record("east", next.reason, next.cost)
    east.report("web", tracker.report_for("east"), now)
  }

  tracker.record("west", :share, cost: 7)  // This reply came from another server.
  Console.print("east will hear of {tracker.report_for("east").by_share} units by share")
}
```

```text
east will hear of 7 units by share
```

Reports are in units, and `record` counts 1 if it isn't given a cost. Each of the two numbers can be up to 2^63 - 1, so send them in 64 bits, and check one from outside with `Units.of(n)`. When a client stops using a server, `tracker.forget(server)` frees what's kept for it. The others are still told what it served, and if the client goes back, its first report there is empty.

## Known gaps
- **Workers that pull together need longer lines.** Eight such workers gave a client with a floor of 600 a second only 374 when it kept two requests waiting, and it took six to get 599.
- **After a stall, a client that withdraws what has timed out can get nothing until the others have caught up.** A stall is made up only for the requests that waited through it, and those go first.
- **A burst can be given once for each server,** even to a client that reports with every request and at every reply.
- **One call with a time in the future stops the clock for everyone.** The queue goes by the latest time that it has been given, so floors and ceilings earn nothing more until then. Take every time from the same clock.
- **A client with a floor that's added afresh for each request can take every pull,** since a new client is due at once and has its whole burst. Keep clients between their requests and connections.
- **If the floors don't fit the server, shares get nothing.** Clients with long lines divide it in proportion to their floors. Those that send a request for each reply are served roughly in order of arrival, and get less and less beside a long line.
- **Withdrawing a costly request can hold up other clients' floors,** unless they allow for it as "Keeping a floor" says.
- **A failover can charge a client for the past.** Reports can put it back by share without limit. And if a lower ceiling reached one server late, another may hold the client back for the excess much later, so change a profile on all servers at once. For a floor, "Limits on reports" bounds that loss.
- **Canceling a long line's requests one at a time takes quadratic time,** which is about five seconds for 50,000.
- **A line keeps the memory of its longest backlog,** until its client is removed.

## The fine print
### Keeping a floor
A request that's due can't interrupt one that's being served, so a client needs enough in hand to make up for the wait. Call the *hold-up* the time that your server takes for the costliest request that anyone sends, plus the costliest of each client that has a floor and either has a ceiling or withdraws requests. That second part is cautious, and is there because such clients' requests can be overdue, and go ahead of others.

If the floors fit the server, and it pulls one request at a time at a steady pace, a client gets its floor, whether or not the others follow this advice, provided that:
- At every pull, its `waiting_cost` is at least its own costliest request plus **floor × hold-up**, not counting requests that it goes on to withdraw.
- Any ceiling that it has comes with a burst of at least twice its own costliest request plus **ceiling × hold-up**.

Say that a server gives 1,000 units a second, no other client has a ceiling or withdraws, and the costliest request is 100. A client with a floor of 200 and requests of 1 then needs 21 waiting. With a ceiling of 400, it needs 22 waiting and a burst of 43. If every request costs 1, two waiting requests and a burst of 3 are enough on such a steady server, however many clients it has.

A client that its ceiling or its reports hold back falls into *arrears* on its floor. What it's owed is kept, and is served after the other clients' floors and before anything by share. After a stall, it's the server that's behind, and long lines divide it in proportion to their floors, as far as their ceilings allow.

### Keeping a share
For as long as two clients are waiting and under their ceilings, they get units by share in proportion, to within five turns of the smaller share, unless reports have put one back. A turn is the costliest request that either has had waiting since the last *lull*, which is a pull that serves nothing or empties the queue. Withdrawing is never a lull.

Clients with floors or ceilings can all come up together, and be served in a row. A client with a ceiling then has to get its share in the gaps, which takes a large enough burst. Count just the *other* clients that have a floor or a ceiling, and work out two numbers:
- The *rush* is the sum of each one's costliest request.
- The *spare speed* is the server's speed, less each one's ceiling, or its floor if it has no ceiling. If that leaves less than your client's ceiling, use that ceiling instead.

Make the burst at least **rush × ceiling ÷ spare speed, plus 8 times the costliest request that anyone sends**. The client then keeps its share, on a steady server where the others stay busy. If it has a floor too, use the larger of this and what "Keeping a floor" asks for.

Say that a server gives 1,000 units a second, every request costs 1, and 500 clients each have a ceiling or a floor of 1. The rush is 500, and so is the spare speed. A client with a ceiling of 300 should then have a burst of 500 × 300 ÷ 500 + 8 = 308. That's cautious, since 166 would do here.

### Limits on reports
A server only knows what it has been told, and takes that on trust. A client that sends a backlog to three servers, and then stops reporting, gets its ceiling from each of them.

- **Ceilings.** If a client reports every `p` seconds, each server may add up to `rate × p + burst` units and one more request to what the ceiling gives in any stretch of time.
- **Floors.** To get its floor just once, a client should use **at most 16 servers**, and report to each **at each of its replies, or at least every 2 ÷ (servers − 1) seconds**. Every 100 ms is enough for all 16. If its requests differ in cost, it should report at each reply, and also use no more servers than `(floor × 1 s + 16 × cheapest) ÷ costliest`. Beyond those limits, it may get its floor more than once.
- **Failovers.** Reports can put a floor off by at most **2 seconds, plus the time that it takes to give 32 requests** like the last that this server had given the client by floor when the report came. Anything more isn't charged to the floor, since a server can't tell how long ago it was given. So a client that has kept within its ceiling loses no more of its floor than that at a failover, give or take a request. For a floor of 100 requests a second, it's 2.32 seconds. A floor that's then lowered stays as many units ahead, which takes longer.
- **Shares.** Reports can put a client back by share **without limit**, until a lull. A client that has had 60,000 more units by share than an equal one gets only its floor here for the other's next 60,000, even if its other servers have since gone.

### Speed
A call takes time that's logarithmic in the number of clients, and a pull takes that again for each client whose ceiling has just let it go or whose request has just fallen due. `set_client` also looks through the client's line if its burst is new or lower, and `withdraw` always does, at about 5 ns a request. In bench/main.stet, a pull and a push together took about 0.2 µs with 10 busy clients, 0.5 µs with 1,000 and 1.5 µs with a million, at about 800 bytes a client.

## What's proved
Each client's oldest request has up to three tags: when it's due under the floor, when the ceiling lets it go, and its turn by share. The proofs cover how one queue chooses by those tags, and what it charges. **It isn't proved that a client gets its floor's rate, or how soon any request is served,** and nothing is proved about totals over several servers. "Known gaps" includes cases in which a client doesn't get its floor or its ceiling.

- **Floors go first.** If any request is due and its ceiling lets it go, `pull` serves one of those. Those whose turns under their floors have started go first, by their deadlines, where the paper takes the most overdue. Arrears go next, the most overdue first. If none is due, it serves the earliest turn by share among those that their ceilings let go. It only says to wait if ceilings hold them all, and only says `:empty` if nothing is waiting.
- **No client exceeds its ceiling.** From any request that the queue serves for a client to any later one, the client gets at most what its ceiling gives in that time, plus its burst. That holds through any calls, until the client is removed or its ceiling is changed. The time is the latest that you've passed to the queue.
- **Service by share doesn't use up a floor.** A request that's served by floor is charged to the floor in full, and service by share, here or reported, isn't charged to it. Reported service by floor is charged in full, except for what would put the floor more than 2 seconds and 32 requests ahead, and except in the first report after a client that had no floor is given one. Telling which report that is, and the size of those 32 requests, is only tested. Nor do a client's withdrawals, or other clients' calls, put off when its floor next lets a request fall due. A request that's due may still wait for its ceiling, which counts all service, and for others that are due.
- **Shares are fair to within five turns.** While two clients stay waiting under their ceilings and keep their shares, they get units by share in proportion, to within five turns of the smaller share and the rounding of a share. A turn is the costliest request that either has had at the front of its line since the last lull. That holds whatever happened before, if neither has ever reported service elsewhere. It's proved of the code that makes the share tags, and only tested through `Queue`'s calls.
- **No request is lost or comes out twice.** Each is still waiting, or has come out of `pull`, `withdraw` or `remove_client` just once. A client's requests come out in the order that they were pushed, apart from those that are withdrawn.
- **Costs are kept.** `pull` gives each request the cost that it was pushed with, and `waiting_cost` is the sum of a client's waiting requests' costs. None of those costs more than its client's burst.
- **A withdrawal takes just the requests that pass the test,** and returns them oldest first. The rest keep their order and their costs. It charges nothing to the ceiling, the floor or the share, though the floor gives up its turns from before the oldest that's left arrived. If the oldest is withdrawn, the next one's turn by share is no later than that one's was. No other client's tags change, and nor do this one's if its oldest request stays.
- **A change of profile leaves a client as many units ahead or behind** under its floor and its ceiling, if it has one both before and after.
- **Calls are refused only for the reasons that are given with the table of calls,** and a refused `set_client`, `push` or `withdraw` changes nothing. Telling whether a floor is above a ceiling is only tested.

The proofs are in microseconds and units a day, and cover the calls that don't panic. They're checked for a `Queue<Int, Int>`, whose withdrawals test whether a request is in some list. Those of `set_client`, `push` and `pull` are also checked for clients named by Text. If a withdrawal's test edits a local, which requests it takes is only tested. The claims are beside the code, and those about several calls are in laws/.

## What's only tested
These are tested in tests/, where each file is named for its rule, and beside the code.

- **Rates.** Busy clients get their floors and their shares of the rest, a ceiling holds nobody back for longer than it has to, and a `:wait` has the right length. The units of rates agree, and the size of a unit makes no difference.
- **Floors.** A client that follows "Keeping a floor" gets its floor in a crowd whose floors fit the server. That's tested beside others that withdraw, have small bursts, report service by share, or have their ceilings taken away. Without costs, it's also tested once the server has made up for a stall. A floor isn't saved up while a client is idle, and a change of floor leaves the same requests due.
- **Arrears.** Only tests cover when a ceiling puts a turn under the floor off, and so what counts as arrears. That includes telling whether the server is behind, and dividing one that is in proportion to the floors.
- **Shares.** The limit of five turns holds through `Queue`'s own calls, a large share with few requests out gets its part, and an earlier costly request doesn't let a held client save up more. The burst in "Keeping a share" keeps a client's share, beside crowds with ceilings, floors or both. Only tests cover what an idle spell, a lull, a report or a new share does to share tags, and which of two equal tags goes first.
- **Withdrawals.** A request that takes over a turn isn't held by its ceiling for reports that have come since, a client gets back the delay that a withdrawn request's cost put on its turn (see NOTES.md), and withdrawing isn't a lull.
- **Several servers.** Reports after the first count against the ceiling, and a floor that's given back isn't charged for the past. Totals are fair over three servers, and a client gets its floor just once from up to 16. Only tests cover the `Tracker`, the limit on a client that reports on a timer, and what a client gets after a move or a failover.
- **Tasks.** The demo's tenants and workers can share one queue.

tests/model.tests makes random calls, with costs, withdrawals and changes to every part of a profile, and checks each answer against every client's whole history.

Indexes and sums are checked at run time where they aren't proved. Tags have 128 bits, which even the largest costs and reports would take trillions of calls to overflow (NOTES.md says how far a report counts). A line's total cost is an Int, which holds two billion of the costliest requests.

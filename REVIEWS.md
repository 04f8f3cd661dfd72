# Reviews

## 2027-01-07, of 538bc8c
I called the library from a project of my own, and found three bugs. Rates are in units a second, and the rules are NOTES.md's.

These showed nothing wrong:
- 20,000 random runs of 2,000 calls, with the largest costs, rates, shares and reports, and times that go back or reach either end. Nothing panicked, was lost or came out of order, and each `:wait` that I checked was exact.
- 300 crowds whose callers time out and are withdrawn. Each client was within 1% of its floor plus its share.
- A million clients, requests of a megabyte, the demo, and README.md's two programs. A withdrawal's test that can fail doesn't compile.

### Bugs
**1. A client that follows "Keeping a floor" loses its floor while another client makes up arrears.**
- Input: the server takes 1 ms a unit, and never stalls. A has no floor, and keeps two requests of cost 100 waiting. B has a floor of 300 and a ceiling of 900 with a burst of 3, and pushes 100,000 requests of cost 1 at the start. C has a floor of 600 and no ceiling, and from 60 s on keeps 63 requests of cost 1 waiting. Shares are 1.
- Right answer: C gets 600 a second, by rule 7 and "Keeping a floor". The floors fit, the hold-up is 101 ms, and so C needs 62 waiting. B's burst is too small for B to be sure of its own floor, but nothing makes C's depend on that.
- What it did: C got **100 a second for 12 seconds**, and B got 900. With a ceiling of 600 and a burst of 10 for B, C got 400 a second for 22 seconds. With a ceiling of 600 and a burst of 63, C got its floor.
- It also happens when every request costs 1 and everyone follows the advice. Give B a ceiling of 1,000 with a burst of 100. It reports nothing, pushes its 100,000, and reports 20,000 by share, all at the start. A and C each keep two waiting from the start, and the server pulls each millisecond. From 20 s to 28 s, C got **4 units in place of 4,800**.

**2. A client that has had more than 2^32 units elsewhere is shut out when it moves to another server.**
- Input: the unit is a byte. A client has a ceiling of 100,000,000 with a burst of 4,000,000, and requests of 1,000,000. It reports to west once, and is then served by east for an hour at its ceiling, which its `Tracker` records (360,000 requests). It then pushes 100 requests to the idle west, each after `report_for("west")`.
- Right answer: west serves 4 and says to wait 10 ms, as it does when every number is in kilobytes. The client never went over its ceiling, rule 6 promises it that ceiling, and "Choosing a unit" says that the unit's size doesn't matter while costs, rates and bursts are under 2^32.
- What it did: west served 1, and said to **wait 3,557 seconds**. A floor is lost too. With a floor of 100,000,000 in place of the ceiling, beside a busy client with a share of 1,000,000, it got 39 requests in its first 50 minutes at west. In kilobytes it got its 300,000.

**3. A floor that's taken away and given back is charged for service from before that.**
- Input: A has a floor of 100 on both servers, and B has a share of 1,000,000. A reports to west once, and east then serves it by floor for an hour (360,000 units). A is set to `Profile {}`, and a second later gets its floor back. Then A and B each keep two requests waiting at west, which pulls each millisecond. A sends `report_for("west")` with each request.
- Right answer: A gets 6,001 in the first minute, as it does if the floor is never taken away. It never had more than its floor, rules 6 and 7 promise it that, and NOTES.md says that a client that had no floor is due at once.
- What it did: A got **1 request in that minute, and nothing by floor for an hour**. Taking a ceiling away and giving it back does no such harm.

### Gaps for the owner to decide
README.md or NOTES.md allows each of these, but they could hurt a user.
- **After a stall, a client that drops what has timed out gets nothing until the others have caught up.** On a server of 1,000 a second, A has a floor of 100, sends 200 a second, and withdraws what has waited 900 ms. B has a floor of 800 and a long line. After a stall of 10 s, A got nothing for 36 s.
- **A burst is given once for each server,** even to a client that reports with every request and at every reply. After an idle hour, one with a ceiling of 10 and a burst of 1,000 got 3,000 at one instant from three servers. README.md only warns of this for reports on a timer, and rule 6 says that a ceiling is given once in total.
- **Reports put a client back by share without limit.** After it reported 60,000, a client with no floor got 1 of the next 60,000 pulls beside an equal.
- **One call with a time in the future stops the queue's clock for everyone.** After a withdrawal that found nothing was given a time an hour ahead, a client with a ceiling of 100 got its burst, and then a `:wait` of an hour.
- **If the floors don't fit, a short line gets less and less.** Beside a long line with a floor of 1,000, on a server of 1,000 a second, a client with a floor of 100 and two requests waiting fell to 3 a second within 100 s.
- **Withdrawing a costly request can hold up other floors,** which is NOTES.md's first open question. When a client with a floor and a ceiling of 100 withdrew a request of 1,000 that had waited 9 s, a bystander with a floor of 600 and two waiting got nothing for 0.5 s.
- **Canceling requests one at a time takes quadratic time.** It took 4.6 s to cancel each of a line of 50,000 by its id.

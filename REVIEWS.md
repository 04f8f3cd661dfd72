# Reviews
Each review describes the commit that it names. Bugs 1 to 5 have since been fixed.

## 2027-01-07, of 538bc8c
I called the library from a project of my own, and found three bugs. Rates are in units a second, and the rules are NOTES.md's.

These showed nothing wrong:
- 20,000 random runs of 2,000 calls, with the largest costs, rates, shares and reports, and times that go back or reach either end. Nothing panicked, was lost or came out of order, and each `:wait` that I checked was exact.
- 300 crowds whose callers time out and are withdrawn. Each client was within 1% of its floor plus its share.
- A million clients, requests of a megabyte, the demo, and README.md's two programs. A withdrawal's test that can fail doesn't compile.

### Bugs
**1. A client that follows "Keeping a floor" loses its floor while another client makes up arrears.**
- Input: the server takes 1 ms a unit, and never stalls. A has no floor, and keeps two requests of cost 100 waiting. B has a floor of 300 and a ceiling of 900 with a burst of 3, and pushes 100,000 requests of cost 1 at the start. C has a floor of 600 and no ceiling, and from 60 s on keeps 63 requests of cost 1 waiting. Shares are 1.
- Right answer: C gets 600 a second, by rule 7 and "Keeping a floor". The floors fit, the hold-up is 101 ms, and so C needs 62 waiting. B's burst is too small for B to be sure of its own floor, but nothing makes C's depend on that.
- What it did: C got **100 a second for 12 seconds**, and B got 900. With a ceiling of 600 and a burst of 10 for B, C got 400 a second for 22 seconds. With a ceiling of 600 and a burst of 63, C got its floor.
- It also happens when every request costs 1 and everyone follows the advice. Give B a ceiling of 1,000 with a burst of 100. It reports nothing, pushes its 100,000, and reports 20,000 by share, all at the start. A and C each keep two waiting from the start, and the server pulls each millisecond. From 20 s to 28 s, C got **4 units in place of 4,800**.

**2. A client that has had more than 2^32 units elsewhere is shut out when it moves to another server.**
- Input: the unit is a byte. A client has a ceiling of 100,000,000 with a burst of 4,000,000, and requests of 1,000,000. It reports to west once, and is then served by east for an hour at its ceiling, which its `Tracker` records (360,000 requests). It then pushes 100 requests to the idle west, each after `report_for("west")`.
- Right answer: west serves 4 and says to wait 10 ms, as it does when every number is in kilobytes. The client never went over its ceiling, rule 6 promises it that ceiling, and "Choosing a unit" says that the unit's size doesn't matter while costs, rates and bursts are under 2^32.
- What it did: west served 1, and said to **wait 3,557 seconds**. A floor is lost too. With a floor of 100,000,000 in place of the ceiling, beside a busy client with a share of 1,000,000, it got 39 requests in its first 50 minutes at west. In kilobytes it got its 300,000.

**3. A floor that's taken away and given back is charged for service from before that.**
- Input: A has a floor of 100 on both servers, and B has a share of 1,000,000. A reports to west once, and east then serves it by floor for an hour (360,000 units). A is set to `Profile {}`, and a second later gets its floor back. Then A and B each keep two requests waiting at west, which pulls each millisecond. A sends `report_for("west")` with each request.
- Right answer: A gets 6,001 in the first minute, as it does if the floor is never taken away. It never had more than its floor, rules 6 and 7 promise it that, and NOTES.md says that a client that had no floor is due at once.
- What it did: A got **1 request in that minute, and nothing by floor for an hour**. Taking a ceiling away and giving it back does no such harm.

### Gaps for the owner to decide
README.md or NOTES.md allows each of these, but they could hurt a user.
- **After a stall, a client that drops what has timed out gets nothing until the others have caught up.** On a server of 1,000 a second, A has a floor of 100, sends 200 a second, and withdraws what has waited 900 ms. B has a floor of 800 and a long line. After a stall of 10 s, A got nothing for 36 s.
- **A burst is given once for each server,** even to a client that reports with every request and at every reply. After an idle hour, one with a ceiling of 10 and a burst of 1,000 got 3,000 at one instant from three servers. README.md only warns of this for reports on a timer, and rule 6 says that a ceiling is given once in total.
- **Reports put a client back by share without limit.** After it reported 60,000, a client with no floor got 1 of the next 60,000 pulls beside an equal.
- **One call with a time in the future stops the queue's clock for everyone.** After a withdrawal that found nothing was given a time an hour ahead, a client with a ceiling of 100 got its burst, and then a `:wait` of an hour.
- **If the floors don't fit, a short line gets less and less.** Beside a long line with a floor of 1,000, on a server of 1,000 a second, a client with a floor of 100 and two requests waiting fell to 3 a second within 100 s.
- **Withdrawing a costly request can hold up other floors,** which is NOTES.md's first open question. When a client with a floor and a ceiling of 100 withdrew a request of 1,000 that had waited 9 s, a bystander with a floor of 600 and two waiting got nothing for 0.5 s.
- **Canceling requests one at a time takes quadratic time.** It took 4.6 s to cancel each of a line of 50,000 by its id.

## 2027-01-07, of f378d82
I called the library from a project of my own, looked where the review above didn't, and found two more bugs. The code hasn't changed since that review. Unless a case says otherwise, each server pulls once a millisecond, and costs and shares are 1.

These showed nothing wrong:
- 10,000 random runs of 1,000 calls, beside the library as it was before withdrawals (f3196ff). Every answer was the same. That also held with a later clock, and with extra requests that were pushed behind another and withdrawn at once. The benchmark is within about 10% of what it was.
- 1,500 random crowds on 2, 3 or 12 servers of different speeds, and 1,200 on one server. Every client got its floor. In all but four crowds, each also got at least 95% of its floor plus its share. One of the four led to bug 5, and I didn't trace the other three.
- Replies that take up to 200 ms to reach a client of three servers. It got its floor, its ceiling and its share just once.

### Bugs
**4. A stall that was made up long ago costs a client its floor at a failover.**
- Input: on both east and west, A has a floor of 100, and B has a share of 1,000,000 and keeps two requests waiting. A keeps 10,000 waiting at east and two at west. It sends its `Tracker`'s report with each request, at each reply and every 100 ms. Neither server pulls for the first 60 s, and both then work steadily. At 3,600 s, east stops for good.
- Right answer: west gives A 6,000 in the next minute, by rules 6 and 7. A has had just its floor (360,004 in the hour), it has kept both servers told, and neither has been behind for 58 minutes. It does get 5,999 if there's no stall, or if it keeps only two waiting at east.
- What it did: A got **4 requests in that minute**. In the hour before, west had served only 69 of A's, against 204,003 with no stall.
- West needn't stall. Let only east stall, and let A send west a single request at 59 s, and no more until it moves there at 3,600 s. It then got nothing by floor for 59 s. Without that one request, it got its 6,001. After a stall of 10 s, with the request at 9 s, it lost 9 s.

**5. A client that follows the advice on bursts loses over a third of its share beside a crowd that started together.**
- Input: there's one server, with no floors or reports. A has a ceiling of 300 with a burst of 8, B has no ceiling, and 500 others each have a ceiling of 1 with a burst of 8. Everyone keeps two requests waiting, from time 0.
- Right answer: the crowd takes 500 a second, and A and B get 250 each. "Choosing a profile" says that a burst of 8 times the costliest request is enough for a ceiling that's close to the share, and puts the loss at 2% for a ceiling a fifth above it, even with a burst of 2. They do get 250 each if the crowd's starts are spread at random over a second.
- What it did: A got **157 a second and B got 343**, over a whole hour, and A went up to 503 ms with nothing. With the crowd's starts spread over 100 ms, A got 162. It took a burst of about 100 to get 250.
- A also got 157 when the crowd had floors of 1 in place of ceilings, and A and B had shares of 1,000,000. There rule 1 forces the order, so it's only the advice that's wrong.

### Gaps for the owner to decide
README.md or NOTES.md allows each of these, or doesn't rule it out, but they could hurt a user.
- **Two waiting requests don't keep a floor if workers finish together.** Eight workers that each took 8 ms, and pulled at the same instant, gave a client with a floor of 600 only 374 a second, beside a share of 1,000,000. Sixteen that took 16 ms gave it 187. It had two waiting at every pull, which README.md says is "always enough" at a steady pace, and a user may well think that such a pool is steady.
- **A lower rate that reaches one server a second late is charged at the next failover.** A client with two waiting at each server had its floor lowered from 900 to 10 at west, and a second later at east. When east stopped ten minutes later, the client got 2 requests in the next minute, against 599 if both changes came at once. A ceiling did the same, on an idle server.
- **A client with a floor that's removed and added again can shut out every share.** One with a floor of 1 and a ceiling of 10 was added for each request and removed after it, as a server might do for each connection. It got all of 60,000 pulls, and a busy client with a share of 1,000 got none.
- **A line keeps the memory of its longest backlog.** Each of 200 clients in turn had 100,000 Ints waiting, which were all served. The process then held 1.3 GB, with the queue empty.

# Notes

## Rules that must always hold
Each request has a cost, and floors, ceilings, bursts, shares and reports all count those units.

1. A request that's due under its client's floor goes before any that's chosen by share.
2. In any stretch of time, a client gets no more units than its ceiling allows for that time plus its burst, whatever its requests cost, and even if the server is idle or has just stalled.
3. What a client gets by share, here or elsewhere, never uses up its floor.
4. What the floors leave is divided by share among the clients that are waiting and under their ceilings. The server is never told to wait while one of them could be served.
5. Every request comes out exactly once: served, withdrawn, or returned when its client is removed. A client is never charged for one that's withdrawn. The others come out whole and with their costs, in the order that their client sent them.
6. A client that keeps its servers told, as README.md asks, gets its floor, its ceiling's rate and its share once in total, and not once for each server. If it reports too seldom or uses too many servers, its floor is given twice and not withheld.
7. If the floors fit the server, and it works at a steady pace and isn't making up for a stall, a client gets its floor however many others there are, whatever their requests cost, and however their ceilings or reports have held them back. It alone has to follow "Keeping a floor" in README.md. That holds from the moment that it's given a floor, whatever it had elsewhere before.
8. In any run of pulls, two clients that keep their shares, are under their ceilings at each pull and never have an empty line get units by share in proportion, to within five turns of the smaller share. A turn is the costliest request that either has had waiting since the last lull. That holds whatever happened before, and whatever shares and costs the others have or had, unless reports have put one of the two back. Shares are rounded by a few parts in a million.
9. No waiting request costs more than its client's burst. A push or a change of profile that would break that is refused, after any other reason to refuse it, and a refusal changes nothing.
10. No report takes a client more than 2 seconds of its floor and 32 requests ahead of that floor. Those requests are the size of the last that this server gave it by floor, even under an earlier floor, and there are none before the first. In units of any size, a client that has kept within its ceiling loses no more of its floor than that after a move to another server, and still gets its ceiling.

## Other rules
### Time, tags and clients
- A time that's earlier than one that the queue has been given counts as that later one. That includes the time of a withdrawal that found nothing. A `:wait` counts from the time that was passed.
- A request gets its tags when it reaches the front of its client's line. A later report doesn't change them, so reports can't put it off forever. Equal tags go in the order that their clients were added, except that the last in that order takes a removed one's place.
- A client is kept until it's removed, and is a new client if it's then added again. A new client's first request is due at once if it has a floor, and it starts with its whole burst.
- A client is idle whenever its line is empty, however briefly, and saves up neither floor nor share. It keeps the turns that its ceiling has left it owed by share, but only if the share clock hasn't moved since its last turn by share, as when it's back by the next pull.
- A change of profile tags the front request again, and keeps how far ahead the client is by share. A new rate isn't owed for the past, and a new burst doesn't give back what was used of the old one. A client that had no floor is due at once, and one that had no ceiling starts with its whole burst. A change of floor leaves the same requests due, but their deadlines go by the new rate. So they may change places with other clients' due requests, though none counts as due before it arrived.

### Floors and ceilings
- A client is under its ceiling when that allows the whole cost of its front request. Cheaper ones behind it wait too, but other clients don't.
- A request is due once the floor has paid for the client's earlier service by floor, whatever its own cost. But the ceiling wins over a due floor: a request isn't due until its client is under its ceiling. That's so after a stall, and also when it's reports that put the client over, so service by share elsewhere can put off a floor.
- As in the paper, a request can't use a turn of the floor from before it arrived. So a stall or an overload is made up only for the requests that waited through it. What they're owed never expires, and they go before any request with a later deadline.
- A due request has a turn of its client's floor, which lasts the time that the floor takes to give its cost (half a second, for 5 units at 10 a second), and ends at its deadline. The turn starts once the request is due, its ceiling lets it go, and the last turn that its client took has ended. The ceiling is left out of that if, at the last pull before the request was tagged, the server had been behind for more than that turn.
- A request that's due before its turn starts is arrears, and takes no turn if it's served then. When a request is served by floor or tagged again, its client loses the turns from before its ceiling let that request go, as far as the last pull that found the server on time. It's still owed for them, as arrears.
- A pull finds the server on time if no turn that has started is past its deadline, and the server has given at least the waiting clients' floors since a pull last found no such turn. The time after a pull that served nothing doesn't count in that. Otherwise it's behind, and one costly request can be enough to make it so.

### Shares
- A client that its ceiling held back keeps the turn of its front request, and may make up one more by share. If its share is larger than any other that has had a request tagged since the last lull, including one that it had itself, it may make up as many as it gets in one turn of the next largest. Those turns are the size of the request that's being tagged, so an earlier costly one adds nothing.
- Turns by share are staggered, so that a crowd's don't come in a row. Each client has a phase, by the order in which they've had a request tagged since the last lull. One that's new, or has lost turns, takes its first turn without waiting for its phase, and its second is put off by less than a turn. But only four may do that before the share clock moves, and the rest wait. A phase is a fraction of the client's longest turn since it was last new or lost turns, so a request that's costlier than those before it is put off by that fraction of the difference.
- After a lull, all clients are level by share. A request that its ceiling held through the lull keeps its tag, so it goes before newer ones by share, and isn't charged to the share.

### Withdrawals and reports
- A request that takes over a withdrawn one's turn does so under the floor, under the ceiling and by share, whatever reports or lulls have come since that was tagged.
  - Under the floor, its deadline goes by its own cost, and by whether the server was behind when the turn was first tagged. Cheap requests are owed the turns that they waited through behind a costly one, so they can be overdue at once, by up to its cost.
  - By share, its turn can come earlier than it would have, though never later. If it's cheaper, the client gets back what it hasn't yet waited of the delay for its phase, apart from what the new cost accounts for. What it has waited stays part of its phase, rounded up to a whole unit of cost. The same goes for a client that's left with nothing. If it's costlier, it isn't put off for its phase, and the client's next turn is put off instead.
- A report counts in full, apart from rule 10 and these cases:
  - The first since a client was given a ceiling doesn't count against that ceiling, since it may cover any length of time. Nor does the first since a client that had no floor was given one count against that floor. If a client is added with a floor, its reports count against that once it has had a request tagged.
  - Reports count against a share only once the client has had a request tagged since the last lull. They can put it back by 2^63 units, or by 2^32 once more than 10,000 of the largest reports have used up half of the share clock.
  - A `Tracker` drops whatever doesn't fit in a report.

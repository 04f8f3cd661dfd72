# Notes

## Open questions about the spec
- **Does service under the floor count toward a client's share?** SPEC.md says "a weighted share of what is left" and "divides the rest by share", so here it doesn't: a client gets its floor *plus* its share of the rest. The mClock paper counts it, so there a client gets the *greater* of the two. With 300 requests a second, equal shares and one floor of 100, this queue gives 200 and 100, and the paper gives 150 and 150.
- **What if a request is due under its floor, and serving it would break the ceiling?** That can happen after the server stalls. The ceiling wins, since SPEC.md allows no exception to it: a request isn't due until its client is under its ceiling. What the client is owed is kept, and is served as fast as the ceiling allows.

## Rules that must always hold
1. A request that's due under its client's floor goes before any that's chosen by share.
2. In any stretch of time, a client gets no more than its ceiling allows for that time plus its burst, even if the server is idle or has just stalled.
3. What a client gets by share, here or elsewhere, never uses up its floor.
4. What the floors leave is divided by share among the clients that are waiting and under their ceilings. The server is never told to wait while one of them could be served.
5. Every request comes out exactly once, in the order that its client sent it.
6. A client that reports what other servers gave it gets its floor, its ceiling and its share once in total, and not once for each server.

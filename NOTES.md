# Notes

## Rules that must always hold

1. No segment is ever scheduled to carry more than its capacity, even when two trades are accepted at once, or a gate is corrected. A refusal names the bottleneck.
2. My turn goes to someone else only if we both agreed to the same terms, so an acceptance that states terms of its own moves no water. If we agreed on a part, only that part leaves me, and the rest stays mine.
3. Nothing changes hands at or after the local midnight before the earliest turn in the trade. For a part, that goes by the whole turn's start.
4. Each turn has exactly one holder, and a trade moves all of its turns and parts or none. An id always means the same times and flow, so a turn that's cut is gone, and each piece has a new id.
5. Only I can offer, accept or withdraw in my name. Only the manager can enter the canal and its schedule.
6. What the service has confirmed is still there after a crash.
7. An offer holds just the turns and parts that I listed, and a trade that's fair, in time and within the capacities and quotas goes through.
8. Only its two farmers and the manager can read a trade. The others only see the schedule, and so which turns have changed hands or been cut.
9. Cutting never makes or loses water. At every moment the pieces' flows add up to the turn's.
10. A gift of a part fits the canal exactly when its flow is within the room shown throughout its period.
11. Only the manager can correct my gate, and that takes no water from anyone. Every turn keeps its id, holder, times and flow.
12. Once my token is replaced, nothing that was done with the old one can trade my turns or use up my share of requests.
13. Even when the server's memory is full, I can find and withdraw my offers, and my token can be replaced.

## Other rules

### The canal

- A corrected gate applies at once, with nobody's consent and no wait for a midnight. It shows on every turn that the farmer holds, even one that's under way or over, and on every item in a trade that names them as its holder. It isn't a trade, so it outdates no offer, even one that no longer fits, and makes no turn count as traded.
- A corrected gate or a new capacity has to carry what's left of the turns that are under way, as well as those to come. A capacity that can't is refused even if the segment is damaged.
- A farmer's name has 1 to 200 characters, and can't be blank.

### Turns

- A turn runs from its start up to but not including its end, so one may start as another ends. One farmer's turns may overlap, and their flows add up.
- When a turn is cut, its holder keeps the time before the part, the flow that's left during it, and the time after it. No piece is empty.
- Pieces are ordinary turns, each with its own midnight. They can be traded and cut again, and are never joined. Every piece counts as traded, even one that stayed with its holder.
- The room that's shown for a turn takes the rest of the schedule as it stands. Open offers and the quotas play no part in it. Each page is worked out when it's asked for, and starts where the last one ended.

### Trades

- A trade may be one-sided, as a gift or a request, and needs both farmers' consent all the same.
- An offer lists a turn only once, whole or in part. A part that is all of its turn is the whole turn, which keeps its id. A null in a part is the same as leaving that field out.
- An offer is its proposer's consent. To change the terms, withdraw it and make another. One that has expired or is outdated can still be withdrawn.
- An offer cuts nothing, and reserves neither its turns nor any capacity. It's checked for overload when it's made, and again when it's accepted, by the gates and capacities of that time. If it's refused then, it stays open.
- A cut outdates the other offers that list the turn, even those for different hours. An outdated offer never opens again, even if the turn comes back to its old holder.

### Deadlines

- The midnight before a turn that starts at exactly 00:00 is that same instant, so all the turns of one local day share a deadline. If the clocks skip midnight, the deadline is when they jump, and if they repeat it, it's the first time.
- If a change of `TIME_ZONE` or of its clock rules moves midnight, an open offer closes at the earlier of that midnight and the one that it was made with. A trade that was accepted or withdrawn shows the one that it was made with.

### Tokens

- Replacing a farmer's token leaves the offers that were made to them open. It changes no turn, nor any trade that was accepted or withdrawn.
- Idempotency keys belong to the farmer, and outlast a token. So to make an outdated offer again, send a new key.

### Quotas

- The quotas are 1,000 segments, 100,000 farmers, 50,000 turns that haven't ended, and 200 offers by one farmer in 24 hours. A new token starts a new quota of offers, or a thief could use up the farmer's for a day. Going over a quota gets 409. Pieces count as turns, and an acceptance that would make too many leaves its offer open.
- A request may add 1,000 turns, or offer 100 each way. A flow or a capacity is at most 1,000,000,000 L/s. A token with over 16 requests under way gets 429.
- Once the server's memory is full, new offers get 507, and so may other writes. A withdrawal's idempotency key isn't kept then, so a repeat gets 409 `withdrawn`.

## Known limits

- Cutting has no limit for each farmer, and no shortest piece. One trade can add 600 turns, so two farmers who cut theirs into slivers can use up the quota of turns, which everyone shares, in 84 trades. The manager can't remove pieces, so nobody can then enter or cut a turn until some have ended, or untraded ones are removed. Whole turns still trade.
- Gates are corrected one at a time, so two farmers on each other's full branches are both refused. To put them right, raise one branch's capacity, correct both gates, and lower it again. The farmer who belongs on that branch goes first.
- A turn that has been traded or has started can't be removed, so one that ends in 2072 by mistake holds its capacity until 2072.
- Every trade is kept in memory for good, and so is every turn that wasn't removed or cut. A farmer who makes the largest offers that the quota allows adds 10 MB a day with whole turns, which fills a server of 1 GB in about 75 days, or about twice that much with parts. Nobody can then offer until it's given more memory.
- A full server gives 503 to a request that needs more than about a hundredth of its memory. So a page of 1,000 farmers or turns may need a smaller `?limit=`. On one of only 32 MB, withdrawing an offer of 200 parts may take a second try.
- A read that was begun before its token was replaced is still answered, however long its body takes to arrive. So a thief can see the farmer's trades up to 16 more times. Such a write saves nothing.
- Refused requests aren't limited, so they can hold up an acceptance. With 50,000 turns on a line of 1,000 segments, one farmer who keeps sending refused offers delays it by 0.4 s. Twenty delay it by up to 30 s, which could take it past midnight. With 5,000 turns on 30 segments, twenty delay it by under 0.1 s.

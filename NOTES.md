# Notes

## Open questions about the spec

- **Which midnight precedes a turn that starts at exactly 00:00?** We take that same instant, so all the turns of one local day share a deadline, and such a turn can change hands a second before it starts. The other reading would close such a turn a whole day before one that starts at 00:01.
- **May the manager undo a mistake in the starting schedule?** The spec only says that they enter it. We let them remove a turn that hasn't started and has never been traded. So they can also remove a farmer's turn and enter it for another, without consent and even after midnight. A turn that has been traded or has started is out of their reach, so one that ends in 2072 by mistake then holds its capacity until 2072. The alternatives are to close removals at midnight, and to let a turn be ended with its holder's consent.
- **What if a segment is damaged, and can't carry what's already scheduled?** We refuse the lower capacity and name the overload, since nothing says whose water to cut. If the turns in the way were traded, only more trades can clear it. Meanwhile new trades are still checked against the old capacity. The alternative is to save the lower one, and refuse only what adds to the overload.
- **How long must old trades be kept?** We keep every trade and turn in memory for good. A farmer who makes the largest offers that the quota allows adds 10 MB a day, which fills a server of 1 GB in about 75 days. Nobody can then offer until it's given more memory. The alternative is to delete offers that were never accepted, some time after they close.
- **Should a farmer's refused requests be limited?** They aren't, and an acceptance is timed when its turn to be saved comes, not when it arrives. With 50,000 turns on a line of 1,000 segments, one farmer who keeps sending refused offers delays it by 0.4 s. Twenty delay it by up to 30 s, which could take it past midnight. With 5,000 turns on 30 segments, twenty delay it by under 0.1 s. A quota would only help a little, since offers that succeed cost as much, so a canal that large needs a faster search.
- **Should replacing a token withdraw that farmer's open offers?** It doesn't, which suits a token that was lost. If it was stolen, the thief's offers stand until the farmer withdraws them.
- **Should an offer stay expired if the server's clock is set back?** It opens again, which is right if the clock was fast, and allows a late trade if it's now slow. The alternative is to save each expiry, so that a clock that jumps ahead would end open offers for good.

## Rules that must always hold

1. No segment is ever scheduled to carry more than its capacity, even when two trades are accepted at once. A refusal names the bottleneck.
2. My turn goes to someone else only if we both agreed to the same terms. I can withdraw my offer even when the server's memory is full.
3. Nothing changes hands at or after the local midnight before the earliest turn in the trade.
4. Each turn has exactly one holder, and a trade moves all of its turns or none, without changing their times or flows.
5. Only I can offer, accept or withdraw in my name, and only the manager can enter the canal and its schedule.
6. What the service has confirmed is still there after a crash.
7. An offer holds just the turns that I listed, and a trade that's fair, in time and within the capacities and quotas goes through.
8. Only its two farmers and the manager can read a trade. The others only see the schedule, and so which turns have changed hands.

## Other rules

- A farmer has one gate, which draws through the segment that it's on and all those above it. Gates don't move, and segments and farmers are never removed.
- A turn runs from its start up to but not including its end, so one may start as another ends. One farmer's turns may overlap, and their flows add up.
- A turn can only be entered before it starts.
- Turns are traded whole. A trade may be one-sided, as a gift or a request, and needs both farmers' consent all the same.
- An offer is its proposer's consent, and stands until it's withdrawn, expires or is outdated. To change the terms, withdraw it and make another.
- An offer reserves neither its turns nor any capacity. It's checked for overload when it's made, and again when it's accepted. If it's refused then, it stays open.
- An outdated offer stays so, even if the turn comes back to its old holder.
- The bottleneck is the segment that's furthest over its capacity at the first moment of overload. In a tie it's the one that was entered first.
- If a change of `TIME_ZONE` or of its clock rules moves midnight, an open offer closes at the earlier of that midnight and the one that it was made with. A trade that was accepted or withdrawn shows the one that it was made with.
- If the clocks skip midnight, the deadline is when they jump, and if they repeat it, it's the first time.
- A new capacity applies from now on, and isn't compared with turns that are over.
- The manager can't offer, accept or withdraw. They issue the farmers' tokens, though, so they're trusted not to use one.
- The quotas are 1,000 segments, 100,000 farmers, 50,000 turns that haven't ended, and 200 offers by one farmer in 24 hours. Going over one gets 409.
- Once the server's memory is full, new offers get 507, and so may other writes. Withdrawing an offer and replacing a token still work. Such a withdrawal's idempotency key isn't kept, so a repeat gets 409 `withdrawn`.
- A request may add 1,000 turns, or offer 100 each way. A flow or a capacity is at most 1,000,000,000 L/s. A caller with over 16 requests under way gets 429.

# Notes

## Open questions about the spec

- **Which midnight precedes a turn that starts at exactly 00:00?** We take that same instant, so all the turns of one local day share a deadline. The other reading would close such a turn a whole day before one that starts at 00:01.
- **May the manager undo a mistake in the starting schedule?** The spec only says that they enter it. We let them remove a turn that hasn't started and has never been traded. A traded turn is out of their reach.
- **What if a segment is damaged, and can't carry what's already scheduled?** We refuse the lower capacity and name the overload, since nothing says whose water to cut. If the turns in the way were traded, only more trades can clear it.

## Rules that must always hold

1. No segment is ever scheduled to carry more than its capacity, even when two trades are accepted at once. A refusal names the bottleneck.
2. My turn goes to someone else only if we both agreed to the same terms.
3. Nothing changes hands at or after the local midnight before the earliest turn in the trade.
4. Each turn has exactly one holder, and a trade moves all of its turns or none, without changing their times or flows.
5. Only I can offer, accept or withdraw in my name, and only the manager can enter the canal and its schedule.
6. What the service has confirmed is still there after a crash.

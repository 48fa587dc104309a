# Reviews

## 6 January 2027, at 39f1e33

**No bug found.**

### What was tried

All of this was on the built server, over HTTP. Setting the clock back, below, was a test that isn't committed.

- About 6,500 random turns, corrections, capacities, offers of parts, acceptances and requests for room, on 25 random canals with 64 kills among them. The schedule, the bottlenecks, the room and the paged lists all matched a separate model.
- A real midnight, with an acceptance every 20 ms. Those before it went through, and those from it on got `expired`. Restarts in three other zones only brought a deadline forward.
- 150 races of an acceptance against two corrections, where only one fits. One was saved each time. Twelve copies of an offer under one idempotency key made one trade.
- Strangers, other farmers and replaced tokens. Misspelt, repeated and null fields, odd names, ids and cursors, nanoseconds, leap seconds and turns that end in 9999.
- A journal that's cut short, emptied, removed, damaged or replaced while in use, and a data folder that's replaced or reached through a link.
- Nearly 50,000 turns on a line of 1,000 segments, where the times matched README.md's. A list of 1,000 offers of 200 parts each. Memory filled with offers of 100 turns or parts, every one of which could still be withdrawn, even after a restart.

### For the owner to decide

README.md or NOTES.md names each of these gaps, so none is counted as a bug. Each was seen, and could hurt a user. The worst come first.

1. **A gate that's known to be wrong can't always be corrected, and trades go on by the wrong one.** In the ticket's canal, say that Ann is really on `west` (30). Setting her gate gets 409 `overload`, since A has a flow of 40. Bo and Di can then each give her 30 for 14:00–18:00, which puts 60 down the real `west` with no warning. The manager can't remove those turns, since they've been traded. Two farmers who were entered on each other's full branches both get 409 too, and if both branches leave the source, there's no segment above them to go by, as NOTES.md suggests. Should a correction be saved, and the overload reported?
2. **A damaged segment keeps its old capacity.** Setting `east` to 0 gets 409 while it has turns to carry, and those that have been traded or have started can't be removed. Should the manager be able to override that, or at least close the segment to new trades?
3. **An offer made with a stolen token outlives it.** Offer Cy's turn to Di with Cy's token, and replace the token. Di still accepts, with 200, and the manager can't undo it. Should a new token withdraw the farmer's open offers?
4. **The manager can give away a turn without consent, even after its midnight.** Di's turn was removed ten minutes before its start, and entered again for Bo. The spec says that nothing changes hands unless both farmers agree. Should removals end at midnight too?
5. **A journal that's cut short after a crash loses confirmed changes.** With its last three changes cut off, the server started with one line in the log. A withdrawn offer was open again and was accepted, a replaced token worked, and a corrected gate was wrong again. After a clean stop, it refuses to start on such a journal. Is that enough of a warning?
6. **One farmer's offers can fill the memory for good.** About 2,700 offers of 100 parts filled a server of 128 MB, which is two weeks of one farmer's quota. Withdrawing them all and restarting didn't help. Besides the 507 that NOTES.md gives, `GET /trades` then gets 503 for a page of those offers, so a farmer needs a small `?limit=` to find one to withdraw. Should old trades be dropped?
7. **Refused offers can hold up an acceptance.** On the largest canal, twenty farmers who kept sending them delayed one by 29 s, and it's timed at the end of that wait. One farmer delayed it by 0.5 s. Should it be timed when it arrives?
8. **A turn that starts at 00:00 can be traded until the instant that it starts,** so the gatekeepers get no notice. Should it close a day earlier?
9. **Setting the server's clock back reopens an expired offer.** One was refused as `expired` at 00:30, and accepted once the clock had gone back an hour. Should an expiry be saved?

Two more were seen, which the ticket settles. Two farmers used up the shared quota of turns with 82 trades of slivers, in 39 s. A turn that's over can show a corrected gate whose segment couldn't have carried it.

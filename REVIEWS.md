# Reviews

## 6 January 2027, a second review, at e779144

**One bug found.**

### Bug: a stolen token can lock its farmer out after it's been replaced, so they can't withdraw the thief's offer

**Input,** on the built server, with the ticket's canal:

1. With Cy's token, a thief sends `POST /trades` with `{"partner": "di", "give": [C]}`, and gets 201.
2. The thief opens 16 connections. On each they send the headers of `POST /trades`, with that token, `Content-Type: application/json` and `Content-Length: 60000`, and then one space every 20 s.
3. The manager sends `POST /farmers/cy/token`, and gets 200. A new request with the old token now gets 401.
4. With the new token, and one request at a time, Cy sends `GET /trades` and `POST /trades/:id/withdraw`.
5. Di accepts the offer.

**The right answer** is 200 for both of Cy's requests, and 409 `withdrawn` for Di, so C stays Cy's. NOTES.md's remedy for a stolen token is to replace it and have the farmer withdraw the thief's offers, and its rule 2 says that a turn only goes with its holder's consent. It does give 429 to "a caller with over 16 requests under way", but Cy has just one. The others are someone else's, under a token that's no longer valid.

**What the program did.** Every one of Cy's requests got 429 `too_many`, "this account has too many calls open", for all of the nine minutes that this was kept up, on an otherwise idle server. Replacing the token a second time didn't help, and the manager got 403 for trying to withdraw the offer. Di then accepted with 200, and C became Di's. The manager got 409 `traded` for trying to remove it. Cy was let in as soon as the thief finished one of the 16 requests.

This goes beyond the earlier review's third question, where Cy could still withdraw the offer.

### What else was tried

All of this was on the built server, and showed no bug.

- Data written by the releases before parts (6a6c986) and before corrections (45a7f47), after a kill and after a clean stop. Its lists, tokens, open and outdated offers and idempotency keys all carried over. Going back to either release lost nothing, and the older one refused to start.
- About 4,800 deadlines in 312 time zones, around each change of the clocks in 2028, 2040 and 2101, against Python's. They matched in 306 zones. The other six are in Canada, Morocco and Western Sahara, and were put down to the program's newer database (2026f against 2025b), though that couldn't be confirmed.
- Idempotency keys that were repeated after a crash, by another farmer, with a replaced token, on another route, and on replies with a token or 1,000 turns. No token was in the data or the log.
- 300 races of a whole turn's acceptance, a part's acceptance, a withdrawal and a removal. Each ended as if they'd come one at a time. Of 230 offers from one farmer on eight connections, exactly 200 were made, and the quota outlasted a crash.
- Entering farmers up to the quota of 100,000, through 19 kills and clean stops while busy. None that was confirmed was lost.
- A journal that couldn't grow, which gave 507, lost nothing and still allowed a withdrawal. A second server on the same data, which refused to start. With memory full, a cut, corrections, 31,555 withdrawals and 2,000 new tokens.
- Each `?status=` for each caller, in pages. Another caller's cursor, the edges of `?ends_after=`, odd numbers as a flow, and a stranger who guesses tokens.

### For the owner to decide

The earlier review's questions still stand. These two are small, and aren't counted as bugs.

1. **An acceptance ignores its body.** Cy accepted an offer of all of B (30 L/s) with `{"give": [{"turn": B, "flow": 5}]}`, and got 200 and all of B. A farmer who meant that as a counter-offer can't undo it alone. Should a body get 400?
2. **A `MANAGER_TOKEN` that ends in a newline starts a server that the manager can't sign in to.** They get 401. Should it be refused at startup?

## 6 January 2027, at 39f1e33

**No bug found.**

### What was tried

All of this was on the built server, over HTTP. Setting the clock back, below, was a test that isn't committed.

- About 6,500 random turns, corrections, capacities, offers of parts, acceptances and requests for room, on 25 random canals with 64 kills among them. The schedule, the bottlenecks, the room and the paged lists all matched a separate model.
- A real midnight, with an acceptance every 20 ms. Those before it went through, and those from it on got `expired`. Restarts in three other zones only brought a deadline forward.
- 150 races of an acceptance against two corrections, where only one fits. One was saved each time. Twelve copies of an offer under one idempotency key made one trade.
- Strangers, other farmers and replaced tokens. Misspelt, repeated and null fields, odd names, ids and cursors, nanoseconds, leap seconds and turns that end in 9999.
- A journal that's cut short, emptied, removed, damaged or replaced while in use, and a data folder that's replaced or reached through a link.
- Nearly 50,000 turns on a line of 1,000 segments, where the times matched README.md's. A list of 1,000 offers of 200 parts each. Memory filled with offers of 100 turns or parts, every one of which could still be withdrawn, even after a restart.

### For the owner to decide

README.md or NOTES.md names each of these gaps, so none is counted as a bug. Each was seen, and could hurt a user. The worst come first.

1. **A gate that's known to be wrong can't always be corrected, and trades go on by the wrong one.** In the ticket's canal, say that Ann is really on `west` (30). Setting her gate gets 409 `overload`, since A has a flow of 40. Bo and Di can then each give her 30 for 14:00–18:00, which puts 60 down the real `west` with no warning. The manager can't remove those turns, since they've been traded. Two farmers who were entered on each other's full branches both get 409 too, and if both branches leave the source, there's no segment above them to go by, as NOTES.md suggests. Should a correction be saved, and the overload reported?
2. **A damaged segment keeps its old capacity.** Setting `east` to 0 gets 409 while it has turns to carry, and those that have been traded or have started can't be removed. Should the manager be able to override that, or at least close the segment to new trades?
3. **An offer made with a stolen token outlives it.** Offer Cy's turn to Di with Cy's token, and replace the token. Di still accepts, with 200, and the manager can't undo it. Should a new token withdraw the farmer's open offers?
4. **The manager can give away a turn without consent, even after its midnight.** Di's turn was removed ten minutes before its start, and entered again for Bo. The spec says that nothing changes hands unless both farmers agree. Should removals end at midnight too?
5. **A journal that's cut short after a crash loses confirmed changes.** With its last three changes cut off, the server started with one line in the log. A withdrawn offer was open again and was accepted, a replaced token worked, and a corrected gate was wrong again. After a clean stop, it refuses to start on such a journal. Is that enough of a warning?
6. **One farmer's offers can fill the memory for good.** About 2,700 offers of 100 parts filled a server of 128 MB, which is two weeks of one farmer's quota. Withdrawing them all and restarting didn't help. Besides the 507 that NOTES.md gives, `GET /trades` then gets 503 for a page of those offers, so a farmer needs a small `?limit=` to find one to withdraw. Should old trades be dropped?
7. **Refused offers can hold up an acceptance.** On the largest canal, twenty farmers who kept sending them delayed one by 29 s, and it's timed at the end of that wait. One farmer delayed it by 0.5 s. Should it be timed when it arrives?
8. **A turn that starts at 00:00 can be traded until the instant that it starts,** so the gatekeepers get no notice. Should it close a day earlier?
9. **Setting the server's clock back reopens an expired offer.** One was refused as `expired` at 00:30, and accepted once the clock had gone back an hour. Should an expiry be saved?

Two more were seen, which the ticket settles. Two farmers used up the shared quota of turns with 82 trades of slivers, in 39 s. A turn that's over can show a corrected gate whose segment couldn't have carried it.

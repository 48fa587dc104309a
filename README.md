# Canal water turn exchange

An HTTP service where farmers trade timed irrigation turns on a branching canal. The manager enters the segments, the farmers and the starting schedule. A farmer offers a trade of whole turns or parts of them, and it takes effect if the other farmer accepts before the local midnight preceding its earliest turn, and no segment would be overloaded.

## Running it

    stet build
    export MANAGER_TOKEN=$(head -c 24 /dev/urandom | base64) TIME_ZONE=Asia/Kolkata
    tmp/main &

Both variables are required. The token is read only from the environment, and has to be 16 to 2,048 bytes of UTF-8, with no control character and no space at either end, or the server won't start. It listens on `HOST` (127.0.0.1) and `PORT` (8080), and keeps its data in the folder `DATA` (data). To serve other machines, put it behind TLS and list its names in `HOSTS`.

Here Ann gives Bo a turn, once the manager has widened his branch:

    call() { curl -s -X "$2" "127.0.0.1:8080$3" -H "Authorization: Bearer $1" ${4:+--json "$4"}; }
    first() { grep -o "\"$1\":\"[^\"]*" | head -1 | cut -d'"' -f4; }

    call $MANAGER_TOKEN POST /segments '{"id": "main", "capacity": 100}'
    call $MANAGER_TOKEN POST /segments '{"id": "east", "upstream": "main", "capacity": 30}'
    ANN=$(call $MANAGER_TOKEN POST /farmers '{"id": "ann", "name": "Ann", "gate": "main"}' | first token)
    BO=$(call $MANAGER_TOKEN POST /farmers '{"id": "bo", "name": "Bo", "gate": "east"}' | first token)
    TURN=$(call $MANAGER_TOKEN POST /turns '{"turns": [{"holder": "ann", "flow": 40,
      "starts": "2035-06-01T06:00:00+05:30", "ends": "2035-06-01T09:00:00+05:30"}]}' | first id)

    OFFER='{"partner": "bo", "give": ["'$TURN'"]}'
    call $ANN POST /trades "$OFFER"
    # {"error":"overload","message":"a segment would carry 40 L/s, and its capacity is 30 L/s",
    #  "bottleneck":{"segment":"east","at":"2035-06-01T00:30:00Z","load":40,"capacity":30}}

    call $MANAGER_TOKEN PATCH /segments/east '{"capacity": 40}'
    TRADE=$(call $ANN POST /trades "$OFFER" | first id)
    call $BO POST /trades/$TRADE/accept
    call $BO GET '/turns?holder=bo'

Bo then sees how much of it would fit at Ann's gate, and gives her back half the flow of its last hour:

    call $BO GET "/turns/$TURN/room?to=ann"
    # {"items":[{"starts":"2035-06-01T00:30:00Z","ends":"2035-06-01T03:30:00Z","flow":40}],"next":null}

    PART='{"turn": "'$TURN'", "starts": "2035-06-01T08:00:00+05:30", "flow": 20}'
    TRADE=$(call $BO POST /trades '{"partner": "ann", "give": ['"$PART"']}' | first id)
    call $ANN POST /trades/$TRADE/accept
    call $ANN GET /turns

## Routes

| Route | Who | What it does |
|-|-|-|
| `POST /segments` | Manager | Adds `{id, upstream, capacity}`. With no `upstream`, it leaves the source |
| `PATCH /segments/:id` | Manager | Sets `{capacity}` |
| `POST /farmers` | Manager | Adds `{id, name, gate}`, where `gate` is a segment. The reply has their `token`, which is shown once |
| `PATCH /farmers/:id` | Manager | Sets `{gate}`, and all of the farmer's turns follow it at once. If that would overload a segment from now on, it gets 409 `overload` |
| `POST /farmers/:id/token` | Manager | Replaces a farmer's token, which outdates the open offers that they proposed |
| `POST /turns` | Manager | Adds all or none of `{turns: [{holder, starts, ends, flow}]}` |
| `DELETE /turns/:id` | Manager | Removes a turn that hasn't started and was never traded |
| `GET /segments`, `GET /farmers`, `GET /turns/:id` | Signed in | |
| `GET /turns` | Signed in | Lists turns in the order that they end. Takes `?holder=`, and `?ends_after=`, which is now unless given |
| `GET /turns/:id/room` | Signed in | Lists `{starts, ends, flow}` in time order: the most of the turn that could then be given to the farmer `?to=` with no overload. After the turn's midnight it gets 409 `expired` |
| `POST /trades` | Farmer | Offers `{partner, give, receive}`, the last two being lists of turn ids and parts |
| `POST /trades/:id/accept` | Its partner | Hands over all of its turns and parts |
| `POST /trades/:id/withdraw` | Its proposer | Takes the offer back |
| `GET /trades`, `GET /trades/:id` | Its two farmers, and the manager | The list has the newest first, and takes `?status=` |
| `GET /healthz` | Anyone | |

- Flows and capacities are whole litres per second. Times are RFC 3339 with an offset, and come back in UTC. A segment's or a farmer's id has up to 64 lower-case letters, digits and hyphens.
- A part is `{turn, starts, ends, flow}`, where `turn` is an id and the other three are the turn's own if they're left out. It has to lie within the turn. In a trade, each item shows what would change hands, and its `part_of` is the whole turn's `{starts, ends, flow}`, or null if it goes whole.
- Accepting a part cuts its turn, which is then gone. The part and up to three pieces that stay with the holder become new turns, whose `cut_from` is the old id. Any other turn's is null.
- A trade is `open`, `accepted`, `withdrawn`, `expired` (its `deadline` has come) or `outdated` (one of its turns has since been traded, cut or removed, or its proposer's token has been replaced). Accepting one that isn't open gets 409, with that word as its `error`.
- Accepting, withdrawing, removing a turn and replacing a token take no input. With a query parameter, or any body but an empty one or `{}`, they get 400 and change nothing.
- A list is `{items, next}`. Pass `next` as `?cursor=` for more, and `?limit=` for up to 1,000 at a time. A page of trades may end before its limit, so go on until `next` is null. One always has room for 100 trades of one or two turns each.
- A refusal is `{error, message}`, with the `field` at fault or the `bottleneck` if there is one.
- To retry a write without doing it twice, send the same `idempotency-key` header.

## What's proved, and what isn't

**Proved for every route,** including any that's added later:
- No segment is scheduled to carry more than its capacity, now or at any later moment. Each turn counts through its holder's gate.
- A turn's holder is always a farmer. Its holder, times and flow stay as they are until a trade that lists it is accepted. It then goes to the other farmer with the same times and flow, or is cut if a part was listed. A trade moves all of its turns and parts, or none.
- A cut gives the other farmer just the agreed part, and leaves the rest with the holder. No water is made or lost at any moment. Each piece has a new id, and counts as traded.
- Only its proposer offers or withdraws a trade. Only its partner accepts it, and only before its deadline. It's accepted or withdrawn at most once.
- An offer is never accepted once its proposer's token has been replaced. For an offer from a release before this rule, that counts only replacements since the upgrade.
- A trade's terms never change. They don't include the farmers' gates, which the manager can correct after an offer is made.
- A new offer's deadline is the start of the local day of its earliest turn. No turn is traded or cut once its own local day has started, even if the server's time zone has been changed since the offer. Both are proved for years before 9999.
- Only the manager changes segments and farmers, and none is ever removed. The canal stays a tree, and every gate is on a segment.
- Apart from cuts, only the manager adds or removes a turn, and only before it starts. A turn that's been traded can't be removed. The manager can still remove an untraded one and enter it for another farmer, with nobody's consent, even after its midnight.
- Only the manager changes a farmer's gate. Doing so adds and removes no turn or trade, and every turn keeps its id, holder, times and flow.

**Proved of the functions that today's routes call:**
- The search for an overload misses none in the period that it checks, and reports no false one. It gives the first moment, the segment that's then furthest over (the earliest entered, in a tie), and its true load.
- An offer holds just the turns and parts that its proposer listed, each on the side where they listed it, and making it changes nothing else. It's only made if the canal would carry it, with just those parts moved.
- A fair offer is made. It's fair if the two farmers hold its turns, none is listed twice, each part is within its turn, each turn's midnight is still to come, and the trade would fit the capacities.
- Its partner can accept an offer while it's open and would still fit. Its proposer can withdraw it until it's accepted or withdrawn.
- The room for a turn covers all of the turn's time, in order, and neighbouring periods have different flows. A gift of a part fits the canal exactly when its flow is within that room throughout its period.
- A correction sets that farmer's gate, and changes nothing else. It's refused for an overload exactly when the gate would move and a segment would then be over its capacity, now or later.
- A farmer who asks to see, accept or withdraw a trade between others is refused just as if it didn't exist.

**Where the proofs stop:**
- They go by the gates and capacities on record. If a corrected gate or a lower capacity is refused, trades are still checked against the old one, so the real canal can be overloaded.
- They say nothing of past overloads. Turns that are over can show more than a segment could carry, once a gate is corrected or a capacity lowered.
- A caller is whoever their token says. The manager issues the farmers' tokens, so could act as any of them. A thief can too until the token is replaced, and a trade that's accepted by then stands.
- A fair request can still be refused by a quota or a limit on its size, because its token was replaced, or because the server is full or too busy. Nor do the proofs rule out a panic, which saves nothing.
- "Now" is the server's clock when it starts work on a change, which on a busy server is later than when the request came. If the clock is set back, an expired offer can be open again.
- They trust the time zone database, which is built into the program. Rebuild it with a newer one when the local clocks' rules change.
- They trust the store to save changes one at a time, and never to repeat the id of a turn that's gone.
- They start from an empty store, and the rules aren't checked again when the data is loaded. The server won't start if it finds its journal damaged. But if the journal is cut short after a crash, it starts without the missing changes, and only says so in the log.

**Checked on every change,** which is discarded if it fails: the quotas, and that the caller's token hasn't been replaced. The rules that are proved for every route are checked too, as a second line of defence.

**Only tested:**
- Signing in, which decides who the caller is and whether they're the manager, and that the server only starts if the manager can sign in.
- That a replaced token's requests and offers don't count against the new one's limits.
- Reading a request, and passing it to the proved functions. That includes refusing an acceptance that states terms of its own.
- That the manager's valid changes go through, and are saved as they were sent. That includes finding the segment that a `gate` or an `upstream` names.
- What the replies say, including the bottleneck and the gates that they show, and that the list of trades shows nothing of other farmers'.
- Splitting the trades and the room into pages, and when a request for room is refused.
- That an offer can be found and withdrawn, and a token replaced, when memory is full, and that what's confirmed survives a crash.

The tests also race trades and corrections against each other, crash the server as it saves, and run it at its limits. They compare it with a plain model, through cuts, removals, corrected gates, restarts, changes of time zone and days when the clocks change.

With 50,000 turns at the end of 1,000 segments in a line, a trade that spans the whole schedule takes about a second, or 1.4 s if it cuts 200 turns, and other writes wait for it. Correcting a gate takes about a second too. A page of room takes up to 0.6 s.

# Canal water turn exchange

An HTTP service where farmers trade timed irrigation turns on a branching canal. The manager enters the segments, the farmers and the starting schedule. A farmer offers a trade, and it takes effect if the other farmer accepts before the local midnight preceding its earliest turn, and no segment would be overloaded.

## Running it

    stet build
    export MANAGER_TOKEN=$(head -c 24 /dev/urandom | base64) TIME_ZONE=Asia/Kolkata
    tmp/main &

Both settings are required, and the token needs at least 16 bytes. It listens on `HOST` (127.0.0.1) and `PORT` (8080), and keeps its data in the folder `DATA` (data). To serve other machines, put it behind TLS and list its names in `HOSTS`.

Here Ann gives Bo a turn, once the manager has widened his branch:

    call() { curl -s -X "$2" "127.0.0.1:8080$3" -H "Authorization: Bearer $1" ${4:+--json "$4"}; }
    first() { grep -o "\"$1\":\"[^\"]*" | head -1 | cut -d'"' -f4; }

    call $MANAGER_TOKEN POST /segments '{"id": "main", "capacity": 100}'
    call $MANAGER_TOKEN POST /segments '{"id": "east", "upstream": "main", "capacity": 30}'
    ANN=$(call $MANAGER_TOKEN POST /farmers '{"id": "ann", "name": "Ann", "gate": "main"}' | first token)
    BO=$(call $MANAGER_TOKEN POST /farmers '{"id": "bo", "name": "Bo", "gate": "east"}' | first token)
    TURN=$(call $MANAGER_TOKEN POST /turns '{"turns": [{"holder": "ann", "flow": 40,
      "starts": "2035-06-01T06:00:00+05:30", "ends": "2035-06-01T09:00:00+05:30"}]}' | first id)

    OFFER='{"partner": "bo", "give": ["'$TURN'"]}'
    call $ANN POST /trades "$OFFER"
    # {"error":"overload","message":"a segment would carry 40 L/s, and its capacity is 30 L/s",
    #  "bottleneck":{"segment":"east","at":"2035-06-01T00:30:00Z","load":40,"capacity":30}}

    call $MANAGER_TOKEN PATCH /segments/east '{"capacity": 40}'
    TRADE=$(call $ANN POST /trades "$OFFER" | first id)
    call $BO POST /trades/$TRADE/accept
    call $BO GET '/turns?holder=bo'

## Routes

| Route | Who | What it does |
|-|-|-|
| `POST /segments` | Manager | Adds `{id, upstream, capacity}`. With no `upstream`, it leaves the source |
| `PATCH /segments/:id` | Manager | Sets `{capacity}` |
| `POST /farmers` | Manager | Adds `{id, name, gate}`, where `gate` is a segment. The reply has their `token`, which is shown once |
| `POST /farmers/:id/token` | Manager | Replaces a farmer's token |
| `POST /turns` | Manager | Adds all or none of `{turns: [{holder, starts, ends, flow}]}` |
| `DELETE /turns/:id` | Manager | Removes a turn that hasn't started and was never traded |
| `GET /segments`, `GET /farmers`, `GET /turns/:id` | Signed in | |
| `GET /turns` | Signed in | Lists turns in the order that they end. Takes `?holder=`, and `?ends_after=`, which is now unless given |
| `POST /trades` | Farmer | Offers `{partner, give, receive}`, the last two being lists of turn ids |
| `POST /trades/:id/accept` | Its partner | Hands over all of its turns |
| `POST /trades/:id/withdraw` | Its proposer | Takes the offer back |
| `GET /trades`, `GET /trades/:id` | Its two farmers, and the manager | The list has the newest first, and takes `?status=` |
| `GET /healthz` | Anyone | |

- Flows and capacities are whole litres per second. Times are RFC 3339 with an offset, and come back in UTC. A segment's or a farmer's id has up to 64 lower-case letters, digits and hyphens.
- A trade is `open`, `accepted`, `withdrawn`, `expired` (its `deadline` has come) or `outdated` (one of its turns has since been traded or removed). Accepting one that isn't open gets 409, with that word as its `error`.
- A list is `{items, next}`. Pass `next` as `?cursor=` for more, and `?limit=` for up to 1,000 at a time.
- A refusal is `{error, message}`, with the `field` at fault or the `bottleneck` if there is one.
- To retry a write without doing it twice, send the same `idempotency-key` header.

## What's proved, and what isn't

**Proved,** taking the store and the time zone library at their word:
- No route edits a turn, except by accepting a trade that lists it. It then goes to the other of the two farmers, with the same times and flow, and so does every other turn in the trade. No turn is given to anyone but a farmer.
- A trade is offered and withdrawn only by its proposer, and accepted only by its partner, before its deadline. Its terms never change, and it's accepted or withdrawn at most once.
- An offer's deadline is the start of the local day of its earliest turn, for years before 9999.
- Given the canal and a list of flows through its gates, the search for an overload misses none, at any moment or segment. What it reports is a real overload, at the earliest moment, with the right load.

**Checked on every change,** which is discarded if it fails: that search finds no overload in the period that changed, only the manager changes segments and farmers or adds and removes turns, no traded turn and no farmer is removed, and the canal stays a tree.

**Only tested:** picking out the stored turns and gates to give the search, signing in, who can read a trade, that an offer holds the turns that were asked for, that a fair trade goes through, and what the replies say. The tests also race trades against each other, crash the server as it saves, compare it with a plain model, and run it at its limits. With 50,000 turns at the end of 1,000 segments in a line, a trade that spans the whole schedule takes about a second, and other writes wait for it.

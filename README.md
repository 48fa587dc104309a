# Canal water turn exchange

This is an HTTP service where the farmers along an irrigation canal trade their turns at the water. It stores the canal and its schedule, and refuses any trade that would send more water down a branch than the branch can carry.

The canal is a tree of **segments**. Each one leaves the source or another segment, and has a **capacity** in litres per second. Every farmer has one **gate**, which is on a segment, and their water runs through that segment and all of those above it. A **turn** is the right to draw a given flow for a set period, such as 40 litres per second from 06:00 to 09:00. It has one **holder**, who draws it through their gate.

The canal's **manager** enters the segments, the farmers and the starting schedule. A farmer can then offer another a **trade** of whole turns, or parts of them. It takes effect if the other farmer accepts it before the local midnight that precedes its earliest turn. A traded turn moves to its new holder's gate, so its water may take a different branch. If that would overload a segment, the trade is refused, and the reply names that segment as the **bottleneck**.

## Running it

The server needs two environment variables, and won't start without them:

- `MANAGER_TOKEN` is what the manager signs in with. It's read only from the environment, and has to be 16 to 2,048 bytes of UTF-8, with no control character and no space at either end.
- `TIME_ZONE` is the canal's time zone, such as `Asia/Kolkata`.

It listens on `HOST` (127.0.0.1) and `PORT` (8080), and keeps its data in the folder `DATA` (data). To serve other machines, put it behind TLS and list its names in `HOSTS`.

To try it, run the four blocks below in one bash or sh session, from the project's folder. They need curl 7.82 or later. The first builds the server, which takes a minute or two, starts it with an empty folder for its data, and waits until it answers.

```sh
stet build
export MANAGER_TOKEN=$(head -c 24 /dev/urandom | base64) TIME_ZONE=Asia/Kolkata PORT=8080
DEMO=$(mktemp -d)
DATA=$DEMO/data tmp/main >"$DEMO/log" 2>&1 &
SERVER=$!
curl -s -o /dev/null --retry 30 --retry-delay 1 --retry-connrefused "127.0.0.1:$PORT/healthz" || cat "$DEMO/log"

# `call TOKEN METHOD PATH [BODY]` prints a reply on a line of its own, and `field NAME` picks a text out of one.
call() { curl -s -w '\n' -X "$2" "127.0.0.1:$PORT$3" -H "Authorization: Bearer $1" ${4:+--json "$4"}; }
field() { grep -o "\"$1\":\"[^\"]*" | head -1 | cut -d'"' -f4; }
```

The manager enters a main line and a narrow branch, with Ann on the first and Bo on the second, and gives Ann a turn. The comments show what's printed, with times in UTC.

```sh
call "$MANAGER_TOKEN" POST /segments '{"id": "main", "capacity": 100}'
# {"id":"main","upstream":null,"capacity":100}
call "$MANAGER_TOKEN" POST /segments '{"id": "east", "upstream": "main", "capacity": 30}'
# {"id":"east","upstream":"main","capacity":30}

ANN=$(call "$MANAGER_TOKEN" POST /farmers '{"id": "ann", "name": "Ann", "gate": "main"}' | field token)
BO=$(call "$MANAGER_TOKEN" POST /farmers '{"id": "bo", "name": "Bo", "gate": "east"}' | field token)
TURN=$(call "$MANAGER_TOKEN" POST /turns '{"turns": [{"holder": "ann", "flow": 40,
  "starts": "2035-06-01T06:00:00+05:30", "ends": "2035-06-01T09:00:00+05:30"}]}' | field id)
```

Ann offers Bo the whole turn, but his branch can't carry it. She asks how much would fit, and offers him that much of its flow. Bo accepts, and each of them then holds a piece of the turn.

```sh
call "$ANN" POST /trades '{"partner": "bo", "give": ["'$TURN'"]}'
# {"error":"overload","message":"a segment would carry 40 L/s, and its capacity is 30 L/s","bottleneck":{"segment":"east","at":"2035-06-01T00:30:00Z","load":40,"capacity":30}}

call "$ANN" GET "/turns/$TURN/room?to=bo"
# {"items":[{"starts":"2035-06-01T00:30:00Z","ends":"2035-06-01T03:30:00Z","flow":30}],"next":null}

TRADE=$(call "$ANN" POST /trades '{"partner": "bo", "give": [{"turn": "'$TURN'", "flow": 30}]}' | field id)
call "$BO" POST "/trades/$TRADE/accept" | field status
# accepted

call "$BO" GET /turns | grep -o '"holder"[^}]*"flow":[0-9]*' | sort
# "holder":"ann","gate":"main","starts":"2035-06-01T00:30:00Z","ends":"2035-06-01T03:30:00Z","flow":10
# "holder":"bo","gate":"east","starts":"2035-06-01T00:30:00Z","ends":"2035-06-01T03:30:00Z","flow":30
```

Finally, stop the server, and remove its data and its log.

```sh
kill $SERVER; wait $SERVER
rm -r "$DEMO"
```

## Routes

Callers sign in with the header `Authorization: Bearer TOKEN`, and bodies are JSON. The manager holds no turns, and can't trade.

| Route | Who | What it does |
|-|-|-|
| `POST /segments` | Manager | Adds `{id, upstream, capacity}`. With no `upstream`, it leaves the source |
| `PATCH /segments/:id` | Manager | Sets `{capacity}`, if that can carry the schedule from now on |
| `POST /farmers` | Manager | Adds `{id, name, gate}`, where `gate` is a segment. The reply has their `token`, which is shown once |
| `PATCH /farmers/:id` | Manager | Sets `{gate}`, and all of the farmer's turns follow it at once. If that would overload a segment from now on, it gets 409 `overload` |
| `POST /farmers/:id/token` | Manager | Replaces a farmer's token, which outdates the open offers that they proposed |
| `POST /turns` | Manager | Adds all or none of `{turns: [{holder, starts, ends, flow}]}`, which have to start in the future |
| `DELETE /turns/:id` | Manager | Removes a turn that hasn't started and was never traded |
| `GET /segments`, `GET /farmers` | Signed in | Lists them. Neither is ever removed |
| `GET /turns/:id` | Signed in | Shows one turn |
| `GET /turns` | Signed in | Lists turns in the order that they end. Takes `?holder=`, and `?ends_after=`, which is now unless given |
| `GET /turns/:id/room` | Signed in | Lists `{starts, ends, flow}` in time order: the most of the turn that could then be given to the farmer `?to=` with no overload. After the turn's midnight it gets 409 `expired` |
| `POST /trades` | Farmer | Offers `{partner, give, receive}`, the last two being lists of turn ids and parts |
| `POST /trades/:id/accept` | Its partner | Hands over all of its turns and parts |
| `POST /trades/:id/withdraw` | Its proposer | Takes the offer back |
| `GET /trades`, `GET /trades/:id` | Its two farmers, and the manager | Lists trades with the newest first, or shows one. The list takes `?status=` |
| `GET /healthz` | Anyone | Answers 200 while the server is up |

- Flows and capacities are whole litres per second. Times are RFC 3339 with an offset, and come back in UTC. A segment's or a farmer's id has up to 64 lower-case letters, digits and hyphens.
- A part is `{turn, starts, ends, flow}`, where `turn` is an id and the other three are the turn's own if they're left out. It has to lie within the turn. In a trade, each item shows what would change hands, and its `part_of` is the whole turn's `{starts, ends, flow}`, or null if it goes whole.
- Accepting a part cuts its turn, which is then gone. The part and up to three pieces that stay with the holder become new turns, whose `cut_from` is the old id. Any other turn's is null.
- A trade is `open`, `accepted`, `withdrawn`, `expired` (its `deadline` has come) or `outdated` (one of its turns has since been traded, cut or removed, or its proposer's token has been replaced). Accepting one that isn't open gets 409, with that word as its `error`.
- Accepting, withdrawing, removing a turn and replacing a token take no input. With a query parameter, or any body but an empty one or `{}`, they get 400 and change nothing.
- A list is `{items, next}`. Pass `next` as `?cursor=` for more, and `?limit=` for up to 1,000 at a time. A page of trades may end before its limit, so go on until `next` is null. One always has room for 100 trades of one or two turns each.
- A refusal is `{error, message}`, with the `field` at fault or the `bottleneck` if there is one. The bottleneck is the segment that's furthest over its capacity at the first moment of overload. In a tie, it's the one that was entered first.
- To retry a write without doing it twice, send the same `idempotency-key` header.

NOTES.md has the finer rules, the quotas and the known limits.

## What's proved, and what's only tested

These five promises are proved for every route, including any that's added later. The server also checks each change against them, and discards one that fails.

1. **No segment is overloaded.** None is scheduled to carry more than its capacity, now or later, even when two trades are accepted at once.
2. **A turn changes hands only if both farmers agree.** One of them offers it, only the other can accept, and the terms never change. An offer can't be accepted twice, or once it's withdrawn, or once its proposer's token has been replaced.
3. **Nothing changes hands after midnight.** An offer's deadline is the start of the local day of its earliest turn. No turn is traded or cut once its own local day has started, even if the server's time zone has been changed since the offer.
4. **A trade moves just what was agreed.** It moves all of its turns and parts, or none. The rest of a turn that's cut stays with its holder, no water is made or lost, and every turn is held by one farmer.
5. **Only the manager changes the canal, the farmers and their gates.** Correcting a gate takes no turn from anyone. Apart from cuts, only the manager adds or removes a turn, and only before it starts. One that has been traded can't be removed.

More is proved of the functions that today's routes call:

- **A fair trade goes through.** An offer holds just what its proposer listed, and is made if it's in time, fits the canal, and lists each of its turns once, as the right farmer's, with any part within it. Its partner can accept it while it's open and still fits, and its proposer can withdraw it until it's accepted.
- **The answers about capacity are exact.** The search for a bottleneck misses no overload in the period that it checks, and reports no false one. The room for a turn is just what would fit. Correcting a gate changes nothing else, and is refused for an overload only if the gate would move and there would be one.
- **A trade is private.** A farmer who asks to see, accept or withdraw one between others is refused just as if it didn't exist.

### Where the proofs stop

- **The manager is trusted.** They issue the tokens, so they could act as any farmer. They can also remove an untraded turn and enter it for someone else, with nobody's consent, even after its midnight.
- **A caller is whoever their token says.** A thief can trade until the token is replaced, and a trade that's accepted by then stands. For an offer from a release before that rule, only a replacement since the upgrade counts.
- **The canal is the one on record.** If a corrected gate or a lower capacity is refused, trades are still checked against the old one, so the real canal can be overloaded. Gates aren't among a trade's terms, so one can be corrected after an offer is made. Turns that are over aren't checked again, and can then show more than a segment could carry.
- **The time is the server's,** when it starts work on a change, which can be later than when the request came. If its clock is set back, an expired offer can be open again. Midnights are proved for years before 9999, and come from a time zone database that's built in, so rebuild with a newer one when the local clocks' rules change.
- **A fair request can still fail.** It may be over a quota or a limit on its size, its token may have been replaced, or the server may be full or too busy. Nor do the proofs rule out a panic, which saves nothing.
- **The store is trusted** to save changes one at a time, and never to repeat an id. The proofs start from an empty store, and data isn't checked against the rules when it's loaded. The server won't start on a damaged journal, but if one is cut short after a crash, it starts without the missing changes, and only says so in the log.

### What's only tested

Signing in is only tested, and so are each token's limits and the settings that the server needs to start. The quotas, and that the caller's token hasn't been replaced, are checked on every change but not proved.

The way in and out of the proved functions is only tested too. That covers reading a request, refusing an acceptance that states terms of its own, and saving the manager's valid changes as they were sent. It also covers what the replies say, such as their pages, the bottleneck and the gates that they show, when a request for room is refused, and that the list of trades shows nothing of other farmers'.

It's also only tested that what's confirmed survives a crash, and that an offer can be found and withdrawn, and a token replaced, when memory is full.

The tests race trades and corrections against each other, crash the server as it saves, and run it at its limits. They also compare it with a plain model, through cuts, removals, corrected gates, restarts, changes of time zone and days when the clocks change. To run the proofs and then the tests, use `stet prove --thorough` and `stet test --thorough --scripts`.

## Speed

With 50,000 turns at the end of 1,000 segments in a line, a trade that spans the whole schedule takes about a second, or 1.4 s if it cuts 200 turns, and other writes wait for it. Correcting a gate takes about a second too. A page of room takes up to 0.6 s.

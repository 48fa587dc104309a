// Tests of the whole server: races, failures, and requests that nobody thought of.
import tasks
import server/access_test { Customer }
import server/request_search
import server/scenarios { Reply, TestClient, anonymous, power_loss, run_command, start }
import server/two_worlds
import ./scenes {
  accept_offer, add_farmer, add_morning, add_offer, add_turn, get_trade, holder_of, manager,
  part_of, periods, post_offer, post_segment, set_capacity, set_gate, signed_in,
  with_five_segments_2027, with_server, with_three_segments_2035, withdraw_offer,
}
import ./moments { june, moment }

with scenarios

// Runs the two requests together, in many different orders.
fn at_once(first: concurrent fn() -> Reply, second: concurrent fn() -> Reply) -> (Reply, Reply) {
  simulate(only: [], () => tasks.all(first, second))
}

test "of two trades that only fit one at a time, one is accepted and the other names the bottleneck" {
  with_five_segments_2027(farmers => {
    // They have no turn and no gate in common, and only meet in the main line.
    eve = add_farmer("eve", "spring")
    (dis, eves) = (add_morning("di", 45), add_morning("eve", 55))
    _ = add_morning("cy", 1)
    to_east = add_offer(farmers.di, "ann", [dis])
    to_west = add_offer(eve, "bo", [eves])
    (east, west) =
      at_once(() => accept_offer(farmers.ann, to_east), () => accept_offer(farmers.bo, to_west))

    (won, lost, holders) = if east.status() == 200 {
      (east, west, "ann eve")
    } else {
      (west, east, "di bo")
    }

    expect won.status() == 200 and lost.status() == 409
    expect lost.text_at("bottleneck.segment") == "main" and lost.int_at("bottleneck.load") == 101
    expect "{holder_of(dis)} {holder_of(eves)}" == holders
  })
}

test "when two farmers accept the same turn at once, one gets it" {
  with_five_segments_2027(farmers => {
    anns = add_morning("ann", 10)
    (to_bo, to_cy) = (add_offer(farmers.ann, "bo", [anns]), add_offer(farmers.ann, "cy", [anns]))
    (bos, cys) =
      at_once(() => accept_offer(farmers.bo, to_bo), () => accept_offer(farmers.cy, to_cy))

    outcome = (bos.status(), cys.status(), holder_of(anns))
    expect outcome is (200, 409, "bo") | (409, 200, "cy")
  })
}

fn periods_of(holder: Str) -> List<Text> { periods(manager().get("/turns?holder={holder}")) }

test "when two farmers accept parts of the same turn at once, it's cut only once" {
  with_three_segments_2035((farmers, turns) => {
    to_di = add_offer(farmers.ann, "di", [part_of(turns.a, ends: june("07:00"))])
    to_bo = add_offer(farmers.ann, "bo", [part_of(turns.a, starts: june("11:00"), flow: 30)])
    (dis, bos) =
      at_once(() => accept_offer(farmers.di, to_di), () => accept_offer(farmers.bo, to_bo))

    held = ["ann", "bo", "di"].map(holder => periods_of(holder).join(", "))
    if dis.status() == 200 {
      expect bos.text_at("error") == "outdated"
      expect held == ["07:00-12:00 at 40", "14:00-18:00 at 30", "06:00-07:00 at 40"]
    } else {
      expect bos.status() == 200 and dis.text_at("error") == "outdated"
      expect held
        == ["06:00-11:00 at 40, 11:00-12:00 at 10", "11:00-12:00 at 30, 14:00-18:00 at 30", ""]
    }
  })
}

test "of two parts that each fill the room, and are accepted at once, one names the bottleneck" {
  with_three_segments_2035((farmers, turns) => {
    dis = add_turn("di", june("06:00"), june("12:00"), 20)
    to_bo = add_offer(farmers.ann, "bo", [part_of(turns.a, flow: 10)])
    to_cy = add_offer(farmers.di, "cy", [part_of(dis, starts: june("10:00"), flow: 10)])
    (bos, cys) =
      at_once(() => accept_offer(farmers.bo, to_bo), () => accept_offer(farmers.cy, to_cy))

    (won, lost) = if bos.status() == 200 { (bos, cys) } else { (cys, bos) }
    expect won.status() == 200 and lost.status() == 409
    expect lost.json_at("bottleneck")
      == `{"segment":"west","at":"2035-06-01T04:30:00Z","load":40,"capacity":30}`
  })
}

test "an offer that's accepted and withdrawn at once ends one way" {
  with_five_segments_2027(farmers => {
    anns = add_morning("ann", 10)
    trade = add_offer(farmers.ann, "bo", [anns])
    (accepted, withdrawn) =
      at_once(() => accept_offer(farmers.bo, trade), () => withdraw_offer(farmers.ann, trade))

    outcome = (accepted.status(), withdrawn.status(), holder_of(anns))
    expect outcome is (200, 409, "bo") | (409, 200, "ann")
  })
}

test "a trade and a lower capacity that don't both fit aren't both saved" {
  with_five_segments_2027(farmers => {
    trade = add_offer(farmers.ann, "cy", [add_morning("ann", 30)])
    (accepted, narrowed) =
      at_once(() => accept_offer(farmers.cy, trade), () => set_capacity("tail", 29))
    expect (accepted.status(), narrowed.status()) is (200, 409) | (409, 200)
  })
}

fn gate_of(turn: Str) -> Text { manager().get("/turns/{turn}").text_at("gate") }

test "a trade and a correction that don't both fit aren't both saved" {
  with_three_segments_2035((farmers, turns) => {
    trade = add_offer(farmers.ann, "di", [turns.a])
    (accepted, corrected) =
      at_once(() => accept_offer(farmers.di, trade), () => set_gate("di", "west"))

    outcome = (accepted.status(), corrected.status(), holder_of(turns.a))
    expect outcome is (200, 409, "di") | (409, 200, "ann")
    expect gate_of(turns.a) == "east"
  })
}

test "of two corrections that only fit one at a time, one is saved" {
  with_three_segments_2035((_, turns) => {
    bos = add_turn("bo", june("10:00"), june("11:00"), 10)
    (bo, cy) = at_once(() => set_gate("bo", "east"), () => set_gate("cy", "east"))
    outcome = (bo.status(), cy.status(), gate_of(bos), gate_of(turns.c))
    expect outcome is (200, 409, "east", "west") | (409, 200, "west", "east")
  })
}

test "a correction and a new token at once are both kept" {
  with_three_segments_2035((farmers, turns) => {
    (corrected, replaced) =
      at_once(() => set_gate("cy", "east"), () => manager().post("/farmers/cy/token", ""))

    expect corrected.status() == 200 and farmers.cy.get("/farmers").status() == 401
    cy = signed_in("cy", replaced.text_at("token"))
    expect cy.get("/turns/{turns.c}").text_at("gate") == "east"
  })
}

test "whatever fails, a correction takes no water, and a confirmed one is kept" {
  with_three_segments_2035((_, turns) => {
    reply = simulate(() => set_gate("cy", "east"))
    expect periods_of("cy") == ["09:00-11:00 at 20"]
    if reply.end is :status(200) { expect gate_of(turns.c) == "east" }

    expect set_gate("cy", "east").status() == 200
    power_loss()
    start([])
    expect gate_of(turns.c) == "east"
  })
}

test "whatever fails, a swap is saved whole or not at all, and a confirmed one is kept" {
  with_five_segments_2027(farmers => {
    (anns, bos) = (add_morning("ann", 40), add_morning("bo", 20))
    trade = add_offer(farmers.ann, "bo", [anns], [bos])
    bo = farmers.bo.with_header("idempotency-key", "accept-once")
    reply = simulate(() => accept_offer(bo, trade))

    outcome = (get_trade(farmers.ann, trade).text_at("status"), holder_of(anns), holder_of(bos))
    expect outcome is ("accepted", "bo", "ann") | ("open", "ann", "bo")
    if reply.end is :status(200) { expect outcome.0 == "accepted" }

    // Someone who got no reply can't tell what happened, so they try again.
    expect accept_offer(bo, trade).status() == 200
    power_loss()
    start([])
    expect holder_of(anns) == "bo" and holder_of(bos) == "ann"
  })
}

test "whatever fails, a turn is cut once or not at all, and a confirmed cut is kept" {
  with_three_segments_2035((farmers, turns) => {
    trade = add_offer(farmers.ann, "bo", [part_of(turns.a, june("08:00"), june("10:00"), 10)])
    bo = farmers.bo.with_header("idempotency-key", "accept-once")
    reply = simulate(() => accept_offer(bo, trade))

    uncut: List<Text> = ["06:00-12:00 at 40", "14:00-18:00 at 30"]
    cut: List<Text> = [
      "06:00-08:00 at 40", "08:00-10:00 at 30", "10:00-12:00 at 40", "08:00-10:00 at 10",
      "14:00-18:00 at 30",
    ]
    is_accepted = get_trade(farmers.ann, trade).text_at("status") == "accepted"
    expect periods_of("ann") + periods_of("bo") == if is_accepted { cut } else { uncut }
    if reply.end is :status(200) { expect is_accepted }

    expect accept_offer(bo, trade).status() == 200
    power_loss()
    start([])
    expect periods_of("ann") + periods_of("bo") == cut
  })
}

test "the server won't start without a time zone that it knows" {
  for given in [List<Text>(), ["TIME_ZONE=Asia/Atlantis"]] {
    scenarios.run(main, autostart: false, settings: given + [scenes.manager_setting], () => {
      ended = run_command("")
      expect ended.exit_code == 2 and ended.stderr.contains("TIME_ZONE")
    })
  }
}

// Two neighbours on a narrow segment of their own, with a trade in each state.
fn set_up_customer(name: Str) -> Customer {
  expect post_segment(name, none, 6).status() == 201
  neighbour = "{name}-neighbour"
  (first, second) = (add_farmer(name, name), add_farmer(neighbour, name))
  expect set_gate(name, name).status() == 200
  (given, received, spare) = (add_morning(name, 1), add_morning(neighbour, 1), add_morning(name, 1))
  expect accept_offer(second, add_offer(first, neighbour, [given], [received])).status() == 200
  expect withdraw_offer(first, add_offer(first, neighbour, [spare])).status() == 200
  _ = add_offer(first, neighbour, [spare], [given])
  expect first.get("/turns/{spare}/room?to={neighbour}").status() == 200
  _ = add_offer(second, name, [given, add_morning(neighbour, 1)], [received, spare])
  seven = moment("2027-03-05T07:00:00+05:30")
  _ = add_offer(first, neighbour, [part_of(spare, ends: seven)], [part_of(given, starts: seven)])

  leaver = add_farmer("{name}-leaver", name)
  _ = add_offer(first, "{name}-leaver", [spare])
  _ = add_offer(leaver, name, [add_morning("{name}-leaver", 1)])
  Customer {
    people: [first, second],
    staff: [manager()],
    staff_only: ["POST PATCH /segments/*", "POST PATCH /farmers/*", "POST DELETE /turns/*"],
    leavers: [(leaver, manager().new_request("POST", "/farmers/{name}-leaver/token", ""))],
  }
}

test "the canal and its schedule are shared, and trades are kept to their parties" {
  set_time_limit(5m)
  access_test.run(with_server, set_up_customer, [
    :shared("GET /segments"),
    :shared("GET /farmers"),
    :shared("GET /turns/*"),
    // Any farmer may ask any other for a turn.
    :shared_input("POST /trades", "partner"),
    :shared_input("POST /trades", "receive"),
  ])
}

test "no sequence of requests breaks a rule" (seed: request_search.Seed) {
  set_time_limit(5m)
  request_search.run(with_server, seed, set_up_customer)
}

test "other farmers can't tell that an offer was made, or withdrawn" {
  set_time_limit(5m)
  two_worlds.run(with_server, worlds => {
    expect post_segment("main", none, 100).status() == 201
    (ann, _) = (add_farmer("ann", "main"), add_farmer("bo", "main"))
    cy = add_farmer("cy", "main")
    (anns, bos, cys) = (add_morning("ann", 10), add_morning("bo", 10), add_morning("cy", 10))
    _ = add_offer(cy, "ann", [cys])
    _ = worlds.secretly(owner: ann, outsiders: [cy, anonymous()], () => {
      expect withdraw_offer(ann, add_offer(ann, "bo", [anns])).status() == 200
      post_offer(ann, "bo", [anns], [bos])
    })

    // Cy's own offers, even for the same turn, go the same way in both worlds.
    _ = add_offer(cy, "ann", [cys], [anns])
    worlds.also_get(["/trades?limit=1", "/trades?status=open", "/trades?status=withdrawn"])
  })
}

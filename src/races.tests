// Tests of two writes that come at once.
import tasks
import server/scenarios { Reply }
import ./moments { june }
import ./scenes {
  accept_offer, add_farmer, add_morning, add_offer, add_turn, gate_of, holder_of, manager, part_of,
  periods_of, set_capacity, set_gate, signed_in, with_five_segments_2027, with_three_segments_2035,
  withdraw_offer,
}

with scenarios

// Runs the two requests together, in many different orders.
fn at_once(first: concurrent fn() -> Reply, second: concurrent fn() -> Reply) -> (Reply, Reply) {
  simulate(only: [], () => tasks.all(first, second))
}

test "of two trades that only fit one at a time, one is accepted and the other names the bottleneck" {
  with_five_segments_2027(farmers => {
    // They have no turn and no gate in common, and only meet in the main line.
    eve = add_farmer("eve", "spring")
    (dis, eves) = (add_morning("di", 45), add_morning("eve", 55))
    _ = add_morning("cy", 1)
    to_east = add_offer(farmers.di, "ann", [dis])
    to_west = add_offer(eve, "bo", [eves])
    (east, west) =
      at_once(() => accept_offer(farmers.ann, to_east), () => accept_offer(farmers.bo, to_west))

    (won, lost, holders) = if east.status() == 200 {
      (east, west, "ann eve")
    } else {
      (west, east, "di bo")
    }

    expect won.status() == 200 and lost.status() == 409
    expect lost.text_at("bottleneck.segment") == "main" and lost.int_at("bottleneck.load") == 101
    expect "{holder_of(dis)} {holder_of(eves)}" == holders
  })
}

test "when two farmers accept the same turn at once, one gets it" {
  with_five_segments_2027(farmers => {
    anns = add_morning("ann", 10)
    (to_bo, to_cy) = (add_offer(farmers.ann, "bo", [anns]), add_offer(farmers.ann, "cy", [anns]))
    (bos, cys) =
      at_once(() => accept_offer(farmers.bo, to_bo), () => accept_offer(farmers.cy, to_cy))

    outcome = (bos.status(), cys.status(), holder_of(anns))
    expect outcome is (200, 409, "bo") | (409, 200, "cy")
  })
}

test "when two farmers accept parts of the same turn at once, it's cut only once" {
  with_three_segments_2035((farmers, turns) => {
    to_di = add_offer(farmers.ann, "di", [part_of(turns.a, ends: june("07:00"))])
    to_bo = add_offer(farmers.ann, "bo", [part_of(turns.a, starts: june("11:00"), flow: 30)])
    (dis, bos) =
      at_once(() => accept_offer(farmers.di, to_di), () => accept_offer(farmers.bo, to_bo))

    held = ["ann", "bo", "di"].map(holder => periods_of(holder).join(", "))
    if dis.status() == 200 {
      expect bos.text_at("error") == "outdated"
      expect held == ["07:00-12:00 at 40", "14:00-18:00 at 30", "06:00-07:00 at 40"]
    } else {
      expect bos.status() == 200 and dis.text_at("error") == "outdated"
      expect held
        == ["06:00-11:00 at 40, 11:00-12:00 at 10", "11:00-12:00 at 30, 14:00-18:00 at 30", ""]
    }
  })
}

test "of two parts that each fill the room, and are accepted at once, one names the bottleneck" {
  with_three_segments_2035((farmers, turns) => {
    dis = add_turn("di", june("06:00"), june("12:00"), 20)
    to_bo = add_offer(farmers.ann, "bo", [part_of(turns.a, flow: 10)])
    to_cy = add_offer(farmers.di, "cy", [part_of(dis, starts: june("10:00"), flow: 10)])
    (bos, cys) =
      at_once(() => accept_offer(farmers.bo, to_bo), () => accept_offer(farmers.cy, to_cy))

    (won, lost) = if bos.status() == 200 { (bos, cys) } else { (cys, bos) }
    expect won.status() == 200 and lost.status() == 409
    expect lost.json_at("bottleneck")
      == `{"segment":"west","at":"2035-06-01T04:30:00Z","load":40,"capacity":30}`
  })
}

test "an offer that's accepted and withdrawn at once ends one way" {
  with_five_segments_2027(farmers => {
    anns = add_morning("ann", 10)
    trade = add_offer(farmers.ann, "bo", [anns])
    (accepted, withdrawn) =
      at_once(() => accept_offer(farmers.bo, trade), () => withdraw_offer(farmers.ann, trade))

    outcome = (accepted.status(), withdrawn.status(), holder_of(anns))
    expect outcome is (200, 409, "bo") | (409, 200, "ann")
  })
}

test "a trade and a lower capacity that don't both fit aren't both saved" {
  with_five_segments_2027(farmers => {
    trade = add_offer(farmers.ann, "cy", [add_morning("ann", 30)])
    (accepted, narrowed) =
      at_once(() => accept_offer(farmers.cy, trade), () => set_capacity("tail", 29))
    expect (accepted.status(), narrowed.status()) is (200, 409) | (409, 200)
  })
}

test "a trade and a correction that don't both fit aren't both saved" {
  with_three_segments_2035((farmers, turns) => {
    trade = add_offer(farmers.ann, "di", [turns.a])
    (accepted, corrected) =
      at_once(() => accept_offer(farmers.di, trade), () => set_gate("di", "west"))

    outcome = (accepted.status(), corrected.status(), holder_of(turns.a))
    expect outcome is (200, 409, "di") | (409, 200, "ann")
    expect gate_of(turns.a) == "east"
  })
}

test "of two corrections that only fit one at a time, one is saved" {
  with_three_segments_2035((_, turns) => {
    bos = add_turn("bo", june("10:00"), june("11:00"), 10)
    (bo, cy) = at_once(() => set_gate("bo", "east"), () => set_gate("cy", "east"))
    outcome = (bo.status(), cy.status(), gate_of(bos), gate_of(turns.c))
    expect outcome is (200, 409, "east", "west") | (409, 200, "west", "east")
  })
}

test "a correction and a new token at once are both kept" {
  with_three_segments_2035((farmers, turns) => {
    (corrected, replaced) =
      at_once(() => set_gate("cy", "east"), () => manager().post("/farmers/cy/token", ""))

    expect corrected.status() == 200 and farmers.cy.get("/farmers").status() == 401
    cy = signed_in("cy", replaced.text_at("token"))
    expect cy.get("/turns/{turns.c}").text_at("gate") == "east"
  })
}

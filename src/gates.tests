// Tests of correcting a farmer's gate.
import server/scenarios { anonymous, power_loss, start }
import ./moments { june }
import ./scenes {
  accept_offer, add_offer, add_turn, get_trade, is_refused, manager, part_of, periods, post_offer,
  set_capacity, set_clock, set_gate, with_three_segments_2035,
}

with scenarios

// Describes a turn's holder and gate, as "cy on west".
fn place_of(turn: Str) -> Text {
  shown = manager().get("/turns/{turn}")
  "{shown.text_at("holder")} on {shown.text_at("gate")}"
}

fn farmers_and_schedule() -> (Text, Text) {
  (manager().get("/farmers").body, manager().get("/turns").body)
}

test "a farmer's turns follow their corrected gate, and nothing else changes, even after a crash" {
  with_three_segments_2035((farmers, turns) => {
    old_turn = farmers.cy.get("/turns/{turns.c}").body
    reply = set_gate("cy", "east")
    expect reply.status() == 200 and reply.body == `{"id":"cy","name":"Farmer cy","gate":"east"}`

    for has_crashed in [false, true] {
      if has_crashed {
        power_loss()
        start([])
      }

      expect farmers.cy.get("/farmers").json_at("items.2") == reply.body
      expect farmers.cy.get("/turns/{turns.c}").body == old_turn.replace("west", "east")
      expect place_of(turns.c) == "cy on east" and place_of(turns.b) == "bo on west"
    }
  })
}

test "the room goes by the corrected gate" {
  with_three_segments_2035((farmers, turns) => {
    room = "/turns/{turns.a}/room"
    for to in ["bo", "cy"] {
      expect periods(farmers.ann.get("{room}?to={to}"))
        == ["06:00-09:00 at 30", "09:00-11:00 at 10", "11:00-12:00 at 30"]
    }

    expect set_gate("cy", "east").status() == 200
    expect periods(farmers.ann.get("{room}?to=bo")) == ["06:00-12:00 at 30"]
    expect periods(farmers.ann.get("{room}?to=cy")) == ["06:00-12:00 at 40"]
  })
}

test "a piece follows its holder's corrected gate, and takes up room there" {
  with_three_segments_2035((farmers, turns) => {
    trade = add_offer(farmers.ann, "di", [part_of(turns.a, june("08:00"), june("10:00"), 10)])
    expect accept_offer(farmers.di, trade).status() == 200
    expect set_gate("di", "west").status() == 200

    dis = farmers.di.get("/turns?holder=di")
    expect periods(dis) == ["08:00-10:00 at 10"]
    expect dis.text_at("items.0.gate") == "west" and dis.text_at("items.0.cut_from") == turns.a

    anns = farmers.ann.get("/turns?holder=ann")
    expect periods(anns)[1] == "08:00-10:00 at 30"
    expect periods(farmers.ann.get("/turns/{anns.text_at("items.1.id")}/room?to=bo"))
      == ["08:00-09:00 at 20", "09:00-10:00 at 0"]
  })
}

test "an offer that didn't fit the wrong gate fits the corrected one" {
  with_three_segments_2035((farmers, turns) => {
    expect is_refused(post_offer(farmers.ann, "bo", [turns.a]), 409, "overload")
    expect set_gate("bo", "east").status() == 200
    trade = add_offer(farmers.ann, "bo", [turns.a])
    expect accept_offer(farmers.bo, trade).status() == 200
    expect place_of(turns.a) == "bo on east"
  })
}

test "an open offer outlasts a correction, and a trade's items show their holder's new gate" {
  with_three_segments_2035((farmers, turns) => {
    trade = add_offer(farmers.bo, "cy", [turns.b])
    expect set_gate("cy", "main").status() == 200
    waiting = get_trade(farmers.cy, trade)
    expect waiting.text_at("status") == "open"
    expect waiting.text_at("deadline") == "2035-05-31T18:30:00Z"
    expect accept_offer(farmers.cy, trade).status() == 200
    expect place_of(turns.b) == "cy on main"

    expect set_gate("bo", "east").status() == 200
    closed = get_trade(farmers.bo, trade)
    expect closed.text_at("status") == "accepted"
    expect closed.text_at("give.0.holder") == "bo" and closed.text_at("give.0.gate") == "east"
    expect place_of(turns.b) == "cy on main"
  })
}

test "an open offer that no longer fits stays open, and is refused when it's accepted" {
  with_three_segments_2035((farmers, turns) => {
    trade = add_offer(farmers.ann, "di", [part_of(turns.a, flow: 11)])
    expect set_gate("di", "west").status() == 200
    expect accept_offer(farmers.di, trade).json_at("bottleneck")
      == `{"segment":"west","at":"2035-06-01T03:30:00Z","load":31,"capacity":30}`

    expect set_gate("di", "east").status() == 200
    expect accept_offer(farmers.di, trade).status() == 200
  })
}

test "only the manager corrects a gate, of a farmer, to a segment, and sets nothing else" {
  with_three_segments_2035((farmers, _) => {
    before = farmers_and_schedule()
    for (caller, status) in [(farmers.cy, 403), (farmers.ann, 403), (anonymous(), 401)] {
      expect caller.patch("/farmers/cy", `{"gate":"east"}`).status() == status
    }

    expect set_gate("nobody", "east").status() == 404
    for (body, field) in [
      (`{"gate":"north"}`, "gate"),
      (`{"gate":"East"}`, "gate"),
      (`{"gate":null}`, "gate"),
      (`{"gate":1}`, "gate"),
      (`{}`, "gate"),
      (`{"gate":"east","name":"Si"}`, "name"),
    ] {
      reply = manager().patch("/farmers/cy", body)
      expect reply.status() == 400 and reply.text_at("field") == field
    }

    expect farmers_and_schedule() == before
  })
}

test "a correction can be repeated and undone, and isn't a trade" {
  with_three_segments_2035((_, turns) => {
    before = farmers_and_schedule()
    for gate in ["west", "east", "west"] {
      reply = set_gate("cy", gate)
      expect reply.status() == 200 and reply.text_at("gate") == gate
    }

    expect farmers_and_schedule() == before
    expect manager().delete("/turns/{turns.c}").status() == 204
  })
}

test "a turn that's under way or over shows the corrected gate" {
  with_three_segments_2035((_, turns) => {
    set_clock(june("10:00"))
    expect set_gate("cy", "main").status() == 200 and place_of(turns.c) == "cy on main"
    set_clock(june("10:00", day: 2))
    expect set_gate("cy", "west").status() == 200 and place_of(turns.c) == "cy on west"
  })
}

test "a correction that would overload a segment is refused, with the bottleneck named" {
  with_three_segments_2035((_, turns) => {
    before = farmers_and_schedule()
    reply = set_gate("ann", "west")
    expect is_refused(reply, 409, "overload")
    expect reply.json_at("bottleneck")
      == `{"segment":"west","at":"2035-06-01T00:30:00Z","load":40,"capacity":30}`
    expect farmers_and_schedule() == before

    expect set_capacity("west", 59).status() == 200
    expect set_gate("ann", "west").int_at("bottleneck.load") == 60
    expect set_capacity("west", 60).status() == 200
    expect set_gate("ann", "west").status() == 200 and place_of(turns.a) == "ann on west"
  })
}

test "a correction has to fit the rest of a turn that's under way, and any to come, but not the past" {
  with_three_segments_2035((_, turns) => {
    distant = add_turn("di", june("06:00") + 24h * 36_500, june("07:00") + 24h * 36_500, 31)
    set_clock(june("12:00") - 1s)
    expect set_gate("ann", "west").int_at("bottleneck.load") == 40
    set_clock(june("12:00"))
    expect set_gate("ann", "west").status() == 200 and place_of(turns.a) == "ann on west"
    expect set_gate("di", "west").int_at("bottleneck.load") == 31
    expect place_of(distant) == "di on east"
  })
}

test "two farmers on each other's full branches are put right by raising a capacity for a while" {
  with_three_segments_2035((_, turns) => {
    _ = add_turn("ann", june("14:00"), june("18:00"), 30)
    dis = add_turn("di", june("14:00"), june("18:00"), 30)
    expect is_refused(set_gate("bo", "east"), 409, "overload")
    expect is_refused(set_gate("di", "west"), 409, "overload")

    expect set_capacity("west", 60).status() == 200
    expect set_gate("di", "west").status() == 200 and set_gate("bo", "east").status() == 200
    expect set_capacity("west", 30).status() == 200
    expect place_of(turns.b) == "bo on east" and place_of(dis) == "di on west"
  })
}

import server/scenarios { anonymous }
import ./moments { june }
import ./scenes {
  accept_offer, add_offer, add_turn, is_refused, manager, part_of, periods, post_offer, set_clock,
  with_three_segments_2035,
}

with scenarios

test "the room follows the rest of the schedule, and not the open offers" {
  with_three_segments_2035((farmers, turns) => {
    expect post_offer(farmers.ann, "bo", [part_of(turns.a, flow: 10)]).status() == 201
    to_bo = "/turns/{turns.a}/room?to=bo"
    expect periods(farmers.ann.get(to_bo))
      == ["06:00-09:00 at 30", "09:00-11:00 at 10", "11:00-12:00 at 30"]
    expect manager().get("/turns/{turns.a}/room?to=di").body
      == `{"items":[{"starts":"2035-06-01T00:30:00Z","ends":"2035-06-01T06:30:00Z","flow":40}],"next":null}`

    _ = add_turn("cy", june("08:00"), june("09:30"), 10)
    expect periods(farmers.di.get(to_bo)) == [
      "06:00-08:00 at 30", "08:00-09:00 at 20", "09:00-09:30 at 0", "09:30-11:00 at 10",
      "11:00-12:00 at 30",
    ]
  })
}

test "the room's pages cover the turn exactly, even if the schedule changes between them" {
  with_three_segments_2035((farmers, turns) => {
    path = "/turns/{turns.a}/room?to=bo&limit=2"
    first = farmers.bo.get(path)
    expect periods(first) == ["06:00-09:00 at 30", "09:00-11:00 at 10"]

    expect manager().delete("/turns/{turns.c}").status() == 204
    _ = add_turn("cy", june("11:30"), june("13:00"), 5)
    second = farmers.bo.get("{path}&cursor={first.text_at("next")}")
    expect periods(second) == ["11:00-11:30 at 30", "11:30-12:00 at 25"]
    expect second.json_at("next") == "null"

    for cursor in [
      "nonsense",
      "{turns.b}-1",
      "{turns.a}--1",
      "{turns.a}-21600000000",
      "{turns.a}-{Int.max_value()}",
    ] {
      expect periods(farmers.bo.get("{path}&cursor={cursor}"))
        == ["06:00-11:30 at 30", "11:30-12:00 at 25"]
    }
  })
}

test "the room needs a turn, then another farmer, and then a midnight that's still to come" {
  with_three_segments_2035((farmers, turns) => {
    path = "/turns/{turns.a}/room"
    expect anonymous().get("{path}?to=bo").status() == 401
    set_clock(june("00:00") - 1s)
    expect farmers.cy.get("{path}?to=bo").status() == 200
    set_clock(june("00:00"))
    expect is_refused(farmers.cy.get("{path}?to=bo"), 409, "expired")

    for query in ["", "?to=", "?to=nobody", "?to=MANAGER_TOKEN", "?to=ann"] {
      reply = farmers.cy.get("{path}{query}")
      expect reply.status() == 400 and reply.text_at("field") == "to"
      expect farmers.cy.get("/turns/unknown/room{query}").status() == 404
    }
  })
}

test "a piece's room can be seen until its own midnight" {
  with_three_segments_2035((farmers, _) => {
    night = add_turn("ann", june("22:00"), june("04:00", day: 2), 20)
    trade = add_offer(farmers.ann, "bo", [part_of(night, starts: june("01:00", day: 2))])
    expect accept_offer(farmers.bo, trade).status() == 200

    set_clock(june("12:00"))
    pieces = manager().get("/turns?ends_after=2035-06-01T16:30:00Z")
    expect periods(pieces) == ["22:00-01:00 at 20", "01:00-04:00 at 20"]
    (anns, bos) = (pieces.text_at("items.0.id"), pieces.text_at("items.1.id"))
    expect is_refused(farmers.ann.get("/turns/{anns}/room?to=cy"), 409, "expired")
    expect periods(farmers.bo.get("/turns/{bos}/room?to=cy")) == ["01:00-04:00 at 20"]
  })
}

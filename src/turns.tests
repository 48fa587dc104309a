import server/scenarios { day, wait }
import ./moments { march }
import ./scenes {
  accept_offer, add_morning, add_offer, add_turn, is_refused, manager, post_turns, turn_json,
  with_five_segments_2027,
}

with scenarios

test "a turn is drawn through its holder's gate" {
  with_five_segments_2027(farmers => {
    id = add_morning("ann", 40)
    expect farmers.bo.get("/turns/{id}").body
      == json.object()
        .put("id", id)
        .put("holder", "ann")
        .put("gate", "east")
        .put("starts", "2027-03-05T00:30:00Z")
        .put("ends", "2027-03-05T02:30:00Z")
        .put("flow", 40).put<Text?>("cut_from", none)
        .finish()
    expect farmers.bo.get("/turns/unknown").status() == 404
  })
}

test "the schedule lists turns as they end, and leaves out those that are over unless asked" {
  with_five_segments_2027(farmers => {
    last = add_morning("ann", 40, day: 7)
    first = add_morning("ann", 40, day: 2)
    middle = add_morning("bo", 40, day: 6)
    page = farmers.cy.get("/turns?limit=2")
    expect page.text_at("items.0.id") == first and page.text_at("items.1.id") == middle

    wait(day)
    expect farmers.cy.get("/turns?cursor={page.text_at("next")}").text_at("items.0.id") == last
    expect farmers.cy.get("/turns").int_at("items.size") == 2
    anns = farmers.cy.get("/turns?holder=ann")
    expect anns.int_at("items.size") == 1 and anns.text_at("items.0.id") == last
    expect farmers.cy.get("/turns?holder=ann&ends_after=2027-01-01T00:00:00Z").int_at("items.size")
      == 2
  })
}

test "one bad turn stops its whole batch" {
  with_five_segments_2027(_ => {
    good = turn_json("ann", march("06:00", day: 5), march("08:00", day: 5), 40)
    for (bad, field) in [
      (turn_json("nobody", march("06:00", day: 6), march("08:00", day: 6), 40), "turns[1].holder"),
      (turn_json("ann", march("06:00"), march("08:00", day: 6), 40), "turns[1].starts"),
      (turn_json("ann", march("06:00", day: 6), march("06:00", day: 6), 40), "turns[1]"),
      (turn_json("ann", march("06:00", day: 6), march("08:00", day: 6), 0), "turns[1].flow"),
    ] {
      reply = post_turns([good, bad])
      expect reply.status() == 400 and reply.text_at("field") == field
    }

    expect post_turns([]).status() == 400
    expect manager().get("/turns").int_at("items.size") == 0
  })
}

test "a farmer can't give themselves a turn" {
  with_five_segments_2027(farmers => {
    mine = turn_json("ann", march("06:00", day: 5), march("08:00", day: 5), 40)
    expect farmers.ann.post("/turns", "\{\"turns\":[{mine}]}").status() == 403
  })
}

test "the manager can remove a turn, which ends the offers that it's in" {
  with_five_segments_2027(farmers => {
    mistake = add_morning("ann", 60)
    trade = add_offer(farmers.ann, "bo", [mistake])
    expect farmers.ann.delete("/turns/{mistake}").status() == 403
    expect manager().delete("/turns/{mistake}").status() == 204
    expect manager().delete("/turns/{mistake}").status() == 404
    expect is_refused(accept_offer(farmers.bo, trade), 409, "outdated")
    _ = add_morning("ann", 60)
  })
}

test "the manager can't remove a turn that has been traded or has started" {
  with_five_segments_2027(farmers => {
    traded = add_morning("ann", 10)
    expect accept_offer(farmers.bo, add_offer(farmers.ann, "bo", [traded])).status() == 200
    expect is_refused(manager().delete("/turns/{traded}"), 409, "traded")

    started = add_turn("ann", march("06:00", day: 2), march("20:00", day: 2), 10)
    wait(day)
    expect is_refused(manager().delete("/turns/{started}"), 409, "started")
  })
}

test "a time that's past the year 9999 in UTC is refused" {
  with_five_segments_2027(_ => {
    endless =
      `{"holder":"ann","starts":"2027-03-05T06:00:00Z","ends":"9999-12-31T23:59:59-12:00","flow":1}`
    expect post_turns([endless]).text_at("field") == "turns[0].ends"
  })
}

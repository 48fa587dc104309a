import server/scenarios { Reply, TestClient, start, wait }
import ./moments { moment }
import ./scenes {
  accept_offer, add_morning, add_offer, add_turn, get_trade, holder_of, is_refused, manager,
  post_offer, set_clock, with_five_segments_2027, withdraw_offer,
}

with scenarios

test "an offer shows its terms, and closes at the midnight before its earliest turn" {
  with_five_segments_2027(farmers => {
    (anns, bos) = (add_morning("ann", 40, day: 9), add_morning("bo", 20, day: 5))
    trade = add_offer(farmers.ann, "bo", [anns], [bos])
    seen = get_trade(farmers.bo, trade)
    expect seen.text_at("status") == "open" and seen.text_at("deadline") == "2027-03-04T18:30:00Z"
    expect seen.text_at("proposer") == "ann" and seen.text_at("partner") == "bo"
    for (side, id) in [("give", anns), ("receive", bos)] {
      scheduled = farmers.bo.get("/turns/{id}").body
      expect seen.json_at(side) == "[{scheduled.replace("cut_from", "part_of")}]"
    }

    expect farmers.bo.get("/turns/{anns}").text_at("holder") == "ann"

    wait(82h)
    expect get_trade(farmers.bo, trade).text_at("status") == "expired"
    expect is_refused(post_offer(farmers.ann, "bo", [anns], [bos]), 409, "expired")
  })
}

test "an offer has to be between two farmers, about turns that they hold" {
  with_five_segments_2027(farmers => {
    (anns, bos, cys) =
      (add_morning("ann", 10), add_morning("bo", 10, day: 6), add_morning("cy", 10, day: 7))
    for (reply, status, field) in [
      (post_offer(farmers.ann, "ann", [anns]), 400, "partner"),
      (post_offer(farmers.ann, "nobody", [anns]), 400, "partner"),
      (post_offer(farmers.ann, "bo", ["unknown"]), 400, "give[0]"),
      (post_offer(farmers.ann, "bo", [anns, anns]), 400, "give[1]"),
      (post_offer(farmers.ann, "bo", [anns], [anns]), 400, "receive[0]"),
      (post_offer(farmers.ann, "bo", [bos]), 409, "give[0]"),
      (post_offer(farmers.ann, "bo", [anns], [cys]), 409, "receive[0]"),
    ] {
      expect reply.status() == status and reply.text_at("field") == field
    }

    expect post_offer(farmers.ann, "bo", [], []).status() == 400
    expect post_offer(manager(), "bo", [], [bos]).status() == 403
    expect manager().get("/trades").int_at("items.size") == 0
  })
}

test "an accepted trade moves each turn to its new holder's gate" {
  with_five_segments_2027(farmers => {
    (anns, cys) = (add_morning("ann", 30), add_morning("cy", 20, day: 6))
    trade = add_offer(farmers.ann, "cy", [anns], [cys])
    expect accept_offer(farmers.ann, trade).status() == 403
    expect accept_offer(manager(), trade).status() == 403
    expect accept_offer(farmers.bo, trade).status() == 404
    expect holder_of(anns) == "ann"

    expect accept_offer(farmers.cy, trade).text_at("status") == "accepted"
    expect holder_of(anns) == "cy" and holder_of(cys) == "ann"
    expect farmers.bo.get("/turns/{anns}").text_at("gate") == "tail"
    expect is_refused(accept_offer(farmers.cy, trade), 409, "accepted")
  })
}

test "an offer that the new branch can't carry is refused" {
  with_five_segments_2027(farmers => {
    reply = post_offer(farmers.ann, "cy", [add_morning("ann", 31)])
    expect reply.json_at("bottleneck")
      == `{"segment":"tail","at":"2027-03-05T00:30:00Z","load":31,"capacity":30}`
    expect manager().get("/trades").int_at("items.size") == 0
  })
}

test "a turn that leaves a full segment makes room for one that comes in the same trade" {
  with_five_segments_2027(farmers => {
    (anns, dis) = (add_morning("ann", 60), add_morning("di", 60))
    expect accept_offer(farmers.di, add_offer(farmers.ann, "di", [anns], [dis])).status() == 200
  })
}

test "a trade that no longer fits is refused, and can be accepted once there's room" {
  with_five_segments_2027(farmers => {
    cys = add_morning("cy", 10, day: 9)
    trade = add_offer(farmers.cy, "di", [cys], [add_morning("di", 30, day: 6)])
    in_the_way = add_morning("bo", 31, day: 6)
    expect accept_offer(farmers.di, trade).text_at("bottleneck.segment") == "west"
    expect holder_of(cys) == "cy" and get_trade(farmers.di, trade).text_at("status") == "open"

    expect accept_offer(farmers.ann, add_offer(farmers.bo, "ann", [in_the_way])).status() == 200
    expect accept_offer(farmers.di, trade).status() == 200
  })
}

test "an offer ends for good once one of its turns is traded, even if the turn comes back" {
  with_five_segments_2027(farmers => {
    anns = add_morning("ann", 10)
    to_bo = add_offer(farmers.ann, "bo", [anns])
    expect accept_offer(farmers.cy, add_offer(farmers.ann, "cy", [anns])).status() == 200
    expect is_refused(accept_offer(farmers.bo, to_bo), 409, "outdated")
    expect accept_offer(farmers.ann, add_offer(farmers.cy, "ann", [anns])).status() == 200
    expect is_refused(accept_offer(farmers.bo, to_bo), 409, "outdated")
  })
}

test "a trade can be accepted in the last second before midnight, and not after" {
  with_five_segments_2027(farmers => {
    (early, late) = (add_morning("bo", 10, day: 3), add_morning("ann", 10, day: 20))
    in_time = add_offer(farmers.ann, "bo", [add_morning("ann", 10, day: 3)])
    too_late = add_offer(farmers.ann, "bo", [late], [early])

    set_clock(moment("2027-03-03T00:00:00+05:30") - 1s)
    expect accept_offer(farmers.bo, in_time).status() == 200
    wait(1s)
    expect is_refused(accept_offer(farmers.bo, too_late), 409, "expired")
    expect holder_of(late) == "ann" and holder_of(early) == "bo"
  })
}

test "only its proposer can withdraw an offer, and only until it's accepted" {
  with_five_segments_2027(farmers => {
    anns = add_morning("ann", 10)
    first = add_offer(farmers.ann, "bo", [anns])
    for (client, status) in [(farmers.bo, 403), (manager(), 403), (farmers.cy, 404)] {
      expect withdraw_offer(client, first).status() == status
    }

    withdrawn = withdraw_offer(farmers.ann, first)
    expect withdrawn.text_at("status") == "withdrawn"
    expect withdrawn.text_at("closed_at").starts_with("2027-03-01T09:00")
    expect is_refused(accept_offer(farmers.bo, first), 409, "withdrawn")
    expect is_refused(withdraw_offer(farmers.ann, first), 409, "withdrawn")

    second = add_offer(farmers.ann, "bo", [anns])
    expect accept_offer(farmers.bo, second).status() == 200
    expect is_refused(withdraw_offer(farmers.ann, second), 409, "accepted")
    expect holder_of(anns) == "bo"
  })
}

// Expects that one of Ann's offers to Bo can be accepted in the last second before `deadline`, and
// that the other can't once it has come.
fn expect_to_close_at(deadline: Moment, bo: TestClient, in_time: Str, too_late: Str) {
  expect moment(get_trade(bo, too_late).text_at("deadline")) == deadline
  set_clock(deadline - 1s)
  expect accept_offer(bo, in_time).status() == 200
  set_clock(deadline)
  expect is_refused(accept_offer(bo, too_late), 409, "expired")
}

// Ann offers Bo a new turn of an hour.
fn offer_turn_at(ann: TestClient, starts: Moment) -> Text {
  add_offer(ann, "bo", [add_turn("ann", starts, starts + 1h, 10)])
}

test "a trade closes at midnight on a day when the clocks change" {
  (zone, starts, midnight) = each(
    ("Europe/Madrid", "2027-03-28T12:00:00+02:00", "2027-03-28T00:00:00+01:00"),
    ("Europe/Madrid", "2027-10-31T23:30:00+01:00", "2027-10-31T00:00:00+02:00"),
    // The first of these skips midnight, and the second shows it twice.
    ("America/Havana", "2028-03-12T06:00:00-04:00", "2028-03-12T01:00:00-04:00"),
    ("America/Havana", "2028-11-05T00:30:00-05:00", "2028-11-05T00:00:00-04:00"),
  )

  with_five_segments_2027(farmers => {
    start(["TIME_ZONE={zone}"])
    in_time = offer_turn_at(farmers.ann, moment(starts))
    too_late = offer_turn_at(farmers.ann, moment(starts))
    expect_to_close_at(moment(midnight), farmers.bo, in_time, too_late)
  })
}

test "a restart in another time zone can bring an open offer's deadline forward, but not put it off" {
  // Tokyo's midnight is earlier than Kolkata's, and Lima's is later.
  (zone, midnight, deadline) = each(
    ("Asia/Tokyo", "2027-03-05T00:00:00+09:00", "2027-03-05T00:00:00+09:00"),
    ("America/Lima", "2027-03-05T00:00:00-05:00", "2027-03-05T00:00:00+05:30"),
  )

  with_five_segments_2027(farmers => {
    noon = moment("2027-03-05T12:00:00+05:30")
    (in_time, too_late) = (offer_turn_at(farmers.ann, noon), offer_turn_at(farmers.ann, noon))
    start(["TIME_ZONE={zone}"])
    later_offer = get_trade(farmers.bo, offer_turn_at(farmers.ann, noon))
    expect moment(later_offer.text_at("deadline")) == moment(midnight)
    expect_to_close_at(moment(deadline), farmers.bo, in_time, too_late)
  })
}

test "once a wrong time zone is put right, nothing changes hands after the real midnight" {
  with_five_segments_2027(farmers => {
    start(["TIME_ZONE=UTC"])
    anns = add_morning("ann", 10)
    trade = add_offer(farmers.ann, "bo", [anns])

    start(["TIME_ZONE=Asia/Kolkata"])
    set_clock(moment("2027-03-05T05:00:00+05:30"))
    expect is_refused(post_offer(farmers.ann, "bo", [anns]), 409, "expired")
    expect is_refused(accept_offer(farmers.bo, trade), 409, "expired")
    expect holder_of(anns) == "ann"
  })
}

// Trades of part of a turn, on the real server.
import server/scenarios { Reply, power_loss, start }
import ./moments { june }
import ./scenes {
  accept_offer, add_offer, add_turn, get_trade, is_refused, manager, part_of, period_at, periods,
  periods_of, post_offer, post_turns, turn_json, with_three_segments_2035,
}

with scenarios

fn turns_of(holder: Str) -> Reply { manager().get("/turns?holder={holder}") }

fn mid_morning(turn: Str, flow: Int) -> Text { part_of(turn, june("08:00"), june("10:00"), flow) }

test "an offer is judged with just its part moved, and cuts nothing" {
  with_three_segments_2035((farmers, turns) => {
    schedule = manager().get("/turns").body
    too_much = post_offer(farmers.ann, "bo", [mid_morning(turns.a, 11)])
    expect is_refused(too_much, 409, "overload")
    expect too_much.json_at("bottleneck")
      == `{"segment":"west","at":"2035-06-01T03:30:00Z","load":31,"capacity":30}`

    offer = post_offer(farmers.ann, "bo", [mid_morning(turns.a, 10)])
    expect offer.status() == 201 and offer.text_at("give.0.id") == turns.a
    expect period_at(offer, "give.0") == "08:00-10:00 at 10"
    expect offer.json_at("give.0.part_of")
      == `{"starts":"2035-06-01T00:30:00Z","ends":"2035-06-01T06:30:00Z","flow":40}`
    expect manager().get("/turns").body == schedule
  })
}

test "accepting a part replaces the turn with pieces, which count as traded and outlast a crash" {
  with_three_segments_2035((farmers, turns) => {
    offer = post_offer(farmers.ann, "bo", [mid_morning(turns.a, 10)])
    expect accept_offer(farmers.bo, offer.text_at("id")).status() == 200
    power_loss()
    start([])

    (anns, bos) = (turns_of("ann"), turns_of("bo"))
    expect manager().get("/turns/{turns.a}").status() == 404
    expect periods(anns) == ["06:00-08:00 at 40", "08:00-10:00 at 30", "10:00-12:00 at 40"]
    expect periods(bos) == ["08:00-10:00 at 10", "14:00-18:00 at 30"]
    expect bos.text_at("items.0.gate") == "west" and bos.text_at("items.1.id") == turns.b
    for (list, index) in [(anns, 0), (anns, 1), (anns, 2), (bos, 0)] {
      expect list.text_at("items.{index}.cut_from") == turns.a
      removal = manager().delete("/turns/{list.text_at("items.{index}.id")}")
      expect is_refused(removal, 409, "traded")
    }

    trade = get_trade(farmers.ann, offer.text_at("id"))
    expect trade.text_at("status") == "accepted" and trade.json_at("give") == offer.json_at("give")
  })
}

test "one part can be swapped for another" {
  with_three_segments_2035((farmers, turns) => {
    give = part_of(turns.a, ends: june("08:00"), flow: 30)
    trade = add_offer(farmers.ann, "bo", [give], [part_of(turns.b, starts: june("16:00"))])
    expect accept_offer(farmers.bo, trade).status() == 200
    expect periods_of("ann") == ["06:00-08:00 at 10", "08:00-12:00 at 40", "16:00-18:00 at 30"]
    expect periods_of("bo") == ["06:00-08:00 at 30", "14:00-16:00 at 30"]
  })
}

test "a cut outdates offers of the turn's other hours, and a piece can be cut again" {
  with_three_segments_2035((farmers, turns) => {
    to_di = add_offer(farmers.ann, "di", [part_of(turns.a, ends: june("07:00"))])
    to_bo = add_offer(farmers.ann, "bo", [part_of(turns.a, starts: june("11:00"), flow: 30)])
    expect accept_offer(farmers.di, to_di).status() == 200
    expect is_refused(accept_offer(farmers.bo, to_bo), 409, "outdated")

    expect periods_of("ann") == ["07:00-12:00 at 40"]
    rest = turns_of("ann").text_at("items.0.id")
    again = add_offer(farmers.ann, "bo", [part_of(rest, starts: june("11:00"), flow: 30)])
    expect accept_offer(farmers.bo, again).status() == 200
    anns = turns_of("ann")
    expect periods(anns) == ["07:00-11:00 at 40", "11:00-12:00 at 10"]
    expect anns.text_at("items.0.cut_from") == rest and anns.text_at("items.1.cut_from") == rest
  })
}

test "a part's deadline goes by the whole turn's start, and a piece's by its own" {
  with_three_segments_2035((farmers, _) => {
    night = add_turn("ann", june("22:00"), june("04:00", day: 2), 20)
    offer = post_offer(farmers.ann, "bo", [part_of(night, starts: june("01:00", day: 2))])
    expect offer.text_at("deadline") == "2035-05-31T18:30:00Z"
    expect accept_offer(farmers.bo, offer.text_at("id")).status() == 200

    piece = turns_of("bo").text_at("items.1.id")
    expect post_offer(farmers.bo, "cy", [piece]).text_at("deadline") == "2035-06-01T18:30:00Z"
  })
}

test "a part has to be within its turn, which is listed only once" {
  with_three_segments_2035((farmers, turns) => {
    (early, late) = (part_of(turns.a, ends: june("07:00")), part_of(turns.a, starts: june("11:00")))
    bad_gifts: List<(List<Text>, Text)> = [
      ([part_of(turns.a, starts: june("05:00"))], "give[0]"),
      ([part_of(turns.a, starts: june("12:00"))], "give[0]"),
      ([part_of(turns.a, ends: june("12:00") + 1ms)], "give[0]"),
      ([part_of(turns.a, june("09:00"), june("08:00"))], "give[0]"),
      ([part_of(turns.a, flow: 41)], "give[0]"),
      ([part_of(turns.a, flow: 0)], "give[0].flow"),
      ([part_of("unknown", flow: 1)], "give[0]"),
      ([early.replace("ends", "end")], "give[0].end"),
      ([`{"flow":1}`], "give[0].turn"),
      ([early, late], "give[1]"),
      ([turns.a, late], "give[1]"),
    ]

    for (give, field) in bad_gifts {
      reply = post_offer(farmers.ann, "di", give)
      expect reply.status() == 400 and reply.text_at("field") == field
    }

    number = farmers.ann.post("/trades", `{"partner":"di","give":[7],"receive":[]}`)
    expect number.status() == 400 and number.text_at("field") == "give[0]"
    too_long = post_offer(farmers.ann, "bo", [], [part_of(turns.b, ends: june("18:01"))])
    expect too_long.status() == 400 and too_long.text_at("field") == "receive[0]"
    not_hers = post_offer(farmers.ann, "di", [part_of(turns.b, flow: 1)])
    expect is_refused(not_hers, 409, "not_held")
    expect manager().get("/trades").int_at("items.size") == 0
  })
}

test "a part that is all of its turn is the whole turn" {
  with_three_segments_2035((farmers, turns) => {
    all_of_it = each(
      part_of(turns.a, flow: 40),
      part_of(turns.a),
      part_of(turns.a, june("06:00"), june("12:00"), 40),
      "\{\"turn\":\"{turns.a}\",\"starts\":null,\"ends\":null,\"flow\":null}",
    )

    offer = post_offer(farmers.ann, "di", [all_of_it])
    expect offer.status() == 201 and offer.json_at("give.0.part_of") == "null"
    expect accept_offer(farmers.di, offer.text_at("id")).status() == 200
    shown = manager().get("/turns/{turns.a}")
    expect shown.text_at("holder") == "di" and shown.json_at("cut_from") == "null"
  })
}

test "pieces count toward the quota of turns" {
  set_time_limit(120s)
  with_three_segments_2035((farmers, turns) => {
    others = List.filled_by(49_995, slot => {
      starts = june("00:00", day: 2) + 1m * slot
      turn_json("di", starts, starts + 1m, 1)
    })

    for batch in others.chunks(1_000) { expect post_turns(batch).status() == 201 }
    trade = add_offer(farmers.ann, "bo", [mid_morning(turns.a, 10)])
    refusal = accept_offer(farmers.bo, trade)
    expect refusal.status() == 409 and refusal.contains("too many turns")
    expect periods_of("ann") == ["06:00-12:00 at 40"]
    expect get_trade(farmers.bo, trade).text_at("status") == "open"

    expect manager().delete("/turns/{turns.b}").status() == 204
    expect accept_offer(farmers.bo, trade).status() == 200
  })
}

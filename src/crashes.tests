// Tests of a write that meets a crash, a failing disk or a lost reply.
import server/scenarios { power_loss, start }
import ./moments { june }
import ./scenes {
  accept_offer, add_morning, add_offer, gate_of, get_trade, holder_of, part_of, periods_of,
  set_gate, with_five_segments_2027, with_three_segments_2035,
}

with scenarios

test "whatever fails, a correction takes no water, and a confirmed one is kept" {
  with_three_segments_2035((_, turns) => {
    reply = simulate(() => set_gate("cy", "east"))
    expect periods_of("cy") == ["09:00-11:00 at 20"]
    if reply.end is :status(200) { expect gate_of(turns.c) == "east" }

    expect set_gate("cy", "east").status() == 200
    power_loss()
    start([])
    expect gate_of(turns.c) == "east"
  })
}

test "whatever fails, a swap is saved whole or not at all, and a confirmed one is kept" {
  with_five_segments_2027(farmers => {
    (anns, bos) = (add_morning("ann", 40), add_morning("bo", 20))
    trade = add_offer(farmers.ann, "bo", [anns], [bos])
    bo = farmers.bo.with_header("idempotency-key", "accept-once")
    reply = simulate(() => accept_offer(bo, trade))

    outcome = (get_trade(farmers.ann, trade).text_at("status"), holder_of(anns), holder_of(bos))
    expect outcome is ("accepted", "bo", "ann") | ("open", "ann", "bo")
    if reply.end is :status(200) { expect outcome.0 == "accepted" }

    // Someone who got no reply can't tell what happened, so they try again.
    expect accept_offer(bo, trade).status() == 200
    power_loss()
    start([])
    expect holder_of(anns) == "bo" and holder_of(bos) == "ann"
  })
}

test "whatever fails, a turn is cut once or not at all, and a confirmed cut is kept" {
  with_three_segments_2035((farmers, turns) => {
    trade = add_offer(farmers.ann, "bo", [part_of(turns.a, june("08:00"), june("10:00"), 10)])
    bo = farmers.bo.with_header("idempotency-key", "accept-once")
    reply = simulate(() => accept_offer(bo, trade))

    uncut: List<Text> = ["06:00-12:00 at 40", "14:00-18:00 at 30"]
    cut: List<Text> = [
      "06:00-08:00 at 40", "08:00-10:00 at 30", "10:00-12:00 at 40", "08:00-10:00 at 10",
      "14:00-18:00 at 30",
    ]
    is_accepted = get_trade(farmers.ann, trade).text_at("status") == "accepted"
    expect periods_of("ann") + periods_of("bo") == if is_accepted { cut } else { uncut }
    if reply.end is :status(200) { expect is_accepted }

    expect accept_offer(bo, trade).status() == 200
    power_loss()
    start([])
    expect periods_of("ann") + periods_of("bo") == cut
  })
}

// Tests that a farmer learns nothing of other farmers' trades.
import server/scenarios { anonymous, wait }
import server/two_worlds
import ./scenes {
  add_farmer, add_morning, add_offer, get_trade, manager, post_offer, post_segment, status_of,
  with_five_segments_2027, with_three_segments_2035, with_server, withdraw_offer,
}

with scenarios

test "only its two farmers and the manager see a trade" {
  with_five_segments_2027(farmers => {
    first = add_offer(farmers.ann, "bo", [add_morning("ann", 10, day: 2)])
    second = add_offer(farmers.cy, "bo", [], [add_morning("bo", 10, day: 6)])
    expect get_trade(farmers.cy, first).status() == 404
      and get_trade(manager(), first).status() == 200
    for (client, count) in [(farmers.ann, 1), (farmers.bo, 2), (farmers.di, 0), (manager(), 2)] {
      expect client.get("/trades").int_at("items.size") == count
    }

    wait(12h)
    expect farmers.bo.get("/trades").text_at("items.0.id") == second
    expired = farmers.bo.get("/trades?status=expired")
    expect expired.int_at("items.size") == 1 and expired.text_at("items.0.id") == first
  })
}

test "accepting other farmers' trade is refused just as if it didn't exist, whatever the body" {
  with_three_segments_2035((farmers, turns) => {
    trade = add_offer(farmers.bo, "cy", [turns.b])
    for (body, status) in [("", 404), (`{"flow": 5}`, 400)] {
      real = farmers.ann.post("/trades/{trade}/accept", body)
      unknown = farmers.ann.post("/trades/unknown/accept", body)
      expect real.status() == status and unknown.status() == status and real.body == unknown.body
    }

    expect status_of(trade) == "open"
  })
}

test "other farmers can't tell that an offer was made, or withdrawn" {
  set_time_limit(5m)
  two_worlds.run(with_server, worlds => {
    expect post_segment("main", none, 100).status() == 201
    (ann, _) = (add_farmer("ann", "main"), add_farmer("bo", "main"))
    cy = add_farmer("cy", "main")
    (anns, bos, cys) = (add_morning("ann", 10), add_morning("bo", 10), add_morning("cy", 10))
    _ = add_offer(cy, "ann", [cys])
    _ = worlds.secretly(owner: ann, outsiders: [cy, anonymous()], () => {
      expect withdraw_offer(ann, add_offer(ann, "bo", [anns])).status() == 200
      post_offer(ann, "bo", [anns], [bos])
    })

    // Cy's own offers, even for the same turn, go the same way in both worlds.
    _ = add_offer(cy, "ann", [cys], [anns])
    worlds.also_get(["/trades?limit=1", "/trades?status=open", "/trades?status=withdrawn"])
  })
}

import keys
import server/scenarios { wait }
import ./scenes { add_offer, add_turn, fake_keys, is_refused, manager, post_offer, with_canal }

with scenarios
with Keys, keys.KeyChecks = fake_keys()

// A turn from 06:00 to 08:00 on this day of March.
fn morning(holder: Str, day: Int, flow: Int) -> Text {
  add_turn(holder, "2027-03-{day.zero_pad(2)}T06:00", "2027-03-{day.zero_pad(2)}T08:00", flow)
}

test "an offer shows its terms, and closes at the midnight before its earliest turn" {
  with_canal(farmers => {
    (anns, bos) = (morning("ann", 9, 40), morning("bo", 5, 20))
    trade = add_offer(farmers.ann, "bo", [anns], [bos])
    seen = farmers.bo.get(trade)
    expect seen.text_at("status") == "open" and seen.text_at("deadline") == "2027-03-04T18:30:00Z"
    expect seen.text_at("proposer") == "ann" and seen.text_at("partner") == "bo"
    expect seen.json_at("give") == "[{farmers.bo.get("/turns/{anns}").body}]"
    expect seen.json_at("receive") == "[{farmers.bo.get("/turns/{bos}").body}]"
    expect farmers.bo.get("/turns/{anns}").text_at("holder") == "ann"

    wait(82h)
    expect farmers.bo.get(trade).text_at("status") == "expired"
    expect is_refused(post_offer(farmers.ann, "bo", [anns], [bos]), 409, "expired")
  })
}

test "an offer has to be between two farmers, about turns that they hold" {
  with_canal(farmers => {
    (anns, bos, cys) = (morning("ann", 5, 10), morning("bo", 6, 10), morning("cy", 7, 10))
    for (reply, status, field) in [
      (post_offer(farmers.ann, "ann", [anns], []), 400, "partner"),
      (post_offer(farmers.ann, "nobody", [anns], []), 400, "partner"),
      (post_offer(farmers.ann, "bo", ["unknown"], []), 400, "give[0]"),
      (post_offer(farmers.ann, "bo", [anns, anns], []), 400, "give[1]"),
      (post_offer(farmers.ann, "bo", [anns], [anns]), 400, "receive[0]"),
      (post_offer(farmers.ann, "bo", [bos], []), 409, "give[0]"),
      (post_offer(farmers.ann, "bo", [anns], [cys]), 409, "receive[0]"),
    ] {
      expect reply.status() == status and reply.text_at("field") == field
    }

    expect post_offer(farmers.ann, "bo", [], []).status() == 400
    expect post_offer(manager(), "bo", [], [bos]).status() == 403
    expect manager().get("/trades").int_at("items.size") == 0
  })
}

test "only its two farmers and the manager see a trade" {
  with_canal(farmers => {
    first = add_offer(farmers.ann, "bo", [morning("ann", 2, 10)], [])
    second = add_offer(farmers.cy, "bo", [], [morning("bo", 6, 10)])
    expect farmers.cy.get(first).status() == 404 and manager().get(first).status() == 200
    for (client, count) in [(farmers.ann, 1), (farmers.bo, 2), (farmers.di, 0), (manager(), 2)] {
      expect client.get("/trades").int_at("items.size") == count
    }

    wait(12h)
    expect "/trades/{farmers.bo.get("/trades").text_at("items.0.id")}" == second
    expired = farmers.bo.get("/trades?status=expired")
    expect expired.int_at("items.size") == 1 and "/trades/{expired.text_at("items.0.id")}" == first
  })
}

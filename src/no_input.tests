// Tests of the writes that take no input.
import keys
import server/scenarios { anonymous }
import ./scenes { add_offer, fake_keys, manager, signed_in, with_june_turns }

with scenarios
with Keys, keys.KeyChecks = fake_keys()

test "an acceptance or a withdrawal that states terms of its own is refused" {
  with_june_turns((farmers, turns) => {
    trade = add_offer(farmers.bo, "cy", [turns.b], [])
    counter_offer = "\{\"give\": [\{\"turn\": \"{turns.b}\", \"flow\": 5}]}"
    for body in [counter_offer, `{"accept": false}`, "only 5"] {
      expect farmers.cy.post("{trade}/accept", body).status() == 400
      for stranger in [anonymous(), signed_in("cy", "not-the-token-of-anyone")] {
        expect stranger.post("{trade}/accept", body).status() == 401
      }
    }

    expect farmers.cy.post("{trade}/accept?flow=5", "").status() == 400
    expect farmers.bo.post("{trade}/withdraw", `{"flow": 5}`).status() == 400
    expect farmers.bo.get(trade).text_at("status") == "open"
    expect farmers.bo.get("/turns/{turns.b}").text_at("holder") == "bo"
    expect farmers.cy.post("{trade}/accept", `{}`).status() == 200
  })
}

test "a removal or a new token that comes with a body is refused" {
  with_june_turns((farmers, turns) => {
    (turn, token) = ("/turns/{turns.a}", "/farmers/cy/token")
    expect manager().call("DELETE", turn, `{"flow": 5}`).status() == 400
    expect manager().post(token, `{"token": "chosen-by-the-manager"}`).status() == 400
    expect farmers.cy.get(turn).status() == 200
    expect manager().delete(turn).status() == 204 and manager().post(token, "").status() == 200
  })
}

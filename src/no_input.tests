// Tests of the writes that take no input.
import json
import sim
import server/scenarios { BodyType, TestClient, anonymous, served_routes, stored_rows }
import ./moments { june }
import ./scenes {
  Farmers, JuneTurns, add_offer, get_trade, manager, signed_in, turn_json, with_three_segments_2035,
}

with scenarios

test "an acceptance or a withdrawal that states terms of its own is refused" {
  with_three_segments_2035((farmers, turns) => {
    trade = add_offer(farmers.bo, "cy", [turns.b])
    counter_offer = "\{\"give\": [\{\"turn\": \"{turns.b}\", \"flow\": 5}]}"
    for body in [counter_offer, `{"accept": false}`, "only 5"] {
      expect farmers.cy.post("/trades/{trade}/accept", body).status() == 400
      for stranger in [anonymous(), signed_in("cy", "not-the-token-of-anyone")] {
        expect stranger.post("/trades/{trade}/accept", body).status() == 401
      }
    }

    expect farmers.cy.post("/trades/{trade}/accept?flow=5", "").status() == 400
    expect farmers.bo.post("/trades/{trade}/withdraw", `{"flow": 5}`).status() == 400
    expect get_trade(farmers.bo, trade).text_at("status") == "open"
    expect farmers.bo.get("/turns/{turns.b}").text_at("holder") == "bo"
    expect farmers.cy.post("/trades/{trade}/accept", `{}`).status() == 200
  })
}

test "a removal or a new token that comes with a body is refused" {
  with_three_segments_2035((farmers, turns) => {
    (turn, token) = ("/turns/{turns.a}", "/farmers/cy/token")
    expect manager().call("DELETE", turn, `{"flow": 5}`).status() == 400
    expect manager().post(token, `{"token": "chosen-by-the-manager"}`).status() == 400
    expect farmers.cy.get(turn).status() == 200
    expect manager().delete(turn).status() == 204 and manager().post(token, "").status() == 200
  })
}

// A request that would succeed. Its body is empty if its route takes no input.
data Write { by: TestClient, method: Text, path: Text, body: Text }

// Returns one for each route that the server has and that writes, so a new route can't be left out.
fn every_write(farmers: Farmers, turns: JuneTurns) -> List<Write> {
  new_turn = turn_json("di", june("20:00"), june("21:00"), 1)
  served_routes().filter(((method, _)) => method != "GET").map(((method, pattern)) => {
    (by, id, body): (TestClient, Text, Text) = match "{method} {pattern}" {
      "POST /segments" => (manager(), "", `{"id":"spring","capacity":1}`)
      "PATCH /segments/:id" => (manager(), "main", `{"capacity":101}`)
      "POST /farmers" => (manager(), "", `{"id":"eve","name":"Eve","gate":"main"}`)
      "PATCH /farmers/:id" => (manager(), "di", `{"gate":"main"}`)
      "POST /farmers/:id/token" => (manager(), "ann", "")
      "POST /turns" => (manager(), "", "\{\"turns\":[{new_turn}]}")
      "DELETE /turns/:id" => (manager(), turns.a, "")
      "POST /trades" => (farmers.cy, "", "\{\"partner\":\"di\",\"give\":[\"{turns.c}\"]}")
      "POST /trades/:id/accept" => (farmers.cy, add_offer(farmers.bo, "cy", [turns.b]), "")
      "POST /trades/:id/withdraw" => (farmers.cy, add_offer(farmers.cy, "di", [turns.c]), "")
      else => panic("a new route needs a request here")
    }

    Write { by, method, path: pattern.replace(":id", id), body }
  })
}

test "no write ignores what it's sent, or saves anything when it refuses that" (text: Text) {
  set_time_limit(120s)
  field = "{json.quote("x{text}")}:5"
  bodies: List<Text> = [
    "\{{field}}",
    "\{}{text}x",
    "x{text}",
    json.quote(text),
    "[]",
    "null",
    " ",
    "\{",
  ]
  word = text.percent_encode()
  with_three_segments_2035((farmers, turns) => {
    for Write { by, method, path, body } in every_write(farmers, turns) {
      before = stored_rows()
      if body.is_empty() {
        for sent in bodies {
          body_type = sim.one_of([BodyType.json, :form, :text, :bytes])
          expect by.call(method, path, sent, body_type).status() == 400
        }

        for query in ["x{word}", "x={word}", "={word}", "&x{word}="] {
          expect by.call(method, "{path}?{query}", sim.one_of(["", `{}`])).status() == 400
        }
      } else {
        expect by.call(method, path, "\{{field},{body[1..]}").status() == 400
      }

      expect stored_rows() == before
      reply = if body.is_empty() {
        nothing = sim.one_of(["", `{}`, " \{ }\r\n"])
        by.call(method, path + sim.one_of(["", "?"]), nothing, sim.one_of([BodyType.json, :form]))
      } else {
        by.call(method, path, body)
      }

      expect reply.status() is 200 | 201 | 204 and stored_rows() != before
    }
  })
}

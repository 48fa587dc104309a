// Fills the built server's memory with offers. Whatever takes a permission away has to work even
// then, since small trades can still be accepted.
import exec
import json
import web
import ./built_server {
  NewTurn, Offer, Segment, Trade, add_farmer, add_turns, client, manager_token, start,
}

const turns_each_way = 100
const offers_a_day = 200

fn add_schedule(manager: web.Client, holder: Str) -> List<Text> {
  season = Clock.now() + 72h
  turns = List.filled_by(turns_each_way, slot => {
    NewTurn { holder, starts: season + 1h * slot, ends: season + 1h * (slot + 1), flow: 1 }
  })

  add_turns(manager, turns).map(turn => turn.id)
}

// New farmers make the largest offers that they may, until there's no room for another.
fn fill_memory(manager: web.Client) {
  _ = add_farmer(manager, "partner", "main")
  receive = add_schedule(manager, "partner")
  offer = json.encode(Offer { partner: "partner", give: [], receive })
  for number in 0..50 {
    farmer = add_farmer(manager, "farmer-{number}", "main")
    for _ in 0..offers_a_day {
      _ = farmer.post_json<Trade>("/trades", offer) catch e {
        if e.code == "507" { return }
        fail e
      }
    }
  }

  panic("the memory never filled")
}

// The server has to store the key too, which is what there's no room for.
fn post_with_key(caller: web.Client, path: Url, key: Str) {
  _ = caller.request(path, web.Request { method: "POST", headers: [("idempotency-key", key)] })
}

fn main() {
  var server = start([exec.EnvVar { name: "STET_MEMORY", value: "64M" }])
  manager = client(manager_token)
  segment = Segment { id: "main", upstream: none, capacity: 100 }
  _ = manager.post_json<Segment>("/segments", json.encode(segment))
  (ann, bo) = (add_farmer(manager, "ann", "main"), add_farmer(manager, "bo", "main"))

  var offers = List<Trade>()
  for turn in add_schedule(manager, "ann") {
    offer = Offer { partner: "bo", give: [turn], receive: [] }
    offers.push(ann.post_json<Trade>("/trades", json.encode(offer)))
  }

  fill_memory(manager)
  post_with_key(manager, "/farmers/partner/token", "new-token")
  for offer in offers {
    post_with_key(ann, "/trades/{offer.id}/withdraw", offer.id)
    if bo.get_json<Trade>("/trades/{offer.id}").status != "withdrawn" { panic("it's still open") }
  }

  if exec.stop(server, :term, 10s) is not :exited(0) { panic("the server didn't stop cleanly") }
}

// Fills the built server's memory with offers. Whatever takes a permission away has to work even
// then, since a trade may still be accepted.
import exec
import json
import web
import ./built_server {
  NewTurn, Offer, Page, Segment, Trade, add_farmer, add_turns, client, fill_memory, manager_token,
  start,
}

// A reply with more turns would be too long for a full server to keep with its idempotency key.
const turns_in_offer = 6

fn add_schedule(manager: web.Client, holder: Str) -> List<Text> {
  season = Clock.now() + 72h
  turns = List.filled_by(turns_in_offer, slot => {
    NewTurn { holder, starts: season + 1h * slot, ends: season + 1h * (slot + 1), flow: 1 }
  })

  add_turns(manager, turns).map(turn => turn.id)
}

// The server would store the key too, which is what there's no room for.
fn post_with_key(caller: web.Client, path: Url, key: Str) {
  _ = caller.request(path, web.Request { method: "POST", headers: [("idempotency-key", key)] })
}

fn main() {
  var server = start([exec.EnvVar { name: "STET_MEMORY", value: "32M" }])
  manager = client(manager_token)
  segment = Segment { id: "main", upstream: none, capacity: 100 }
  _ = manager.post_json<Segment>("/segments", json.encode(segment))
  _ = add_farmer(manager, "bo", "main")

  offer = Offer { partner: "bo", give: [], receive: add_schedule(manager, "bo") }
  for proposer in fill_memory(manager, json.encode(offer)) {
    for id in proposer.trade_ids { post_with_key(proposer.client, "/trades/{id}/withdraw", id) }
  }

  post_with_key(manager, "/farmers/bo/token", "new-token")
  if not manager.get_json<Page<Trade>>("/trades?status=open").items.is_empty() {
    panic("an offer is still open")
  }

  if exec.stop(server, :term, 10s) is not :exited(0) { panic("the server didn't stop cleanly") }
}

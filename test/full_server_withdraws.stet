// On a server that's full of small offers, every one can still be withdrawn, and a token replaced,
// even though there's no room for the requests' idempotency keys.
import web
import ./built_server { Page, Trade, client, manager_token, stop }
import ./full_server { enter_bos_turns, fill_memory, start_with_memory }

// A reply with more turns would be too long for a full server to keep with its idempotency key.
const turns_in_offer = 6

// The server would store the key too, which is what there's no room for.
fn post_with_key(caller: web.Client, path: Url, key: Str) {
  _ = caller.request(path, web.Request { method: "POST", headers: [("idempotency-key", key)] })
}

fn main() {
  server = start_with_memory("32M")
  manager = client(manager_token)
  turns = enter_bos_turns(manager, turns_in_offer, flow: 1)
  for proposer in fill_memory(manager, turns.map(turn => turn.id)) {
    for id in proposer.trade_ids { post_with_key(proposer.client, "/trades/{id}/withdraw", id) }
  }

  post_with_key(manager, "/farmers/bo/token", "new-token")
  if not manager.get_json<Page<Trade>>("/trades?status=open").items.is_empty() {
    panic("an offer is still open")
  }

  stop(server)
}

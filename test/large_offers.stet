// Fills the built server's memory with large offers. Their proposer still has to be able to find
// them and withdraw one, and a new token has to outdate the rest.
import exec
import json { Json }
import web
import ./built_server {
  NewTurn, Offer, Page, Segment, Trade, add_farmer, add_turns, client, fill_memory, manager_token,
  start,
}

data SomeFlow is Json { turn: Text, flow: Int }

// Follows a list of trades to its end.
fn list_ids(caller: web.Client, page_at: fn(Str) -> Url) -> List<Text> {
  var ids = List<Text>(), cursor = ""
  loop {
    page = caller.get_json<Page<Trade>>(page_at(cursor))
    ids += page.items.map(trade => trade.id)
    cursor = page.next else return ids
  }
}

fn main() {
  var server = start([exec.EnvVar { name: "STET_MEMORY", value: "128M" }])
  manager = client(manager_token)
  segment = Segment { id: "main", upstream: none, capacity: 100 }
  _ = manager.post_json<Segment>("/segments", json.encode(segment))
  _ = add_farmer(manager, "bo", "main")

  season = Clock.now() + 72h
  turns = add_turns(manager, List.filled_by(100, slot => {
    NewTurn { holder: "bo", starts: season + 1h * slot, ends: season + 1h * (slot + 1), flow: 2 }
  }))

  receive = turns.map(turn => SomeFlow { turn: turn.id, flow: 1 })
  first = fill_memory(manager, json.encode(Offer { partner: "bo", give: [], receive }))[0]
  newest_first = first.trade_ids.reversed()
  if newest_first.size != 200 { panic("the memory filled too soon") }
  if list_ids(first.client, cursor => "/trades?cursor={cursor}") != newest_first
      or list_ids(first.client, cursor => "/trades?limit=1000&cursor={cursor}") != newest_first {
    panic("the pages don't have each offer once, with the newest first")
  }

  _ = first.client.post_json<Trade>("/trades/{newest_first[0]}/withdraw", "\{}")
  _ = manager.request("/farmers/farmer-0/token", web.Request { method: "POST" })
  if list_ids(manager, cursor => "/trades?status=outdated&cursor={cursor}") != newest_first[1..] {
    panic("the new token didn't outdate just the farmer's other offers")
  }

  if exec.stop(server, :term, 10s) is not :exited(0) { panic("the server didn't stop cleanly") }
}

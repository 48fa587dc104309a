// On a server that's full of large offers, their proposer can still list them and withdraw one, and
// a new token outdates the rest.
import json { Json }
import web
import ./built_server { Page, Trade, client, manager_token, stop }
import ./full_server { enter_bos_turns, fill_memory, offers_a_day, start_with_memory }

data SomeFlow is Json { turn: Text, flow: Int }

// Follows a list of trades to its end.
fn list_ids(caller: web.Client, page_at: fn(Str) -> Url) -> List<Text> {
  var ids = List<Text>(), cursor = ""
  loop {
    page = caller.get_json<Page<Trade>>(page_at(cursor))
    ids += page.items.map(trade => trade.id)
    cursor = page.next else return ids
  }
}

fn main() {
  server = start_with_memory("128M")
  manager = client(manager_token)
  turns = enter_bos_turns(manager, 100, flow: 2)
  first = fill_memory(manager, turns.map(turn => SomeFlow { turn: turn.id, flow: 1 }))[0]
  newest_first = first.trade_ids.reversed()
  if newest_first.size != offers_a_day { panic("the memory filled too soon") }
  if list_ids(first.client, cursor => "/trades?cursor={cursor}") != newest_first
      or list_ids(first.client, cursor => "/trades?limit=1000&cursor={cursor}") != newest_first {
    panic("the pages don't have each offer once, with the newest first")
  }

  _ = first.client.post_json<Trade>("/trades/{newest_first[0]}/withdraw", "\{}")
  _ = manager.request("/farmers/farmer-0/token", web.Request { method: "POST" })
  if list_ids(manager, cursor => "/trades?status=outdated&cursor={cursor}") != newest_first[1..] {
    panic("the new token didn't outdate just the farmer's other offers")
  }

  stop(server)
}

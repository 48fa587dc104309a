// Helpers for the scripts that fill the built server's memory with offers. Whatever takes a
// permission away has to work even then, since a trade may still be accepted.
import exec
import json { Json }
import web
import ./built_server {
  NewTurn, Offer, Segment, Trade, Turn, add_farmer, add_segment, add_turns, start,
}

// `memory` is a size such as "32M".
pub fn start_with_memory(memory: Setting) -> exec.Child {
  start([exec.EnvVar { name: "STET_MEMORY", value: memory }])
}

// Enters a canal of one segment, where Bo holds this many turns, one after another.
pub fn enter_bos_turns(manager: web.Client, count: Size, flow: Int) -> List<Turn> {
  add_segment(manager, Segment { id: "main", upstream: none, capacity: 100 })
  _ = add_farmer(manager, "bo", "main")
  season = Clock.now() + 72h
  add_turns(manager, List.filled_by(count, slot => {
    NewTurn { holder: "bo", starts: season + 1h * slot, ends: season + 1h * (slot + 1), flow }
  }))
}

pub const offers_a_day = 200

pub data Proposer { client: web.Client, trade_ids: List<Text> = [] }

// New farmers ask Bo for these items as often as they may, until there's no room for another offer.
pub fn fill_memory<Item: Json + Copy>(manager: web.Client, receive: List<Item>) -> List<Proposer> {
  offer_json = json.encode(Offer { partner: "bo", give: [], receive })
  var proposers = List<Proposer>()
  for number in 0..100 {
    proposers.push(Proposer { client: add_farmer(manager, "farmer-{number}", "main") })
    edit proposer = proposers[number]
    for _ in 0..offers_a_day {
      trade = proposer.client.post_json<Trade>("/trades", offer_json) catch e {
        if e.code == "507" { return proposers }
        fail e
      }

      proposer.trade_ids.push(trade.id)
    }
  }

  panic("the memory never filled")
}

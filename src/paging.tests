import sim
import server/scenarios { TestClient }
import ./moments { june }
import ./scenes {
  add_farmer, add_offer, ids_in, manager, part_of, post_segment, post_turns, turn_json, with_server,
  with_three_segments_2035, withdraw_offer,
}

with scenarios

test "every list takes a limit of 1 to 1,000" {
  with_three_segments_2035((farmers, turns) => {
    room = "/turns/{turns.a}/room?to=bo&"
    for list in ["/segments?", "/farmers?", "/turns?", "/trades?", room] {
      for (limit, status) in [(0, 400), (1, 200), (1_000, 200), (1_001, 400)] {
        expect farmers.ann.get("{list}limit={limit}").status() == status
      }
    }
  })
}

// A full server stops any request that needs much memory, and one of 32 MB can send a page of about
// this size. A scene has no such limit, so the tests below go by the size of the replies.
const max_reply_bytes = 190_000

// `parts` has a part of each of their 100 turns, as JSON.
data Trader { client: TestClient, parts: List<Text> }

// The farmer has a segment of their own, with the same id.
fn add_trader(id: Str) -> Trader {
  expect post_segment(id, none, 100).status() == 201
  (client, first) = (add_farmer(id, id), june("06:00"))
  added = post_turns(List.filled_by(100, slot => {
    turn_json(id, first + 1h * slot, first + 1h * (slot + 1), 2)
  }))

  parts = List.filled_by(100, slot => part_of(added.text_at("turns.{slot}.id"), flow: 1))
  Trader { client, parts }
}

// Returns the new trade's id.
fn Trader.offer(self, partner: Trader, each_way: Int) -> Text {
  add_offer(@client, partner.client.name, @parts[..each_way], partner.parts[..each_way])
}

// Follows a list to its end, and returns the ids on each page.
fn pages(caller: TestClient, path: Str) -> List<List<Text>> {
  var found = List<List<Text>>(), cursor = ""
  loop {
    page = caller.get("{path}&cursor={cursor}")
    expect page.body.size <= max_reply_bytes
    found.push(ids_in(page))
    if page.json_at("next") == "null" { return found }
    cursor = page.text_at("next")
  }
}

test "trades of any size come in small pages, each once and the newest first" (_seed: u64) {
  set_time_limit(120s)
  with_server(() => {
    id_size = sim.one_of([1, 64])
    (ann, bo) = (add_trader("a".repeat(id_size)), add_trader("b".repeat(id_size)))
    var all = List<Text>(), open = List<Text>()
    for _ in 0..16 {
      id = ann.offer(bo, sim.one_of([1, 1 + Sim.below(100), 100]))
      all.push(id)
      if Sim.below(4) > 0 {
        open.push(id)
      } else {
        expect withdraw_offer(ann.client, id).status() == 200
      }
    }

    for caller in [sim.one_of([ann.client, bo.client]), manager()] {
      (filter, ids) = sim.one_of([("", all), ("&status=open", open)])
      path = "/trades?limit={sim.one_of([3, 100, 1_000])}{filter}"
      expect pages(caller, path).flat_map(page => page) == ids.reversed()
    }
  })
}

test "a page of 100 trades of two turns comes whole, even with the longest ids" {
  with_server(() => {
    (ann, bo) = (add_trader("a".repeat(64)), add_trader("b".repeat(64)))
    ids = List.filled_by(100, _ => ann.offer(bo, 1))
    for id in ids[..50] { expect withdraw_offer(ann.client, id).status() == 200 }

    for caller in [ann.client, manager()] { expect pages(caller, "/trades?") == [ids.reversed()] }
  })
}

import server/scenarios { anonymous }
import ./scenes { add_farmer, is_refused, post_segment, with_server }

with scenarios

test "a segment branches off the source or off one that exists" {
  with_server(() => {
    expect post_segment("main", none, 100).body == `{"id":"main","upstream":null,"capacity":100}`
    expect post_segment("east", "main", 60).status() == 201
    expect post_segment("west", "nowhere", 60).text_at("field") == "upstream"
    expect post_segment("loop", "loop", 60).text_at("field") == "upstream"
    expect is_refused(post_segment("east", "main", 10), 409, "taken")

    listed = add_farmer("ann", "east").get("/segments")
    expect listed.int_at("items.size") == 2
    expect listed.json_at("items.1") == `{"id":"east","upstream":"main","capacity":60}`
  })
}

test "a segment's id and capacity are checked" {
  with_server(() => {
    for id in ["", "Main", "a/b", "a".repeat(65)] {
      expect post_segment(id, none, 1).text_at("field") == "id"
    }

    for capacity in [-1, 1_000_000_001] {
      expect post_segment("main", none, capacity).text_at("field") == "capacity"
    }
  })
}

test "a stranger can't add a segment" {
  with_server(() => {
    body = `{"id":"main","capacity":1}`
    expect anonymous().post("/segments", body).status() == 401
    guesser = anonymous().with_header("authorization", "Bearer [REDACTED]")
    expect guesser.post("/segments", body).status() == 401
  })
}

import json
import server/scenarios { Reply }
import ./scenes { add_farmer, is_refused, manager, post_segment, signed_in, with_server }

with scenarios

test "a farmer signs in with their token, and sees the other farmers a page at a time" {
  with_server(() => {
    _ = post_segment("main", none, 100)
    (_, ann) = (add_farmer("bo", "main"), add_farmer("ann", "main"))
    first = ann.get("/farmers?limit=1")
    expect first.json_at("items") == `[{"id":"ann","name":"Farmer ann","gate":"main"}]`
    second = ann.get("/farmers?limit=1&cursor={first.text_at("next")}")
    expect second.text_at("items.0.id") == "bo" and second.json_at("next") == "null"
    expect signed_in("ann", "not-her-token").get("/farmers").status() == 401
  })
}

test "a farmer needs an id of their own and a gate on the canal" {
  with_server(() => {
    _ = post_segment("main", none, 100)
    _ = add_farmer("ann", "main")
    twin = manager().post("/farmers", `{"id":"ann","name":"Another Ann","gate":"main"}`)
    expect is_refused(twin, 409, "taken")
    dry = manager().post("/farmers", `{"id":"bo","name":"Bo","gate":"nowhere"}`)
    expect dry.status() == 400 and dry.text_at("field") == "gate"
  })
}

fn post_eve(name: Str) -> Reply {
  body = json.object().put("id", "eve").put("name", name).put("gate", "main").finish()
  manager().post("/farmers", body)
}

test "a farmer's name isn't blank, and has at most 200 characters, however many bytes they take" {
  with_server(() => {
    _ = post_segment("main", none, 100)
    for name in ["   ", "é".repeat(201)] {
      refused = post_eve(name)
      expect refused.status() == 400 and refused.text_at("field") == "name"
    }

    added = post_eve("é".repeat(200))
    expect added.status() == 201 and added.text_at("name") == "é".repeat(200)
  })
}

test "a new token replaces the old one" {
  with_server(() => {
    _ = post_segment("main", none, 100)
    ann = add_farmer("ann", "main")
    token = manager().post("/farmers/ann/token", "").text_at("token")
    expect ann.get("/farmers").status() == 401
    expect signed_in("ann", token).get("/farmers").status() == 200
    expect manager().post("/farmers/nobody/token", "").status() == 404
  })
}

test "a farmer can't do the manager's work, even with the id `manager`" {
  with_server(() => {
    _ = post_segment("main", none, 100)
    farmer = add_farmer("manager", "main")
    expect farmer.post("/segments", `{"id":"mine","capacity":1}`).status() == 403
    expect farmer.post("/farmers", `{"id":"bo","name":"Bo","gate":"main"}`).status() == 403
    expect farmer.post("/farmers/manager/token", "").status() == 403
  })
}

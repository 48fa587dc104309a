// A write that takes no input refuses any, since its caller must have meant something else by it.
import error
import json { Json }
import server/http { Request }
import server/saved_state { Author }
import ./state { database }

pub fn refuse_any(caller: any Author, request: Request) {
  if not has_parameter(request) and is_empty(request.any_sent().body()) { return }

  // A change checks the token first, so one that was replaced while the body arrived gets 401.
  database.change(caller, (_, _) => {
    fail error.bad_request("this request takes no query parameter and no body")
  })
}

fn has_parameter(request: Request) -> Bool {
  request.target().cut('?') is (_, some(query)) and not query.trim_chars("&").is_empty()
}

data NoFields is Json {}

fn is_empty(body: [u8]) -> Bool {
  if body.is_empty() { return true }
  _ = json.decode_strict<NoFields>(body) catch _ { return false }
  true
}

// A write that takes no input refuses any, since its caller must have meant something else by it.
import error
import json { Json }
import server/http { Request }

// A handler that has one of these runs only if its request has no query parameter, and no body but
// an empty JSON object.
pub type NoInput {}

data NoFields is Json {}

pub NoInput is http.Input {
  source = :body
  fn read(request: Request, _name: Str) -> NoInput {
    if request.target().cut('?') is (_, some(query)) and not query.trim_chars("&").is_empty() {
      fail error.bad_request("this request takes no query parameters")
    }

    body = request.any_sent().body()
    if not body.is_empty() {
      _ = json.decode_strict<NoFields>(body) catch _ {
        fail error.bad_request("this request takes no body")
      }
    }

    NoInput {}
  }
}

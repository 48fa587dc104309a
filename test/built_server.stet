// Helpers for the scripts that run the built server.
import exec
import json { Json }
import settings
import web

pub const manager_token: Literal = "the-manager's-token-in-tests"

pub data Segment is Json { id: Text, upstream: Text?, capacity: Int }
data Farmer is Json { id: Text, name: Text, gate: Text }
data Token is Json { token: Text }
pub data NewTurn is Json { holder: Text, starts: Moment, ends: Moment, flow: Int }
pub data Turn is Json { id: Text, holder: Text, starts: Moment, ends: Moment }
data Turns<T> { turns: List<T> }
Turns<T: Json> is Json
pub data Offer<T> { partner: Text, give: List<T>, receive: List<T> }
pub Offer<T: Json> is Json
pub data Part is Json { turn: Text, starts: Moment, ends: Moment, flow: Int }
pub data Trade is Json { id: Text, status: Text }
pub data Page<T> { items: List<T>, next: Text? }
pub Page<T: Json> is Json

// Starts the server, and waits until it says that it's ready.
pub fn start(more_settings: List<exec.EnvVar> = []) -> exec.Child {
  program = settings.program("PROGRAM") else panic("PROGRAM isn't set")
  options = exec.Start {
    output: :pipe,
    error: :discard,
    settings: more_settings + [
      exec.EnvVar { name: "MANAGER_TOKEN", value: "{manager_token}" },
      exec.EnvVar { name: "TIME_ZONE", value: "Asia/Kolkata" },
    ],
    overrides: exec.any_environment(),
  }

  :started(server) = exec.start(program, options) else panic("the server didn't start")
  if Exec.stream(server, :output)?.next() is none { panic("the server didn't start") }
  server
}

pub fn stop(server: exec.Child) {
  if exec.stop(server, :term, 10s) is not :exited(0) { panic("the server didn't stop cleanly") }
}

pub fn client(token: Str) -> web.Client {
  url = settings.url("URL") else panic("URL isn't set")
  web.Client { site: web.site(url), auth: web.bearer_from_secret(copy token, url) }
}

pub fn add_segment(manager: web.Client, segment: Segment) {
  _ = manager.post_json<Segment>("/segments", json.encode(segment))
}

pub fn add_farmer(manager: web.Client, id: Str, gate: Str) -> web.Client {
  farmer = Farmer { id, name: "n".repeat(200), gate }
  client(manager.post_json<Token>("/farmers", json.encode(farmer)).token)
}

pub fn add_turns(manager: web.Client, turns: List<NewTurn>) -> List<Turn> {
  manager.post_json<Turns<Turn>>("/turns", json.encode(Turns { turns })).turns
}

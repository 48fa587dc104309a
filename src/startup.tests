// Tests of the settings that the server needs before it will start.
import sim
import server/scenarios { read_file_bytes, run_command, start_command }
import ./main
import ./scenes { signed_in }

with scenarios

// Returns whether the server starts with this token. If it does, the manager has to be able to sign
// in. If not, it has to name the setting, and neither show the token nor open the data.
fn starts_with_token(token: Str) -> Bool {
  var has_started = false
  given: List<Text> = ["MANAGER_TOKEN={token}", "TIME_ZONE=UTC", "PORT={scenarios.port}"]
  scenarios.run(main.main, autostart: false, settings: given, () => {
    server = start_command("")
    exit_code = server.wait_for_exit(1s)
    has_started = exit_code is none
    expect (read_file_bytes("data/state.0") is not none) == has_started
    if has_started {
      segment = `{"id":"main","capacity":100}`
      expect signed_in("manager", token).post("/segments", segment).status() == 201
    } else {
      said = server.stdout() + server.stderr()
      expect exit_code == 2 and said.contains("MANAGER_TOKEN") and not said.contains("0123456789")
    }
  })

  has_started
}

test "the server won't start with a space or a line's end around the manager's token" {
  (before, after) = each(("", "\n"), ("", "\r"), ("", " "), (" ", ""))
  expect not starts_with_token("{before}manager-token-0123456789{after}")
}

test "the manager's token can have spaces within it" {
  expect starts_with_token("four words of a passphrase")
}

type Place = start | middle | end

fn token_with(char: Char, place: Place) -> Text {
  match place {
    :start => "{char}manager-token-0123456789"
    :middle => "manager{char}token-0123456789"
    :end => "manager-token-0123456789{char}"
  }
}

// No variable can hold a NUL.
test "of ASCII, the manager's token can have all but control characters and spaces at its ends" {
  set_time_limit(120s)
  (code, place) = (each(1..128), each(Place.all))
  char = Char(u8(code))
  expect starts_with_token(token_with(char, place))
    == (char is '!'..='~' or (char == ' ' and place is :middle))
}

test "whatever the manager's token has in it, the server only starts if they can sign in" (
  any_char: Char,
) {
  char = sim.one_of([any_char, Char(u8(128 + Sim.below(128))), '\u{2028}', '\u{202e}', '\u{feff}'])
  _ = starts_with_token(token_with(char, sim.one_of(Place.all)))
}

test "the manager's token has 16 to 2,048 bytes" {
  size = each(0, 15, 16, 2_048, 2_049)
  expect starts_with_token("0123456789".repeat(205)[..size]) == (size is 16 | 2_048)
}

test "the server won't start without a time zone that it knows" {
  for given in [List<Text>(), ["TIME_ZONE=Asia/Atlantis"]] {
    scenarios.run(main.main, autostart: false, settings: given + [scenes.manager_setting], () => {
      ended = run_command("")
      expect ended.exit_code == 2 and ended.stderr.contains("TIME_ZONE")
    })
  }
}

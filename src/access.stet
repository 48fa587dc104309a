// Who is calling, and what they may do.
import codec
import error
import keys
import settings
import server/auth
import server/http
import server/saved_state { Tx }
import ./state { State, Trade, database }

const farmer_role = 0
pub const manager_role = 1

pub fn is_manager(role: Int) -> Bool { role >= manager_role }

// The token is read as a secret first, since nothing can look inside a key.
pub fn manager_key() -> keys.Key {
  secret = settings.secret("MANAGER_TOKEN") else fail bad_manager_token("is required")
  token = secret.expose().exact_bytes()
  if token.size < 16 { fail bad_manager_token("must have at least 16 bytes") }
  if token.size > 2_048 { fail bad_manager_token("must have at most 2,048 bytes") }
  if not fits_a_header(token) {
    fail bad_manager_token("must be text with no control character, and no space at either end")
  }

  Keys.from_bytes(token)
}

fn bad_manager_token(reason: LogLine) -> settings.Invalid {
  settings.invalid("MANAGER_TOKEN", reason)
}

fn fits_a_header(token: [u8]) -> Bool {
  text = token.utf8() else return false
  text == text.trim() and not text.chars.any(char => char is '\0'..='\u{1f}' | '\u{7f}'..='\u{9f}')
}

// The manager's id is "MANAGER_TOKEN". No farmer can have that, since their ids are in lower case.
pub fn sign_in(request: http.SignInRequest, manager: keys.Key) -> auth.SignIn<Text> {
  manager_proof = auth.verify_key("MANAGER_TOKEN", request.bearer(), manager) catch e {
    return auth.key_unavailable(e)
  }

  if manager_proof is not none { return auth.by_proof(manager_proof, manager_role) }

  // Each token has its own share of requests, so a thief's can't use up that of the next one.
  state = database.state()
  auth
    .by_hash(request.bearer(), hash => {
      id = state.farmer_with_token(codec.hex(hash)) else return :unknown
      :found(id, farmer_role)
    })
    .limit_by_tenant(id => "{id}/{state.token_number_of(id)}")
}

// A route's `Staff` parameter has already tested this, but the proofs of the rules can't see that.
pub fn check_is_manager(tx: Tx) {
  if not is_manager(tx.role) { fail error.forbidden() }
}

// The manager holds no turns, and can't trade for anyone.
pub fn check_is_farmer(state: State, tx: Tx) {
  if not state.farmers.has(tx.user_id) { fail error.forbidden("only a farmer can trade") }
}

// Other farmers' trades get 404, as if they didn't exist.
pub fn visible_trade(state: State, id: Str, user_id: Str, role: Int) -> Trade {
  trade = error.found(state.trades.get(id))
  is_party = user_id == trade.terms.proposer or user_id == trade.terms.partner
  if not (is_party or is_manager(role)) { fail error.not_found() }
  trade
}

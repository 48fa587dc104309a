// Who is calling, and what they may do.
import codec
import keys
import settings
import server/auth
import server/http
import ./state { database }

const farmer_role = 0
pub const manager_role = 1

pub fn is_manager(role: Int) -> Bool { role >= manager_role }

pub fn manager_key() -> keys.Key {
  key = Keys.get("MANAGER_TOKEN") else fail settings.invalid("MANAGER_TOKEN", "is required")
  if not keys.has_min_size(key, 16) {
    fail settings.invalid("MANAGER_TOKEN", "must have at least 16 bytes")
  }

  key
}

// The manager's id is "MANAGER_TOKEN". No farmer can have that, since their ids are in lower case.
pub fn sign_in(request: http.SignInRequest, manager: keys.Key) -> auth.SignIn<Text> {
  manager_proof = auth.verify_key("MANAGER_TOKEN", request.bearer(), manager) catch e {
    return auth.key_unavailable(e)
  }

  if manager_proof is not none { return auth.by_proof(manager_proof, manager_role) }

  auth.by_hash(request.bearer(), hash => {
    id = database.state().farmer_with_token(codec.hex(hash)) else return :unknown
    :found(id, farmer_role)
  })
}

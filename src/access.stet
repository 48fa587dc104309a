// Who is calling, and what they may do.
import keys
import settings
import server/auth
import server/http

pub const manager_role = 1

pub fn is_manager(role: Int) -> Bool { role >= manager_role }

pub fn manager_key() -> keys.Key {
  key = Keys.get("MANAGER_TOKEN") else fail settings.invalid("MANAGER_TOKEN", "is required")
  if not keys.has_min_size(key, 16) {
    fail settings.invalid("MANAGER_TOKEN", "must have at least 16 bytes")
  }

  key
}

pub fn sign_in(request: http.SignInRequest, manager: keys.Key) -> auth.SignIn<Text> {
  manager_proof = auth.verify_key("MANAGER_TOKEN", request.bearer(), manager) catch e {
    return auth.key_unavailable(e)
  }

  auth.by_proof(manager_proof, manager_role)
}

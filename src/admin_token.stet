// Reads ADMIN_TOKEN as the server starts. package.stet keeps its text to this module, and the rest
// get a key, from which no text can be read.
import keys { Keys }
import settings

// `Keys.get` would hide the token's text, which has to be checked.
pub fn read_admin_token() -> keys.Key {
  secret = settings.secret("ADMIN_TOKEN") else fail settings.invalid("ADMIN_TOKEN", "is required")
  token = secret.expose().exact_bytes()
  if token.size < 16 {
    fail settings.invalid("ADMIN_TOKEN", "must have at least 16 bytes")
  }

  if token.size > 2_048 {
    fail settings.invalid("ADMIN_TOKEN", "must have at most 2,048 bytes")
  }

  if not can_be_sent(token) {
    fail settings.invalid(
      "ADMIN_TOKEN",
      "must be UTF-8 with no control character, such as a newline, and no space at either end",
    )
  }

  Keys.from_bytes(token)
}

// Whether a request can have this as its bearer token. With any other, the admin is locked out.
fn can_be_sent(token: [u8]) -> Bool {
  text = token.utf8() else return false
  not (text.has_controls() or text.starts_with(" ") or text.ends_with(" "))
}

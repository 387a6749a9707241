// A pass is the store's signature on an account's name. Without one, a client could make up
// accounts and get a draw for each, or take someone else's place.
import codec
import keys
import settings
import ./protocol { Account, Greeting }

pub fn load_key() -> keys.Key {
  key = Keys.get("PASS_KEY") else fail settings.invalid("PASS_KEY", "is required")
  if not keys.has_min_size(key, 16) { fail settings.invalid("PASS_KEY", "needs 16 bytes or more") }
  key
}

// Returns the account if its pass is the HMAC-SHA-256 of its name, in hex.
pub fn verify(key: keys.Key, greeting: Greeting) -> Account? {
  claim if succeeds and result is some(account) {
    account == greeting.account and any keys.verify(_, message, signature) returned some(_) {
      message == account.bytes and codec.from_hex(greeting.pass) == signature
    }
  }

  signature = try codec.from_hex(greeting.pass)
  _ = try keys.verify(key, greeting.account, signature)
  greeting.account
}

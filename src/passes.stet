// A pass is the store's signature on an account's name. Without one, a client could make up
// accounts and get a draw for each, or take someone else's place.
import codec
import keys
import settings
import ./protocol { Account, Join }

pub fn load_key() -> keys.Key {
  key = Keys.get("PASS_KEY") else fail settings.invalid("PASS_KEY", "is required")
  if not keys.has_min_size(key, 16) { fail settings.invalid("PASS_KEY", "needs 16 bytes or more") }
  key
}

// Returns the account if its pass is the HMAC-SHA-256 of its name, in hex.
pub fn verify(key: keys.Key, join: Join) -> Account? {
  claim if succeeds and result is some(account) {
    account == join.account and any keys.verify(_, message, signature) returned some(_) {
      message == account.bytes and codec.from_hex(join.pass) == signature
    }
  }

  signature = try codec.from_hex(join.pass)
  _ = try keys.verify(key, join.account, signature)
  join.account
}

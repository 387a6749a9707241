// Parses the lines that the gate is sent. README.md describes the protocol.

pub const max_greeting_size = 512

// The store's name for a customer. It's compared byte for byte.
pub type Account = Text where 1 <= it.size <= 128 and it.bytes.all(byte => byte is '!'..='~')

pub fn parse_join(line: [u8]) -> Account? {
  ["JOIN", account] = (try line.utf8()).split(' ').list() else return none
  Account.of(account)
}

expect parse_join("JOIN ann@example.com") == "ann@example.com"
expect parse_join(each("", "JOIN", "JOIN ", "join ann", "JOIN a b", "JOIN a\rb", "JOIN é")) is none
expect parse_join("JOIN {"a".repeat(128)}") is not none
expect parse_join("JOIN {"a".repeat(129)}") is none

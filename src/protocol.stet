// Parses the lines that the gate is sent. README.md describes the protocol.

pub const max_greeting_size = 512
pub const max_command_size = 64 << 10

// The store's name for a customer. It's compared byte for byte.
pub type Account = Text where 1 <= it.size <= 128 and it.bytes.all(byte => byte is '!'..='~')

pub data Join { account: Account, pass: Text }

pub fn parse_join(line: [u8]) -> Join? {
  ["JOIN", account, pass] = (try line.utf8()).split(' ').list() else return none
  Join { account: try Account.of(account), pass }
}

expect parse_join("JOIN ann@example.com 5f") == Join { account: "ann@example.com", pass: "5f" }
expect parse_join(each("", "JOIN ann", "join ann 5f", "JOIN a b 5f")) is none
expect parse_join(each("JOIN  5f", "JOIN a\rb 5f", "JOIN é 5f")) is none
expect parse_join("JOIN {"a".repeat(128)} 5f") is not none
expect parse_join("JOIN {"a".repeat(129)} 5f") is none

// What a shopper may send after joining.
pub type Command = status | leave

pub fn parse_command(line: [u8]) -> Command? {
  match try line.utf8() {
    "STATUS" => :status
    "LEAVE" => :leave
    else => none
  }
}

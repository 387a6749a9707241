// Parses the lines that the gate is sent. README.md describes the protocol.

pub const max_greeting_size = 512
pub const max_command_size = 64 << 10
pub const max_reply_size = 1 << 20

// The store's name for a customer. It's compared byte for byte.
pub type Account = Text where 1 <= it.size <= 128 and it.bytes.all(byte => byte is '!'..='~')

// What a request or a reply says. With a control character, such as CR, it could pass for a second
// line, in another account's name.
pub type Body = Text where it.bytes.all(byte => byte >= ' ' or byte == '\t')

// ## From shoppers

pub type Purpose = join | leave

// A connection's first line.
pub data Greeting { purpose: Purpose, account: Account, pass: Text }

pub fn parse_greeting(line: [u8]) -> Greeting? {
  [verb, account, pass] = (try line.utf8()).split(' ').list() else return none
  purpose: Purpose = match verb {
    "JOIN" => :join
    "LEAVE" => :leave
    else => return none
  }

  Greeting { purpose, account: try Account.of(account), pass }
}

expect parse_greeting("JOIN ann@example.com 5f")
  == Greeting { purpose: :join, account: "ann@example.com", pass: "5f" }

expect parse_greeting("LEAVE ann 5f") == Greeting { purpose: :leave, account: "ann", pass: "5f" }
expect parse_greeting(each("", "join ann 5f", "leave ann 5f", "STATUS ann 5f")) is none

test "JOIN and LEAVE accept the same accounts" {
  verb = each("JOIN", "LEAVE")
  expect parse_greeting(verb + each("", " ann", " a b 5f", "  5f", " a\rb 5f", " é 5f")) is none
  expect parse_greeting("{verb} {"a".repeat(128)} 5f") is not none
  expect parse_greeting("{verb} {"a".repeat(129)} 5f") is none
}

// What a shopper may send after joining.
pub type Command = status | leave | ask(Body)

pub fn parse_command(line: [u8]) -> Command? {
  match (try line.utf8()).cut(' ') {
    ("STATUS", none) => :status
    ("LEAVE", none) => :leave
    ("ASK", some(body)) => :ask(try Body.of(body))
    else => none
  }
}

// Whether a line that begins in this way is meant as an ASK.
pub fn begins_request(start: [u8]) -> Bool { start.starts_with("ASK ") }

// The size of the longest command other than ASK, with the CR that may come before its LF.
pub const max_bare_command_size = "STATUS\r".size

expect parse_command("ASK buy  2 crêpes") == :ask("buy  2 crêpes")
expect parse_command(each("", "ASK", "LEAVE now", "ASK a\rREQUEST 2 bo buy")) is none

// ## From workers

pub type StorePurpose = work | pause | resume

// The first line of a connection to the workers' address.
pub data StoreGreeting { purpose: StorePurpose, token: Text }

pub fn parse_store_greeting(line: [u8]) -> StoreGreeting? {
  (verb, token) = (try line.utf8()).cut(' ')
  purpose: StorePurpose = match verb {
    "WORKER" => :work
    "PAUSE" => :pause
    "RESUME" => :resume
    else => return none
  }

  StoreGreeting { purpose, token: try token }
}

expect parse_store_greeting(each("", "WORKER", "PAUSE", "RESUME", "pause 5f", "PAUSED 5f")) is none

test "every first line from the store carries its token unchanged" (token: Text) {
  expect parse_store_greeting("WORKER {token}") == StoreGreeting { purpose: :work, token }
  expect parse_store_greeting("PAUSE {token}") == StoreGreeting { purpose: :pause, token }
  expect parse_store_greeting("RESUME {token}") == StoreGreeting { purpose: :resume, token }
}

// What a reply says about the visit.
pub type ReplyKind = plain | checkout | done

pub data Reply { kind: ReplyKind, id: Int, body: Body }

pub fn parse_reply(line: [u8]) -> Reply? {
  (verb, rest) = (try line.utf8()).cut(' ')
  kind: ReplyKind = match verb {
    "REPLY" => :plain
    "CHECKOUT" => :checkout
    "DONE" => :done
    else => return none
  }

  (id, body) = (try rest).cut(' ')
  Reply { kind, id: try id.to_int(), body: try Body.of(try body) }
}

expect parse_reply(each("7 ok", "checkout 7 ok")) is none

test "every kind of reply is checked in the same way" {
  verb = each("REPLY", "CHECKOUT", "DONE")
  expect parse_reply(verb + each("", " 7", " x ok", " 7 a\rADMITTED")) is none
}

test "a body is carried unchanged" (id: Size, body: Body) {
  expect parse_command("ASK {body}") == :ask(body)
  expect parse_reply("REPLY {id} {body}") == Reply { kind: :plain, id, body }
  expect parse_reply("CHECKOUT {id} {body}") == Reply { kind: :checkout, id, body }
  expect parse_reply("DONE {id} {body}") == Reply { kind: :done, id, body }
}

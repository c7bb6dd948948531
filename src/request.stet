// The lines that a client may send.
import ./state { MatchName }

pub const max_line_size = 1_024

pub type Request = auth(token: Text) | publish(Command)

// What only a publisher may ask for.
pub type Command = open(MatchName)

pub fn parse(line: [u8]) -> Request? {
  match (try line.utf8()).words().list() {
    ["AUTH", token] => :auth(token)
    ["OPEN", name] => :publish(:open(try MatchName.of(name)))
    else => none
  }
}

expect parse("OPEN cup-final") == :publish(:open("cup-final"))
expect parse(each("", "OPEN", "OPEN a b", "OPEN Final", "OPEN ../a", "open a")) is none

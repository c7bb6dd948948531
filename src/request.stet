// The lines that a client may send.
import ./state { MatchName }

pub const max_line_size = 1_024

pub type Request = open(MatchName)

pub fn parse(line: [u8]) -> Request? {
  match (try line.utf8()).words().list() {
    ["OPEN", name] => :open(try MatchName.of(name))
    else => none
  }
}

expect parse("OPEN cup-final") == :open("cup-final")
expect parse(each("", "OPEN", "OPEN a b", "OPEN Final", "OPEN ../a", "open a")) is none

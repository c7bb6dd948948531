// The lines that a client may send.
import codec
import ./history { History }
import ./segment { DurationMs, FootageSize, Importance, Index, Need, Needs, Score, Segment }
import ./state { MatchName }

pub const max_line_size = 1_024
pub const max_resume_size = 256 * max_line_size

pub type Request =
  | auth(token: Text)
  | matches
  | watch(name: MatchName, deadline_ms: u32, history: History?)  // RESUME has a history.
  | publish(Command)

// What only a publisher may ask for. The footage follows a `segment` line.
pub type Command =
  | open(MatchName)
  | segment(MatchName, Index, Segment)
  | end(MatchName)
  | delete(MatchName)

// What a viewer may press after WATCH or RESUME.
pub type Button = pause | play

// Whether a line that begins like this may go on past `max_line_size`.
pub fn is_resume(start: [u8]) -> Bool { start.words().first() == "RESUME" }

pub fn parse(line: [u8]) -> Request? {
  match (try line.utf8()).words().list() {
    ["AUTH", token] => :auth(token)
    ["MATCHES"] => :matches
    ["WATCH", name, within] => :watch(try MatchName.of(name), try parse_deadline(within), none)
    ["RESUME", name, within, watched, sha256] => {
      told = History { watched: try parse_watched(watched), sha256: try parse_sha256(sha256) }
      :watch(try MatchName.of(name), try parse_deadline(within), told)
    }
    ["END", name] => :publish(:end(try MatchName.of(name)))
    ["DELETE", name] => :publish(:delete(try MatchName.of(name)))
    ["OPEN", name] => :publish(:open(try MatchName.of(name)))
    ["SEGMENT", name, index, duration_ms, importance, needs, score, size, sha256] => {
      tags = Segment {
        duration_ms: try DurationMs.of(try duration_ms.parse_digits(10)),
        importance: try Importance.of(try importance.parse_digits(10)),
        needs: try parse_needs(needs),
        score: if score == "-" { none } else { try parse_score(score) },
        size: try FootageSize.of(try size.parse_digits(10)),
        sha256: try parse_sha256(sha256),
      }

      :publish(:segment(try MatchName.of(name), try parse_index(index), tags))
    }
    else => none
  }
}

pub fn parse_button(line: [u8]) -> Button? {
  match (try line.utf8()).words().list() {
    ["PAUSE"] => :pause
    ["PLAY"] => :play
    else => none
  }
}

// Reads the only other line that a viewer may send after WATCH or RESUME.
pub fn parse_receipt(line: [u8]) -> Index? {
  ["GOT", index] = (try line.utf8()).words().list() else return none
  parse_index(index)
}

fn parse_index(text: Str) -> Index? { Index.of(try text.parse_digits(10)) }

fn parse_deadline(text: Str) -> u32? { u32.of(try text.parse_digits(10)) }

// Reads a list such as "2-3,8", and returns whether it has each segment up to its last.
fn parse_watched(text: Str) -> List<Bool>? {
  var watched = List<Bool>()
  for part in text.split(',') {
    (from, to) = part.cut('-')
    first = try parse_index(from)
    last = try parse_index(to else from)
    if first < watched.size or last < first { return none }
    watched.grow_to(first, false)
    watched.grow_to(last + 1, true)
  }

  watched
}

// Reads a list such as "3,7", or "-" for an empty one.
fn parse_needs(text: Str) -> Needs? {
  var needs = List<Need>()
  if text != "-" {
    for part in text.split(',') { needs.push(u16(try parse_index(part))) }
  }

  Needs.of(needs)
}

// Reads a score such as "2-1".
fn parse_score(text: Str) -> Score? {
  (home, away) = text.cut('-')
  Score {
    home: try u16.of(try home.parse_digits(10)),
    away: try u16.of(try (try away).parse_digits(10)),
  }
}

fn parse_sha256(text: Str) -> [u8; 32]? {
  bytes = try codec.from_hex(text)
  if bytes.size != 32 { return none }
  var digest: [u8; 32] = [0; 32]
  for at, byte in bytes { digest[at] = byte }
  digest
}

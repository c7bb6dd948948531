import ./samples

expect parse("OPEN cup-final") == :publish(:open("cup-final"))
expect parse(each("", "OPEN", "OPEN a b", "OPEN Final", "OPEN ../a", "open a")) is none

fn parse_segment(fields: Str) -> Request? { parse("SEGMENT final {fields} {"ab".repeat(32)}") }

test "a segment's line is read field by field" {
  tags = Segment {
    duration_ms: 2_000,
    importance: 5,
    needs: [3, 6],
    score: Score { home: 2, away: 1 },
    size: 900,
    sha256: [0xab; 32],
  }

  expect parse_segment("7 2000 5 3,6 2-1 900") == :publish(:segment("final", 7, tags))
  expect parse_segment("7 2000 5 - - 900")
    == :publish(:segment("final", 7, Segment { ..tags, needs: [], score: none }))
}

test "a field may reach its limit, but not pass it or be malformed" {
  most_needs = List.filled(32, "49998").join(",")
  expect parse_segment("49999 60000 9 {most_needs} 65535-0 16777216") is not none

  fields = each(
    "50000 1 0 - - 1",
    "-1 1 0 - - 1",
    "1 0 0 - - 1",
    "1 60001 0 - - 1",
    "1 1 10 - - 1",
    "1 1 0 0, - 1",
    "1 1 0 {most_needs},0 - 1",
    "1 1 0 - 2 1",
    "1 1 0 - 2-1-0 1",
    "1 1 0 - 65536-0 1",
    "1 1 0 - - 0",
    "1 1 0 - - 16777217",
    "1 1 0 - - 99999999999999999999",
  )
  expect parse_segment(fields) is none
}

expect parse("SEGMENT final 0 1 0 - - 1 {each("abcd", "zz".repeat(32), "ab".repeat(33))}") is none

expect parse("WATCH final 600000") == :watch("final", 600_000, none)
expect parse(each("WATCH final", "WATCH final -1", "WATCH final 4294967296", "GOT 1")) is none
expect parse_receipt("GOT 12") == 12
expect parse_receipt(each("GOT", "GOT x", "GOT 1 2", "MATCHES")) is none
expect parse_button("PAUSE") == :pause and parse_button("PLAY") == :play
expect parse_button(each("", "PAUSE 2", "PLAY on", "pause", "GOT 1")) is none

fn parse_resume(fields: Str) -> Request? { parse("RESUME final {fields} {"ab".repeat(32)}") }

test "a history's parts may touch" {
  told = History { watched: samples.selection_of("..xx....x"), sha256: [0xab; 32] }
  expect parse_resume("1500 {each("2-3,8", "2,3,8", "2-2,3,8-8")}") == :watch("final", 1_500, told)
}

expect parse_resume("4294967295 0-49999") is not none
expect parse_resume(each("0", "0 2 3", "-1 2", "4294967296 2")) is none
expect parse_resume("0 {each("-", "8,2", "3-2", "2-3,3", "2,2", "2,", ",2", "2-", "-2")}") is none
expect parse_resume("0 {each("1-2-3", "+2", "50000", "0-50000", "99999999999999999999")}") is none
expect parse("RESUME final 0 2 {each("abcd", "zz".repeat(32))}") is none

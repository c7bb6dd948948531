// Checks that a fan of a short match gets what they would on a quiet server.
import net
import ./harness { as_publisher, connect, publish, read_line }

const segment_ms = 2_000

const quiet_lines: List<Text> = [
  "JOIN 15000",
  "PLAN 0-6",
  "0",
  "1",
  "2",
  "3",
  "4",
  "5",
  "6",
  "SKIPPED 7 28 14000 58000",
  "LIVE 29",
  "29",
  "END",
]

pub fn publish_short_match(port: net.Port, footage: [u8] = "video") {
  as_publisher(port, camera => {
    publish(edit camera, "h", List.filled(30, "{segment_ms} 5 - -"), footage)
  })
}

// This takes 16 s. The first line has to come within a second, and each segment before the one
// ahead of it has finished playing.
pub fn watch_short_match(port: net.Port) {
  began = Clock.monotonic()
  var fan = connect(port), played_by_ms: Int? = none
  fan.connection.send("WATCH h 15000\n")
  for expected in quiet_lines {
    var line = read_line(edit fan.connection)
    var is_segment = false
    if line.words().list() is ["SEGMENT", index, _, _, size, _] {
      _ = fan.connection.read_exact(size.to_int() else panic("it's a size"))
      fan.connection.send("GOT {index}\n")
      (line, is_segment) = (copy index, true)
    }

    now_ms = (Clock.monotonic() - began).ms()
    if expected != "END" and now_ms > (played_by_ms else 1_000) {
      panic("the picture stopped, since {line} came at {now_ms}")
    }

    if is_segment { played_by_ms = (played_by_ms else now_ms) + segment_ms }
    if line != expected { panic("expected {expected}, but got {line} at {now_ms}") }
  }
}

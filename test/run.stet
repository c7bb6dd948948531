// Checks the built server, for what a simulation can't show: real sockets and time, a real kill, a
// memory limit and the largest sizes.
import exec
import net
import tasks
import ./crowds { stalled_crowd, upload_beside }
import ./harness {
  as_publisher, ask, connect, free_ports, max_matches, open_most_matches, Ports, publish, read_line,
  start_server, with_server,
}
import ./samples { full_size_footage, highlights_match, max_segments }

// This is nearly all of the server's connections.
const crowd_size = 250

fn main() {
  port = free_ports().viewers
  one_port = Ports { viewers: port, publishers: port }
  full_size = full_size_footage()

  first_server = start_server(one_port)
  as_publisher(port, camera => publish(edit camera, "one-segment", ["100 1 - 1-0"], full_size))

  // Publishers who work together share their waits for the disk.
  _ = tasks.all(
    () => as_publisher(port, camera => {
      publish(edit camera, "two-goals", two_goals_match(), "video")
    }),
    () => as_publisher(port, camera => {
      publish(edit camera, "highlights", highlights_match(duration_ms: 100), "video")
    }),
  )

  // All that was confirmed has to outlast this.
  _ = exec.stop(first_server, :kill, 10s)

  with_server(one_port, () => {
    _ = tasks.map_index(10, _ => {
      lines = watch(port, "one-segment", 0, full_size)
      if lines != ["JOIN 0", "LIVE 0", "SCORE 0 1-0", "END"] {
        panic("the match of one segment gave {lines}")
      }
    })

    // The two goals and their fouls take 400 ms, and the last segment 100 ms more.
    _ = tasks.map_index(100, _ => {
      began = Clock.monotonic()
      lines = watch(port, "two-goals", 0, "video").filter(line => not line.starts_with("LATE "))
      if lines.sorted() != two_goals_lines.sorted() { panic("the match of two goals gave {lines}") }
      if Clock.monotonic() - began < 500ms { panic("the segments weren't paced") }
    })

    // A crowd makes each request that needs no token, on the data that makes it cost the most.
    for deadline_ms in [60_000, 4_294_967_295] {
      request = "WATCH highlights {deadline_ms}"
      upload_beside(stalled_crowd(port, crowd_size, request, "JOIN {deadline_ms}"), port)
    }

    as_publisher(port, camera => {
      for name in ["one-segment", "two-goals", "highlights"] {
        ask(edit camera, "DELETE {name}", "OK")
      }

      ask(edit camera, "MATCHES", "OK 0")
    })

    open_most_matches(port)
    request = "MATCHES\n".repeat(20) + "MATCHES"
    upload_beside(stalled_crowd(port, crowd_size, request, "OK {max_matches - 1}"), port)
  })
}

fn two_goals_match() -> List<Text> {
  List.filled_by(max_segments, index => match index {
    20_000 => "100 0 19990 1-0"
    40_000 => "100 0 39999 1-1"
    else => "100 {index % 9} - -"
  })
}

const two_goals_lines: List<Text> = [
  "PLAN 19990,20000,39999-40000",
  "SCORE 20000 1-0",
  "SKIPPED 0 19989 0 1999000",
  "SKIPPED 19991 19999 1999100 2000000",
  "SKIPPED 20001 39998 2000100 3999900",
  "SKIPPED 40001 49998 4000100 4999900",
  "LIVE 49999",
  "SCORE 40000 1-1",
  "END",
]

// Watches to the end, checks each segment's footage, and returns the other lines.
fn watch(port: net.Port, name: Str, deadline_ms: Int, footage: [u8]) -> List<Text> {
  var client = connect(port), lines = List<Text>()
  edit fan = client.connection
  fan.send("WATCH {name} {deadline_ms}\n")
  while lines.last() != "END" {
    line = read_line(edit fan)
    if line.words().list() is ["SEGMENT", index, ..] {
      if fan.read_exact(footage.size) != footage { panic("segment {index} isn't what was sent") }
      fan.send("GOT {index}\n")
    } else {
      lines.push(line)
    }
  }

  lines
}

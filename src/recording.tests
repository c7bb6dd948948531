// Watches a whole match in a scene, and notes when each line passes, for audience.tests to judge.
// It has its own socket, since a scene's client only tells the time to within 100 ms.
import net
import tasks
import server/listener
import server/scenarios

// How long every download takes, before any delay.
const download_ms = 100

// A line from the server, or one of the fan's GOTs. `at_ms` counts from the WATCH.
pub data Event { at_ms: Int, line: Text }
pub data Recording { began: MonotonicTime, deadline_ms: Int, events: List<Event> = [] }

pub fn Recording.ms_at(self, time: MonotonicTime) -> Int { (time - @began).ms() }
fn Recording.now_ms(self) -> Int { @ms_at(Clock.monotonic()) }
fn Recording.note(edit self, line: Str) { @events.push(Event { at_ms: @now_ms(), line }) }

// Watches "final" to its end. The fan's downloads are held up by `delays` in turn. They listen
// meanwhile, so a line that comes too soon is noted at its own time. Of each GOT, up to
// `early_bytes` get through before the delay, but never the line's end.
pub fn watch(deadline_ms: Int, delays: [Duration], early_bytes: Size) -> Recording {
  socket = net.connect("127.0.0.1", scenarios.port)
  var connection = listener.wrap_outgoing(socket.id(), 10m)
  var recorded = Recording { began: Clock.monotonic(), deadline_ms }
  var receipt: Event? = none, download_count = 0
  connection.send("WATCH final {deadline_ms}\n")
  loop {
    if receipt is some(due) and is_quiet_for(edit connection, due.at_ms - recorded.now_ms()) {
      connection.send("{due.line[min(early_bytes, due.line.size)..]}\n")
      recorded.note(due.line)
      receipt = none
    }

    line = connection.read_line(100_000).utf8_lossy()
    recorded.note(line)
    if line == "END" { return recorded }
    if line.words().list() is ["SEGMENT", index, ..] {
      delay_ms = (delays.get(download_count) else 0s).ms()
      receipt = Event { at_ms: recorded.now_ms() + download_ms + delay_ms, line: "GOT {index}" }
      download_count += 1
      connection.send("GOT {index}".first_bytes(early_bytes))
    }
  }
}

fn is_quiet_for(edit connection: listener.Connection, wait_ms: Int) -> Bool {
  timeout = Duration.from_ms(wait_ms)
  connection.wait_for_input_or(tasks.Notify.new(), timeout, () => false) is :timed_out
}

// Watches a whole match in a scene, and notes when each line passes, for audience.tests to judge.
// It has its own socket, since a scene's client only tells the time to within 100 ms.
import net
import tasks
import server/listener
import server/scenarios
import /src/samples { checksum, footage_of }

// How long every download takes, before any delay.
const download_ms = 100

// A line from the server, or one of the fan's own. `at_ms` counts from the WATCH or RESUME.
pub data Event { at_ms: Int, line: Text }

// What passed on one connection.
pub data Recording {
  began: MonotonicTime,
  deadline_ms: Int,
  watched: List<Int>,  // on earlier connections
  events: List<Event> = [],
}

pub fn Recording.ms_at(self, time: MonotonicTime) -> Int { (time - @began).ms() }
fn Recording.now_ms(self) -> Int { @ms_at(Clock.monotonic()) }
fn Recording.note(edit self, line: Str) { @events.push(Event { at_ms: @now_ms(), line }) }

// The connection drops once this many lines have passed, and the fan comes back after a while.
pub data Drop { line_count: Size, away: Duration }

// The fan plays for a while, and then pauses for a while.
pub data Break { playing: Duration, paused: Duration }

// The fan's downloads on each connection are held up by `delays` in turn. Of each GOT, up to
// `early_bytes` get through before the delay, but never the line's end. They take their `breaks` on
// the connection after the last drop.
pub data Ticket {
  deadline_ms: Int,
  delays: List<Duration> = [],
  early_bytes: Size = 0,
  drops: List<Drop> = [],
  breaks: List<Break> = [],
}

fn presses_for(breaks: [Break]) -> List<Event> {
  var presses = List<Event>(), at_ms = 0
  for each_break in breaks {
    at_ms += each_break.playing.ms()
    presses.push(Event { at_ms, line: "PAUSE" })
    at_ms += each_break.paused.ms()
    presses.push(Event { at_ms, line: "PLAY" })
  }

  presses
}

// Watches "final" to its end, and returns a recording of each connection.
pub fn watch(ticket: Ticket) -> List<Recording> {
  var recordings = List<Recording>(), watched = List<Int>()
  loop {
    drop = ticket.drops.get(recordings.size)
    recorded = record(ticket, watched, drop?.line_count)
    recordings.push(recorded)
    if recorded.events.last()?.line == "END" { return recordings }
    watched.extend(recorded.finished())
    scenarios.wait(drop?.away else panic("only a drop stops a fan"))
  }
}

// The segments that have played to their end by now.
fn Recording.finished(self) -> List<Int> {
  var finished = List<Int>(), duration_ms = 0, ends_ms = 0
  for event in @events {
    match event.line.words().list() {
      ["SEGMENT", _, _, duration, ..] => duration_ms = duration.to_int() else panic("it's a number")
      ["GOT", index] => {
        ends_ms = max(ends_ms, event.at_ms) + duration_ms
        if ends_ms <= @now_ms() { finished.push(index.to_int() else panic("it's a number")) }
      }
      else => {}
    }
  }

  finished
}

fn request_line(deadline_ms: Int, watched: [Int]) -> Text {
  last = watched.last() else return "WATCH final {deadline_ms}\n"
  list = watched.map(index => "{index}").join(",")
  "RESUME final {deadline_ms} {list} {checksum(footage_of(last))}\n"
}

// The fan listens while a download is held up, so a line that comes too soon is noted at its own
// time.
fn record(ticket: Ticket, watched: [Int], line_count: Size?) -> Recording {
  Ticket { deadline_ms, delays, early_bytes, .. } = ticket
  socket = net.connect("127.0.0.1", scenarios.port)
  var connection = listener.wrap_outgoing(socket.id(), 10m)
  var recorded = Recording { began: Clock.monotonic(), deadline_ms, watched: copy watched }
  var receipt: Event? = none, download_count = 0
  var presses = presses_for(if line_count is none { ticket.breaks } else { [] })
  connection.send(request_line(deadline_ms, watched))
  loop {
    is_footage_next = recorded.events.last()?.line.starts_with("SEGMENT ") == true
    if presses.first() is some(press)
        and not is_footage_next
        and press.at_ms <= (receipt?.at_ms else press.at_ms)
        and is_quiet_for(edit connection, press.at_ms - recorded.now_ms()) {
      connection.send("{press.line}\n")
      recorded.note(press.line)
      presses.remove(0)
      continue
    }

    if receipt is some(due) and is_quiet_for(edit connection, due.at_ms - recorded.now_ms()) {
      connection.send("{due.line[min(early_bytes, due.line.size)..]}\n")
      recorded.note(due.line)
      receipt = none
      continue
    }

    line = connection.read_line(100_000).utf8_lossy()
    recorded.note(line)
    if line == "END" { return recorded }
    if line.words().list() is ["SEGMENT", index, ..] {
      delay_ms = (delays.get(download_count) else 0s).ms()
      receipt = Event { at_ms: recorded.now_ms() + download_ms + delay_ms, line: "GOT {index}" }
      download_count += 1
      connection.send("GOT {index}".first_bytes(early_bytes))
    } else if line_count is some(count) and recorded.events.size >= count {
      return recorded
    }
  }
}

pub fn is_quiet_for(edit connection: listener.Connection, wait_ms: Int) -> Bool {
  timeout = Duration.from_ms(wait_ms)
  connection.wait_for_input_or(tasks.Notify.new(), timeout, () => false) is :timed_out
}

// A fan who follows a script in a scene, and writes down what they're sent, for a test to compare.
import net
import server/listener
import server/scenarios
import ./recording { Event, is_quiet_for }
import /src/samples { delivery }

// The lines that came, in which a segment stands as its index.
pub type Transcript { events: List<Event> }

// Sends a request, and then each line of a script such as "500 PAUSE, 2500 PLAY" at its time, until
// the END or an ERR. A segment is confirmed at once, unless the script has its GOT. It has to be
// just what `expected` gives for its index, and a score has to wait for it to play.
pub fn act_out(
  request: Str,
  script: Str = "",
  expected: fn(Int) -> Text = second_long_delivery,
) -> Transcript {
  var cues = cues_of(script), events = List<Event>()
  var durations = Map<Text, Duration>(), confirmed = Map<Text, MonotonicTime>()
  socket = net.connect("127.0.0.1", scenarios.port)
  var fan = listener.wrap_outgoing(socket.id(), 2h)
  began = Clock.monotonic()
  fan.send(request)
  loop {
    while cues.first() is some(cue) and is_quiet_for(edit fan, cue.at_ms - ms_since(began)) {
      fan.send("{cue.line}\n")
      if cue.line.strip_prefix("GOT ") is some(index) { confirmed[index] = Clock.monotonic() }
      cues.remove(0)
    }

    line = fan.read_line(1_024).utf8_lossy()
    var event = Event { at_ms: ms_since(began), line }
    match line.words().list() {
      ["SEGMENT", index, _, duration, size, _] => {
        expect "{line}\n{fan.read_exact(number(size)).utf8_lossy()}" == expected(number(index))
        (event.line, durations[index]) = (copy index, Duration.from_ms(number(duration)))
        if not cues.any(cue => cue.line == "GOT {index}") {
          fan.send("GOT {index}\n")
          confirmed[index] = Clock.monotonic()
        }
      }
      // A score that comes first is from before a RESUME.
      ["SCORE", index, _] if not events.is_empty() => {
        expect confirmed.get(index) is some(got) and Clock.monotonic() - got >= durations[index]
      }
      else => {}
    }

    events.push(event)
    if line == "END" or line.starts_with("ERR ") { return Transcript { events } }
  }
}

pub fn second_long_delivery(index: Int) -> Text { delivery(index, 1_000) }

fn number(text: Str) -> Int { text.to_int() else panic("{text} isn't a number") }

fn cues_of(script: Str) -> List<Event> {
  if script.is_empty() { return [] }
  script.split_text(", ").map(cue => {
    (time, line) = cue.cut(' ')
    Event { at_ms: number(time), line: line else panic("a cue has a line") }
  })
}

// The exact lines, of a match that has to reach its END within a minute.
pub fn Transcript.untimed(self) -> Text {
  expect @events.last() is some(last) and last.line == "END" and last.at_ms < 60_000
  @events.map(event => event.line).join("; ")
}

// The lines, with the time wherever that has moved on. Joining times are rounded too.
pub fn Transcript.timed(self) -> Text {
  var lines = List<Text>(), last_ms = -1
  for event in @events {
    now_ms = rounded(event.at_ms)
    time = if now_ms == last_ms { "" } else { "{now_ms}: " }
    last_ms = now_ms
    lines.push(match event.line.words().list() {
      [word, told] if word == "JOIN" or word == "LATE" => "{time}{word} {rounded(number(told))}"
      else => "{time}{event.line}"
    })
  }

  lines.join("; ")
}

pub fn ms_since(moment: MonotonicTime) -> Int { (Clock.monotonic() - moment).ms() }

// Leaves out the network's delay. The server's clock starts up to 2 ms after the fan's, and lines
// take a few more to go back and forth.
pub fn rounded(time_ms: Int) -> Int { (time_ms + 2) / 10 * 10 }

// The list of skips with these first and last indexes, in a match whose segments last a second.
pub fn skips(ranges: [(Int, Int)]) -> Text {
  ranges
    .map(((first, last)) => "SKIPPED {first} {last} {first * 1_000} {(last + 1) * 1_000}")
    .join("; ")
}

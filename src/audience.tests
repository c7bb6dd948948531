// A fan who watches a whole match in a scene, and judges what they're sent by NOTES.md's rules. It
// calls none of the server's code.
import server/scenarios { wait, write_bytes }
import ./samples { footage_of }
import ./segment { Segment }

// A scene's client waits this long for more, unless the server closes the connection. So it
// confirms each segment that much later.
const hearing_ms = 100

pub data Fan {
  played: List<Int> = [],
  ends_ms: Map<Int, Int> = Map(),  // when each played segment ends on the fan's screen
  screen_busy_ms: Int = 0,
  skipped: List<Int> = [],
  missed: List<Int> = [],
  scores: List<Int> = [],
  told_ms: Int = 0,
  was_told_late: Bool = false,
  joined_ms: Int? = none,  // when they first had nothing left to watch before live
}

// Watches "final" to its end. The fan's downloads take `delays` in turn, and after those no time.
pub fn watch(name: Str, segments: [Segment], deadline_ms: Int, delays: [Duration]) -> Fan {
  began = Clock.monotonic()
  var fan = Fan {}, to_send = "WATCH final {deadline_ms}\n"
  loop {
    reply = write_bytes(name, replace(edit to_send, ""), 10m)
    heard = reply.bytes().utf8_lossy()
    expect heard != ""
    sent_ms = (Clock.monotonic() - began).ms() - if reply.is_closed() { 0 } else { hearing_ms }
    for line in heard.lines() {
      if line == "END" {
        fan.judge_match(segments, sent_ms)
        return fan
      }

      fan.hear(line, segments, sent_ms)
    }

    if fan.played.last() is some(index) and not fan.ends_ms.has(index) {
      expect heard.ends_with(footage_of(index))
      if delays.get(fan.played.size - 1) is some(delay) { wait(delay) }
      arrived_ms = (Clock.monotonic() - began).ms()
      fan.screen_busy_ms = max(fan.screen_busy_ms, arrived_ms) + segments[index].duration_ms
      fan.ends_ms[index] = fan.screen_busy_ms
      to_send = "GOT {index}\n"
    }
  }
}

fn number(text: Str) -> Int { text.to_int() else panic("{text} isn't a number") }

fn Fan.hear(edit self, line: Str, segments: [Segment], sent_ms: Int) {
  match line.words().list() {
    ["JOIN", at_ms] => @told_ms = number(at_ms)
    ["LATE", at_ms] => {
      @told_ms = number(at_ms)
      @was_told_late = true
    }
    ["SEGMENT", text, ..] => {
      index = number(text)
      expect @played.all(earlier => earlier < index)
      expect segments[index].needs.all(need => @played.has(need))
      @played.push(index)
    }
    ["SCORE", text, score] => {
      index = number(text)
      expect @ends_ms.get(index) is some(end_ms) and end_ms <= sent_ms
      expect segments[index].score is some(tagged) and score == "{tagged.home}-{tagged.away}"
      @scores.push(index)
    }
    ["SKIPPED", first, last, _, _] => for index in number(first)..=number(last) {
      @skipped.push(index)
    }
    ["MISSED", index] => @missed.push(number(index))
    ["LIVE", index] => {
      expect (@played + @skipped).sorted() == List.filled_by(number(index), i => i)
      joining_ms = max(@screen_busy_ms, sent_ms)
      expect joining_ms <= @told_ms + hearing_ms
      @joined_ms = @joined_ms else joining_ms
    }
    ["PLAN", _] | ["<video", _] => {}
    else => panic("the server sent {line}")
  }
}

fn Fan.judge_match(self, segments: [Segment], sent_ms: Int) {
  expect @joined_ms is not none and @screen_busy_ms <= sent_ms
  expect (@played + @skipped).sorted() == List.filled_by(segments.size, i => i)
  expect @scores == @played.filter(index => segments[index].score is not none)
  expect @missed
    == @skipped.filter(i => segments[i].importance == 9 or segments[i].score is not none)
  for index in @missed { expect segments[index].needs.any(need => @skipped.has(need)) }
}

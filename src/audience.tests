// A fan who goes through the recording of a whole match, and judges what they were sent by the
// rules in NOTES.md and README.md. It calls none of the server's code.
import ./recording { Recording }
import ./samples { checksum, footage_of }
import ./segment { Segment }

// A line takes about a millisecond to cross a scene's network, so the fan's times and the server's
// can differ by this much.
const slack_ms = 3

// The server came to have a segment at some time between these two.
pub data Publication { sent: MonotonicTime, confirmed: MonotonicTime }

// A segment that the fan has downloaded, and when it's on their screen.
pub data Showing { index: Int, begins_ms: Int, ends_ms: Int }

pub data Fan {
  segments: List<Segment>,
  published_by_ms: List<Int>,
  now_ms: Int = 0,
  played: List<Int> = [],
  showings: List<Showing> = [],
  skipped: List<Int> = [],
  missed: List<Int> = [],
  scores: List<Int> = [],
  told_ms: Int = 0,
  was_told_late: Bool = false,
  joined_ms: Int? = none,  // when they first had nothing left to watch before live
}

pub fn judge(recorded: Recording, segments: [Segment], publications: [Publication]) -> Fan {
  var fan = Fan {
    segments: copy segments,
    published_by_ms: publications.map(each_one => recorded.ms_at(each_one.confirmed)),
  }

  for at, event in recorded.events {
    fan.now_ms = event.at_ms
    fan.hear(event.line)
    if event.line.words().list() is ["SEGMENT", index, ..] {
      expect "{recorded.events[at + 1].line}\n" == footage_of(number(index))
    }
  }

  fan
}

fn number(text: Str) -> Int { text.to_int() else panic("{text} isn't a number") }

fn Fan.hear(edit self, line: Str) {
  match line.words().list() {
    ["JOIN", at_ms] => @told_ms = number(at_ms)
    ["LATE", at_ms] => {
      @told_ms = number(at_ms)
      @was_told_late = true
    }
    ["SEGMENT", index, ..] => @hear_segment(number(index), line)
    ["GOT", index] => @finish_download(number(index))
    ["SCORE", index, score] => @hear_score(number(index), score)
    ["SKIPPED", first, last, _, _] => @hear_skipped(number(first), number(last), line)
    ["MISSED", index] => @missed.push(number(index))
    ["LIVE", index] => @hear_live(number(index))
    ["END"] => @judge_match()
    ["PLAN", _] | ["<video", _] => {}
    else => panic("the server sent {line}")
  }
}

fn Fan.start_ms(self, index: Int) -> Int {
  @segments[..index].sum(earlier => Int(earlier.duration_ms))
}

fn Fan.screen_busy_ms(self) -> Int { @showings.last()?.ends_ms else 0 }

fn Fan.is_required(self, index: Int) -> Bool {
  @segments[index].importance == 9 or @segments[index].score is not none
}

fn Fan.hear_segment(edit self, index: Int, line: Str) {
  video = footage_of(index)
  timing = "{@start_ms(index)} {@segments[index].duration_ms}"
  expect line == "SEGMENT {index} {timing} {video.size} {checksum(video)}"
  expect @played.all(earlier => earlier < index)
  expect @segments[index].needs.all(need => @played.has(need))

  // It comes when the one before has arrived and begins to play, or else when it's published.
  due_ms = @showings.last()?.begins_ms else 0
  expect @showings.size == @played.size
  expect due_ms <= @now_ms <= max(due_ms, @published_by_ms[index]) + slack_ms

  @played.push(index)
}

fn Fan.finish_download(edit self, index: Int) {
  begins_ms = max(@screen_busy_ms(), @now_ms)
  @showings.push(Showing { index, begins_ms, ends_ms: begins_ms + @segments[index].duration_ms })
}

fn Fan.hear_score(edit self, index: Int, score: Str) {
  expect @showings.first_where(showing => showing.index == index) is some(seen)
    and seen.ends_ms <= @now_ms <= seen.ends_ms + slack_ms
  expect @segments[index].score is some(tagged) and score == "{tagged.home}-{tagged.away}"
  @scores.push(index)
}

fn Fan.hear_skipped(edit self, first: Int, last: Int, line: Str) {
  expect line == "SKIPPED {first} {last} {@start_ms(first)} {@start_ms(last + 1)}"
  for index in first..=last { @skipped.push(index) }
}

fn Fan.hear_live(edit self, index: Int) {
  expect (@played + @skipped).sorted() == List.filled_by(index, i => i)
  joining_ms = max(@screen_busy_ms(), @now_ms)
  expect joining_ms <= @told_ms + slack_ms
  @joined_ms = @joined_ms else joining_ms
}

fn Fan.judge_match(self) {
  expect @joined_ms is not none and @showings.size == @played.size and @screen_busy_ms() <= @now_ms
  expect (@played + @skipped).sorted() == List.filled_by(@segments.size, i => i)
  expect @scores == @played.filter(index => @segments[index].score is not none)
  expect @missed == @skipped.filter(index => @is_required(index))
  for index in @missed {
    expect @segments[index].needs.any(need => @skipped.has(need))
  }
}

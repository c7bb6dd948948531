// A fan who goes through the recording of a connection, and judges what they were sent by the
// rules in NOTES.md and README.md. It calls none of the server's code.
import ./recording { Recording }
import /src/samples { checksum, footage_of }
import /src/segment { Segment }

// A line takes about a millisecond to cross a scene's network, so the fan's times and the server's
// can differ by this much.
const slack_ms = 3

// The server came to have a segment at some time between these two.
pub data Publication { sent: MonotonicTime, confirmed: MonotonicTime }

// A time that the fan can only place between two others.
pub data Bounds { low_ms: Int, high_ms: Int }

// A segment that the fan has downloaded, and when it's on their screen.
pub data Showing { index: Int, download_ms: Int, begins_ms: Int, ends_ms: Int }

pub data Fan {
  segments: List<Segment>,
  published: List<Bounds>,
  deadline: Bounds,
  now_ms: Int = 0,
  download_began_ms: Int = 0,
  paused_at_ms: Int? = none,
  unpaused_at_ms: Int = 0,
  drift_ms: Int = 0,  // how far the server may be out, in timing the pauses so far
  is_live: Bool = false,
  plan: List<Int> = [],  // what is left of the last PLAN
  passed: Int,           // how many segments had been played or skipped when this turn began
  played: List<Int>,
  watched_count: Int,  // how many of those were on earlier connections
  is_returning: Bool,  // They have resumed, and this is their first turn.
  showings: List<Showing> = [],
  skipped: List<Int> = [],
  missed: List<Int> = [],
  scores: List<Int> = [],
  told_ms: Int = 0,
  was_told_late: Bool = false,
  has_fallen_behind: Bool = false,
  joined_ms: Int? = none,  // when they first had nothing left to watch before live
}

pub fn judge(recorded: Recording, segments: [Segment], publications: [Publication]) -> Fan {
  var fan = Fan {
    segments: copy segments,
    published: publications.map(each_one => {
      Bounds {
        low_ms: recorded.ms_at(each_one.sent),
        high_ms: recorded.ms_at(each_one.confirmed) + slack_ms,
      }
    }),
    deadline: Bounds { low_ms: recorded.deadline_ms, high_ms: recorded.deadline_ms },
    passed: (recorded.watched.last() else -1) + 1,
    played: recorded.watched,
    watched_count: recorded.watched.size,
    is_returning: not recorded.watched.is_empty(),
  }

  repeated = recorded.watched.last_where(index => segments[index].score is not none)
  for at, event in recorded.events {
    if at == 0 and repeated is some(index) {
      expect event.line == "SCORE {index} {fan.score_of(index)}"
      continue
    }

    fan.now_ms = event.at_ms
    fan.hear(event.line)
    if event.line.words().list() is ["SEGMENT", index, ..] {
      expect "{recorded.events[at + 1].line}\n" == footage_of(number(index))
    }
  }

  fan
}

fn number(text: Str) -> Int { text.to_int() else panic("{text} isn't a number") }

fn Fan.hear(edit self, line: Str) {
  // Nothing new comes in a pause, unless it crossed with the PAUSE.
  if @paused_at_ms is some(at_ms) and @now_ms > at_ms + slack_ms {
    expect line.words().list() is ["PLAY"] | ["GOT", _] | ["<video", _] | ["END"]
  }

  match line.words().list() {
    ["PAUSE"] => @paused_at_ms = @now_ms
    ["PLAY"] => @end_pause()
    ["JOIN", at_ms] => @hear_joining_time(number(at_ms), is_late: false)
    ["LATE", at_ms] => @hear_joining_time(number(at_ms), is_late: true)
    ["PLAN", runs] => @hear_plan(runs)
    ["SEGMENT", index, ..] => @hear_segment(number(index), line)
    ["GOT", index] => @finish_download(number(index))
    ["SCORE", index, score] => @hear_score(number(index), score)
    ["SKIPPED", first, last, _, _] => @hear_skipped(number(first), number(last), line)
    ["MISSED", index] => @missed.push(number(index))
    ["LIVE", index] => @hear_live(number(index))
    ["END"] => @judge_match()
    ["<video", _] => {}
    else => panic("the server sent {line}")
  }
}

// All that was still to happen on the screen is put off.
fn Fan.end_pause(edit self) {
  at_ms = @paused_at_ms.take() else panic("a PAUSE comes first")
  unsure_ms = at_ms - slack_ms - @drift_ms
  for edit showing in @showings {
    if showing.begins_ms >= unsure_ms { showing.begins_ms += @now_ms - at_ms }
    if showing.ends_ms >= unsure_ms { showing.ends_ms += @now_ms - at_ms }
  }

  @unpaused_at_ms = @now_ms
  @drift_ms += 1
}

fn Fan.start_ms(self, index: Int) -> Int {
  @segments[..index].sum(earlier => Int(earlier.duration_ms))
}

fn Fan.score_of(self, index: Int) -> Text {
  tagged = @segments[index].score else panic("segment {index} has no score")
  "{tagged.home}-{tagged.away}"
}

fn Fan.screen_busy_ms(self) -> Int { @showings.last()?.ends_ms else 0 }

fn Fan.is_required(self, index: Int) -> Bool {
  @segments[index].importance == 9 or @segments[index].score is not none
}

fn Fan.hear_joining_time(edit self, told_ms: Int, is_late: Bool) {
  if @is_live {
    expect @possible_counts().any(count => @is_far_behind(count))
    @is_live = false
    @has_fallen_behind = true
    @deadline = @joining_time([])
  }

  if is_late {
    expect told_ms > @deadline.low_ms
    @was_told_late = true
  } else {
    expect @deadline.has(told_ms)
  }

  @told_ms = told_ms
}

fn Fan.hear_plan(edit self, runs: Str) {
  var plan = List<Int>()
  for run in runs.split(',') {
    (first, last) = run.cut('-')
    for index in number(first)..=number(last else first) {
      expect index > (plan.last() else @passed - 1)
      expect @segments[index].needs.all(need => @played.has(need) or plan.has(need))
      plan.push(index)
    }
  }

  expect not @is_live and plan != @plan
  @plan = plan
}

fn Fan.hear_segment(edit self, index: Int, line: Str) {
  video = footage_of(index)
  timing = "{@start_ms(index)} {@segments[index].duration_ms}"
  expect line == "SEGMENT {index} {timing} {video.size} {checksum(video)}"
  expect @played.all(earlier => earlier < index)
  expect @segments[index].needs.all(need => @played.has(need))

  // It comes when the one before has arrived and begins to play, or else when it's published or a
  // pause ends.
  due_ms = max(@showings.last()?.begins_ms else 0, @unpaused_at_ms)
  expect @watched_count + @showings.size == @played.size
  expect due_ms - @drift_ms
    <= @now_ms
    <= max(due_ms + slack_ms + @drift_ms, @published[index].high_ms)

  if @is_live {
    expect @possible_counts().any(count => not @is_far_behind(count))
  } else {
    expect @plan.first() == index
    expect @possible_counts().any(count => not @is_live_at_once(count) and @is_fair_plan(count))
    @plan.remove(0)
  }

  @download_began_ms = @now_ms
  @played.push(index)
  @is_returning = false
  @passed = index + 1
}

fn Fan.finish_download(edit self, index: Int) {
  begins_ms = max(@screen_busy_ms(), @paused_at_ms else @now_ms)
  ends_ms = begins_ms + @segments[index].duration_ms
  @showings.push(Showing { index, download_ms: @now_ms - @download_began_ms, begins_ms, ends_ms })
}

fn Fan.hear_score(edit self, index: Int, score: Str) {
  expect @showings.first_where(showing => showing.index == index) is some(seen)
    and seen.ends_ms - @drift_ms <= @now_ms <= seen.ends_ms + slack_ms + @drift_ms
  expect score == @score_of(index)
  @scores.push(index)
}

fn Fan.hear_skipped(edit self, first: Int, last: Int, line: Str) {
  expect line == "SKIPPED {first} {last} {@start_ms(first)} {@start_ms(last + 1)}"
  for index in first..=last {
    if @is_live {
      expect @segments[index].needs.any(need => @skipped.has(need))
      @passed = index + 1
    }

    @skipped.push(index)
  }
}

fn Fan.hear_live(edit self, index: Int) {
  expect (@played + @skipped).sorted() == List.filled_by(index, i => i)
  joining_ms = max(@screen_busy_ms(), @now_ms)
  expect joining_ms <= @told_ms + slack_ms + @drift_ms
  @joined_ms = @joined_ms else joining_ms

  // Joining drops the rest of the plan.
  @plan = []
  expect not @is_live
  expect @possible_counts().any(count => {
    if @is_live_at_once(count) {
      index == @passed and @deadline.has(@told_ms)
    } else {
      count - 1 <= index <= count and @is_fair_plan(count)
    }
  })

  @is_live = true
  @is_returning = false
  @passed = index
}

fn Fan.judge_match(self) {
  expect @joined_ms is not none and @screen_busy_ms() <= @now_ms + @drift_ms
  if @paused_at_ms is some(at_ms) { expect @screen_busy_ms() <= at_ms + slack_ms + @drift_ms }
  expect @watched_count + @showings.size == @played.size
  expect (@played + @skipped).sorted() == List.filled_by(@segments.size, i => i)
  expect @scores == @played[@watched_count..].filter(index => @segments[index].score is not none)
  expect @missed == @skipped.filter(index => @is_required(index))
  for index in @missed {
    expect @segments[index].needs.any(need => @skipped.has(need))
  }
}

// ## What the fan works out for themselves

fn Bounds.has(self, at_ms: Int) -> Bool { @low_ms <= at_ms <= @high_ms }

// How many segments the server had for this turn. There are two answers if one was just arriving,
// but those from before the request are certain.
fn Fan.possible_counts(self) -> List<Int> {
  fewest = @published.count(bounds => bounds.high_ms < @now_ms or bounds.high_ms <= slack_ms)
  most = @published.count(bounds => bounds.low_ms <= @now_ms)
  List.filled_by(most - fewest + 1, extra => fewest + extra)
}

fn Fan.is_far_behind(self, count: Int) -> Bool {
  backlog_ms = @start_ms(max(@passed, count - 1)) - @start_ms(@passed)
  longest_ms = @segments[..count].map(published => Int(published.duration_ms)).max() else 0
  backlog_ms > 10_000 + longest_ms
}

fn Fan.is_live_at_once(self, count: Int) -> Bool { @is_returning and not @is_far_behind(count) }

// The plan has all that's required and ends in time, and only what's required makes the fan late.
fn Fan.is_fair_plan(self, count: Int) -> Bool {
  required = @required_before_live(count)
  required.all(index => @plan.has(index))
    and @plan.all(index => index < count - 1)
    and @joining_time(@plan).low_ms <= @told_ms
    and @joining_time(required).has(@told_ms)
}

// What the fan still has to see before the newest of `count` segments.
fn Fan.required_before_live(self, count: Int) -> List<Int> {
  var in_reach = Set.of(@played), required = Set<Int>()
  for index in @passed..count {
    if @segments[index].needs.all(need => in_reach.has(need)) { in_reach.add(index) }
  }

  for index in @passed..count {
    if in_reach.has(index) and (@is_required(index) or index == count - 1) {
      @add_with_lead_up(edit required, index)
    }
  }

  required.keys().filter(index => index < count - 1)
}

fn Fan.add_with_lead_up(self, edit chosen: Set<Int>, index: Int) {
  if index >= @passed and chosen.add(index) {
    for need in @segments[index].needs { @add_with_lead_up(edit chosen, need) }
  }
}

// The deadline, or when these segments would have played if that's later.
fn Fan.joining_time(self, coming: [Int]) -> Bounds {
  footage_ms = coming.sum(index => Int(@segments[index].duration_ms))
  Bounds {
    low_ms: max(@deadline.low_ms, @played_by_ms(footage_ms, error_ms: -slack_ms)),
    high_ms: max(@deadline.high_ms, @played_by_ms(footage_ms, error_ms: slack_ms)),
  }
}

// This goes by the best of the last three downloads, with every measured time out by `error_ms`.
fn Fan.played_by_ms(self, footage_ms: Int, error_ms: Int) -> Int {
  percents = @showings.last_items(3)
    .map(seen => (seen.download_ms + error_ms) * 100 / @segments[seen.index].duration_ms)
  percent = if percents is [a, b, c] { min(a, min(b, c)) } else { 0 }
  download_ms =
    @showings.last().map(seen => @segments[seen.index].duration_ms * percent / 100) else 0
  begins_ms = max(@screen_busy_ms(), @now_ms + download_ms) + error_ms + error_ms.sign() * @drift_ms
  begins_ms + (footage_ms * max(percent, 100)).ceil_div(100)
}

// Segments for the tests of other modules.
import codec
import sha256
import ./footage { Checked, verify }
import ./segment { Importance, Need, Needs, Score, Segment, Timeline }

// Each segment's footage is a line that names it.
pub fn footage_of(index: Int) -> Text { "<video {index}>\n" }

pub fn checksum(footage: Str) -> Text { codec.hex(sha256.sha256(footage)) }

// How a SEGMENT ends, whoever sends it: the size, the checksum and then the footage.
fn details(footage: Str) -> Text { "{footage.size} {checksum(footage)}\n{footage}" }

// The request that publishes a segment. `tags` is its duration, importance, needs and score.
pub fn upload(index: Int, tags: Str, footage: Str? = none, name: Str = "final") -> Text {
  "SEGMENT {name} {index} {tags} {details(footage else footage_of(index))}"
}

// A segment of ten seconds.
pub fn clip(importance: Importance, earlier: [Int] = []) -> Segment {
  needs: Needs = earlier.map(index => Need(index))
  Segment { duration_ms: 10_000, importance, needs, score: none, size: 1, sha256: [0; 32] }
}

// A segment of ten seconds that is required only because the score changes.
pub fn goal(needs: [Int] = []) -> Segment {
  Segment { ..clip(0, needs), score: Score { home: 1, away: 0 } }
}

// These tags, with the size and checksum of `video`, as the store takes them.
pub fn checked(tags: Segment, video: [u8]) -> Checked {
  verify(Segment { ..tags, size: video.size, sha256: sha256.sha256(video) }, copy video)
}

pub fn timeline_of(segments: [Segment]) -> Timeline {
  var timeline = Timeline.new()
  for each_segment in segments { timeline.push(each_segment) }
  timeline
}

// Draws a selection with "x" for each segment that's in it, and "." for the others.
pub fn draw(selection: [Bool]) -> Text {
  selection.map(is_in => if is_in { "x" } else { "." }).join("")
}

pub fn selection_of(drawing: Str) -> List<Bool> { drawing.bytes.map(mark => mark == 'x') }

pub type Seconds = Int where 1 <= it <= 12
pub type Distance = Int where 1 <= it <= 6

// A segment for generated tests, which says how far back its lead-up is.
pub data Sketch {
  seconds: Seconds,
  importance: Importance,
  near: Distance?,
  far: Distance?,
  luck: u8,
}

pub fn Sketch.segment_at(self, index: Int) -> Segment {
  var needs = List<Int>()
  if @near is some(back) and back <= index { needs.push(index - back) }
  if @far is some(back) and back * 3 <= index { needs.push(index - back * 3) }
  score = if @luck % 8 == 7 { some(Score { home: u16(index), away: 0 }) } else { none }
  Segment { ..clip(@importance, needs), duration_ms: @seconds * 1_000, score }
}

// What a viewer is sent for a segment, in a match whose segments are all of one length.
pub fn delivery(index: Int, duration_ms: Int = 10_000, footage: Str? = none) -> Text {
  "SEGMENT {index} {index * duration_ms} {duration_ms} {details(footage else footage_of(index))}"
}

// A segment's tags, as `upload` takes them.
pub fn tags_of(tagged: Segment) -> Text {
  needs = if tagged.needs.is_empty() { "-" } else { tagged.needs.map(need => "{need}").join(",") }
  score = tagged.score.map(goals => "{goals.home}-{goals.away}") else "-"
  "{tagged.duration_ms} {tagged.importance} {needs} {score}"
}

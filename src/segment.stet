// What the server knows about one segment of a match.

// The spec gives no limits. These allow a day of 4K video in segments of two seconds.
pub const max_segments = 50_000
pub const max_footage_size = 16 << 20
pub const max_duration_ms = 60_000
pub const max_needs = 32

pub const top_importance = 9

// A segment's position in its match, from 0.
pub type Index = Int where 0 <= it < max_segments
pub type DurationMs = Int where 1 <= it <= max_duration_ms
pub type Importance = Int where 0 <= it <= top_importance
pub type FootageSize = Int where 1 <= it <= max_footage_size

// A timeline may hold 1.6 million of these, so they're kept small.
pub type Need = u16 where it < max_segments
pub type Needs = List<Need> where it.size <= max_needs

pub data Score { home: u16, away: u16 }

pub data Segment {
  duration_ms: DurationMs,
  importance: Importance,
  needs: Needs,   // the earlier segments that a viewer has to see first, which are its lead-up
  score: Score?,  // the new score, if it changes in this segment
  size: FootageSize,
  sha256: [u8; 32],
}

// What README.md tells publishers is required. Claims go by this and not by `is_required` or
// `top_importance`, so that a slip in either can't change what they say.
pub spec fn is_required_moment(segment: Segment) -> Bool {
  segment.importance == 9 or segment.score is not none
}

// Whether every viewer has to see this segment, even if that makes them late.
pub fn Segment.is_required(self) -> Bool {
  claim result == is_required_moment(self)

  @importance == top_importance or @score is not none
}

// A match's segments so far.
pub type Timeline {
  pub readonly segments: List<Segment> = [],
  starts_ms: List<Int> = [0],  // when each segment begins, and then when the last one ends
  pub readonly longest_segment_ms: Size = 0,

  // A passage of play is a run in which each segment after the first needs the one before. Joining
  // on one means seeing the rest first, so a passage is measured up to the start of its last.
  passage_ms: Size = 0,
  pub readonly longest_passage_ms: Size = 0,
}
  // A segment's lead-up comes before it.
  claim every index, segment in @segments {
    every need in segment.needs { need < index }
  }

  claim @starts_ms.size == @segments.size + 1
    and every index, start_ms in @starts_ms { start_ms == length_ms(@segments[..index]) }

  claim @longest_segment_ms == longest_ms(@segments)

pub spec fn length_ms(segments: [Segment]) -> Int {
  segments.sum(segment => Int(segment.duration_ms))
}

pub spec fn longest_ms(segments: [Segment]) -> Int {
  claim every segment in segments { segment.duration_ms <= result }
  claim result == 0 or any segment in segments { segment.duration_ms == result }

  last = segments.last() else return 0
  max(longest_ms(segments[..segments.size - 1]), Int(last.duration_ms))
}

pub fn Timeline.new() -> Timeline { Timeline {} }

pub fn Timeline.push(edit self, take segment: Segment) {
  require segment.needs.all(need => need < @segments.size)
  claim @segments == old @segments + [segment]

  previous = segment.needs.first_where(need => need == @segments.size - 1)
  @passage_ms = if previous is some(index) { @passage_ms + @segments[index].duration_ms } else { 0 }
  @longest_passage_ms = max(@longest_passage_ms, @passage_ms)
  @starts_ms.push(@start_ms(@segments.size) + segment.duration_ms)
  @longest_segment_ms = max(@longest_segment_ms, segment.duration_ms)
  @segments.push(segment)
}

// How far into the match a segment begins.
pub fn Timeline.start_ms(self, index: Size) -> Int {
  claim result == length_ms(@segments[..index])

  @starts_ms[index]
}

// How much footage there is from `first` up to the newest segment.
pub fn Timeline.backlog_ms(self, first: Size) -> Int {
  claim result == length_ms(@segments[first..max(first, @segments.size - 1)])

  @start_ms(max(first, @segments.size - 1)) - @start_ms(first)
}

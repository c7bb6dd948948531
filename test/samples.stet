// The footage and the matches that cost the server the most. "Full-size" always describes one
// segment's footage, and a "match" is a list of tags: each segment's duration, importance, needs
// and score. The limits are README.md's, and are written out so that a slip in the server's would
// show.

pub const max_segments = 50_000
const max_footage_size = 16 << 20
const max_needs = 32

pub fn full_size_footage() -> List<u8> { List.filled_by(max_footage_size, i => u8(i % 251)) }

// Every other segment is a highlight that needs as many of those before it as it may. That makes
// the longest PLAN.
pub fn highlights_match(duration_ms: Int, segment_count: Size = max_segments) -> List<Text> {
  List.filled_by(segment_count, index => {
    if index % 2 == 1 { return "{duration_ms} 0 - -" }
    needs = List.filled_by(min(max_needs, index / 2), back => "{index - 2 * (back + 1)}")
    "{duration_ms} 1 {if needs.is_empty() { "-" } else { needs.join(",") }} -"
  })
}

// Nearly every segment has the most needs, which takes the most memory. They're so short that a
// fan's turns never stop.
pub fn most_needs_match() -> List<Text> {
  needs = List.filled_by(max_needs, need => "{need}").join(",")
  List.filled_by(max_segments, index => {
    if index < max_needs { "10 1 - -" } else { "10 {1 + index % 8} {needs} -" }
  })
}

// The history that makes the longest list of skips.
pub fn every_other_segment() -> Text { List.filled_by(max_segments / 2, i => "{2 * i}").join(",") }

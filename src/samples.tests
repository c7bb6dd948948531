// Segments for the tests of other modules.
import codec
import sha256

// Each segment's footage is a line that names it.
pub fn footage_of(index: Int) -> Text { "<video {index}>\n" }

pub fn checksum(footage: Str) -> Text { codec.hex(sha256.sha256(footage)) }

// The request that publishes a segment of "final". `tags` is its duration, importance, needs and
// score.
pub fn upload(index: Int, tags: Str) -> Text {
  footage = footage_of(index)
  "SEGMENT final {index} {tags} {footage.size} {checksum(footage)}\n{footage}"
}

// A segment together with its video, once the two are known to agree.
import sha256
import ./refusal { Refusal }
import ./segment { Segment }

// Only `verify` can make one, and the store accepts nothing else.
pub type Checked { pub readonly segment: Segment, pub readonly bytes: List<u8> }
  claim @bytes.size == @segment.size and sha256.sha256(@bytes) == @segment.sha256

pub fn verify(take segment: Segment, take bytes: List<u8>) -> Checked {
  claim succeeds == (bytes.size == segment.size and sha256.sha256(bytes) == segment.sha256)
  claim if succeeds { result.segment == segment and result.bytes == bytes }

  if bytes.size != segment.size or sha256.sha256(bytes) != segment.sha256 { fail Refusal.checksum }

  Checked { segment, bytes }
}

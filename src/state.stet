// The saved matches, and the rules that every change to them has to follow.
import server/saved_state
import server/store
import ./footage
import ./refusal { Refusal }
import ./segment { Index, Segment }

const max_matches = 10_000
const name_bytes = ascii_set("abcdefghijklmnopqrstuvwxyz0123456789-_")

// Footage is saved in chunks, so that a slow viewer holds one chunk in memory and not a segment.
const chunk_size = 64 << 10

// A deleted match is removed about this many chunks at a time, so that uploads can go on meanwhile.
const chunks_per_sweep = 256

pub type MatchName = Text where 1 <= it.size <= 64 and it.bytes.all(byte => name_bytes.has(byte))

// Each match gets a higher id than the last, which keeps new footage at the end of its table.
pub type MatchId = Int

pub type Status = live | ended
pub data Match { id: MatchId, status: Status = :live, segment_count: Size = 0, length_ms: Int = 0 }
data Chunk { bytes: List<u8> }

// A match that has been deleted, whose first segments are still to be removed.
data Remains { segment_count: Size }

pub type State {
  last_match_id: MatchId = 0,
  matches: store.Table<MatchName, Match> = store.Table(max_rows: max_matches),
  segments: store.Table<(MatchId, Int), Segment> = store.Table(),
  chunks: store.Table<(MatchId, Int, Int), Chunk, store.OnDisk> = store.Table(),
  deleted: store.Table<MatchId, Remains> = store.Table(),
}

pub State is store.Tables

pub const database = saved_state.Database<State>.new()

pub State is saved_state.Stored {
  // This runs after every change, and nothing is saved if a rule is broken.
  fn rules(before: State, after: State, edit tx: saved_state.Tx) {
    segments_are_fixed = after.segments.all_changes(before.segments, (key, was, now) => {
      was is none or (now is none and before.deleted.has(key.0))
    })

    tx.guard_rule("a segment never changes, and goes only with its match", segments_are_fixed)
  }
}

pub fn State.all_matches(self) -> List<(MatchName, Match)> { @matches.all().to_list() }

pub fn State.find(self, name: MatchName) -> Match? { @matches.get(name) }

pub fn State.segments_from(self, id: MatchId, first: Size) -> List<Segment> {
  @segments.all().under(id).from((id, first)).values()
}

pub fn chunk_count(published: Segment) -> Size { published.size.ceil_div(chunk_size) }

pub fn State.chunk(self, id: MatchId, index: Size, number: Size) -> List<u8>? {
  @chunks.get((id, index, number))?.bytes
}

// Starts a match unless it has begun already, and returns the index of its next segment.
pub fn State.open(edit self, name: MatchName) -> Size {
  if @matches.get(name) is some(found) {
    if found.status is not :live { fail Refusal.ended }
    return found.segment_count
  }

  if @matches.size() >= max_matches { fail Refusal.full }
  @last_match_id += 1
  @matches.insert(name, Match { id: @last_match_id })
  0
}

// Adds a match's next segment. Sending one again does nothing, so a publisher can safely retry.
pub fn State.publish(edit self, name: MatchName, index: Index, upload: footage.Checked) {
  edit found = @matches.get_to_edit(name) else fail Refusal.missing
  if @segments.get((found.id, index)) is some(published) {
    if published != upload.segment { fail Refusal.conflict }
    return
  }

  if found.status is not :live { fail Refusal.ended }
  if index != found.segment_count { fail Refusal.gap }
  if upload.segment.needs.any(need => need >= index) { fail Refusal.needs }

  found.segment_count += 1
  found.length_ms += upload.segment.duration_ms
  @segments.insert((found.id, index), upload.segment)
  for number, bytes in upload.bytes.chunks(chunk_size) {
    @chunks.put((found.id, index, number), Chunk { bytes: copy bytes })
  }
}

pub fn State.end(edit self, name: MatchName) {
  edit found = @matches.get_to_edit(name) else fail Refusal.missing
  found.status = :ended
}

// Frees the match's name at once, and leaves its segments to `sweep`.
pub fn State.delete(edit self, name: MatchName) {
  found = @matches.get(name) else return
  @matches.remove(name)
  @deleted.insert(found.id, Remains { segment_count: found.segment_count })
}

// Removes some of what deleted matches have left. Returns false if there was nothing.
pub fn State.sweep(edit self) -> Bool {
  [(id, remains)] = @deleted.all().limit(1).to_list() else return false
  var left = remains.segment_count, removed_chunks = 0
  while left > 0 and removed_chunks < chunks_per_sweep {
    left -= 1
    count = chunk_count(@segments.get((id, left)) else panic("a match has no gaps"))
    for number in 0..count { @chunks.remove((id, left, number)) }
    @segments.remove((id, left))
    removed_chunks += count
  }

  if left == 0 { @deleted.remove(id) } else { @deleted.put(id, Remains { segment_count: left }) }
  true
}

// The saved matches, and the changes that can be made to them.
part state_rules

import server/saved_state
import server/store
import ./footage
import ./refusal { Refusal }
import ./segment { Index, Segment }

const max_matches = 10_000
const name_bytes = ascii_set("abcdefghijklmnopqrstuvwxyz0123456789-_")

// Footage is saved in chunks, so that a slow viewer holds one chunk in memory and not a segment.
const chunk_size = 64 << 10

// A change takes several copies of what it writes, so a large upload's chunks are saved in batches,
// with one change for each.
const chunks_per_batch = 32
pub const batch_size = chunks_per_batch * chunk_size

// A deleted match is removed about this many chunks at a time, so that uploads can go on meanwhile.
const chunks_per_sweep = 256

pub type MatchName = Text where 1 <= it.size <= 64 and it.bytes.all(byte => name_bytes.has(byte))

// Each match gets a higher id than the last, which keeps new footage at the end of its table.
pub type MatchId = Int

pub type Status = live | ended
pub data Match { id: MatchId, status: Status = :live, segment_count: Size = 0, length_ms: Int = 0 }

data Chunk { bytes: List<u8> }
type ChunkKey = (MatchId, Int, Int)  // the match, the segment's index and the chunk's number
type Chunks = store.Table<ChunkKey, Chunk, store.OnDisk>

// A match that has been deleted, whose first segments are still to be removed.
data Remains { segment_count: Size }

pub type State {
  last_match_id: MatchId = 0,
  matches: store.Table<MatchName, Match> = store.Table(max_rows: max_matches),
  segments: store.Table<(MatchId, Int), Segment> = store.Table(),
  chunks: store.Table<(MatchId, Int, Int), Chunk, store.OnDisk> = store.Table(),
  deleted: store.Table<MatchId, Remains> = store.Table(),
}

pub State is store.Tables

pub const database = saved_state.Database<State>.new()

// This is a snapshot, which shares its rows with the saved table.
pub fn State.all_matches(self) -> store.Table<MatchName, Match> { copy @matches }

pub fn State.find(self, name: MatchName) -> Match? { @matches.get(name) }

// This is none once the match has been deleted, even if a new one has taken its name.
pub fn State.find_same(self, name: MatchName, id: MatchId) -> Match? {
  claim result == if @matches.row(name)?.id == id { @matches.row(name) } else { none }

  found = try @find(name)
  if found.id == id { found } else { none }
}

pub fn State.tags(self, id: MatchId, index: Size) -> Segment {
  claim @segments.row((id, index)) == result

  @segments.get((id, index)) else panic("a match has no gaps")
}

// The match's saved tags begin with these.
pub spec fn State.begins_with(self, found: Match, first_tags: [Segment]) -> Bool {
  first_tags.size <= found.segment_count
    and every index, tags in first_tags { @segments.row((found.id, index)) == tags }
}

pub fn chunk_count(published: Segment) -> Size { published.size.ceil_div(chunk_size) }

pub fn State.chunk(self, id: MatchId, index: Size, number: Size) -> List<u8>? {
  @chunks.get((id, index, number))?.bytes
}

// Every match but the named one is as it was.
spec fn keeps_others(
  before: store.Table<MatchName, Match>,
  after: store.Table<MatchName, Match>,
  name: MatchName,
) -> Bool {
  every other: MatchName { other == name or after.row(other) == before.row(other) }
}

// Starts a match unless it has begun already, and returns the index of its next segment.
pub fn State.open(edit self, name: MatchName) -> Size {
  claim keeps_others(old @matches, @matches, name)
  claim if (old @matches).row(name) is some(was) {
    @matches.row(name) == was and if succeeds { result == was.segment_count }
  }

  if @matches.get(name) is some(found) {
    if found.status is not :live { fail Refusal.ended }
    return found.segment_count
  }

  if @matches.size() >= max_matches { fail Refusal.full }
  @last_match_id += 1
  @matches.insert(name, Match { id: @last_match_id })
  0
}

// Returns the match that this is the next segment of, or none if it has been published already.
inline fn State.match_to_add_to(self, name: MatchName, index: Index, tags: Segment) -> Match? {
  found = @matches.get(name) else fail Refusal.missing
  if @segments.get((found.id, index)) is some(published) {
    if published != tags { fail Refusal.conflict }
    return none
  }

  if found.status is not :live { fail Refusal.ended }
  if index != found.segment_count { fail Refusal.gap }
  if tags.needs.any(need => need >= index) { fail Refusal.needs }
  found
}

// Saves one batch of an upload's chunks ahead, so that `publish` has less to write. Batches are
// numbered from 0, and have to come in order. It's refused as `publish` would be. If the segment is
// never published, its chunks stay until another takes its index or the match is deleted.
pub fn State.save_batch(
  edit self,
  name: MatchName,
  index: Index,
  upload: footage.Checked,
  batch_number: Size,
) {
  // No viewer can tell.
  claim identical(@matches, old @matches) and identical(@segments, old @segments)

  found = @match_to_add_to(name, index, upload.segment) else return
  first = batch_number * chunks_per_batch
  end = min(first + chunks_per_batch, chunk_count(upload.segment))
  save_footage(edit @chunks, found.id, index, upload.bytes, first, end)
}

// Adds a match's next segment, with whatever of its footage hasn't been saved. Sending one again
// does nothing, so a publisher can safely retry.
pub fn State.publish(edit self, name: MatchName, index: Index, upload: footage.Checked) {
  claim keeps_others(old @matches, @matches, name)

  // A segment that's sent again is confirmed just when it's the same, and changes no count.
  claim if (old @matches).row(name) is some(was)
      and (old @segments).row((was.id, index)) is some(published) {
    succeeds == (published == upload.segment) and @matches.row(name) == was
  }

  // Once it succeeds, the match has these tags at this index.
  claim if succeeds {
    @matches.row(name) is some(now) and @segments.row((now.id, index)) == upload.segment
  }

  // A new segment is taken just when it's the next of a live match, and needs only earlier ones.
  // It's counted, and its footage is saved as it was sent.
  claim if (old @matches).row(name) is some(was) and (old @segments).row((was.id, index)) is none {
    is_next = was.status is :live and index == was.segment_count
    succeeds == (is_next and every need in upload.segment.needs { need < index })
  }

  claim if succeeds
      and (old @matches).row(name) is some(was)
      and (old @segments).row((was.id, index)) is none {
    @matches.row(name) is some(now)
      and now.segment_count == index + 1
      and now.length_ms == was.length_ms + upload.segment.duration_ms
      and every number in 0..chunk_count(upload.segment) {
        is_chunk(@chunks.row((now.id, index, number)), upload.bytes, number)
      }
  }

  var found = @match_to_add_to(name, index, upload.segment) else return
  found.segment_count += 1
  found.length_ms += upload.segment.duration_ms
  @matches.put(name, found)
  @segments.insert((found.id, index), upload.segment)

  count = chunk_count(upload.segment)
  remove_leftovers(edit @chunks, found.id, index, count)
  save_footage(edit @chunks, found.id, index, upload.bytes, 0, count)
}

// The chunk holds the stretch of `bytes` that has this number.
spec fn is_chunk(chunk: Chunk?, bytes: [u8], number: Int) -> Bool {
  start = number * chunk_size
  0 <= start < bytes.size
    and chunk is some(saved)
    and saved.bytes == bytes[start..min(start + chunk_size, bytes.size)]
}

// Saves the chunks from `first` up to `end`. It reads each one first, since `publish` passes all of
// a segment's chunks, and writing again those that were saved ahead would make that change too
// large. It compares their bytes, since an unfinished upload may have left other footage there.
fn save_footage(edit chunks: Chunks, id: MatchId, index: Int, bytes: [u8], first: Size, end: Size) {
  proved require end <= bytes.size.ceil_div(chunk_size)
  claim every key: ChunkKey {
    if key.0 == id and key.1 == index and first <= key.2 < end {
      is_chunk(chunks.row(key), bytes, key.2)
    } else {
      chunks.row(key) == (old chunks).row(key)
    }
  }

  for number in first..end {
    wanted = bytes[number * chunk_size..].first_items(chunk_size)
    if chunks.get((id, index, number))?.bytes != wanted {
      chunks.put((id, index, number), Chunk { bytes: copy wanted })
    }
  }
}

// Removes the chunks from `first` on that an unfinished upload saved. They have no gaps.
fn remove_leftovers(edit chunks: Chunks, id: MatchId, index: Int, first: Size) {
  claim every key: ChunkKey {
    chunks.row(key) == (old chunks).row(key)
      or (key.0 == id and key.1 == index and key.2 >= first and chunks.row(key) is none)
  }

  var number: Int = first
  while chunks.has((id, index, number)) {
    chunks.remove((id, index, number))
    number += 1
  }
}

fn remove_footage(edit chunks: Chunks, id: MatchId, index: Int, count: Size) {
  claim every key: ChunkKey {
    is_removed = key.0 == id and key.1 == index and 0 <= key.2 < count
    chunks.row(key) == if is_removed { none } else { (old chunks).row(key) }
  }

  for number in 0..count { chunks.remove((id, index, number)) }
}

pub fn State.end(edit self, name: MatchName) {
  claim keeps_others(old @matches, @matches, name)
  claim if (old @matches).row(name) is some(was) {
    succeeds and @matches.row(name) == Match { ..was, status: :ended }
  }

  if not @matches.update(name, found => found.status = :ended) { fail Refusal.missing }
}

// The deleted matches that still have something to sweep.
pub fn State.unswept_ids(self) -> List<MatchId> { @deleted.all().keys() }

// Frees the match's name at once, and leaves its segments to `sweep`. Returns its id, if it had
// one.
pub fn State.delete(edit self, name: MatchName) -> MatchId? {
  claim keeps_others(old @matches, @matches, name) and @matches.row(name) is none

  found = try @matches.get(name)
  @matches.remove(name)
  @deleted.insert(found.id, Remains { segment_count: found.segment_count })
  found.id
}

// Removes some of what a deleted match has left. Returns false if there was nothing.
pub fn State.sweep(edit self, id: MatchId) -> Bool {
  claim every name: MatchName { @matches.row(name) == (old @matches).row(name) }

  remains = @deleted.get(id) else return false
  var left = remains.segment_count, removed_chunks = 0
  while left > 0 and removed_chunks < chunks_per_sweep {
    invariant left <= remains.segment_count
    invariant every key: (MatchId, Int) {
      is_removed = key.0 == id and left <= key.1 < remains.segment_count
      @segments.row(key) == if is_removed { none } else { (old @segments).row(key) }
    }

    invariant every key: ChunkKey {
      is_removed = key.0 == id
        and left <= key.1 < remains.segment_count
        and (old @segments).row((id, key.1)) is some(tags)
        and 0 <= key.2 < chunk_count(tags)
      @chunks.row(key) == if is_removed { none } else { (old @chunks).row(key) }
    }

    left -= 1
    count = chunk_count(@segments.get((id, left)) else panic("a match has no gaps"))
    remove_footage(edit @chunks, id, left, count)
    @segments.remove((id, left))
    removed_chunks += count
  }

  if not @segments.has((id, remains.segment_count)) {
    remove_leftovers(edit @chunks, id, remains.segment_count, 0)
  }

  if left == 0 { @deleted.remove(id) } else { @deleted.put(id, Remains { segment_count: left }) }
  true
}

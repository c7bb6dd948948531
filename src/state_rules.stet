// The rules that every change to the saved matches has to follow.
part of state

pub State is saved_state.Stored {
  // This runs after every change, and nothing is saved if a rule is broken.
  fn rules(before: State, after: State, edit tx: saved_state.Tx) {
    kept_segments = tx.keeps_rule(
      "a segment never changes, and goes only with its match",
      segments_are_fixed(before, after),
    )
    proved require kept_segments

    kept_footage = tx.keeps_rule(
      "footage never changes, and comes and goes with its segment",
      footage_is_fixed(before, after),
    )
    proved require kept_footage

    kept_whole = tx.keeps_rule(
      "a segment's footage is saved or removed whole",
      footage_is_whole(before, after),
    )
    proved require kept_whole
  }
}

fn segments_are_fixed(before: State, after: State) -> Bool {
  after.segments.all_changes(before.segments, (key, was, now) => {
    was is none or (now is none and before.deleted.has(key.0))
  })
}

fn footage_is_fixed(before: State, after: State) -> Bool {
  after.chunks.all_changes(before.chunks, ((id, index, number), _, now) => {
    chunk = now else return not after.segments.has((id, index))
    tags = after.segments.get((id, index)) else return false
    not before.segments.has((id, index))
      and 0 <= number < chunk_count(tags)
      and chunk.bytes.size == min(chunk_size, tags.size - number * chunk_size)
  })
}

fn footage_is_whole(before: State, after: State) -> Bool {
  after.segments.all_changes(before.segments, ((id, index), was, now) => {
    tags = now else was else return true
    each_chunk_is(after.chunks, id, index, chunk_count(tags), is_saved: now is not none)
  })
}

// Whether a segment's `count` chunks are all saved, or else all gone.
fn each_chunk_is(chunks: Chunks, id: MatchId, index: Int, count: Size, is_saved: Bool) -> Bool {
  claim result
    == every number in 0..count { (chunks.row((id, index, number)) is not none) == is_saved }

  for number in 0..count {
    if chunks.has((id, index, number)) != is_saved { return false }
  }

  true
}

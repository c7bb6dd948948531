// The rules that every change to the saved matches has to follow.
part of state

pub State is saved_state.Stored {
  // This runs after every change, and nothing is saved if a rule is broken.
  fn rules(before: State, after: State, edit tx: saved_state.Tx) {
    kept_segments = tx.keeps_rule(
      "a segment never changes, and goes only with its match",
      segments_are_fixed(before, after),
    )
    proved require kept_segments

    kept_footage = tx.keeps_rule(
      "a segment's footage never changes, and goes only with it",
      footage_is_fixed(before, after),
    )
    proved require kept_footage

    kept_whole = tx.keeps_rule(
      "a segment's footage is saved or removed whole",
      footage_is_whole(before, after),
    )
    proved require kept_whole

    kept_ids = tx.keeps_rule("a match keeps an id of its own", ids_are_kept(before, after))
    proved require kept_ids

    kept_counts =
      tx.keeps_rule("a match counts just its segments", counts_follow_segments(before, after))
    proved require kept_counts

    kept_remains =
      tx.keeps_rule("just the deleted matches are swept", remains_follow_matches(before, after))
    proved require kept_remains
  }
}

fn segments_are_fixed(before: State, after: State) -> Bool {
  after.segments.all_changes(before.segments, (key, was, now) => {
    was is none or (now is none and before.deleted.has(key.0))
  })
}

// Chunks may be saved ahead of their segment, and until it comes they may change or go.
fn footage_is_fixed(before: State, after: State) -> Bool {
  after.chunks.all_changes(before.chunks, ((id, index, number), _, now) => {
    if before.segments.has((id, index)) {
      return now is none and not after.segments.has((id, index))
    }

    chunk = now else return true
    tags = after.segments.get((id, index)) else return true
    0 <= number < chunk_count(tags) and chunk.bytes.size == size_of_chunk(tags, number)
  })
}

fn size_of_chunk(tags: Segment, number: Int) -> Int {
  min(chunk_size, tags.size - number * chunk_size)
}

fn footage_is_whole(before: State, after: State) -> Bool {
  after.segments.all_changes(before.segments, ((id, index), was, now) => {
    tags = now else was else return true
    each_chunk_is(after.chunks, id, index, tags, is_saved: now is not none)
  })
}

// Whether a segment's chunks are all saved, at their right sizes, or else all gone.
fn each_chunk_is(chunks: Chunks, id: MatchId, index: Int, tags: Segment, is_saved: Bool) -> Bool {
  claim result == every number in 0..chunk_count(tags) {
    if chunks.row((id, index, number)) is some(chunk) {
      is_saved and chunk.bytes.size == size_of_chunk(tags, number)
    } else {
      not is_saved
    }
  }

  for number in 0..chunk_count(tags) {
    wanted = if is_saved { some(size_of_chunk(tags, number)) } else { none }
    if chunks.get((id, index, number))?.bytes.size != wanted { return false }
  }

  true
}

// Segments are saved under their match's id, so one that changed would lose them, and one that was
// used again would bring another match's.
fn ids_are_kept(before: State, after: State) -> Bool {
  before.last_match_id <= after.last_match_id
    and after.matches.all_changes(before.matches, (name, was, now) => {
      found = now else return true
      if was is some(earlier) { return found.id == earlier.id }
      before.last_match_id < found.id <= after.last_match_id
        and after.matches.all_changes(
          before.matches,
          (other, _, row) => other == name or row?.id != found.id,
        )
    })
}

fn counts_follow_segments(before: State, after: State) -> Bool {
  counted_are_saved = after.matches.all_changes(before.matches, (_, was, now) => {
    found = now else return true
    first = was?.segment_count else 0
    first <= found.segment_count
      and each_segment_is(after, found.id, first, found.segment_count, is_saved: true)
  })

  saved_are_counted = after.segments.all_changes(before.segments, ((id, index), _, tags) => {
    tags is none or any_match_change(before, after, (was, now) => {
      now is some(found)
        and found.id == id
        and (was?.segment_count else 0) <= index < found.segment_count
    })
  })

  counted_are_saved and saved_are_counted
}

// Remains are what allow a segment to be removed, so they must only come from a deleted match.
fn remains_follow_matches(before: State, after: State) -> Bool {
  deleted_leave_remains = after.matches.all_changes(before.matches, (_, was, now) => {
    gone = was else return true
    now is not none or after.deleted.get(gone.id)?.segment_count == gone.segment_count
  })

  remains_were_deleted = after.deleted.all_changes(before.deleted, (id, earlier, later) => {
    remains = earlier
      else return any_match_change(before, after, (was, now) => was?.id == id and now is none)
    left = later?.segment_count else 0
    left <= remains.segment_count
      and each_segment_is(after, id, left, remains.segment_count, is_saved: false)
  })

  swept_are_uncounted = after.segments.all_changes(before.segments, ((id, index), _, tags) => {
    tags is not none or index >= (after.deleted.get(id)?.segment_count else 0)
  })

  deleted_leave_remains and remains_were_deleted and swept_are_uncounted
}

fn any_match_change(before: State, after: State, test: fn(Match?, Match?) -> Bool) -> Bool {
  not after.matches.all_changes(before.matches, (_, was, now) => not test(was, now))
}

// Whether a match's segments from `first` up to `end` are all saved, or else all gone.
fn each_segment_is(saved: State, id: MatchId, first: Size, end: Size, is_saved: Bool) -> Bool {
  claim result
    == every index in first..end { (saved.segments.row((id, index)) is not none) == is_saved }

  for index in first..end {
    if saved.segments.has((id, index)) != is_saved { return false }
  }

  true
}

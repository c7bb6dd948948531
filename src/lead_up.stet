// Works out what a viewer can still see, and what they must.
//
// A viewer's history is `shown`, which has an entry for each segment that they have passed: true if
// it was played, and false if it was skipped. A selection has an entry for every segment.
import ./segment { is_required_moment, Need, Segment, Timeline }

// Each selected segment has its lead-up selected too.
pub spec fn has_lead_ups(segments: [Segment], selection: [Bool]) -> Bool {
  selection.size <= segments.size and every index in 0..selection.size {
    if selection[index] {
      every need in segments[index].needs { need < index and selection[need] }
    }
  }
}

// Whether a viewer of this match could have this history.
pub fn is_history_of(timeline: Timeline, shown: [Bool]) -> Bool {
  claim result == has_lead_ups(timeline.segments, shown)

  if shown.size > timeline.segments.size { return false }
  for index, was_played in shown {
    if was_played and not timeline.segments[index].needs.all(need => shown[need]) { return false }
  }

  true
}

// A selected segment needs the one at `index`.
pub spec fn is_lead_up(segments: [Segment], selection: [Bool], index: Int) -> Bool {
  any later in 0..min(selection.size, segments.size) {
    selection[later] and any need in segments[later].needs { need == index }
  }
}

// Selects what was played, and each coming segment that depends on nothing that was skipped.
pub fn playable(timeline: Timeline, shown: [Bool]) -> List<Bool> {
  proved require has_lead_ups(timeline.segments, shown)
  claim result.size == timeline.segments.size and has_lead_ups(timeline.segments, result)
  claim every index in 0..shown.size { result[index] == shown[index] }
  claim every index in shown.size..result.size {
    result[index] == every need in timeline.segments[index].needs { result[need] }
  }

  var selection = copy shown
  for index in shown.size..timeline.segments.size {
    invariant selection.size == index

    selection.push(timeline.segments[index].needs.all(need => selection[need]))
  }

  selection
}

// The viewer joins live on the newest segment, so it counts as required.
pub spec fn is_required_or_newest(segments: [Segment], index: Int) -> Bool {
  segments.get(index) is some(found) and (is_required_moment(found) or index == segments.size - 1)
}

fn is_required_now(timeline: Timeline, index: Size) -> Bool {
  timeline.segments[index].is_required() or index == timeline.segments.size - 1
}

// Selects what was played, the required moments that can still be played, and their lead-up.
pub fn essentials(timeline: Timeline, shown: [Bool]) -> List<Bool> {
  proved require has_lead_ups(timeline.segments, shown)
  spec segments = timeline.segments
  spec can_play = playable(timeline, shown)

  claim result.size == segments.size and has_lead_ups(segments, result)
  claim every index in 0..segments.size {
    if result[index] { can_play[index] }
  }

  claim every index in 0..shown.size { result[index] == shown[index] }
  claim every index in shown.size..segments.size {
    if can_play[index] and is_required_or_newest(segments, index) { result[index] }
  }

  // It selects nothing else.
  claim every index in shown.size..segments.size {
    if result[index] {
      is_required_or_newest(segments, index) or is_lead_up(segments, result, index)
    }
  }

  is_playable = playable(timeline, shown)
  var selection = List.filled_by(is_playable.size, index => {
    is_playable[index] and (index < shown.size or is_required_now(timeline, index))
  })

  // A lead-up comes before the segment that needs it, so one pass backward finds them all.
  spec first_selection = selection
  for index in reverse shown.size..selection.size {
    invariant every at in 0..segments.size {
      (if first_selection[at] { selection[at] }) and (if selection[at] { is_playable[at] })
    }

    invariant every at in index..segments.size {
      if selection[at] {
        every need in segments[at].needs { selection[need] }
      }
    }

    if selection[index] { select(edit selection, timeline.segments[index].needs) }
  }

  selection
}

fn select(edit selection: [Bool], indexes: [Need]) {
  claim every at in 0..selection.size {
    selection[at] == ((old selection)[at] or any index in indexes { index == at })
  }

  for index in indexes { selection[index] = true }
}

// A selection that has its lead-ups, and none of whose segments was skipped, can all be played.
// This is by induction on `count`, which is how many of its entries the claim covers.
pub proof fn stays_playable(timeline: Timeline, shown: [Bool], selection: [Bool], count: Int) {
  require has_lead_ups(timeline.segments, shown) and has_lead_ups(timeline.segments, selection)
  require 0 <= count <= selection.size
  require every index in 0..min(count, shown.size) {
    if selection[index] { shown[index] }
  }

  claim every index in 0..count {
    if selection[index] { playable(timeline, shown)[index] }
  }

  if count > 0 { stays_playable(timeline, shown, selection, count - 1) }
}

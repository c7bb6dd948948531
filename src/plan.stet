// Plans a catch-up: which of the segments that a viewer hasn't passed should play, and how long
// they last. It's worked out afresh before each segment.
import ./highlights
import ./lead_up { essentials, has_lead_ups }
import ./segment { is_required_moment, Segment, Timeline }

// The most time that's kept in hand for a passage of play, however long one has lasted.
const max_margin_ms = 60_000

pub data Plan {
  selection: List<Bool>,
  play_ms: Int,  // how much has to play before the newest segment, where the viewer joins live
}

pub spec fn selected_ms(segments: [Segment], selection: [Bool], first: Int) -> Int {
  range_list(first, segments.size - 1).sum(index => {
    if selection.get(index) == true and segments.get(index) is some(segment) {
      Int(segment.duration_ms)
    } else {
      0
    }
  })
}

// `left_ms` is how much footage there's time to play.
pub fn make(timeline: Timeline, shown: [Bool], left_ms: Int, is_growing: Bool) -> Plan {
  proved require has_lead_ups(timeline.segments, shown)
  spec segments = timeline.segments
  spec must_see = essentials(timeline, shown)

  claim result.selection.size == segments.size and has_lead_ups(segments, result.selection)
  claim every index in 0..shown.size { result.selection[index] == shown[index] }
  claim every index in 0..segments.size {
    if must_see[index] { result.selection[index] }
  }

  claim result.play_ms == selected_ms(segments, result.selection, shown.size)

  claim result.play_ms >= selected_ms(segments, must_see, shown.size) >= 0
  claim every index in shown.size..segments.size - 1 {
    if result.selection[index] { segments[index].duration_ms <= result.play_ms }
  }

  // A plan that overruns has nothing in it that could be left out.
  claim result.play_ms <= left_ms or result.selection == must_see

  // Nor does one that would overrun as soon as the match moves on from a required moment.
  claim if is_growing
      and segments.last() is some(newest)
      and is_required_moment(newest)
      and must_see[segments.size - 1] {
    result.play_ms + newest.duration_ms <= left_ms or result.selection == must_see
  }

  required = essentials(timeline, shown)
  required_ms = play_ms(timeline, required, shown.size)

  usable_ms = if is_growing { left_ms - margin_ms(timeline, required) } else { left_ms }
  if required_ms >= usable_ms { return Plan { selection: required, play_ms: required_ms } }

  target_ms = if is_growing { backlog_share_ms(timeline, shown.size, usable_ms) } else { usable_ms }
  budget = highlights.Budget {
    wanted_ms: target_ms - required_ms,
    limit_ms: usable_ms - required_ms,
  }

  var selection = required
  highlights.add(edit selection, timeline, shown.size, budget)

  total_ms = play_ms(timeline, selection, shown.size)
  if total_ms > usable_ms or not only_adds_playable(timeline, required, selection, shown.size) {
    panic("the highlights don't make a valid plan")
  }

  Plan { selection, play_ms: total_ms }
}

// The time that highlights have to leave unused while the match is growing.
fn margin_ms(timeline: Timeline, required: [Bool]) -> Int {
  // The deadline may fall in a passage of play, so be ready to join before that begins.
  passage_ms = min(timeline.longest_passage_ms, max_margin_ms)

  // A goal that is the newest segment now will have to be played before a later one can be joined.
  newest = timeline.segments.last() else return passage_ms
  if newest.is_required() and required.last() == true {
    passage_ms + newest.duration_ms
  } else {
    passage_ms
  }
}

// The match goes on for `left_ms` more while the viewer catches up, and that part will have
// highlights too. So the time is shared between it and the backlog, in proportion to their lengths.
fn backlog_share_ms(timeline: Timeline, first: Size, left_ms: Int) -> Int {
  backlog_ms = timeline.backlog_ms(first)
  left_ms.mul_div(backlog_ms, backlog_ms + left_ms, :floor)
    else panic("a share is less than the whole")
}

fn play_ms(timeline: Timeline, selection: [Bool], first: Size) -> Int {
  claim result == selected_ms(timeline.segments, selection, first)
  claim result >= 0 and every index in first..timeline.segments.size - 1 {
    if selection[index] { timeline.segments[index].duration_ms <= result }
  }

  var total = 0
  for index in first..timeline.segments.size - 1 {
    if selection[index] { total += timeline.segments[index].duration_ms }
  }

  total
}

// Whether `after` only adds segments from `first` on to `before`, each with its lead-up.
fn only_adds_playable(timeline: Timeline, before: [Bool], after: [Bool], first: Size) -> Bool {
  for index, is_selected in after {
    if is_selected == before[index] { continue }
    if index < first or not is_selected { return false }
    if not timeline.segments[index].needs.all(need => after[need]) { return false }
  }

  true
}

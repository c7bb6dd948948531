// One viewer's way through a match. Before each segment it plans again, from the match as it is now
// and the time that is left, so new goals and stalls need no handling of their own.
//
// Times are in milliseconds since the viewer began to watch.
import ./lead_up { essentials, has_lead_ups, playable }
import ./plan
import ./player { Pace }
import ./runs { Run }
import ./segment { is_required_moment, length_ms, longest_ms, Timeline }

// A live viewer may trail by the match's longest segment, since others pile up while it plays, and
// by this much more, for a publisher's uneven timing. With a larger backlog they catch up again.
const live_slack_ms = 10_000

pub type CatchUp {
  pub readonly shown: List<Bool> = [],  // for each segment passed, whether it was played
  pub readonly deadline_ms: Int,        // when the viewer wants to be live
  pub readonly is_live: Bool = false,
  told_join_ms: Int? = none,
  told_selection: List<Bool> = [],
  listed_count: Size = 0,  // The skips before this have been listed.
}
  claim @listed_count <= @shown.size

// What to send a viewer, in this order.
pub data Turn {
  join_ms: Int? = none,     // when they will be live, if that has changed
  plan: List<Run>? = none,  // what will play until then, if that has changed
  skipped: List<Run> = [],
  live_from: Size? = none,  // where their live stream begins, if they are joining it
  play: Size? = none,
}

pub fn CatchUp.new(deadline_ms: Int) -> CatchUp {
  claim result.deadline_ms == deadline_ms and not result.is_live
  claim result.shown.is_empty()
  claim result.told_join_ms is none and result.told_selection.is_empty()

  CatchUp { deadline_ms }
}

// Takes up a viewer who has `watched` these segments on earlier connections. One who is close
// enough is live at once, and there's a turn that tells them so. Any other has to catch up.
pub fn CatchUp.resume(deadline_ms: Int, timeline: Timeline, watched: [Bool]) -> (CatchUp, Turn?) {
  proved require watched.size <= timeline.segments.size
  spec segments = timeline.segments
  spec viewer = result.0

  // They carry on from just what they have watched, so nothing more is skipped here.
  claim viewer.shown == watched and viewer.deadline_ms == deadline_ms
  claim viewer.told_selection.is_empty()

  // They're live just when a live viewer with that backlog would stay so.
  spec backlog_ms = length_ms(segments[watched.size..max(watched.size, segments.size - 1)])
  claim viewer.is_live == (backlog_ms <= 10_000 + longest_ms(segments))
  claim viewer.is_live == (result.1 is not none)

  // Either way, their list begins at the first segment.
  claim if result.1 is some(turn) {
    turn.join_ms == deadline_ms
      and turn.plan is none
      and turn.live_from == watched.size
      and turn.play is none
      and viewer.told_join_ms == deadline_ms
      and viewer.listed_count == watched.size
      and runs.are_apart(turn.skipped)
      and (every run in turn.skipped { run.first <= run.last < watched.size })
      and every index in 0..watched.size { runs.covers(turn.skipped, index) == not watched[index] }
  } else {
    viewer.told_join_ms is none and viewer.listed_count == 0
  }

  behind = CatchUp { shown: copy watched, deadline_ms }
  if is_far_behind(timeline, watched.size) { return (behind, none) }

  (
    CatchUp { ..behind, is_live: true, told_join_ms: deadline_ms, listed_count: watched.size },
    Turn { join_ms: deadline_ms, skipped: runs.find(watched, 0, false), live_from: watched.size },
  )
}

// Whether the backlog from `first` on is more than a live viewer is allowed.
fn is_far_behind(timeline: Timeline, first: Size) -> Bool {
  timeline.backlog_ms(first) > live_slack_ms + timeline.longest_segment_ms
}

// Whether their request has had its first answer, which is a joining time.
pub fn CatchUp.is_answered(self) -> Bool { @told_join_ms is not none }

// Whether there's anything to decide. A live viewer has to wait for the next segment.
pub fn CatchUp.has_turn(self, segment_count: Size) -> Bool {
  claim result == not (@is_live and @shown.size >= segment_count)

  not @is_live or @shown.size < segment_count
}

// Decides what comes next, for a player that is ready for another segment. The timeline is the one
// from the last turn, with whatever has been published since.
pub fn CatchUp.take_turn(edit self, timeline: Timeline, pace: Pace, is_growing: Bool) -> Turn {
  require lead_up.is_history_of(timeline, @shown)
  spec segments = timeline.segments
  spec first = old @shown.size
  spec must_see = essentials(timeline, old @shown)

  // **Order.** The past stays as it was, and what plays comes after all of it.
  claim moves_on(old @shown, @shown, result.play)

  // **Lead-up.** It has all been played in earlier turns.
  claim has_lead_ups(segments, @shown)
  claim if result.play is some(index) {
    every need in segments[index].needs { need < first and (old @shown)[need] }
  }

  // **Required moments.** Neither they nor their lead-up are skipped, or put out of reach.
  claim every index in first..@shown.size {
    if must_see[index] { @shown[index] }
  }

  claim every index in 0..segments.size {
    if must_see[index] { playable(timeline, @shown)[index] }
  }

  // So a viewer only ever loses a goal because they didn't see something that it needs.
  claim every index in first..@shown.size {
    if segments[index].score is not none and not @shown[index] {
      any need in segments[index].needs { not @shown[need] }
    }
  }

  // **Staying live.** A live viewer whose backlog is at most ten seconds plus the longest segment
  // gets the next segment whose lead-up they have seen, and no new plan.
  spec backlog_ms = length_ms(segments[first..max(first, segments.size - 1)])
  spec stays_live = old @is_live and backlog_ms <= 10_000 + longest_ms(segments)
  claim if stays_live {
    @is_live and result.join_ms is none and every index in first..@shown.size {
      @shown[index] == every need in segments[index].needs { @shown[need] }
    }
  }

  // Nobody is kept waiting while there's a segment to decide on.
  claim result.play is not none or (@is_live and @shown.size == segments.size)

  // **On time.** The viewer is told their deadline, unless the required moments alone overrun it.
  // Then they're told when those will end. They hear of every change.
  spec earliest_ms = end_ms(pace, plan.selected_ms(segments, must_see, first))
  claim stays_live or (@told_join_ms is some(told_ms) and told_ms == max(@deadline_ms, earliest_ms))
  claim if result.join_ms is none {
    @told_join_ms == old @told_join_ms
  } else {
    @told_join_ms == result.join_ms
  }

  // A live viewer who falls behind is told afresh, and only then does a past deadline move.
  claim if old @is_live and not stays_live { result.join_ms is not none }
  claim @deadline_ms
    == if old @is_live and not stays_live {
      max(old @deadline_ms, pace.start_ms)
    } else {
      old @deadline_ms
    }

  // They join by that time, or else what plays now ends by it.
  claim if not stays_live and @told_join_ms is some(told_ms) {
    if @is_live {
      pace.start_ms <= told_ms and @shown.size == segments.size
    } else {
      result.play is some(index) and pace.start_ms + segments[index].duration_ms <= told_ms
    }
  }

  // **Joining.** They're told as they join, which is on the newest segment or just after it.
  claim (result.live_from is not none) == (@is_live and not stays_live)
  claim if result.live_from is some(index) {
    index == (result.play else segments.size) and index >= segments.size - 1
  }

  // **The plan.** Until then, the plan that they hold begins with what plays now. It has the
  // required moments and all lead-up, and it ends by the time that they were told.
  claim if not @is_live {
    @told_selection.size == segments.size - 1
      and has_lead_ups(segments, @told_selection)
      and (every index in 0..@shown.size { @told_selection[index] == @shown[index] })
      and (every index in 0..segments.size - 1 {
        if must_see[index] { @told_selection[index] }
      })
  }

  claim if not @is_live and @told_join_ms is some(told_ms) {
    end_ms(pace, plan.selected_ms(segments, @told_selection, first)) <= told_ms
  }

  // While the match goes on, a highlight leaves time for the newest segment too, if that's
  // required.
  claim if is_growing
      and result.play is some(index)
      and not stays_live
      and not must_see[index]
      and segments.last() is some(newest)
      and is_required_moment(newest)
      and must_see[segments.size - 1] {
    end_ms(pace, plan.selected_ms(segments, @told_selection, first) + newest.duration_ms)
      <= @deadline_ms
  }

  // They're sent that plan, unless it's what is left of the last one.
  claim if result.plan is some(coming) {
    not @is_live
      and runs.are_apart(coming)
      and (every run in coming { first <= run.first <= run.last < @told_selection.size })
      and (every index in first..@told_selection.size {
        runs.covers(coming, index) == @told_selection[index]
      })
  }

  claim if result.plan is none and not @is_live {
    every index in first..segments.size {
      (@told_selection.get(index) == true) == ((old @told_selection).get(index) == true)
    }
  }

  // **The list.** A live viewer has been given each skipped segment once, and no other.
  claim @listed_count == if @is_live { @shown.size } else { old @listed_count }
  claim runs.are_apart(result.skipped)
  claim every run in result.skipped { old @listed_count <= run.first <= run.last < @listed_count }
  claim every index in old @listed_count..@listed_count {
    runs.covers(result.skipped, index) == not @shown[index]
  }

  if @is_live and is_far_behind(timeline, @shown.size) {
    @is_live = false
    @deadline_ms = max(@deadline_ms, pace.start_ms)
    @told_join_ms = none
    @told_selection = []
  }

  var turn = if @is_live {
    Turn { play: @advance(playable(timeline, @shown)) }
  } else {
    @hurry(timeline, pace, is_growing)
  }

  if @is_live {
    turn.skipped = runs.find(@shown, @listed_count, false)
    @listed_count = @shown.size
  }

  proof lead_up.stays_playable(timeline, @shown, must_see, must_see.size)
  turn
}

// When a player at this pace would have played that much footage.
spec fn end_ms(pace: Pace, footage_ms: Int) -> Int {
  pace.start_ms + (footage_ms * pace.slowdown).ceil_div(100)
}

// `after` is `before`, then some skipped segments, and then `play` if there is one.
pub spec fn moves_on(before: [Bool], after: [Bool], play: Size?) -> Bool {
  before.size <= after.size
    and (every index in 0..before.size { after[index] == before[index] })
    and (every index in before.size..after.size {
      after[index] == (play is some(it) and it == index)
    })
    and (if play is some(index) { before.size <= index and index == after.size - 1 })
}

// Takes a turn for a viewer who isn't live yet.
fn CatchUp.hurry(edit self, timeline: Timeline, pace: Pace, is_growing: Bool) -> Turn {
  proved require has_lead_ups(timeline.segments, @shown)

  left_ms = ((@deadline_ms - pace.start_ms) * 100).floor_div(pace.slowdown)
  chosen = plan.make(timeline, @shown, left_ms, is_growing)
  join_ms = max(@deadline_ms, pace.start_ms + (chosen.play_ms * pace.slowdown).ceil_div(100))

  var turn = Turn {}
  if @told_join_ms != join_ms { turn.join_ms = join_ms }
  @told_join_ms = join_ms

  first = @shown.size
  turn.play = @advance(chosen.selection)
  @is_live = @shown.size == timeline.segments.size
  if @is_live {
    turn.live_from = turn.play else @shown.size
  } else {
    before_live = chosen.selection[..chosen.selection.size - 1]
    coming = runs.find(before_live, first, true)
    if coming != runs.find(@told_selection, first, true) { turn.plan = coming }
    @told_selection = copy before_live
  }

  turn
}

// Skips to the next selected segment, and returns it as the one to play. If there's none, it skips
// all that are left.
fn CatchUp.advance(edit self, selection: [Bool]) -> Size? {
  proved require @shown.size <= selection.size
  proved require every index in 0..@shown.size { selection[index] == @shown[index] }
  claim moves_on(old @shown, @shown, result)
  claim @shown.size <= selection.size
    and every index in 0..@shown.size { @shown[index] == selection[index] }
  claim if result is none { @shown.size == selection.size }

  first = @shown.size
  next = selection[first..].find(true).map(offset => first + offset)
  end = if next is some(index) { index + 1 } else { selection.size }
  @shown.extend(selection[first..end])
  next
}

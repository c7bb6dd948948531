// One viewer's way through a match. Before each segment it plans again, from the match as it is now
// and the time that is left, so new goals and stalls need no handling of their own.
//
// Times are in milliseconds since the viewer began to watch.
import ./lead_up { essentials, has_lead_ups, playable }
import ./plan
import ./player { Pace }
import ./runs { Run }
import ./segment { Segment, Timeline }

// A live viewer with more than this still to play before the newest segment has to catch up again.
// A smaller backlog is played in full, so that a publisher's uneven timing costs no footage.
const max_live_backlog_ms = 10_000

pub type CatchUp {
  pub readonly timeline: Timeline = Timeline.new(),
  pub readonly shown: List<Bool> = [],  // for each segment passed, whether it was played
  pub readonly deadline_ms: Int,        // when the viewer wants to be live
  pub readonly is_live: Bool = false,
  told_join_ms: Int? = none,
  told_selection: List<Bool> = [],
  listed_count: Size = 0,  // The skips before this have been listed.
}
  // No segment is played without its lead-up.
  claim has_lead_ups(@timeline.segments, @shown)

// What to send a viewer, in this order.
pub data Turn {
  join_ms: Int? = none,     // when they will be live, if that has changed
  plan: List<Run>? = none,  // what will play until then, if that has changed
  skipped: List<Run> = [],
  live_from: Size? = none,  // where their live stream begins, if they are joining it
  play: Size? = none,
}

pub fn CatchUp.new(deadline_ms: Int) -> CatchUp { CatchUp { deadline_ms } }

pub fn CatchUp.add_segment(edit self, take segment: Segment) { @timeline.push(segment) }

// Whether there's anything to decide. A live viewer has to wait for the next segment.
pub fn CatchUp.has_turn(self) -> Bool { not @is_live or @shown.size < @timeline.segments.size }

// Decides what comes next, for a player that is ready for another segment.
pub fn CatchUp.take_turn(edit self, pace: Pace, is_growing: Bool) -> Turn {
  if @is_live and @timeline.backlog_ms(@shown.size) > max_live_backlog_ms {
    @is_live = false
    @deadline_ms = max(@deadline_ms, pace.start_ms)
    @told_join_ms = none
    @told_selection = []
  }

  var turn = if @is_live {
    Turn { play: @advance(playable(@timeline, @shown)) }
  } else {
    @hurry(pace, is_growing)
  }

  if @is_live {
    turn.skipped = runs.find(@shown, @listed_count, false)
    @listed_count = @shown.size
  }

  turn
}

// Takes a turn for a viewer who isn't live yet.
fn CatchUp.hurry(edit self, pace: Pace, is_growing: Bool) -> Turn {
  left_ms = ((@deadline_ms - pace.start_ms) * 100).floor_div(pace.slowdown)
  chosen = plan.make(@timeline, @shown, left_ms, is_growing)
  join_ms = max(@deadline_ms, pace.start_ms + (chosen.play_ms * pace.slowdown).ceil_div(100))

  var turn = Turn {}
  if @told_join_ms != join_ms { turn.join_ms = join_ms }
  @told_join_ms = join_ms

  first = @shown.size
  turn.play = @advance(chosen.selection)
  @is_live = @shown.size == @timeline.segments.size
  if @is_live {
    turn.live_from = turn.play else @shown.size
  } else {
    before_live = chosen.selection[..chosen.selection.size - 1]
    coming = runs.find(before_live, first, true)
    if coming != runs.find(@told_selection, first, true) { turn.plan = coming }
    @told_selection = copy before_live
  }

  turn
}

// Skips to the next selected segment, and returns it as the one to play. If there's none, it skips
// all that are left.
fn CatchUp.advance(edit self, selection: [Bool]) -> Size? {
  for index in @shown.size..selection.size {
    @shown.push(selection[index])
    if selection[index] { return index }
  }

  none
}

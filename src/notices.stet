// The lines that a viewer is sent.
import codec
import ./catch_up { CatchUp, Turn }
import ./player { ScoreUpdate }
import ./runs { Run }
import ./segment { Timeline }

// A plan or a list of skips can run to over a megabyte. So they're written in parts of about this
// size, and a viewer who stops reading holds only one part in memory.
pub const part_size = 8 << 10

// Everything in a turn that comes before the footage, in this order.
pub data Notice { opening: Text, plan: List<Run>, skips: Skips, closing: Text }

// A list of skips, and how far it has been written.
pub type Skips { runs: List<Run>, written_count: Size = 0, next_index: Size = 0 }

// `viewer` has just taken the turn.
pub fn for_turn(viewer: CatchUp, timeline: Timeline, turn: Turn) -> Notice {
  var opening = "", closing = ""
  if turn.join_ms is some(join_ms) {
    opening = if join_ms > viewer.deadline_ms { "LATE {join_ms}\n" } else { "JOIN {join_ms}\n" }
  }

  if turn.live_from is some(index) { closing.add("LIVE {index}\n") }
  if turn.play is some(index) { closing.add(for_segment(timeline, index)) }
  Notice { opening, plan: turn.plan else [], skips: Skips { runs: turn.skipped }, closing }
}

pub fn for_score(update: ScoreUpdate) -> Text {
  "SCORE {update.index} {update.score.home}-{update.score.away}\n"
}

// The stretch of a PLAN line that has the run at `at`.
pub fn for_planned(plan: [Run], at: Size) -> Text {
  run = plan[at]
  before = if at == 0 { "PLAN " } else { "," }
  after = if at == plan.size - 1 { "\n" } else { "" }
  if run.first == run.last {
    "{before}{run.first}{after}"
  } else {
    "{before}{run.first}-{run.last}{after}"
  }
}

pub fn Skips.is_written(self) -> Bool { @written_count == @runs.size }

// Adds the next lines to `part`, until it's full or there are no more.
//
// A required moment is only among the skips if its lead-up was skipped before it was published, or
// if a viewer who resumed left it or its lead-up out of their history.
pub fn Skips.write(edit self, edit part: Text, timeline: Timeline) {
  while part.size < part_size and not @is_written() {
    run = @runs[@written_count]
    index = max(@next_index, Int(run.first))
    if index == run.first {
      from_ms = timeline.start_ms(run.first)
      part.add("SKIPPED {run.first} {run.last} {from_ms} {timeline.start_ms(run.last + 1)}\n")
    }

    if timeline.segments[index].is_required() { part.add("MISSED {index}\n") }
    @next_index = index + 1
    if index == run.last { @written_count += 1 }
  }
}

// This leaves out the segment's importance and score, which would give away what's coming.
fn for_segment(timeline: Timeline, index: Size) -> Text {
  found = timeline.segments[index]
  timing = "{timeline.start_ms(index)} {found.duration_ms}"
  "SEGMENT {index} {timing} {found.size} {codec.hex(found.sha256)}\n"
}

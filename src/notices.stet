// The lines that a viewer is sent.
import codec
import ./catch_up { CatchUp, Turn }
import ./player { ScoreUpdate }
import ./runs { Run }
import ./segment { Timeline }

// Everything in a turn that comes before the footage. `viewer` has just taken it.
pub fn for_turn(viewer: CatchUp, timeline: Timeline, turn: Turn) -> Text {
  var lines = ""
  if turn.join_ms is some(join_ms) {
    lines.add(if join_ms > viewer.deadline_ms { "LATE {join_ms}\n" } else { "JOIN {join_ms}\n" })
  }

  if turn.plan is some(coming) { lines.add("PLAN {coming.map(format_run).join(",")}\n") }
  for run in turn.skipped { lines.add(for_skipped(timeline, run)) }
  if turn.live_from is some(index) { lines.add("LIVE {index}\n") }
  if turn.play is some(index) { lines.add(for_segment(timeline, index)) }
  lines
}

pub fn for_score(update: ScoreUpdate) -> Text {
  "SCORE {update.index} {update.score.home}-{update.score.away}\n"
}

fn format_run(run: Run) -> Text {
  if run.first == run.last { "{run.first}" } else { "{run.first}-{run.last}" }
}

// A required moment is only among them if its lead-up was skipped before it was published, or if a
// viewer who resumed left it or its lead-up out of their history.
fn for_skipped(timeline: Timeline, run: Run) -> Text {
  from_ms = timeline.start_ms(run.first)
  var lines = "SKIPPED {run.first} {run.last} {from_ms} {timeline.start_ms(run.last + 1)}\n"
  for index in run.first..=run.last {
    if timeline.segments[index].is_required() { lines.add("MISSED {index}\n") }
  }

  lines
}

// This leaves out the segment's importance and score, which would give away what's coming.
fn for_segment(timeline: Timeline, index: Size) -> Text {
  found = timeline.segments[index]
  timing = "{timeline.start_ms(index)} {found.duration_ms}"
  "SEGMENT {index} {timing} {found.size} {codec.hex(found.sha256)}\n"
}

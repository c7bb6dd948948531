import ./samples { clip, draw, goal, selection_of, timeline_of }
import ./segment { DurationMs, Segment }

// A viewer, along with the match that they're watching.
data Viewer { catch_up: CatchUp, timeline: Timeline }

fn joining(segments: [Segment], deadline_ms: Int) -> Viewer {
  Viewer { catch_up: CatchUp.new(deadline_ms), timeline: timeline_of(segments) }
}

fn Viewer.add_segment(edit self, published: Segment) { @timeline.push(published) }
fn Viewer.has_turn(self) -> Bool { @catch_up.has_turn(@timeline.segments.size) }

// Takes a turn for a player that would begin the next segment at `start_ms`.
fn Viewer.turn_at(edit self, start_ms: Int, slowdown: player.Slowdown = 100) -> Turn {
  @catch_up.take_turn(@timeline, Pace { start_ms, slowdown }, is_growing: true)
}

fn run(first: u16, last: u16) -> Run { Run { first, last } }

test "a viewer sees the goal and its lead-up, and then joins with a list of the rest" {
  var viewer = joining([clip(1), clip(1), clip(1), goal([1]), clip(1), clip(1), clip(1)], 20_000)
  expect viewer.turn_at(0) == Turn { join_ms: 20_000, plan: [run(1, 1), run(3, 3)], play: 1 }
  expect viewer.turn_at(10_000) == Turn { play: 3 }
  expect viewer.turn_at(20_000)
    == Turn { skipped: [run(0, 0), run(2, 2), run(4, 5)], live_from: 6, play: 6 }
  expect not viewer.has_turn()

  viewer.add_segment(clip(0))
  expect viewer.turn_at(30_000) == Turn { play: 7 }
}

test "a viewer who comes before the first segment is live at once" {
  var viewer = joining([], 5_000)
  expect viewer.turn_at(0) == Turn { join_ms: 5_000, live_from: 0 }
  expect not viewer.has_turn()
}

test "a viewer is told the later time when the required moments don't fit" {
  var viewer = joining([clip(8), clip(0), goal([1]), clip(9), clip(1)], 5_000)
  expect viewer.turn_at(0) == Turn { join_ms: 30_000, plan: [run(1, 3)], play: 1 }
  expect viewer.turn_at(10_000) == Turn { play: 2 }

  // A stall of three seconds makes it later still.
  expect viewer.turn_at(23_000) == Turn { join_ms: 33_000, play: 3 }
  expect viewer.turn_at(33_000).live_from == 4
}

test "a new goal takes the place of highlights" {
  var viewer = joining([clip(5), clip(4), clip(3), clip(0), clip(0), clip(0), clip(0)], 40_000)
  expect viewer.turn_at(0).plan == [run(0, 2)]

  viewer.add_segment(goal([5, 6]))
  viewer.add_segment(clip(0))
  expect viewer.turn_at(10_000) == Turn { plan: [run(5, 7)], play: 5 }
}

test "highlights leave time for a goal that has only just been published" {
  var viewer = joining([clip(5), clip(5), clip(5), goal()], 25_000)
  expect viewer.turn_at(0) == Turn { join_ms: 25_000, plan: [run(0, 0)], play: 0 }

  // Once the match has moved on, the goal has to be played before the viewer can join.
  viewer.add_segment(clip(0))
  expect viewer.turn_at(10_000) == Turn { plan: [run(3, 3)], play: 3 }
  expect viewer.turn_at(20_000).live_from == 4
}

test "a stall costs the least important highlight, and the viewer is still on time" {
  var viewer = joining([clip(5), clip(2), clip(4), clip(0), clip(0), clip(0), clip(0)], 35_000)
  expect viewer.turn_at(0).plan == [run(0, 2)]
  expect viewer.turn_at(20_000) == Turn { plan: [run(2, 2)], play: 2 }
}

test "a slow connection makes the same footage take longer" {
  var viewer = joining([clip(8), goal(), goal(), clip(1)], 35_000)
  turn = viewer.turn_at(0, slowdown: 200)
  expect turn == Turn { join_ms: 40_000, plan: [run(1, 2)], play: 1 }
}

test "a viewer stays in a passage of play for as long as the newest segment needs it" {
  var viewer = joining([clip(0), clip(0), clip(0, [1])], 0)
  expect viewer.turn_at(0) == Turn { join_ms: 10_000, plan: [run(1, 1)], play: 1 }
  viewer.add_segment(goal([2]))
  expect viewer.turn_at(10_000) == Turn { join_ms: 20_000, plan: [run(2, 2)], play: 2 }
  viewer.add_segment(clip(0))
  expect viewer.turn_at(20_000).play == 3
}

test "a live segment whose lead-up was skipped is skipped too, and listed" {
  var viewer = joining([clip(1), clip(1)], 0)
  expect viewer.turn_at(0).skipped == [run(0, 0)]
  viewer.add_segment(goal([0]))
  expect viewer.turn_at(10_000) == Turn { skipped: [run(2, 2)] }
  viewer.add_segment(clip(1, [1]))
  expect viewer.turn_at(20_000) == Turn { play: 3 }
  expect draw(viewer.catch_up.shown) == ".x.x"
}

// A viewer who joined live on segment 0, and for whom these have been published since.
fn fallen_behind(segments: [Segment], deadline_ms: Int) -> Viewer {
  var viewer = joining([clip(1)], deadline_ms)
  expect viewer.turn_at(0).live_from == 0
  for segment in segments { viewer.add_segment(segment) }
  viewer
}

test "a live viewer who is a segment and ten seconds behind skips nothing" {
  var viewer = fallen_behind([clip(0), clip(0), clip(0)], 0)
  expect viewer.turn_at(30_000) == Turn { play: 1 }
  expect viewer.turn_at(40_000) == Turn { play: 2 }
}

test "the newest segment counts as the longest, to the millisecond" {
  (newest_ms, play) = each((20_000, 1), (19_999, 4))
  newest = Segment { ..clip(0), duration_ms: newest_ms }
  var viewer = fallen_behind([clip(0), clip(0), clip(0), newest], 0)
  expect viewer.turn_at(60_000).play == play
}

test "a live viewer who is further behind sees the required moments, and joins again" {
  var viewer = fallen_behind([clip(8), goal(), clip(0), clip(1)], 0)
  expect viewer.turn_at(40_000) == Turn { join_ms: 50_000, plan: [run(2, 2)], play: 2 }
  expect viewer.turn_at(50_000) == Turn { skipped: [run(1, 1), run(3, 3)], live_from: 4, play: 4 }
}

test "a viewer who joined early and fell behind still has the time that they asked for" {
  var viewer = fallen_behind([clip(8), goal(), clip(0), clip(1)], 600_000)
  expect viewer.turn_at(40_000) == Turn { join_ms: 600_000, plan: [run(1, 2)], play: 1 }
}

// A viewer who resumes with the history that's drawn, and the turn that makes them live at once.
fn resuming(segments: [Segment], drawing: Str, deadline_ms: Int) -> (Viewer, Turn?) {
  timeline = timeline_of(segments)
  (catch_up, turn) = CatchUp.resume(deadline_ms, timeline, selection_of(drawing))
  (Viewer { catch_up, timeline }, turn)
}

test "a viewer who resumes within the allowance is live at once, whatever their deadline" {
  deadline_ms = each(0, 600_000)
  (resumed, turn) = resuming([clip(0), clip(0), goal([0]), clip(0), clip(0)], ".x", deadline_ms)
  expect turn == Turn { join_ms: deadline_ms, skipped: [run(0, 0)], live_from: 2 }

  var viewer = resumed
  expect viewer.turn_at(0) == Turn { skipped: [run(2, 2)], play: 3 }
  expect viewer.turn_at(10_000) == Turn { play: 4 }
}

test "a viewer who resumes a millisecond further behind catches up, with what they saw as lead-up" {
  blink = Segment { ..clip(0), duration_ms: 1 }
  (resumed, turn) = resuming([clip(0), clip(0), blink, goal([1]), clip(0), clip(0)], ".x", 0)
  expect turn is none

  var viewer = resumed
  expect viewer.turn_at(0) == Turn { join_ms: 10_000, plan: [run(3, 3)], play: 3 }
  expect viewer.turn_at(10_000)
    == Turn { skipped: [run(0, 0), run(2, 2), run(4, 4)], live_from: 5, play: 5 }
}

type StretchSize = Int where 1 <= it <= 30

// A run of segments of one length.
data Stretch { duration_ms: DurationMs, count: StretchSize }

test "a viewer who is there from the start and never stalls sees everything, at any lengths" (
  stretches: [Stretch],
) {
  var segments = List<Segment>()
  for stretch in stretches {
    segments.grow_by(stretch.count, Segment { ..clip(0), duration_ms: stretch.duration_ms })
  }

  // Each segment is published as it ends, and sent once the one before it begins to play.
  whole = timeline_of(segments)
  var viewer = joining([], 0), count = 0, began_ms = 0, ends_ms = 0
  expect viewer.turn_at(0).live_from == 0
  for index, playing in segments {
    now_ms = max(began_ms, whole.start_ms(index + 1))
    while count < segments.size and whole.start_ms(count + 1) <= now_ms {
      viewer.add_segment(segments[count])
      count += 1
    }

    began_ms = max(ends_ms, now_ms)
    ends_ms = began_ms + playing.duration_ms
    expect viewer.turn_at(began_ms) == Turn { play: index }
  }
}

// Whether a viewer who never stalls is told that they'll be late. The segments after the first
// `recorded` are published as they happen.
fn is_told_late(segments: [Segment], recorded: Size, deadline_ms: Int) -> Bool {
  var viewer = joining(segments[..recorded], deadline_ms), count = recorded
  var now_ms = 0, start_ms = 0, published_ms = 0
  while not viewer.catch_up.is_live {
    while count < segments.size and published_ms + segments[count].duration_ms <= now_ms {
      viewer.add_segment(segments[count])
      published_ms += segments[count].duration_ms
      count += 1
    }

    turn = viewer.turn_at(start_ms)
    if (turn.join_ms else 0) > deadline_ms { return true }
    now_ms = start_ms
    if turn.play is some(index) { start_ms += segments[index].duration_ms }
  }

  false
}

test "if nothing more happens in a match, highlights make nobody late" (
  sketches: [samples.Sketch],
  dead_seconds: samples.Seconds,
) {
  dead_time = List.filled(120, Segment { ..clip(0), duration_ms: dead_seconds * 1_000 })
  segments = List.filled_by(sketches.size, index => sketches[index].segment_at(index)) + dead_time
  bare =
    segments.map(tags => Segment { ..tags, importance: if tags.importance == 9 { 9 } else { 0 } })
  for seconds in 0..120 by 3 {
    expect is_told_late(bare, sketches.size, seconds * 1_000)
      or not is_told_late(segments, sketches.size, seconds * 1_000)
  }
}

type PassageSeconds = List<samples.Seconds> where 2 <= it.size <= 6

test "a passage of play like an earlier one makes nobody late" (passage: PassageSeconds) {
  // Each passage is followed by a minute of highlights that need nothing.
  var segments = List<Segment>()
  for _ in 0..5 {
    for at, seconds in passage {
      follows_on = clip(0, if at == 0 { [] } else { [segments.size - 1] })
      segments.push(Segment { ..follows_on, duration_ms: seconds * 1_000 })
    }

    segments.grow_by(30, Segment { ..clip(1), duration_ms: 2_000 })
  }

  for seconds in 60..150 by 3 {
    expect not is_told_late(segments, 3 * (passage.size + 30), seconds * 1_000)
  }
}

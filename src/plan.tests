import ./samples { clip, draw, goal, timeline_of }

// Plans for a match that has ended, so that all of the time goes to these segments.
fn plan_for(segments: [Segment], left_ms: Int, shown: [Bool] = []) -> Text {
  draw(make(timeline_of(segments), shown, left_ms, is_growing: false).selection)
}

test "the most important segments go first, and the earlier of two equals" {
  segments = [clip(2), clip(7), clip(2), clip(5), clip(0), clip(1)]
  expect plan_for(segments, 9_999) == ".....x"
  expect plan_for(segments, 10_000) == ".x...x"
  expect plan_for(segments, 20_000) == ".x.x.x"
  expect plan_for(segments, 30_000) == "xx.x.x"
  expect plan_for(segments, 600_000) == "xxxx.x"
}

test "a highlight whose lead-up doesn't fit gives way to one that does" {
  segments = [clip(0), clip(0, [0]), clip(8, [1]), clip(3, [0]), clip(1)]
  expect plan_for(segments, 20_000) == "x..xx"
  expect plan_for(segments, 30_000) == "xxx.x"
}

test "a shared lead-up is paid for once" {
  expect plan_for([clip(0), goal([0]), clip(5, [0]), clip(1)], 30_000) == "xxxx"
}

test "a highlight whose lead-up was skipped is left out" {
  segments = [clip(1), clip(1), clip(8, [0]), clip(2, [1]), clip(1)]
  expect plan_for(segments, 600_000, [false, true]) == ".x.xx"
}

test "required moments stay in a plan that they overrun" {
  timeline = timeline_of([clip(0), clip(8), goal([0]), clip(1)])
  plan = make(timeline, [], each(-5, 0, 19_999), is_growing: true)
  expect draw(plan.selection) == "x.xx" and plan.play_ms == 20_000
}

test "forty minutes late with ten to spare, two are kept for what hasn't happened yet" {
  timeline = timeline_of(List.filled(241, clip(1)))
  expect make(timeline, [], 600_000, is_growing: true).play_ms == 480_000
  expect make(timeline, [], 600_000, is_growing: false).play_ms == 600_000
}

test "the longest passage of play is kept in hand, up to a minute" {
  (follow_ons, margin_ms) = each((0, 0), (3, 30_000), (20, 60_000))
  timeline =
    timeline_of(List.filled_by(30, i => clip(1, if 1 <= i <= follow_ons { [i - 1] } else { [] })))
  expect make(timeline, [], margin_ms + 9_999, is_growing: true).play_ms == 0
  expect make(timeline, [], margin_ms + 10_000, is_growing: true).play_ms == 10_000
}

test "what's kept for a passage of play is the lead-up of its last segment" {
  build_up = Segment { ..clip(0), duration_ms: 20_000 }
  shot = Segment { ..clip(0, [0]), duration_ms: 2_000 }
  timeline = timeline_of([build_up, shot, clip(1), clip(0)])
  expect make(timeline, [], 29_999, is_growing: true).play_ms == 0
  expect make(timeline, [], 30_000, is_growing: true).play_ms == 10_000
}

test "no time is kept for the newest goal if the match has ended, or it can't be played" {
  segments = [clip(0), clip(1), clip(1), goal([0])]
  expect plan_for(segments, 30_000) == "xxxx"
  expect draw(make(timeline_of(segments), [false], 10_000, is_growing: true).selection) == ".x.."
}

test "a plan is quick when half of the longest match needs the other half" {
  half = segment.max_segments / 2
  var segments = List.filled_by(half, index => clip(0, if index == 0 { [] } else { [index - 1] }))
  segments.grow_by(half - 2, clip(5, [half - 1]))
  segments.grow_by(2, clip(1))

  plan = make(timeline_of(segments), [], (half - 1) * 10_000, is_growing: false)
  expect draw(plan.selection) == ".".repeat(2 * half - 2) + "xx"
}

test "the check refuses a dropped essential, a changed past and a missing lead-up" {
  timeline = timeline_of([clip(1), clip(1), clip(1, [1]), clip(1)])
  before = [false, false, false, true]
  expect only_adds_playable(timeline, before, [false, true, true, true], 1)
  expect not only_adds_playable(timeline, before, [false, true, true, false], 1)
  expect not only_adds_playable(timeline, before, [true, false, false, true], 1)
  expect not only_adds_playable(timeline, before, [false, false, true, true], 1)
}

// A slow, plain version of the search, which tries each highlight on a copy of the selection.
fn plain_selection(segments: [Segment], left_ms: Int) -> List<Bool> {
  var chosen = Set<Int>()
  for index, segment in segments {
    if segment.importance == 9 or segment.score is not none or index == segments.size - 1 {
      add_with_lead_up(edit chosen, segments, index)
    }
  }

  for index in List.filled_by(segments.size, i => i).sorted_by(i => -segments[i].importance) {
    var tried = copy chosen
    add_with_lead_up(edit tried, segments, index)
    total_ms =
      tried.keys().filter(i => i < segments.size - 1).sum(i => Int(segments[i].duration_ms))
    if segments[index].importance > 0 and total_ms <= left_ms { chosen = tried }
  }

  List.filled_by(segments.size, index => chosen.has(index))
}

fn add_with_lead_up(edit chosen: Set<Int>, segments: [Segment], index: Int) {
  if chosen.add(index) {
    for need in segments[index].needs { add_with_lead_up(edit chosen, segments, need) }
  }
}

test "the search agrees with a plain version" (sketches: [samples.Sketch], left_seconds: u8) {
  segments = List.filled_by(sketches.size, index => sketches[index].segment_at(index))
  left_ms = Int(left_seconds) * 1_000
  expect plan_for(segments, left_ms) == draw(plain_selection(segments, left_ms))
}

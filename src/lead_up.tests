import ./samples { clip, draw, goal, timeline_of }

// A foul, some play, the penalty being given, the goal, and more play.
fn penalty() -> Timeline {
  timeline_of([clip(1), clip(8), clip(1, [0]), goal([2]), clip(1), clip(1)])
}

test "a goal brings its lead-up, and the lead-up of that" {
  expect draw(essentials(penalty(), [])) == "x.xx.x"
  expect draw(essentials(penalty(), [true, false, true, true])) == "x.xx.x"
}

test "once the foul is skipped, nothing that depends on it can be played" {
  expect draw(playable(penalty(), [false, true])) == ".x..xx"
  expect draw(essentials(penalty(), [false, true])) == ".x...x"
}

test "a goal that can't be played doesn't make the rest of its lead-up essential" {
  timeline = timeline_of([clip(1), clip(1), goal([0, 1]), clip(1)])
  expect draw(essentials(timeline, [false])) == "...x"
}

test "the top importance is required, and so is the lead-up of the newest segment" {
  expect draw(essentials(timeline_of([clip(9), clip(8), clip(0), clip(0, [2])]), [])) == "x.xx"
}

expect essentials(timeline_of([]), []).is_empty()

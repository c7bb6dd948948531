import ./samples { clip, goal, selection_of, timeline_of }

fn history_of(drawing: Str, sha256: [u8; 32] = [0; 32]) -> History {
  History { watched: selection_of(drawing), sha256 }
}

fn two_goals() -> Timeline { timeline_of([clip(0), goal([0]), goal(), clip(0)]) }

test "a history has to end on a segment of this match, and then to have its lead-ups" {
  history_of(each("x", "xx", "..x", "xxxx")).check(two_goals())
  expect history_of(each("xx..x", ".x..x")).check(two_goals()) fails :conflict
  expect history_of(each("xx", ".x"), [1; 32]).check(two_goals()) fails :conflict
  expect history_of(each(".x", ".xxx")).check(two_goals()) fails :needs
}

test "the latest score is the last that was watched, and not one that was skipped or is to come" {
  (drawing, index) = each(("xxxx", some(2)), ("xx.x", some(1)), ("xx", some(1)), ("x..x", none))
  expect history_of(drawing).latest_score(two_goals())?.index == index
}

import ./samples { clip, goal }

// Downloads a segment of ten seconds between two times.
fn Player.fetch(edit self, index: Size, segment: Segment, from_ms: Int, to_ms: Int) {
  @begin_download(index, segment, from_ms)
  expect @finish_download(index, to_ms)
}

test "a player gets each segment when the one before begins to play" {
  var player = Player.new()
  player.begin_download(0, clip(1), 0)
  expect not player.wants_segment(50)
  expect not player.finish_download(1, 100)
  expect player.finish_download(0, 100)
  expect not player.finish_download(0, 100)
  expect player.wants_segment(100)

  player.fetch(1, clip(1), 100, 200)
  expect not player.wants_segment(10_099) and player.wants_segment(10_100)
  expect player.next_change_ms(200) == 10_100 and player.next_change_ms(10_100) == 20_100
  expect player.next_change_ms(20_100) is none
  expect not player.has_played_everything(20_099) and player.has_played_everything(20_100)
}

test "a score waits until its footage has arrived, had its turn and played through" {
  var player = Player.new()
  player.fetch(0, clip(1), 0, 0)
  player.begin_download(1, goal(), 0)
  expect player.take_scores(60_000).is_empty()

  (arrived_ms, due_ms) = each((500, 20_000), (90_000, 100_000))
  expect player.finish_download(1, arrived_ms)
  expect player.take_scores(due_ms - 1).is_empty()
  expect player.take_scores(due_ms).map(update => update.index) == [1]
  expect player.take_scores(due_ms).is_empty()
}

test "one stall delays playback, and three slow downloads make a slow connection" {
  var player = Player.new()
  player.fetch(0, clip(1), 0, 40_000)
  expect player.pace(40_000) == Pace { start_ms: 50_000, slowdown: 100 }

  player.fetch(1, clip(1), 40_000, 60_000)
  player.fetch(2, clip(1), 60_000, 90_000)
  expect player.pace(90_000) == Pace { start_ms: 110_000, slowdown: 200 }

  player.fetch(3, clip(1), 90_000, 90_100)
  expect player.pace(100_000) == Pace { start_ms: 110_000, slowdown: 100 }
}

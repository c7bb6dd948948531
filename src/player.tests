import ./samples { clip, goal }

// Downloads a segment of ten seconds between two times.
fn Player.fetch(edit self, index: Size, segment: Segment, from_ms: Int, to_ms: Int) {
  @begin_download(index, segment, from_ms)
  expect @finish_download(index, to_ms)
}

test "a player gets each segment when the one before begins to play" {
  var player = Player.new()
  player.begin_download(0, clip(1), 0)
  expect not player.wants_segment(50)
  expect not player.finish_download(1, 100)
  expect player.finish_download(0, 100)
  expect not player.finish_download(0, 100)
  expect player.wants_segment(100)

  player.fetch(1, clip(1), 100, 200)
  expect not player.wants_segment(10_099) and player.wants_segment(10_100)
  expect player.next_change_ms(200) == 10_100 and player.next_change_ms(10_100) == 20_100
  expect player.next_change_ms(20_100) is none
  expect not player.has_played_everything(20_099) and player.has_played_everything(20_100)
}

test "a score waits until its footage has arrived, had its turn and played through" {
  var player = Player.new()
  player.fetch(0, clip(1), 0, 0)
  player.begin_download(1, goal(), 0)
  expect player.take_scores(60_000).is_empty()

  (arrived_ms, due_ms) = each((500, 20_000), (90_000, 100_000))
  expect player.finish_download(1, arrived_ms)
  expect player.take_scores(due_ms - 1).is_empty()
  expect player.take_scores(due_ms).map(update => update.index) == [1]
  expect player.take_scores(due_ms).is_empty()
}

test "one stall delays playback, and three slow downloads make a slow connection" {
  var player = Player.new()
  player.fetch(0, clip(1), 0, 40_000)
  expect player.pace(40_000) == Pace { start_ms: 50_000, slowdown: 100 }

  player.fetch(1, clip(1), 40_000, 60_000)
  player.fetch(2, clip(1), 60_000, 90_000)
  expect player.pace(90_000) == Pace { start_ms: 110_000, slowdown: 200 }

  player.fetch(3, clip(1), 90_000, 90_100)
  expect player.pace(100_000) == Pace { start_ms: 110_000, slowdown: 100 }
}

test "a pause puts off the next segment, the score and the end by just as long as it lasts" {
  var player = Player.new()
  player.fetch(0, goal(), 0, 0)
  player.fetch(1, clip(1), 0, 0)
  player.play(1_000)
  player.pause(4_000, 4_000)
  player.pause(30_000, 30_000)
  expect not player.wants_segment(50_000) and not player.has_played_everything(50_000)
  expect player.take_scores(50_000).is_empty() and player.next_change_ms(5_000) is none

  player.play(54_000)
  player.play(55_000)
  expect player.next_change_ms(55_000) == 60_000
  expect not player.wants_segment(59_999) and player.wants_segment(60_000)
  expect player.take_scores(59_999).is_empty() and player.take_scores(60_000).size == 1
  expect player.pace(60_000) == Pace { start_ms: 70_000, slowdown: 100 }
  expect not player.has_played_everything(69_999) and player.has_played_everything(70_000)
}

test "a segment that arrives in a pause begins after it, and its download is timed as ever" {
  (download_ms, slowdown) = each((100, 100), (20_000, 200))
  var player = Player.new()
  for index in 0..3 {
    began_ms = index * 100_000
    player.begin_download(index, clip(1), began_ms)
    player.pause(began_ms + 50, began_ms + 50)
    expect player.finish_download(index, began_ms + download_ms)
    player.play(began_ms + 80_000)
  }

  expect player.next_change_ms(280_000) == 290_000
  expect player.pace(280_000).slowdown == slowdown
}

test "a pause can't be ended once it has lasted an hour" {
  (lasted_ms, is_over) = each((3_599_999, true), (3_600_000, false))
  var player = Player.new()
  player.pause(500, 500)
  player.pause(600, 600)
  expect player.pause_limit_ms() == 3_600_500
  player.play(500 + lasted_ms)
  expect player.wants_segment(500 + lasted_ms) == is_over
}

test "a pause that's heard late holds a score back from when it began, and still has its hour" {
  var player = Player.new()
  player.fetch(0, goal(), 0, 0)
  player.pause(9_000, 12_000)
  expect player.take_scores(12_000).is_empty() and player.pause_limit_ms() == 3_612_000
  player.play(13_000)
  expect player.take_scores(13_999).is_empty() and player.take_scores(14_000).size == 1
}

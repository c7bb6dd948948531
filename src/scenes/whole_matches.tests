// Scenes of whole matches with several fans, each of whom audience.tests judges.
import tasks
import server/scenarios { wait }
import /src/segment { Segment }
import /src/samples { clip, goal, tags_of, upload }
import ./audience { Publication }
import ./recording { Break, Drop, Ticket }
import ./stage { open_match, send, with_server }

with scenarios

// Publishes the first `recorded` segments at once, and the rest as they happen. Meanwhile a fan
// watches for each ticket. Every connection is judged, and each fan is returned as their last left
// them.
fn play_match(segments: [Segment], recorded: Size, tickets: [Ticket]) -> List<audience.Fan> {
  tags = segments.map(tags_of)
  open_match(tags[..recorded].map(text => text[..]))
  (publications, recordings) = tasks.all(
    () => publish_the_rest(segments, recorded),
    () => tasks.map(tickets, ticket => recording.watch(ticket)),
  )
  recordings.map(connections => {
    var judged = connections.map(each_one => audience.judge(each_one, segments, publications))
    judged.pop() else panic("a fan connects at least once")
  })
}

// Publishes the segments after the first `recorded`, each as it ends, and then ends the match.
fn publish_the_rest(segments: [Segment], recorded: Size) -> List<Publication> {
  var due = Clock.monotonic()
  var publications = List.filled(recorded, Publication { sent: due, confirmed: due })
  for index in recorded..segments.size {
    due += Duration.from_ms(segments[index].duration_ms)
    wait(due - Clock.monotonic())
    sent = Clock.monotonic()
    expect send("camera", upload(index, tags_of(segments[index]))) == "OK\n"

    // `send` returns 100 ms after the reply.
    publications.push(Publication { sent, confirmed: Clock.monotonic() - 100ms })
  }

  expect send("camera", "END final\n") == "OK\n"
  publications
}

test "three fans open a match forty minutes late, and want to be live in ten" {
  set_time_limit(120s)
  var segments = List.filled_by(320, index => clip(index * 7 % 5))
  goals = [30, 140, 228, 275]  // The last is scored while they are catching up.
  for index in goals {
    segments[index - 2] = clip(0, [index - 5])
    segments[index] = goal([index - 2])
  }

  with_server(() => {
    stalling = Ticket { deadline_ms: 600_000, delays: [1s, 1s, 2m, 1s, 45s] }
    slow = Ticket { deadline_ms: 600_000, delays: List.filled(24, 15s) }
    fans = play_match(segments, 240, [Ticket { deadline_ms: 600_000 }, stalling, slow])
    for fan in fans {
      expect fan.joined_ms is some(joined_ms) and 540_000 <= joined_ms <= 600_000
      expect not fan.was_told_late
      expect fan.scores == goals
    }
  })
}

test "a fan is on time wherever their deadline falls in a passage of play" {
  set_time_limit(120s)
  segments =
    List.filled_by(96, index => clip(index * 7 % 5, if index % 4 == 0 { [] } else { [index - 1] }))
  tickets = List.filled_by(8, i => Ticket { deadline_ms: 200_000 + i * 5_000 })
  with_server(() => {
    for i, fan in play_match(segments, 60, tickets) {
      expect not fan.was_told_late
      expect fan.joined_ms is some(joined_ms) and 0 <= tickets[i].deadline_ms - joined_ms <= 90_000
    }
  })
}

test "a fan is only late for required moments, a stall or a slow connection" {
  set_time_limit(120s)

  // With a goal every minute, highlights take time that the first fan turns out to need.
  (importance, is_first_late) = each((0, false), (1, true))
  segments =
    List.filled_by(60, index => if index % 6 == 2 { goal([index - 1]) } else { clip(importance) })
  tickets = [
    Ticket { deadline_ms: 200_000 },
    Ticket { deadline_ms: 30_000 },
    Ticket { deadline_ms: 200_000, delays: [0s, 3m] },
    Ticket { deadline_ms: 200_000, delays: List.filled(12, 25s) },
  ]
  with_server(() => {
    fans = play_match(segments, 24, tickets)
    expect fans.map(fan => fan.was_told_late) == [is_first_late, true, true, true]
    expect fans.all(fan => fan.scores.size == 10)
  })
}

test "a live fan sees everything, unless a stall leaves them far behind" {
  set_time_limit(120s)
  segments = List.filled_by(20, index => if index == 6 { goal([4]) } else { clip(0) })
  tickets = [0s, 25s, 70s].map(stall => Ticket { deadline_ms: 0, delays: [0s, 0s, stall] })
  with_server(() => {
    fans = play_match(segments, 0, tickets)
    expect fans.map(fan => fan.has_fallen_behind) == [false, false, true]
    expect fans.map(fan => fan.skipped) == [[], [], [3, 5, 7, 8, 9, 10]]
  })
}

test "a live fan on a good connection misses nothing after a long segment" {
  set_time_limit(120s)
  segments = List.filled_by(21, index => {
    tags = if index == 18 { goal([2]) } else { clip(0) }
    Segment { ..tags, duration_ms: if index == 0 { 15_000 } else { 1_000 } }
  })

  with_server(() => {
    expect play_match(segments, 1, [Ticket { deadline_ms: 0 }]) is [fan]
      and fan.skipped.is_empty()
      and fan.played.size == 21
      and fan.scores == [18]
      and not fan.has_fallen_behind
  })
}

test "the rules hold when the shortest segments are mixed with the longest" {
  set_time_limit(120s)
  durations_ms = [60_000, 1, 1, 1, 2_000, 1, 9_999]
  segments = List.filled_by(35, index => {
    tags = if index % 5 == 4 { goal([index - 1]) } else { clip(index % 10) }
    Segment { ..tags, duration_ms: durations_ms[index % 7] }
  })

  tickets = [0, 100_000, 4_294_967_295].map(deadline_ms => Ticket { deadline_ms })
  with_server(() => {
    expect play_match(segments, 21, tickets).all(fan => fan.scores.size == 7)
  })
}

test "a live fan who keeps dropping sees everything, unless they stay away for too long" {
  set_time_limit(120s)
  segments = List.filled_by(30, index => {
    Segment { ..if index % 6 == 5 { goal([index - 2]) } else { clip(0) }, duration_ms: 2_000 }
  })

  tickets = [3s, 30s].map(away => {
    drops = [
      Drop { line_count: 14, away: 1s },
      Drop { line_count: 1, away: 0s },
      Drop { line_count: 12, away },
    ]
    Ticket { deadline_ms: 0, drops }
  })

  with_server(() => {
    fans = play_match(segments, 0, tickets)
    expect fans.map(fan => fan.skipped.is_empty()) == [true, false]
    expect fans.all(fan => fan.watched_count > 3 and fan.missed.is_empty())
  })
}

// ## Drawn matches

// A match of which some is `recorded` when the fans come, with their deadline and one's stalls.
data DrawnMatch {
  recorded: List<samples.Sketch>,
  coming: List<samples.Sketch>,
  deadline_seconds: u8,
  stalls: List<u8>,
}

fn DrawnMatch.deadline_ms(self) -> Int { Int(@deadline_seconds) * 1_000 }
fn DrawnMatch.delays(self) -> List<Duration> { @stalls.map(quarters => 250ms * Int(quarters)) }

fn DrawnMatch.play(self, tickets: [Ticket]) {
  sketches = @recorded + @coming
  segments = List.filled_by(sketches.size, index => sketches[index].segment_at(index))
  with_server(() => {
    // Only a goal that hadn't been published yet can lose its lead-up.
    for fan in play_match(segments, @recorded.size, tickets) {
      expect fan.missed.all(index => index >= @recorded.size)
    }
  })
}

test "whatever the match and the stalls, fans who watch together get what the rules promise" (
  drawn: DrawnMatch,
  cut: u8,
) {
  set_time_limit(120s)
  (deadline_ms, delays) = (drawn.deadline_ms(), drawn.delays())
  drawn.play([Ticket { deadline_ms }, Ticket { deadline_ms, delays, early_bytes: cut % 7 }])
}

test "whatever the match and the drops, fans who resume together get what the rules promise" (
  drawn: DrawnMatch,
  drawn_drops: [(u8, u8)],
) {
  set_time_limit(120s)
  (deadline_ms, delays) = (drawn.deadline_ms(), drawn.delays())
  drops = drawn_drops.map(((lines, quarters)) => Drop {
    line_count: 1 + lines % 32,
    away: 250ms * Int(quarters),
  })

  // A fan needs about a dozen lines to finish a segment, so these two resume again and again.
  often = [0s, 25s].map(away => Ticket {
    deadline_ms,
    drops: List.filled(4, Drop { line_count: 12, away }),
  })

  drawn.play(often + [Ticket { deadline_ms, delays, drops }])
}

test "whatever the match and the pauses, fans who pause together get what the rules promise" (
  drawn: DrawnMatch,
  drawn_breaks: [(u8, u8)],
) {
  set_time_limit(120s)
  (deadline_ms, delays) = (drawn.deadline_ms(), drawn.delays())
  breaks = drawn_breaks.map(((playing, paused)) => Break {
    playing: 50ms * (1 + Int(playing)),
    paused: 250ms * (1 + Int(paused)),
  })

  often = List.filled(8, Break { playing: 3s, paused: 7s })
  drawn.play([
    Ticket { deadline_ms },
    Ticket { deadline_ms, breaks: often },
    Ticket { deadline_ms, breaks, delays },
    Ticket { deadline_ms, breaks, drops: [Drop { line_count: 12, away: 1s }] },
  ])
}

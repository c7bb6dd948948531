// The server's picture of a viewer's video player, which sets the pace and holds back scores.
//
// A player plays each segment once it has all of it and the one before has ended. It downloads the
// next segment meanwhile. Times are in milliseconds since the viewer began to watch. Playing goes
// by *screen time*, which leaves out their pauses. Downloads and deadlines go by the clock.
import ./segment { Score, Segment }

const max_pause_ms = 3_600_000

// How long footage takes to get through, as a percentage of its duration.
pub type Slowdown = Int where it >= 100

// What the planner should expect of a player.
pub data Pace {
  start_ms: Int,  // when a segment that is sent now would begin to play
  slowdown: Slowdown,
}

pub data ScoreUpdate { index: Size, score: Score, due_ms: Int }  // due in screen time
data Download { index: Size, segment: Segment, began_ms: Int }
pub data Receipt { index: Size, segment: Segment, began_ms: Int, at_ms: Int, screen_ms: Int }

pub type Player {
  download: Download? = none,
  paused_at_ms: Int? = none,
  past_pauses_ms: Int = 0,  // how long they have been paused, apart from the time since then
  last_start_ms: Int = 0,   // the screen time at which the last segment that arrived begins to play
  last_end_ms: Int = 0,
  download_percents: [Int; 3] = [0; 3],  // the last three downloads' times, against their durations
  updates: List<ScoreUpdate> = [],
  pub readonly receipts: ProofOnly<List<Receipt>> = proof_only([]),
}
  claim @last_start_ms == last_begins_ms(@receipts) and @last_end_ms == played_by_ms(@receipts)
  claim every receipt in @receipts { receipt.began_ms <= receipt.at_ms }
  claim every at in 0..3 {
    @download_percents[at] == download_percent(@receipts, @receipts.size - 3 + at)
  }

  claim every update in @updates { has_watched(@receipts, update, update.due_ms) }

// How much of the time until `now_ms` the viewer hasn't spent paused. The claims of `new`, `pause`
// and `play` say how that moves.
spec fn screen_time(player: Player, now_ms: Int) -> Int {
  pausing_ms = if player.paused_at_ms is some(at_ms) { now_ms - at_ms } else { 0 }
  now_ms - player.past_pauses_ms - pausing_ms
}

// The screen time by which the viewer has seen all of these segments, one at a time, and none
// before it arrived.
pub spec fn played_by_ms(receipts: [Receipt]) -> Int {
  last = receipts.last() else return 0
  max(played_by_ms(receipts[..receipts.size - 1]), last.screen_ms) + last.segment.duration_ms
}

// When the last of them begins to play.
pub spec fn last_begins_ms(receipts: [Receipt]) -> Int {
  last = receipts.last() else return 0
  played_by_ms(receipts) - last.segment.duration_ms
}

// By `screen_ms`, the viewer has seen this score's footage, and all that was queued ahead of it.
pub spec fn has_watched(receipts: [Receipt], update: ScoreUpdate, screen_ms: Int) -> Bool {
  any at, receipt in receipts {
    receipt.index == update.index
      and receipt.segment.score == update.score
      and played_by_ms(receipts[..at + 1]) <= screen_ms
  }
}

// A download that hasn't happened counts as taking no time.
spec fn download_percent(receipts: [Receipt], at: Int) -> Int {
  receipt = receipts.get(at) else return 0
  (receipt.at_ms - receipt.began_ms) * 100 / receipt.segment.duration_ms
}

pub fn Player.new() -> Player {
  claim result.receipts.is_empty() and not result.is_downloading()
  claim not result.is_paused() and every now_ms: Int { screen_time(result, now_ms) == now_ms }

  Player {}
}

pub fn Player.is_downloading(self) -> Bool { @download is not none }

pub fn Player.is_paused(self) -> Bool { @paused_at_ms is not none }

fn Player.screen_ms(self, now_ms: Int) -> Int {
  claim result == screen_time(self, now_ms)

  (@paused_at_ms else now_ms) - @past_pauses_ms
}

// When the pause in progress will have lasted too long.
pub fn Player.pause_limit_ms(self) -> Int? { @paused_at_ms.map(at_ms => at_ms + max_pause_ms) }

// Begins a pause that was heard at `now_ms`, and may have begun as early as `since_ms`.
pub fn Player.pause(edit self, since_ms: Int, now_ms: Int) {
  // The picture stops where it was then. Nothing else changes, and a second PAUSE changes nothing.
  claim every later_ms: Int {
    screen_time(self, later_ms) == screen_time(old self, since_ms)
  }

  claim @paused_at_ms == ((old @paused_at_ms) else now_ms)
  claim identical(self, Player {
    ..old self,
    paused_at_ms: @paused_at_ms,
    past_pauses_ms: @past_pauses_ms,
  })

  if @is_paused() { return }
  @past_pauses_ms += now_ms - since_ms
  @paused_at_ms = now_ms
}

// Ends a pause, unless it has already lasted too long.
pub fn Player.play(edit self, now_ms: Int) {
  // Within the hour, the picture carries on from the same spot, and nothing else changes.
  claim if old @paused_at_ms is some(at_ms) and now_ms - at_ms < 60 * 60 * 1_000 {
    identical(self, Player { ..old self, paused_at_ms: none, past_pauses_ms: @past_pauses_ms })
      and every later_ms: Int {
        screen_time(self, later_ms) == screen_time(old self, now_ms) + later_ms - now_ms
      }
  } else {
    identical(self, old self)
  }

  if @paused_at_ms is some(at_ms) and now_ms - at_ms < max_pause_ms {
    @past_pauses_ms += now_ms - at_ms
    @paused_at_ms = none
  }
}

// A player gets a segment when the one before begins to play. Any sooner would fix the plan further
// ahead than it has to be.
pub fn Player.wants_segment(self, now_ms: Int) -> Bool {
  claim result
    == (not @is_paused()
      and @download is none
      and screen_time(self, now_ms) >= last_begins_ms(@receipts))

  not @is_paused() and not @is_downloading() and @screen_ms(now_ms) >= @last_start_ms
}

pub fn Player.has_played_everything(self, now_ms: Int) -> Bool {
  claim result == (@download is none and screen_time(self, now_ms) >= played_by_ms(@receipts))

  not @is_downloading() and @screen_ms(now_ms) >= @last_end_ms
}

// The next time after `now_ms` at which the player begins or ends a segment.
pub fn Player.next_change_ms(self, now_ms: Int) -> Int? {
  if @is_paused() { return none }
  [@last_start_ms + @past_pauses_ms, @last_end_ms + @past_pauses_ms].first_where(
    at_ms => at_ms > now_ms
  )
}

// This goes by the best of the last three downloads, since a skip can't be taken back, and one
// stall doesn't mean that the connection is slow.
pub fn Player.pace(self, now_ms: Int) -> Pace {
  spec count = @receipts.size
  spec free_ms = now_ms + max(played_by_ms(@receipts) - screen_time(self, now_ms), 0)
  spec best = min(
    download_percent(@receipts, count - 3),
    min(download_percent(@receipts, count - 2), download_percent(@receipts, count - 1)),
  )

  claim result.slowdown == max(best, 100)
  claim if @receipts.last() is some(last) {
    result.start_ms == max(free_ms, now_ms + last.segment.duration_ms * best / 100)
  }

  // A viewer isn't made late by a slowness that their own connection hasn't shown.
  claim if count < 3 { result.start_ms == free_ms and result.slowdown == 100 }
  claim if @receipts.last() is some(last) {
    result.start_ms <= max(free_ms, now_ms + last.at_ms - last.began_ms)
  }

  claim if result.slowdown > 100 {
    every at in count - 3..count {
      @receipts[at].at_ms - @receipts[at].began_ms > @receipts[at].segment.duration_ms
    }
  }

  percent = @download_percents.min() else panic("there are three")
  download_ms = (@last_end_ms - @last_start_ms) * percent / 100
  queued_ms = @last_end_ms - @screen_ms(now_ms)
  Pace { start_ms: now_ms + max(queued_ms, download_ms), slowdown: max(percent, 100) }
}

pub fn Player.begin_download(edit self, index: Size, take segment: Segment, now_ms: Int) {
  require @wants_segment(now_ms)
  claim @download == Download { index, segment, began_ms: now_ms }
  claim identical(self, Player { ..old self, download: @download })

  @download = Download { index, segment, began_ms: now_ms }
}

// Records that the viewer has all of a segment. Returns false if it isn't the one being downloaded.
pub fn Player.finish_download(edit self, index: Size, now_ms: Int) -> Bool {
  require if @download is some(begun) { begun.began_ms <= now_ms }
  claim result == (old @download is some(begun) and begun.index == index)
  claim if not result { identical(self, old self) }
  claim if result and old @download is some(begun) {
    @download is none
      and @receipts
        == old @receipts + [
          Receipt {
            index,
            segment: begun.segment,
            began_ms: begun.began_ms,
            at_ms: now_ms,
            screen_ms: (old self).screen_ms(now_ms),
          },
        ]
  }

  // It neither begins nor ends a pause.
  claim @paused_at_ms == old @paused_at_ms and @past_pauses_ms == old @past_pauses_ms

  // Its score is due just when it has played.
  claim if result and (old @download)?.segment.score is some(score) {
    @updates == old @updates + [ScoreUpdate { index, score, due_ms: @last_end_ms }]
  } else {
    @updates == old @updates
  }

  download = @download else return false
  if download.index != index { return false }
  duration_ms = download.segment.duration_ms

  screen_ms = @screen_ms(now_ms)
  @last_start_ms = max(@last_end_ms, screen_ms)
  @last_end_ms = @last_start_ms + duration_ms
  percent = (now_ms - download.began_ms) * 100 / duration_ms
  @download_percents = [@download_percents[1], @download_percents[2], percent]

  @receipts = proof_only(
    @receipts + [
      Receipt {
        index,
        segment: download.segment,
        began_ms: download.began_ms,
        at_ms: now_ms,
        screen_ms,
      },
    ]
  )
  if download.segment.score is some(score) {
    @updates.push(ScoreUpdate { index, score, due_ms: @last_end_ms })
  }

  @download = none
  true
}

// Removes and returns the scores whose footage has finished playing.
pub fn Player.take_scores(edit self, now_ms: Int) -> List<ScoreUpdate> {
  claim every update in result { has_watched(@receipts, update, screen_time(self, now_ms)) }
  claim identical(self, Player { ..old self, updates: @updates })

  // None is dropped, or kept once it's due.
  claim result == (old @updates).filter(update => update.due_ms <= screen_time(self, now_ms))
  claim @updates == (old @updates).filter(update => update.due_ms > screen_time(self, now_ms))

  screen_ms = @screen_ms(now_ms)
  due = @updates.filter(update => update.due_ms <= screen_ms)
  @updates.retain(update => update.due_ms > screen_ms)
  due
}

// The loop that streams a match to one viewer. progress.stet decides what to send, player.stet says
// when, and sending.stet writes it. All that the viewer has sent is heard before each score and
// segment, and during whatever is slow to send.
import server/listener
import ./catch_up { CatchUp }
import ./history { History }
import ./inbox { Inbox }
import ./notices
import ./player { Player }
import ./progress { Progress }
import ./refusal { Refusal }
import ./request
import ./sending { announce, send_footage }
import ./state { database, MatchName }
import ./timelines

// How long a download may make no progress, or go unconfirmed, before the viewer is dropped.
const stall_timeout = 5m

type Viewer {
  progress: Progress,
  inbox: Inbox,
  give_up_ms: Int = 0,  // when the download in progress has to be confirmed by
}

// Returns once the viewer has played the match to its end.
pub fn run(
  edit connection: listener.Connection,
  name: MatchName,
  deadline_ms: Int,
  take history: History?,
) {
  // Every score and every turn comes by way of the code whose claims cover it.
  claim before notices.for_score(update) {
    (last Player.take_scores returned due and due.has(update))
      or last History.latest_score returned some(update)
  }

  claim never uses CatchUp.take_turn except [Progress.queue_for_turn]
  claim never uses Progress.queue_for_turn except [Viewer.send_turn]

  // A viewer who resumes is never sent a segment at or before the last one that they watched.
  spec first = (old history)?.watched.size else 0
  claim before send_footage(_, _, index, _) { index >= first }

  // No turn begins for a viewer who is paused, and footage only comes with a turn.
  claim before Viewer.send_turn(given, _, _) { not given.inbox.player.is_paused() }
  claim never uses send_footage except [Viewer.send_turn]
  claim never uses Player.pause except [Inbox.hear]
  claim never uses Player.play except [Inbox.hear]
  claim never uses Inbox.hear except [Inbox.take_in]

  // Scores and turns go by a time up to which the viewer has been heard.
  claim before Player.take_scores(_, at_ms) { last Viewer.hear returned at_ms }
  claim before Viewer.send_turn(_, _, at_ms) { last Viewer.hear returned at_ms }

  // A download ends when the viewer confirms it, by the clock.
  claim before Player.finish_download(_, index, at_ms) {
    last Inbox.now_ms returned at_ms and last request.parse_receipt returned got and got == index
  }

  followed = database.state().find(name) else fail Refusal.missing
  var viewer = Viewer { progress: Progress.new(name, followed, deadline_ms), inbox: Inbox.new() }

  // A viewer is silent at half-time. TCP keepalive drops a dead one.
  connection.idle_timeout = forever
  connection.write_timeout = stall_timeout
  if take history is some(told) { viewer.resume(edit connection, told) }

  loop {
    // Every turn is for the match that they began with, and not a later one of that name.
    invariant viewer.progress.name == name and viewer.progress.followed.id == followed.id
    invariant viewer.progress.catch_up.shown.size >= first

    now_ms = viewer.hear(edit connection)
    for update in viewer.inbox.player.take_scores(now_ms) {
      viewer.inbox.listen_during(edit connection, output => {
        output.send(notices.for_score(update))
      })
    }

    viewer.progress.refresh()
    if viewer.progress.has_turn() and viewer.inbox.player.wants_segment(now_ms) {
      viewer.send_turn(edit connection, now_ms)
    } else if viewer.is_finished(now_ms) {
      return connection.send("END\n")
    } else {
      viewer.wait(edit connection, now_ms)
    }
  }
}

// Hears all that the viewer has sent, and returns the time to go by. But their request is answered
// before what was sent along with it.
fn Viewer.hear(edit self, edit connection: listener.Connection) -> Int {
  claim if succeeds and (old @progress.catch_up).is_answered() {
    last Inbox.hear_all returned result
  }

  if not @progress.catch_up.is_answered() {
    now_ms = @inbox.now_ms()
    if inbox.came_with_request(now_ms) { return now_ms }
  }

  @inbox.hear_all(edit connection)
}

fn Viewer.is_finished(self, now_ms: Int) -> Bool {
  @progress.followed.status is :ended
    and not @progress.has_turn()
    and @inbox.player.has_played_everything(now_ms)
}

// When the viewer is to be dropped, unless they confirm their download or end their pause.
fn Viewer.stall_ms(self) -> Int? {
  pause_limit_ms = @inbox.player.pause_limit_ms()
  if @inbox.player.is_downloading() {
    min(pause_limit_ms else @give_up_ms, @give_up_ms)
  } else {
    pause_limit_ms
  }
}

// Carries on from what a new viewer watched on earlier connections, unless that's refused.
fn Viewer.resume(edit self, edit connection: listener.Connection, take told: History) {
  (score, joining) = @progress.take_up(told)
  if score is some(update) { connection.send(notices.for_score(update)) }
  @inbox = Inbox.new()  // so that checking a long history can't make them late

  var notice = joining else return
  @inbox.listen_during(edit connection, output => {
    announce(edit output, @progress.name, @progress.followed.id, edit notice)
  })
}

fn Viewer.send_turn(edit self, edit connection: listener.Connection, now_ms: Int) {
  // A turn goes by this viewer's own match and pace.
  claim before timelines.latest(_, id) { id == old @progress.followed.id }
  claim before CatchUp.take_turn(_, given, pace, _) {
    last timelines.latest returned some(timeline)
      and given.segments == timeline.segments
      and pace == (old @inbox.player).pace(now_ms)
  }

  // The segment that the turn chose is the one that's timed, and the one whose footage is read.
  claim before Player.begin_download(_, index, tags, at_ms) {
    last Progress.queue_for_turn returned chosen
      and chosen.next == (index, tags)
      and last timelines.latest returned some(timeline)
      and timeline.segments.get(index) == tags
      and last Viewer.hear returned at_ms
  }

  // Nothing is sent until the viewer has been heard since the turn was decided.
  claim before announce {
    after Progress.queue_for_turn returned _ { Viewer.hear returned _ }
  }

  claim before send_footage(_, id, index, tags) {
    id == old @progress.followed.id and last Player.begin_download(_, index, tags, _) returned _
  }

  // They never go back.
  claim @progress.catch_up.shown.size >= old @progress.catch_up.shown.size

  // It comes after all that they had passed.
  claim before send_footage(_, _, index, _) { index >= (old @progress.catch_up).shown.size }

  decision = @progress.queue_for_turn(@inbox.player.pace(now_ms))

  // A viewer who has paused meanwhile gets a new turn when they play.
  sent_ms = @hear(edit connection)
  if not @inbox.player.wants_segment(sent_ms) { return }
  (notice, next) = @progress.accept(decision)
  if next is some((index, playing)) { @inbox.player.begin_download(index, playing, sent_ms) }

  var unsent = notice
  @inbox.listen_during(edit connection, output => {
    announce(edit output, @progress.name, @progress.followed.id, edit unsent)
    if next is some((index, playing)) {
      send_footage(edit output, @progress.followed.id, index, playing)
    }
  })

  @give_up_ms = @inbox.now_ms() + stall_timeout.ms()
}

// Waits until the viewer sends something, their player moves on, or the match changes.
fn Viewer.wait(edit self, edit connection: listener.Connection, now_ms: Int) {
  var until_ms = @inbox.player.next_change_ms(now_ms)
  if @stall_ms() is some(stall_ms) {
    if now_ms >= stall_ms { fail Refusal.stalled }
    until_ms = min(until_ms else stall_ms, stall_ms)
  }

  if @inbox.has_lines() { return @take_receipts() }

  news = database.watch(saved => saved.find(@progress.name) != @progress.followed)
  timeout = until_ms.map(at_ms => Duration.from_ms(at_ms - @inbox.now_ms())) else forever
  connection.mark_idle()
  outcome = @inbox.wait_for_input(() => {
    connection.wait_for_input_or(news.key, timeout, () => news.is_due())
  })

  if outcome is :input {
    @inbox.hear_buffered(edit connection)
    @take_receipts()
  }
}

// Any line but PAUSE or PLAY has to confirm the download in progress.
fn Viewer.take_receipts(edit self) {
  for line in @inbox.take_lines() {
    index = request.parse_receipt(line else fail Refusal.bad) else fail Refusal.bad
    if not @inbox.player.finish_download(index, @inbox.now_ms()) { fail Refusal.bad }
  }
}

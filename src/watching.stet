// Streams a match to one viewer. catch_up.stet decides what to send, and player.stet when. All that
// they have sent is heard before each score and segment, and during whatever is slow to send.
import cores
import tasks
import server/listener
import server/slots
import ./catch_up { CatchUp }
import ./history { History }
import ./inbox { Inbox }
import ./lead_up { has_lead_ups }
import ./notices { Notice }
import ./player { Player, ScoreUpdate }
import ./refusal { Refusal }
import ./request { max_line_size }
import ./segment { Segment, Timeline }
import ./sending { announce, send_footage }
import ./state { database, Match, MatchId, MatchName }
import ./timelines

// How long a download may make no progress, or go unconfirmed, before the viewer is dropped.
const stall_timeout = 5m

// A turn goes through the whole match, which takes under a millisecond with this many segments.
const max_short_match = 5_000
const short_turns_at_once = 8

type Viewer {
  name: MatchName,
  followed: Match,  // the match as it was last read
  catch_up: CatchUp,
  give_up_ms: Int = 0,  // when the download in progress has to be confirmed by
  inbox: Inbox,
  last_tags: ProofOnly<List<Segment>> = proof_only([]),  // what the last turn went by
}
  claim has_lead_ups(@last_tags, @catch_up.shown)

// Returns once the viewer has played the match to its end.
pub fn run(
  edit connection: listener.Connection,
  name: MatchName,
  deadline_ms: Int,
  take history: History?,
) {
  // Every score and every turn comes by way of the code whose claims cover it.
  claim before notices.for_score(update) {
    (last Player.take_scores returned due and due.has(update))
      or last History.latest_score returned some(update)
  }

  claim never uses CatchUp.take_turn except [Viewer.decide]
  claim never uses Viewer.decide except [Viewer.send_turn]

  // A viewer who resumes is never sent a segment at or before the last one that they watched.
  spec first = (old history)?.watched.size else 0
  claim before send_footage(_, _, index, _) { index >= first }

  // No turn begins for a viewer who is paused, and footage only comes with a turn.
  claim before Viewer.send_turn(given, _, _) { not given.inbox.player.is_paused() }
  claim never uses send_footage except [Viewer.send_turn]
  claim never uses Player.pause except [Inbox.hear]
  claim never uses Player.play except [Inbox.hear]
  claim never uses Inbox.hear except [Inbox.take_in]

  // Scores and turns go by a time up to which the viewer has been heard.
  claim before Player.take_scores(_, at_ms) { last Viewer.hear returned at_ms }
  claim before Viewer.send_turn(_, _, at_ms) { last Viewer.hear returned at_ms }

  // A download ends when the viewer confirms it, by the clock.
  claim before Player.finish_download(_, index, at_ms) {
    last Inbox.now_ms returned at_ms and last request.parse_receipt returned got and got == index
  }

  followed = database.state().find(name) else fail Refusal.missing
  var viewer = Viewer { name, followed, inbox: Inbox.new(), catch_up: CatchUp.new(deadline_ms) }

  // A viewer is silent at half-time. TCP keepalive drops a dead one.
  connection.idle_timeout = forever
  connection.write_timeout = stall_timeout
  if take history is some(told) { viewer.resume(edit connection, told) }

  loop {
    // Every turn is for the match that they began with, and not a later one of that name.
    invariant viewer.name == name and viewer.followed.id == followed.id
    invariant viewer.catch_up.shown.size >= first

    now_ms = viewer.hear(edit connection)
    for update in viewer.inbox.player.take_scores(now_ms) {
      viewer.inbox.listen_during(edit connection, output => {
        output.send(notices.for_score(update))
      })
    }

    viewer.refresh()
    if viewer.has_turn() and viewer.inbox.player.wants_segment(now_ms) {
      viewer.send_turn(edit connection, now_ms)
    } else if viewer.is_finished(now_ms) {
      return connection.send("END\n")
    } else {
      viewer.wait(edit connection, now_ms)
    }
  }
}

// Hears all that the viewer has sent, and returns the time to go by. But their request is answered
// before what was sent along with it.
fn Viewer.hear(edit self, edit connection: listener.Connection) -> Int {
  claim if succeeds and (old @catch_up).is_answered() { last Inbox.hear_all returned result }

  if not @catch_up.is_answered() {
    now_ms = @inbox.now_ms()
    if inbox.came_with_request(now_ms) { return now_ms }
  }

  @inbox.hear_all(edit connection)
}

fn Viewer.has_turn(self) -> Bool { @catch_up.has_turn(@followed.segment_count) }

fn Viewer.is_finished(self, now_ms: Int) -> Bool {
  @followed.status is :ended and not @has_turn() and @inbox.player.has_played_everything(now_ms)
}

// When the viewer is to be dropped, unless they confirm their download or end their pause.
fn Viewer.stall_ms(self) -> Int? {
  pause_limit_ms = @inbox.player.pause_limit_ms()
  if @inbox.player.is_downloading() {
    min(pause_limit_ms else @give_up_ms, @give_up_ms)
  } else {
    pause_limit_ms
  }
}

fn Viewer.refresh(edit self) {
  @followed = database.state().find_same(@name, @followed.id) else fail Refusal.missing
}

// Carries on from what a new viewer watched on earlier connections, unless that's refused.
fn Viewer.resume(edit self, edit connection: listener.Connection, take told: History) {
  (score, joining) = @take_up(told)
  if score is some(update) { connection.send(notices.for_score(update)) }
  @inbox = Inbox.new()  // so that checking a long history can't make them late

  var notice = joining else return
  @inbox.listen_during(edit connection, output => {
    announce(edit output, @name, @followed.id, edit notice)
  })
}

// Returns the viewer's latest score, and their lines if they're live at once. Like `decide`, it
// lets go of the timeline before anything is sent.
fn Viewer.take_up(edit self, take told: History) -> (ScoreUpdate?, Notice?) {
  // They carry on from just what they said, with the deadline that they asked for.
  claim if succeeds {
    @catch_up.shown == told.watched and @catch_up.deadline_ms == old @catch_up.deadline_ms
  }

  // The check, the score and the joining all go by that history, and by this viewer's own match.
  claim before timelines.latest(_, id) { id == old @followed.id }
  claim before History.check(given, tags) {
    given == told
      and last timelines.latest returned some(timeline)
      and tags.segments == timeline.segments
  }

  claim before History.latest_score(given, tags) { last History.check(given, tags) returned _ }
  claim before CatchUp.resume(_, tags, _) { last History.check(told, tags) returned _ }
  claim if succeeds {
    last History.latest_score returned score and result.0 == score
  }

  // These tags are the saved ones, so the store's word covers them at the first turn.
  claim if succeeds and timelines.cache_keeps(old @name, old @followed.id) {
    timelines.is_saved(old @name, old @followed.id, @last_tags)
  }

  timeline = @timeline()
  told.check(timeline)

  (resumed, joining) = CatchUp.resume(@catch_up.deadline_ms, timeline, told.watched)
  @catch_up = resumed
  @last_tags = proof_only(timeline.segments)
  (told.latest_score(timeline), joining.map(turn => notices.for_turn(@catch_up, timeline, turn)))
}

fn Viewer.send_turn(edit self, edit connection: listener.Connection, now_ms: Int) {
  // A turn goes by this viewer's own match and pace.
  claim before timelines.latest(_, id) { id == old @followed.id }
  claim before CatchUp.take_turn(_, given, pace, _) {
    last timelines.latest returned some(timeline)
      and given.segments == timeline.segments
      and pace == (old @inbox.player).pace(now_ms)
  }

  // The segment that the turn chose is the one that's timed, and the one whose footage is read.
  claim before Player.begin_download(_, index, tags, at_ms) {
    last Viewer.decide returned chosen
      and chosen.next == (index, tags)
      and last timelines.latest returned some(timeline)
      and timeline.segments.get(index) == tags
      and last Viewer.hear returned at_ms
  }

  // Nothing is sent until the viewer has been heard since the turn was decided.
  claim before announce {
    after Viewer.decide returned _ { Viewer.hear returned _ }
  }

  claim before send_footage(_, id, index, tags) {
    id == old @followed.id and last Player.begin_download(_, index, tags, _) returned _
  }

  // They never go back.
  claim @catch_up.shown.size >= old @catch_up.shown.size

  // It comes after all that they had passed.
  claim before send_footage(_, _, index, _) { index >= (old @catch_up).shown.size }

  decision = @decide(now_ms)

  // A viewer who has paused meanwhile gets a new turn when they play.
  sent_ms = @hear(edit connection)
  if not @inbox.player.wants_segment(sent_ms) { return }
  Decision { catch_up: moved_on, tags, notice, next } = take decision
  (@catch_up, @last_tags) = (moved_on, tags)
  if next is some((index, playing)) { @inbox.player.begin_download(index, playing, sent_ms) }

  var unsent = notice
  @inbox.listen_during(edit connection, output => {
    announce(edit output, @name, @followed.id, edit unsent)
    if next is some((index, playing)) { send_footage(edit output, @followed.id, index, playing) }
  })

  @give_up_ms = @inbox.now_ms() + stall_timeout.ms()
}

// A turn's lines and the segment to play, and where they would leave the viewer.
data Decision {
  catch_up: CatchUp,
  tags: ProofOnly<List<Segment>>,
  notice: Notice,
  next: (Size, Segment)?,
}

// The segment to play is the one that the turn added to what they had been shown.
spec fn Decision.follows(self, shown: [Bool]) -> Bool {
  catch_up.moves_on(shown, @catch_up.shown, @next?.0)
    and has_lead_ups(@tags, @catch_up.shown)
    and if @next is some((index, playing)) { @tags.get(index) == playing }
}

// Works out a turn. It lets go of the timeline before any of that is sent.
fn Viewer.decide(self, now_ms: Int) -> Decision {
  // If the store and the cache keep what they're given, a turn's tags begin with the last turn's.
  // So they fit what the viewer has seen, and take_turn's check of that can't fail.
  claim before CatchUp.take_turn(viewer, given, _, _) {
    if timelines.cache_keeps(@name, @followed.id)
        and timelines.store_keeps(@name, @followed.id, @last_tags) {
      @last_tags.is_prefix_of(given.segments) and has_lead_ups(given.segments, viewer.shown)
    }
  }

  // This turn's tags are then the saved ones, so the store's word covers them at the next.
  claim if succeeds and timelines.cache_keeps(@name, @followed.id) {
    timelines.is_saved(@name, @followed.id, result.tags)
  }

  claim if succeeds {
    result.follows(@catch_up.shown)
      and last timelines.latest returned some(timeline)
      and result.tags == timeline.segments
  }

  if @followed.segment_count <= max_short_match {
    // After every few of these, the core gets on with footage and newcomers.
    slots.run_when_free("turns", () => short_turns_at_once, forever, () => {
      _ = tasks.sleep(0s)
      @decide_from(@timeline(), now_ms)
    }) else fail listener.EndReason.aborted
  } else {
    // A long match's turns are worked out one at a time, on another thread. So its crowd doesn't
    // hold up other matches' viewers, and keeps only one old version of its timeline alive.
    slots.run_when_free("turns {@followed.id}", () => 1, forever, () => {
      @decide_elsewhere(@timeline(), now_ms)
    }) else fail listener.EndReason.aborted
  }
}

fn Viewer.decide_elsewhere(self, timeline: Timeline, now_ms: Int) -> Decision {
  claim if succeeds {
    result.tags == timeline.segments and result.follows(@catch_up.shown)
  }

  cores.compute(() => @decide_from(timeline, now_ms)) else fail listener.EndReason.aborted
}

inline fn Viewer.timeline(self) -> Frozen<Timeline> {
  timelines.latest(@name, @followed.id) else fail Refusal.missing
}

fn Viewer.decide_from(self, timeline: Timeline, now_ms: Int) -> Decision {
  claim result.tags == timeline.segments and result.follows(@catch_up.shown)
  claim last CatchUp.take_turn returned chosen and chosen.play == result.next?.0

  var after = copy @catch_up

  // allow(slow-guard): It checks the viewer's history once, and a turn goes through that anyway.
  turn =
    after.take_turn(timeline, @inbox.player.pace(now_ms), is_growing: @followed.status is :live)
  notice = notices.for_turn(after, timeline, turn)
  next = turn.play.map(index => (index, timeline.segments[index]))
  Decision { catch_up: after, tags: proof_only(timeline.segments), notice, next }
}

// Waits until the viewer sends something, their player moves on, or the match changes.
fn Viewer.wait(edit self, edit connection: listener.Connection, now_ms: Int) {
  var until_ms = @inbox.player.next_change_ms(now_ms)
  if @stall_ms() is some(stall_ms) {
    if now_ms >= stall_ms { fail Refusal.stalled }
    until_ms = min(until_ms else stall_ms, stall_ms)
  }

  if @inbox.has_lines() { return @take_receipts() }

  news = database.watch(saved => saved.find(@name) != @followed)
  timeout = until_ms.map(at_ms => Duration.from_ms(at_ms - @inbox.now_ms())) else forever
  connection.mark_idle()
  outcome = @inbox.wait_for_input(() => {
    connection.wait_for_input_or(news.key, timeout, () => news.is_due())
  })

  if outcome is :input {
    @inbox.hear_buffered(edit connection)
    @take_receipts()
  }
}

// Any line but PAUSE or PLAY has to confirm the download in progress.
fn Viewer.take_receipts(edit self) {
  for line in @inbox.take_lines() {
    index = request.parse_receipt(line else fail Refusal.bad) else fail Refusal.bad
    if not @inbox.player.finish_download(index, @inbox.now_ms()) { fail Refusal.bad }
  }
}
